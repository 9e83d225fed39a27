// What's said about a doubt. The screen shows these same sentences, so eye and ear can't disagree.
import ./doubts { Doubt }
import ./invoice { Invoice }
import ./left_out { left_out_of }
import ./numbers { money }
import ./offers { Offer, contest_sentence, is_offer_of }
import ./phrases { as_sentence, capitalized, context_of, lines_in_brief, paragraph, place_of }
import ./repairs { Repair, is_true_of }
import ./spelling { spell }
import ./sums { Figure, Sum }
import ./words { Line }

pub data Brief {
  title: Text,
  context: Text,
  findings: List<Text>,
  contest: Text,
  offers: List<Offer>,
}

pub fn title_of(doubt: Doubt) -> Text {
  place = place_of(doubt.words())
  match doubt {
    :mixed(mixed) if mixed.readings.is_empty() => "An unreadable figure on {place}"
    :mixed(_) => "Mixed characters on {place}"
    :reference(spellings) => "A reference is spelled {spellings.size} ways"
    :sum(sum) => "{capitalized(sum.name)} doesn't add up"
  }
}

// The start of a sentence that goes on with what the figures come to.
fn working_of(sum: Sum) -> Text {
  match sum.formula {
    :addition(terms) if terms.size == 1 => "line {terms[0].word.line} has"
    :addition(terms) => "its {terms.size} amounts come to"
    :product(quantity, price) => "{quantity.word.text} times {price.word.text} is"
    :percentage(rate, base) => "{rate.word.text} of {base.word.text} is"
  }
}

// It's empty unless the sum is out.
pub fn shortfall_sentence(sum: Sum) -> Text {
  claim if sum.outcome() is :off(_, _) {
    result.ends_with("too much.") or result.ends_with("too little.")
  }

  :off(worked_out, stated) = sum.outcome() else return ""
  gap = "{money((stated - worked_out).abs())} {if stated > worked_out { "too much" } else { "too little" }}"
  "It says {money(stated)}, but {working_of(sum)} {money(worked_out)}. That's {gap}."
}

pub fn left_out_sentence(lines: [Line]) -> Text? {
  claim (result is none) == lines.is_empty()
  claim if result is some(sentence) { sentence.starts_with("Left out of the sums: ") }

  if lines.is_empty() { return none }
  "Left out of the sums: {lines_in_brief(lines.map(line => line.number))}."
}

fn findings_of(doubt: Doubt) -> List<Text> {
  match doubt {
    :mixed(_) => ["Spelled: {spell(doubt.word().text)}."]
    :reference(spellings) => spellings.map(it => "On {place_of(it.words)}: {spell(it.text)}.")
    :sum(sum) => [shortfall_sentence(sum), "Spelled: {spell(sum.total.word.text)}."]
  }
}

fn offer_for(repair: Repair, doubt: Doubt, invoice: Invoice) -> Offer {
  claim is_offer_of(result, repair)

  if not repair.settings.is_empty() { return Offer.counting(repair, invoice) }
  :sum(sum) = doubt else return Offer(repair)
  figure = sum.figures().first_where(it => it.word.at == repair.changes[0].at)
    else panic("a sum's repair changes one of its figures")
  Offer(repair, figure: figure.name[..])
}

// It's empty unless the first repair goes with most of a reference's copies.
fn majority_remark(doubt: Doubt, repairs: [Repair]) -> Text {
  :reference([commonest, runner_up, ..]) = doubt else return ""
  first = repairs.first() else return ""
  is_left_alone = first.changes.all(change => change.from != commonest.text)
  is_clear = commonest.words.size > runner_up.words.size and is_left_alone
  if is_clear { " The first has the commonest spelling." } else { "" }
}

fn cut_remark(doubt: Doubt) -> Text {
  if doubt.has_more_readings() { " There are more readings than these." } else { "" }
}

pub fn Brief.new(doubt: Doubt, invoice: Invoice) -> Brief {
  claim result.offers.size == doubt.options().size + doubt.suggestions(invoice).size
  claim every changes in doubt.options() {
    any offer in result.offers { offer.changes == changes }
  }

  claim every repair in doubt.suggestions(invoice) {
    any offer in result.offers { offer.settings == repair.settings }
  }

  // Each offer is one of the repairs, or a choice that changes no character. What's said of it is
  // what it would do.
  claim every offer in result.offers {
    (if offer.settings.is_empty() {
      doubt.options().has(offer.changes)
    } else {
      offer.changes.is_empty()
    }) and is_true_of(offer.effects, offer.changes, offer.settings, invoice)
  }

  claim if doubt is :sum(sum) and left_out_sentence(left_out_of(sum, invoice)) is some(sentence) {
    result.findings.has(sentence)
  }

  var findings = findings_of(doubt)
  if doubt is :sum(sum) and left_out_sentence(left_out_of(sum, invoice)) is some(sentence) {
    findings.push(sentence)
  }

  word = doubt.word()
  repairs = doubt.repairs(invoice)
  Brief {
    title: title_of(doubt),
    context: as_sentence("Line {word.line} reads: {context_of(word, invoice.line_of(word))}"),
    findings,
    contest: contest_sentence(repairs) + majority_remark(doubt, repairs) + cut_remark(doubt),
    offers: repairs.map(repair => offer_for(repair, doubt, invoice)),
  }
}

// All of the brief, as it's announced. Every repair is in it, however many there are.
pub fn Brief.spoken(self) -> Text {
  claim every at, offer in @offers {
    number = if @offers.size > 1 { "Repair {at + 1}: " } else { "" }
    result.contains("{number}{offer.label}. {offer.details()}")
  }

  claim every finding in @findings { result.contains(finding) }

  var sentences = ["{@title}.", @context] + @findings + [@contest]
  for at, offer in @offers {
    invariant every finding in @findings { sentences.has(finding) }
    invariant every done in 0..at {
      number = if @offers.size > 1 { "Repair {done + 1}: " } else { "" }
      sentences.has("{number}{@offers[done].label}. {@offers[done].details()}")
    }

    number = if @offers.size > 1 { "Repair {at + 1}: " } else { "" }
    sentences.push("{number}{offer.label}. {offer.details()}")
  }

  paragraph(sentences)
}

fn spelled_figure(figure: Figure) -> Text {
  sign = if figure.is_negative { "minus, " } else { "" }
  "{figure.name}, line {figure.word.line}: {sign}{spell(figure.word.text)}."
}

// Only the spellings, which for a sum are those of all its figures.
pub fn spelled_out(doubt: Doubt) -> Text {
  :sum(sum) = doubt else return findings_of(doubt).join(" ")
  sum.figures().map(spelled_figure).join(" ")
}
