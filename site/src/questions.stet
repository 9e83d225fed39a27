// Words a saved doubt for a colleague who has the original and hasn't seen this page. Paper has no
// line numbers, so each question quotes the text round it.
import ./briefs { shortfall_sentence }
import ./doubts { Doubt }
import ./invoice { Invoice }
import ./mixed { Mixed }
import ./phrases { context_of, listed, place_of }
import ./references { Spelling }
import ./repairs { balancing_changes }
import ./sums { Figure, Sum }
import ./words { Word }

fn quoted(text: Str) -> Text { "“{text}”" }

fn quoted_line(word: Word, invoice: Invoice) -> Text {
  quoted(context_of(word, invoice.line_of(word)))
}

fn about_mixed(mixed: Mixed, invoice: Invoice) -> Text {
  word = mixed.copies[0]
  question = "In {quoted_line(word, invoice)} ({place_of(mixed.copies)}), "
    + "what does the original have for {quoted(word.text)}?"
  if mixed.readings.is_empty() { return question }
  "{question} It may be {listed(mixed.readings.map(it => quoted(it)), last_joiner: "or")}."
}

fn about_reference(spellings: [Spelling], invoice: Invoice) -> Text {
  places = spellings.map(it => {
    "as {quoted(it.text)} in {quoted_line(it.words[0], invoice)} ({place_of(it.words)})"
  })

  "A reference was scanned {listed(places)}. What does the original have in each place?"
}

fn figure_named(figure: Figure) -> Text {
  "{figure.name} (line {figure.word.line}), scanned as {figure.word.text}"
}

// With a repair to point to, only its figure needs a look. Otherwise they all do.
fn about_sum(sum: Sum, invoice: Invoice) -> Text {
  changes = balancing_changes(sum)
  suspects = sum.figures().filter_map(figure => {
    readings = changes.filter(change => change.at == figure.word.at).map(change => change.to)
    if readings.is_empty() {
      none
    } else {
      some("{figure_named(figure)}, may be {listed(readings, last_joiner: "or")}.")
    }
  })

  figures = if suspects.is_empty() {
    sum.figures().map(it => "{figure_named(it)}.")
  } else {
    suspects
  }

  "{quoted_line(sum.total.word, invoice)} (line {sum.total.word.line}) doesn't add up. "
    + "{shortfall_sentence(sum)} What does the original have here?\n{figures.join("\n")}"
}

pub fn question_for(doubt: Doubt, invoice: Invoice) -> Text {
  match doubt {
    :mixed(mixed) => about_mixed(mixed, invoice)
    :reference(spellings) => about_reference(spellings, invoice)
    :sum(sum) => about_sum(sum, invoice)
  }
}

// The questions as a note that she can paste into an email.
pub fn note_for(asked: [Doubt], invoice: Invoice) -> Text {
  opening = invoice.lines.filter_map(line => line.words.first()).first()
  which = opening.map(word => " that begins {quoted_line(word, invoice)}") else ""
  var note = "Could you check these against the original of the invoice{which}?\n"
  for at, doubt in asked { note += "\n{at + 1}. {question_for(doubt, invoice)}\n" }
  note
}
