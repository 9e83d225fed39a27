// Puts repairs into words. This is the only place that says that a repair makes a sum match.
import ./choices { Setting, chosen_row, kind_of }
import ./invoice { Invoice }
import ./listing { amount_of }
import ./numbers { money }
import ./phrases { as_sentence, context_of, lines_named, paragraph }
import ./repairs { Effect, Repair }
import ./review { Change }
import ./spelling { difference }
import ./sums { Sum, matches_to_the_cent }

// `label` names the button, and `how` says which characters would change, if any.
pub data Offer {
  label: Text,
  how: Text,
  effects: List<Effect>,
  changes: List<Change>,
  settings: List<Setting>,
}

pub spec fn is_offer_of(offer: Offer, repair: Repair) -> Bool {
  offer.changes == repair.changes
    and offer.settings == repair.settings
    and offer.effects == repair.effects
}

pub fn unreadable_place(sum: Sum) -> Text {
  lines_named(sum.figures().filter(it => not it.is_readable()).map(figure => figure.word.line))
}

pub fn effect_sentence(effect: Effect) -> Text {
  claim if effect.impact is :fixed { result == "Makes {effect.sum.name} match to the cent." }
  claim result.ends_with("match to the cent.") == (effect.impact is :fixed)
  claim if result.starts_with("Makes") or result.ends_with("match to the cent.") {
    matches_to_the_cent(effect.sum)
  }

  sum = effect.sum
  gap = money(sum.outcome().difference().abs())
  match effect.impact {
    :fixed => "Makes {sum.name} match to the cent."
    :broken => "Breaks {sum.name}, by {gap}."
    :still_off => "Leaves {sum.name} out by {gap}."
    :waiting => "Can't be checked against {sum.name} until {unreadable_place(sum)} can be read."
    :lost => "Stops {sum.name} from being checked."
  }
}

// For a choice or a split, where silence about the sums would leave her wondering.
pub fn effect_sentences(effects: [Effect]) -> List<Text> {
  claim every effect in effects { result.has(effect_sentence(effect)) }
  claim every sentence in result {
    if sentence.ends_with("match to the cent.") {
      any effect in effects {
        effect.impact is :fixed and sentence == "Makes {effect.sum.name} match to the cent."
      }
    }
  }

  if effects.is_empty() { ["No sum is fixed or broken."] } else { effects.map(effect_sentence) }
}

// Says which characters change, once for each spelling that's replaced.
pub fn changes_in_words(changes: [Change]) -> Text {
  changes.reversed()
    .group_by(change => change.from)
    .map((from, copies) => {
      "On {lines_named(copies.map(it => it.line))}, {difference(from, copies[0].to)}."
    })
    .join(" ")
}

// `figure` is what the changed word is, where a doubt is about several.
pub fn Offer.new(repair: Repair, figure: Str? = none) -> Offer {
  claim is_offer_of(result, repair)
  claim repair.changes.first() is some(first) and result.label.ends_with(" to {first.to}")

  change = repair.changes[0]
  label = match figure {
    some(name) => "Change {name} from {change.from} to {change.to}"
    none => "Change to {change.to}"
  }

  Offer {
    label,
    how: changes_in_words(repair.changes),
    effects: repair.effects,
    changes: repair.changes,
    settings: repair.settings,
  }
}

// For a repair that's a choice for one line.
pub fn Offer.counting(repair: Repair, invoice: Invoice) -> Offer {
  claim is_offer_of(result, repair)

  [Setting { line: number, choice: some(choice) }] = repair.settings else panic("it's one choice")
  line = invoice.lines[number - 1]
  figure = choice.figure_on(line) else panic("a suggestion has an amount")
  label = match chosen_row(choice, line, none) {
    some(row) => "Count line {number} as {kind_of(row).label}: {amount_of(row)}"
    none => "Leave line {number} out"
  }

  Offer {
    label,
    how: "{as_sentence("Line {number} reads: {context_of(figure, line)}")} No character changes.",
    effects: repair.effects,
    changes: repair.changes,
    settings: repair.settings,
  }
}

pub fn Offer.details(self) -> Text {
  claim result.contains(@how)
  claim every effect in @effects { result.contains(effect_sentence(effect)) }

  paragraph([@how] + @effects.map(effect_sentence))
}

// Says how many repairs there are, and whether the sums can choose among them. It follows a
// spelling, so it mustn't start with a number, which would sound like one more character.
pub fn contest_sentence(repairs: [Repair]) -> Text {
  if repairs.is_empty() { return "No repair to suggest." }
  if repairs.size == 1 { return "There is one repair." }

  count = "There are {repairs.size} competing repairs."
  leaders = repairs.count(repair => repair.support() == repairs[0].support())
  if repairs.all(repair => repair.effects.is_empty()) { return count }
  if leaders == 1 { return "{count} The sums favor the first." }
  tied = if leaders == repairs.size { "them" } else { "the first {leaders}" }
  "{count} The sums can't decide between {tied}."
}
