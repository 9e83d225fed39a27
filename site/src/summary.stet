// Says how the invoice stands: its sums, and what has become of each line.
import ./briefs { left_out_sentence, shortfall_sentence }
import ./doubts { Doubt }
import ./ledger { name_of }
import ./offers { unreadable_place }
import ./phrases { capitalized, lines_in_brief }
import ./rows { Row }
import ./sums { Sum, matches_to_the_cent }
import ./words { Line }

pub fn sum_sentence(sum: Sum) -> Text {
  claim result.starts_with(capitalized(sum.name))
  claim result.ends_with(" matches.") == matches_to_the_cent(sum)
  claim not result.ends_with("to the cent.")
  claim if sum.outcome() is :off(_, _) {
    result.starts_with("{capitalized(sum.name)} doesn't add up.")
  }

  claim if sum.outcome() is :unreadable {
    result.starts_with("{capitalized(sum.name)} can't be checked")
  }

  name = capitalized(sum.name)
  match sum.outcome() {
    :matches => "{name} matches."
    :off(_, _) => "{name} doesn't add up. {shortfall_sentence(sum)}"
    :unreadable => "{name} can't be checked until {unreadable_place(sum)} can be read."
  }
}

pub fn unsettled(sums: [Sum]) -> List<Sum> { sums.filter(sum => sum.outcome() is not :matches) }

fn unchecked_count(sums: [Sum]) -> Int { sums.count(sum => sum.outcome() is :unreadable) }

pub spec fn all_match(sums: [Sum]) -> Bool {
  not sums.is_empty() and every sum in sums { matches_to_the_cent(sum) }
}

// Whether it would be taken to mean that nothing is wrong with the sums.
pub spec fn is_all_clear(sentence: [u8]) -> Bool {
  sentence.ends_with("to the cent.")
    and (sentence.starts_with("All ") or sentence.starts_with("The "))
}

// Finding no sums isn't the same as finding no mistakes, so that's said plainly.
pub fn sums_sentence(sums: [Sum]) -> Text {
  claim is_all_clear(result) == all_match(sums)
  claim if all_match(sums) {
    result
      == if sums.size == 1 {
        "The one sum matches to the cent."
      } else {
        "All {sums.size} sums match to the cent."
      }
  }

  // Otherwise any count that she's given is of those that do match.
  claim if not all_match(sums) and result.ends_with("to the cent.") {
    result.starts_with("{sums.count(sum => matches_to_the_cent(sum))} of {sums.size} sums ")
  }

  matching = sums.count(sum => sum.outcome() is :matches)
  prove matching == sums.count(sum => matches_to_the_cent(sum))
  if sums.is_empty() { return "No sums were found, so no arithmetic was checked." }
  if unchecked_count(sums) == sums.size {
    return if sums.size == 1 {
      "The one sum can't be checked."
    } else {
      "None of the {sums.size} sums can be checked."
    }
  }

  if sums.size == 1 {
    return if matching == 1 {
      "The one sum matches to the cent."
    } else {
      "The one sum doesn't match."
    }
  }

  if matching == sums.size { return "All {sums.size} sums match to the cent." }
  "{matching} of {sums.size} sums {if matching == 1 { "matches" } else { "match" }} to the cent."
}

// It follows the count of the sums that match, so that the rest aren't all taken to be wrong.
pub fn unchecked_sentence(sums: [Sum]) -> Text? {
  claim if result is some(sentence) { sentence.ends_with(" unchecked.") }

  count = unchecked_count(sums)
  if count == 0 or count == sums.size { return none }
  if count == 1 { "One is unchecked." } else { "{count} are unchecked." }
}

spec fn ends_in_a_total(sum: Sum, rows: [Row]) -> Bool {
  any row in rows { row.role is :total | :due and row.amount == sum.total.word }
}

// The sums that were found may all match, though the figure that she'll pay is in none of them.
pub fn missed_total_sentence(sums: [Sum], rows: [Row]) -> Text? {
  spec has_checked_total = any sum in sums { ends_in_a_total(sum, rows) }
  claim if not sums.is_empty() and not has_checked_total {
    result == "No total was found to check."
  }

  claim every at, row in rows {
    if has_checked_total
        and at > 0
        and rows[at - 1].role is :subtotal | :total | :due
        and (every later in at..rows.size { rows[later].role is not :subtotal | :total | :due }) {
      result == "No total was found for the amounts from line {row.amount.line} on."
    }
  }

  claim if result is some(sentence) { sentence.starts_with("No total") }
  claim (result is none)
    == (sums.is_empty()
      or (has_checked_total and rows[rows.size - 1].role is :subtotal | :total | :due))

  if sums.is_empty() { return none }
  has_total =
    rows.any(row => row.role.is_total_or_due() and sums.any(sum => sum.total.word == row.amount))
  if not has_total { return "No total was found to check." }

  last_total = try rows.find_last_where(row => row.role.is_a_total())
  first = try rows.get(last_total + 1)
  "No total was found for the amounts from line {first.amount.line} on."
}

fn no_items_sentence(row: Row) -> Text {
  claim result.contains(name_of(row)) and result.ends_with("so it wasn't checked.")

  "No items were found above {name_of(row)}, so it wasn't checked."
}

spec fn is_passed_over(row: Row, sums: [Sum]) -> Bool {
  row.role is :subtotal | :total | :due and every sum in sums { sum.total.word != row.amount }
}

// If no item could be read, the first total is taken on trust, and all that's built on it may
// match.
pub fn no_items_sentences(sums: [Sum], rows: [Row]) -> List<Text> {
  claim every row in rows {
    if not sums.is_empty() and is_passed_over(row, sums) { result.has(no_items_sentence(row)) }
  }

  claim every sentence in result { sentence.ends_with("so it wasn't checked.") }

  if sums.is_empty() { return [] }
  rows
    .filter(row => row.role.is_a_total() and not sums.any(sum => sum.total.word == row.amount))
    .map(no_items_sentence)
}

pub fn spaced_total_sentence(row: Row) -> Text {
  claim result.ends_with(" may be split by a space. Only {row.amount.text} was read.")

  "{capitalized(name_of(row))} may be split by a space. Only {row.amount.text} was read."
}

pub fn chosen_sentence(lines: [Int]) -> Text {
  claim result.starts_with("Counted as you chose: ")

  "Counted as you chose: {lines_in_brief(lines)}."
}

// What she's warned of beside the sums, even if they all match. The lines that were left out come
// last, since the "Sums" list goes on with their text.
pub fn warning_sentences(
  sums: [Sum],
  chosen: [Int],
  left_out: [Line],
  spaced: [Row],
) -> List<Text> {
  claim chosen.is_empty() or result.has(chosen_sentence(chosen))
  claim if not sums.is_empty() and left_out_sentence(left_out) is some(it) { result.has(it) }
  claim every row in spaced { sums.is_empty() or result.has(spaced_total_sentence(row)) }
  claim every sentence in result { not is_all_clear(sentence) }

  var sentences: List<Text> = if chosen.is_empty() { [] } else { [chosen_sentence(chosen)] }
  if sums.is_empty() { return sentences }
  sentences += spaced.map(spaced_total_sentence)
  if left_out_sentence(left_out) is some(sentence) { sentences.push(sentence) }
  sentences
}

// The lines that a doubt is listed on, which for a sum is only that of its total.
pub fn lines_of(doubts: [Doubt]) -> Set<Int> {
  words = doubts.flat_map(doubt => if doubt is :sum(_) { [doubt.word()] } else { doubt.words() })
  Set.of(words.map(word => word.line))
}

// What she's told when the queue is empty. A sum that still doesn't match is never left out.
pub fn closing_sentences(
  fixes: Int,
  kept: Int,
  asked: Int,
  sums: [Sum],
  rows: [Row],
) -> List<Text> {
  claim every sum in sums { matches_to_the_cent(sum) or result.has(sum_sentence(sum)) }
  claim result.has(sums_sentence(sums))
  claim (any sentence in result { is_all_clear(sentence) }) == all_match(sums)
  claim if missed_total_sentence(sums, rows) is some(missed) { result.has(missed) }
  claim every sentence in no_items_sentences(sums, rows) { result.has(sentence) }

  // Unless a total or an amount due matches, she hears what's wrong with one, or that there's none.
  claim sums.is_empty()
    or result.has("No total was found to check.")
    or (any sum in sums {
      ends_in_a_total(sum, rows) and (matches_to_the_cent(sum) or result.has(sum_sentence(sum)))
    })

  tally = "{fixes.with_noun("fix", "fixes")} made, {kept.with_noun("doubt", "doubts")} kept, "
    + "and {asked.with_noun("question", "questions")} for a colleague."
  var about_sums: List<Text> = [sums_sentence(sums)]
  if unchecked_sentence(sums) is some(unchecked) { about_sums.push(unchecked) }
  about_sums += unsettled(sums).map(sum => sum_sentence(sum))
  about_sums += no_items_sentences(sums, rows)
  if missed_total_sentence(sums, rows) is some(missed) { about_sums.push(missed) }

  if fixes + kept + asked == 0 { about_sums } else { [tally] + about_sums }
}
