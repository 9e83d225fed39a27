import test_tabs
import ./choices { Choice }
import ./fixtures { AnyLines, closing_of }
import ./helpers { about_sums, count_line, heard, open_invoice, shown_closing }
import ./invoice { Invoice }

table Label | text: Str {
  item      | "Ink"
  priced    | "Ink 1 1.00"
  subtotal  | "Subtotal"
  tax       | "VAT"
  total     | "Total"
  due       | "Amount due"
}

type Lines = List<(Label, Bool)> where it.size <= 6

test "in any order of lines, what's unchecked is called neither right nor wrong" (lines: Lines) {
  text =
    lines.map(((label, is_damaged)) => "{label.text} {if is_damaged { "A" } else { "1" }}.00\n")
  invoice = Invoice(text.join(""))
  sentences = closing_of(invoice)
  closing = sentences.join(" ")

  for at, (label, is_damaged) in lines {
    if not is_damaged or label is :item | :priced { continue }
    expect not closing.contains("All ") and not closing.contains("The one sum matches")
    expect sentences.any(it => it.contains("can't be checked") and it.contains("{at + 1}"))
  }

  if not invoice.sums.any(sum => sum.outcome() is :off(_, _)) {
    expect not closing.contains("doesn't") and not closing.starts_with("0 of")
  }
}

expect sums_sentence(Invoice("Ink 1.00\nTotal A.00\nAmount due 1.00").reported_sums())
  == "None of the 2 sums can be checked."

expect unchecked_sentence(Invoice("Ink 1 1.00 1.00\nTotal A.00\nBalance 1.00").reported_sums())
  == "2 are unchecked."

test "in any order of lines, she's told of what no total covers" (entries: AnyLines) {
  invoice = Invoice(entries.map(entry => "{entry.text}\n").join(""))
  sums = invoice.reported_sums()
  told = closing_of(invoice).filter(it => it.starts_with("No total"))

  var first_uncovered: Int? = none
  for at, entry in entries {
    if entry.is_a_total { first_uncovered = none }
    if entry.is_amount and first_uncovered is none { first_uncovered = at + 1 }
  }

  if sums.is_empty() {
    expect told == []
  } else if not sums.any(sum => entries[sum.total.word.line - 1] is :total | :damaged | :due) {
    expect told == ["No total was found to check."]
  } else if first_uncovered is some(line) {
    expect told == ["No total was found for the amounts from line {line} on."]
  } else {
    expect told == []
  }
}

test "in any order of lines, each total is checked, or she hears that it wasn't" (
  entries: AnyLines,
) {
  invoice = Invoice(entries.map(entry => "{entry.text}\n").join(""))
  sums = invoice.reported_sums()
  closing = closing_of(invoice).join(" ")
  for at, entry in entries {
    is_passed_over = entry.is_a_total and not sums.any(sum => sum.total.word.line == at + 1)
    expect closing.contains("on line {at + 1}, so it wasn't checked.")
      == (is_passed_over and not sums.is_empty())
  }
}

test "the closing words name each sum that's out or unchecked, and count the rest" {
  // Each line is a sum that matches, is out, or can't be checked.
  amounts = [
    each("2.00", "4.00", "Z.00"), each("2.00", "4.00", "Z.00"), each("2.00", "4.00", "Z.00"),
  ]
  invoice = Invoice(amounts.map(amount => "Ink 2 1.00 {amount}\n").join(""))
  closing = closing_of(invoice).join(" ")

  for at, amount in amounts {
    expect closing.contains("on line {at + 1} doesn't add up. It says 4.00") == (amount == "4.00")
    expect closing.contains("on line {at + 1} can't be checked") == (amount == "Z.00")
  }

  expect closing.starts_with(match amounts.count(amount => amount == "2.00") {
    3 => "All 3 sums match to the cent."
    2 => "2 of 3 sums match to the cent."
    1 => "1 of 3 sums matches to the cent."
    _ if amounts.has("4.00") => "0 of 3 sums match to the cent."
    else => "None of the 3 sums can be checked."
  })
}

test "her choices are named in the closing words, with sums or without" {
  (count, named) = each((1, "line 2"), (2, "lines 2 and 3"), (6, "6 lines, from line 2 on"))
  choices = Map.of(
    List.filled_by(count, at => count + 1 - at),
    line => (line, Choice { kind: :left_out, place: 1 }),
  )
  text = "Ink 1.00\n" + "Total 9S0\n".repeat(count)
  expect closing_of(Invoice(text, choices))
    == ["No sums were found, so no arithmetic was checked.", "Counted as you chose: {named}."]
  expect closing_of(Invoice("{text}Total 1.00", choices)) == [
    "The one sum matches to the cent.",
    "Counted as you chose: {named}.",
    "Left out of the sums: {named}.",
  ]
}

test "the closing words and the “Sums” list give the warnings in the same order" with test_tabs {
  tab = open_invoice(
    "Desk 100.00\nTape 1.00 each\nVoucher 5.00\nTotal 7 105.00\nDeposit paid 20.00"
  )
  count_line(tab, 3, "Added")
  expect heard(tab)
    == "The one sum matches to the cent. No total was found for the amounts from line 5 on. "
      + "Counted as you chose: line 3. "
      + "The total on line 4 may be split by a space. Only 105.00 was read. "
      + "Left out of the sums: line 2."
  expect about_sums(tab) == heard(tab) and shown_closing(tab) == heard(tab)
}
