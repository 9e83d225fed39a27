import test_tabs
import test_tabs { css }
import ./choices { Choice }
import ./fixtures { AnyLines, closing_of }
import ./helpers {
  about_sums, corrected, count_line, heard, news, only_text, open_invoice, shown_closing,
}
import ./invoice { Invoice }

table Label | text: Str {
  item      | "Ink"
  priced    | "Ink 1 1.00"
  subtotal  | "Subtotal"
  tax       | "VAT"
  total     | "Total"
  due       | "Amount due"
}

type Lines = List<(Label, Bool)> where it.size <= 6

test "in any order of lines, what's unchecked is called neither right nor wrong" (lines: Lines) {
  text =
    lines.map(((label, is_damaged)) => "{label.text} {if is_damaged { "A" } else { "1" }}.00\n")
  invoice = Invoice(text.join(""))
  sentences = closing_of(invoice)
  closing = sentences.join(" ")

  for at, (label, is_damaged) in lines {
    if not is_damaged or label is :item | :priced { continue }
    expect not closing.contains("All ") and not closing.contains("The one sum matches")
    expect sentences.any(it => it.contains("can't be checked") and it.contains("{at + 1}"))
  }

  if not invoice.sums.any(sum => sum.outcome() is :off(_, _)) {
    expect not closing.contains("doesn't") and not closing.starts_with("0 of")
  }
}

expect sums_sentence(Invoice("Ink 1.00\nTotal A.00\nAmount due 1.00").reported_sums())
  == "None of the 2 sums can be checked."

expect unchecked_sentence(Invoice("Ink 1 1.00 1.00\nTotal A.00\nBalance 1.00").reported_sums())
  == "2 are unchecked."

test "in any order of lines, she's told of what no total covers" (entries: AnyLines) {
  invoice = Invoice(entries.map(entry => "{entry.text}\n").join(""))
  sums = invoice.reported_sums()
  told = closing_of(invoice).filter(it => it.starts_with("No total"))

  var first_uncovered: Int? = none
  for at, entry in entries {
    if entry.is_a_total { first_uncovered = none }
    if entry.is_amount and first_uncovered is none { first_uncovered = at + 1 }
  }

  if sums.is_empty() {
    expect told == []
  } else if not sums.any(sum => entries[sum.total.word.line - 1] is :total | :damaged | :due) {
    expect told == ["No total was found to check."]
  } else if first_uncovered is some(line) {
    expect told == ["No total was found for the amounts from line {line} on."]
  } else {
    expect told == []
  }
}

test "in any order of lines, each total is checked, or she hears that it wasn't" (
  entries: AnyLines,
) {
  invoice = Invoice(entries.map(entry => "{entry.text}\n").join(""))
  sums = invoice.reported_sums()
  closing = closing_of(invoice).join(" ")
  for at, entry in entries {
    is_passed_over = entry.is_a_total and not sums.any(sum => sum.total.word.line == at + 1)
    expect closing.contains("on line {at + 1}, so it wasn't checked.")
      == (is_passed_over and not sums.is_empty())
  }
}

test "the closing words name each sum that's out or unchecked, and count the rest" {
  // Each line is a sum that matches, is out, or can't be checked.
  amounts = [
    each("2.00", "4.00", "Z.00"), each("2.00", "4.00", "Z.00"), each("2.00", "4.00", "Z.00"),
  ]
  invoice = Invoice(amounts.map(amount => "Ink 2 1.00 {amount}\n").join(""))
  closing = closing_of(invoice).join(" ")

  for at, amount in amounts {
    expect closing.contains("on line {at + 1} doesn't add up. It says 4.00") == (amount == "4.00")
    expect closing.contains("on line {at + 1} can't be checked") == (amount == "Z.00")
  }

  expect closing.starts_with(match amounts.count(amount => amount == "2.00") {
    3 => "All 3 sums match to the cent."
    2 => "2 of 3 sums match to the cent."
    1 => "1 of 3 sums matches to the cent."
    _ if amounts.has("4.00") => "0 of 3 sums match to the cent."
    else => "None of the 3 sums can be checked."
  })
}

test "her choices are named in the closing words, with sums or without" {
  (count, named) = each((1, "line 2"), (2, "lines 2 and 3"), (6, "6 lines, from line 2 on"))
  choices = Map.of(
    List.filled_by(count, at => count + 1 - at),
    line => (line, Choice { kind: :left_out, place: 1 }),
  )
  text = "Ink 1.00\n" + "Total 9S0\n".repeat(count)
  expect closing_of(Invoice(text, choices))
    == ["No sums were found, so no arithmetic was checked.", "Counted as you chose: {named}."]
  expect closing_of(Invoice("{text}Total 1.00", choices)) == [
    "The one sum matches to the cent.",
    "Counted as you chose: {named}.",
    "Left out of the sums: {named}.",
  ]
}

test "the closing words and the “Sums” list give the warnings in the same order" with test_tabs {
  tab = open_invoice(
    "Desk 100.00\nTape 1.00 each\nVoucher 5.00\nTotal 7 105.00\nDeposit paid 20.00"
  )
  count_line(tab, 3, "Added")
  expect heard(tab)
    == "The one sum matches to the cent. No total was found for the amounts from line 5 on. "
      + "Counted as you chose: line 3. "
      + "The total on line 4 may be split by a space. Only 105.00 was read. "
      + "Left out of the sums: line 2."
  expect about_sums(tab) == heard(tab) and shown_closing(tab) == heard(tab)
}

test "keeping an unreadable figure doesn't pass its sum off as checked" with test_tabs {
  tab = open_invoice("Ink 1O.00\nTotal 10.00")
  tab.click("Keep as it is")
  expect heard(tab).ends_with("The total on line 2 can't be checked until line 1 can be read.")
}

test "a sum that can't be checked isn't said not to match" with test_tabs {
  tab = open_invoice("Paper 12.00\nToner E60.00\nInk 20.00\nTotal 92.00")
  expect only_text(tab, "#sums-summary") == "The one sum can't be checked."
  tab.click("Keep as it is")
  expect heard(tab).ends_with(
    "The one sum can't be checked. The total on line 4 can't be checked until line 2 can be read."
  )
}

test "a damaged total that's in no sum still stops them all from matching" with test_tabs {
  tab = open_invoice("Subtotal 1A.00\nInk 2 1.00 2.00\nSubtotal 2.00")
  tab.click("Keep as it is")
  expect heard(tab).ends_with(
    "2 of 3 sums match to the cent. One is unchecked. "
      + "The subtotal on line 1 can't be checked until line 1 can be read. "
      + "No total was found to check."
  )
  expect tab.texts(css(".sums li")) == [
    "The subtotal on line 1 can't be checked until line 1 can be read.",
    "The amount on line 2 matches.",
    "The subtotal on line 3 matches.",
  ]
}

test "lines that multiply out don't vouch for a total that wasn't recognized" with test_tabs {
  tab = open_invoice("Ink 2 1.00 2.00\nSumme 9.00")
  expect heard(tab) == "The one sum matches to the cent. No total was found to check."
}

const taxed_goods = "Paper 12.00\nToner 60.00\nSubtotal 72.00\nVAT 20% 14.40"

test "she's told when no total was checked" with test_tabs {
  (last, warning) = each(
    ("Total 36.40 incl. VAT", " Left out of the sums: line 5."),
    ("Total 86 40", " Left out of the sums: line 5."),
    ("Total 8?.4?", ""),
    ("Tolal 86.40", ""),
  )
  tab = open_invoice("{taxed_goods}\n{last}")
  expect news(tab) == "Read 5 lines, and found no doubts."
  expect heard(tab) == "All 2 sums match to the cent. No total was found to check.{warning}"
  expect about_sums(tab) == heard(tab) and shown_closing(tab) == heard(tab)
}

test "she's told of the amounts below the last total, until they have one" with test_tabs {
  tab = open_invoice("{taxed_goods}\nTotal 86.40\nDeposit paid 20.00\nBalance due 66 40")
  expect news(tab) == "Read 7 lines, and found no doubts."
  expect heard(tab)
    == "All 3 sums match to the cent. No total was found for the amounts from line 6 on. "
      + "Left out of the sums: line 7."
  expect about_sums(tab) == heard(tab) and shown_closing(tab) == heard(tab)

  tab.click("Edit a line")
  tab.type("What to change", "Line 7: Balance due 66 40")
  tab.type("It should read", "Balance due 66.40")
  tab.click("Make this change")
  expect corrected(tab).ends_with("Deposit paid 20.00\nBalance due 66.40")
  expect about_sums(tab) == "All 4 sums match to the cent."
  expect tab.texts(css(".closing li")).last() == "All 4 sums match to the cent."
}

test "with no sums, nothing is said of a total" with test_tabs {
  tab = open_invoice(each("Toner 5.00", "Total 5.00\nPaid 5.00"))
  expect heard(tab) == "No sums were found, so no arithmetic was checked."
  expect about_sums(tab) == heard(tab)
}

test "she's told when a subtotal has no items to be checked against" with test_tabs {
  // The tax codes hide the amounts, which come to 72.00.
  tab = open_invoice("Paper 12.00 A\nToner 60.00 A\nSubtotal 92.00\nVAT 20% 18.40\nTotal 110.40")
  expect heard(tab)
    == "All 2 sums match to the cent. "
      + "No items were found above the subtotal on line 3, so it wasn't checked. "
      + "Left out of the sums: lines 1 and 2."
  expect about_sums(tab) == heard(tab)
}
