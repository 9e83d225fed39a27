import ./invoice { Invoice }

table Label | text: Str {
  item      | "Ink"
  priced    | "Ink 1 1.00"
  subtotal  | "Subtotal"
  tax       | "VAT"
  total     | "Total"
  due       | "Amount due"
}

type Lines = List<(Label, Bool)> where it.size <= 6

test "in any order of lines, what's unchecked is called neither right nor wrong" (lines: Lines) {
  text =
    lines.map(((label, is_damaged)) => "{label.text} {if is_damaged { "A" } else { "1" }}.00\n")
  invoice = Invoice(text.join(""))
  sentences = closing_sentences(0, 0, 0, invoice.reported_sums(), invoice.rows)
  closing = sentences.join(" ")

  for at, (label, is_damaged) in lines {
    if not is_damaged or label is :item | :priced { continue }
    expect not closing.contains("All ") and not closing.contains("The one sum matches")
    expect sentences.any(it => it.contains("can't be checked") and it.contains("{at + 1}"))
  }

  if not invoice.sums.any(sum => sum.outcome() is :off(_, _)) {
    expect not closing.contains("doesn't") and not closing.starts_with("0 of")
  }
}

expect sums_sentence(Invoice("Ink 1.00\nTotal A.00\nAmount due 1.00").reported_sums())
  == "None of the 2 sums can be checked."

expect unchecked_sentence(Invoice("Ink 1 1.00 1.00\nTotal A.00\nBalance 1.00").reported_sums())
  == "2 are unchecked."

table Entry | text: Str           | is_amount: Bool | is_a_total: Bool {
  item      | "Ink 1.00"          | true            | false
  priced    | "Ink 1 1.00 1.00"   | true            | false
  tax       | "VAT 100% 1.00"     | true            | false
  spoiled   | "VAT A.00"          | true            | false
  payment   | "Deposit paid 1.00" | true            | false
  subtotal  | "Subtotal 1.00"     | false           | true
  total     | "Total 1.00"        | false           | true
  damaged   | "Total A.00"        | false           | true
  due       | "Amount due 1.00"   | false           | true
  unread    | "Total 1 00"        | false           | false
  note      | "Includes VAT 1.00" | false           | false
  carried   | "Carried over 1.00" | false           | false
  blank     | ""                  | false           | false
}

type Entries = List<Entry> where it.size <= 8

test "in any order of lines, she's told of what no total covers" (entries: Entries) {
  invoice = Invoice(entries.map(entry => "{entry.text}\n").join(""))
  sums = invoice.reported_sums()
  told = closing_sentences(0, 0, 0, sums, invoice.rows).filter(it => it.starts_with("No total"))

  var first_uncovered: Int? = none
  for at, entry in entries {
    if entry.is_a_total { first_uncovered = none }
    if entry.is_amount and first_uncovered is none { first_uncovered = at + 1 }
  }

  if sums.is_empty() {
    expect told == []
  } else if not sums.any(sum => entries[sum.total.word.line - 1] is :total | :damaged | :due) {
    expect told == ["No total was found to check."]
  } else if first_uncovered is some(line) {
    expect told == ["No total was found for the amounts from line {line} on."]
  } else {
    expect told == []
  }
}

test "in any order of lines, each total is checked, or she hears that it wasn't" (
  entries: Entries,
) {
  invoice = Invoice(entries.map(entry => "{entry.text}\n").join(""))
  sums = invoice.reported_sums()
  closing = closing_sentences(0, 0, 0, sums, invoice.rows).join(" ")
  for at, entry in entries {
    is_passed_over = entry.is_a_total and not sums.any(sum => sum.total.word.line == at + 1)
    expect closing.contains("on line {at + 1}, so it wasn't checked.")
      == (is_passed_over and not sums.is_empty())
  }
}

test "the closing words name each sum that's out or unchecked, and count the rest" {
  // Each line is a sum that matches, is out, or can't be checked.
  amounts = [
    each("2.00", "4.00", "Z.00"), each("2.00", "4.00", "Z.00"), each("2.00", "4.00", "Z.00"),
  ]
  invoice = Invoice(amounts.map(amount => "Ink 2 1.00 {amount}\n").join(""))
  closing = closing_sentences(0, 0, 0, invoice.reported_sums(), invoice.rows).join(" ")

  for at, amount in amounts {
    expect closing.contains("on line {at + 1} doesn't add up. It says 4.00") == (amount == "4.00")
    expect closing.contains("on line {at + 1} can't be checked") == (amount == "Z.00")
  }

  expect closing.starts_with(match amounts.count(amount => amount == "2.00") {
    3 => "All 3 sums match to the cent."
    2 => "2 of 3 sums match to the cent."
    1 => "1 of 3 sums matches to the cent."
    _ if amounts.has("4.00") => "0 of 3 sums match to the cent."
    else => "None of the 3 sums can be checked."
  })
}
