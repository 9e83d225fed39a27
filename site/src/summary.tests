import ./invoice { Invoice }

table Label | text: Str {
  item      | "Ink"
  priced    | "Ink 1 1.00"
  subtotal  | "Subtotal"
  tax       | "VAT"
  total     | "Total"
  due       | "Amount due"
}

type Lines = List<(Label, Bool)> where it.size <= 6

test "in any order of lines, what's unchecked is called neither right nor wrong" (lines: Lines) {
  text =
    lines.map(((label, is_damaged)) => "{label.text} {if is_damaged { "A" } else { "1" }}.00\n")
  invoice = Invoice(text.join(""))
  closing = closing_sentences(0, 0, 0, invoice.reported_sums()).join(" ")

  for at, (label, is_damaged) in lines {
    if not is_damaged or label is :item | :priced { continue }
    expect not closing.contains("All ") and not closing.contains("The one sum matches")
    expect closing.contains("can't be checked") and closing.contains("{at + 1}")
  }

  if not invoice.sums.any(sum => sum.outcome() is :off(_, _)) {
    expect not closing.contains("doesn't") and not closing.starts_with("0 of")
  }
}

expect sums_sentence(Invoice("Ink 1.00\nTotal A.00\nAmount due 1.00").reported_sums())
  == "None of the 2 sums can be checked."

expect unchecked_sentence(Invoice("Ink 1 1.00 1.00\nTotal A.00\nBalance 1.00").reported_sums())
  == "2 are unchecked."
