import ./doubts { find_doubts }
import ./fixtures { with_choice }
import ./invoice { Invoice }
import ./listing { count_sentence }

fn sums_of(invoice: Invoice) -> List<Text> {
  invoice.sums.map(sum => {
    operator = if sum.formula is :addition(_) { " + " } else { " × " }
    parts = sum.parts().map(it => "{if it.is_negative { "-" } else { "" }}{it.word.text}")
    "{parts.join(operator)} = {sum.total.word.text}"
  })
}

fn doubted(invoice: Invoice) -> List<Text> { find_doubts(invoice).map(doubt => doubt.word().text) }

test "added is always plus and taken off always minus, and the rest have the sign that's printed" {
  (line, sign) = each(
    ("Ink 5.00", ""),
    ("Less tax 5.00", ""),
    ("Discount 5.00 - thank you", ""),
    ("Refund -5.00", "minus "),
    ("Refund (5.00T) to card", "minus "),
    ("Refund 5.00- to card", "minus "),
    ("Refund 5.00 CR to card", "minus "),
    ("Refund 5.00CR to card", "minus "),
  )
  expect Kind.all.map(kind => count_sentence(1, with_choice(line, 1, kind).rows)) == [
    "Line 1, added: 5.00.",
    "Line 1, taken off: 5.00.",
    "Line 1, tax: {sign}5.00.",
    "Line 1, subtotal: {sign}5.00.",
    "Line 1, total: {sign}5.00.",
    "Line 1, amount due: {sign}5.00.",
    "Line 1, left out.",
  ]
}

test "a line keeps its kind when she picks only its figure" {
  (line, expected) = each(
    ("Paper 42.50 8.50", "added: 42.50"),
    ("Credit 42.50 8.50 CR", "taken off: 42.50"),
    ("Less tax 42.50 8.50", "tax: minus 42.50"),
    ("Total -42.50 8.50", "total: minus 42.50"),
    ("Paper 42.50 8.50 each", "left out"),
  )
  expect count_sentence(1, with_choice(line, 1, none, 2).rows) == "Line 1, {expected}."
}

test "a charge whose figure she picks doesn't start a section, as an item would" {
  text = "Ink 9.00\nSubtotal 9.00\nDelivery 5.00 1.00\nSubtotal 14.00"
  expect sums_of(with_choice(text, 3, none, 2))[1] == "9.00 + 5.00 = 14.00"
  expect sums_of(with_choice(text, 3, :added, 2))[1] == "5.00 = 14.00"
}

test "a payment keeps its sign when a total above it comes or goes" {
  expect sums_of(with_choice("Ink 7.00\nGross 7.00\nPaid by card 2.00\nDue 5.00", 2, :total))
    == ["7.00 = 7.00", "7.00 + 2.00 = 5.00"]
  expect sums_of(with_choice("Ink 7.00\nTotal 7.00\nPaid by card 2.00\nDue 5.00", 2, :left_out))
    == ["7.00 + -2.00 = 5.00"]
}

test "a line is multiplied only while it's added or taken off, with the page's amount" {
  (kind, place) = (Kind.all[each(0..Kind.all.size)], each(1, 2))
  sums = sums_of(with_choice("Ink 3 2.00 6.00", 1, kind, Place.of(place)))
  expect sums == if kind is :added | :taken_off and place == 1 { ["3 × 2.00 = 6.00"] } else { [] }
}

test "a line that she sets to tax has its rate checked" {
  line = each("Levy 20% 2.00", "Levy 2.00 at 20%", "Levy at 20%\n2.00")
  invoice = with_choice("Subtotal 10.00\n{line}", 1 + line.lines().size, :tax)
  expect sums_of(invoice) == ["20% × 10.00 = 2.00"]
}

test "letters after the cents are doubted until she sets the line" {
  text = "Ink 1 5.00 5.00T\nTotal 5.00T"
  expect doubted(Invoice(text)) == ["5.00T", "5.00T"]
  invoice = with_choice(text, each(1, 2), each(some(Kind.total), some(:left_out), none))
  expect doubted(invoice) == ["5.00T"] and invoice.text == text
}

test "a damaged figure is doubted once it counts, but not for being left out" {
  text = "Toner 60:00 each"
  expect doubted(with_choice(text, 1, :added)) == ["60:00"]
  expect doubted(with_choice(text, 1, :left_out)) == []
}

test "a choice with no line or no figure is dropped" {
  invoice = with_choice("Ink 5.00", each(0, 1, 2), :total, each(some(2), none))
  expect invoice == Invoice("Ink 5.00")
}

expect [11, 21, 22, 23, 24]
    .map(place => place_name(place).trim_suffix(" figure from the end") + ".")
    .join("")
  == "11th.21st.22nd.23rd.24th."
