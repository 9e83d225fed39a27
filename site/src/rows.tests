import ./words { read_lines }

// Each row as its label, its pricing and its amount.
fn rows_in(text: Str) -> List<Text> {
  read_rows(read_lines(text)).map(row => {
    pricing = row.pricing.map(it => "{it.quantity.text} × {it.price.text} = ") else ""
    "{row.label}: {pricing}{if row.has_minus { "-" } else { "" }}{row.amount.text}"
  })
}

expect rows_in(each("Toner 2 4.50 9.00", "2 Toner @ 4.50 9.00", "| Toner | 4.50 | 2 | 9.00 USD |"))
  == ["Toner: 2 × 4.50 = 9.00"]

expect rows_in("Toner l 4.5O 4.50") == ["Toner: l × 4.5O = 4.50"]
expect rows_in("Toner 2 4.50 900") == ["Toner: 2 × 4.50 = 900"]
expect rows_in("Total\n\n£9.00") == ["Total: £9.00"]
expect rows_in("Total $55.5") == ["Total: $55.5"]
expect rows_in("Total 900") == ["Total: 900"]

expect rows_in(each("VAT 123456789", "Invoice 20418", "A fee of 5.00 applies", "Date 01.02.27"))
  == []

expect rows_in(
  each("Refund -5.00", "Refund (5.00)", "Refund 5.00-", "Refund 5.00 CR", "Refund £-5.00")
) == ["Refund: -5.00"]

expect rows_in(each("Refund –5.00", "Refund -£ 5.00", "Refund (5.00 USD)")) == ["Refund: -5.00"]
expect rows_in(each("Toner - 5.00", "Toner -----5.00", "Toner 5.00   –")) == ["Toner: 5.00"]

test "the headings say which number is the quantity" {
  row = "\n2 Folders size 4 1.50 3.00"
  expect rows_in("Qty Description Price Amount{row}") == ["Folders size 4: 2 × 1.50 = 3.00"]
  expect rows_in("Description Qty Price Amount{row}") == ["2 Folders size: 4 × 1.50 = 3.00"]
}

test "nothing is multiplied where the columns may be something else" {
  expect rows_in("Toner 9.00 1.80 10.80") == ["Toner: 10.80"]
  expect rows_in("2 Toner 4.50 10% 8.10") == ["2 Toner 10%: 8.10"]
  expect rows_in("Item Qty Price VAT Total\nToner 2 4.50 1.80 10.80") == ["Toner 2: 10.80"]
  expect rows_in("Item Hours Rate Total\nAdvice 2.50 4.00 10.00") == ["Advice: 2.50 × 4.00 = 10.00"]
}

test "an amount above the headings isn't an item" {
  expect rows_in("Credit limit 500.00\nItem Amount\nToner 9.00") == ["Toner: 9.00"]
}

test "headings may have other columns" {
  headings = each(
    "Description of work Amount (£)",
    "Date Description Period Net VAT % Amount",
    "Item Colour Finish Qty Price Total",
    "Part no. Description Qty UOM Unit price Disc % Line total GBP",
  )
  expect rows_in("Credit limit 500.00\n{headings}\nToner 9.00") == ["Toner: 9.00"]
}

test "a footer that sounds like headings doesn't lose the items" {
  expect rows_in("Toner 9.00\nTotal 9.00\nAsk about our service rate")
    == ["Toner: 9.00", "Total: 9.00"]
}

test "nor does it below an amount due, while one that has items under it still starts afresh" {
  footer = each("Ask about our service rate", "Ask about our service rate\nIncludes VAT 1.50")
  expect rows_in("Toner 9.00\nDelivery 3.00\nAmount due 3.00\n{footer}")
    == ["Toner: 9.00", "Delivery: 3.00", "Amount due: 3.00"]
  expect rows_in("Credit limit 500.00\nAmount due 9.00\nItem Amount\nToner 4.00\nInk 5.00")
    == ["Amount due: 9.00", "Toner: 4.00", "Ink: 5.00"]
}

test "a line with a quantity and a price counts, even straight after an amount due" {
  expect rows_in("Amount due 9.00\nToner inc VAT 2 4.50 9.00")
    == ["Amount due: 9.00", "Toner inc VAT: 2 × 4.50 = 9.00"]
}

test "a total or a deduction that mentions VAT counts, even straight after a total" {
  label = each("Total inc VAT", "Amount due inc VAT", "Less deposit incl VAT")
  expect rows_in("Total 9.00\n{label} 9.00") == ["Total: 9.00", "{label}: 9.00"]
}

expect rows_in("Total 9.00\n{each("Delivery inc VAT", "Deposit inc VAT paid")} 6.00")
  == ["Total: 9.00"]

expect rows_in("Balance inc VAT 900") == ["Balance inc VAT: 900"]

test "with nothing brought forward below it, “carried over” doesn't make the preamble items" {
  expect rows_in("Credit limit 500.00\nHours carried over\nItem Amount\nToner 9.00")
    == ["Toner: 9.00"]
}

// Each column that an invoice may have beside the usual ones, and what a line has in it.
const other_columns = [
  ("Line no", "3"), ("Item no.", "5"), ("Part #", "61"), ("Code", "10234"),
  ("SKU", "AB-12"), ("Date", "06/01/27"), ("Size", "10"), ("Weight", "1.50"),
]

type OtherColumns = List<(u8, u8)> where it.size <= 2

// An invoice of one item, with the other columns put in anywhere before its amount.
fn item_under(order: Str, others: OtherColumns, description: Str, quantity: Str) -> Text {
  var columns = order.split_text(", ").map(heading => match heading {
    "Description" => ("{heading}", "{description}")
    "Qty" | "Hours" => ("{heading}", "{quantity}")
    else => ("{heading}", "40.00")
  })

  for (pick, place) in others {
    (heading, cell) = other_columns[pick % other_columns.size]
    columns.insert(place % (columns.size + 1), ("{heading}", "{cell}"))
  }

  "{columns.map(it => it.0).join(" ")} Amount\n{columns.map(it => it.1).join(" ")} 99.00"
}

test "whatever the columns, it's the quantity that's multiplied" (others: OtherColumns) {
  order =
    each("Qty, Description, Price", "Description, Qty, Unit price", "Description, Rate, Hours")
  quantity = each("7", "2.50", "2S")
  text = item_under(order, others, each("Paper", "12 inch ruler, mark 2"), quantity)
  rows = read_rows(read_lines(text))
  expect rows.map(row => (row.pricing?.quantity.text, row.pricing?.price.text))
    == [(some(quantity), some("40.00"))]
  expect (rows[0].misread_quantity is not none) == (quantity == "2S")
}

test "a line with no quantity isn't multiplied by its other figures" (others: OtherColumns) {
  order = each("Qty, Description, Price", "Description, Qty, Price", "Description, Price, Qty")
  rows = read_rows(read_lines(item_under(order, others, "Delivery", "n/a")))
  expect rows.map(row => (row.amount.text, row.pricing is none)) == [("99.00", true)]
}

// What's multiplied on the one line under these headings.
fn product_under(headings: Str, line: Str) -> Text {
  pricing = read_rows(read_lines("{headings} Amount\n{line} 99.00"))[0].pricing else return ""
  "{pricing.quantity.text} × {pricing.price.text}"
}

test product_under {
  "# Qty Description Price", "1 7 Paper 4.25"              => "7 × 4.25"
  "Pos Qty Description Price", "1 7 Paper 4.25"            => "7 × 4.25"
  "Item Qty Description Price", "1 7 Paper size 4 4.25"    => "7 × 4.25"
  "Item code Qty Description Price", "10234 7 Paper 4.25"  => "7 × 4.25"
  "Code Qty Description Price", "PPR 7 Paper 4.25"         => "7 × 4.25"
  "No of units Description Price", "7 Paper 4.25"          => "7 × 4.25"
  "Qty Description Units Price", "7 Paper box 4.25"        => "7 × 4.25"
  "Description Hours worked Hourly rate", "Phase 1 7 4.25" => "7 × 4.25"
  "Description Qty Price per unit", "Paper 80 7 4.25"      => "7 × 4.25"
  "Description Qty Unit price Line", "Paper 80 7 4.25"     => "7 × 4.25"
  "Description Qty UOM Price", "Paper 80 7 ream 4.25"      => "7 × 4.25"
  "Description Qty UOM Price", "Paper 7 4.25"              => "7 × 4.25"
  "Description Qty Size Price", "Shirt 7 S 4.25"           => "7 × 4.25"
  "Description Qty", "Paper 4.25 7"                        => "7 × 4.25"
}

test "nothing is multiplied where the quantity's place can't be told" {
  (headings, line) = each(
    ("Pos Qty Description Price", "3 Delivery 4.25"),
    ("Code Qty Description Price", "AB 1234 7 Paper 4.25"),
    ("Code Qty Description Price", "Total 42.50 8.50"),
    ("Item Code Qty Description Price", "1 10234 7 Paper 4.25"),
    ("Date Hours Description Rate", "6 Jan 2027 7 Advice 4.25"),
    ("Description Qty Size Price", "Flour 7 5 kg 4.25"),
    ("Description Qty UOM Price", "Paper 7 500 4.25"),
    ("Description Qty Price Per", "Screws 700 4.25 100"),
    ("Description Qty Hours Rate", "Staff 2 7 4.25"),
    ("Qty Description Hours Rate", "2 Staff 7 4.25"),
    ("Description Qty List price Net price", "Paper 7 5.00 4.25"),
  )
  expect product_under(headings, line) == ""
}
