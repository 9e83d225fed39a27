import test_tabs
import ./fixtures { named_outcomes, rows_in }
import ./helpers { heard, open_invoice, title }
import ./reader { read_rows }
import ./words { read_lines }

test "the headings say which number is the quantity" {
  row = "\n2 Folders size 4 1.50 3.00"
  expect rows_in("Qty Description Price Amount{row}") == ["Folders size 4: 2 × 1.50 = 3.00"]
  expect rows_in("Description Qty Price Amount{row}") == ["2 Folders size: 4 × 1.50 = 3.00"]
}

test "headings may have other columns" {
  headings = each(
    "Description of work Amount (£)",
    "Date Description Period Net VAT % Amount",
    "Item Colour Finish Qty Price Total",
    "Part no. Description Qty UOM Unit price Disc % Line total GBP",
  )
  expect rows_in("Credit limit 500.00\n{headings}\nToner 9.00") == ["Toner: 9.00"]
}

// Each column that an invoice may have beside the usual ones, and what a line has in it.
const other_columns = [
  ("Line no", "3"), ("Item no.", "5"), ("Part #", "61"), ("Code", "10234"),
  ("SKU", "AB-12"), ("Date", "06/01/27"), ("Size", "10"), ("Weight", "1.50"),
]

type OtherColumns = List<(u8, u8)> where it.size <= 2

// An invoice of one item, with the other columns put in anywhere before its amount.
fn item_under(order: Str, others: OtherColumns, description: Str, quantity: Str) -> Text {
  var columns = order.split_text(", ").map(heading => match heading {
    "Description" => ("{heading}", "{description}")
    "Qty" | "Hours" => ("{heading}", "{quantity}")
    else => ("{heading}", "40.00")
  })

  for (pick, place) in others {
    (heading, cell) = other_columns[pick % other_columns.size]
    columns.insert(place % (columns.size + 1), ("{heading}", "{cell}"))
  }

  "{columns.map(it => it.0).join(" ")} Amount\n{columns.map(it => it.1).join(" ")} 99.00"
}

test "whatever the columns, it's the quantity that's multiplied" (others: OtherColumns) {
  order =
    each("Qty, Description, Price", "Description, Qty, Unit price", "Description, Rate, Hours")
  quantity = each("7", "2.50", "2S")
  text = item_under(order, others, each("Paper", "12 inch ruler, mark 2"), quantity)
  rows = read_rows(read_lines(text))
  expect rows.map(row => (row.pricing?.quantity.text, row.pricing?.price.text))
    == [(some(quantity), some("40.00"))]
  expect (rows[0].misread_quantity is not none) == (quantity == "2S")
}

test "a line with no quantity isn't multiplied by its other figures" (others: OtherColumns) {
  order = each("Qty, Description, Price", "Description, Qty, Price", "Description, Price, Qty")
  rows = read_rows(read_lines(item_under(order, others, "Delivery", "n/a")))
  expect rows.map(row => (row.amount.text, row.pricing is none)) == [("99.00", true)]
}

// What's multiplied on the one line under these headings.
fn product_under(headings: Str, line: Str) -> Text {
  pricing = read_rows(read_lines("{headings} Amount\n{line} 99.00"))[0].pricing else return ""
  "{pricing.quantity.text} × {pricing.price.text}"
}

test product_under {
  "# Qty Description Price", "1 7 Paper 4.25"              => "7 × 4.25"
  "Pos Qty Description Price", "1 7 Paper 4.25"            => "7 × 4.25"
  "Item Qty Description Price", "1 7 Paper size 4 4.25"    => "7 × 4.25"
  "Item code Qty Description Price", "10234 7 Paper 4.25"  => "7 × 4.25"
  "Code Qty Description Price", "PPR 7 Paper 4.25"         => "7 × 4.25"
  "No of units Description Price", "7 Paper 4.25"          => "7 × 4.25"
  "Qty Description Units Price", "7 Paper box 4.25"        => "7 × 4.25"
  "Description Hours worked Hourly rate", "Phase 1 7 4.25" => "7 × 4.25"
  "Description Qty Price per unit", "Paper 80 7 4.25"      => "7 × 4.25"
  "Description Qty Unit price Line", "Paper 80 7 4.25"     => "7 × 4.25"
  "Description Qty UOM Price", "Paper 80 7 ream 4.25"      => "7 × 4.25"
  "Description Qty UOM Price", "Paper 7 4.25"              => "7 × 4.25"
  "Description Qty Size Price", "Shirt 7 S 4.25"           => "7 × 4.25"
  "Description Qty", "Paper 4.25 7"                        => "7 × 4.25"
}

test "nothing is multiplied where the quantity's place can't be told" {
  (headings, line) = each(
    ("Pos Qty Description Price", "3 Delivery 4.25"),
    ("Code Qty Description Price", "AB 1234 7 Paper 4.25"),
    ("Code Qty Description Price", "Total 42.50 8.50"),
    ("Item Code Qty Description Price", "1 10234 7 Paper 4.25"),
    ("Date Hours Description Rate", "6 Jan 2027 7 Advice 4.25"),
    ("Description Qty Size Price", "Flour 7 5 kg 4.25"),
    ("Description Qty UOM Price", "Paper 7 500 4.25"),
    ("Description Qty Price Per", "Screws 700 4.25 100"),
    ("Description Qty Hours Rate", "Staff 2 7 4.25"),
    ("Qty Description Hours Rate", "2 Staff 7 4.25"),
    ("Description Qty List price Net price", "Paper 7 5.00 4.25"),
  )
  expect product_under(headings, line) == ""
}

type OneOfFour = Int where 0 <= it < 4

test "a remark that has a heading's words changes no sum" (subject: OneOfFour, measure: OneOfFour) {
  wording = each(
    "? charged at the usual #",
    "Fixed # ?",
    "Ask about our ? #",
    "# ? 14",
    "Total ?",
    "? # agreed",
  )
  remark = wording
    .replace("?", ["service", "hours", "product", "quantity"][subject])
    .replace("#", ["rate", "price", "cost", "total"][measure])
  headings = each("Acme", "Description Qty Price Amount")
  lines: List<Text> = [
    "Ink 2 1.00 3.00", "Pens 3 2.00 7.00", "Subtotal 11.00", "Tape 1 4.00 5.00", "Total 17.00",
  ]
  at = each(0..=lines.size)

  text = ([headings] + lines[..at] + ["#"] + lines[at..]).join("\n")
  expect named_outcomes(text.replace("#", remark)) == named_outcomes(text.replace("#", ""))
}

test "a count of hours isn't taken for headings, so the items above it are checked" with test_tabs {
  tab = open_invoice("Design 300.00\nBuild 400.00\nTotal hours 14\nSubtotal 900.00\nTotal 900.00")
  expect title(tab) == "The subtotal on line 4 doesn't add up"
  expect heard(tab).contains("its 2 amounts come to 700.00")
}

test "a remark among the items doesn't stop the next from being multiplied" with test_tabs {
  above = "Description Qty Price Amount\nCallout 1 50.00 50.00\nService charged at hourly rate"
  tab = open_invoice("{above}\nLabour 7 50.00 100.00\nTotal 150.00")
  expect title(tab) == "The amount on line 4 doesn't add up"
}
