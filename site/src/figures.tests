import ./fixtures { Cents, Day, Month }
import ./invoice { Invoice }
import ./numbers { money }
import ./words { read_lines }

// They're in the line's order here, which is easier to read.
fn figures_in(text: Str) -> Text {
  figures_of(read_lines(text)[0]).reversed().map(word => word.text).join(" ")
}

test "a figure is an amount or a whole number" {
  (line, expected) = each(
    ("Paper 42.50 8.50", "42.50 8.50"),
    ("Design 3 £75 USD 1.225,00 A", "3 £75 1.225,00"),
    ("Rent 1,500", "1,500"),
    ("Rent 15O0", "15O0"),
    ("Rent for January 1500", "1500"),
    ("Pens 2 10 20", "2 10 20"),
    ("Rent 10 12 1500", "10 12 1500"),
    ("| Toner | (60.00) | 5.00USD |", "60.00 5.00USD"),
    ("Total 55.5", "55.5"),
    ("Ink ,12,50", "12,50"),
    ("Labor 2.5 3x A4 INV-20418 £45/hr Flat 12B", ""),
    ("Thank you", ""),
  )
  expect figures_in(line) == expected
}

test "a damaged amount is one figure, wherever it stands" {
  amount = each("E60.00", "1?0.40", "110:40", "110.4U", "110.4?", "1O5.00", "E6O.00", "£?60.00")
  line = each("Toner #", "Toner # each", "Total # incl. VAT", "# for toner").replace("#", amount)
  expect figures_of(read_lines(line)[0]).map(it => (it.text, it.is_damaged)) == [(amount, true)]
}

test "letters after the cents are no part of a figure" {
  (word, expected) = each(
    ("225.00T", "225.00"),
    ("225,00B", "225,00"),
    ("£1,225.00CR", "£1,225.00"),
    ("225.00O", "225.00"),
    ("225.0OT", "225.0O"),
    ("2?5.00T", "2?5.00"),
    ("£1,50O", "£1,50O"),
  )
  expect figures_in(each("Design #", "Total #", "Design 75.00% #", "# each").replace("#", word))
    == expected
}

test "no rate or date is a figure" (cents: Cents, day: Day, month: Month) {
  other = each(
    "#/&/2027",
    "#.&.27",
    "# & 27",
    "#. &. 2027",
    "2027-&-#",
    "#/&",
    "# January 2027",
    "# Jan 27",
    "January #, 2027",
    "May #, 27",
    "14th March 2027",
    "#%",
    "#.&%",
    "#.& %",
    "# per cent",
  )
  line = each("Balance = due #", "By # pay =", "Paid = on # by card")
    .replace("#", other.replace("#", day.zero_pad(2)).replace("&", month.zero_pad(2)))
    .replace("=", money(cents))

  // The page takes "14/02" for a damaged amount at the end of a total's line.
  if other == "#/&" and line.starts_with("Balance") { return }
  expect figures_in(line) == money(cents)
}

type Piece = Int where 0 <= it < pieces.size
type Pieces = List<Piece> where it.size <= 8

const pieces: List<Text> = [
  "Total ", "Ink ", "by ", "Jan ", " ", "1", "12", "2027", ".50", ",00", "O", "T", "é", "?", ":",
  "/", "-", "%", "£", " CR", "(", ")",
]

test "figures never overlap, and the page's amount is the last of them" (picks: Pieces) {
  invoice = Invoice(picks.map(pick => pieces[pick]).join("") + "\n")
  figures = figures_of(invoice.lines[0])
  expect every at in 1..figures.size { figures[at].end() <= figures[at - 1].at }
  expect every at in 0..=figures.size {
    figure_from_end(invoice.lines[0], at + 1) == figures.get(at)
  }

  for row in invoice.rows {
    expect figures.first() is some(last) and last.at == row.amount.at
    expect row.amount.text.strip_prefix(figures[0].text) is some(rest)
      and rest.char_list().all(unicode.is_letter)
  }
}
