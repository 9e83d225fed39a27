import ./fixtures { doubts_in }
import ./samples

expect doubts_in(samples.stationery) == [
  "1O5.00: 105.00",
  "T0TAL: TOTAL",
  "INV-20413: INV-20418 INV-20413",
  "86.00: 36.00",
  "£274.68: 18.00 8.00 47.28",
]

expect doubts_in(samples.plumber) == [
  "lnvoice: Invoice", "7O562: 70562", "l: 1", "S120.00: $120.00 5120.00 8120.00",
  "e1bow: elbow eibow", "$1B.00: $18.00 $13.00", "5519-834: 5519-0834 5519-834", "$13500: $135.00",
]

expect doubts_in(each("", "Dear Sam,\nThank you.", "Ink 1.00\nPens 2.00\nTotal 3.00")) == []
expect doubts_in("Ink 55.50\nTotal 55.5") == ["55.5: "]
expect doubts_in("Ink $1x5.00") == ["$1x5.00: "]

test "the sums decide which reading of a letter comes first" {
  expect doubts_in("Ink 1B.00\nPens 2.00\nTotal 15.00") == ["1B.00: 13.00 18.00"]
}

test "a repair that shortens one copy doesn't misplace the next on its line" {
  invoice = Invoice("Payrnent, Payrnent")
  expect invoice.after(find_doubts(invoice)[0].options()[0]).text == "Payment, Payment"
}

const marks = "0123456789OolISBE?:(|$.,- \n%é\u{41e}".char_list()

test "however a scan is damaged, its doubts are sound" (damage: List<(u16, u8)>, is_plumber: Bool) {
  var characters = (if is_plumber { samples.plumber } else { samples.stationery }).char_list()
  for (at, mark) in damage {
    characters[Int(at) * 7 % characters.size] = marks[mark % marks.size]
  }

  invoice = Invoice(characters.map(c => "{c}").join(""))
  doubts = find_doubts(invoice)
  expect Set.of(doubts.map(doubt => doubt.id())).size == doubts.size

  // A sum that can't be checked always has a doubt that says why.
  for figure in invoice.sums.flat_map(sum => sum.figures()) {
    expect figure.is_readable() or doubts.any(doubt => doubt.words().has(figure.word))
  }

  for doubt in doubts {
    for changes in doubt.options() {
      expect not changes.is_empty() and invoice.after(changes).text != invoice.text
      expect changes.all(change => doubt.words().any(word => word.change_to(change.to) == change))
    }
  }
}

expect doubts_in("Invoice INV-2041B") == ["INV-2041B: INV-20418 INV-20413"]
expect doubts_in("Account number\nD4031882") == ["D4031882: 04031882"]
expect doubts_in("Order Z4471G") == ["Z4471G: 24471G Z44716"]

test "a letter by a number is left alone unless it's single, like a digit, and after a label" {
  text = each(
    "Flat 1204B",
    "Tel 5550143S",
    "Invoice 204B",
    "Invoice 2041A",
    "Invoice 2041-B",
    "Order PO4471",
    "Order 4471GB",
    "IBAN GB29NWBK60161331",
    "Invoice\n1204B High Street",
  )
  expect doubts_in(text) == []
}

// Makes the changes side by side, which only works if no two of them overlap.
fn spliced(text: Str, changes: [Change]) -> Text {
  var result = "", at = 0
  for change in changes.sorted_by(it => it.at) {
    result += "{text[at..change.at]}{change.to}"
    at = change.at + change.from.size
  }

  result + text[at..]
}

type Piece = Int where 0 <= it < pieces.size

const pieces: List<Text> = [
  "Sort code ", "Sort code 1s 11 ", "11 11 ", "17 ", "\n", "\r\n", "Invoice ", "2O418 ", "20418 ",
  "2041 ", "INV-", "INV", "Payrnent ", "é ", "Total ", "£1?0.40", "1\u{41e}.00", "13.00\n",
]

test "each repair changes all that it names, and nothing else" (picks: List<Piece>) {
  invoice = Invoice(picks.map(pick => pieces[pick]).join(""))
  for doubt in find_doubts(invoice) {
    words = doubt.words().sorted_by(word => word.at)
    expect every i in 1..words.size { words[i - 1].end() <= words[i].at }
    for changes in doubt.options() {
      expect not changes.is_empty() and changes.all(change => change.from != change.to)
      expect invoice.after(changes).text == spliced(invoice.text, changes)
    }
  }
}

type Cell = Int where 0 <= it < cells.size
type Cells = List<Cell> where it.size <= 3

const cells: List<Text> = ["1O", "1B0", "2O%", "VAT", "Total", "1O.00", "\n"]

// A verdict is saved under its doubt's id, so two doubts with one id would share their verdicts.
test "wherever a word is repeated, each doubt has its own id" (before: Cells, after: Cells) {
  headings = each("", "Qty Description Price Amount\n", "Description Qty Price Amount\n")
  (word, figures) = (each("1O", "1B0", "2O%"), each("", "2.00", "2.00 20.00"))
  (start, middle) = (before.map(it => cells[it]).join(" "), after.map(it => cells[it]).join(" "))
  doubts = find_doubts(Invoice("{headings}{start} {word} {middle} {word} {figures}"))
  expect Set.of(doubts.map(doubt => doubt.id())).size == doubts.size
  expect doubts.sum(doubt => doubt.words().count(it => it.text == word)) >= 2
}

expect doubts_in("Envelopes, box of 1,OOO 12.00\nCable 2.O m 3.00\nOpen 9:OO\nPay in lO days")
  == ["1,OOO: 1,000", "2.O: 2.0", "OO: 00", "lO: 10"]

test "an O, I or l between letters and digits is doubted only after two letters and a label" {
  text = each("Order PO77318", "Audit INVO0418", "Tel INVO0418", "Invoice INVO-418", "Order 12Oth")
  expect doubts_in(text) == []
}

expect doubts_in("Order ISO9001") == ["ISO9001: IS09001"]
expect doubts_in("Invoice INVO04l8") == ["INVO04l8: INVO0418 INV00418"]
expect doubts_in("Invoice INVO0418B") == ["INVO0418B: INVO04188 INVO04183 INV00418B"]
expect doubts_in("Sent 2IST/01/2027") == ["2IST/01/2027: 21ST/01/2027"]

expect doubts_in("Code TZ-GG-12345O67") == ["TZ-GG-12345O67: TZ-GG-12345067 72-66-12345067"]
expect doubts_in("Code SI-27-0418") == ["SI-27-0418: 51-27-0418 81-27-0418"]
expect doubts_in("Code INV-O04l8\nB1ll to") == ["INV-O04l8: INV-00418", "B1ll: Bill"]
expect doubts_in("Ink B6O.00") == ["B6O.00: 860.00 360.00"]
