import ./fixtures { doubts_in }
import ./samples

expect doubts_in(each("", "Dear Sam,\nThank you.", "Ink 1.00\nPens 2.00\nTotal 3.00")) == []
expect doubts_in("Ink 55.50\nTotal 55.5") == ["55.5: "]
expect doubts_in("Ink $1x5.00") == ["$1x5.00: "]

test "a repair that shortens one copy doesn't misplace the next on its line" {
  invoice = Invoice("Payrnent, Payrnent")
  expect invoice.after(find_doubts(invoice)[0].options()[0]).text == "Payment, Payment"
}

const marks = "0123456789OolISBE?:(|$.,- \n%é\u{41e}".char_list()

test "however a scan is damaged, its doubts are sound" (damage: List<(u16, u8)>, is_plumber: Bool) {
  var characters = (if is_plumber { samples.plumber } else { samples.stationery }).char_list()
  for (at, mark) in damage {
    characters[Int(at) * 7 % characters.size] = marks[mark % marks.size]
  }

  invoice = Invoice(characters.map(c => "{c}").join(""))
  doubts = find_doubts(invoice)
  expect Set.of(doubts.map(doubt => doubt.id())).size == doubts.size

  // A sum that can't be checked always has a doubt that says why.
  for figure in invoice.sums.flat_map(sum => sum.figures()) {
    expect figure.is_readable() or doubts.any(doubt => doubt.words().has(figure.word))
  }

  for doubt in doubts {
    for changes in doubt.options() {
      expect not changes.is_empty() and invoice.after(changes).text != invoice.text
      expect changes.all(change => doubt.words().any(word => word.change_to(change.to) == change))
    }
  }
}

// Makes the changes side by side, which only works if no two of them overlap.
fn spliced(text: Str, changes: [Change]) -> Text {
  var result = "", at = 0
  for change in changes.sorted_by(it => it.at) {
    result += "{text[at..change.at]}{change.to}"
    at = change.at + change.from.size
  }

  result + text[at..]
}

type Piece = Int where 0 <= it < pieces.size

const pieces: List<Text> = [
  "Sort code ", "Sort code 1s 11 ", "11 11 ", "17 ", "\n", "\r\n", "Invoice ", "2O418 ", "20418 ",
  "2041 ", "INV-", "INV", "Payrnent ", "é ", "Total ", "£1?0.40", "1\u{41e}.00", "13.00\n",
]

test "each repair changes all that it names, and nothing else" (picks: List<Piece>) {
  invoice = Invoice(picks.map(pick => pieces[pick]).join(""))
  for doubt in find_doubts(invoice) {
    words = doubt.words().sorted_by(word => word.at)
    expect every i in 1..words.size { words[i - 1].end() <= words[i].at }
    for changes in doubt.options() {
      expect not changes.is_empty() and changes.all(change => change.from != change.to)
      expect invoice.after(changes).text == spliced(invoice.text, changes)
    }
  }
}
