import test_tabs { css }
import ./doubts { find_doubts }
import ./fixtures { Cents, doubts_in, readings_of }
import ./helpers { corrected, heard, news, open_invoice }
import ./invoice { Invoice }
import ./lookalikes { swapped }
import ./numbers { money }
import ./words { read_lines }

fn damaged_in(text: Str) -> List<Text> {
  words = with_damage_marked(read_lines(text)).flat_map(line => line.words)
  words.filter(word => word.is_damaged).map(word => word.text)
}

test "on any line, a stray may come before the point" {
  word = each(
    "E60.00",
    "?60.00",
    "1,?34.00",
    "?,234.00",
    "1,2x34.00",
    "£?10.40",
    "1.0.40",
    "1..40",
    "E60,00",
  )
  expect damaged_in("Toner {word}") == [word]
}

test "on a tax or a total, a stray may be anywhere" {
  word = each("110:40", "110/40", "110.?0", "110.4?", "110.40A", "£1A0", "1.234:56€")
  label = each("Subtotal ", "VAT 20% ", "T0TAL:", "Balance due ", "Total\n\n")
  expect damaged_in("{label}{word}") == [word]
  expect damaged_in("Toner {word}") == []
}

expect damaged_in(
  each("Ink (?1.00)", "Ink -?1.00", "Ink....?1.00 CR", "Ink:?1.00", "|Ink|2|?1.00|")
) == ["?1.00"]

expect damaged_in("Toner E6O.00\nTotal 1A0.4O") == ["E6O.00", "1A0.4O"]
expect damaged_in(each("Toner EE60.00", "Toner E60.00 each", "Total 1??.40", "See Vol.10")) == []
expect damaged_in("Amount due 1-01") == ["1-01"]
expect damaged_in("Total 1.00\n10:30") == []

test "what's printed round an amount isn't a stray" {
  line = each(
    "Total:110.40",
    "Total :110.40",
    "Total;110.40",
    "Total ***110.40",
    "Total *110.40*",
    "Total 110.40*",
    "Total £110.",
    "Total £-5.00",
    "Total £(5.00)",
    "Total A$60.00",
    "Total \u{a0}110.40",
    "VAT(20%)18.40",
    "VAT (7.5)",
    "Paper A4:5.00",
    "Paper 2 @4.50",
    "Week 1....5.00",
    "|Toner|2|4.50|",
    "Rooms 1,2,10",
  )
  expect damaged_in(line) == []
}

test "dates, rates and codes aren't damaged amounts" {
  line = each(
    "Issued 31.01.27",
    "Issued 1.31.27",
    "Issued 2027.01.31",
    "Issued 3l.01.27",
    "Amount due 14.02.27",
    "Payment due 14/02",
    "Payment due by 17:00",
    "Tax year 2026/27",
    "Tax invoice 2041/27",
    "VAT number 123456789B01",
    "Sort code 20.45.77",
    "Payment due 21st",
    "VAT 17.5%",
    "VAT 1?.50%",
    "Total 100.0%",
  )
  expect damaged_in(line) == []
}

test "each word is still where it says it is" (parts: List<u8>) {
  pieces = ["Total", " ", "1", "10", ".40", ".4", "?", "é", "\u{fffd}", "£", "(", ")", "|", "\n"]
  text = parts.map(part => "{pieces[part % pieces.size]}").join("")
  for line in with_damage_marked(read_lines(text)) {
    var end = line.at
    for word in line.words {
      expect word.at >= end and text.slice(word.at, word.end()) == word.text[..]
      end = word.end()
    }
  }
}

test "whatever makes one of a damaged amount's sums match is offered" {
  expect doubts_in("Ink 2 5.00 1A.00\nTotal 14.00") == ["1A.00: 10.00 14.00"]
  expect doubts_in("Ink 1O.00\nTotal 16.00") == ["1O.00: 16.00 10.00"]
  expect doubts_in("Ink ?.50\nTotal 0.50") == ["?.50: 0.50"]
  expect doubts_in("Ink E6O.00\nTotal 60.00") == ["E6O.00: E60.00"]
}

test "no repair of a damaged amount adds a leading zero" {
  word = each("E60.00", "O60.00", "£?60.00")
  expect doubts_in("Ink {word}\nTotal 60.00") == ["{word}: "]
  expect doubts_in("Ink 60.00\nTotal 0?60") == ["0?60: "]
}

test "damaged amounts aren't compared as references, and nor are the codes beside them" {
  expect doubts_in("AB-1033 Ink E60.00\nAB-1038 Pens E80.00") == ["E60.00: ", "E80.00: "]
}

fn unchecked_lines(invoice: Invoice) -> List<Int> {
  invoice.sums.filter(sum => sum.outcome() is :unreadable).map(sum => sum.total.word.line)
}

// Each line's label, and the lines that end the sums that its amount is in.
const layout: List<(Text, List<Int>)> = [
  ("Paper", [3]),
  ("Toner", [3]),
  ("Subtotal", [3, 4, 5]),
  ("VAT 20%", [4, 5]),
  ("Total", [5, 6]),
  ("Amount due", [6]),
]

fn amounts_for(items: [Cents; 2], currency: Str) -> List<Text> {
  subtotal = Int(items[0]) + items[1]
  tax = (subtotal * 20 + 50) / 100
  cents: List<Int> = [items[0], items[1], subtotal, tax, subtotal + tax, subtotal + tax]
  cents.map(it => "{currency}{money(it)}")
}

fn invoice_with_amounts(amounts: [Text]) -> Invoice {
  Invoice(List.filled_by(layout.size, at => "{layout[at].0} {amounts[at]}").join("\n"))
}

const strays = "AEUxSO?#*&~;!é\u{fffd}".char_list()

// Before an amount these are signs or separators, so they're only strays further in.
const inner_strays = ":-=(+".char_list()

test "no stray character hides an amount" (items: [Cents; 2], place: u8, pick: u8, has_sign: Bool) {
  line = each(0..layout.size)
  currency = if has_sign { "£" } else { "" }
  var amounts = amounts_for(items, currency)
  printed = copy amounts[line]
  number = printed.trim_prefix(currency)

  // An item's amount is only known by its point and two digits.
  at = place % (if line < 2 { number.size - 3 } else { number.size })
  choices = if at == 0 { strays } else { strays + inner_strays }
  amounts[line] = currency + swapped(number, at, choices[pick % choices.size])

  invoice = invoice_with_amounts(amounts)
  doubts = find_doubts(invoice)
  expect doubts.map(doubt => (doubt.word().line, doubt.word().text)) == [(line + 1, amounts[line])]
  expect invoice.sums.size == 4 and unchecked_lines(invoice) == layout[line].1

  readings = readings_of(doubts[0])
  expect readings.has(printed) or number[at] == ','
  for reading in readings {
    digits = reading.trim_prefix(currency)
    expect not digits.starts_with("0") or digits.starts_with("0.")
  }
}

test "no repair fixes a sum that has another amount unread" (items: [Cents; 2], pick: u8) {
  (first, second) = (each(0..layout.size), each(0..layout.size))
  if first >= second { return }
  var amounts = amounts_for(items, "")
  for line in [first, second] {
    amounts[line] = swapped(amounts[line], 0, strays[pick % strays.size])
  }

  invoice = invoice_with_amounts(amounts)
  doubts = find_doubts(invoice)
  expect doubts.map(doubt => doubt.word().line) == [first + 1, second + 1]

  blocked = layout[first].1.filter(line => layout[second].1.has(line))
  for effect in doubts.flat_map(doubt => doubt.repairs(invoice)).flat_map(it => it.effects) {
    expect effect.impact is :waiting or not blocked.has(effect.sum.total.word.line)
  }
}

test "a damaged amount is doubted, and no other line is blamed for it" with test_tabs {
  tab = open_invoice("Paper 12.00\nToner E60.00\nInk 20.00\nTotal 92.00")
  expect news(tab) == "Read 4 lines, and found 1 doubt."
  expect heard(tab)
    == "An unreadable figure on line 2. Line 2 reads: Toner E60.00. "
      + "Spelled: capital Echo, six, zero, point, zero, zero. No repair to suggest."

  tab.click("Type a correction")
  tab.type("It should read", "60.00")
  tab.click("Make this change")
  expect news(tab)
    == "Fixed line 2: 60.00. Makes the total on line 4 match to the cent. No doubts left."
}

test "a damaged total is doubted whole, and isn't checked until it's mended" with test_tabs {
  total = each("1A0.40", "110:40", "1?0.40", "110.4U")
  above = "Paper 12.00\nToner 60.00\nInk 20.00\nSubtotal 92.00\nVAT 20% 18.40"
  tab = open_invoice("{above}\nTotal {total}")
  expect news(tab) == "Read 6 lines, and found 1 doubt."
  expect tab.texts(css("mark")) == [total]
  expect tab.texts(css(".effect")) == ["Makes the total on line 6 match to the cent."]

  tab.click("Keep as it is")
  expect heard(tab).ends_with("The total on line 6 can't be checked until line 6 can be read.")
  expect corrected(tab) == "{above}\nTotal {total}"

  tab.click("Undo")
  tab.click("Change to 110.40")
  expect heard(tab).ends_with("All 3 sums match to the cent.")
  expect corrected(tab) == "{above}\nTotal 110.40"
}

test "dates, times and sizes aren't taken for damaged amounts" with test_tabs {
  tab = open_invoice(
    "Invoice date 31.01.27\nDelivered 10:30\nJuice 12.00\nin bottles of 1.5L\nTotal 12.00\n"
      + "Payment due by 14.02.27"
  )
  expect news(tab) == "Read 6 lines, and found no doubts."

  // The time can't be told from money such as "60:00".
  expect heard(tab) == "The one sum matches to the cent. Left out of the sums: line 2."
}
