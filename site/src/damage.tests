import ./words { read_lines }

fn damaged_in(text: Str) -> List<Text> {
  words = with_damage_marked(read_lines(text)).flat_map(line => line.words)
  words.filter(word => word.is_damaged).map(word => word.text)
}

test "on any line, a stray may come before the point" {
  word = each(
    "E60.00",
    "?60.00",
    "1,?34.00",
    "?,234.00",
    "1,2x34.00",
    "£?10.40",
    "1.0.40",
    "1..40",
    "E60,00",
  )
  expect damaged_in("Toner {word}") == [word]
}

test "on a tax or a total, a stray may be anywhere" {
  word = each("110:40", "110/40", "110.?0", "110.4?", "110.40A", "£1A0", "1.234:56€")
  label = each("Subtotal ", "VAT 20% ", "T0TAL:", "Balance due ", "Total\n\n")
  expect damaged_in("{label}{word}") == [word]
  expect damaged_in("Toner {word}") == []
}

expect damaged_in(
  each("Ink (?1.00)", "Ink -?1.00", "Ink....?1.00 CR", "Ink:?1.00", "|Ink|2|?1.00|")
) == ["?1.00"]

expect damaged_in("Toner E6O.00\nTotal 1A0.4O") == ["E6O.00", "1A0.4O"]
expect damaged_in(each("Toner EE60.00", "Toner E60.00 each", "Total 1??.40", "See Vol.10")) == []
expect damaged_in("Amount due 1-01") == ["1-01"]
expect damaged_in("Total 1.00\n10:30") == []

test "what's printed round an amount isn't a stray" {
  line = each(
    "Total:110.40",
    "Total :110.40",
    "Total;110.40",
    "Total ***110.40",
    "Total *110.40*",
    "Total 110.40*",
    "Total £110.",
    "Total £-5.00",
    "Total £(5.00)",
    "Total A$60.00",
    "Total \u{a0}110.40",
    "VAT(20%)18.40",
    "VAT (7.5)",
    "Paper A4:5.00",
    "Paper 2 @4.50",
    "Week 1....5.00",
    "|Toner|2|4.50|",
    "Rooms 1,2,10",
  )
  expect damaged_in(line) == []
}

test "dates, rates and codes aren't damaged amounts" {
  line = each(
    "Issued 31.01.27",
    "Issued 1.31.27",
    "Issued 2027.01.31",
    "Issued 3l.01.27",
    "Amount due 14.02.27",
    "Payment due 14/02",
    "Payment due by 17:00",
    "Tax year 2026/27",
    "Tax invoice 2041/27",
    "VAT number 123456789B01",
    "Sort code 20.45.77",
    "Payment due 21st",
    "VAT 17.5%",
    "VAT 1?.50%",
    "Total 100.0%",
  )
  expect damaged_in(line) == []
}

test "each word is still where it says it is" (parts: List<u8>) {
  pieces = ["Total", " ", "1", "10", ".40", ".4", "?", "é", "\u{fffd}", "£", "(", ")", "|", "\n"]
  text = parts.map(part => "{pieces[part % pieces.size]}").join("")
  for line in with_damage_marked(read_lines(text)) {
    var end = line.at
    for word in line.words {
      expect word.at >= end and text.slice(word.at, word.end()) == word.text[..]
      end = word.end()
    }
  }
}
