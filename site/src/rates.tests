import test_tabs
import ./doubts { find_doubts }
import ./fixtures { Count, doubts_in, readings_of, with_letters }
import ./helpers { figures_told, heard, open_invoice }
import ./invoice { Invoice }
import ./numbers { money }
import ./words { read_lines }

expect doubts_in("Ink 5.00\nIncludes VAT 7.2S% 0.34") == ["7.2S%: 7.25% 7.28%"]

test "no look-alike hides a tax rate" (hundredths: Count, picks: [u8; 2]) {
  (text, is_checked) = each(
    ("Subtotal 100.00\nVAT # =", true),
    ("Subtotal 100.00\nSales tax (#)\n=", true),
    ("Subtotal 100.00\nDelivery 5.00\nGST # =", false),
    ("VAT #", false),
  )
  printed = "{money(hundredths).without_trailing_zeros()}%"
  rate = with_letters(printed, picks)
  if rate == printed { return }

  invoice = Invoice(text.replace("#", rate).replace("=", money(hundredths)))
  doubts = find_doubts(invoice)
  expect doubts.map(doubt => doubt.word().text) == [rate]
  expect readings_of(doubts[0]).has(printed)
  if is_checked {
    best = doubts[0].repairs(invoice)[0]
    expect best.changes[0].to == printed and best.effects.map(it => it.impact) == [:fixed]
  }
}

test "a rate whose sign stands apart isn't checked, and isn't a figure either" with test_tabs {
  tab = open_invoice("Paper 42.50\nSubtotal 42.50\nVAT 20 % 8.50\nTotal 51.00")
  expect heard(tab) == "All 2 sums match to the cent."
  expect figures_told(tab, 3) == "Line 3, tax: 8.50. Its figures, from the end: 8.50."
}

// What each of the three tests makes of the word after "VAT".
fn taken_for_a_rate(text: Str) -> (Bool, Bool, Bool) {
  line = read_lines(text)[0]
  word = line.words[1]
  (is_usable_rate(word), is_marked_as_rate(line, 1), could_be_a_rate(word.text))
}

test taken_for_a_rate {
  "VAT 20%"         => (true, true, true)
  "VAT 20 %"        => (false, true, true)
  "VAT 20 per cent" => (false, true, true)
  "VAT 20"          => (false, false, true)
  "VAT 120"         => (false, false, false)
}
