import test_tabs
import ./helpers { figures_told, heard, open_invoice }
import ./words { read_lines }

test "a rate whose sign stands apart isn't checked, and isn't a figure either" with test_tabs {
  tab = open_invoice("Paper 42.50\nSubtotal 42.50\nVAT 20 % 8.50\nTotal 51.00")
  expect heard(tab) == "All 2 sums match to the cent."
  expect figures_told(tab, 3) == "Line 3, tax: 8.50. Its figures, from the end: 8.50."
}

// What each of the three tests makes of the word after "VAT".
fn taken_for_a_rate(text: Str) -> (Bool, Bool, Bool) {
  line = read_lines(text)[0]
  word = line.words[1]
  (is_usable_rate(word), is_marked_as_rate(line, 1), could_be_a_rate(word.text))
}

test taken_for_a_rate {
  "VAT 20%"         => (true, true, true)
  "VAT 20 %"        => (false, true, true)
  "VAT 20 per cent" => (false, true, true)
  "VAT 20"          => (false, false, true)
  "VAT 120"         => (false, false, false)
}
