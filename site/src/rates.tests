import test_tabs
import ./helpers { figures_told, heard, open_invoice }

test "a rate whose sign stands apart isn't checked, and isn't a figure either" with test_tabs {
  tab = open_invoice("Paper 42.50\nSubtotal 42.50\nVAT 20 % 8.50\nTotal 51.00")
  expect heard(tab) == "All 2 sums match to the cent."
  expect figures_told(tab, 3) == "Line 3, tax: 8.50. Its figures, from the end: 8.50."
}
