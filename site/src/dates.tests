import test_tabs
import ./helpers { figures_told, heard, open_invoice }

test "what's a date for the lines left out may be figures in the form, and the other way round"
    with test_tabs {
  (last, warning, figures) = each(
    ("Amount due 3 12 27", "", "Its figures, from the end: 27; 12; 3."),
    ("Sent January 6, 27", " Left out of the sums: line 3.", "It has no figures."),
  )
  tab = open_invoice("Paper 42.50\nTotal 42.50\n{last}")
  expect heard(tab) == "The one sum matches to the cent.{warning}"
  expect figures_told(tab, 3) == "Line 3, left out. {figures}"
}
