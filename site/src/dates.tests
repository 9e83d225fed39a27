import test_tabs
import ./helpers { figures_told, heard, open_invoice }
import ./words { read_lines }

test "what's a date for the lines left out may be figures in the form, and the other way round"
    with test_tabs {
  (last, warning, figures) = each(
    ("Amount due 3 12 27", "", "Its figures, from the end: 27; 12; 3."),
    ("Sent January 6, 27", " Left out of the sums: line 3.", "It has no figures."),
  )
  tab = open_invoice("Paper 42.50\nTotal 42.50\n{last}")
  expect heard(tab) == "The one sum matches to the cent.{warning}"
  expect figures_told(tab, 3) == "Line 3, left out. {figures}"
}

// What each of the two tests makes of the line's last word.
fn taken_for_a_date(text: Str) -> (Bool, Bool) {
  line = read_lines(text)[0]
  last = line.words.size - 1
  (is_date_and_not_money(line, last), is_date_and_not_a_figure(line, last))
}

test taken_for_a_date {
  "Due 31 01 27"      => (true, true)
  "Due 3 12 27"       => (true, false)
  "Due 10 12 1500"    => (true, false)
  "Due 3l 01 27"      => (false, true)
  "Due January 6, 27" => (false, true)
  "Due 45 45 27"      => (false, false)
}

expect is_one_word_date("81.01.27") and not is_date_or_code("81.01.27", [])
