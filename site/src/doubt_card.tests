import test_tabs { css }
import ./helpers { corrected, only_text, open_invoice }

with test_tabs

test "each repair's button is described by its own effects, and makes its own change" {
  tab = open_invoice("Ink 1 13.00 13.00\nPens 23.00\nTotal 41.00")
  second = "Change Ink from 13.00 to 18.00"
  description = tab.attribute(second, "aria-describedby") else ""
  expect tab.texts(css("#{description} p")) == [
    "On line 1, character 2, digit three, becomes digit eight.",
    "Breaks the amount on line 1, by 5.00.",
    "Makes the total on line 3 match to the cent.",
  ]
  expect tab.attribute(second, "aria-keyshortcuts") == "Alt+2"

  tab.click(second)
  expect corrected(tab) == "Ink 1 13.00 18.00\nPens 23.00\nTotal 41.00"
}

test "the tiles show each spelling of a reference, and mark where they differ" {
  tab = open_invoice("Invoice 1238\nRef 1233")
  expect tab.texts(css(".tile b")).join("") == "12381233"
  expect only_text(tab, ".suspect small") == "eight | three"
}
