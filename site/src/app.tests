import test_tabs { css, open_tab, role }
import ./helpers { heard, news, only_text, open_invoice, title }

with test_tabs

test "pasting an invoice announces its first doubt" {
  tab = open_invoice("Ink 1O.00\nPens 2.00\nTotal 12.00")
  expect news(tab) == "Read 3 lines, and found 1 doubt."
  expect heard(tab)
    == "Mixed characters on line 1. Line 1 reads: Ink 1O.00. "
      + "Spelled: one, capital Oscar, point, zero, zero. One repair. Change to 10.00. "
      + "On line 1, character 2, capital letter O as in Oscar, becomes digit zero. "
      + "Makes the total on line 3 match to the cent."
  expect tab.texts(css(".tile.suspect b")) == ["O"]

  tab.click("Change to 10.00")
  expect news(tab) == "Fixed line 1: 10.00. No doubts left."
}

test "an empty paste is refused in words" {
  tab = open_invoice(" \n ")
  expect tab.has_text(role(:alert), "There's no text yet.")
  expect tab.is_focused("Scanned text")
}

test "competing repairs are all shown and all announced, with the figures" {
  tab = open_invoice("Ink 13.00\nPens 23.00\nDiscount 1.00\nTotal 40.00")
  labels: List<Text> = ["Change Ink from 13.00 to 18.00", "Change Pens from 23.00 to 28.00"]
  expect tab.texts(css(".offer")) == labels
  expect labels.all(label => heard(tab).contains(label))
  expect tab.texts(css(".figures b")) == ["13.00", "23.00", "−1.00", "40.00"]

  tab.click("Spell")
  expect heard(tab).contains("Discount, line 3: minus, one, point, zero, zero.")
}

test "a fix can uncover a sum that fails" {
  tab = open_invoice("Ink 1O.00\nTotal 70.00")
  tab.click("Change to 10.00")
  expect news(tab) == "Fixed line 1: 10.00. 1 doubt left."
  expect title(tab) == "The total on line 2 doesn't add up"
}

test "she can move round the queue, and it carries on from the doubt that she settled" {
  tab = open_invoice("1O\n2O\n3O")
  tab.click("Previous")
  expect news(tab) == "Doubt 3 of 3."
  tab.click("Previous")
  tab.click("Keep as it is")
  expect news(tab) == "Kept as it is. 2 doubts left."
  expect title(tab) == "Mixed characters on line 3"
  tab.click("Ask a colleague")
  expect heard(tab).starts_with("Mixed characters on line 1.")
  expect not tab.is_visible("Next")
}

test "a double click settles one doubt, and not the next as well" {
  tab = open_invoice("1O\n2O\n3O")
  tab.double_click(each(css(".offer"), "Keep as it is", "Ask a colleague"))
  expect only_text(tab, ".kicker") == "Doubt 1 of 2"
}

test "a reload loses no verdict" {
  tab = open_invoice("1O\n2O\n3O")
  tab.click("Change to 10")
  tab.click("Keep as it is")
  tab.reload()
  expect title(tab) == "Mixed characters on line 3"
}
