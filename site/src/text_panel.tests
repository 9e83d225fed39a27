import test_tabs { css }
import ./helpers { corrected, only_text, open_invoice }

with test_tabs

test "the text changes only where she fixed it" {
  text = "  Ink\t1O.00  é\n\n2O  3O 4O \n"
  tab = open_invoice(text)
  expect corrected(tab) == text
  tab.click("Keep as it is")
  tab.click("Ask a colleague")
  expect corrected(tab) == text
  tab.click("Change to 30")
  expect corrected(tab) == "  Ink\t1O.00  é\n\n2O  30 4O \n"

  tab.click("Download text")
  expect tab.downloads().map(file => (file.name, file.text()))
    == [("corrected.txt", "  Ink\t1O.00  é\n\n2O  30 4O \n")]
}

test "each line says in words what has become of it" {
  tab = open_invoice("a 1O\nb 2O\nc 3O\nd 4O e 4O f\ng")
  tab.click("Change to 10")
  tab.click("Keep as it is")
  tab.click("Ask a colleague")
  expect tab.texts(css(".lines li"))
    == ["1 a 10 (changed)", "2 b 2O (kept)", "3 c 3O (question)", "4 d 4O e 4O f (in doubt)", "5 g"]
  expect tab.texts(css("mark")) == ["4O", "4O"]
}

test "every sum is listed with how it stands" {
  tab = open_invoice("Ink 2 1.00 2.00\nPens 2 1.00 4.00\nTape l.00\nTotal 7.00")
  expect only_text(tab, "#sums-summary") == "1 of 3 sums matches to the cent."
  expect tab.is_visible("One is unchecked.")
  expect tab.texts(css(".sums li")) == [
    "The amount on line 1 matches.",
    "The amount on line 2 doesn't add up. It says 4.00, but 2 times 1.00 is 2.00. That's 2.00 too much.",
    "The total on line 4 can't be checked until line 3 can be read.",
  ]
  tab.click("Change to 1.00")
  expect only_text(tab, "#sums-summary") == "2 of 3 sums match to the cent."
}

test "a text with no sums isn't said to add up" {
  tab = open_invoice("Dear Sam")
  expect only_text(tab, "#sums-summary") == "No sums were found, so no arithmetic was checked."
}

test "a misread “is” isn't the start of the sort code after it" {
  tab = open_invoice("Sort code 1s 11 11 11\nSort code 11 11 17")
  expect tab.texts(css("mark")) == ["11 11 11", "11 11 17"]
  tab.click("Change to 11 11 17")
  expect corrected(tab) == "Sort code 1s 11 11 17\nSort code 11 11 17"
}

test "how each line counts is listed" {
  tab = open_invoice("Book 20.00\nGift voucher 25.00\nThank you\nTape 1.00 each\nTotal 45.00")
  expect tab.texts(css(".counts li")) == [
    "Line 1, added: 20.00.",
    "Line 2, taken off: 25.00.",
    "Line 4, left out.",
    "Line 5, total: 45.00.",
  ]
}

test "with no money, the list of how lines count says so" {
  expect open_invoice("Dear Sam").is_visible("No line counts, and none has money on it.")
}

test "with both warnings, the text of a line that's left out follows its own" {
  tab = open_invoice("Desk 100.00\nTape 1.00 each\nTotal 7 100.00")
  expect tab.texts(css("[aria-labelledby=sums-title] p, .left-out li")) == [
    "The one sum matches to the cent.",
    "The total on line 3 may be split by a space. Only 100.00 was read.",
    "Left out of the sums: line 2.",
    "Line 2: Tape 1.00 each",
  ]
}
