import test_tabs { open_tab, wait }
import ./helpers { corrected, downloaded, heard, news, only_text, open_file, open_invoice, title }

with test_tabs

test "she hears what a typed figure would do before she makes the change" {
  tab = open_invoice("Ink 1.00\nPens 2.00\nTotal 6.44")
  tab.click("Type a correction")
  tab.type("What to change", "Pens, line 2: 2.00")
  expect tab.value("It should read") == "2.00"
  tab.type("It should read", "5.45")
  wait(1s)
  expect only_text(tab, "#typed-spelling") == "Spelled: five, point, four, five."
  expect only_text(tab, "#typed-status").ends_with("Leaves the total on line 3 out by 0.01.")

  tab.type("It should read", "5.44")
  tab.press_in("It should read", "enter")
  expect news(tab)
    == "Fixed line 2: 5.44. Makes the total on line 3 match to the cent. No doubts left."
  expect corrected(tab) == "Ink 1.00\nPens 5.44\nTotal 6.44"
}

test "a correction that's blank, unchanged or abandoned changes nothing" {
  tab = open_invoice("Ink 1O.00")
  tab.click("Type a correction")
  expect tab.is_focused("It should read")
  tab.click("Make this change")
  expect only_text(tab, "#typed-status") == "That's what it reads already."
  tab.type("It should read", " ")
  tab.click("Make this change")
  wait(1s)
  expect only_text(tab, "#typed-status") == "Type what it should read."

  tab.type("It should read", "99.00")
  tab.press("escape")
  expect corrected(tab) == "Ink 1O.00"
  tab.click("Type a correction")
  expect tab.value("It should read") == "1O.00"
}

test "a slip of her own is doubted in its turn" {
  tab = open_invoice("Ink 1O.00")
  tab.click("Type a correction")
  tab.type("It should read", "l0.00")
  tab.click("Make this change")
  expect heard(tab).contains("Spelled: small Lima, zero, point, zero, zero.")
}

test "she's told when what she typed stops a sum from being checked" {
  tab = open_invoice("Ink 1.00\nTotal 4.44")
  tab.click("Type a correction")
  tab.type("It should read", "one")
  tab.click("Make this change")
  expect news(tab)
    == "Fixed line 2: one. Stops the total on line 2 from being checked. No doubts left."
}

test "any line can be edited, starting at the one in doubt" {
  tab = open_invoice("Ink   4. 50\nPens 2.00\nTotal 6.50")
  tab.click("Edit a line")
  expect tab.value("It should read") == "Total 6.50"
  tab.type("What to change", "Line 1: Ink 4. 50")
  tab.type("It should read", "Ink   4.50")
  tab.click("Make this change")
  expect corrected(tab) == "Ink   4.50\nPens 2.00\nTotal 6.50"
  expect only_text(tab, "#sums-summary") == "The one sum matches to the cent."
}

test "a half-typed correction is dropped when another tab changes the text under it" {
  first = open_invoice("Payrnent 1O")
  first.click("Edit a line")
  second = open_tab("/")
  second.click("Change to Payment")
  wait(1s)
  expect not first.is_visible("It should read") and title(first) == "Mixed characters on line 1"
}

test "a typed correction reaches every copy of the doubted word" {
  tab = open_invoice("Stap1es\nMore Stap1es")
  tab.click("Type a correction")
  tab.type("It should read", "Staplers")
  tab.click("Make this change")
  expect corrected(tab) == "Staplers\nMore Staplers"
}

const run_together = "Paper 42.50\rToner 105.00\rTotal 147.5O"

test "an edit keeps the carriage returns inside its line" {
  tab = open_file(run_together)
  for key in ["alt+l", "end", "backspace", "0", "enter"] { tab.press(key) }
  expect downloaded(tab) == "Paper 42.50\rToner 105.00\rTotal 147.50"
  tab.reload()
  expect downloaded(tab) == "Paper 42.50\rToner 105.00\rTotal 147.50"
  tab.click("Undo")
  expect downloaded(tab) == run_together
}

test "an edit on both sides of a carriage return is refused" {
  tab = open_file(run_together)
  tab.click("Edit a line")
  tab.type("It should read", "Paper 42.60Toner 105.00Total 147.50")
  tab.click("Make this change")
  expect only_text(tab, "#typed-status")
    == "You changed text on both sides of a carriage return, which this field can't show. "
      + "Change one side at a time."
  tab.click("Cancel")
  expect downloaded(tab) == run_together
  tab.click("Undo")
  expect tab.screen().contains("There's nothing to undo.")
}

test "an edit keeps a carriage return that ends its line" {
  tab = open_file("Paper 42.50\r\r\nTotal 42.5O\r\r\n")
  tab.click("Edit a line")
  tab.type("It should read", "Total 42.50")
  tab.click("Make this change")
  expect downloaded(tab) == "Paper 42.50\r\r\nTotal 42.50\r\r\n"
}

test "a typed correction keeps a carriage return inside a sort code" {
  tab = open_file("Sort code 20\r45 77\nSort code 20\r45 71")
  tab.click("Type a correction")
  expect tab.value("It should read") == "2045 71"
  tab.type("It should read", "2045 77")
  tab.click("Make this change")
  expect downloaded(tab) == "Sort code 20\r45 77\nSort code 20\r45 77"
}

test "a saved review has the same text, though its fixes would no longer be made" {
  tab = open_tab("/")
  tab.store(
    :local,
    "review",
    `{"review":{"scanned":"VAT no GB12345O789\nPaper 1.00\rTotal 1.0O","verdicts":[`
      + `{"fix":[{"line":1,"at":7,"from":"GB12345O789","to":"68123450789"}]},`
      + `{"fix":[{"line":2,"at":19,"from":"Paper 1.00\rTotal 1.0O","to":"Paper 1.00Total 1.00"}]}]}}`,
  )
  tab.reload()
  expect downloaded(tab) == "VAT no 68123450789\nPaper 1.00Total 1.00"
}
