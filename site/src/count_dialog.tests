import test_tabs { BrowserTab, css, open_tab, wait }
import ./helpers {
  about_sums, corrected, count_line, counts, heard, news, only_text, open_invoice, pick_line, title,
}

with test_tabs

fn status(tab: BrowserTab) -> Text { only_text(tab, "#count-status") }

test "the form opens on the doubt's line, or on line 1, and reads out its figures" {
  tab = open_invoice("Ink 2 1.00 2.00\nPens 3 1.00 4.00")
  tab.press("alt+c")
  expect tab.is_focused("Line") and tab.value("Line") == "2"
  expect status(tab) == "Line 2, added: 4.00. Its figures, from the end: 4.00; 1.00; 3."
  expect tab.texts(css("label:last-of-type option")) == [
    "Keep its amount",
    "The last figure: 4.00",
    "The second figure from the end: 1.00",
    "The third figure from the end: 3",
  ]

  tab.press("escape")
  tab.click("Keep as it is")
  tab.click("Count a line")
  expect tab.value("Line") == "1"
}

test "a choice that's empty, refused or canceled changes nothing" {
  tab = open_invoice("Ink 1.00\nThank you\nTotal 4.44")
  saved = tab.stored(:local, "review")
  tab.click("Count a line")
  tab.click("Count it this way")
  expect status(tab) == "Pick a kind, a figure or both."

  pick_line(tab, "Line", 2)
  expect status(tab) == "Line 2, left out. It has no figures."
  tab.type("Count it as", "Total")
  tab.click("Count it this way")
  expect status(tab) == "Line 2 has no figure, so nothing can be changed."

  pick_line(tab, "Line", 1)
  tab.type("Count it as", "Tax")
  expect status(tab) == "Line 1, tax: 1.00. No sum is fixed or broken."
  if each(true, false) { tab.click("Cancel") } else { tab.press("escape") }
  expect tab.stored(:local, "review") == saved and not tab.is_visible("Count it as")
}

test "a line of hours can be left out, which leaves the real doubt" {
  tab = open_invoice("Drafting 300.00\nCall 50.00\nTotal hours 1.75\nTotal 850.00")
  expect news(tab) == "Read 4 lines, and found 2 doubts."
  tab.press("alt+c")
  tab.press("tab")
  tab.press("tab")
  expect tab.is_focused("Count it as")
  for _ in Kind.all { tab.press("down") }
  tab.press("tab")
  tab.press("enter")

  expect news(tab)
    == "Set as you chose. Line 3, left out. Leaves the total on line 4 out by 500.00. "
      + "Stops the total on line 3 from being checked. That leaves 1 doubt."
  expect title(tab) == "The total on line 4 doesn't add up"
  expect heard(tab).contains("Left out of the sums: line 3. There are 2 competing repairs.")
  expect tab.is_enabled("Change Drafting from 300.00 to 800.00")

  tab.press("alt+2")
  expect news(tab) == "Fixed line 4: 350.00. No doubts left."
  expect heard(tab)
    == "1 fix made, 0 doubts kept, and 0 questions for a colleague. "
      + "The one sum matches to the cent. Counted as you chose: line 3. Left out of the sums: line 3."
}

test "a run of lines can take another column, and one Undo takes it all back" {
  tab = open_invoice(
    "Paper 42.50 8.50\nRecycled, white\nToner 105.00 21.00\nSubtotal 147.50\nVAT 29.50\nTotal 177.00"
  )
  (before, saved) = (counts(tab), tab.stored(:local, "review"))
  tab.click("Count a line")
  pick_line(tab, "Line", 1)
  pick_line(tab, "Through line", 3)
  tab.type("Its amount is", "The third figure from the end: none on line 1")
  tab.click("Count it this way")
  expect status(tab) == "Line 1 has no third figure from the end, so nothing can be changed."
  expect tab.stored(:local, "review") == saved

  tab.type("Its amount is", "The second figure from the end: 42.50 on line 1")
  expect status(tab)
    == "Line 1, added: 42.50. Line 3, added: 105.00. Makes the subtotal on line 4 match to the cent."
  expect tab.stored(:local, "review") == saved
  tab.click("Count it this way")
  expect heard(tab) == "All 2 sums match to the cent. Counted as you chose: lines 1 and 3."

  tab.click("Undo")
  expect news(tab) == "Undid the choice for lines 1 and 3. That leaves 1 doubt."
  expect counts(tab) == before and not tab.screen().contains("Counted as you chose")
}

test "a tax code is set aside on a line that she sets, and stays in the text" {
  text = "Design 3 75.00 225.00T\nLabor 4 50.00 200.00\nSubtotal 425.00\nTax 8% 18.00\nTotal 443.00"
  tab = open_invoice(text)
  expect news(tab) == "Read 5 lines, and found 2 doubts."
  count_line(tab, 1, "Added")
  expect news(tab).ends_with("That leaves 1 doubt.")
  expect title(tab) == "The tax on line 4 doesn't add up"
  expect tab.texts(css(".sums li"))[0] == "The amount on line 1 matches."

  count_line(tab, 4, "Added")
  expect heard(tab) == "All 4 sums match to the cent. Counted as you chose: lines 1 and 4."
  expect corrected(tab) == text
}

test "a choice survives a repair, and lapses when an edit takes its figure" {
  tab = open_invoice("Paper 42.50\nToner 105.00\nTotal 747.50 incl. VAT")
  expect heard(tab) == "No sums were found, so no arithmetic was checked."
  count_line(tab, 3, "Total")
  expect news(tab).ends_with("That leaves 1 doubt.")
  expect tab.count(css(".offer")) == 2 and tab.is_enabled("Change Toner from 105.00 to 705.00")

  tab.press("alt+2")
  mended = "Paper 42.50\nToner 105.00\nTotal 147.50 incl. VAT"
  closing = "The one sum matches to the cent. Counted as you chose: line 3."
  expect heard(tab).ends_with(closing) and corrected(tab) == mended
  expect counts(tab)[2] == "Line 3, total: 147.50."

  tab.click("Edit a line")
  pick_line(tab, "What to change", 3)
  tab.type("It should read", "Thank you")
  tab.click("Make this change")
  expect news(tab)
    == "Fixed line 3: Thank you. Stops the total on line 3 from being checked. "
      + "Your choice for line 3 has lapsed, since the figure is gone. No doubts left."
  expect heard(tab).ends_with("No sums were found, so no arithmetic was checked.")
  expect not tab.screen().contains("Counted as you chose")

  tab.click("Undo")
  expect heard(tab).ends_with(closing) and corrected(tab) == mended
}

test "whole numbers count once she sets their lines, and she's reminded even with no sums" {
  tab = open_invoice("Rent 1500\nParking 120\nTotal 1620")
  count_line(tab, 1, "Added")
  count_line(tab, 2, "Added")
  tab.reload()
  expect heard(tab) == "The one sum matches to the cent. Counted as you chose: lines 1 and 2."

  count_line(tab, 3, "Left out")
  expect heard(tab)
    == "No sums were found, so no arithmetic was checked. Counted as you chose: lines 1, 2 and 3."
  expect about_sums(tab) == heard(tab)
}

test "a half-made choice is dropped when another tab changes the review under it" {
  first = open_invoice("Ink 1.00\nTotal 4.44")
  first.click("Count a line")
  count_line(open_tab("/"), 1, "Tax")
  wait(1s)
  expect not first.is_visible("Count it as") and counts(first)[0] == "Line 1, tax: 1.00."
}

test "a sum that she kept or saved comes back when a choice changes it, and not otherwise" {
  tab = open_invoice("Paper 12.00\nToner 60.00\nTotal 99.00")
  tab.click(each("Keep as it is", "Ask a colleague"))
  count_line(tab, 1, "Added")
  expect news(tab).ends_with("No sum is fixed or broken. No doubts left.")

  count_line(tab, 1, "Taken off")
  expect news(tab).ends_with("That leaves 1 doubt.") and heard(tab).contains("come to 48.00")
  count_line(tab, 1, "Return to the page's reading")
  expect news(tab)
    == "Back to the page's reading. Line 1, added: 12.00. "
      + "Leaves the total on line 3 out by 27.00. That leaves 1 doubt."
  expect heard(tab).contains("come to 72.00") and not tab.screen().contains("Counted as you chose")

  for _ in 0..2 { tab.click("Undo") }
  expect news(tab) == "Undid the choice for line 1. No doubts left."
}

test "a kept sum comes back when its signs change, though it's out by just as much" {
  tab = open_invoice("Book 10.00\nVoucher 10.00\nTotal 99.00")
  tab.click("Keep as it is")
  count_line(tab, 1, "Taken off")
  count_line(tab, 2, "Added")
  tab.reload()
  expect news(tab) == "Carrying on from before. That leaves 1 doubt."
  tab.click("Keep as it is")
  expect news(tab) == "Kept as it is. No doubts left."
}

test "undoing a choice goes back to the doubt on its sum" {
  tab = open_invoice("Stap1es\nBook 20.00\nVoucher 25.00\nTotal 45.00")
  count_line(tab, 3, "Added")
  tab.click("Undo")
  expect title(tab) == "The total on line 4 doesn't add up"
}

test "a review that was saved before there were choices still opens, with its sum kept" {
  tab = open_tab("/")
  tab.store(
    :local,
    "review",
    `{"review":{"scanned":"Ink 1O.00\nDiscount 1.00\nTotal 44.44","verdicts":[`
      + `{"fix":[{"line":1,"at":4,"from":"1O.00","to":"10.00"}]},`
      + `{"keep":"the total on line 3, 3544 out, 3:44.44 1:10.00 2:1.00"}]}}`,
  )
  tab.reload()
  expect heard(tab).starts_with("1 fix made, 1 doubt kept, and 0 questions for a colleague.")
}
