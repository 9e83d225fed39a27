import test_tabs { BrowserTab, css, open_tab, wait }
import ./helpers {
  corrected, count_line, counts, downloaded, heard, news, only_text, open_file, open_invoice,
  pick_line, title,
}

with test_tabs

fn status(tab: BrowserTab) -> Text { only_text(tab, "#split-status") }
fn lines(tab: BrowserTab) -> List<Text> { tab.texts(css(".lines li")) }

fn pick(tab: BrowserTab, line: Int, word: Str) {
  tab.click("Split a line")
  pick_line(tab, "Line", line)
  tab.type("The new line begins with", word)
}

fn split(tab: BrowserTab, line: Int, word: Str) {
  pick(tab, line, word)
  tab.click("Split it here")
}

fn has_nothing_to_undo(tab: BrowserTab) -> Bool {
  tab.click("Undo")
  tab.is_visible("There's nothing to undo.")
}

test "a line is split with the keyboard alone, outlasts a reload, and is taken back by one Undo" {
  text = "Paper 42.50 Toner 105.00\nInk 30.00\nTotal 177.50"
  tab = open_invoice(text)
  tab.press("alt+b")
  expect tab.is_focused("Line") and tab.value("Line") == "3"
  for key in ["up", "up", "tab", "down"] { tab.press(key) }
  preview =
    "Line 1: Paper 42.50. Line 2: Toner 105.00. Makes the total on line 4 match to the cent."
  expect status(tab) == preview
  for key in ["tab", "enter"] { tab.press(key) }
  expect news(tab) == "Split in two. {preview} No doubts left."

  mended = "Paper 42.50\nToner 105.00\nInk 30.00\nTotal 177.50"
  for _ in 0..2 {
    expect heard(tab)
      == "1 fix made, 0 doubts kept, and 0 questions for a colleague. "
        + "The one sum matches to the cent."
    expect lines(tab)
      == ["1 Paper 42.50 (changed)", "2 Toner 105.00 (changed)", "3 Ink 30.00", "4 Total 177.50"]
    expect corrected(tab) == mended
    tab.reload()
  }

  tab.press("alt+u")
  expect news(tab) == "Undid the split of line 1. That leaves 1 doubt."
  expect title(tab) == "The total on line 3 doesn't add up" and corrected(tab) == text
  expect not tab.screen().contains("changed")
}

test "a half can be split again, and the doubts are found afresh" {
  text = "Paper 42.50\nToner 105.00\nSubtotal 147.50 VAT 20% 29.50 Total 777.00"
  tab = open_invoice(text)
  tab.click("Split a line")
  expect tab.value("Line") == "3"
  tab.press("escape")
  split(tab, 3, "Word 3: VAT")
  split(tab, 4, "Word 4: Total")
  expect news(tab).ends_with("That leaves 1 doubt.")
  expect title(tab) == "The total on line 5 doesn't add up" and tab.count(css(".offer")) == 2
  expect heard(tab).contains("Repair 2: Change Subtotal from 147.50 to 747.50.")

  tab.press("alt+1")
  expect news(tab) == "Fixed line 5: 177.00. No doubts left."
  expect heard(tab)
    == "3 fixes made, 0 doubts kept, and 0 questions for a colleague. All 3 sums match to the cent."
  for _ in 0..3 { tab.click("Undo") }
  expect corrected(tab) == text and has_nothing_to_undo(tab)
}

test "a split isn't said to fix a sum that it leaves unreadable" {
  tab = open_invoice("Paper 42.50 Toner 1O5.00\nTotal 147.50")
  pick(tab, 1, "Word 3: Toner")
  expect status(tab)
    == "Line 1: Paper 42.50. Line 2: Toner 1O5.00. "
      + "Can't be checked against the total on line 3 until line 2 can be read."
  tab.click("Split it here")
  expect title(tab) == "Mixed characters on line 2"
  expect heard(tab).contains("Makes the total on line 3 match to the cent.")
}

test "a split that only moves a sum says that none is fixed or broken" {
  tab = open_invoice("Acme Ltd Invoice 20418\nPaper 42.50\nTotal 42.50")
  tab.click("Split a line")
  expect tab.value("Line") == "1"
  tab.type("The new line begins with", "Word 3: Invoice")
  expect status(tab) == "Line 1: Acme Ltd. Line 2: Invoice 20418. No sum is fixed or broken."
  tab.click("Split it here")
  expect tab.texts(css(".sums li")) == ["The total on line 4 matches."]
}

test "she hears that a split would break a total, and canceling changes nothing" {
  text = "Paper 2 21.25 42.50\nTotal 42.50"
  tab = open_invoice(text)
  pick(tab, 1, "Word 4: 42.50")
  expect status(tab).contains("Breaks the total on line 3, by 21.25.")
  if each(true, false) { tab.click("Cancel") } else { tab.press("escape") }
  expect corrected(tab) == text and has_nothing_to_undo(tab)
  expect only_text(tab, "#sums-summary") == "All 2 sums match to the cent."
}

test "repeated words are told apart by number, and the break is the same as the file's" {
  ending = each("\n", "\r\n")
  tab = open_file("  Pens 2.00 \t Pens 3.00{ending}Total 5.00")
  pick(tab, 1, "Word 3: Pens")
  expect tab.texts(css("label:last-of-type option"))
    == ["Word 2: 2.00", "Word 3: Pens", "Word 4: 3.00"]
  tab.click("Split it here")
  expect heard(tab).ends_with("The one sum matches to the cent.")
  expect downloaded(tab) == "  Pens 2.00{ending}Pens 3.00{ending}Total 5.00"
}

test "a line with fewer than two words is refused, with the reason" {
  text = "Invoice\n\nPaper 42.50\nTotal 42.50"
  (line, reason) = each(
    (1, "Line 1 has only one word, so it can't be split."),
    (2, "Line 2 is blank, so it can't be split."),
  )
  tab = open_invoice(text)
  pick(tab, 3, "Word 2: 42.50")
  pick_line(tab, "Line", line)
  expect status(tab) == reason and tab.is_disabled("The new line begins with")
  tab.click("Split it here")
  expect status(tab) == reason
  tab.press("escape")
  expect corrected(tab) == text and has_nothing_to_undo(tab)
}

test "one split makes the thousandth line, and the next is refused" {
  set_time_limit(120s)
  text = "Pens 1.00\n".repeat(999)
  tab = open_invoice(text)
  split(tab, 1, "Word 2: 1.00")
  split(tab, 3, "Word 2: 1.00")
  expect status(tab) == "A split would take the text past its limit of 1,000 lines."
  tab.press("escape")
  expect corrected(tab) == "Pens\n1.00\n" + "Pens 1.00\n".repeat(998)
  tab.click("Undo")
  expect corrected(tab) == text and has_nothing_to_undo(tab)
}

test "her fixes, choices, kept doubts and questions move down with their lines" {
  tab = open_invoice("Acme Ltd\na 1O\nb 2O\nc 3O\nd 4O\ne 5O\nVoucher 5.00\nTotal 5.00")
  count_line(tab, 7, "Added")
  for key in ["alt+1", "alt+k", "alt+a", "alt+n"] { tab.press(key) }
  split(tab, 1, "Word 2: Ltd")
  expect news(tab).ends_with("No sum is fixed or broken. That leaves 2 doubts.")
  expect title(tab) == "Mixed characters on line 7"

  tab.reload()
  expect lines(tab)[2..6]
    == ["3 a 10 (changed)", "4 b 2O (kept)", "5 c 3O (question)", "6 d 4O (in doubt)"]
  expect only_text(tab, ".questions p").starts_with("In “c 3O” (line 5)")
  expect counts(tab)[0] == "Line 8, added: 5.00."
  expect tab.is_visible("Counted as you chose: line 8.")

  tab.click("Undo")
  expect lines(tab)[..4] == ["1 Acme Ltd", "2 a 10 (changed)", "3 b 2O (kept)", "4 c 3O (question)"]
  expect tab.is_visible("Counted as you chose: line 7.")
}

test "a split is dropped when another tab has changed the review, heard or not" {
  tab = open_invoice("Ink 1.00 Pens 2.00\nTotal 3.00")
  pick(tab, 1, "Word 3: Pens")
  (other, is_heard) = (`{"review":{"scanned":"Tape 1.00","verdicts":[]}}`, each(true, false))
  tab.store(:local, "review", other, is_heard: is_heard)
  wait(1s)
  if not is_heard { tab.click("Split it here") }
  expect news(tab).starts_with("Another tab changed this review.")
  expect not tab.is_visible("Split it here") and tab.stored(:local, "review") == other
}

test "a review that was saved before there were splits still opens, and can be split" {
  tab = open_tab("/")
  tab.store(
    :local,
    "review",
    `{"review":{"scanned":"Acme Ltd\nVoucher 1.00\nTotal 44.44","verdicts":[`
      + `{"count":{"settings":[{"line":2,"choice":{"kind":"added","place":1}}],"reopened":[]}},`
      + `{"ask":"the total on line 3, 4344 out, 3:44.44 2:1.00"}]}}`,
  )
  tab.reload()
  split(tab, 1, "Word 2: Ltd")
  expect heard(tab).starts_with("1 fix made, 0 doubts kept, and 1 question for a colleague.")
  expect counts(tab) == ["Line 3, added: 1.00.", "Line 4, total: 44.44."]
}
