import test_tabs { BrowserTab, css, open_tab, role }
import ./helpers {
  corrected, downloaded, heard, news, only_text, open_invoice, pick_file, pick_picture, title,
}

with test_tabs

test "pasting an invoice announces its first doubt" {
  tab = open_invoice("Ink 1O.00\nPens 2.00\nTotal 12.00")
  expect news(tab) == "Read 3 lines, and found 1 doubt."
  expect heard(tab)
    == "Mixed characters on line 1. Line 1 reads: Ink 1O.00. "
      + "Spelled: one, capital Oscar, point, zero, zero. There is one repair. Change to 10.00. "
      + "On line 1, character 2, capital letter O as in Oscar, becomes digit zero. "
      + "Makes the total on line 3 match to the cent."
  expect tab.texts(css(".tile.suspect b")) == ["O"]

  tab.click("Change to 10.00")
  expect news(tab) == "Fixed line 1: 10.00. No doubts left."
}

test "the example in README.md runs as it's shown" {
  tab = open_invoice(
    "Invoice INV-20418\nPaper 42.50\nToner 1O5.00\nLabels 86.00\nTotal 183.50\nPlease quote INV-20413"
  )
  expect news(tab) == "Read 6 lines, and found 2 doubts."
  expect heard(tab).starts_with("Mixed characters on line 3.")
  expect heard(tab)
    .contains("one, capital Oscar, five, point, zero, zero. There is one repair. Change to 105.00.")

  tab.press("alt+1")
  expect heard(tab).starts_with("A reference is spelled 2 ways.")

  tab.press("alt+a")
  expect heard(tab).starts_with("The total on line 5 doesn't add up.")
  expect heard(tab).contains("There is one repair. Change Labels from 86.00 to 36.00.")
  expect heard(tab).ends_with("Makes the total on line 5 match to the cent.")

  tab.press("alt+1")
  expect heard(tab)
    == "2 fixes made, 0 doubts kept, and 1 question for a colleague. The one sum matches to the cent."
  mended = "Invoice INV-20418\nPaper 42.50\nToner 105.00\nLabels 36.00\nTotal 183.50\n"
    + "Please quote INV-20413"
  expect corrected(tab) == mended and downloaded(tab) == mended

  tab.click("Answer question 1")
  expect title(tab) == "A reference is spelled 2 ways"
}

test "an empty paste is refused in words" {
  tab = open_invoice(" \n ")
  expect tab.has_text(role(:alert), "There's no text yet.")
  expect tab.is_focused("Scanned text")
}

test "a text that's too long is refused, and is left in the field" {
  text = each("a\n".repeat(1001), "a".repeat(100_001))
  tab = open_invoice(text)
  expect tab.has_text(role(:alert), "Paste one invoice at a time.")
  expect tab.value("Scanned text") == text
}

test "the longest text is taken" {
  line = "Widget 1.00".pad_start(99)
  tab = open_invoice("{line}\n".repeat(999) + "Total 999.00".pad_start(100))
  expect news(tab) == "Read 1,000 lines, and found no doubts."
  expect heard(tab) == "The one sum matches to the cent."
}

test "competing repairs are all shown and all announced, with the figures" {
  tab = open_invoice("Ink 13.00\nPens 23.00\nDiscount 1.00\nTotal 40.00")
  labels: List<Text> = ["Change Ink from 13.00 to 18.00", "Change Pens from 23.00 to 28.00"]
  expect tab.count(css(".offer")) == 2 and labels.all(label => tab.is_enabled(label))
  expect labels.all(label => heard(tab).contains(label))
  expect tab.texts(css(".figures b")) == ["13.00", "23.00", "−1.00", "40.00"]

  tab.click("Spell")
  expect heard(tab).contains("Discount, line 3: minus, one, point, zero, zero.")
}

test "a fix can uncover a sum that fails" {
  tab = open_invoice("Ink 1O.00\nTotal 70.00")
  tab.click("Change to 10.00")
  expect news(tab) == "Fixed line 1: 10.00. That leaves 1 doubt."
  expect title(tab) == "The total on line 2 doesn't add up"
}

test "she can move round the queue, and it carries on from the doubt that she settled" {
  tab = open_invoice("1O\n2O\n3O")
  tab.click("Previous")
  expect news(tab) == "Doubt 3 of 3."
  tab.click("Previous")
  tab.click("Keep as it is")
  expect news(tab) == "Kept as it is. That leaves 2 doubts."
  expect title(tab) == "Mixed characters on line 3"
  tab.click("Ask a colleague")
  expect heard(tab).starts_with("Mixed characters on line 1.")
  expect not tab.is_visible("Next")
}

test "she can move past a quantity that's repeated in its description" {
  tab = open_invoice("Qty Description Price Amount\n1O Pens, pack of 1O 2.00 20.00\nTotal 2O.00")
  tab.click(each("Next", "Keep as it is"))
  expect title(tab) == "Mixed characters on line 3"
  tab.reload()
  tab.click("Undo")
  expect only_text(tab, ".kicker") == "Doubt 1 of 2"
}

test "a double click settles one doubt, and not the next as well" {
  tab = open_invoice("1O\n2O\n3O")
  tab.double_click(each(css(".offer"), "Keep as it is", "Ask a colleague"))
  expect only_text(tab, ".kicker") == "Doubt 1 of 2"
}

test "a double click undoes one verdict, and not the one before as well" {
  tab = open_invoice("1O\n2O\n3O")
  tab.click("Change to 10")
  tab.click("Change to 20")
  tab.double_click("Undo")
  expect corrected(tab) == "10\n2O\n3O"
}

test "a reload loses no verdict" {
  tab = open_invoice("1O\n2O\n3O")
  tab.click("Change to 10")
  tab.click("Keep as it is")
  tab.reload()
  expect heard(tab).starts_with("Mixed characters on line 3.")
  expect news(tab) == "Carrying on from before. That leaves 1 doubt."
}

test "undo takes back one verdict at a time, and returns to its doubt, even after a reload" {
  tab = open_invoice("1O\n2O\n3O")
  tab.click("Next")
  tab.click("Change to 20")
  tab.click("Ask a colleague")
  tab.reload()

  tab.click("Undo")
  expect news(tab) == "Undid saving a question. That leaves 2 doubts."
  expect title(tab) == "Mixed characters on line 3"
  tab.click("Undo")
  expect news(tab) == "Undid the fix on line 2. That leaves 3 doubts."
  expect heard(tab).starts_with("Mixed characters on line 2.")
  tab.click("Undo")
  expect tab.is_visible("There's nothing to undo.")
  expect corrected(tab) == "1O\n2O\n3O"
}

test "an invoice is only forgotten once she says so, and then nothing of it is left" {
  tab = open_invoice("Secret 1O")
  tab.click("New invoice")
  tab.press("escape")
  expect title(tab) == "Mixed characters on line 1"

  tab.click("New invoice")
  tab.click("Forget it")
  expect heard(tab) == "" and tab.is_focused("Scanned text") and tab.value("Scanned text") == ""
  expect tab.stored_keys(:local)
    .all(key => not (tab.stored(:local, key) else "").contains("Secret"))
}

test "a verdict in one tab is announced in the other, and neither is lost" {
  first = open_invoice("1O\n2O\n3O")
  second = open_tab("/")
  second.click("Change to 10")
  expect heard(first).starts_with("Mixed characters on line 2.")
  expect only_text(first, "#news") == "Another tab changed this review. That leaves 2 doubts."
  first.click("Change to 20")
  _ = heard(second)
  expect corrected(second) == "10\n20\n3O"
}

test "a doubt that was kept in another tab isn't put to her again" {
  first = open_invoice("1O\n2O\n3O")
  first.click("Keep as it is")
  second = open_tab("/")
  second.click("Keep as it is")
  expect heard(first).starts_with("Mixed characters on line 3.")
}

// A tab that was frozen, or kept for the Back button, doesn't hear what the others save.
fn unheard_review(tab: BrowserTab, verdicts: Str) -> Text {
  review = `{"review":{"scanned":"1O\n2O","verdicts":[#]}}`.replace("#", verdicts)
  tab.store(:local, "review", review, is_heard: false)
  review
}

const first_fix = `{"fix":[{"line":1,"at":0,"from":"1O","to":"10"}]}`

test "a tab that has missed another's verdict catches up, and doesn't erase it" {
  tab = open_invoice("1O\n2O")
  tab.click("Ask a colleague")
  review = unheard_review(tab, first_fix)
  tab.press(each("alt+1", "alt+k", "alt+a", "alt+u"))
  expect tab.stored(:local, "review") == review
  expect heard(tab).starts_with("Mixed characters on line 2.")
  expect news(tab) == "Another tab changed this review. That leaves 1 doubt."

  tab.click("Change to 20")
  expect corrected(tab) == "10\n20"
}

test "a tab that has missed another's invoice doesn't paste over it" {
  tab = open_tab("/")
  review = unheard_review(tab, first_fix)
  tab.click("Office supplies")
  expect tab.stored(:local, "review") == review
  expect heard(tab).starts_with("Mixed characters on line 2.")
  expect news(tab) == "Another tab changed this review. That leaves 1 doubt."
}

test "a verdict doesn't bring back an invoice that another tab has forgotten" {
  tab = open_invoice("Secret 1O")
  tab.store(:local, "review", "\{}", is_heard: false)
  tab.click("Change to 10")
  expect heard(tab) == "" and tab.is_visible("Find the doubts")
  expect not (tab.stored(:local, "review") else "").contains("Secret")
}

test "forgetting an invoice doesn't erase the one that another tab has begun since" {
  tab = open_invoice("Old 1O")
  review = unheard_review(tab, first_fix)
  tab.click("New invoice")
  tab.click("Forget it")
  expect tab.stored(:local, "review") == review
  expect heard(tab).starts_with("Mixed characters on line 2.")
  expect only_text(tab, "#news") == "Another tab changed this review. That leaves 1 doubt."
}

test "she can carry on when the browser can't save" {
  tab = open_tab("/")
  tab.set_storage_full(true)
  tab.click("Office supplies")
  tab.click("Change to 105.00")
  expect corrected(tab).contains("105.00")
  tab.click("Change to TOTAL")
  tab.click("Undo")
  expect news(tab) == "Undid the fix on line 18. That leaves 5 doubts."
  expect corrected(tab).contains("105.00") and corrected(tab).contains("T0TAL")
  expect tab.texts(role(:alert)).any(text => text.contains("save"))

  tab.click("New invoice")
  tab.click("Forget it")
  expect tab.is_visible("Find the doubts")
}

test "a text file keeps its line endings, and a picture is refused" {
  tab = open_tab("/")
  pick_picture(tab)
  expect tab.has_text(role(:alert), "That file isn't plain UTF-8 text.")

  pick_file(tab, "scan.txt", "text/plain", "Ink 1O.00\r\nTotal 10.00\r\n".bytes)
  tab.click("Change to 10.00")
  expect downloaded(tab) == "Ink 10.00\r\nTotal 10.00\r\n"
}

test "nothing runs off the side of a phone" {
  tab = open_tab("/")
  tab.resize(320, 700)
  expect not tab.overflows_horizontally(css("html"))
  tab.click("A plumber's fax")
  for _ in 0..9 {
    expect not tab.overflows_horizontally(css("html"))
    tab.press("alt+a")
  }
}

// Each of these amounts has a 3 that could be an 8, so each is a repair of a total that's 5.00
// over.
test "a long invoice with a hundred competing repairs has them all announced" {
  set_time_limit(120s)
  items = List.filled_by(300, at => {
    price = if at % 3 == 0 { "13.00" } else { "19.00" }
    "SK-{10_000 + at * 37} Widget of some kind 1 {price} {price}\n"
  })

  tab = open_invoice("Code Description Qty Price Amount\n{items.join("")}Total 5,105.00")
  expect heard(tab).count("Makes the total on line 302 match to the cent.") == 100
}

test "in the longest text, every line that could be left out to make the total match is announced" {
  set_time_limit(120s)
  tab = open_invoice("Widget 1.11\n".repeat(999) + "Total 1,107.78")
  expect heard(tab).count("Makes the total on line 1000 match to the cent.") == 999
  tab.press("alt+9")
  expect heard(tab)
    == "The one sum matches to the cent. Counted as you chose: line 9. Left out of the sums: line 9."
}

test "an invoice for fifty orders has no repair that overwrites their numbers" {
  tab = open_invoice(List.filled_by(50, at => "Order {10_400 + at}\nPaper 2.00\n").join(""))
  expect title(tab) == "A reference is spelled 50 ways"
  expect tab.count(css(".offer")) == 0
  expect heard(tab).ends_with("On line 99: one, zero, four, four, nine. No repair to suggest.")
}

test "no run of clicks, keys and reloads breaks the page" {
  set_time_limit(120s)
  tab = open_tab("/")
  tab.click(each("Office supplies", "A plumber's fax"))
  tab.run_random_steps(80)
}
