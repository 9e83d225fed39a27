import test_tabs { css }
import ./helpers { corrected, count_line, counts, heard, news, only_text, open_invoice, title }

with test_tabs

test "each repair's button is described by its own effects, and makes its own change" {
  tab = open_invoice("Ink 1 13.00 13.00\nPens 23.00\nTotal 41.00")
  second = "Change Ink from 13.00 to 18.00"
  description = tab.attribute(second, "aria-describedby") else ""
  expect tab.texts(css("#{description} p")) == [
    "On line 1, character 2, digit three, becomes digit eight.",
    "Breaks the amount on line 1, by 5.00.",
    "Makes the total on line 3 match to the cent.",
  ]
  expect tab.attribute(second, "aria-keyshortcuts") == "Alt+2"

  tab.click(second)
  expect corrected(tab) == "Ink 1 13.00 18.00\nPens 23.00\nTotal 41.00"
}

test "the tiles show each spelling of a reference, and mark where they differ" {
  tab = open_invoice("Invoice 1238\nRef 1233")
  expect tab.texts(css(".tile b")).join("") == "12381233"
  expect only_text(tab, ".suspect small") == "eight | three"
}

test "a voucher that was sold can be counted as added, which changes no character" {
  text = "Book 20.00\nGift voucher 25.00\nTotal 45.00"
  tab = open_invoice(text)
  expect counts(tab)
    == ["Line 1, added: 20.00.", "Line 2, taken off: 25.00.", "Line 3, total: 45.00."]
  expect heard(tab).ends_with(
    "There are 2 competing repairs. The sums can't decide between them. "
      + "Repair 1: Change Book from 20.00 to 70.00. "
      + "On line 1, character 1, digit two, becomes digit seven. "
      + "Makes the total on line 3 match to the cent. "
      + "Repair 2: Count line 2 as added: 25.00. Line 2 reads: Gift voucher 25.00. "
      + "No character changes. Makes the total on line 3 match to the cent."
  )

  if each(true, false) { tab.press("alt+2") } else { tab.click("Count line 2 as added: 25.00") }
  expect news(tab).ends_with("No doubts left.") and corrected(tab) == text
  closing = "The one sum matches to the cent. Counted as you chose: line 2."
  expect heard(tab) == closing
  tab.reload()
  expect heard(tab) == closing

  tab.click("Undo")
  expect title(tab) == "The total on line 3 doesn't add up"
}

test "a choice is ranked with the repairs, and follows those that it ties with" {
  tab = open_invoice(
    "Kettle 30.00\nToaster 20.00\nTotal 50.00\nDelivery inc VAT 6.00\nAmount due 56.00"
  )
  expect news(tab) == "Read 5 lines, and found 1 doubt."
  expect tab.texts(css(".offer")).map(text => text.cut_text("Alt").0.trim() + ".") == [
    "Change Amount due from 56.00 to 50.00.",
    "Count line 4 as added: 6.00.",
    "Change Total from 50.00 to 56.00.",
  ]
  expect tab.texts(css(".impact-broken")) == ["Breaks the total on line 3, by 6.00."]

  tab.press("alt+2")
  expect heard(tab) == "All 2 sums match to the cent. Counted as you chose: line 4."
}

test "a payment stays added when she sets a total above it, and taking it off is suggested" {
  tab = open_invoice("Paper 12.00\nToner 60.00\nGross 72.00\nPaid by card 20.00\nBalance due 52.00")
  expect counts(tab)[..4].all(sentence => sentence.contains(", added: "))
  count_line(tab, 3, "Total")
  expect tab.texts(css(".sums li"))[0] == "The total on line 3 matches."
  expect counts(tab)[3] == "Line 4, added: 20.00."
  expect news(tab).ends_with("That leaves 1 doubt.") and tab.count(css(".offer")) == 1
  expect title(tab) == "The amount due on line 5 doesn't add up"

  tab.click("Count line 4 as taken off: 20.00")
  expect heard(tab) == "All 2 sums match to the cent. Counted as you chose: lines 3 and 4."
}
