import test_tabs { css, open_tab }
import ./helpers {
  about_sums, corrected, heard, news, only_text, open_invoice, shown_closing, title,
}
import ./samples

with test_tabs

test "the office supplies sample, from start to finish" {
  tab = open_tab("/")
  tab.click("Office supplies")
  for label in ["Change to 105.00", "Change to TOTAL", "Change to INV-20418"] { tab.click(label) }
  expect tab.texts(css(".effect")) == [
    "Makes the amount on line 11 match to the cent.",
    "Makes the subtotal on line 14 match to the cent.",
  ]
  tab.click("Change Braille labels from 86.00 to 36.00")
  expect only_text(tab, ".doubt h3")
    == "There are 3 competing repairs. The sums can't decide between the first 2."
  tab.click("Ask a colleague")

  expect news(tab) == "Saved for a colleague. No doubts left."
  expect heard(tab)
    == "4 fixes made, 0 doubts kept, and 1 question for a colleague. 6 of 7 sums match to the cent. "
      + "The total on line 18 doesn't add up. It says 274.68, but its 4 amounts come to 269.68. "
      + "That's 5.00 too much."
  expect shown_closing(tab) == heard(tab)

  tab.click("Answer question 1")
  tab.click("Change Delivery from 13.00 to 18.00")
  expect heard(tab)
    == "5 fixes made, 0 doubts kept, and 0 questions for a colleague. All 7 sums match to the cent."
  expect corrected(tab)
    == samples.stationery
      .replace("1O5", "105")
      .replace("T0TAL", "TOTAL")
      .replace("20413", "20418")
      .replace("86.00", "36.00")
      .replace("13.00", "18.00")
}

test "taking the first repair each time mends the plumber's fax" {
  tab = open_tab("/")
  tab.click("A plumber's fax")
  for _ in 0..8 { tab.click(css(".offers li:first-child .offer")) }
  expect heard(tab).ends_with("All 9 sums match to the cent.")
}

test "only the saved doubts become questions" {
  tab = open_invoice("\nAcme\n1O\n2O\n3O")
  tab.click("Ask a colleague")
  tab.click("Keep as it is")
  tab.click("Ask a colleague")
  tab.click("Copy questions")
  expect tab.copied()
    == "Could you check these against the original of the invoice that begins “Acme”?\n\n"
      + "1. In “1O” (line 3), what does the original have for “1O”? It may be “10”.\n\n"
      + "2. In “3O” (line 5), what does the original have for “3O”? It may be “30”.\n"
  expect tab.texts(css(".kept p")) == ["Mixed characters on line 4: 2O"]

  tab.click("Answer question 2")
  expect news(tab) == "A second look." and title(tab) == "Mixed characters on line 5"
  tab.click("Keep as it is")
  tab.click("Reconsider 2O")
  tab.click("Change to 20")
  expect heard(tab).starts_with("1 fix made, 1 doubt kept, and 1 question for a colleague.")
}

test "keeping an unreadable figure doesn't pass its sum off as checked" {
  tab = open_invoice("Ink 1O.00\nTotal 10.00")
  tab.click("Keep as it is")
  expect heard(tab).ends_with("The total on line 2 can't be checked until line 1 can be read.")
}

test "a clean invoice says what was checked" {
  tab = open_invoice("Ink 1.00\nTotal 1.00")
  expect news(tab) == "Read 2 lines, and found no doubts."
  expect heard(tab).ends_with("The one sum matches to the cent.")
  tab.click("Go to the corrected text")
  expect tab.is_focused(css("#text-title"))
}

test "lines that multiply out don't vouch for a total that wasn't recognized" {
  tab = open_invoice("Ink 2 1.00 2.00\nSumme 9.00")
  expect heard(tab) == "The one sum matches to the cent. No total was found to check."
}

test "a sum that can't be checked isn't said not to match" {
  tab = open_invoice("Paper 12.00\nToner E60.00\nInk 20.00\nTotal 92.00")
  expect only_text(tab, "#sums-summary") == "The one sum can't be checked."
  tab.click("Keep as it is")
  expect heard(tab).ends_with(
    "The one sum can't be checked. The total on line 4 can't be checked until line 2 can be read."
  )
}

test "a damaged total that's in no sum still stops them all from matching" {
  tab = open_invoice("Subtotal 1A.00\nInk 2 1.00 2.00\nSubtotal 2.00")
  tab.click("Keep as it is")
  expect heard(tab).ends_with(
    "2 of 3 sums match to the cent. One is unchecked. "
      + "The subtotal on line 1 can't be checked until line 1 can be read. "
      + "No total was found to check."
  )
  expect tab.texts(css(".sums li")) == [
    "The subtotal on line 1 can't be checked until line 1 can be read.",
    "The amount on line 2 matches.",
    "The subtotal on line 3 matches.",
  ]
}

const taxed_goods = "Paper 12.00\nToner 60.00\nSubtotal 72.00\nVAT 20% 14.40"

test "she's told when no total was checked" {
  (last, warning) = each(
    ("Total 36.40 incl. VAT", " Left out of the sums: line 5."),
    ("Total 86 40", " Left out of the sums: line 5."),
    ("Total 8?.4?", ""),
    ("Tolal 86.40", ""),
  )
  tab = open_invoice("{taxed_goods}\n{last}")
  expect news(tab) == "Read 5 lines, and found no doubts."
  expect heard(tab) == "All 2 sums match to the cent. No total was found to check.{warning}"
  expect about_sums(tab) == heard(tab) and shown_closing(tab) == heard(tab)
}

test "she's told of the amounts below the last total, until they have one" {
  tab = open_invoice("{taxed_goods}\nTotal 86.40\nDeposit paid 20.00\nBalance due 66 40")
  expect news(tab) == "Read 7 lines, and found no doubts."
  expect heard(tab)
    == "All 3 sums match to the cent. No total was found for the amounts from line 6 on. "
      + "Left out of the sums: line 7."
  expect about_sums(tab) == heard(tab) and shown_closing(tab) == heard(tab)

  tab.click("Edit a line")
  tab.type("What to change", "Line 7: Balance due 66 40")
  tab.type("It should read", "Balance due 66.40")
  tab.click("Make this change")
  expect corrected(tab).ends_with("Deposit paid 20.00\nBalance due 66.40")
  expect about_sums(tab) == "All 4 sums match to the cent."
  expect tab.texts(css(".closing li")).last() == "All 4 sums match to the cent."
}

test "with no sums, nothing is said of a total" {
  tab = open_invoice(each("Toner 5.00", "Total 5.00\nPaid 5.00"))
  expect heard(tab) == "No sums were found, so no arithmetic was checked."
  expect about_sums(tab) == heard(tab)
}

test "she's told when a subtotal has no items to be checked against" {
  // The tax codes hide the amounts, which come to 72.00.
  tab = open_invoice("Paper 12.00 A\nToner 60.00 A\nSubtotal 92.00\nVAT 20% 18.40\nTotal 110.40")
  expect heard(tab)
    == "All 2 sums match to the cent. "
      + "No items were found above the subtotal on line 3, so it wasn't checked. "
      + "Left out of the sums: lines 1 and 2."
  expect about_sums(tab) == heard(tab)
}

test "with both warnings, the text of a line that's left out follows its own" {
  tab = open_invoice("Desk 100.00\nTape 1.00 each\nTotal 7 100.00")
  expect tab.texts(css("[aria-labelledby=sums-title] p, .left-out li")) == [
    "The one sum matches to the cent.",
    "The total on line 3 may be split by a space. Only 100.00 was read.",
    "Left out of the sums: line 2.",
    "Line 2: Tape 1.00 each",
  ]
}
