import test_tabs { css, open_tab }
import ./fixtures { doubts_in }
import ./helpers { corrected, heard, news, only_text, shown_closing }

expect doubts_in(stationery) == [
  "1O5.00: 105.00",
  "T0TAL: TOTAL",
  "INV-20413: INV-20418 INV-20413",
  "86.00: 36.00",
  "£274.68: 18.00 8.00 47.28",
]

expect doubts_in(plumber) == [
  "lnvoice: Invoice", "7O562: 70562", "l: 1", "S120.00: $120.00 5120.00 8120.00",
  "e1bow: elbow eibow", "$1B.00: $18.00 $13.00", "5519-834: 5519-0834 5519-834", "$13500: $135.00",
]

test "the office supplies sample, from start to finish" with test_tabs {
  tab = open_tab("/")
  tab.click("Office supplies")
  for label in ["Change to 105.00", "Change to TOTAL", "Change to INV-20418"] { tab.click(label) }
  expect tab.texts(css(".effect")) == [
    "Makes the amount on line 11 match to the cent.",
    "Makes the subtotal on line 14 match to the cent.",
  ]
  tab.click("Change Braille labels from 86.00 to 36.00")
  expect only_text(tab, ".doubt h3")
    == "There are 3 competing repairs. The sums can't decide between the first 2."
  tab.click("Ask a colleague")

  expect news(tab) == "Saved for a colleague. No doubts left."
  expect heard(tab)
    == "4 fixes made, 0 doubts kept, and 1 question for a colleague. 6 of 7 sums match to the cent. "
      + "The total on line 18 doesn't add up. It says 274.68, but its 4 amounts come to 269.68. "
      + "That's 5.00 too much."
  expect shown_closing(tab) == heard(tab)

  tab.click("Answer question 1")
  tab.click("Change Delivery from 13.00 to 18.00")
  expect heard(tab)
    == "5 fixes made, 0 doubts kept, and 0 questions for a colleague. All 7 sums match to the cent."
  expect corrected(tab)
    == stationery
      .replace("1O5", "105")
      .replace("T0TAL", "TOTAL")
      .replace("20413", "20418")
      .replace("86.00", "36.00")
      .replace("13.00", "18.00")
}

test "taking the first repair each time mends the plumber's fax" with test_tabs {
  tab = open_tab("/")
  tab.click("A plumber's fax")
  for _ in 0..8 { tab.click(css(".offers li:first-child .offer")) }
  expect heard(tab).ends_with("All 9 sums match to the cent.")
}
