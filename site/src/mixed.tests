import test_tabs { css }
import ./doubts { find_doubts }
import ./fixtures { doubts_in, more_readings }
import ./helpers { heard, news, only_text, open_invoice }

test "the sums decide which reading of a letter comes first" {
  expect doubts_in("Ink 1B.00\nPens 2.00\nTotal 15.00") == ["1B.00: 13.00 18.00"]
}

type Cell = Int where 0 <= it < cells.size
type Cells = List<Cell> where it.size <= 3

const cells: List<Text> = ["1O", "1B0", "2O%", "VAT", "Total", "1O.00", "\n"]

// A verdict is saved under its doubt's id, so two doubts with one id would share their verdicts.
test "wherever a word is repeated, each doubt has its own id" (before: Cells, after: Cells) {
  headings = each("", "Qty Description Price Amount\n", "Description Qty Price Amount\n")
  (word, figures) = (each("1O", "1B0", "2O%"), each("", "2.00", "2.00 20.00"))
  (start, middle) = (before.map(it => cells[it]).join(" "), after.map(it => cells[it]).join(" "))
  doubts = find_doubts(Invoice("{headings}{start} {word} {middle} {word} {figures}"))
  expect Set.of(doubts.map(doubt => doubt.id())).size == doubts.size
  expect doubts.sum(doubt => doubt.words().count(it => it.text == word)) >= 2
}

test "the reading that makes a total match is offered first, though others are cut" with test_tabs {
  tab = open_invoice("Desk 13,333.00\nLamp 0.33\nTotal 1B,BBB.BB")
  expect news(tab) == "Read 3 lines, and found 1 doubt."
  expect tab.texts(css(".offer"))[0].starts_with("Change to 13,333.33")
  expect tab.texts(css(".effect"))[0] == "Makes the total on line 3 match to the cent."
  expect heard(tab).contains("{more_readings} Repair 1: Change to 13,333.33.")
  expect only_text(tab, ".doubt h3").ends_with(more_readings)

  tab.click("Change to 13,333.33")
  expect heard(tab).ends_with("The one sum matches to the cent.")
}

test "where every reading is offered, she isn't told of more" with test_tabs {
  tab = open_invoice("Desk 13,333.00\nLamp 0.33\nTotal 13,333.3B")
  expect tab.count(css(".offer")) == 2
  expect tab.is_enabled("Change to 13,333.33") and tab.is_enabled("Change to 13,333.38")
  expect not heard(tab).contains(more_readings)
}
