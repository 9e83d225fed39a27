import test_tabs { css }
import ./helpers { heard, news, open_invoice, title }

with test_tabs

test "only the saved doubts become questions" {
  tab = open_invoice("\nAcme\n1O\n2O\n3O")
  tab.click("Ask a colleague")
  tab.click("Keep as it is")
  tab.click("Ask a colleague")
  tab.click("Copy questions")
  expect tab.copied()
    == "Could you check these against the original of the invoice that begins “Acme”?\n\n"
      + "1. In “1O” (line 3), what does the original have for “1O”? It may be “10”.\n\n"
      + "2. In “3O” (line 5), what does the original have for “3O”? It may be “30”.\n"
  expect tab.texts(css(".kept p")) == ["Mixed characters on line 4: 2O"]

  tab.click("Answer question 2")
  expect news(tab) == "A second look." and title(tab) == "Mixed characters on line 5"
  tab.click("Keep as it is")
  tab.click("Reconsider 2O")
  tab.click("Change to 20")
  expect heard(tab).starts_with("1 fix made, 1 doubt kept, and 1 question for a colleague.")
}

test "a clean invoice says what was checked" {
  tab = open_invoice("Ink 1.00\nTotal 1.00")
  expect news(tab) == "Read 2 lines, and found no doubts."
  expect heard(tab).ends_with("The one sum matches to the cent.")
  tab.click("Go to the corrected text")
  expect tab.is_focused(css("#text-title"))
}
