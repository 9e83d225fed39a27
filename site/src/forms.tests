import test_tabs { css, wait }
import ./helpers { only_text, open_invoice }

with test_tabs

test "a form says nothing that was meant for the one before it" {
  tab = open_invoice("Ink 1O.00\nTotal 10.00")
  tab.press("alt+c")
  tab.press("escape")
  tab.press("alt+t")
  expect only_text(tab, "#typed-status") == ""

  // Its preview is still waiting for her to pause.
  tab.type("It should read", "10.00")
  tab.press("escape")
  tab.press("alt+c")
  wait(1s)
  expect only_text(tab, "#count-status")
    == "Line 1, added: 1O.00, which can't be read. Its figures, from the end: 1O.00."
}

test "while a form is open, no shortcut opens another or gives a verdict" {
  (key, form) = each(("alt+l", "Edit a line"), ("alt+c", "Count a line"), ("alt+b", "Split a line"))
  tab = open_invoice("Ink 1O.00 Pens 2.00\nTotal 12.00")
  saved = tab.stored(:local, "review")
  tab.press(key)
  for other in ["alt+l", "alt+c", "alt+b", "alt+1", "alt+k"] {
    if other != key { tab.press(other) }
  }

  expect tab.texts(css("dialog[open] h2")) == [form] and tab.stored(:local, "review") == saved
}
