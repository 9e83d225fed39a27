import test_tabs { BrowserTab, css, open_tab }
import ./helpers { corrected, heard, news, open_invoice }

with test_tabs

fn tab_to(tab: BrowserTab, label: Str) {
  for _ in 0..30 {
    if tab.is_focused(label) { return }
    tab.press("tab")
  }

  panic("Tab never reached {label}")
}

test "the whole job can be done with Tab and Enter" {
  tab = open_tab("/")
  tab_to(tab, "Scanned text")
  tab.paste("Scanned text", "1O\n2O")
  for label in ["Find the doubts", "Change to 10", "Ask a colleague", "Copy questions"] {
    tab_to(tab, label)
    tab.press("enter")
  }

  expect (tab.copied() else "").contains("“2O”")
  tab_to(tab, "Copy text")
  tab.press("enter")
  expect tab.copied() == "10\n2O"
}

test "the first repair is one Tab from the news, so Enter twice takes only one" {
  tab = open_invoice("1O\n2O")
  tab.press("tab")
  tab.press("enter")
  tab.press("enter")
  expect news(tab) == "Fixed line 1: 10. That leaves 1 doubt."
}

test "each shortcut does what the help says" {
  tab = open_invoice("Ink 1B.00\n2O\n3O")
  tab.press("alt+3")
  expect heard(tab) == "There's no repair 3."
  tab.press("alt+2")
  expect news(tab) == "Fixed line 1: 13.00. That leaves 2 doubts."
  tab.press("alt+u")
  tab.press("alt+p")
  expect news(tab) == "Doubt 3 of 3."
  tab.press("alt+n")
  tab.press("alt+n")
  tab.press("alt+s")
  expect heard(tab) == "Spelled: two, capital Oscar."
  tab.press("alt+r")
  expect heard(tab).starts_with("Mixed characters on line 2.")
  tab.press("alt+k")
  expect news(tab) == "Kept as it is. That leaves 2 doubts."
  tab.press("alt+a")
  expect news(tab) == "Saved for a colleague. That leaves 1 doubt."
  tab.press("alt+t")
  expect tab.value("It should read") == "1B.00"
  tab.press("escape")
  tab.press("alt+l")
  expect tab.value("It should read") == "Ink 1B.00"
  tab.press("escape")
  tab.press("alt+c")
  expect tab.is_visible("Count it as")
  tab.press("escape")
  tab.press("alt+b")
  expect tab.is_visible("Split it here")
  tab.press("escape")
  tab.click("Help and keys")
  expect tab.has_text(css("dl.shortcuts"), "Count a line")
  expect tab.has_text(css("dl.shortcuts"), "Split a line")
}

test "a single key does nothing until she turns those on, and never while she's typing" {
  tab = open_invoice("1O\n2O")
  tab.press("1")
  expect tab.attribute("Keep as it is", "aria-keyshortcuts") == "Alt+K"
  expect corrected(tab) == "1O\n2O"

  tab.click("Help and keys")
  tab.click("Single keys, without Alt")
  tab.press("1")
  tab.click("Close")
  tab.press("t")
  tab.press("1")
  tab.press("escape")
  expect tab.attribute("Keep as it is", "aria-keyshortcuts") == "K"
  expect corrected(tab) == "1O\n2O"

  tab.key_down("1")
  tab.key_repeat("1")
  tab.key_up("1")
  expect corrected(tab) == "10\n2O"
}

test "a shortcut with nothing to act on says so" {
  tab = open_invoice("All is well")
  _ = heard(tab)
  tab.press(each("alt+1", "alt+k", "alt+a", "alt+t", "alt+s", "alt+n"))
  expect heard(tab) == "No doubts left."
}

test "her saved wish for single keys is still heeded" {
  tab = open_invoice("1O")
  tab.store(:local, "settings", `{"has_single_keys":true,"reads_aloud":false}`)
  tab.reload()
  expect tab.attribute("Keep as it is", "aria-keyshortcuts") == "K"
}
