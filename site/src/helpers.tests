import test_tabs { BrowserTab, css, open_tab, wait }

pub fn open_invoice(text: Str) -> BrowserTab {
  tab = open_tab("/")
  tab.paste("Scanned text", text)
  tab.click("Find the doubts")
  tab
}

pub fn only_text(tab: BrowserTab, selector: Str) -> Text { tab.texts(css(selector)).join(" | ") }

pub fn title(tab: BrowserTab) -> Text { only_text(tab, "#doubt-title") }

// The news is only heard if it has the focus.
pub fn news(tab: BrowserTab) -> Text {
  expect tab.is_focused(css("#news"))
  only_text(tab, "#news")
}

// What a screen reader is given through the live region.
pub fn heard(tab: BrowserTab) -> Text {
  wait(1s)
  only_text(tab, "#announcement")
}

pub fn corrected(tab: BrowserTab) -> Text {
  tab.click("Copy text")
  tab.copied() else ""
}

pub fn counts(tab: BrowserTab) -> List<Text> { tab.texts(css(".counts li")) }

pub fn pick_line(tab: BrowserTab, field: Str, line: Int) {
  label = tab.texts(css("option")).first_where(it => it.starts_with("Line {line}: "))
  tab.type(field, label else panic("the form has every line"))
}

pub fn count_line(tab: BrowserTab, line: Int, kind: Str) {
  tab.click("Count a line")
  pick_line(tab, "Line", line)
  tab.type("Count it as", kind)
  tab.click("Count it this way")
}
