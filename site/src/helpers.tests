// What the page tests share: ways to work the page, and to read back what it says.
import test_tabs { BrowserTab, css, open_tab, wait }

pub fn open_invoice(text: Str) -> BrowserTab {
  tab = open_tab("/")
  tab.paste("Scanned text", text)
  tab.click("Find the doubts")
  tab
}

// Gives the first screen a file, and waits until it has been read.
pub fn pick_file(tab: BrowserTab, name: Str, media_type: Str, bytes: [u8]) {
  tab.add_file(name, media_type, bytes)
  tab.type(css("input[type=file]"), name)
  wait(1s)
}

pub fn pick_picture(tab: BrowserTab) { pick_file(tab, "scan.png", "image/png", [0x89, 0x50, 0, 0]) }

// A file keeps its carriage returns, which a paste doesn't.
pub fn open_file(text: Str) -> BrowserTab {
  tab = open_tab("/")
  pick_file(tab, "scan.txt", "text/plain", text.bytes)
  tab
}

pub fn only_text(tab: BrowserTab, selector: Str) -> Text { tab.texts(css(selector)).join(" | ") }

pub fn title(tab: BrowserTab) -> Text { only_text(tab, "#doubt-title") }

// The news is only heard if it has the focus.
pub fn news(tab: BrowserTab) -> Text {
  expect tab.is_focused(css("#news"))
  only_text(tab, "#news")
}

// What a screen reader is given through the live region.
pub fn heard(tab: BrowserTab) -> Text {
  wait(1s)
  only_text(tab, "#announcement")
}

pub fn corrected(tab: BrowserTab) -> Text {
  tab.click("Copy text")
  tab.copied() else ""
}

pub fn downloaded(tab: BrowserTab) -> Text {
  tab.click("Download text")
  tab.downloads().last()?.text() else panic("it has just been downloaded")
}

// The closing words, as they're shown.
pub fn shown_closing(tab: BrowserTab) -> Text { tab.texts(css(".closing li")).join(" ") }

// What the "Sums" panel says above its list.
pub fn about_sums(tab: BrowserTab) -> Text {
  tab.texts(css("[aria-labelledby=sums-title] p")).join(" ")
}

pub fn counts(tab: BrowserTab) -> List<Text> { tab.texts(css(".counts li")) }

pub fn pick_line(tab: BrowserTab, field: Str, line: Int) {
  label = tab.texts(css("option")).first_where(it => it.starts_with("Line {line}: "))
  tab.type(field, label else panic("the form has every line"))
}

pub fn count_line(tab: BrowserTab, line: Int, kind: Str) {
  tab.click("Count a line")
  pick_line(tab, "Line", line)
  tab.type("Count it as", kind)
  tab.click("Count it this way")
}

// What "Count a line" says of a line before she has picked anything.
pub fn figures_told(tab: BrowserTab, line: Int) -> Text {
  tab.click("Count a line")
  pick_line(tab, "Line", line)
  only_text(tab, "#count-status")
}

// What each repair of the doubt in front of her would change its word to.
pub fn offered(tab: BrowserTab) -> List<Text> {
  heard(tab).split_text("Change to ")[1..].map(it => "{it.cut_text(". ").0}")
}
