import test_tabs { open_tab, wait }
import ./helpers { heard, news, only_text, open_invoice, pick_picture }

type FakeVoice { is_installed: Bool }

FakeVoice is Voice {
  fn speak(self, _text: Str) -> Bool { @is_installed }
}

fn spoken() -> List<Text> { Voice.speak.calls.map(call => call.args.text) }

test "the voice says what a screen reader would, and only while it's on"
    with test_tabs, Voice = FakeVoice { is_installed: true } {
  tab = open_invoice("1O\n2O")
  first = heard(tab)
  expect spoken() == []
  tab.click("Read aloud")
  expect spoken() == [first]

  tab.click("Keep as it is")
  second = "{news(tab)} {heard(tab)}"
  tab.click("Read aloud")
  tab.click("Keep as it is")
  expect spoken() == [first, second, ""]
}

test "with no voice, the switch says so and goes back off"
    with test_tabs, Voice = FakeVoice { is_installed: false } {
  tab = open_tab("/")
  tab.click("Read aloud")
  wait(1s)
  expect tab.is_visible("This device has no English voice of its own to read aloud with.")
  expect not tab.is_checked("Read aloud")
}

test "a repeat empties the live region first, so that it's heard again" with test_tabs {
  tab = open_invoice("1O")
  first = heard(tab)
  tab.click("Repeat")
  expect only_text(tab, "#announcement") == "" and heard(tab) == first
}

test "the voice says why a text was refused"
    with test_tabs, Voice = FakeVoice { is_installed: true } {
  tab = open_tab("/")
  tab.click("Read aloud")
  if each(none, some(" "), some("a\n".repeat(1001))) is some(text) {
    tab.paste("Scanned text", text)
    tab.click("Find the doubts")
  } else {
    pick_picture(tab)
  }

  wait(1s)
  problem = only_text(tab, "#start-problem")
  expect not problem.is_empty() and spoken().last() == problem
}
