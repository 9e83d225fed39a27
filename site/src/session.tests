import test_tabs { BrowserTab, css, wait }
import ./helpers { corrected, only_text, open_invoice, pick_line }
import ./voice { Voice }

with test_tabs, Voice = SilentVoice {}

// The browser's own voice would move these tests to Chromium, which is far slower.
type SilentVoice {}

SilentVoice is Voice {
  fn speak(self, _text: Str) -> Bool { true }
}

table Control | label: Str          | keys: Str {
  repair      | ""                  | "alt+1"
  keep        | "Keep as it is"     | "alt+k"
  ask         | "Ask a colleague"   | "alt+a"
  undo        | "Undo"              | "alt+u"
  next        | "Next"              | "alt+n"
  previous    | "Previous"          | "alt+p"
  repeat      | "Repeat"            | "alt+r"
  spell       | "Spell"             | "alt+s"
  retype      | "Type a correction" | "alt+t"
  line        | "Edit a line"       | "alt+l"
  split       | "Split a line"      | "alt+b"
  count       | "Count a line"      | "alt+c"
  copy_text   | "Copy text"         | ""
  download    | "Download text"     | ""
  help        | "Help and keys"     | ""
  new_invoice | "New invoice"       | ""
  read_aloud  | "Read aloud"        | ""
}

fn use(tab: BrowserTab, control: Control, by_key: Bool) {
  target = if control is :repair { css(".offer") } else { "{control.label}" }
  if control.keys.is_empty() or (not by_key and tab.count(target) == 1) {
    tab.click(target)
  } else {
    tab.press(control.keys)
  }
}

// Does all that can be done in a dialog, short of agreeing to it.
fn fiddle_and_leave(tab: BrowserTab) {
  if tab.count(css("dialog[open]")) == 0 { return }
  if tab.count("It should read") == 1 {
    tab.type("It should read", "77")
    wait(1s)
    tab.focus("Cancel")
  }

  if tab.count("Count it as") == 1 {
    tab.type("Count it as", "Left out")
    tab.focus("Cancel")
  }

  if tab.count("Split it here") == 1 { tab.focus("Cancel") }
  for keys in ["alt+1", "alt+k", "alt+a", "alt+u", "escape"] { tab.press(keys) }
}

fn saved_review(tab: BrowserTab) -> Review? {
  (try json.try_decode<Saved>(try tab.stored(:local, "review"))).review
}

const scan = "1O\n2O\n3O"

// Takes one step, and adds to `given` or takes from it just as she would expect.
fn take_step(tab: BrowserTab, control: Control, by_key: Bool, edit given: List<Verdict>) {
  word = only_text(tab, "mark")
  use(tab, control, by_key)
  fiddle_and_leave(tab)

  if control is :undo { _ = given.pop() }
  if word.first_chars(1).to_int() is some(line) {
    change = Change { line, at: 3 * (line - 1), from: word, to: "{line}0" }
    if control is :repair { given.push(:fix([change])) }
    if control is :keep { given.push(:keep("mixed {line}:{word}")) }
    if control is :ask { given.push(:ask("mixed {line}:{word}")) }
  }

  expect saved_review(tab)?.scanned == scan and saved_review(tab)?.verdicts == given
}

test "each button and key gives just the verdict that it names, and the rest give none" {
  (control, by_key) = (Control.all[each(0..Control.all.size)], each(false, true))
  tab = open_invoice(scan)
  var given = List<Verdict>()
  take_step(tab, :repair, false, edit given)
  take_step(tab, control, by_key, edit given)
  expect given.size == match control {
    :repair | :keep | :ask => 2
    :undo => 0
    else => 1
  }
}

type Steps = List<(Control, Bool)> where it.size <= 6

test "in any order of steps, the review is just the verdicts that she gave" (steps: Steps) {
  set_time_limit(120s)
  tab = open_invoice(scan)
  var given = List<Verdict>()
  for (control, by_key) in steps { take_step(tab, control, by_key, edit given) }

  tab.reload()
  var expected: Text = scan
  for change in given.flat_map(verdict => verdict.changes()) {
    expected = expected.replace(change.from, change.to)
  }

  expect corrected(tab) == expected and saved_review(tab)?.verdicts == given
}

fn agree(tab: BrowserTab) {
  if tab.count("It should read") == 1 {
    tab.type("It should read", "77")
    tab.click("Make this change")
  }

  if tab.count("Count it as") == 1 {
    tab.type("Count it as", "Left out")
    tab.click("Count it this way")
  }

  if tab.is_visible("Forget it") { tab.click("Forget it") }
}

// What she agrees to is about the review that was in front of her when she was asked.
test "no control writes over a review that she hasn't been shown" {
  set_time_limit(120s)
  (control, is_missed) = (Control.all[each(0..Control.all.size)], each(true, false))
  other = json.encode(Saved { review: Review("4O\n5O") })
  tab = open_invoice(scan)
  use(tab, :keep, false)

  if is_missed {
    tab.store(:local, "review", other, is_heard: false)
    use(tab, control, false)
  } else {
    use(tab, control, false)
    tab.store(:local, "review", other)
    wait(1s)
  }

  agree(tab)
  expect tab.stored(:local, "review") == other
}

test "a double click on any button does to the review what one click does" {
  set_time_limit(120s)
  control = Control.all[each(0..Control.all.size)]
  if control.keys.is_empty() { return }

  tab = open_invoice("1O\n2O\n3O\n4O")
  for _ in 0..2 { use(tab, :repair, false) }
  tab.double_click(if control is :repair { css(".offer") } else { "{control.label}" })
  expect saved_review(tab)?.verdicts.size == match control {
    :repair | :keep | :ask => 3
    :undo => 1
    else => 2
  }
}

test "with “Read aloud” on, the form reads out a line's figures and what her choice would do" {
  tab = open_invoice("Ink 4.00 1.00\nTotal 4.00")
  tab.click("Read aloud")
  tab.press("alt+c")
  pick_line(tab, "Line", 1)
  tab.type("Its amount is", "The second figure from the end: 4.00")
  expect Voice.speak.calls.last_items(3).map(call => call.args.text) == [
    "Line 2, total: 4.00. Its figures, from the end: 4.00.",
    "Line 1, added: 1.00. Its figures, from the end: 1.00; 4.00.",
    "Line 1, added: 4.00. Makes the total on line 2 match to the cent.",
  ]
}

test "with “Read aloud” on, the form reads out a line's halves and what the split would do" {
  tab = open_invoice("Ink 4.00 Pens 1.00\nTotal 5.00")
  tab.click("Read aloud")
  tab.press("alt+b")
  pick_line(tab, "Line", 1)
  tab.type("The new line begins with", "Word 3: Pens")
  expect Voice.speak.calls.last_items(3).map(call => call.args.text) == [
    "Line 2: Total. Line 3: 5.00. No sum is fixed or broken.",
    "Line 1: Ink. Line 2: 4.00 Pens 1.00. No sum is fixed or broken.",
    "Line 1: Ink 4.00. Line 2: Pens 1.00. Makes the total on line 3 match to the cent.",
  ]
}
