// The keyboard shortcuts. Each does what a button does, so none of them has to be learned.
import widgets/shortcuts { Command, KeyCaps, Keys }
import ./preferences
import ./session

pub table Shortcut | letter: Str | label: Str {
  keep             | "k"         | "Keep as it is"
  ask              | "a"         | "Ask a colleague"
  retype           | "t"         | "Type a correction"
  repeat           | "r"         | "Repeat the announcement"
  spell            | "s"         | "Spell it out"
  next             | "n"         | "Next doubt"
  previous         | "p"         | "Previous doubt"
  undo             | "u"         | "Undo"
  line             | "l"         | "Edit a line"
  split            | "b"         | "Split a line"
  count            | "c"         | "Count a line"
}

pub type Order = repair(number: Int) | shortcut(Shortcut)

pub const numbered_repairs = 9

var listener = shortcuts.Listener()

pub fn keys_for(key: Str) -> Keys {
  Keys.of(if preferences.has_single_keys { key } else { "alt+{key}" })
    else panic("it's a single key")
}

// The same, as the attribute aria-keyshortcuts wants it.
pub fn aria_keys(key: Str) -> Text { keys_for(key).upper_ascii().replace("ALT", "Alt") }

pub fn commands(repairs: Int) -> List<Command<Order>> {
  numbered = List.filled_by(repairs, at => {
    Command { id: Order.repair(at + 1), label: "Take repair {at + 1}", keys: keys_for("{at + 1}") }
  })

  numbered + Shortcut.all.map(it => {
    Command { id: Order.shortcut(it), label: it.label, keys: keys_for(it.letter) }
  })
}

fn run(shortcut: Shortcut) {
  match shortcut {
    :keep => session.keep()
    :ask => session.ask()
    :retype => session.type_correction()
    :repeat => session.repeat()
    :spell => session.spell_out()
    :next => session.step(1)
    :previous => session.step(-1)
    :undo => session.undo()
    :line => session.edit_line()
    :split => session.split_line()
    :count => session.count_line()
  }
}

pub fn press(key: KeyEvent) {
  if session.review is none { return }
  order = @listener.press(key, commands(numbered_repairs)) else return

  // A key that's held down would run through doubts that she hasn't heard.
  if key.repeat { return }

  match order {
    :repair(number) => session.take_repair(number)
    :shortcut(shortcut) => run(shortcut)
  }
}

// A screen reader gets this from the button's aria-keyshortcuts instead.
pub view KeyHint(letter: Str) {
  <span class="key-hint" aria-hidden="true"><KeyCaps keys={keys_for(letter)}/></span>
}

// A button that does what a shortcut does, and says which.
pub view ShortcutButton(shortcut: Shortcut, children: view(), ...button) {
  <button
    aria-keyshortcuts={aria_keys(shortcut.letter)}
    on.click={if is_deliberate(event) or shortcut is not :keep | :ask | :undo { run(shortcut) }}
    ...
  >
    children()
    <KeyHint letter={shortcut.letter}/>
  </button>
}

// The second click of a double click would land on a doubt or a verdict that she hasn't heard of.
pub fn is_deliberate(click: PointerEvent) -> Bool { click.click_count <= 1 }
