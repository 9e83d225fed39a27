// Explains the page and its keys.
import widgets/dialog
import widgets/shortcuts
import ./keys
import ./preferences

pub view HelpDialog(on.close) {
  <dialog.Dialog aria-labelledby="help-title" on.close={on.close()}>
    <div class="stack">
      <div class="row">
        <h2 id="help-title" tabindex="-1" autofocus>"Help and keys"</h2>
        <button class="end" on.click={on.close()}>"Close"</button>
      </div>
      <p>
        "Each doubt is announced with its line, its spelling and its repairs. Tab moves on to the "
        "buttons. Letters are spelled as words, such as “capital Oscar”, so “zero” is always the digit."
      </p>
      <p>"With no screen reader running, turn on “Read aloud” to hear the same announcements."</p>
      <h3>"If two lines are run together"</h3>
      <p>
        "With “Split a line” you pick a line, and the word that's to begin the new one. You hear both "
        "halves, and what the split would do to the sums, before you confirm it. Only the spaces "
        "before that word change. It counts as one fix, and Undo takes it back."
      </p>
      <h3>"If a line is counted wrongly"</h3>
      <p>
        "“How each line counts” lists what the page took each line for. With “Count a line” you can "
        "set a line or a run of lines to added, taken off, tax, subtotal, total, amount due or left "
        "out, and pick the figure that's its amount, counting from the line's end. You hear what that "
        "would do to the sums before you confirm it. It changes no character, and Undo takes it back."
      </p>
      <h3>"Shortcuts"</h3>
      <shortcuts.Sheet commands={keys.commands(1)}/>
      <p>"The other repairs are on 2 to {keys.numbered_repairs}, in the same way."</p>
      <label>
        <input
          type="checkbox"
          role="switch"
          checked={preferences.has_single_keys}
          aria-describedby="single-keys-hint"
          on.change={preferences.set_single_keys(checked)}
        />
        "Single keys, without Alt"
      </label>
      <p id="single-keys-hint" class="muted">
        "With NVDA or JAWS, single keys only reach the page in focus mode or forms mode."
      </p>
    </div>
  </dialog.Dialog>
}
