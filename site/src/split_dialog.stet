// The form in which she splits a line that the scanner ran together.
import widgets/dialog
import ./announcer
import ./corrections { line_targets }
import ./session
import ./split_gaps { break_before, first_movable, spaced_words }
import ./split_wording { split_preview }

pub view SplitDialog(first: Int, opening: Str) {
  // Opening the form, picking and hearing the preview change nothing.
  claim never uses session.write except [submit]

  var line = first
  var word = first_movable
  var status: Text = opening
  var tellings = 0

  fn tell(text: Str) {
    @status = text
    @tellings += 1
    announcer.read_aloud(text)
  }

  fn pick(number: Int, place: Int) {
    @line = number
    @word = place
    tell(split_preview(place, number, session.invoice))
  }

  fn submit() {
    gap = break_before(@word, @line, session.invoice) catch refusal {
      return tell(refusal.explained())
    }

    session.split_at(gap)
  }

  <dialog.Dialog aria-labelledby="split-title" on.close={session.stop_splitting()}>
    words = spaced_words(session.invoice.lines[@line - 1])
    <form on.submit={submit()}>
      <h2 id="split-title">"Split a line"</h2>
      <label>
        "Line"
        <select
          autofocus
          value={@line}
          aria-describedby="split-status"
          on.change={pick(value, first_movable)}
        >
          for at, target in line_targets(session.invoice) key at {
            <option value="{at + 1}">{target.label}</option>
          }
        </select>
      </label>
      <label>
        "The new line begins with"
        <select value={@word} disabled={words.size < first_movable} on.change={pick(@line, value)}>
          if words.size < first_movable {
            <option value="{first_movable}">"No word to pick"</option>
          }
          for number in first_movable..=words.size {
            <option value="{number}">"Word {number}: {words[number - 1]}"</option>
          }
        </select>
      </label>
      // The key has a refusal read again each time that she tries.
      <p id="split-status" role="status"><span key={@tellings}>{@status}</span></p>
      <footer>
        <button class="primary" aria-describedby="split-status">"Split it here"</button>
        <button type="button" on.click={session.stop_splitting()}>"Cancel"</button>
      </footer>
    </form>
  </dialog.Dialog>
}
