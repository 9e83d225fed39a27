// The form in which she splits a line that the scanner ran together.
import ./forms { FormDialog, LineOptions, StatusLine }
import ./session
import ./split_gaps { break_before, first_movable, spaced_words }
import ./split_wording { split_preview }

pub view SplitDialog(first: Int) {
  // Opening the form, picking and hearing the preview change nothing.
  claim never uses session.write except [submit]

  var line = first
  var word = first_movable

  fn pick(number: Int, place: Int) {
    @line = number
    @word = place
    forms.tell(split_preview(place, number, session.invoice))
  }

  fn submit() {
    gap = break_before(@word, @line, session.invoice) catch refusal {
      return forms.tell(refusal.explained())
    }

    session.split_at(gap)
  }

  <FormDialog
    name="split"
    title="Split a line"
    accept="Split it here"
    accept_described_by="split-status"
    on.submit={submit()}
  >
    words = spaced_words(session.invoice.lines[@line - 1])
    <label>
      "Line"
      <select
        autofocus
        value={@line}
        aria-describedby="split-status"
        on.change={pick(value, first_movable)}
      >
        <LineOptions lines={session.invoice.lines}/>
      </select>
    </label>
    <label>
      "The new line begins with"
      <select value={@word} disabled={words.size < first_movable} on.change={pick(@line, value)}>
        if words.size < first_movable {
          <option value="{first_movable}">"No word to pick"</option>
        }
        for number in first_movable..=words.size {
          <option value="{number}">"Word {number}: {words[number - 1]}"</option>
        }
      </select>
    </label>
    <StatusLine id="split-status"/>
  </FormDialog>
}
