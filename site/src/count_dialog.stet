// The form in which she says how a line counts, or a run of them.
import widgets/dialog
import ./announcer
import ./choices { Kind, Place, Setting }
import ./corrections { line_targets }
import ./phrases { capitalized }
import ./requests {
  Request, Wish, figure_labels, figures_sentence, outcome_sentences, settings_for,
}
import ./session

const page_reading = "page"

pub view CountDialog(line: Int, opening: Str) {
  // Opening the form, choosing and hearing the preview change nothing.
  claim never uses session.write except [submit]

  var first = line
  var last = line
  var kind = ""
  var place = 0
  var status: Text = opening
  var tellings = 0

  fn wish() -> Wish {
    if @kind == page_reading {
      :page_reading
    } else {
      :set(Kind.from_name(@kind), Place.of(@place))
    }
  }

  fn settings() -> List<Setting> {
    settings_for(Request { first: @first, last: @last, wish: wish() }, session.invoice)
  }

  fn tell(text: Str) {
    @status = text
    @tellings += 1
    announcer.read_aloud(text)
  }

  // With nothing picked, she hears how the line counts now.
  fn preview() {
    if wish() == :set(none, none) { return tell(figures_sentence(@first, session.invoice)) }
    sentences = outcome_sentences(settings(), session.invoice) catch refusal {
      return tell(refusal.explained())
    }

    tell(sentences.join(" "))
  }

  fn start_at(number: Int) {
    if @last == @first or @last < number { @last = number }
    @first = number
  }

  fn submit() {
    chosen = settings() catch refusal { return tell(refusal.explained()) }
    session.count_as_chosen(chosen)
  }

  <dialog.Dialog aria-labelledby="count-title" on.close={session.stop_counting()}>
    lines = line_targets(session.invoice).map(target => target.label)
    <form on.change={preview()} on.submit={submit()}>
      <h2 id="count-title">"Count a line"</h2>
      <label>
        "Line"
        <select
          autofocus
          value={@first}
          aria-describedby="count-status"
          on.change={start_at(value)}
        >
          for at, label in lines key at { <option value="{at + 1}">{label}</option> }
        </select>
      </label>
      <label>
        "Through line"
        <select value={edit @last}>
          <option value="{@first}">"Just this line"</option>
          for at in @first..lines.size { <option value="{at + 1}">{lines[at]}</option> }
        </select>
      </label>
      <label>
        "Count it as"
        <select value={edit @kind}>
          <option value="">"Keep its kind"</option>
          for it in Kind.all { <option value={it.name}>{capitalized(it.label)}</option> }
          <option value={page_reading}>"Return to the page's reading"</option>
        </select>
      </label>
      <label>
        "Its amount is"
        <select value={edit @place} disabled={@kind == page_reading or @kind == Kind.left_out.name}>
          <option value="0">"Keep its amount"</option>
          for at, label in figure_labels(@first, @last, @place, session.invoice) key at {
            <option value="{at + 1}">{label}</option>
          }
        </select>
      </label>
      // The key has a refusal read again each time that she tries.
      <p id="count-status" role="status"><span key={@tellings}>{@status}</span></p>
      <footer>
        <button class="primary" aria-describedby="count-status">"Count it this way"</button>
        <button type="button" on.click={session.stop_counting()}>"Cancel"</button>
      </footer>
    </form>
  </dialog.Dialog>
}
