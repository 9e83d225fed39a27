// The form in which she says how a line counts, or a run of them.
import ./choices { Kind, Place, Setting }
import ./forms { FormDialog, LineOptions, StatusLine }
import ./phrases { capitalized }
import ./requests {
  Request, Wish, figure_labels, figures_sentence, outcome_sentences, settings_for,
}
import ./session

const page_reading = "page"

pub view CountDialog(line: Int) {
  // Opening the form, choosing and hearing the preview change nothing.
  claim never uses session.write except [submit]

  var first = line
  var last = line
  var kind = ""
  var place = 0

  fn wish() -> Wish {
    if @kind == page_reading {
      :page_reading
    } else {
      :set(Kind.from_name(@kind), Place.of(@place))
    }
  }

  fn settings() -> List<Setting> {
    settings_for(Request { first: @first, last: @last, wish: wish() }, session.invoice)
  }

  // With nothing picked, she hears how the line counts now.
  fn preview() {
    if wish() == :set(none, none) { return forms.tell(figures_sentence(@first, session.invoice)) }
    sentences = outcome_sentences(settings(), session.invoice) catch refusal {
      return forms.tell(refusal.explained())
    }

    forms.tell(sentences.join(" "))
  }

  fn start_at(number: Int) {
    if @last == @first or @last < number { @last = number }
    @first = number
  }

  fn submit() {
    chosen = settings() catch refusal { return forms.tell(refusal.explained()) }
    session.count_as_chosen(chosen)
  }

  <FormDialog
    name="count"
    title="Count a line"
    accept="Count it this way"
    accept_described_by="count-status"
    on.change={preview()}
    on.submit={submit()}
  >
    <label>
      "Line"
      <select autofocus value={@first} aria-describedby="count-status" on.change={start_at(value)}>
        <LineOptions lines={session.invoice.lines}/>
      </select>
    </label>
    <label>
      "Through line"
      <select value={edit @last}>
        <option value="{@first}">"Just this line"</option>
        <LineOptions lines={session.invoice.lines} after={@first}/>
      </select>
    </label>
    <label>
      "Count it as"
      <select value={edit @kind}>
        <option value="">"Keep its kind"</option>
        for it in Kind.all { <option value={it.name}>{capitalized(it.label)}</option> }
        <option value={page_reading}>"Return to the page's reading"</option>
      </select>
    </label>
    <label>
      "Its amount is"
      <select value={edit @place} disabled={@kind == page_reading or @kind == Kind.left_out.name}>
        <option value="0">"Keep its amount"</option>
        for at, label in figure_labels(@first, @last, @place, session.invoice) key at {
          <option value="{at + 1}">{label}</option>
        }
      </select>
    </label>
    <StatusLine id="count-status"/>
  </FormDialog>
}
