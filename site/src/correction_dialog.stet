// The form in which she types a correction of her own.
import ./announcer
import ./corrections { Target, typed_offer }
import ./forms { FormDialog }
import ./phrases { single_spaced }
import ./session
import ./spelling { spell }

// What a change would do is said once she pauses, and not over every key that she types.
const pause_in_typing = 700ms

pub view CorrectionDialog(title: Str, targets: [Target], first: Int) {
  // Opening the form, choosing, typing and hearing the preview change nothing.
  claim never uses session.write except [submit]

  var selected = first
  var typed = targets[first].text()

  // It isn't the forms' shared status, since a preview may still be waiting when this form closes.
  var status = ""

  fn select(at: Int) {
    preview.stop()
    @selected = at
    @typed = targets[at].text()
    @status = ""
  }

  fn tell(text: Str) {
    @status = text
    announcer.read_aloud(text)
  }

  action preview() {
    restart if running

    @status = ""
    await sleep(pause_in_typing)
    offer = typed_offer(targets[@selected], @typed, session.invoice) catch _ { return }
    tell(offer.details())
  }

  fn submit() {
    preview.stop()
    offer = typed_offer(targets[@selected], @typed, session.invoice) catch refusal {
      tell(refusal.explained())
      return
    }

    session.fix_as_typed(offer)
  }

  <FormDialog name="correction" title={title} accept="Make this change" on.submit={submit()}>
    if targets.size > 1 {
      <label>
        "What to change"
        <select autofocus value={@selected} on.change={select(value)}>
          for at, target in targets key at { <option value="{at}">{target.label}</option> }
        </select>
      </label>
    }
    <label>
      "It should read"
      <input
        autofocus={targets.size == 1}
        value={edit @typed}
        autocomplete="off"
        autocapitalize="off"
        spellcheck="false"
        aria-describedby="typed-spelling"
        on.input={preview()}
      />
    </label>
    <p id="typed-spelling">"Spelled: {spell(single_spaced(@typed))}."</p>
    <p id="typed-status" role="status">{@status}</p>
  </FormDialog>
}
