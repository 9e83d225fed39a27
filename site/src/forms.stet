// Which form is open, and what the forms have in common: their frame, their list of lines and their
// status line.
import widgets/dialog
import ./announcer
import ./corrections { Target }
import ./phrases { line_label }
import ./words { Line }

// A correction starts at the target `first`, and the others at `line`.
pub type Form =
  | correction(title: Text, targets: List<Target>, first: Int)
  | count(line: Int)
  | split(line: Int)

pub var current: Form? = none

// What the StatusLine has, and how many times it has been told something.
var status = ""
var tellings = 0

pub fn open(form: Form) { @current = form }
pub fn close() { @current = none }

pub fn tell(text: Str) {
  @status = text
  @tellings += 1
  announcer.read_aloud(text)
}

// `name` begins the id of its title, and `accept` labels the button that submits it.
//
// Its handlers are passed straight on to the form. If it called them itself, the compiler couldn't
// tell one form's from another's, and so couldn't check that each saves only when it's submitted.
pub view FormDialog(
  name: Literal,
  title: Str,
  accept: Str,
  accept_described_by: HtmlName? = none,
  children: view(),
  ...form,
) {
  <dialog.Dialog aria-labelledby="{name}-title" on.close={close()}>
    <form ...>
      <h2 id="{name}-title">{title}</h2>
      children()
      <footer>
        <button class="primary" aria-describedby={accept_described_by}>{accept}</button>
        <button type="button" on.click={close()}>"Cancel"</button>
      </footer>
    </form>
  </dialog.Dialog>
}

// A select's options for the lines below `after`, each with its number for a value.
pub view LineOptions(lines: [Line], after: Int = 0) {
  for line in lines[after..] { <option value="{line.number}">{line_label(line)}</option> }
}

// The key has a refusal read again each time that she tries.
pub view StatusLine(id: HtmlName) {
  <p id={id} role="status"><span key={@tellings}>{@status}</span></p>
}
