// The first screen, where she pastes an invoice in.
import icons { Icon }
import uploads
import ./announcer
import ./capacity { max_characters, max_lines }
import ./samples
import ./session
import ./spelling { spell }
import ./tiles { Tiles }

fn problem_with(text: Str) -> Text? {
  if text.is_blank() {
    return "There's no text yet. Paste an invoice, or try a sample."
  }

  if text.lines().size <= max_lines and text.char_count() <= max_characters { return none }
  "That's more than {max_lines.with_commas()} lines or {max_characters.with_commas()} characters. "
    + "Paste one invoice at a time."
}

pub view StartScreen() {
  var draft = ""
  var problem = ""

  fn refuse(reason: Str) {
    @problem = reason
    announcer.read_aloud(reason)
  }

  fn begin(text: Str) {
    refuse(problem_with(text) else return session.start(text))
    Window.focus("scanned")
  }

  action open_file(file: File) {
    restart if running

    match await Files.read_text(file) {
      some(text) if not text.has(0) and not text.starts_with("%PDF") => begin(text)
      else =>
        refuse("That file isn't plain UTF-8 text. Open it, copy its text, and paste that here.")
    }
  }

  <main class="start">
    <section class="pitch">
      <h1>"Hear what the scanner got wrong"</h1>
      <p class="lede">
        "Read aloud, a letter O sounds just like a zero. Paste a scanned invoice, and this page spells "
        "out each doubt and uses the invoice's own totals to suggest the right characters."
      </p>
      <Tiles text="1O5.00" suspects={[1]}/>
      <p class="sr-only">"For example, what sounds like 105.00 may be {spell("1O5.00")}."</p>
      <ul class="promises">
        <li>
          <strong>"You decide. "</strong>"Fix it, keep it, or save it for a sighted colleague."
        </li>
        <li><strong>"To the cent. "</strong>"If several repairs would work, you hear them all."</li>
        <li>
          <strong>"It stays here. "</strong>
          "The invoice is kept in this browser, and isn't uploaded."
        </li>
      </ul>
    </section>
    <form class="panel" on.submit={begin(@draft)}>
      <label>
        "Scanned text"
        <textarea
          id="scanned"
          value={edit @draft}
          spellcheck="false"
          placeholder="Paste an invoice here"
          aria-describedby="start-problem"
          on.input={@problem = ""}
        ></textarea>
      </label>
      <p id="start-problem" class="problem" role="alert">{@problem}</p>
      <div class="row">
        <button class="primary"><Icon name={icons.ear}/>"Find the doubts"</button>
        <uploads.FileButton
          accept=".txt,text/plain"
          multiple={false}
          on.files={for file in value { open_file(file) }}
        >
          <Icon name={icons.file_text}/>"Open a text file"
        </uploads.FileButton>
      </div>
      <div class="samples" role="group" aria-labelledby="samples-label">
        <span id="samples-label" class="muted">"Or try a sample:"</span>
        <button type="button" on.click={begin(samples.stationery)}>"Office supplies"</button>
        <button type="button" on.click={begin(samples.plumber)}>"A plumber's fax"</button>
      </div>
    </form>
  </main>
}
