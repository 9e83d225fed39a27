// Decides what she hears. The news of what just happened takes the focus, which keeps her place
// just above the doubt, and the rest follows through a live region.
import widgets/toasts
import ./preferences
import ./voice { Voice }

// A live region that changes just as the focus moves is often cut off.
const pause_after_focus = 200ms

// This is long enough for a browser to load its voices.
const pause_for_voices = 500ms

var news = ""
var news_count = 0
var announcement = ""

action announce(text: Text) {
  restart if running

  // Emptying it first lets the same words be announced twice.
  @announcement = ""
  await sleep(pause_after_focus)
  @announcement = text
}

pub action read_aloud(text: Text) {
  restart if running

  if not preferences.reads_aloud or Voice.speak(text) { return }
  await sleep(pause_for_voices)
  if not Voice.speak(text) {
    preferences.set_reads_aloud(false)
    toasts.show("This device has no English voice of its own to read aloud with.", kind: :error)
  }
}

pub fn switch_voice(is_on: Bool, greeting: Str) {
  preferences.set_reads_aloud(is_on)
  read_aloud(greeting)
  if not is_on { _ = Voice.speak("") }
}

pub fn say(text: Str) {
  announce(text)
  read_aloud(text)
}

pub fn report(what_happened: Str, and_then: Str) {
  @news = what_happened
  @news_count += 1
  Window.focus("news")
  announce(and_then)
  read_aloud("{what_happened} {and_then}")
}

pub fn hush() {
  @news = ""
  say("")
}

// For something that leaves her where she is.
pub fn notify(text: Str, kind: toasts.Kind = :success) {
  toasts.show(text, kind: kind)
  read_aloud(text)
}

// The key makes a new element each time, since one that already has the focus isn't read again.
pub view News() {
  if not @news.is_empty() {
    <p id="news" class="news" tabindex="-1" key={@news_count}>{@news}</p>
  }
}

pub view LiveRegion() {
  <p id="announcement" class="sr-only" role="status">{@announcement}</p>
  <toasts.ToastList/>
}
