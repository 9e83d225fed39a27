// Decides what a screen reader hears. The news of what just happened takes the focus, which keeps
// her place just above the doubt, and the rest follows through a live region.
import widgets/toasts

// A live region that changes just as the focus moves is often cut off.
const pause_after_focus = 200ms

var news = ""
var news_count = 0
var announcement = ""

pub action say(text: Text) {
  restart if running

  // Emptying it first lets the same words be announced twice.
  @announcement = ""
  await sleep(pause_after_focus)
  @announcement = text
}

pub fn report(what_happened: Str, and_then: Str) {
  @news = what_happened
  @news_count += 1
  Window.focus("news")
  say(and_then)
}

pub fn hush() {
  @news = ""
  say("")
}

// For something that leaves her where she is.
pub fn notify(text: Str, kind: toasts.Kind = :success) { toasts.show(text, kind: kind) }

// The key makes a new element each time, since one that already has the focus isn't read again.
pub view News() {
  if not @news.is_empty() {
    <p id="news" class="news" tabindex="-1" key={@news_count}>{@news}</p>
  }
}

pub view LiveRegion() {
  <p id="announcement" class="sr-only" role="status">{@announcement}</p>
  <toasts.ToastList/>
}
