// Scanned Text by Ear finds the scanning errors in an invoice that a screen reader would hide.
import icons { Icon }
import widgets/dialog
import ./announcer { LiveRegion, News }
import ./copier { BrowserCopier, Copier }
import ./correction_dialog { CorrectionDialog }
import ./doubt_card { DoubtCard }
import ./help { HelpDialog }
import ./keys { ShortcutButton }
import ./results { FinishCard, KeptPanel, QuestionsPanel }
import ./session
import ./settings
import ./start_screen { StartScreen }
import ./text_panel { SumsPanel, TextPanel }
import ./voice { BrowserVoice, Voice }

with Copier = BrowserCopier {}
with Voice = BrowserVoice {}

// Her work is never erased without asking.
claim before session.forget() { dialog.confirm returned true }

view Page() {
  var shows_help = false

  <div class="page" on.keydown={keys.press(event)}>
    <header class="masthead">
      <p class="name"><Icon name={icons.ear}/>"Scanned Text by Ear"</p>
      <VoiceSwitch/>
      <button class="ghost" on.click={@shows_help = true}>
        <Icon name={icons.keyboard}/>"Help and keys"
      </button>
    </header>
    if session.review is none { <StartScreen/> } else { <ReviewScreen/> }
    if @shows_help { <HelpDialog on.close={@shows_help = false}/> }
    <LiveRegion/>
    <dialog.ConfirmDialog/>
  </div>
}

view VoiceSwitch() {
  fn switch(is_on: Bool) {
    greeting = if session.review is none {
      "Paste an invoice, or try a sample."
    } else {
      session.whole_brief()
    }

    announcer.switch_voice(is_on, greeting)
  }

  <label>
    <input
      type="checkbox"
      role="switch"
      checked={settings.reads_aloud}
      on.change={switch(checked)}
    />
    "Read aloud"
  </label>
}

view ReviewScreen() {
  <main class="review">
    <div class="toolbar">
      <h1>"Checking an invoice"</h1>
      <button class="ghost" on.click={session.start_over()}>
        <Icon name={icons.file_plus}/>"New invoice"
      </button>
      <ShortcutButton class="ghost" shortcut={:undo}>
        <Icon name={icons.undo_2}/>"Undo"
      </ShortcutButton>
    </div>
    <div class="column">
      <News/>
      if (session.current, session.brief) is (some(doubt), some(brief)) {
        <DoubtCard doubt={doubt} brief={brief}/>
      } else {
        <FinishCard/>
      }
      <QuestionsPanel/>
      <KeptPanel/>
    </div>
    <div class="column"><TextPanel/><SumsPanel/></div>
    if session.typing is some(form) {
      <CorrectionDialog title={form.title} targets={form.targets} first={form.first}/>
    }
  </main>
}
