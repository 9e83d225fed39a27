// Scanned Text by Ear finds the scanning errors in an invoice that a screen reader would hide.
import icons { Icon }
import widgets/dialog
import ./announcer { LiveRegion, News }
import ./copier { BrowserCopier, Copier }
import ./correction_dialog { CorrectionDialog }
import ./count_dialog { CountDialog }
import ./doubt_card { DoubtCard }
import ./forms
import ./help { HelpDialog }
import ./keys { ShortcutButton }
import ./preferences
import ./results { FinishCard, KeptPanel, QuestionsPanel }
import ./session
import ./split_dialog { SplitDialog }
import ./start_screen { StartScreen }
import ./text_panel { CountsPanel, SumsPanel, TextPanel }
import ./voice { BrowserVoice, Voice }

with Copier = BrowserCopier {}
with Voice = BrowserVoice {}

// Her work is never erased without asking.
claim before session.forget(_) { dialog.confirm returned true }

// The invoice isn't uploaded.
claim never uses network

// Nothing else writes to the saved review, and only these lead to a verdict or take one back.
claim never uses Storage.set except [
  session.write,
  preferences.set_reads_aloud,
  preferences.set_single_keys,
]

claim never uses session.write except [session.save, session.forget]
claim never uses session.save except [session.start, session.decide, session.undo]

claim never uses session.decide except [
  session.take_repair,
  session.fix_as_typed,
  session.count_as_chosen,
  session.split_at,
  session.keep,
  session.ask,
]

claim never uses session.keep except [keys.run]
claim never uses session.ask except [keys.run]
claim never uses session.undo except [keys.run]
claim never uses keys.run except [keys.press, keys.ShortcutButton]
claim never uses session.take_repair except [keys.press, doubt_card.OfferRow]
claim never uses session.fix_as_typed except [CorrectionDialog]
claim never uses session.count_as_chosen except [CountDialog, session.take_repair]
claim never uses session.split_at except [SplitDialog]

view Page() {
  var shows_help = false

  <div class="page" on.keydown={keys.press(event)}>
    <header class="masthead">
      <p class="name"><Icon name={icons.ear}/>"Scanned Text by Ear"</p>
      <VoiceSwitch/>
      <button class="ghost" on.click={@shows_help = true}>
        <Icon name={icons.keyboard}/>"Help and keys"
      </button>
    </header>
    if session.review is none { <StartScreen/> } else { <ReviewScreen/> }
    if @shows_help { <HelpDialog on.close={@shows_help = false}/> }
    <LiveRegion/>
    <dialog.ConfirmDialog/>
  </div>
}

view VoiceSwitch() {
  fn switch(is_on: Bool) {
    greeting = if session.review is none {
      "Paste an invoice, or try a sample."
    } else {
      session.whole_brief()
    }

    announcer.switch_voice(is_on, greeting)
  }

  <label>
    <input
      type="checkbox"
      role="switch"
      checked={preferences.reads_aloud}
      on.change={switch(checked)}
    />
    "Read aloud"
  </label>
}

view ReviewScreen() {
  <main class="review">
    <div class="toolbar">
      <h1>"Checking an invoice"</h1>
      <button class="ghost" on.click={session.start_over()}>
        <Icon name={icons.file_plus}/>"New invoice"
      </button>
      <ShortcutButton class="ghost" shortcut={:undo}>
        <Icon name={icons.undo_2}/>"Undo"
      </ShortcutButton>
    </div>
    <div class="column">
      <News/>
      if (session.current, session.brief) is (some(doubt), some(brief)) {
        <DoubtCard doubt={doubt} brief={brief}/>
      } else {
        <FinishCard/>
      }
      <QuestionsPanel/>
      <KeptPanel/>
    </div>
    <div class="column"><TextPanel/><SumsPanel/><CountsPanel/></div>
    match forms.current {
      some(:correction(title, targets, first)) => <CorrectionDialog
        title={title}
        targets={targets}
        first={first}
      />
      some(:count(line)) => <CountDialog line={line}/>
      some(:split(line)) => <SplitDialog first={line}/>
      none => {}
    }
  </main>
}
