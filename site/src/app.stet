// Scanned Text by Ear finds the scanning errors in an invoice that a screen reader would hide.
import icons { Icon }
import ./announcer { LiveRegion, News }
import ./doubt_card { DoubtCard }
import ./results { FinishCard, KeptPanel, QuestionsPanel }
import ./session
import ./start_screen { StartScreen }
import ./text_panel { SumsPanel, TextPanel }

view Page() {
  <div class="page">
    <header class="masthead">
      <p class="name"><Icon name={icons.ear}/>"Scanned Text by Ear"</p>
    </header>
    if session.review is none { <StartScreen/> } else { <ReviewScreen/> }
    <LiveRegion/>
  </div>
}

view ReviewScreen() {
  <main class="review">
    <h1 class="sr-only">"Checking an invoice"</h1>
    <div class="column">
      <News/>
      if (session.current, session.brief) is (some(doubt), some(brief)) {
        <DoubtCard doubt={doubt} brief={brief}/>
      } else {
        <FinishCard/>
      }
      <QuestionsPanel/>
      <KeptPanel/>
    </div>
    <div class="column"><TextPanel/><SumsPanel/></div>
  </main>
}
