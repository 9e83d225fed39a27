// What her verdicts have come to: the closing summary, the questions and the doubts that she kept.
import ./briefs { title_of }
import ./exports { ExportButtons }
import ./questions { note_for, question_for }
import ./session

pub view FinishCard() {
  <section class="panel finish" aria-labelledby="finish-title">
    <h2 id="finish-title">
      if session.verdicts.is_empty() { "No doubts were found" } else { "Every doubt is dealt with" }
    </h2>
    <ul class="closing">
      for at, sentence in session.closing() key at { <li>{sentence}</li> }
    </ul>
    <p class="muted">
      "A misread character can't be found if it looks ordinary and no sum or second copy gives it away."
    </p>
    <div class="row">
      <button class="primary" on.click={Window.focus("text-title")}>
        "Go to the corrected text"
      </button>
    </div>
  </section>
}

pub view QuestionsPanel() {
  <section class="panel" aria-labelledby="questions-title">
    <h2 id="questions-title">"Questions for a colleague"</h2>
    if session.asked.is_empty() {
      <p class="muted">
        "None. A doubt that you save with “Ask a colleague” becomes a question here."
      </p>
    } else {
      <ol class="questions">
        for at, doubt in session.asked key doubt.id() {
          <li>
            <p>{question_for(doubt, session.invoice)}</p>
            <button class="link" on.click={session.reopen(doubt)}>
              "Answer question {at + 1}"
            </button>
          </li>
        }
      </ol>
      <div class="row">
        <ExportButtons
          what="questions"
          content={note_for(session.asked, session.invoice)}
          file_name="questions.txt"
        />
      </div>
    }
  </section>
}

pub view KeptPanel() {
  if not session.kept.is_empty() {
    <section class="panel" aria-labelledby="kept-title">
      <h2 id="kept-title">"Kept as scanned"</h2>
      <ul class="kept">
        for doubt in session.kept key doubt.id() {
          <li>
            <p>"{title_of(doubt)}: {doubt.word().text}"</p>
            <button class="link" on.click={session.reopen(doubt)}>
              "Reconsider {doubt.word().text}"
            </button>
          </li>
        }
      </ul>
    </section>
  }
}
