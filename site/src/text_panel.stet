// The text as it now stands, line by line, the sums that were found in it, and how its lines count.
import icons { Icon }
import ./exports { ExportButtons }
import ./keys { ShortcutButton }
import ./listing { count_sentences }
import ./session
import ./summary {
  lines_of, missed_total_sentence, no_items_sentences, sum_sentence, sums_sentence,
  unchecked_sentence,
}
import ./words { Line, Word }

pub view TextPanel() {
  live doubted = session.current?.words() else []
  live tagged = [
    ("changed", session.changed_lines),
    ("in doubt", lines_of(session.open)),
    ("question", lines_of(session.asked)),
    ("kept", lines_of(session.kept)),
  ]

  <section class="panel" aria-labelledby="text-title">
    <h2 id="text-title" tabindex="-1">"Corrected text"</h2>
    <div class="row">
      <ExportButtons what="text" content={session.invoice.text} file_name="corrected.txt"/>
      <ShortcutButton shortcut={:line}>"Edit a line"</ShortcutButton>
      <ShortcutButton shortcut={:split}>"Split a line"</ShortcutButton>
    </div>
    <ol class="lines">
      for line in session.invoice.lines {
        <TextLine
          line={line}
          marked={@doubted.filter(word => word.line == line.number).sorted_by(word => word.at)}
          tags={@tagged.filter(tag => tag.1.has(line.number)).map(tag => "{tag.0}")}
        />
      }
    </ol>
  </section>
}

view TextLine(line: Line, marked: List<Word>, tags: List<Text>) {
  <li>
    <span class="line-number">"{line.number} "</span>
    <span class="line-text">
      for at, word in marked key at {
        start = if at == 0 { line.at } else { marked[at - 1].at + marked[at - 1].text.size }
        {line.text[start - line.at..word.at - line.at]}
        <mark>{word.text}</mark>
      }
      {if marked.last() is some(last) { line.text_after(last) } else { line.text[..] }}
    </span>
    if not tags.is_empty() { <span class="tags">" ({tags.join(", ")})"</span> }
  </li>
}

pub view SumsPanel() {
  <section class="panel" aria-labelledby="sums-title">
    <h2 id="sums-title">"Sums"</h2>
    <p id="sums-summary">{sums_sentence(session.sums)}</p>
    if unchecked_sentence(session.sums) is some(unchecked) { <p>{unchecked}</p> }
    for sentence in no_items_sentences(session.sums, session.invoice.rows) { <p>{sentence}</p> }
    if missed_total_sentence(session.sums, session.invoice.rows) is some(missed) { <p>{missed}</p> }
    for sentence in session.warnings { <p>{sentence}</p> }
    if not session.sums.is_empty() {
      if not session.left_out.is_empty() {
        <ul class="left-out" aria-label="Lines left out">
          for line in session.left_out { <li>"Line {line.number}: {line.text}"</li> }
        </ul>
      }
      <ul class="sums">
        for at, sum in session.sums key at {
          <li class.matching={sum.outcome() is :matches}>
            match sum.outcome() {
              :matches => <Icon name={icons.check}/>
              :off(_, _) => <Icon name={icons.x}/>
              :unreadable => <Icon name={icons.ellipsis}/>
            }
            <span>{sum_sentence(sum)}</span>
          </li>
        }
      </ul>
    }
  </section>
}

pub view CountsPanel() {
  live sentences = count_sentences(session.invoice)

  <section class="panel" aria-labelledby="counts-title">
    <h2 id="counts-title">"How each line counts"</h2>
    <div class="row"><ShortcutButton shortcut={:count}>"Count a line"</ShortcutButton></div>
    if @sentences.is_empty() {
      <p class="muted">"No line counts, and none has money on it."</p>
    } else {
      <ul class="counts" aria-labelledby="counts-title">
        for at, sentence in @sentences key at { <li>{sentence}</li> }
      </ul>
    }
  </section>
}
