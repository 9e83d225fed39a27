// What she hears of a split: its halves, her choice for the line, and the sums.
import ./invoice { Invoice }
import ./listing { count_sentence }
import ./offers { effect_sentences }
import ./phrases { as_sentence, single_spaced }
import ./repairs { split_effects }
import ./review { Change }
import ./split_gaps { break_before }
import ./split_moves { followed_choice }

fn choice_sentence(gap: Change, invoice: Invoice) -> Text? {
  (line, _) = followed_choice(try invoice.choices.get(gap.line), invoice.text, gap)
    else return "Your choice for line {gap.line} lapses, since the figure is gone."
  half = if line == gap.line { "first" } else { "second" }
  "Your choice goes with the {half} half. {count_sentence(line, invoice.after_split(gap).rows)}"
}

// The lines are numbered as they'd be after it.
pub fn split_sentences(gap: Change, invoice: Invoice) -> List<Text> {
  line = invoice.lines[gap.line - 1]
  cut = gap.at - line.at
  var sentences: List<Text> = [
    as_sentence("Line {gap.line}: {single_spaced(line.text[..cut])}"),
    as_sentence("Line {gap.line + 1}: {single_spaced(line.text[cut + gap.from.size..])}"),
  ]

  if choice_sentence(gap, invoice) is some(sentence) { sentences.push(sentence) }
  sentences + effect_sentences(split_effects(gap, invoice))
}

// What she hears before she confirms, which may be why she can't.
pub fn split_preview(word: Int, line: Int, invoice: Invoice) -> Text {
  gap = break_before(word, line, invoice) catch refusal { return refusal.explained() }
  split_sentences(gap, invoice).join(" ")
}
