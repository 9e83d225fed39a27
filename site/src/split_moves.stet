// Follows what's on each line to where a split puts it. `gap` is always the split's one change.
import ./choices { Choice }
import ./figures { figures_of }
import ./review { Change, changed }
import ./sums { Sum }
import ./words { Word, read_line }

// For the split line itself, it's the number of its first half.
pub fn moved_line(line: Int, gap: Change) -> Int {
  if line > gap.line { line + 1 } else { line }
}

pub fn moved_word(word: Word, gap: Change) -> Word {
  if word.at < gap.at { return word }
  Word { ..word, line: word.line + 1, at: word.at + gap.to.size - gap.from.size }
}

// The sum under the name that it has among the `later` ones. One that ended on the split line goes
// with its figure, unless only the other half has a sum of its kind.
pub fn renamed_sum(sum: Sum, gap: Change, later: [Sum]) -> Sum {
  with_figure = sum.named_for(moved_word(sum.total.word, gap).line)
  if sum.total.word.line != gap.line { return with_figure }

  names = [with_figure, sum.named_for(gap.line), sum.named_for(gap.line + 1)]
  names.first_where(named => later.any(it => it.is_same_as(named))) else with_figure
}

// A choice on the split line, and the line that it ends up on. It goes with its figure, and lapses
// if that's no longer one. `text` is from before the split.
pub fn followed_choice(choice: Choice, text: Str, gap: Change) -> (Int, Choice)? {
  claim if result is some((line, followed)) {
    gap.line <= line <= gap.line + 1 and followed.kind == choice.kind
  }

  if choice.place is none { return (gap.line, choice) }

  // Each of these lines is read by itself, so its words' places count from its own start.
  after = changed(text, [gap])
  (whole, second) = (try read_line(text, gap.line), try read_line(after, gap.line + 1))
  (figure, cut) = (try choice.figure_on(whole), whole.text.size - second.text.size)
  (line, at) = if figure.at < cut { (gap.line, figure.at) } else { (gap.line + 1, figure.at - cut) }

  figures = figures_of(try read_line(after, line))
  from_end = try figures.find_where(it => it.at == at and it.text == figure.text)
  (line, Choice { ..choice, place: from_end + 1 })
}

pub fn moved_choices(choices: Map<Int, Choice>, text: Str, gap: Change) -> Map<Int, Choice> {
  // Outside the two halves, no choice is lost, altered, made up or left on another line's text.
  claim every line: Int {
    (if line < gap.line { result.get(line) == choices.get(line) })
      and if line > gap.line + 1 { result.get(line) == choices.get(line - 1) }
  }

  claim choices.has(gap.line) or not (result.has(gap.line) or result.has(gap.line + 1))

  var moved = Map<Int, Choice>()
  for line, choice in choices {
    invariant every now: Int {
      was = if now > gap.line { now - 1 } else { now }
      moved.get(now) == if was == gap.line or _rest.has(was) { none } else { choices.get(was) }
    }

    if line != gap.line { moved[moved_line(line, gap)] = choice }
  }

  if choices.get(gap.line) is some(own)
      and followed_choice(own, text, gap) is some((line, choice)) {
    moved[line] = choice
  }

  moved
}
