// The scanned text and the verdicts that have been given on it. The corrected text is never stored.
// It's worked out from those two, so nothing but a verdict can change a character.
import json { Json }
import ./choices { Choice, Setting, with_settings }
import ./split_moves { moved_choices, moved_line }
import ./words { read_line }

// Puts `to` in place of `from`, which starts at the byte `at` of the whole text. `line` is only for
// telling her where that is.
pub data Change { line: Int, at: Size, from: Text, to: Text }
pub Change is Json

// All that one choice does, to a line or to a run of them. `reopened` has the ids of the doubts
// that it puts back in the queue.
pub data Counting { settings: List<Setting>, reopened: List<Text> }
pub Counting is Json

// `gap` puts a line break in place of the spaces between two words. A doubt's id has its lines in
// it, so `kept` and `asked` have the new ids of all the doubts that stay settled.
pub data Split { gap: Change, kept: List<Text>, asked: List<Text> }
pub Split is Json

// A doubt is named by its id, which stays the same for as long as the doubted text does.
pub type Verdict =
  | fix(changes: List<Change>)
  | keep(doubt: Text)
  | ask(doubt: Text)
  | count(Counting)
  | split(Split)

pub Verdict is Json

pub type Review { pub readonly scanned: Text, pub readonly verdicts: List<Verdict> }
  claim every method { @scanned == old @scanned }

pub Review is Json

// Whether these are the text's own characters at this place.
pub spec fn stands_at(text: [u8], part: [u8], at: Int) -> Bool {
  end = at + part.size
  text.is_boundary(at) and text.is_boundary(end) and text[at..end] == part
}

// What it means to make some changes: each swaps its own bytes, if they're there, and no others.
spec fn after_each(text: Str, changes: [Change]) -> Str {
  change = changes.last() else return text
  earlier = after_each(text, changes[..changes.size - 1])
  end = change.at + change.from.size
  if end > earlier.size or not earlier.is_boundary(change.at) or not earlier.is_boundary(end) {
    return earlier
  }

  if earlier[change.at..end] != change.from { return earlier }
  earlier[..change.at] + change.to + earlier[end..]
}

fn Change.is_found_in(self, text: Str) -> Bool { text.slice(@at, @at + @from.size) == @from[..] }

fn Change.made_in(self, text: Str) -> Text {
  if not @is_found_in(text) { return text }
  "{text[..@at]}{@to}{text[@at + @from.size..]}"
}

// Makes the changes in order, so of several that were found together the last in the text has to
// come first.
pub fn changed(text: Str, changes: [Change]) -> Text {
  claim result == after_each(text, changes)

  var current: Text = text
  for change in changes { current = change.made_in(current) }

  current
}

// Whether each change finds its own characters when its turn comes, and puts others there.
pub spec fn all_take_effect(text: Str, changes: [Change]) -> Bool {
  every i, change in changes {
    stands_at(after_each(text, changes[..i]), change.from, change.at) and change.to != change.from
  }
}

pub fn can_make(text: Str, changes: [Change]) -> Bool {
  claim result == all_take_effect(text, changes)

  var current: Text = text
  for i, change in changes {
    invariant current == after_each(text, changes[..i]) and all_take_effect(text, changes[..i])

    if not change.is_found_in(current) or change.to == change.from { return false }
    current = change.made_in(current)
  }

  true
}

pub fn Verdict.changes(self) -> List<Change> {
  claim if self is :fix(changes) { result == changes }
  claim if self is :split(split) { result == [split.gap] }
  claim self is :fix(_) | :split(_) or result.is_empty()

  match self {
    :fix(changes) => changes
    :split(split) => [split.gap]
    :keep(_) | :ask(_) | :count(_) => []
  }
}

pub fn Review.new(scanned: Str) -> Review {
  claim result.scanned == scanned and result.verdicts.is_empty()

  Review { scanned, verdicts: [] }
}

fn Review.changes(self) -> List<Change> { @verdicts.flat_map(verdict => verdict.changes()) }

pub fn Review.text(self) -> Text {
  claim result == after_each(@scanned, @verdicts.flat_map(verdict => verdict.changes()))

  // However many doubts are kept or saved, and however the lines count, it's still the text that
  // she pasted.
  claim if @verdicts.all(verdict => verdict is not :fix(_) | :split(_)) { result == @scanned }

  changed(@scanned, @changes())
}

// The lines that a fix or a split has changed, as they're numbered now.
pub fn Review.changed_lines(self) -> Set<Int> {
  var lines = List<Int>()
  for verdict in @verdicts {
    if verdict is :split(Split { gap, .. }) {
      lines = lines.map(line => moved_line(line, gap)) + [gap.line + 1]
    }

    lines += verdict.changes().map(change => change.line)
  }

  Set.of(lines)
}

// The choices that stand, by line. One that has lapsed stays so, even if its line gets a figure
// again.
pub fn Review.choices(self) -> Map<Int, Choice> {
  var text = copy @scanned, choices = Map<Int, Choice>()
  if not @verdicts.any(verdict => verdict is :count(_)) { return choices }

  for verdict in @verdicts {
    if verdict is :count(counting) { choices = with_settings(choices, counting.settings) }
    if verdict is :split(split) { choices = moved_choices(choices, text, split.gap) }
    text = changed(text, verdict.changes())
    for change in verdict.changes() {
      choice = choices.get(change.line) else continue
      fits = read_line(text, change.line) is some(line) and choice.fits(line)
      if not fits { _ = choices.swap_remove(change.line) }
    }
  }

  choices
}

pub fn Review.decide(edit self, verdict: Verdict) {
  claim @verdicts == old @verdicts + [verdict]

  @verdicts.push(verdict)
}

pub fn Review.undo(edit self) -> Verdict? {
  claim result == (old @verdicts).last()
  claim if result is some(verdict) { @verdicts + [verdict] == old @verdicts }
  claim if result is none { identical(self, old self) }

  @verdicts.pop()
}

// Whether `now` is the same scan and the same verdicts, with one more after them.
pub spec fn has_one_more(was: Review, now: Review) -> Bool {
  now.scanned == was.scanned
    and now.verdicts.size == was.verdicts.size + 1
    and was.verdicts.is_prefix_of(now.verdicts)
}

// Whether it takes out nothing but spaces and tabs, and puts in nothing but one line break.
pub spec fn only_breaks_a_line(change: Change) -> Bool {
  (change.to == "\n" or change.to == "\r\n")
    and every byte in change.from.bytes { byte == ' ' or byte == '\t' }
}

// The saved review may only begin with no verdicts, lose its last one, or gain one. Each change of
// a new fix or split has to take effect, and a split may only break a line.
pub spec fn is_one_step(was: Review?, now: Review) -> Bool {
  earlier = was else return now.verdicts.is_empty()
  if has_one_more(now, earlier) { return true }
  has_one_more(earlier, now)
    and now.verdicts.last() is some(verdict)
    and (if verdict is :fix(changes) { all_take_effect(earlier.text(), changes) })
    and if verdict is :split(split) {
      all_take_effect(earlier.text(), [split.gap]) and only_breaks_a_line(split.gap)
    }
}
