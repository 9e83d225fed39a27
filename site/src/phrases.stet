// Small pieces of English that the briefs, the questions and the forms share.
import ./words { Line, Word }

// This is enough to tell her where she is, without reading out a whole paragraph.
const words_of_context = 5

// Any more lines than this are too many to remember by ear.
const max_lines_named = 5

pub fn capitalized(text: Str) -> Text {
  first = text.first_chars(1)
  "{first.upper_ascii()}{text[first.size..]}"
}

// Runs the sentences together, to be spoken.
pub fn paragraph(sentences: [Text]) -> Text {
  claim every sentence in sentences { result.contains(sentence) }

  proof joined_has_each(sentences)
  sentences.join(" ")
}

proof fn joined_has_each(parts: [Text]) {
  claim every part in parts { parts.join(" ").contains(part) }

  if parts.size > 1 {
    earlier = parts[..parts.size - 1]
    joined_has_each(earlier)
    prove appears_at(parts.join(" "), parts[parts.size - 1], earlier.join(" ").size + 1)
  }
}

// Joins the items as in "a, b and c".
pub fn listed(items: [Text], last_joiner: Str = "and") -> Text {
  [.., _, last] = items else return items.join("")
  "{items[..items.size - 1].join(", ")} {last_joiner} {last}"
}

// Says where some words are, as in "line 4" or "lines 4 and 21".
pub fn lines_named(numbers: [Int]) -> Text {
  var distinct = numbers.sorted()
  distinct.dedup()
  "{if distinct.size == 1 { "line" } else { "lines" }} {listed(distinct.map(number => "{number}"))}"
}

// The same for a few lines, and for more, as in "8 lines, from line 2 on".
pub fn lines_in_brief(numbers: [Int]) -> Text {
  if numbers.size <= max_lines_named { return lines_named(numbers) }
  "{numbers.size} lines, from line {numbers.sorted()[0]} on"
}

pub fn place_of(words: [Word]) -> Text { lines_named(words.map(word => word.line)) }

pub fn single_spaced(text: Str) -> Text { text.words().list().map(word => "{word}").join(" ") }

// How a line appears in a form's list of them.
pub fn line_label(line: Line) -> Text {
  content = if line.text.is_blank() { "blank" } else { single_spaced(line.text).first_chars(60) }
  "Line {line.number}: {content}"
}

// The word with its neighbors.
pub fn context_of(word: Word, line: Line) -> Text {
  before = line.words.filter(it => it.at < word.at)
  after = line.words.filter(it => it.at > word.at)
  (is_start_cut, is_end_cut) = (before.size > words_of_context, after.size > words_of_context)
  start = if is_start_cut { before[before.size - words_of_context].at - line.at } else { 0 }
  end = if is_end_cut { after[words_of_context].at - line.at } else { line.text.size }
  excerpt = single_spaced(line.text[start..end])
  "{if is_start_cut { "… " } else { "" }}{excerpt}{if is_end_cut { " …" } else { "" }}"
}

// Ends the text with a stop, so that a voice pauses before the next.
pub fn as_sentence(text: Str) -> Text {
  if text.char_list().last() is some('.' | '?' | '!' | '…') { text } else { "{text}." }
}

expect listed([]) == "" and listed(["a"]) == "a" and listed(["a", "b", "c"]) == "a, b and c"
expect lines_named([21, 4, 4]) == "lines 4 and 21" and lines_named([4, 4]) == "line 4"
