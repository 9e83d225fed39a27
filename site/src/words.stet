// Cuts the text into lines and words, each of which remembers where it is.
import unicode
import ./review { Change, stands_at }

// `line` counts from 1, and `at` is a byte of the whole text. A damaged word would be an amount but
// for one stray character.
pub data Word { line: Int, at: Size, text: Text, is_damaged: Bool = false }
pub data Line { key number: Int, at: Size, text: Text, words: List<Word> }

pub spec fn is_on(word: Word, line: Line) -> Bool {
  word.line == line.number and stands_at(line.text, word.text, word.at - line.at)
}

pub spec fn is_from(word: Word, lines: [Line]) -> Bool {
  1 <= word.line <= lines.size and is_on(word, lines[word.line - 1])
}

pub spec fn are_numbered(lines: [Line]) -> Bool {
  every i, line in lines {
    line.number == i + 1 and every word in line.words { is_on(word, line) }
  }
}

// Whether each line is the text's own, and each word is its line's own.
pub spec fn are_lines_of(lines: [Line], text: Str) -> Bool {
  are_numbered(lines) and every line in lines { stands_at(text, line.text, line.at) }
}

// Whether the change is to just this word, where it stands.
pub spec fn is_change_to(change: Change, word: Word) -> Bool {
  change.line == word.line and change.at == word.at and change.from == word.text
}

pub fn Word.end(self) -> Int { @at + @text.size }

pub fn Word.change_to(self, text: Str) -> Change {
  Change { line: @line, at: @at, from: @text, to: text }
}

pub fn joined(words: [Word]) -> Text { words.map(word => word.text).join(" ") }

// The whole line, as one thing to change.
pub fn Line.whole(self) -> Word { Word { line: @number, at: @at, text: @text } }

fn Line.between(self, from: Int, to: Int) -> Str { @text[from - @at..to - @at] }

// Every word is cut from its line in this way, so its place and its characters can't disagree.
pub fn Line.word_between(self, from: Int, to: Int) -> Word {
  claim is_on(result, self) and result.at == from and result.text.size == to - from

  Word { line: @number, at: from, text: @between(from, to) }
}

// The line with this word in place of those that it overlaps.
pub fn Line.with_word(self, word: Word) -> Line {
  (before, after) = (@words.filter(it => it.at < word.at), @words.filter(it => it.at >= word.end()))
  Line { ..self, words: before + [word] + after }
}

pub fn Line.text_before(self, word: Word) -> Str { @text[..word.at - @at] }
pub fn Line.text_after(self, word: Word) -> Str { @text[word.at - @at + word.text.size..] }

// What parts the word at this position from the one before it, or from the line's start.
pub fn Line.gap_before(self, at: Int) -> Str {
  @between(@words.get(at - 1).map(it => it.end()) else @at, @words[at].at)
}

pub fn is_currency_sign(c: Char) -> Bool { c is '$' | '£' | '€' | '¥' | '₹' }

// The one to three capitals that say which dollar a word is in, as "US" does before "$10.00". It's
// empty if there are none. They're a word of their own, since "VAT$5.00" has the same shape.
pub fn dollar_name(before: Str, word: Word) -> Str {
  if not word.text.starts_with("$") { return "" }
  capitals = unicode.split_suffix_where(before, unicode.is_upper).1
  if capitals.char_count() <= 3 { capitals } else { "" }
}

// A minus or a bracket stands before this, and not before the dollar sign.
pub fn Line.with_dollar_name(self, word: Word) -> Word {
  @word_between(word.at - dollar_name(@text_before(word), word).size, word.end())
}

fn is_solid(c: Char) -> Bool {
  unicode.is_letter(c) or c.is_digit() or is_currency_sign(c) or c == '%'
}

// Whether each of a line's characters is part of a word. Marks are, inside a word. So is a bar that
// touches one, since it may be a misread 1, unless the line has enough bars to be a ruled table's.
fn word_mask(characters: [Char]) -> List<Bool> {
  is_ruled = characters.count(c => c == '|') > 1
  solid = characters.map(c => is_solid(c) or (c == '|' and not is_ruled))
  List.filled_by(characters.size, i => {
    (follows, precedes) = (solid.get(i - 1) == true, solid.get(i + 1) == true)
    match characters[i] {
      '.' | ',' | '/' | '\'' | '!' => follows and precedes
      '-' => follows and precedes and not is_currency_sign(characters[i - 1])
      '|' => solid[i] and (follows or precedes)
      else => solid[i]
    }
  })
}

// A scanner often drops the space after a label, as in "No.2041" or "Total£5.00".
fn is_label_before(start: Str, next: Char) -> Bool {
  if is_currency_sign(next) { return start.char_list().all(unicode.is_letter) }
  start.size <= 4 and start.lower_ascii() is "no." | "nr." | "ref."
}

fn words_of(line: Line) -> List<Word> {
  claim every word in result { is_on(word, line) }

  characters = line.text.char_list()
  var words = List<Word>(), at: Int = line.at
  var start: Int? = none
  for i, is_in_word in word_mask(characters) {
    c = characters[i]
    if start is some(from) and (not is_in_word or is_label_before(line.between(from, at), c)) {
      words.push(line.word_between(from, at))
      start = none
    }

    if is_in_word and start is none { start = at }
    at += c.utf8_size()
  }

  if start is some(from) { words.push(line.word_between(from, at)) }
  words
}

// The line with the words that it was read with, before any were cut again.
pub fn Line.as_read(self) -> Line {
  bare = Line { ..self, words: [] }
  Line { ..bare, words: words_of(bare) }
}

pub fn read_lines(text: Str) -> List<Line> {
  claim are_lines_of(result, text)

  var lines = List<Line>(), at: Size = 0
  for with_ending in text.split_inclusive('\n') {
    size = with_ending.trim_suffix("\n").trim_suffix("\r").size
    var line = Line { number: lines.size + 1, at, text: text[at..at + size], words: [] }
    line.words = words_of(line)
    lines.push(line)
    at += with_ending.size
  }

  lines
}

// One line, read as if it were the whole text.
pub fn read_line(text: Str, number: Int) -> Line? {
  try read_lines(try text.split_inclusive('\n').get(number - 1)).first()
}
