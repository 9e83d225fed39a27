// Finds the figures on a line, any of which she may pick as its amount. They depend on that line's
// text alone, so only an edit to it can move them.
import unicode
import ./damage { damaged_amount, has_one_stray, whole_word }
import ./dates { is_date_and_not_a_figure, is_date_or_code }
import ./entries { is_amount_after }
import ./labels { is_telling, telling_words }
import ./numbers { has_digit, is_currency, looks_like_amount, read_cents }
import ./rates { is_marked_as_rate }
import ./readings { word_readings }
import ./words { Line, Word, is_on }

// The letters after a word's cents, as the T of "225.00T" is. There are none in "1,50O", whose O is
// likelier a zero.
fn letters_after_cents(text: Str) -> Str {
  mark = text.bytes.find_last_where(byte => byte is '.' | ',') else return ""
  letters = text.slice(mark + 3, text.size) else return ""
  is_thousands = text[mark] == ',' and letters is "O" | "o" | "I" | "l"
  has_cents = text[mark + 2] is '0'..='9' | 'O'
  is_code = letters.char_list().all(unicode.is_letter) and not is_currency(letters)
  if has_cents and is_code and not is_thousands { letters } else { "" }
}

// An amount with whatever stray has spoiled it, and without any letters after its cents.
fn amount_at(line: Line, at: Int) -> Word? {
  claim if result is some(figure) { is_on(figure, line) }

  (word, whole) = (line.words[at], whole_word(line, at))
  end = word.end() - letters_after_cents(word.text).size
  wide = line.word_between(whole.at, if end < word.end() { end } else { whole.end() })
  if has_one_stray(wide.text) or word_readings(wide.text).any(it => has_one_stray(it)) {
    label = line.words[..at].last_items(4).filter(it => it.at < wide.at)
    if not is_date_or_code(wide.text, label) { return Word { ..wide, is_damaged: true } }
  }

  narrow = line.word_between(word.at, end)
  if looks_like_amount(narrow.text) { narrow } else { none }
}

// Whatever the page would take for the line's amount is a figure, even "55.5" after "Total".
fn guessed_amount(line: Line, at: Int) -> Word? {
  claim if result is some(figure) { is_on(figure, line) }

  if line.words[at + 1..].any(is_telling) { return none }
  if damaged_amount(line, []) is some(word) { return word }
  (word, words) = (line.words[at], telling_words(line))
  if is_amount_after(word, words[..words.size - 1]) {
    line.word_between(word.at, word.end())
  } else {
    none
  }
}

fn figure_at(line: Line, at: Int) -> Word? {
  claim if result is some(figure) { is_on(figure, line) }

  word = line.words[at]
  if not has_digit(word.text) and not looks_like_amount(word.text) { return none }

  guessed = guessed_amount(line, at)
  if guessed is not none and letters_after_cents(word.text).is_empty() { return guessed }
  if is_marked_as_rate(line, at) or is_date_and_not_a_figure(line, at) { return guessed }
  if (amount_at(line, at) else guessed) is some(amount) { return amount }

  is_whole = ([word.text] + word_readings(word.text)).any(it => read_cents(it) is not none)
  if is_whole { line.word_between(word.at, word.end()) } else { none }
}

fn last_figures(line: Line, count: Int?) -> List<Word> {
  claim every figure in result { is_on(figure, line) }

  var figures = List<Word>()
  for at in reverse 0..line.words.size {
    if figures.size == count { break }
    is_piece = figures.last() is some(next) and next.at <= line.words[at].at
    if not is_piece and figure_at(line, at) is some(figure) { figures.push(figure) }
  }

  figures
}

// The last figure comes first.
pub fn figures_of(line: Line) -> List<Word> { last_figures(line.as_read(), none) }

// The last figure's place is 1.
pub fn figure_from_end(line: Line, place: Int) -> Word? {
  claim if result is some(figure) { is_on(figure, line) }

  try last_figures(line.as_read(), place).get(place - 1)
}
