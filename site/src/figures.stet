// Finds the figures on a line, any of which she may pick as its amount. They depend on that line's
// text alone, so only an edit to it can move them.
import unicode
import ./damage { could_be_date, damaged_amount, has_one_stray, is_date_or_code, whole_word }
import ./labels { Phrase, is_telling, telling_words }
import ./left_out { is_rate }
import ./lookalikes { as_digits }
import ./mixed { word_readings }
import ./numbers { has_digit, is_currency, looks_like_amount, read_cents }
import ./references { is_date, month_names }
import ./rows { has_minus, is_amount_after }
import ./words { Line, Word, is_on }

fn number_at(line: Line, at: Int) -> Int? {
  as_digits((try line.words.get(at)).text).parse_digits(10)
}

fn is_day(line: Line, at: Int) -> Bool { number_at(line, at) is some(1..=31) }
fn is_full_year(line: Line, at: Int) -> Bool { number_at(line, at) is some(1900..=2099) }

fn is_month(line: Line, at: Int) -> Bool {
  line.words.get(at) is some(word) and Phrase(word.text).has_any(month_names)
}

// Whether it's the day or the year in "31 January 2027", "31 Jan 27" or "January 6, 27".
fn goes_with_month(line: Line, at: Int) -> Bool {
  if is_day(line, at) and (is_month(line, at - 1) or is_month(line, at + 1)) { return true }
  is_after_day = is_month(line, at - 2) and not looks_like_amount(line.words[at - 1].text)
  if is_full_year(line, at) { return is_month(line, at - 1) or is_after_day }
  is_after_day and is_day(line, at) and line.gap_before(at).has(',')
}

// Whether a date of three words starts here. "2 10 20" is likelier a quantity, a price and an
// amount.
fn starts_a_date(line: Line, at: Int) -> Bool {
  (some(a), some(b), some(c)) =
    (number_at(line, at), number_at(line, at + 1), number_at(line, at + 2)) else return false
  (parts, gap) = (line.words[at..at + 3].map(word => word.text), line.gap_before(at + 1))
  is_loose = gap.is_blank() and parts.any(it => it.size == 1) and parts.all(it => it.size < 4)
  gap == line.gap_before(at + 2)
    and could_be_date(a, b, c)
    and is_date(parts.join("/"))
    and not is_loose
}

fn is_part_of_date(line: Line, at: Int) -> Bool {
  if line.words[at].text.split_in(ascii_set("/-")).map(it => it.parse_digits(10))
      is [some(a), some(b)] {
    return could_be_date(a, b, 0)
  }

  number_at(line, at) is not none
    and (goes_with_month(line, at) or [at - 2, at - 1, at].any(start => starts_a_date(line, start)))
}

// The letters after a word's cents, as the T of "225.00T" is. There are none in "1,50O", whose O is
// likelier a zero.
fn letters_after_cents(text: Str) -> Str {
  mark = text.bytes.find_last_where(byte => byte is '.' | ',') else return ""
  letters = text.slice(mark + 3, text.size) else return ""
  is_thousands = text[mark] == ',' and letters is "O" | "o" | "I" | "l"
  has_cents = text[mark + 2] is '0'..='9' | 'O'
  is_code = letters.char_list().all(unicode.is_letter) and not is_currency(letters)
  if has_cents and is_code and not is_thousands { letters } else { "" }
}

// An amount with whatever stray has spoiled it, and without any letters after its cents.
fn amount_at(line: Line, at: Int) -> Word? {
  claim if result is some(figure) { is_on(figure, line) }

  (word, whole) = (line.words[at], whole_word(line, at))
  end = word.end() - letters_after_cents(word.text).size
  wide = line.word_between(whole.at, if end < word.end() { end } else { whole.end() })
  if has_one_stray(wide.text) or word_readings(wide.text).any(it => has_one_stray(it)) {
    label = line.words[..at].last_items(4).filter(it => it.at < wide.at)
    if not is_date_or_code(wide.text, label) { return Word { ..wide, is_damaged: true } }
  }

  narrow = line.word_between(word.at, end)
  if looks_like_amount(narrow.text) { narrow } else { none }
}

// Whatever the page would take for the line's amount is a figure, even "55.5" after "Total".
fn guessed_amount(line: Line, at: Int) -> Word? {
  claim if result is some(figure) { is_on(figure, line) }

  if line.words[at + 1..].any(is_telling) { return none }
  if damaged_amount(line, []) is some(word) { return word }
  (word, words) = (line.words[at], telling_words(line))
  if is_amount_after(word, words[..words.size - 1]) {
    line.word_between(word.at, word.end())
  } else {
    none
  }
}

fn figure_at(line: Line, at: Int) -> Word? {
  claim if result is some(figure) { is_on(figure, line) }

  word = line.words[at]
  if not has_digit(word.text) and not looks_like_amount(word.text) { return none }

  guessed = guessed_amount(line, at)
  if guessed is not none and letters_after_cents(word.text).is_empty() { return guessed }
  if is_rate(line, at) or is_part_of_date(line, at) { return guessed }
  if (amount_at(line, at) else guessed) is some(amount) { return amount }

  is_whole = ([word.text] + word_readings(word.text)).any(it => read_cents(it) is not none)
  if is_whole { line.word_between(word.at, word.end()) } else { none }
}

fn last_figures(line: Line, count: Int?) -> List<Word> {
  claim every figure in result { is_on(figure, line) }

  var figures = List<Word>()
  for at in reverse 0..line.words.size {
    if figures.size == count { break }
    is_piece = figures.last() is some(next) and next.at <= line.words[at].at
    if not is_piece and figure_at(line, at) is some(figure) { figures.push(figure) }
  }

  figures
}

// The last figure comes first.
pub fn figures_of(line: Line) -> List<Word> { last_figures(line.as_read(), none) }

// The last figure's place is 1.
pub fn figure_from_end(line: Line, place: Int) -> Word? {
  claim if result is some(figure) { is_on(figure, line) }

  try last_figures(line.as_read(), place).get(place - 1)
}

// Whether it has a minus or brackets. They may be beyond the letters after its cents, and needn't
// end the line.
pub fn is_printed_negative(figure: Word, line: Line) -> Bool {
  (letters, rest) = unicode.split_prefix_where(line.text_after(figure), unicode.is_letter)
  has_minus(line, figure)
    or has_minus(line, line.word_between(figure.at, figure.end() + letters.size))
    or letters == "CR"
    or ["- ", "− ", " CR "].any(sign => rest.starts_with(sign))
}
