// Finds the lines that have money on them and don't count. Naming one too many costs her a moment,
// and missing one may cost her the money, so a figure that could be either is taken for money.
import unicode
import ./dates { is_date_and_not_money, is_one_word_date }
import ./entries { is_amount_after }
import ./invoice { Invoice }
import ./labels { Phrase, is_telling, label_above, phrase_of, role_of }
import ./lookalikes { digits_like, is_close_to_a_digit, text_of }
import ./numbers {
  has_digit, is_amount, is_currency, looks_like_amount, looks_like_quantity, read_cents,
  split_currency,
}
import ./rates { is_marked_as_rate }
import ./readings { word_readings }
import ./sums { Sum }
import ./words { Line, Word }

// The numbers after "Please pay to IBAN" aren't what's due.
const code_words = Phrase("iban code tel phone")

// Any number will do, however short, since it may be a piece of an amount such as "36 40".
fn is_numeral(word: Word) -> Bool { looks_like_quantity(split_currency(word.text).number) }

fn is_rate_or_date(line: Line, at: Int) -> Bool {
  is_marked_as_rate(line, at) or is_date_and_not_money(line, at)
}

// The text with a digit for each O, I or l from its first digit to the end of its cents.
fn with_zeros_and_ones(text: Str) -> Text {
  var characters = text.char_list()
  start = characters.find_where(c => c.is_digit()) else return text
  mark = characters.find_last_where(c => c is '.' | ',') else return text
  for at, edit c in characters {
    if start < at <= mark + 2 and is_close_to_a_digit(c) { c = digits_like(c).char_list()[0] }
  }

  text_of(characters)
}

// The amount may have anything touching it, as in "5.00CR", "6O.00T", "5.OOT" or "£45/hr".
fn holds_amount(text: Str) -> Bool {
  is_bare = text.bytes.all(byte => byte is '0'..='9' | 'a'..='z' | 'A'..='Z')
  if is_bare or not has_digit(text) { return false }
  ([text, with_zeros_and_ones(text)] + word_readings(text)).any(reading => {
    pieces = unicode.split_where(reading, c => unicode.is_letter(c) or c is '/' | '-')
    looks_like_amount(reading) or pieces.any(piece => looks_like_amount(piece))
  })
}

// Whether this word is money, or is the end of some that has come apart, as in "60:00" or ".50".
fn ends_money(line: Line, at: Int) -> Bool {
  (word, gap) = (line.words[at], line.gap_before(at))
  if is_amount(word) or holds_amount(word.text) { return true }
  if (gap.ends_with(".") or gap.ends_with(" ,")) and holds_amount("0.{word.text}") { return true }

  previous = line.words.get(at - 1) else return false
  pair = [previous.text[..], word.text[..]]
  if gap.is_blank() and pair.any(is_currency) { return pair.any(it => read_cents(it) is not none) }

  // A comma and a space are usual in an address, so they only stand for a point at a line's end.
  is_point = gap is ":" | ";" | "?"
    or gap.trim() == "."
    or (gap.trim() == "," and not line.words[at + 1..].any(is_telling))
  is_point
    and has_digit(previous.text)
    and not is_one_word_date(previous.text)
    and holds_amount("{previous.text}.{word.text}")
}

// Whether this word is the cents of a figure such as "36 40".
fn is_spaced_cents(line: Line, at: Int) -> Bool {
  [.., whole, cents] = line.words[..at + 1] else return false
  line.gap_before(at).is_blank()
    and is_numeral(whole)
    and is_numeral(cents)
    and looks_like_amount("{whole.text}.{cents.text}")
}

fn names_a_total(label: [Word]) -> Bool {
  phrase = phrase_of(label)
  role_of(phrase).is_a_total() and not phrase.has_any(code_words)
}

// Whether a total on the line has lost its point, as in "Total 36 40" or "Balance 3640 by Friday".
fn has_lost_point(line: Line, lines: [Line]) -> Bool {
  var label = List<Word>(), is_first = true
  for at, word in line.words {
    if not is_numeral(word) {
      if is_telling(word) { label.push(word) }
      continue
    }

    if is_rate_or_date(line, at) { continue }
    if is_first and is_amount_after(word, label) { return true }
    if is_first and label.is_empty() { label = label_above(lines[..line.number - 1]) }
    is_first = false
    if is_spaced_cents(line, at) and names_a_total(label.take()) { return true }
  }

  false
}

pub fn has_money(line: Line, lines: [Line]) -> Bool {
  for at in 0..line.words.size {
    if ends_money(line, at) and not is_rate_or_date(line, at) { return true }
  }

  has_lost_point(line, lines)
}

// Whether the line has money on it, and none of the amounts that count is on it. One that the page
// would have counted has money, whatever it looks like.
spec fn is_left_out(line: Line, invoice: Invoice) -> Bool {
  was_counted = any row in invoice.guesses { row.amount.line == line.number }
  (was_counted or has_money(line, invoice.lines))
    and every row in invoice.rows { row.amount.line != line.number }
}

pub fn left_out_lines(invoice: Invoice) -> List<Line> {
  claim every line in invoice.lines { result.has(line) == is_left_out(line, invoice) }
  claim every line in result { invoice.lines.has(line) }

  counted = Set.of(invoice.rows.map(row => row.amount.line))
  guessed = Set.of(invoice.guesses.map(row => row.amount.line))
  invoice.lines.filter(line => {
    not counted.has(line.number) and (guessed.has(line.number) or has_money(line, invoice.lines))
  })
}

// The line of the last subtotal, total or amount due above this one, or else 0.
pub fn total_above(line: Int, invoice: Invoice) -> Int {
  totals = invoice.rows.filter(row => row.role.is_a_total() and row.amount.line < line)
  totals.map(row => row.amount.line).max() else 0
}

// Those that an addition may be short of, which are between its total and the one before that.
pub fn left_out_of(sum: Sum, invoice: Invoice) -> List<Line> {
  spec end = sum.total.word.line
  claim every line in invoice.lines {
    is_between = line.number < end and every row in invoice.rows {
      not (row.role is :subtotal | :total | :due and line.number <= row.amount.line < end)
    }

    result.has(line) == (sum.formula is :addition(_) and is_between and is_left_out(line, invoice))
  }

  if sum.formula is not :addition(_) { return [] }
  total_line = sum.total.word.line
  start = total_above(total_line, invoice)
  left_out_lines(invoice).filter(line => start < line.number < total_line)
}
