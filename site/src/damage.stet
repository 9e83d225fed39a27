// Finds the amounts that one stray character has spoiled, as in "E60.00" or "Total 110:40". Each
// becomes a single word that's marked as damaged, so that it's doubted and stays in its sums.
import unicode
import ./dates { is_date_or_code }
import ./labels { Phrase, is_telling, label_above, phrase_of, role_of, telling_words }
import ./lookalikes { as_digits }
import ./numbers { has_cents, has_digit, is_currency, read_cents, split_currency }
import ./rates { has_percent_sign }
import ./readings { word_readings }
import ./words { Line, Word, is_currency_sign, is_on }

// The largest amount that can be read is shorter than this, with its commas and its currency.
const longest_amount = 24

// Just before an amount these are its sign, a bracket or a separator, and not strays.
const dressing = "-−–—+=:@._([".char_list()

const invoice_word = Phrase("invoice")

fn is_divider(c: Char) -> Bool {
  c.is_space() or c is '\u{a0}' | '\u{2000}'..='\u{200a}' | '\u{202f}' | '|' | '│'
}

// Whether a word and the gap after it can be the start of an amount that a stray has cut in two.
fn is_first_piece(word: Str, gap: Str) -> Bool {
  if gap.is_empty() or gap.starts_with("...") { return false }
  if is_currency(word) { return not dressing.has(gap.char_list()[0]) }
  number = split_currency(word).number
  has_digit(number) and as_digits(number).bytes.all(byte => byte is '0'..='9' | '.' | ',' | '\'')
}

// What touches the front of the word at this position, and belongs with it.
fn lead_of(line: Line, at: Int) -> Text {
  word = line.words[at]
  if is_currency_sign(word.text.char_list()[0]) { return "" }

  previous = line.words.get(at - 1)
  gap = line.gap_before(at)
  var lead = unicode.split_suffix_where(gap, c => not is_divider(c)).1
  if previous is some(touching) and lead == gap {
    if is_first_piece(touching.text, gap) { return "{touching.text}{gap}" }

    // One character parts an amount from its label.
    lead = lead[lead.first_chars(1).size..]
  }

  lead = unicode.split_prefix_where(lead, c => dressing.has(c)).1
  is_paired = line.text_after(word).starts_with(lead)
  if is_paired { "" } else { lead }
}

// What stands where the word's last digit should be.
fn tail_of(line: Line, word: Word) -> Str {
  next = line.text_after(word).first_chars(1)
  is_closing = next == ")" and line.text_before(line.with_dollar_name(word)).ends_with("(")
  if is_closing or next.char_list().any(is_divider) or not has_cents("{word.text}0") { return "" }
  next
}

// A stray that's a mark, such as "?", isn't part of any word, and may have cut one in two.
pub fn whole_word(line: Line, at: Int) -> Word {
  word = line.words[at]
  line.word_between(word.at - lead_of(line, at).size, word.end() + tail_of(line, word).size)
}

fn is_plain_amount(text: Str) -> Bool {
  priced = split_currency(text)
  read_cents(text) is not none and (has_cents(priced.number) or priced.has_currency())
}

// The stray may stand for a digit or a mark, or be one character too many.
pub fn has_one_stray(text: Str) -> Bool {
  if read_cents(text) is not none { return false }
  var at = 0
  for c in text.chars {
    (before, after) = (text[..at], text[at + c.utf8_size()..])
    if not c.is_digit() and ["0", ".", ",", ""].any(it => is_plain_amount("{before}{it}{after}")) {
      return true
    }

    at += c.utf8_size()
  }

  false
}

// A decimal comma will do for the point, but "1,2,10" is a list.
fn ends_in_cents(text: Str) -> Bool {
  number = split_currency(text).number
  [.., mark, tens, units] = number.char_list() else return false
  tens.is_digit() and units.is_digit() and (mark == '.' or (mark == ',' and number.count(",") == 1))
}

// "Tax invoice 2041/27" is a title, and not a tax.
fn is_tax_or_total(label: [Word]) -> Bool {
  phrase = phrase_of(label)
  role = role_of(phrase)
  role.is_tax_or_total() and not (role is :tax and phrase.has_any(invoice_word))
}

// A letter that's taken for a digit anyway, as the O of "E6O.00" is, isn't a second stray.
fn is_damaged(text: Str, label: [Word]) -> Bool {
  spoiled = ([text] + word_readings(text)).filter(it => has_one_stray(it))
  if spoiled.is_empty() or is_date_or_code(text, label) { return false }
  spoiled.any(it => ends_in_cents(it)) or is_tax_or_total(label)
}

pub fn damaged_amount(line: Line, above: [Line]) -> Word? {
  claim if result is some(word) { is_on(word, line) }

  at = try line.words.find_last_where(is_telling)
  last = line.words[at].text
  if has_percent_sign(last) or not has_digit(last) { return none }

  word = whole_word(line, at)
  if word.text.size > longest_amount or read_cents(word.text) is not none { return none }

  var label = telling_words(line).filter(it => it.at < word.at)
  if label.is_empty() { label = label_above(above) }
  if is_damaged(word.text, label) { Word { ..word, is_damaged: true } } else { none }
}

// Whether it's the same line, with no word but those that it had or that are cut from it.
pub spec fn is_recut(now: Line, was: Line) -> Bool {
  (now.number, now.at, now.text) == (was.number, was.at, was.text)
    and every word in now.words { was.words.has(word) or is_on(word, was) }
}

pub fn with_damage_marked(take lines: List<Line>) -> List<Line> {
  claim result.size == lines.size
  claim every i, line in lines { is_recut(result[i], line) }

  var marked = List<Line>()
  for i, line in take lines {
    invariant marked.size == i and every done in 0..i { is_recut(marked[done], (old lines)[done]) }

    damaged = damaged_amount(line, marked)
    marked.push(if damaged is some(word) { line.with_word(word) } else { line })
  }

  marked
}
