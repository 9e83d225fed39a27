// Reads amounts and quantities exactly, in whole cents and thousandths.
import ./lookalikes { as_digits, is_close_to_a_digit, is_digit_like }
import ./words { Word, is_currency_sign }

// The size of a figure, without its sign. The limit keeps every sum and product exact.
pub type Magnitude = Int where 0 <= it < 1_000_000_000_000

const currency_codes = ["USD", "EUR", "GBP", "CAD", "AUD", "CHF", "INR"]

pub fn has_digit(text: Str) -> Bool { text.bytes.any(byte => byte.is_digit()) }

// A word such as "£4.50", taken apart.
pub data Priced { before: Str, number: Str, after: Str }

pub fn Priced.has_currency(self) -> Bool { not @before.is_empty() or not @after.is_empty() }
pub fn Priced.with_number(self, number: Str) -> Text { "{@before}{number}{@after}" }

pub fn is_currency(word: Str) -> Bool {
  if word.size > 3 { return false }
  currency_codes.has(word) or (word.char_count() == 1 and is_currency_sign(word.char_list()[0]))
}

pub fn split_currency(word: Str) -> Priced {
  for size in 1..=3 {
    if word.slice(0, size) is some(before) and is_currency(before) {
      return Priced { before, number: word[size..], after: "" }
    }

    if word.slice(word.size - size, word.size) is some(after) and is_currency(after) {
      return Priced { before: "", number: word[..word.size - size], after }
    }
  }

  Priced { before: "", number: word, after: "" }
}

// Reads "1234" or "1,234". The middle groups may have two digits, as they do in India.
fn read_whole(text: Str, separator: Ascii) -> Magnitude? {
  groups = text.split(separator).list()
  if groups is [first, .., last] {
    if first.size is not 1..=3 or last.size != 3 { return none }
    if not groups[1..].all(group => group.size is 2 | 3) { return none }
  }

  Magnitude.of(try groups.map(group => "{group}").join("").parse_digits(10))
}

pub fn has_cents(number: Str) -> Bool { number.get(number.size - 3) is some('.' | ',') }

// Reads "1,234.56", "1.234,56", "1'234.56" or "1,234", with or without a currency.
pub fn read_cents(word: Str) -> Magnitude? {
  number = split_currency(word).number
  if not has_cents(number) { return Magnitude.of((try read_whole(number, ',')) * 100) }

  mark = number.size - 3
  separator: Ascii = if number.has('\'') { '\'' } else if number[mark] == ',' { '.' } else { ',' }
  whole = try read_whole(number[..mark], separator)
  Magnitude.of(whole * 100 + (try Magnitude.of(try number[mark + 1..].parse_digits(10))))
}

// Reads a quantity or a rate, such as "3", "3x", "1,000", "2.5", "2,5" or "8.875%".
pub fn read_thousandths(word: Str) -> Magnitude? {
  number = word.trim_suffix("%").trim_suffix("x")
  if read_whole(number, ',') is some(whole) { return Magnitude.of(whole * 1000) }

  (whole, some(fraction)) = number.cut_in(ascii_set(".,")) else return none
  if whole.is_empty() or fraction.size is not 1..=3 { return none }
  Magnitude.of(try "{whole}{fraction.pad_end(3, '0')}".parse_digits(10))
}

// A comma and a point are easily misread, which gives "1.234.56" or "1,234,56".
pub fn with_marks_mended(number: Str) -> Text {
  if read_cents(number) is not none or not has_cents(number) { return number }
  mark = number.size - 3
  "{number[..mark].replace(".", ",")}.{number[mark + 1..]}"
}

// Whether a word is meant as an amount of money, even if it was misread.
pub fn looks_like_amount(word: Str) -> Bool {
  // Most words are plain letters, and every repair has the whole text read again.
  if word.bytes.all(byte => byte is 'a'..='z' | 'A'..='Z') { return false }

  priced = split_currency(word)
  characters = priced.number.char_list()
  if not characters.any(c => c.is_digit() or is_close_to_a_digit(c)) { return false }

  digits = as_digits(priced.number)
  if priced.has_currency() { return has_cents(digits) or read_cents(digits) is not none }
  has_cents(digits) and read_cents(with_marks_mended(digits)) is not none
}

pub fn is_amount(word: Word) -> Bool { word.is_damaged or looks_like_amount(word.text) }

// Whether a word is meant as a quantity or a rate, even if it was misread.
pub fn looks_like_quantity(word: Str) -> Bool {
  characters = word.trim_suffix("%").trim_suffix("x").char_list()
  characters.all(c => c.is_digit() or is_close_to_a_digit(c) or c is '.' | ',')
    and read_thousandths(as_digits(word)) is not none
}

// Whether a word would be a quantity or a rate if its letters were digits. "Oil" would, so this is
// only asked of a word that stands where one is expected. "GST" would too, but it's meant.
pub fn is_misread_quantity(word: Str) -> Bool {
  word.char_list().all(c => is_digit_like(c) or c is '.' | ',' | '%' | 'x')
    and read_thousandths(word) is none
    and read_thousandths(as_digits(word)) is not none
    and not word.contains("GST")
}

// An amount as the page says it, such as "1,234.50" or "minus 0.05".
pub fn money(cents: i128) -> Text {
  claim result.bytes.last() is some('0'..='9')

  if cents < 0 { return "minus {money(-cents)}" }
  whole = "{cents / 100}"
  "{whole.with_commas()}.{Int(cents % 100).zero_pad(2)}"
}
