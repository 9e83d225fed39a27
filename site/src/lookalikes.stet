// Which characters a scanner takes for which. Every suggestion on the page comes from these tables.

// Cyrillic and Greek letters that are drawn just as a Latin one is, in the same order as those.
const foreign_letters = "АВЕІКМНОРСТХаеіорсухΑΒΕΖΗΙΚΜΝΟΡΤΥΧο".char_list()
const latin_letters = "ABEIKMHOPCTXaeiopcyxABEZHIKMNOPTYXo".char_list()

// The Latin letter that this one is drawn like, or else the character itself.
pub fn latin_twin(c: Char) -> Char {
  if c < '\u{80}' { return c }
  at = foreign_letters.find(c) else return c
  latin_letters[at]
}

// The digits that a letter may stand for, with the likeliest first.
pub fn digits_like(letter: Char) -> Str {
  match latin_twin(letter) {
    'O' | 'o' | 'D' | 'Q' => "0"
    'I' | 'l' | 'i' | '|' | '!' => "1"
    'Z' | 'z' => "2"
    'S' => "58"
    's' => "5"
    'G' | 'b' => "6"
    'T' => "7"
    'B' => "83"
    'g' | 'q' => "9"
    else => ""
  }
}

pub fn is_digit_like(c: Char) -> Bool { c.is_digit() or not digits_like(c).is_empty() }

// These part a number or a code, and stand for no digit.
pub fn is_mark(c: Char) -> Bool { c is '-' | '/' | '.' | ',' | '\'' | '%' }

// These are so like a digit that they're suspect wherever they touch one. The rest, such as the B
// of "Flat 12B", are often meant.
pub fn is_close_to_a_digit(letter: Char) -> Bool {
  latin_twin(letter) is 'O' | 'o' | 'I' | 'l' | '|'
}

// The letters that a digit may stand for, in a word of capitals or of small letters.
pub table letters_like(digit: Char, is_capital: Bool) -> Str {
  '0'        | true  => "O"
  '0'        | false => "o"
  '1' or '|' | true  => "I"
  '1' or '|' | false => "li"
  '5'        | true  => "S"
  '5'        | false => "s"
  '8'        | true  => "B"
  _          | _     => ""
}

// The digits that this one turns into when a stroke is lost or a gap is filled in.
pub table similar_digits(digit: Char) -> Str {
  '0' => "689"
  '1' => "7"
  '2' => "7"
  '3' => "8"
  '4' => "9"
  '5' => "68"
  '6' => "058"
  '7' => "12"
  '8' => "03569"
  '9' => "048"
  _   => ""
}

// A scanner's mistake can go either way.
claim every a in "0123456789".char_list() {
  every b in similar_digits(a).char_list() { similar_digits(b).char_list().has(a) }
}

// The text with each look-alike letter read as its likeliest digit.
pub fn as_digits(text: Str) -> Text {
  text_of(text.char_list().map(c => digits_like(c).char_list().first() else c))
}

// Two words have the same outline if a scanner could take one for the other, whatever their case.
pub fn outline(word: Str) -> Text {
  var shape = ""
  for c in word.chars {
    shape.push_char(match latin_twin(c).lower_ascii() {
      '0' => 'o'
      '1' | 'i' | '|' => 'l'
      '2' => 'z'
      '5' => 's'
      '6' => 'g'
      '8' => 'b'
      other => other
    })
  }

  shape.replace("rn", "m")
}

pub fn text_of(characters: [Char]) -> Text { characters.map(c => "{c}").join("") }

// The word with its character at this position replaced.
pub fn swapped(word: Str, at: Int, replacement: Char) -> Text {
  var characters = word.char_list()
  characters[at] = replacement
  text_of(characters)
}

expect foreign_letters.size == latin_letters.size
expect as_digits("£1,2O5.Bl") == "£1,205.81"
expect as_digits("1\u{41e}") == "10"
expect outline("T0TAL") == outline("TotaI") and outline("arnount") == outline("Amount")
expect outline("total") != outline("tonal")
