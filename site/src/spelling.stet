// Says characters in words that can't be taken for one another, whatever a screen reader's settings
// for capitals and punctuation.
import unicode
import ./lookalikes { latin_twin }

const digit_names = "zero one two three four five six seven eight nine".words().list()

const letter_names = (
  "Alpha Bravo Charlie Delta Echo Foxtrot Golf Hotel India Juliet Kilo Lima Mike November Oscar "
    + "Papa Quebec Romeo Sierra Tango Uniform Victor Whiskey X-ray Yankee Zulu"
).split_text(" ").map(name => "{name}")

table mark_name(mark: Char) -> Str? {
  ' '  => "space"
  '\t' => "tab"
  '.'  => "point"
  ','  => "comma"
  '-'  => "dash"
  '/'  => "slash"
  '|'  => "vertical bar"
  '\'' => "apostrophe"
  '"'  => "quote"
  ':'  => "colon"
  ';'  => "semicolon"
  '!'  => "exclamation mark"
  '?'  => "question mark"
  '('  => "open bracket"
  ')'  => "close bracket"
  '#'  => "hash"
  '%'  => "percent sign"
  '&'  => "ampersand"
  '*'  => "star"
  '+'  => "plus sign"
  '='  => "equals sign"
  '@'  => "at sign"
  '_'  => "underscore"
  '$'  => "dollar sign"
  '£'  => "pound sign"
  '€'  => "euro sign"
  '×'  => "times sign"
  _    => none
}

fn case_of(letter: Char) -> Str {
  if unicode.is_upper(letter) { "capital" } else { "small" }
}

fn alphabet_of(twin: Char) -> Str {
  if twin < '\u{400}' { "Greek" } else { "Cyrillic" }
}

// The spelling alphabet's word for a letter from A to Z.
fn code_word(letter: Char) -> Text? {
  place = try letter.to_digit(36)
  try letter_names.get(place - 10)
}

// A character's name, as in "zero" or "capital Oscar".
pub fn name(c: Char) -> Text {
  if c.to_digit(10) is some(digit) { return digit_names[digit] }
  if code_word(c) is some(word) { return "{case_of(c)} {word}" }
  if mark_name(c) is some(mark) { return mark }
  if latin_twin(c) != c {
    return "{alphabet_of(c)} look-alike of {name(latin_twin(c))}"
  }

  code = "code {u32(c)}"
  if unicode.is_letter(c) { "letter {c} with {code}" } else { "symbol with {code}" }
}

// A longer name for the character that's in doubt, which says what kind of character it is.
pub fn full_name(c: Char) -> Text {
  if c.is_digit() { return "digit {name(c)}" }
  word = code_word(c) else return name(c)
  "{case_of(c)} letter {c.upper_ascii()} as in {word}"
}

pub fn spell(text: Str) -> Text {
  if text.is_empty() { "nothing" } else { text.char_list().map(name).join(", ") }
}

// The positions at which two words of the same length differ.
pub fn differing_positions(a: Str, b: Str) -> List<Int>? {
  (first, second) = (a.char_list(), b.char_list())
  if first.size != second.size { return none }
  List.filled_by(first.size, i => i).filter(i => first[i] != second[i])
}

// Says how to get from one text to the other, since by ear the two often sound the same.
pub fn difference(from: Str, to: Str) -> Text {
  (was, now) = (from.char_list(), to.char_list())
  if differing_positions(from, to) is some(positions) and 1 <= positions.size <= 3 {
    return positions
      .map(i => "character {i + 1}, {full_name(was[i])}, becomes {full_name(now[i])}")
      .join("; ")
  }

  start = from.common_prefix(to)
  end = from[start.size..].common_suffix(to[start.size..])
  removed = from[start.size..from.size - end.size]
  added = to[start.size..to.size - end.size]
  position = start.char_count() + 1
  if removed.is_empty() { return "{spell(added)} goes in at character {position}" }
  if added.is_empty() { return "{spell(removed)} comes out at character {position}" }
  "from character {position}, {spell(removed)} becomes {spell(added)}"
}
