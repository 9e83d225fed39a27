// Works out what each character of a word may have been, if the word is meant for an amount, for a
// code or for letters. readings.stet says which of those are tried, and in what order.
import unicode
import ./dates { is_digits_in_parts, is_misread_day }
import ./lookalikes {
  as_digits, digits_like, is_close_to_a_digit, is_digit_like, is_mark, latin_twin, letters_like,
}
import ./numbers { read_cents, read_thousandths, split_currency, with_marks_mended }
import ./sums { Unit }

// For each character of a word, those that it may have been, with the likeliest first.
pub type Pattern = List<Text>

// Every word that fits the pattern, with the likeliest first. Each open character doubles them, so
// once there are `limit`, only its likeliest is followed.
pub fn combinations(pattern: [Text], limit: Int) -> List<Text> {
  var found: List<Text> = [""]
  for possible in pattern {
    followed = if found.size < limit { possible[..] } else { possible.first_chars(1) }
    found = found.flat_map(start => followed.char_list().map(c => "{start}{c}"))
  }

  found
}

fn unchanged(c: Char) -> Text { "{c}" }

fn as_a_digit(c: Char) -> Text {
  if digits_like(c).is_empty() { "{c}" } else { digits_like(c) }
}

// Each way to take a word for a number. Only digits are left open, so every combination can be
// read.
pub fn number_patterns(word: Str, unit: Unit) -> List<Pattern> {
  priced = split_currency(word)
  (scanned, likeliest) = (priced.number.char_list(), as_digits(priced.number))
  mended = (if unit is :cents { with_marks_mended(likeliest) } else { likeliest }).char_list()
  number = List.filled_by(scanned.size, at => {
    as_a_digit(if is_mark(scanned[at]) { mended[at] } else { scanned[at] })
  })

  (before, after) = (priced.before.char_list(), priced.after.char_list())
  var ways: List<Pattern> = [before.map(unchanged) + number + after.map(unchanged)]
  if unit is :cents and word.strip_prefix("S") is some(rest) {
    ways.insert(0, "${rest}".char_list().map(as_a_digit))
  }

  ways.filter(pattern => {
    reading = combinations(pattern, 1)[0]
    (if unit is :cents { read_cents(reading) } else { read_thousandths(reading) }) is not none
  })
}

// Whether the run of letters at this position, among runs of digits, is likely to be digits too.
fn is_stray(runs: [[Char]], at: Int) -> Bool {
  run = runs[at]
  if run[0].is_digit() or runs.size == 1 { return false }
  run.all(is_close_to_a_digit) or (0 < at < runs.size - 1 and run is [only] and is_digit_like(only))
}

// Whether a part is a number that has no digit left, as in "1,OOO" or a bare "lO".
fn is_all_strays(part: [Char], word: [Char]) -> Bool {
  if word.any(c => c.is_digit()) { return part.all(is_close_to_a_digit) }
  word.size > 1 and word.has('O') and word.all(c => c is 'O' | 'l')
}

// A part is what lies between a word's marks, as "2O41" does in "INV-2O41".
fn part_as_code(part: [Char], word: [Char]) -> Pattern {
  if is_all_strays(part, word) { return part.map(as_a_digit) }

  runs = part.chunks_by(c => c.is_digit())
  strays = List.filled_by(runs.size, at => is_stray(runs, at))
  if strays.has(true) and part.all(is_digit_like) { return part.map(as_a_digit) }
  List
    .filled_by(runs.size, at => runs[at].map(c => if strays[at] { as_a_digit(c) } else { "{c}" }))
    .flatten()
}

// The pattern of a word that's meant for a number or a code.
pub fn code_pattern(word: [Char]) -> Pattern {
  is_all_digits = is_digits_in_parts(word)
  word.chunks_by(is_mark).flat_map(part => {
    if is_misread_day(part) { return part[..2].map(as_a_digit) + part[2..].map(unchanged) }
    if is_all_digits { part.map(as_a_digit) } else { part_as_code(part, word) }
  })
}

// The same, with the letters before its first digit as they were scanned. A run of just O, I and l
// is likelier to be digits than a prefix.
pub fn prefixed_pattern(word: [Char]) -> Pattern {
  runs = word[..(word.find_where(c => c.is_digit()) else 0)].chunks_by(is_mark)
  is_kept = runs.flat_map(run => List.filled(run.size, not run.all(is_close_to_a_digit)))
  var pattern = code_pattern(word)
  for at, c in word {
    if is_kept.get(at) == true { pattern[at] = unchanged(c) }
  }

  pattern
}

// Whether an O, I or l is at this position, with two letters before it and a digit after.
fn joins_a_number(characters: [Char], at: Int) -> Bool {
  [first, second, letter, next] = characters.slice(at - 2, at + 2) else return false
  is_close_to_a_digit(letter) and next.is_digit() and [first, second].all(unicode.is_letter)
}

// The prefixed pattern of a word such as "INVO0418", whose O may be a digit too. It's none if the
// word has no such letter.
pub fn joined_pattern(word: [Char]) -> Pattern? {
  var pattern = prefixed_pattern(word), has_join = false
  for at, c in word {
    if not joins_a_number(word, at) or pattern[at] != unchanged(c) { continue }
    pattern[at] = "{digits_like(c)}{c}"
    has_join = true
  }

  if has_join { pattern } else { none }
}

// Codes such as "SW1A", "Cat5" and "5kg" are meant, so a digit needs enough letters round it.
fn is_word_with_digits(part: [Char], is_capitals: Bool) -> Bool {
  letters = part.count(unicode.is_letter)
  if letters < 3 or letters < part.size - letters { return false }
  if part.any(c => not unicode.is_letter(c) and letters_like(c, is_capitals).is_empty()) {
    return false
  }

  if unicode.is_letter(part[0]) and unicode.is_letter(part[part.size - 1]) {
    return letters > 3 or not is_capitals or part.has('0')
  }

  letters >= 5 and part.size - letters == 1
}

fn part_as_letters(part: [Char]) -> Pattern {
  is_latin = part.any(c => c is 'a'..='z' | 'A'..='Z')
  letters = part.map(c => if is_latin { latin_twin(c) } else { c })
  is_capitals = not letters.any(unicode.is_lower)
  if not is_word_with_digits(letters, is_capitals) { return letters.map(unchanged) }

  List.filled_by(letters.size, at => {
    like = letters_like(letters[at], is_capitals or at == 0)
    if like.is_empty() { "{letters[at]}" } else { like }
  })
}

// The pattern of a word that's meant to be all letters.
pub fn letter_pattern(word: [Char]) -> Pattern { word.chunks_by(is_mark).flat_map(part_as_letters) }
