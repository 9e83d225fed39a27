// Spots a word whose characters don't belong together, and says how it may have been printed.
import unicode
import ./dates { is_digits_in_parts, is_misread_day }
import ./lookalikes {
  as_digits, digits_like, is_close_to_a_digit, is_digit_like, is_mark, latin_twin, letters_like,
  outline, swapped, text_of,
}
import ./numbers { read_cents, read_thousandths, split_currency, with_marks_mended }
import ./sums { Unit }

// Each open choice doubles a word's readings, so past this many only its likeliest is followed.
pub const max_readings = 16

// A slip such as "lnvoice" has no digit to give it away, so these words are known by heart.
const invoice_words = Map.of(
  (
    "account address amount attention balance bank bill billing charge company credit customer "
      + "date delivery deposit description discount email including information installation "
      + "invoice issued item items limited number order paid payable payment please price "
      + "purchase quantity quote receipt reference remittance service services shipping statement "
      + "subtotal supplier supplies telephone terms total unit within"
  ).split_text(" "),
  word => (outline(word), "{word}"),
)

// Every way to pick one character from each of the choices, with the likeliest first.
fn combinations(choices: [Text], limit: Int) -> List<Text> {
  var found: List<Text> = [""]
  for choice in choices {
    options = if found.size < limit { choice[..] } else { choice.first_chars(1) }
    found = found.flat_map(start => options.char_list().map(c => "{start}{c}"))
  }

  found
}

fn unchanged(c: Char) -> Text { "{c}" }

fn digit_choice(c: Char) -> Text {
  if digits_like(c).is_empty() { "{c}" } else { digits_like(c) }
}

// Each way to take a word for a number, as the choices for each of its characters. Only digits are
// left open, so every combination can be read.
pub fn number_choices(word: Str, unit: Unit) -> List<List<Text>> {
  priced = split_currency(word)
  (scanned, likeliest) = (priced.number.char_list(), as_digits(priced.number))
  mended = (if unit is :cents { with_marks_mended(likeliest) } else { likeliest }).char_list()
  number = List.filled_by(scanned.size, at => {
    digit_choice(if is_mark(scanned[at]) { mended[at] } else { scanned[at] })
  })

  (before, after) = (priced.before.char_list(), priced.after.char_list())
  var ways: List<List<Text>> = [before.map(unchanged) + number + after.map(unchanged)]
  if unit is :cents and word.strip_prefix("S") is some(rest) {
    ways.insert(0, "${rest}".char_list().map(digit_choice))
  }

  ways.filter(choices => {
    reading = combinations(choices, 1)[0]
    (if unit is :cents { read_cents(reading) } else { read_thousandths(reading) }) is not none
  })
}

// The ways to read a word that has to be a number, since it's an amount or is part of a sum.
pub fn number_readings(word: Str, unit: Unit, limit: Int = max_readings) -> List<Text> {
  number_choices(word, unit).flat_map(choices => combinations(choices, limit))
}

// Whether the run of letters at this position, among runs of digits, is likely to be digits too.
fn is_stray(runs: [[Char]], at: Int) -> Bool {
  run = runs[at]
  if run[0].is_digit() or runs.size == 1 { return false }
  run.all(is_close_to_a_digit) or (0 < at < runs.size - 1 and run is [only] and is_digit_like(only))
}

// Whether a part is a number that has no digit left, as in "1,OOO" or a bare "lO".
fn is_all_strays(part: [Char], word: [Char]) -> Bool {
  if word.any(c => c.is_digit()) { return part.all(is_close_to_a_digit) }
  word.size > 1 and word.has('O') and word.all(c => c is 'O' | 'l')
}

// A part is what lies between a word's marks, as "2O41" does in "INV-2O41".
fn digit_choices(part: [Char], word: [Char]) -> List<Text> {
  if is_all_strays(part, word) { return part.map(digit_choice) }

  runs = part.chunks_by(c => c.is_digit())
  strays = List.filled_by(runs.size, at => is_stray(runs, at))
  if strays.has(true) and part.all(is_digit_like) { return part.map(digit_choice) }
  List
    .filled_by(runs.size, at => runs[at].map(c => if strays[at] { digit_choice(c) } else { "{c}" }))
    .flatten()
}

// Codes such as "SW1A", "Cat5" and "5kg" are meant, so a digit needs enough letters round it.
fn is_word_with_digits(part: [Char], is_capitals: Bool) -> Bool {
  letters = part.count(unicode.is_letter)
  if letters < 3 or letters < part.size - letters { return false }
  if part.any(c => not unicode.is_letter(c) and letters_like(c, is_capitals).is_empty()) {
    return false
  }

  if unicode.is_letter(part[0]) and unicode.is_letter(part[part.size - 1]) {
    return letters > 3 or not is_capitals or part.has('0')
  }

  letters >= 5 and part.size - letters == 1
}

fn letter_choices(part: [Char]) -> List<Text> {
  is_latin = part.any(c => c is 'a'..='z' | 'A'..='Z')
  letters = part.map(c => if is_latin { latin_twin(c) } else { c })
  is_capitals = not letters.any(unicode.is_lower)
  if not is_word_with_digits(letters, is_capitals) { return letters.map(unchanged) }

  List.filled_by(letters.size, at => {
    like = letters_like(letters[at], is_capitals or at == 0)
    if like.is_empty() { "{letters[at]}" } else { like }
  })
}

// The choices for each character of a word, if it's meant for a number or a code.
fn code_choices(word: [Char]) -> List<Text> {
  is_all_digits = is_digits_in_parts(word)
  word.chunks_by(is_mark).flat_map(part => {
    if is_misread_day(part) {
      return part[..2].map(digit_choice) + part[2..].map(unchanged)
    }

    if is_all_digits { part.map(digit_choice) } else { digit_choices(part, word) }
  })
}

// The same, with the letters before its first digit as they were scanned. A run of just O, I and l
// is likelier to be digits than a prefix.
fn prefixed_choices(word: [Char]) -> List<Text> {
  runs = word[..(word.find_where(c => c.is_digit()) else 0)].chunks_by(is_mark)
  is_kept = runs.flat_map(run => List.filled(run.size, not run.all(is_close_to_a_digit)))
  var choices = code_choices(word)
  for at, c in word {
    if is_kept.get(at) == true { choices[at] = unchanged(c) }
  }

  choices
}

// The word that's known by heart and has this one's outline, in this one's capitals.
fn known_spelling(word: Str) -> Text? {
  known = (try invoice_words.get(outline(word))).char_list()
  scanned = word.replace("rn", "m").char_list()
  if scanned.size != known.size { return none }

  is_capitals = scanned.count(unicode.is_upper) > scanned.count(unicode.is_lower)
  text_of(List.filled_by(known.size, at => {
    c = scanned[at]
    if c.lower_ascii() == known[at] {
      c
    } else if is_capitals or (at == 0 and known[0] != 'm') {
      known[at].upper_ascii()
    } else {
      known[at]
    }
  }))
}

// Whether a single letter is at this position, and is at one end of four or more digits.
fn ends_a_number(characters: [Char], at: Int) -> Bool {
  (before, after) = (characters[..at].last_items(4), characters[at + 1..].first_items(4))
  is_single = not (before.last_items(1) + after.first_items(1)).any(unicode.is_letter)
  is_single and [before, after].any(side => side.size == 4 and side.all(c => c.is_digit()))
}

// The readings of a word such as "4031882S". Such a letter is often meant, so this is only asked of
// a word that's labeled as a number.
fn end_readings(word: Str) -> List<Text> {
  characters = word.char_list()
  var readings = List<Text>()
  for at, c in characters {
    if digits_like(c).is_empty() or not ends_a_number(characters, at) { continue }
    for digit in digits_like(c).chars { readings.push(swapped(word, at, digit)) }
  }

  readings
}

// Whether an O, I or l is at this position, with two letters before it and a digit after.
fn joins_a_number(characters: [Char], at: Int) -> Bool {
  [first, second, letter, next] = characters.slice(at - 2, at + 2) else return false
  is_close_to_a_digit(letter) and next.is_digit() and [first, second].all(unicode.is_letter)
}

// The readings of a word such as "INVO0418", which mend its other slips too. As for a letter at a
// number's end, this is only asked of a word that's labeled as a number.
fn join_readings(word: Str, limit: Int) -> List<Text> {
  characters = word.char_list()
  var choices = prefixed_choices(characters), has_join = false
  for at, c in characters {
    if not joins_a_number(characters, at) or choices[at] != unchanged(c) { continue }
    choices[at] = "{digits_like(c)}{c}"
    has_join = true
  }

  if has_join {
    combinations(choices, limit).filter(reading => reading != word)
  } else {
    []
  }
}

// The other ways to read a word that isn't an amount. There are none if it looks right.
pub fn word_readings(word: Str, limit: Int = max_readings) -> List<Text> {
  if known_spelling(word) is some(known) {
    return if known == word { [] } else { [known] }
  }

  characters = word.char_list()
  var ways: List<List<Text>> = [code_choices(characters)]
  if not is_digits_in_parts(characters) {
    ways.push(characters.chunks_by(is_mark).flat_map(letter_choices))
  }

  var readings = List<Text>()
  for choices in ways {
    for reading in combinations(choices, limit) {
      if reading != word { readings.push_unique(reading) }
    }
  }

  readings
}

// The readings of a word such as "GB12345O789" that keep its prefix, where its others would take
// that for digits too.
pub fn prefixed_readings(word: Str, limit: Int) -> List<Text> {
  characters = word.char_list()
  choices = prefixed_choices(characters)
  if choices == code_choices(characters) or known_spelling(word) is not none { return [] }
  combinations(choices, limit).filter(reading => reading != word)
}

// The readings that she's offered for a word that isn't an amount.
pub fn offered_readings(word: Str, limit: Int, is_labeled: Bool) -> List<Text> {
  var found = word_readings(word, limit)
  if not found.is_empty() {
    found = prefixed_readings(word, limit) + found
  } else if is_labeled {
    found = end_readings(word)
  }

  if is_labeled { found += join_readings(word, limit) }
  var readings = List<Text>()
  for reading in found { readings.push_unique(reading) }
  readings
}
