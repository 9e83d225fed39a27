// Says how a suspect word may have been printed, going by its looks, and puts those readings in
// order. The sums may then add to them, and rank one repair above another.
import unicode
import ./dates { is_digits_in_parts }
import ./lookalikes { digits_like, outline, swapped, text_of }
import ./patterns {
  code_pattern, combinations, joined_pattern, letter_pattern, number_patterns, prefixed_pattern,
}
import ./sums { Unit }

// A word's readings of one kind are cut at about this many.
pub const max_readings = 16

// Whether a search has readings that aren't offered, which a higher limit would find.
pub fn are_cut(offered: [Text], search: fn(Int) -> List<Text>) -> Bool {
  search(max_readings + offered.size).size > offered.size
}

fn distinct(readings: [Text]) -> List<Text> {
  var found = List<Text>()
  for reading in readings { found.push_unique(reading) }
  found
}

fn other_readings(word: Str, pattern: [Text], limit: Int) -> List<Text> {
  combinations(pattern, limit).filter(reading => reading != word)
}

// The ways to read a word that has to be a number, since it's an amount or is part of a sum.
pub fn number_readings(word: Str, unit: Unit, limit: Int = max_readings) -> List<Text> {
  number_patterns(word, unit).flat_map(pattern => combinations(pattern, limit))
}

// A slip such as "lnvoice" has no digit to give it away, so these words are known by heart.
const invoice_words = Map.of(
  (
    "account address amount attention balance bank bill billing charge company credit customer "
      + "date delivery deposit description discount email including information installation "
      + "invoice issued item items limited number order paid payable payment please price "
      + "purchase quantity quote receipt reference remittance service services shipping statement "
      + "subtotal supplier supplies telephone terms total unit within"
  ).split_text(" "),
  word => (outline(word), "{word}"),
)

// The word that's known by heart and has this one's outline, in this one's capitals.
fn known_spelling(word: Str) -> Text? {
  known = (try invoice_words.get(outline(word))).char_list()
  scanned = word.replace("rn", "m").char_list()
  if scanned.size != known.size { return none }

  is_capitals = scanned.count(unicode.is_upper) > scanned.count(unicode.is_lower)
  text_of(List.filled_by(known.size, at => {
    c = scanned[at]
    if c.lower_ascii() == known[at] {
      c
    } else if is_capitals or (at == 0 and known[0] != 'm') {
      known[at].upper_ascii()
    } else {
      known[at]
    }
  }))
}

// The readings that a word's own characters suggest. There are none if it looks right.
//
// These are evidence as well as offers, since they decide what's a damaged amount, a figure or
// money. So a reading that's only there to be offered mustn't be added here. With the prefixed
// "B60.00" among them, "B6O.00" would be an amount that a stray B has damaged, and not a plain
// 860.00.
pub fn word_readings(word: Str, limit: Int = max_readings) -> List<Text> {
  if known_spelling(word) is some(known) {
    return if known == word { [] } else { [known] }
  }

  characters = word.char_list()
  as_code = other_readings(word, code_pattern(characters), limit)
  if is_digits_in_parts(characters) { return as_code }
  distinct(as_code + other_readings(word, letter_pattern(characters), limit))
}

// The readings of a word such as "GB12345O789" that keep its prefix, where its others would take
// that for digits too. A word that looks right has none.
fn prefixed_readings(word: Str, limit: Int) -> List<Text> {
  characters = word.char_list()
  pattern = prefixed_pattern(characters)
  if pattern == code_pattern(characters) or known_spelling(word) is not none { return [] }
  other_readings(word, pattern, limit)
}

// The ways to mend any of these words. Those that keep a prefix change the least, so they come
// first.
fn mended_readings(words: [Text], limit: Int) -> List<Text> {
  plain = words.flat_map(word => word_readings(word, limit))
  if plain.is_empty() { return [] }
  distinct(words.flat_map(word => prefixed_readings(word, limit)) + plain)
}

// Whether a single letter is at this position, and is at one end of four or more digits.
fn ends_a_number(characters: [Char], at: Int) -> Bool {
  (before, after) = (characters[..at].last_items(4), characters[at + 1..].first_items(4))
  is_single = not (before.last_items(1) + after.first_items(1)).any(unicode.is_letter)
  is_single and [before, after].any(side => side.size == 4 and side.all(c => c.is_digit()))
}

// The readings of a word such as "4031882S".
fn end_readings(word: Str) -> List<Text> {
  characters = word.char_list()
  var readings = List<Text>()
  for at, c in characters {
    if digits_like(c).is_empty() or not ends_a_number(characters, at) { continue }
    for digit in digits_like(c).chars { readings.push(swapped(word, at, digit)) }
  }

  readings
}

// The readings that she's offered for a word that needn't be a number. A letter at a number's end,
// or where it joins its prefix, is often meant, so that's only doubted after a label.
pub fn offered_readings(word: Text, limit: Int, is_labeled: Bool) -> List<Text> {
  mended = mended_readings([word], limit)
  if not is_labeled { return mended }

  at_end: List<Text> = if mended.is_empty() { end_readings(word) } else { [] }
  at_join = joined_pattern(word.char_list()).map(it => other_readings(word, it, limit)) else []
  distinct(mended + at_end + at_join)
}

// The readings that she's offered for a reference that's spelled in these ways. A spelling with
// mixed characters is the least likely, however often it appears.
pub fn agreed_readings(spellings: [Text], limit: Int) -> List<Text> {
  sound = spellings.filter(it => word_readings(it).is_empty())
  distinct(sound + mended_readings(spellings, limit) + spellings)
}
