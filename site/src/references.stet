// Finds reference numbers that seem to be one and the same, but aren't spelled alike.
import unicode
import ./dates { is_one_word_date }
import ./labels { Phrase, phrase_of }
import ./lookalikes { digits_like, is_close_to_a_digit, outline, similar_digits }
import ./numbers { has_digit, is_amount }
import ./words { Line, Word, are_numbered, is_from, is_on }

// One way that a reference is written, and every place where it's written so. `opening` is the
// part that isn't in doubt, as the "INV-" of "INV-20418" isn't beside "20413".
pub data Spelling { key text: Text, words: List<Word>, opening: Text }

pub fn Spelling.number(self) -> Str { @text.trim_prefix(@opening) }

table Label | words: Str {
  invoice   | "invoice inv reference ref quote quoting"
  order     | "order po"
  account   | "account acct customer iban"
  phone     | "tel phone telephone call"
  fax       | "fax"
  // It only labels the number that comes straight after it, which `sort_code_at` finds.
  sort_code | ""
}

const label_phrases = Label.all.map(label => (label, Phrase(label.words)))

const sort_code_labels = ["sort code", "sortcode"].flat_map(
  label => ["", "no", "number", "is"].map(next => Phrase("{label} {next}"))
)

// `is_priced` says that its line has an amount, as a product's code does.
type Mention {
  word: Word,
  characters: List<Char>,
  opening: List<Char>,
  label: Label?,
  is_priced: Bool,
}

fn is_dash(c: Char) -> Bool { c is '-' | '/' | '.' }

// Its opening is the letters that it starts with, and any dash after them.
fn Mention.new(word: Word, label: Label?, is_priced: Bool) -> Mention {
  characters = word.text.char_list()
  letters = characters.find_where(c => not unicode.is_letter(c)) else 0
  size = if letters > 0 and is_dash(characters[letters]) { letters + 1 } else { letters }
  Mention { word, opening: characters[..size].list(), characters, label, is_priced }
}

fn label_before(words: [Word]) -> Label? {
  for word in reverse words.last_items(3) {
    phrase = Phrase(word.text)
    if label_phrases.first_where(it => phrase.has_any(it.1)) is some((label, _)) { return label }
  }

  none
}

fn words_above(lines: [Line], index: Int) -> [Word] {
  if index == 0 { [] } else { lines[index - 1].words }
}

// The words with a digit that follow an invoice, order or account label. For a word that's alone on
// its line, the label may end the line above.
pub fn labeled_numbers(lines: [Line]) -> Set<Text> {
  var numbers = Set<Text>()
  for index, line in lines {
    for at, word in line.words {
      if not has_digit(word.text) { continue }
      is_alone = line.words.size == 1
      label = label_before(if is_alone { words_above(lines, index) } else { line.words[..at] })
      if label is some(:invoice | :order | :account) { numbers.add(word.text) }
    }
  }

  numbers
}

// It may have letters, but needs enough digits not to be a quantity. A date passes too, since a
// sort code is shaped like one.
fn could_be_a_code(word: Word) -> Bool {
  digits = word.text.char_list().count(c => c.is_digit())
  word.text.size >= 4 and digits >= 3 and not is_amount(word)
}

fn is_reference(word: Word) -> Bool { could_be_a_code(word) and not is_one_word_date(word.text) }

fn is_pair(word: Word) -> Bool {
  word.text.char_list() is [first, second] and (first.is_digit() or second.is_digit())
}

// A sort code is shaped like a date, so only its label gives it away. That may end the line above,
// and the code may be three words, as in "20 45 77".
fn sort_code_at(line: Line, at: Int, above: [Word]) -> Word? {
  var code = line.words[at]
  if line.words[at..] is [_, second, third, ..] and [code, second, third].all(is_pair) {
    code = line.word_between(code.at, third.end())
  }

  if not could_be_a_code(code) { return none }
  before = phrase_of((if at == 0 { above } else { line.words[..at] }).last_items(3))
  if sort_code_labels.any(label => before.ends_with(label)) { code } else { none }
}

fn mentions_on(line: Line, above: [Word]) -> List<Mention> {
  claim every mention in result { line.words.has(mention.word) or is_on(mention.word, line) }

  is_priced = line.words.any(is_amount)
  var mentions = List<Mention>()
  for at, word in line.words {
    if sort_code_at(line, at, above) is some(code) {
      // In "Sort code 1s 20 45 77", what seemed to start the code was the end of its label.
      mentions.retain(earlier => earlier.word.end() <= code.at)
      mentions.push(Mention(code, :sort_code, is_priced))
      continue
    }

    if not is_reference(word) { continue }

    // A label on the line above is this number's, unless it has one of its own there.
    is_below_label = line.words.size == 1 and not above.last_items(1).any(could_be_a_code)
    label = label_before(if is_below_label { above } else { line.words[..at] })

    // Four characters with no label are more likely a year or a quantity.
    if label is none and word.text.size < 5 { continue }
    mentions.push(Mention(word, label, is_priced))
  }

  mentions
}

fn are_drawn_alike(a: Char, b: Char) -> Bool {
  outline("{a}") == outline("{b}")
    or digits_like(a).contains("{b}")
    or digits_like(b).contains("{a}")
}

// Whether the spellings differ only by look-alikes, and so can't be different numbers.
pub fn are_one_number(spellings: [Spelling]) -> Bool {
  texts = spellings.map(spelling => spelling.number().char_list())
  texts.all(a => texts.all(b => {
    a.size == b.size and List.filled_by(a.size, at => are_drawn_alike(a[at], b[at])).all(it => it)
  }))
}

fn is_one_short(shorter: [Char], longer: [Char]) -> Bool {
  if shorter.size + 1 != longer.size { return false }
  at = shorter.common_prefix(longer).size
  shorter[at..] == longer[at + 1..] and not is_dash(longer[at])
}

fn are_listed(a: Mention, b: Mention) -> Bool { a.is_priced and b.is_priced }

fn have_same_label(a: Mention, b: Mention) -> Bool {
  a.label is not none and a.label == b.label and not are_listed(a, b)
}

// Compares two copies, leaving out this many characters at the start of each. Neighbors in a series
// differ by a digit too, so that takes more evidence than a letter that's posing as one. Two codes
// in a list of items, or under different labels, are left alone.
fn differ(a: Mention, b: Mention, openings: (Int, Int)) -> Bool {
  has_same_label = have_same_label(a, b)
  (first, second) = (a.characters[openings.0..], b.characters[openings.1..])
  if first.size != second.size {
    return has_same_label and (is_one_short(first, second) or is_one_short(second, first))
  }

  var alike = 0, unlike = List<(Char, Char)>()
  for at, x in first {
    y = second[at]
    if x.lower_ascii() == y.lower_ascii() { continue }
    if are_drawn_alike(x, y) { alike += 1 } else { unlike.push((x, y)) }
    if unlike.size > 1 { return false }
  }

  [(x, y)] = unlike else return alike > 0
  may_be_same = (a.label is none or b.label is none) and not are_listed(a, b)
  has_same_label or (may_be_same and similar_digits(x).contains("{y}"))
}

// The size of a copy's opening, if it lacks the other's letters or just their dash.
fn shortened_opening(mention: Mention, other: Mention) -> Int? {
  if other.opening.is_empty() { return none }
  (short, full, last) = (mention.characters[..], other.characters[..], other.opening.size - 1)
  if short[0].is_digit() {
    // The B of "B0418" beside "80418" is a misread digit, and not an opening.
    is_misread = last == 0 and short.size == full.size and are_drawn_alike(short[0], full[0])
    return if is_misread { none } else { 0 }
  }

  // The O of "INVO0418" is a digit beside "INV-00418", where the numbers are then as long.
  next = try short.get(last)
  starts_number = next.is_digit() or (is_close_to_a_digit(next) and short.size + 1 == full.size)
  if not is_dash(full[last]) or not starts_number { return none }
  for at in 0..last {
    if short[at] != full[at] and not are_drawn_alike(short[at], full[at]) { return none }
  }

  last
}

// The sizes of the two openings, if only the numbers after them are to be compared.
fn unlike_openings(a: Mention, b: Mention) -> (Int, Int)? {
  if a.opening == b.opening or not have_same_label(a, b) { return none }
  if shortened_opening(a, b) is some(size) { return (size, b.opening.size) }
  (a.opening.size, try shortened_opening(b, a))
}

fn disagree(a: Mention, b: Mention) -> Bool {
  if unlike_openings(a, b) is some(openings) {
    if a.characters[openings.0..] == b.characters[openings.1..] { return false }
    if differ(a, b, openings) { return true }
  }

  differ(a, b, (0, 0))
}

// The opening of each spelling of one reference. There are none, and the whole of each is in doubt,
// unless two of them disagree just in their numbers.
fn openings_of(mentions: [Mention]) -> Map<Text, Text> {
  if mentions.all(it => it.opening == mentions[0].opening) { return Map() }
  distinct = Map.of(mentions, it => ((it.word.text, it.label, it.is_priced), it)).values()
  var sizes = Map<Text, Int>()
  for a in distinct {
    for b in distinct {
      if unlike_openings(a, b) is some(openings) and differ(a, b, openings) {
        sizes[a.word.text] = openings.0
        break
      }
    }
  }

  if sizes.is_empty() { return Map() }
  Map.of(distinct, a => {
    // An opening may be misread, as in "1NV-20418", and is then as long as that of its twin.
    twin: read Mention? = distinct.first_where(b => {
      sizes.has(b.word.text) and a.characters.size == b.characters.size and disagree(a, b)
    })

    size = sizes.get(a.word.text) else sizes.get(twin?.word.text else "") else a.opening.size
    (a.word.text, "{a.word.text.first_chars(size)}")
  })
}

// The spellings of one reference, with the commonest first.
fn spellings_of(mentions: [Mention]) -> List<Spelling> {
  claim every spelling in result {
    every word in spelling.words {
      any mention in mentions { mention.word == word }
    }
  }

  openings = openings_of(mentions)
  words = mentions.map(mention => mention.word).sorted_by(word => word.at)
  words
    .group_by(word => word.text)
    .map((text, copies) => Spelling { text, words: copies, opening: openings.get(text) else "" })
    .sorted_by(spelling => -spelling.words.size)
}

spec fn are_from(mentions: [Mention], lines: [Line]) -> Bool {
  every mention in mentions { is_from(mention.word, lines) }
}

// Each reference that's spelled in more than one way.
pub fn find_disagreements(lines: [Line]) -> List<List<Spelling>> {
  proved require are_numbered(lines)
  claim every spellings in result {
    every spelling in spellings {
      every word in spelling.words { is_from(word, lines) }
    }
  }

  var groups = List<List<Mention>>()
  mentions =
    List.filled_by(lines.size, index => mentions_on(lines[index], words_above(lines, index)))
  for mention in mentions.flatten() {
    invariant every group in groups { are_from(group, lines) }

    var joined: List<Mention> = [mention]
    for at in reverse 0..groups.size {
      invariant are_from(joined, lines) and every group in groups { are_from(group, lines) }

      if groups[at].any(other => other.word.text == mention.word.text or disagree(other, mention)) {
        joined.append(groups.remove(at))
      }
    }

    groups.push(joined)
  }

  groups.map(group => spellings_of(group)).filter(spellings => spellings.size > 1)
}
