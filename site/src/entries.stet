// Reads what each line is, going by its own words and those above it. Which of the rows then count
// is for reader.stet to say.
import ./headings { Headings, read_headings }
import ./labels {
  Phrase, Role, deciding_words, is_deduction, is_note_on_total, phrase_of, role_of, summary_words,
  telling_words,
}
import ./lookalikes { as_digits }
import ./numbers { has_digit, is_amount, looks_like_amount, read_thousandths, split_currency }
import ./pricing { misread_quantity, read_pricing }
import ./rates { first_rate, is_usable_rate }
import ./rows { Row, has_words_from }
import ./signs { has_minus }
import ./words { Line, Word, are_numbered, dollar_name, is_from, joined }

// A line of just words may be the label of an amount that's alone below it.
pub type Entry = blank | row(Row) | headings(Headings) | words(List<Word>)

pub fn Entry.as_row(self) -> Row? {
  if self is :row(row) { row } else { none }
}

fn last_with_words(entries: [Entry]) -> read Entry? { entries.last_where(it => it is not :blank) }

// The label of an amount that's alone under these lines. `label_above` has to guess that from the
// lines' words, but here it's known which of them are rows or headings.
fn lent_label(entries: [Entry]) -> [Word] {
  if last_with_words(entries) is some(:words(words)) { words } else { [] }
}

// Whether the last of them with any words is a total or an amount due.
fn ends_in_a_total(entries: [Entry]) -> Bool {
  last_with_words(entries) is some(:row(row)) and row.role.is_total_or_due()
}

// A number such as "4500" or "45.0" counts as an amount only where one is plainly expected. That's
// how an amount looks when its point or a digit has been lost.
pub fn is_amount_after(word: Word, earlier: [Word]) -> Bool {
  if is_amount(word) { return true }
  number = as_digits(split_currency(word.text).number)
  if number.size < 3 or is_usable_rate(word) or read_thousandths(number) is none { return false }
  if not has_digit(word.text) { return false }

  previous = earlier.last() else return false
  label = deciding_words(phrase_of(earlier))
  allowed = summary_words.plus(Phrase(dollar_name(previous.text, word)))
  looks_like_amount(previous.text) or (label.has_only(allowed) and role_of(label).is_a_total())
}

// `above` has an entry for each line before this one.
fn read_row(line: Line, above: [Entry], headings: Headings?) -> Row? {
  claim if result is some(row) {
    line.words.has(row.amount)
      and (if row.pricing is some(it) { line.words.has(it.quantity) and line.words.has(it.price) })
      and (if row.rate is some(rate) { line.words.has(rate) or lent_label(above).has(rate) })
  }

  words = telling_words(line)
  amount = try words.last()
  earlier = words[..words.size - 1]
  if not is_amount_after(amount, earlier) { return none }

  misread = misread_quantity(earlier, headings)
  pricing = read_pricing(earlier, headings, misread)
  label = (if earlier.is_empty() { lent_label(above) } else { earlier }).filter(
    word => word != pricing?.quantity and not looks_like_amount(word.text)
  )
  phrase = phrase_of(label)
  follows_total = label.first() is some(first) and ends_in_a_total(above[..first.line - 1])
  is_note = follows_total and pricing is none and is_note_on_total(phrase)
  role: Role = if is_note { :remark } else { role_of(phrase) }
  Row {
    label: joined(label),
    role: if pricing is none or role is :discount { role } else { :item },
    amount,
    has_minus: has_minus(line, amount),
    is_deduction: is_deduction(phrase),
    pricing,
    rate: first_rate(label),
    misread_quantity: misread,
  }
}

fn read_entry(line: Line, above: [Entry], headings: Headings?) -> Entry {
  if line.words.is_empty() { return :blank }
  if read_row(line, above, headings) is some(row) { return :row(row) }
  if read_headings(line) is some(found) { return :headings(found) }
  :words(telling_words(line))
}

pub spec fn is_entry_for(entry: Entry, number: Int, lines: [Line]) -> Bool {
  match entry {
    :row(row) => row.amount.line == number and has_words_from(row, lines)
    :words(words) => every word in words { is_from(word, lines) }
    :blank | :headings(_) => true
  }
}

// There's one for each line.
pub fn read_entries(lines: [Line]) -> List<Entry> {
  proved require are_numbered(lines)
  claim every at, entry in result { is_entry_for(entry, at + 1, lines) }

  var entries = List<Entry>()
  var headings: Headings? = none
  for done, line in lines {
    invariant entries.size == done
    invariant every at, entry in entries { is_entry_for(entry, at + 1, lines) }

    entry = read_entry(line, entries, headings)
    if entry is :headings(found) { headings = found }
    entries.push(entry)
  }

  entries
}
