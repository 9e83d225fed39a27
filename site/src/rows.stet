// Finds the lines that end in an amount, and the quantity and price on each.
import ./headings { Headings, read_headings }
import ./labels {
  Phrase, Role, deciding_words, is_brought_forward, is_carried_forward, is_carried_on, is_deduction,
  is_note_on_total, phrase_of, role_of, section_named, summary_words, telling_words,
}
import ./lookalikes { as_digits }
import ./numbers { has_digit, is_amount, looks_like_amount, read_thousandths, split_currency }
import ./pricing { Pricing, misread_quantity, read_pricing }
import ./rates { first_rate, is_usable_rate }
import ./signs { has_minus }
import ./words { Line, Word, are_numbered, dollar_name, is_from, joined }

// A deduction is taken off though it has no minus.
pub data Row {
  label: Text,
  role: Role,
  amount: Word,
  has_minus: Bool,
  is_deduction: Bool,
  pricing: Pricing? = none,
  rate: Word? = none,
  misread_quantity: Word? = none,
}

pub fn Row.is_negative(self) -> Bool {
  @has_minus or (not @role.is_a_total() and (@is_deduction or @role is :discount))
}

pub spec fn is_figure_on(word: Word, row: Row) -> Bool {
  word == row.amount
    or word == row.pricing?.quantity
    or word == row.pricing?.price
    or word == row.rate
}

pub spec fn has_words_from(row: Row, lines: [Line]) -> Bool {
  every word: Word {
    if is_figure_on(word, row) { is_from(word, lines) }
  }
}

// No line is more than one row.
pub spec fn are_in_order(rows: [Row]) -> Bool {
  every later in 0..rows.size {
    every earlier in 0..later { rows[earlier].amount.line < rows[later].amount.line }
  }
}

pub fn row_on(line: Int, rows: [Row]) -> Row? { try rows.first_where(it => it.amount.line == line) }

// The rows with this one in place of any that's on the line.
pub fn with_row(take rows: List<Row>, line: Int, row: Row?) -> List<Row> {
  proved require are_in_order(rows) and (row is none or row?.amount.line == line)
  claim are_in_order(result)
  claim every other in result { other == row or rows.has(other) }
  claim every number: Int {
    row_on(number, result) == if number == line { row } else { row_on(number, rows) }
  }

  at = rows.find_where(it => it.amount.line >= line) else rows.size
  if rows.get(at)?.amount.line == line { _ = rows.remove(at) }
  if row is some(counted) { rows.insert(at, counted) }
  rows
}

// Rows that are in order are settled by what's on each line.
pub proof fn are_same_rows(a: [Row], b: [Row]) {
  require are_in_order(a), are_in_order(b)
  require every number: Int { row_on(number, a) == row_on(number, b) }
  claim a == b

  if a.first() is some(first) { prove row_on(first.amount.line, a) == first }
  if b.first() is some(first) { prove row_on(first.amount.line, b) == first }
  if not a.is_empty() and not b.is_empty() { are_same_rows(a[1..], b[1..]) }
}

// A number such as "4500" or "45.0" counts as an amount only where one is plainly expected. That's
// how an amount looks when its point or a digit has been lost.
pub fn is_amount_after(word: Word, earlier: [Word]) -> Bool {
  if is_amount(word) { return true }
  number = as_digits(split_currency(word.text).number)
  if number.size < 3 or is_usable_rate(word) or read_thousandths(number) is none { return false }
  if not has_digit(word.text) { return false }

  previous = earlier.last() else return false
  label = deciding_words(phrase_of(earlier))
  allowed = summary_words.plus(Phrase(dollar_name(previous.text, word)))
  looks_like_amount(previous.text) or (label.has_only(allowed) and role_of(label).is_a_total())
}

// `label_above` stands in when an amount is alone on its line. `below_total` is the line that's
// straight after the last total or amount due.
fn read_row(line: Line, label_above: [Word], headings: Headings?, below_total: Int?) -> Row? {
  claim if result is some(row) {
    line.words.has(row.amount)
      and (if row.pricing is some(it) { line.words.has(it.quantity) and line.words.has(it.price) })
      and (if row.rate is some(rate) { line.words.has(rate) or label_above.has(rate) })
  }

  words = telling_words(line)
  amount = try words.last()
  earlier = words[..words.size - 1]
  if not is_amount_after(amount, earlier) { return none }

  misread = misread_quantity(earlier, headings)
  pricing = read_pricing(earlier, headings, misread)
  label = (if earlier.is_empty() { label_above } else { earlier }).filter(
    word => word != pricing?.quantity and not looks_like_amount(word.text)
  )
  phrase = phrase_of(label)
  follows_total = label.first() is some(first) and first.line == below_total
  is_note = follows_total and pricing is none and is_note_on_total(phrase)
  role: Role = if is_note { :remark } else { role_of(phrase) }
  Row {
    label: joined(label),
    role: if pricing is none or role is :discount { role } else { :item },
    amount,
    has_minus: has_minus(line, amount),
    is_deduction: is_deduction(phrase),
    pricing,
    rate: first_rate(label),
    misread_quantity: misread,
  }
}

// The lines of totals such as "Total labour" and "Total parts", which a later total adds up. There
// are none if one takes in another, as "Total parts and labour" does.
fn section_lines(rows: [Row]) -> List<Int> {
  var lines = List<Int>(), names = List<Phrase>(), has_items = false
  for row in rows[..(rows.find_last_where(it => it.role.is_a_total()) else 0)] {
    if row.role is :item { has_items = true }
    is_section = row.role is :total and has_items
    if row.role.is_a_total() { has_items = false }
    if not is_section { continue }

    name = section_named(Phrase(row.label)) else continue
    if names.any(earlier => earlier.has_only(name)) { return [] }
    names.push(name)
    lines.push(row.amount.line)
  }

  if lines.size > 1 { lines } else { [] }
}

// Whether a line ends a page. "Carried over" is said of other things too, so it takes a "Brought
// forward" below it, before anything else is carried.
fn ends_a_page(label: Phrase, below: [Line]) -> Bool {
  if is_carried_forward(label) { return true }
  if not is_carried_on(label) { return false }
  for line in below {
    phrase = phrase_of(line.words)
    if is_brought_forward(phrase) { return true }
    if is_carried_on(phrase) { return false }
  }

  false
}

pub fn read_rows(lines: [Line]) -> List<Row> {
  proved require are_numbered(lines)
  claim are_in_order(result)
  claim every row in result { has_words_from(row, lines) }

  var rows = List<Row>(), label_above = List<Word>()
  var headings: Headings? = none
  var was_carried = false, was_total = false, is_below_preamble = false
  var below_total: Int? = none
  for done, line in lines {
    invariant are_in_order(rows) and every row in rows { row.amount.line <= done }
    invariant every row in rows { has_words_from(row, lines) }
    invariant every word in label_above { is_from(word, lines) }

    if line.words.is_empty() { continue }
    if was_total { below_total = line.number }
    was_total = false

    if read_row(line, label_above, headings, below_total) is some(row) {
      was_total = row.role.is_total_or_due()
      if row.role is :remark and ends_a_page(Phrase(row.label), lines[done + 1..]) {
        was_carried = true
      }

      // Whatever came above the first headings wasn't an item, unless it has been added up. With
      // no amount under them, they may be only a footer.
      if is_below_preamble and row.role is not :remark {
        rows.retain(earlier => earlier.role is not :item)
        is_below_preamble = false
      }

      // What's brought forward repeats the amounts that were carried, which are counted already.
      if not (was_carried and is_brought_forward(Phrase(row.label))) { rows.push(row) }
      label_above = []
    } else if read_headings(line) is some(found) {
      is_added_up = was_carried or rows.any(row => row.role is :subtotal | :total)
      if headings is none and not is_added_up { is_below_preamble = true }
      headings = found
      label_above = []
    } else {
      label_above = telling_words(line)
      if ends_a_page(phrase_of(label_above), lines[done + 1..]) { was_carried = true }
    }
  }

  counted = rows.filter(row => row.role is not :remark)
  sections = section_lines(counted)
  counted.map(row => Row {
    ..row,
    role: if sections.has(row.amount.line) { :subtotal } else { row.role },
  })
}
