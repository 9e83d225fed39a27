// Finds the lines that end in an amount, and the quantity and price on each.
import ./headings { Columns, Headings, QuantityPlace, Span, read_headings }
import ./labels {
  Phrase, Role, deciding_words, is_brought_forward, is_carried_forward, is_carried_on, is_deduction,
  is_note_on_total, phrase_of, role_of, section_named, summary_words, tax_words, telling_words,
}
import ./lookalikes { as_digits }
import ./numbers {
  has_digit, is_amount, is_currency, is_misread_quantity, looks_like_amount, looks_like_quantity,
  read_thousandths, split_currency,
}
import ./rates { first_rate, has_percent_sign, is_usable_rate }
import ./words { Line, Word, are_numbered, dollar_name, is_currency_sign, is_from, joined }

pub data Pricing { quantity: Word, price: Word }

// A deduction is taken off though it has no minus.
pub data Row {
  label: Text,
  role: Role,
  amount: Word,
  has_minus: Bool,
  is_deduction: Bool,
  pricing: Pricing? = none,
  rate: Word? = none,
  misread_quantity: Word? = none,
}

pub fn Row.is_negative(self) -> Bool {
  @has_minus or (not @role.is_a_total() and (@is_deduction or @role is :discount))
}

pub spec fn is_figure_on(word: Word, row: Row) -> Bool {
  word == row.amount
    or word == row.pricing?.quantity
    or word == row.pricing?.price
    or word == row.rate
}

pub spec fn has_words_from(row: Row, lines: [Line]) -> Bool {
  every word: Word {
    if is_figure_on(word, row) { is_from(word, lines) }
  }
}

// No line is more than one row.
pub spec fn are_in_order(rows: [Row]) -> Bool {
  every later in 0..rows.size {
    every earlier in 0..later { rows[earlier].amount.line < rows[later].amount.line }
  }
}

pub fn row_on(line: Int, rows: [Row]) -> Row? { try rows.first_where(it => it.amount.line == line) }

// The rows with this one in place of any that's on the line.
pub fn with_row(take rows: List<Row>, line: Int, row: Row?) -> List<Row> {
  proved require are_in_order(rows) and (row is none or row?.amount.line == line)
  claim are_in_order(result)
  claim every other in result { other == row or rows.has(other) }
  claim every number: Int {
    row_on(number, result) == if number == line { row } else { row_on(number, rows) }
  }

  at = rows.find_where(it => it.amount.line >= line) else rows.size
  if rows.get(at)?.amount.line == line { _ = rows.remove(at) }
  if row is some(counted) { rows.insert(at, counted) }
  rows
}

// Rows that are in order are settled by what's on each line.
pub proof fn are_same_rows(a: [Row], b: [Row]) {
  require are_in_order(a), are_in_order(b)
  require every number: Int { row_on(number, a) == row_on(number, b) }
  claim a == b

  if a.first() is some(first) { prove row_on(first.amount.line, a) == first }
  if b.first() is some(first) { prove row_on(first.amount.line, b) == first }
  if not a.is_empty() and not b.is_empty() { are_same_rows(a[1..], b[1..]) }
}

const unit_words = Phrase("x at ea each hr hrs hours day days pcs units kg box boxes")

fn is_quantity(word: Word) -> Bool { looks_like_quantity(word.text) and not is_usable_rate(word) }
fn is_misread(word: Word) -> Bool { is_misread_quantity(word.text) }

fn without_units(words: [Word]) -> List<Word> {
  words.filter(word => not Phrase(word.text).has_only(unit_words))
}

// The one word just past these columns that could be a quantity.
fn quantity_past(span: Span, words: [Word]) -> Word? {
  claim if result is some(word) { words.has(word) }

  (passed, reached) = (words.first_items(span.least), try words.slice(span.least, words.size))
  places = reached.first_items(span.most - span.least + 1)
  [word] =
    places.filter(if places.any(is_quantity) { is_quantity } else { is_misread }) else return none

  // In "AB 1234 2 Toner" or "Boots 2 10 wide", one column may have two words.
  has_rival = reached.get((try reached.find(word)) + 1) is some(next) and is_quantity(next)
  if has_rival and not passed.all(it => has_digit(it.text)) { none } else { word }
}

// The word under the quantity's heading, if it could be one.
fn quantity_in(place: QuantityPlace, words: [Word], price: Word?) -> Word? {
  claim if result is some(word) { words.has(word) }

  before = words.filter(word => not (price is some(it) and it.at <= word.at))
  (span, outward) = match place {
    :from_start(span) => {
      // The first word of "Total 42.50 8.50 51.00" isn't a code.
      word = try quantity_past(span, before)
      return if role_of(phrase_of(before.filter(it => it.at < word.at))) is :item {
        word
      } else {
        none
      }
    }
    :before_price(span) => (span, before.reversed())
    :after_price(span) => (span, words.filter(word => price is some(it) and it.at < word.at))
  }

  cells = outward.filter(word => not has_percent_sign(word.text))
  edge = min(span.most, cells.size)
  quantity_past(span, cells[..edge] + without_units(cells[edge..]))
}

// The word under the quantity's heading, if it has letters for digits. `words` are those before the
// line's amount.
fn misread_quantity(words: [Word], found: Headings?) -> Word? {
  headings = try found
  Columns { place, words_after_price } = try headings.columns
  if not words.any(is_misread) { return none }
  cells = without_units(words).filter(word => not has_percent_sign(word.text))

  // A column for tax or discount puts more amounts after the price.
  price: Word? = if words_after_price is some(after) and not headings.is_adjusted {
    cells[..max(cells.size - after, 0)].last_where(is_amount)
  } else {
    cells.first_where(is_amount)
  }

  word = try quantity_in(place, words, price)
  if not is_misread(word) { return none }

  // In "Sugar 2 lb 1.00 2.00" it's the quantity's unit.
  follows_number = words.filter(it => it.at < word.at).last_items(1).any(is_quantity)
  if place is :before_price(_) and follows_number and word.text is "lb" | "lbs" | "oz" {
    return none
  }

  label = cells.filter(it => it != word and not is_amount(it))
  has_quantity = if price is none {
    not headings.has_price_column and not role_of(phrase_of(label)).is_tax_or_total()
  } else {
    // The S of "VAT S 100.00 20.00" is a tax's code.
    label.is_empty() or not phrase_of(label).has_only(tax_words)
  }

  if has_quantity { word } else { none }
}

// With nothing else to go by, the quantity is beside the price, or else opens the line.
fn guess_pricing(words: [Word], misread: Word?) -> Pricing? {
  claim if result is some(pricing) { words.has(pricing.quantity) and words.has(pricing.price) }

  [.., earlier, later] = without_units(words) else return none
  if not looks_like_amount(later.text) {
    if not looks_like_amount(earlier.text) { return none }
    if not is_quantity(later) and later != misread { return none }
    return Pricing { quantity: later, price: earlier }
  }

  // Two amounts in a row are as likely a net price and its tax.
  if looks_like_amount(earlier.text) or is_usable_rate(earlier) { return none }
  quantity = if is_quantity(earlier) { earlier } else { words[0] }
  if not is_quantity(quantity) or quantity == later { return none }
  Pricing { quantity, price: later }
}

// `words` are those before the line's amount, and `misread` is known to be its quantity.
fn read_pricing(words: [Word], found: Headings?, misread: Word?) -> Pricing? {
  claim if result is some(pricing) { words.has(pricing.quantity) and words.has(pricing.price) }

  headings = found else return guess_pricing(words, misread)
  if headings.is_adjusted { return none }
  columns = try headings.columns
  cells = without_units(words)
  at = cells.size - 1 - (try columns.words_after_price)
  price = try cells.get(at)
  if not looks_like_amount(price.text) {
    // "Advice 2.50 40" comes to the same whichever is the price, if it has no other figure.
    is_pair = columns.place is :before_price(Span { most: 0, .. })
      and at == cells.size - 1
      and not (cells.get(at - 2) is some(other) and is_quantity(other))
    return if is_pair { guess_pricing(words, misread) } else { none }
  }

  quantity = try quantity_in(columns.place, words, price)
  is_reduced = quantity.at < price.at and cells[..at].last_items(1).any(is_usable_rate)
  if is_reduced or (not is_quantity(quantity) and quantity != misread) { return none }
  Pricing { quantity, price }
}

// A number such as "4500" or "45.0" counts as an amount only where one is plainly expected. That's
// how an amount looks when its point or a digit has been lost.
pub fn is_amount_after(word: Word, earlier: [Word]) -> Bool {
  if is_amount(word) { return true }
  number = as_digits(split_currency(word.text).number)
  if number.size < 3 or is_usable_rate(word) or read_thousandths(number) is none { return false }
  if not has_digit(word.text) { return false }

  previous = earlier.last() else return false
  label = deciding_words(phrase_of(earlier))
  allowed = summary_words.plus(Phrase(dollar_name(previous.text, word)))
  looks_like_amount(previous.text) or (label.has_only(allowed) and role_of(label).is_a_total())
}

// The amount, with any currency that's a word of its own beside it.
fn with_currency(line: Line, amount: Word) -> Word {
  var whole = line.with_dollar_name(amount)
  for word in line.words.filter(it => is_currency(it.text)).map(it => line.with_dollar_name(it)) {
    if word.end() <= whole.at and line.word_between(word.end(), whole.at).text.is_blank() {
      whole = line.word_between(word.at, whole.end())
    } else if whole.end() <= word.at and line.word_between(whole.end(), word.at).text.is_blank() {
      whole = line.word_between(whole.at, word.end())
    }
  }

  whole
}

// A row of dashes that leads up to an amount isn't a minus, and nor is a long one that joins it to
// its label.
fn ends_in_minus(text: Str) -> Bool {
  match " {text}".char_list() {
    [.., previous, '-'] => previous != '-'
    [.., previous, '–' | '—'] => previous.is_space() or is_currency_sign(previous)
    else => text.ends_with("−")
  }
}

pub fn has_minus(line: Line, amount: Word) -> Bool {
  word = with_currency(line, amount)
  (before, after) = (line.text_before(word), line.text_after(word))
  ends_in_minus(before)
    or (before.ends_with("(") and after.starts_with(")"))
    or after.trim() is "-" | "CR"
    or after.trim_end() is "−" | "–" | "—"
}

// `label_above` stands in when an amount is alone on its line. `below_total` is the line that's
// straight after the last total or amount due.
fn read_row(line: Line, label_above: [Word], headings: Headings?, below_total: Int?) -> Row? {
  claim if result is some(row) {
    line.words.has(row.amount)
      and (if row.pricing is some(it) { line.words.has(it.quantity) and line.words.has(it.price) })
      and (if row.rate is some(rate) { line.words.has(rate) or label_above.has(rate) })
  }

  words = telling_words(line)
  amount = try words.last()
  earlier = words[..words.size - 1]
  if not is_amount_after(amount, earlier) { return none }

  misread = misread_quantity(earlier, headings)
  pricing = read_pricing(earlier, headings, misread)
  label = (if earlier.is_empty() { label_above } else { earlier }).filter(
    word => word != pricing?.quantity and not looks_like_amount(word.text)
  )
  phrase = phrase_of(label)
  follows_total = label.first() is some(first) and first.line == below_total
  is_note = follows_total and pricing is none and is_note_on_total(phrase)
  role: Role = if is_note { :remark } else { role_of(phrase) }
  Row {
    label: joined(label),
    role: if pricing is none or role is :discount { role } else { :item },
    amount,
    has_minus: has_minus(line, amount),
    is_deduction: is_deduction(phrase),
    pricing,
    rate: first_rate(label),
    misread_quantity: misread,
  }
}

// The lines of totals such as "Total labour" and "Total parts", which a later total adds up. There
// are none if one takes in another, as "Total parts and labour" does.
fn section_lines(rows: [Row]) -> List<Int> {
  var lines = List<Int>(), names = List<Phrase>(), has_items = false
  for row in rows[..(rows.find_last_where(it => it.role.is_a_total()) else 0)] {
    if row.role is :item { has_items = true }
    is_section = row.role is :total and has_items
    if row.role.is_a_total() { has_items = false }
    if not is_section { continue }

    name = section_named(Phrase(row.label)) else continue
    if names.any(earlier => earlier.has_only(name)) { return [] }
    names.push(name)
    lines.push(row.amount.line)
  }

  if lines.size > 1 { lines } else { [] }
}

// Whether a line ends a page. "Carried over" is said of other things too, so it takes a "Brought
// forward" below it, before anything else is carried.
fn ends_a_page(label: Phrase, below: [Line]) -> Bool {
  if is_carried_forward(label) { return true }
  if not is_carried_on(label) { return false }
  for line in below {
    phrase = phrase_of(line.words)
    if is_brought_forward(phrase) { return true }
    if is_carried_on(phrase) { return false }
  }

  false
}

pub fn read_rows(lines: [Line]) -> List<Row> {
  proved require are_numbered(lines)
  claim are_in_order(result)
  claim every row in result { has_words_from(row, lines) }

  var rows = List<Row>(), label_above = List<Word>()
  var headings: Headings? = none
  var was_carried = false, was_total = false, is_below_preamble = false
  var below_total: Int? = none
  for done, line in lines {
    invariant are_in_order(rows) and every row in rows { row.amount.line <= done }
    invariant every row in rows { has_words_from(row, lines) }
    invariant every word in label_above { is_from(word, lines) }

    if line.words.is_empty() { continue }
    if was_total { below_total = line.number }
    was_total = false

    if read_row(line, label_above, headings, below_total) is some(row) {
      was_total = row.role.is_total_or_due()
      if row.role is :remark and ends_a_page(Phrase(row.label), lines[done + 1..]) {
        was_carried = true
      }

      // Whatever came above the first headings wasn't an item, unless it has been added up. With
      // no amount under them, they may be only a footer.
      if is_below_preamble and row.role is not :remark {
        rows.retain(earlier => earlier.role is not :item)
        is_below_preamble = false
      }

      // What's brought forward repeats the amounts that were carried, which are counted already.
      if not (was_carried and is_brought_forward(Phrase(row.label))) { rows.push(row) }
      label_above = []
    } else if read_headings(line) is some(found) {
      is_added_up = was_carried or rows.any(row => row.role is :subtotal | :total)
      if headings is none and not is_added_up { is_below_preamble = true }
      headings = found
      label_above = []
    } else {
      label_above = telling_words(line)
      if ends_a_page(phrase_of(label_above), lines[done + 1..]) { was_carried = true }
    }
  }

  counted = rows.filter(row => row.role is not :remark)
  sections = section_lines(counted)
  counted.map(row => Row {
    ..row,
    role: if sections.has(row.amount.line) { :subtotal } else { row.role },
  })
}
