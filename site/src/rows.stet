// A row is a line that ends in an amount, with all that was read from it.
import ./labels { Role }
import ./pricing { Pricing }
import ./words { Line, Word, is_from }

// A deduction is taken off though it has no minus.
pub data Row {
  label: Text,
  role: Role,
  amount: Word,
  has_minus: Bool,
  is_deduction: Bool,
  pricing: Pricing? = none,
  rate: Word? = none,
  misread_quantity: Word? = none,
}

pub fn Row.is_negative(self) -> Bool {
  @has_minus or (not @role.is_a_total() and (@is_deduction or @role is :discount))
}

pub spec fn is_figure_on(word: Word, row: Row) -> Bool {
  word == row.amount
    or word == row.pricing?.quantity
    or word == row.pricing?.price
    or word == row.rate
}

pub spec fn has_words_from(row: Row, lines: [Line]) -> Bool {
  every word: Word {
    if is_figure_on(word, row) { is_from(word, lines) }
  }
}

// No line is more than one row.
pub spec fn are_in_order(rows: [Row]) -> Bool {
  every later in 0..rows.size {
    every earlier in 0..later { rows[earlier].amount.line < rows[later].amount.line }
  }
}

pub fn row_on(line: Int, rows: [Row]) -> Row? { try rows.first_where(it => it.amount.line == line) }

// The rows with this one in place of any that's on the line.
pub fn with_row(take rows: List<Row>, line: Int, row: Row?) -> List<Row> {
  proved require are_in_order(rows) and (row is none or row?.amount.line == line)
  claim are_in_order(result)
  claim every other in result { other == row or rows.has(other) }
  claim every number: Int {
    row_on(number, result) == if number == line { row } else { row_on(number, rows) }
  }

  at = rows.find_where(it => it.amount.line >= line) else rows.size
  if rows.get(at)?.amount.line == line { _ = rows.remove(at) }
  if row is some(counted) { rows.insert(at, counted) }
  rows
}

// Rows that are in order are settled by what's on each line.
pub proof fn are_same_rows(a: [Row], b: [Row]) {
  require are_in_order(a), are_in_order(b)
  require every number: Int { row_on(number, a) == row_on(number, b) }
  claim a == b

  if a.first() is some(first) { prove row_on(first.amount.line, a) == first }
  if b.first() is some(first) { prove row_on(first.amount.line, b) == first }
  if not a.is_empty() and not b.is_empty() { are_same_rows(a[1..], b[1..]) }
}
