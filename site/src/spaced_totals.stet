// Finds the totals that a space may have parted from their thousands, as in "Total 7 500,00". The
// pieces are never joined, since the first is as likely to be a quantity.
import ./invoice { Invoice }
import ./labels { label_above, phrase_of, role_of, telling_words }
import ./lookalikes { is_close_to_a_digit }
import ./numbers { has_cents, read_cents, split_currency }
import ./rows { Row }
import ./words { Line, Word }

// Thousands are also grouped by a space that doesn't break, and by a thin one.
fn is_one_space(gap: Str) -> Bool { gap is " " | "\u{a0}" | "\u{2009}" | "\u{202f}" }

fn has_three_whole_digits(amount: Word) -> Bool {
  number = split_currency(amount.text).number
  read_cents(amount.text) is not none and number.size == if has_cents(number) { 6 } else { 3 }
}

// The number of one to three digits that's one space before the amount. It may have a comma.
fn thousands_before(amount: Word, line: Line) -> Word? {
  at = try line.words.find(amount)
  previous = try line.words.get(at - 1)
  digits = split_currency(previous.text).number.char_list()
  is_short = digits.size is 1..=3 and digits.all(c => c.is_digit() or is_close_to_a_digit(c))
  if is_short and is_one_space(line.gap_before(at).trim_prefix(",")) { previous } else { none }
}

fn spaced_total(row: Row, invoice: Invoice) -> Row? {
  if row.pricing is not none or not has_three_whole_digits(row.amount) { return none }
  line = invoice.line_of(row.amount)
  thousands = try thousands_before(row.amount, line)
  if row.role.is_a_total() { return row }

  // The first piece can hide what a line is, as "Balance 7 500,00" is read as an item.
  var label = telling_words(line).filter(word => word.at < thousands.at)
  if label.is_empty() { label = label_above(invoice.lines[..line.number - 1]) }
  role = role_of(phrase_of(label))
  if role.is_a_total() { Row { ..row, role } } else { none }
}

pub fn spaced_totals(invoice: Invoice) -> List<Row> {
  invoice.rows.filter_map(row => spaced_total(row, invoice))
}
