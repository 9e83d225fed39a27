// Says how each line counts.
import ./choices { kind_of }
import ./invoice { Invoice }
import ./left_out { has_money }
import ./numbers { money, read_cents }
import ./rows { Row, row_on }
import ./words { Line }

pub fn is_listed(line: Line, invoice: Invoice) -> Bool {
  row_on(line.number, invoice.rows) is not none
    or invoice.choices.has(line.number)
    or has_money(line, invoice.lines)
}

// "Taken off" says the sign already.
pub fn amount_of(row: Row) -> Text {
  sign = if row.is_negative() and kind_of(row) is not :taken_off { "minus " } else { "" }
  cents = read_cents(row.amount.text) else return "{sign}{row.amount.text}, which can't be read"
  "{sign}{money(cents)}"
}

pub fn count_sentence(line: Int, rows: [Row]) -> Text {
  row = row_on(line, rows)
  amount = row.map(it => ": {amount_of(it)}") else ""
  "Line {line}, {kind_of(row).label}{amount}."
}

pub fn count_sentences(invoice: Invoice) -> List<Text> {
  invoice.lines
    .filter(it => is_listed(it, invoice))
    .map(it => count_sentence(it.number, invoice.rows))
}
