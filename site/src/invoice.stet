// A text, with all that has been read from it.
import ./accounting { accounts_for, body_of, is_printed_in }
import ./damage { with_damage_marked }
import ./ledger { read_sums, unread_total, with_payments_deducted }
import ./numbers { read_cents }
import ./review { Change, changed }
import ./rows { Row, has_words_from, read_rows }
import ./sums { Sum, matches_to_the_cent }
import ./words { Line, Word, are_lines_of, read_lines }

pub type Invoice {
  pub readonly text: Text,
  pub readonly lines: List<Line>,
  pub readonly rows: List<Row>,
  pub readonly sums: List<Sum>,
}
  claim are_lines_of(@lines, @text)
  claim every row in @rows { has_words_from(row, @lines) }
  claim every sum in @sums { is_printed_in(sum, @rows) }

pub fn Invoice.new(text: Str) -> Invoice {
  claim result.text == text
  claim accounts_for(result.sums, body_of(result.rows))

  lines = with_damage_marked(read_lines(text))
  rows = with_payments_deducted(read_rows(lines))
  Invoice { text, sums: read_sums(rows), lines, rows }
}

// The sums that she's told about.
pub fn Invoice.reported_sums(self) -> List<Sum> {
  claim every sum in @sums { result.has(sum) }

  // They can't all match while a tax or a total is unread.
  claim every row in @rows {
    if row.role.is_tax_or_total() and read_cents(row.amount.text) is none {
      any sum in result { not matches_to_the_cent(sum) }
    }
  }

  unread = @rows.filter_map(row => unread_total(row, @sums))
  (@sums + unread).sorted_by(sum => sum.total.word.line)
}

// The changed text is read afresh, so what's said of a repair is what the page will find after it.
pub fn Invoice.after(self, changes: [Change]) -> Invoice {
  claim result.text == changed(@text, changes)

  Invoice(changed(@text, changes))
}

pub fn Invoice.line_of(self, word: Word) -> read Line { @lines[word.line - 1] }

pub fn Invoice.row_on(self, line: Int) -> Row? { try @rows.first_where(it => it.amount.line == line) }
