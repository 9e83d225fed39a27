// A text, with all that has been read from it.
import ./accounting { accounts_for, body_of, is_printed_in }
import ./choices { Choice, Setting, chosen_line, chosen_row, row_for, with_settings }
import ./damage { with_damage_marked }
import ./ledger { read_sums, unread_total, with_payments_deducted }
import ./numbers { read_cents }
import ./review { Change, changed }
import ./rows { Row, has_words_from, read_rows, row_on, with_row }
import ./sums { Sum, matches_to_the_cent }
import ./words { Line, Word, are_lines_of, read_lines }

// `guesses` are the rows as the page reads them, and `rows` are those with her choices made.
pub type Invoice {
  pub readonly text: Text,
  pub readonly lines: List<Line>,
  pub readonly guesses: List<Row>,
  pub readonly choices: Map<Int, Choice>,
  pub readonly rows: List<Row>,
  pub readonly sums: List<Sum>,
}
  claim are_lines_of(@lines, @text)
  claim every row in @rows { has_words_from(row, @lines) }
  claim every sum in @sums { is_printed_in(sum, @rows) }

// The choices are by line. Any whose figure is gone is dropped.
pub fn Invoice.new(text: Str, choices: Map<Int, Choice> = Map()) -> Invoice {
  claim result.text == text
  claim accounts_for(result.sums, body_of(result.rows))

  var lines = with_damage_marked(read_lines(text))
  guesses = with_payments_deducted(read_rows(lines))
  var rows = copy guesses, standing = Map<Int, Choice>()
  for at in 0..lines.size {
    choice = choices.get(at + 1) else continue
    if not choice.fits(lines[at]) { continue }
    guess = row_on(at + 1, guesses)
    rows = with_row(rows, at + 1, chosen_row(choice, lines[at], guess))
    lines[at] = chosen_line(choice, lines[at], guess)
    standing[at + 1] = choice
  }

  Invoice { text, sums: read_sums(rows), lines, guesses, choices: standing, rows }
}

// The sums that she's told about.
pub fn Invoice.reported_sums(self) -> List<Sum> {
  claim every sum in @sums { result.has(sum) }

  // They can't all match while a tax or a total is unread.
  claim every row in @rows {
    if row.role.is_tax_or_total() and read_cents(row.amount.text) is none {
      any sum in result { not matches_to_the_cent(sum) }
    }
  }

  unread = @rows.filter_map(row => unread_total(row, @sums))
  (@sums + unread).sorted_by(sum => sum.total.word.line)
}

// The changed text is read afresh, so what's said of a repair is what the page will find after it.
pub fn Invoice.after(self, changes: [Change], settings: [Setting] = []) -> Invoice {
  claim result.text == changed(@text, changes)

  Invoice(changed(@text, changes), with_settings(@choices, settings))
}

// The rows as they'd be with these settings. No text changes, so only their lines are read again.
pub fn Invoice.rows_with(self, settings: [Setting]) -> List<Row> {
  var rows = copy @rows
  for setting in settings {
    guess = row_on(setting.line, @guesses)
    rows = with_row(rows, setting.line, row_for(setting.choice, @lines[setting.line - 1], guess))
  }

  rows
}

pub fn Invoice.sums_with(self, settings: [Setting]) -> List<Sum> {
  claim result == @after([], settings: settings).sums

  read_sums(@rows_with(settings))
}

pub fn Invoice.line_of(self, word: Word) -> read Line { @lines[word.line - 1] }
