// A text, with all that has been read from it.
import ./accounting { accounts_for, body_of, is_printed_in }
import ./choices {
  Choice, Setting, chosen_line, chosen_row, is_as_chosen, last_setting, with_settings,
}
import ./damage { is_recut, with_damage_marked }
import ./ledger { read_sums, unread_total, with_payments_deducted }
import ./numbers { read_cents }
import ./reader { read_rows }
import ./review { Change, changed }
import ./rows { Row, are_in_order, are_same_rows, has_words_from, row_on, with_row }
import ./split_moves { moved_choices }
import ./sums { Sum, matches_to_the_cent }
import ./words { Line, Word, are_lines_of, are_numbered, read_lines }

// `guessed_lines` and `guesses` are the page's own reading, and `lines` and `rows` have her
// choices.
pub type Invoice {
  pub readonly text: Text,
  pub readonly lines: List<Line>,
  guessed_lines: List<Line>,
  pub readonly guesses: List<Row>,
  pub readonly choices: Map<Int, Choice>,
  pub readonly rows: List<Row>,
  pub readonly sums: List<Sum>,
}
  claim are_lines_of(@lines, @text)
  claim every row in @rows { has_words_from(row, @lines) }
  claim every sum in @sums { is_printed_in(sum, @rows) }
  claim are_in_order(@rows) and @sums == read_sums(@rows)
  claim @guessed_lines == lines_in(@text) and @guesses == guesses_in(@guessed_lines)
  claim are_standing(@choices, @choices, @guessed_lines)
  claim are_counted_by(@rows, @choices, @guessed_lines, @guesses)

  // Her choices change no line but their own.
  claim every number: Int {
    @choices.has(number) or row_on(number, @rows) == row_on(number, @guesses)
  }

// Whether each line has the row that its choice gives it, or else the page's own.
spec fn are_counted_by(
  rows: [Row],
  choices: Map<Int, Choice>,
  lines: [Line],
  guesses: [Row],
) -> Bool {
  every number: Int {
    guess = row_on(number, guesses)
    if 1 <= number <= lines.size and choices.get(number) is some(choice) {
      row_on(number, rows) == chosen_row(choice, lines[number - 1], guess)
    } else {
      row_on(number, rows) == guess
    }
  }
}

fn lines_in(text: Str) -> List<Line> {
  claim are_lines_of(result, text)

  with_damage_marked(read_lines(text))
}

fn guesses_in(lines: [Line]) -> List<Row> {
  proved require are_numbered(lines)
  claim are_in_order(result) and every row in result { has_words_from(row, lines) }

  with_payments_deducted(read_rows(lines))
}

fn counted_rows(choices: Map<Int, Choice>, lines: [Line], guesses: [Row]) -> List<Row> {
  proved require are_numbered(lines) and are_in_order(guesses)
  proved require every row in guesses { has_words_from(row, lines) }
  claim are_in_order(result) and are_counted_by(result, choices, lines, guesses)
  claim every row in result { has_words_from(row, lines) }

  var rows = guesses.list()
  for at, line in lines {
    invariant are_in_order(rows) and are_counted_by(rows, choices, lines[..at], guesses)
    invariant every row in rows { has_words_from(row, lines) }

    choice = choices.get(line.number) else continue
    rows = with_row(rows, line.number, chosen_row(choice, line, row_on(line.number, guesses)))
  }

  rows
}

fn chosen_lines(choices: Map<Int, Choice>, lines: [Line], guesses: [Row]) -> List<Line> {
  claim result.size == lines.size and every at, line in lines { is_recut(result[at], line) }

  lines.map(line => {
    choice = choices.get(line.number) else return line
    chosen_line(choice, line, row_on(line.number, guesses))
  })
}

// Whether they're just those of the choices that have their lines and their figures.
spec fn are_standing(standing: Map<Int, Choice>, choices: Map<Int, Choice>, lines: [Line]) -> Bool {
  every number: Int {
    if choices.get(number) is some(choice)
        and 1 <= number <= lines.size
        and choice.fits(lines[number - 1]) {
      standing.get(number) == choice
    } else {
      not standing.has(number)
    }
  }
}

fn standing_choices(choices: Map<Int, Choice>, lines: [Line]) -> Map<Int, Choice> {
  claim are_standing(result, choices, lines)

  var standing = Map<Int, Choice>()
  for at, line in lines {
    invariant are_standing(standing, choices, lines[..at])

    if choices.get(at + 1) is some(choice) and choice.fits(line) { standing[at + 1] = choice }
  }

  standing
}

// The choices are by line. Any whose figure is gone is dropped.
pub fn Invoice.new(text: Str, choices: Map<Int, Choice> = Map()) -> Invoice {
  claim result.text == text
  claim accounts_for(result.sums, body_of(result.rows))
  claim are_standing(result.choices, choices, lines_in(text))

  // A line that she has set counts just as she said.
  claim every at, line in lines_in(text) {
    if result.choices.get(at + 1) is some(choice) {
      is_as_chosen(row_on(at + 1, result.rows), choice, line, row_on(at + 1, result.guesses))
    }
  }

  lines = lines_in(text)
  guesses = guesses_in(lines)
  standing = standing_choices(choices, lines)
  rows = counted_rows(standing, lines, guesses)
  Invoice {
    text,
    lines: chosen_lines(standing, lines, guesses),
    guessed_lines: lines,
    guesses,
    choices: standing,
    sums: read_sums(rows),
    rows,
  }
}

// The sums that she's told about.
pub fn Invoice.reported_sums(self) -> List<Sum> {
  claim every sum in @sums { result.has(sum) }

  // They can't all match while a tax or a total is unread.
  claim every row in @rows {
    if row.role.is_tax_or_total() and read_cents(row.amount.text) is none {
      any sum in result { not matches_to_the_cent(sum) }
    }
  }

  unread = @rows.filter_map(row => unread_total(row, @sums))
  (@sums + unread).sorted_by(sum => sum.total.word.line)
}

// The changed text is read afresh, so what's said of a repair is what the page will find after it.
pub fn Invoice.after(self, changes: [Change], settings: [Setting] = []) -> Invoice {
  claim result.text == changed(@text, changes)

  Invoice(changed(@text, changes), with_settings(@choices, settings))
}

pub fn Invoice.after_split(self, gap: Change) -> Invoice {
  claim result.text == changed(@text, [gap])

  Invoice(changed(@text, [gap]), moved_choices(@choices, @text, gap))
}

// The rows as they'd be with these settings. No text changes, so only their lines are read again.
pub fn Invoice.rows_with(self, settings: [Setting]) -> List<Row> {
  claim are_in_order(result) and are_set_by(result, settings, self)

  var rows = copy @rows
  for done, setting in settings {
    invariant are_in_order(rows) and are_set_by(rows, settings[..done], self)

    (line, guess) = (@guessed_lines[setting.line - 1], row_on(setting.line, @guesses))
    row = if setting.choice is some(it) and it.fits(line) {
      chosen_row(it, line, guess)
    } else {
      guess
    }

    rows = with_row(rows, setting.line, row)
  }

  rows
}

pub fn Invoice.sums_with(self, settings: [Setting]) -> List<Sum> {
  claim if @after([], settings: settings) returns afresh { result == afresh.sums }

  rows = @rows_with(settings)
  proof shortcut_is_sound(self, settings, rows)
  read_sums(rows)
}

// Only the lines that are set have other rows than the invoice's own.
spec fn are_set_by(rows: [Row], settings: [Setting], invoice: Invoice) -> Bool {
  every number: Int {
    guess = row_on(number, invoice.guesses)
    match last_setting(number, settings).map(setting => setting.choice) {
      none => row_on(number, rows) == row_on(number, invoice.rows)
      some(some(choice))
        if invoice.guessed_lines.get(number - 1) is some(line) and choice.fits(line) =>
          row_on(number, rows) == chosen_row(choice, invoice.guessed_lines[number - 1], guess)
      some(_) => row_on(number, rows) == guess
    }
  }
}

proof fn shortcut_is_sound(invoice: Invoice, settings: [Setting], rows: [Row]) {
  require are_in_order(rows), are_set_by(rows, settings, invoice)
  claim if invoice.after([], settings: settings) returns after { rows == after.rows }

  if invoice.after([], settings: settings) returns after {
    prove after.guessed_lines == invoice.guessed_lines and after.guesses == invoice.guesses
    prove every number: Int { row_on(number, rows) == row_on(number, after.rows) } by {
      cases last_setting(number, settings) is none
    }

    are_same_rows(rows, after.rows)
  }
}

pub fn Invoice.line_of(self, word: Word) -> read Line { @lines[word.line - 1] }
