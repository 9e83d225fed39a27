// The ways that a line can count, and what becomes of the page's reading once she has chosen.
import json { Json }
import ./figures { figure_from_end, is_printed_negative }
import ./labels { Role }
import ./numbers { looks_like_amount }
import ./rows { Row, first_rate, joined, telling_words }
import ./words { Line, Word }

pub table Kind | label: Str {
  added        | "added"
  taken_off    | "taken off"
  tax          | "tax"
  subtotal     | "subtotal"
  total        | "total"
  due          | "amount due"
  left_out     | "left out"
}

pub Kind is Json

// Where a figure is on its line. The last is 1.
pub type Place = Int where 1 <= it

// With no kind, a line keeps the one that the page gives it. With no place it has no amount, which
// only suits a line that's left out.
pub data Choice { kind: Kind?, place: Place? }
pub Choice is Json

// With no choice, the line goes back to the page's reading.
pub data Setting { line: Int, choice: Choice? }
pub Setting is Json

pub fn with_settings(take choices: Map<Int, Choice>, settings: [Setting]) -> Map<Int, Choice> {
  for setting in settings {
    match setting.choice {
      some(choice) => choices[setting.line] = choice
      none => _ = choices.swap_remove(setting.line)
    }
  }

  choices
}

// How a line with this row counts, in her terms. A line with no row is left out.
pub fn kind_of(row: Row?) -> Kind {
  counted = row else return :left_out
  match counted.role {
    :tax => :tax
    :subtotal => :subtotal
    :total => :total
    :due => :due
    else => if counted.is_negative() { :taken_off } else { :added }
  }
}

pub fn Choice.figure_on(self, line: Line) -> Word? { figure_from_end(line, try @place) }

// A choice lapses when its figure is gone.
pub fn Choice.fits(self, line: Line) -> Bool {
  if @place is none { @kind is some(:left_out) } else { @figure_on(line) is not none }
}

table role_for(kind: Kind) -> Role? {
  :added     => :item
  :taken_off => :discount
  :tax       => :tax
  :subtotal  => :subtotal
  :total     => :total
  :due       => :due
  :left_out  => none
}

// The page's row, moved to this figure if that isn't its amount already.
fn row_at(amount: Word, line: Line, guess: Row?) -> Row {
  if guess is some(row) and row.amount.at == amount.at { return Row { ..row, amount } }

  words = telling_words(line.as_read())
  label = words.filter(it => it.at < amount.at and not looks_like_amount(it.text))
  Row {
    label: joined(label),
    role: guess?.role else :item,
    amount,
    has_minus: guess?.has_minus else false,
    is_deduction: guess?.is_deduction else false,
    rate: guess?.rate else first_rate(words),
    misread_quantity: guess?.misread_quantity,
  }
}

// The row of a line that she has set. `guess` is the page's own.
pub fn chosen_row(choice: Choice, line: Line, guess: Row?) -> Row? {
  kind = choice.kind else kind_of(guess)
  role = try role_for(kind)
  var row = row_at(try choice.figure_on(line), line, guess)
  if choice.kind is not none {
    row = Row { ..row, role, has_minus: false, is_deduction: false }
  }

  if kind is :added | :taken_off { return row }
  Row { ..row, has_minus: is_printed_negative(row.amount, line.as_read()), pricing: none }
}

// A choice that has lapsed makes no difference.
pub fn row_for(choice: Choice?, line: Line, guess: Row?) -> Row? {
  if choice is some(it) and it.fits(line) { chosen_row(it, line, guess) } else { guess }
}

// The line with her figure as one word, so that it's doubted as an amount is, and any letters after
// it aren't. Leaving a line out raises no new doubt about it.
pub fn chosen_line(choice: Choice, line: Line, guess: Row?) -> Line {
  figure = choice.figure_on(line) else return line
  is_left_out = (choice.kind else kind_of(guess)) is :left_out
  if is_left_out and figure.is_damaged { line } else { line.with_word(figure) }
}
