// The ways that a line can count, and what becomes of the page's reading once she has chosen.
import json { Json }
import ./damage { is_recut }
import ./figures { figure_from_end }
import ./labels { Role, telling_words }
import ./numbers { looks_like_amount }
import ./rates { first_rate }
import ./rows { Row, is_figure_on }
import ./signs { is_printed_negative }
import ./words { Line, Word, is_on, joined }

pub table Kind | label: Str {
  added        | "added"
  taken_off    | "taken off"
  tax          | "tax"
  subtotal     | "subtotal"
  total        | "total"
  due          | "amount due"
  left_out     | "left out"
}

pub Kind is Json

// Where a figure is on its line. The last is 1.
pub type Place = Int where 1 <= it

pub fn place_name(place: Place) -> Text {
  if place == 1 { return "last figure" }
  ending = if place % 100 is 11..=13 {
    "th"
  } else {
    ["th", "st", "nd", "rd"].get(place % 10) else "th"
  }

  "{["second", "third"].get(place - 2) else "{place}{ending}"} figure from the end"
}

// With no kind, a line has the one that the page gives it. If an edit then stops the page from
// counting it, it keeps `former_kind`. With no place it has no amount, which only suits a line
// that's left out.
pub data Choice { kind: Kind?, place: Place?, former_kind: Kind? = none }
pub Choice is Json

// With no choice, the line goes back to the page's reading.
pub data Setting { line: Int, choice: Choice? }
pub Setting is Json

// The last setting for a line is the one that counts.
pub spec fn last_setting(line: Int, settings: [Setting]) -> Setting? {
  last = try settings.last()
  if last.line == line { last } else { last_setting(line, settings[..settings.size - 1]) }
}

spec fn choice_after(line: Int, choices: Map<Int, Choice>, settings: [Setting]) -> Choice? {
  if last_setting(line, settings) is some(setting) { setting.choice } else { choices.get(line) }
}

pub fn with_settings(take choices: Map<Int, Choice>, settings: [Setting]) -> Map<Int, Choice> {
  claim every line: Int {
    result.get(line) == choice_after(line, old choices, settings)
  }

  for setting in settings {
    match setting.choice {
      some(choice) => choices[setting.line] = choice
      none => _ = choices.swap_remove(setting.line)
    }
  }

  choices
}

// How a line with this row counts, in her terms. A line with no row is left out.
pub fn kind_of(row: Row?) -> Kind {
  counted = row else return :left_out
  match counted.role {
    :tax => :tax
    :subtotal => :subtotal
    :total => :total
    :due => :due
    else => if counted.is_negative() { :taken_off } else { :added }
  }
}

pub fn Choice.figure_on(self, line: Line) -> Word? { figure_from_end(line, try @place) }

// It's none if the page's own kind stands.
fn Choice.kind_over(self, guess: Row?) -> Kind? {
  if @kind is none and guess is none { @former_kind } else { @kind }
}

// A choice lapses when its figure is gone.
pub fn Choice.fits(self, line: Line) -> Bool {
  if @place is none { @kind is some(:left_out) } else { @figure_on(line) is not none }
}

table role_for(kind: Kind) -> Role? {
  :added     => :item
  :taken_off => :discount
  :tax       => :tax
  :subtotal  => :subtotal
  :total     => :total
  :due       => :due
  :left_out  => none
}

// The page's row, moved to this figure if that isn't its amount already.
fn row_at(amount: Word, line: Line, guess: Row?) -> Row {
  if guess is some(row) and row.amount.at == amount.at { return Row { ..row, amount } }

  words = telling_words(line.as_read())
  label = words.filter(it => it.at < amount.at and not looks_like_amount(it.text))
  Row {
    label: joined(label),
    role: guess?.role else :item,
    amount,
    has_minus: guess?.has_minus else false,
    is_deduction: guess?.is_deduction else false,
    rate: guess?.rate else first_rate(words),
    misread_quantity: guess?.misread_quantity,
  }
}

spec fn has_printed_sign(row: Row, line: Line) -> Bool {
  row.has_minus == is_printed_negative(row.amount, line.as_read())
}

// Whether a line with this row counts just as she said. It doesn't call `kind_of` or `role_for`, so
// that one slip can't change both.
pub spec fn is_as_chosen(row: Row?, choice: Choice, line: Line, guess: Row?) -> Bool {
  kind: Kind? = match (choice.kind, guess) {
    (none, none) => choice.former_kind else :left_out
    (said, _) => said
  }

  counted = row else return kind == :left_out
  has_kind = match kind {
    some(:added) => counted.role is :item and not counted.has_minus and not counted.is_deduction
    some(:taken_off) => counted.role is :discount
    some(:tax | :subtotal | :total | :due) => {
      (kind, counted.role) is (some(:tax), :tax)
          | (some(:subtotal), :subtotal)
          | (some(:total), :total)
          | (some(:due), :due)
        and has_printed_sign(counted, line)
        and not counted.is_deduction
    }
    some(:left_out) => false
    none => guess is some(was)
      and (counted.role, counted.is_deduction) == (was.role, was.is_deduction)
      and if was.role.is_tax_or_total() {
        has_printed_sign(counted, line)
      } else {
        counted.has_minus == was.has_minus
      }
  }

  is_multiplied = not counted.role.is_tax_or_total() and guess?.amount.at == counted.amount.at
  has_kind
    and counted.amount == choice.figure_on(line)
    and counted.pricing == if is_multiplied { guess?.pricing } else { none }
}

// The row of a line that she has set. `guess` is the page's own.
pub fn chosen_row(choice: Choice, line: Line, guess: Row?) -> Row? {
  claim if choice.fits(line) { is_as_chosen(result, choice, line, guess) }
  claim if result is some(row) {
    is_on(row.amount, line) and every word: Word {
      if is_figure_on(word, row) {
        is_on(word, line) or (guess is some(was) and is_figure_on(word, was))
      }
    }
  }

  kind = choice.kind_over(guess) else kind_of(guess)
  role = try role_for(kind)
  var row = row_at(try choice.figure_on(line), line, guess)
  if choice.kind_over(guess) is not none {
    row = Row { ..row, role, has_minus: false, is_deduction: false }
  }

  if kind is :added | :taken_off { return row }
  Row { ..row, has_minus: is_printed_negative(row.amount, line.as_read()), pricing: none }
}

// The line with her figure as one word, so that it's doubted as an amount is, and any letters after
// it aren't. Leaving a line out raises no new doubt about it.
pub fn chosen_line(choice: Choice, line: Line, guess: Row?) -> Line {
  claim is_recut(result, line)

  figure = choice.figure_on(line) else return line
  is_left_out = (choice.kind_over(guess) else kind_of(guess)) is :left_out
  if is_left_out and figure.is_damaged { line } else { line.with_word(figure) }
}
