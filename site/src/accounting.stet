// What it means for the sums to account for an invoice's rows, which `accounts_for` gathers. It's
// only for claims, and doesn't call the ledger's helpers, so that one slip can't change both.
import ./numbers { read_cents }
import ./rows { Row, are_in_order, is_figure_on }
import ./sums { Figure, Sum, matches_to_the_cent }
import ./words { Word }

pub spec fn is_total(row: Row) -> Bool { row.role is :subtotal | :total | :due }

// The rows, without any totals that are announced at the top, above an item or a subtotal.
pub spec fn body_of(rows: [Row]) -> [Row] {
  first = rows.find_where(row => row.role is not :total | :due) else return rows
  if rows[first].role is :item | :subtotal { rows[first..] } else { rows }
}

pub spec fn has_no_total(rows: [Row], from: Int, to: Int) -> Bool {
  require 0 <= from, to <= rows.size

  every at in from..to { not is_total(rows[at]) }
}

// Whether an item has come since the last total above this row.
pub spec fn has_new_items(rows: [Row], end: Int) -> Bool {
  require end <= rows.size

  any at in 0..end { rows[at].role is :item and has_no_total(rows, at, end) }
}

// Whether this row is a total that builds on those above it. A subtotal of new items doesn't.
pub spec fn builds_on_totals(rows: [Row], at: Int) -> Bool {
  require 0 <= at < rows.size

  rows[at].role is :total | :due or (rows[at].role is :subtotal and not has_new_items(rows, at))
}

// Whether no total above the row `end` has taken in the row `at`.
pub spec fn is_outstanding(rows: [Row], at: Int, end: Int) -> Bool {
  require 0 <= at < end <= rows.size

  if not is_total(rows[at]) { return has_no_total(rows, at, end) }
  every between in at + 1..end { not builds_on_totals(rows, between) }
}

// An amount belongs to the next total, and a total to the next that builds on it.
pub spec fn belongs_to(rows: [Row], at: Int, end: Int) -> Bool {
  require 0 <= at < end < rows.size

  is_outstanding(rows, at, end)
    and if is_total(rows[at]) { builds_on_totals(rows, end) } else { is_total(rows[end]) }
}

pub spec fn is_taken_off(rows: [Row], at: Int) -> Bool {
  require 0 <= at < rows.size

  row = rows[at]
  row.has_minus or (not is_total(row) and (row.is_deduction or row.role is :discount))
}

// Whether the figure is this row's amount, as it reads and with the sign that it should have.
pub spec fn stands_for(figure: Figure, rows: [Row], at: Int) -> Bool {
  require 0 <= at < rows.size

  figure.word == rows[at].amount
    and figure.magnitude == read_cents(rows[at].amount.text)
    and figure.is_negative == is_taken_off(rows, at)
}

pub spec fn has_figure_for(figures: [Figure], rows: [Row], at: Int) -> Bool {
  require 0 <= at < rows.size

  any figure in figures { stands_for(figure, rows, at) }
}

pub spec fn terms_of(sum: Sum) -> List<Figure> {
  if sum.formula is :addition(terms) { terms } else { [] }
}

// Each row that belongs to a total is a term of a sum that ends in that total.
pub spec fn leaves_nothing_out(sums: [Sum], rows: [Row], size: Int) -> Bool {
  require size <= rows.size

  every end in 0..size {
    every at in 0..end {
      if belongs_to(rows, at, end) {
        any sum in sums {
          stands_for(sum.total, rows, end) and has_figure_for(terms_of(sum), rows, at)
        }
      }
    }
  }
}

pub spec fn are_from(figures: [Figure], rows: [Row]) -> Bool {
  every figure in figures {
    any at in 0..rows.size { stands_for(figure, rows, at) }
  }
}

pub spec fn makes_nothing_up(sums: [Sum], rows: [Row]) -> Bool {
  every sum in sums { are_from(terms_of(sum), rows) }
}

pub spec fn times_in(figures: [Figure], word: Word) -> Int { figures.count(it => it.word == word) }

pub spec fn times_added(sums: [Sum], word: Word) -> Int {
  sums.sum(sum => times_in(terms_of(sum), word))
}

pub spec fn adds_nothing_twice(sums: [Sum], rows: [Row]) -> Bool {
  every row in rows { is_total(row) or times_added(sums, row.amount) <= 1 }
}

// Each row with a quantity and a price has a sum that multiplies them.
pub spec fn multiplies_out(sums: [Sum], rows: [Row]) -> Bool {
  every row in rows {
    if not is_total(row) and row.pricing is some(pricing) {
      any sum in sums {
        sum.formula is :product(quantity, price)
          and (quantity.word, price.word, sum.total.word)
            == (pricing.quantity, pricing.price, row.amount)
      }
    }
  }
}

pub spec fn cents_at(rows: [Row], at: Int) -> Int {
  require 0 <= at < rows.size

  (read_cents(rows[at].amount.text) else 0) * (if is_taken_off(rows, at) { -1 } else { 1 })
}

// What the first `size` rows come to, leaving out the totals. A total that's the very first row is
// an opening balance.
pub spec fn owed_for(rows: [Row], size: Int) -> Int {
  require 0 <= size <= rows.size

  if size == 0 { return 0 }
  last = size - 1
  owed_for(rows, last)
    + if last == 0 or not is_total(rows[last]) { cents_at(rows, last) } else { 0 }
}

// This is the harm, however the sums are laid out: that they all match, and she pays a total that
// isn't what the amounts above it come to.
pub spec fn passes_no_wrong_total(sums: [Sum], rows: [Row], size: Int) -> Bool {
  require size <= rows.size

  if every sum in sums { matches_to_the_cent(sum) } {
    every end in 0..size {
      if rows[end].role is :total | :due { cents_at(rows, end) == owed_for(rows, end + 1) }
    }
  }
}

pub spec fn is_printed(figure: Figure, rows: [Row]) -> Bool {
  any row in rows { is_figure_on(figure.word, row) }
}

// Whether every figure of the sum is a word on one of the rows.
pub spec fn is_printed_in(sum: Sum, rows: [Row]) -> Bool {
  is_printed(sum.total, rows) and match sum.formula {
    :addition(terms) => every term in terms { is_printed(term, rows) }
    :product(a, b) | :percentage(a, b) => is_printed(a, rows) and is_printed(b, rows)
  }
}

pub spec fn accounts_for(sums: [Sum], rows: [Row]) -> Bool {
  opaque

  leaves_nothing_out(sums, rows, rows.size)
    and makes_nothing_up(sums, rows)
    and adds_nothing_twice(sums, rows)
    and multiplies_out(sums, rows)
    and passes_no_wrong_total(sums, rows, rows.size)
}

pub spec fn adds_only_totals(sum: Sum, rows: [Row]) -> Bool {
  every term in terms_of(sum) {
    any at in 0..rows.size { is_total(rows[at]) and stands_for(term, rows, at) }
  }
}

// It makes no difference to sort the sums, or to add some that only compare totals or multiply.
pub proof fn checks_change_nothing(sums: [Sum], additions: [Sum], checks: [Sum], rows: [Row]) {
  require are_in_order(rows), is_permutation(sums, additions + checks)
  require every sum in checks { adds_only_totals(sum, rows) }
  require leaves_nothing_out(additions, rows, rows.size), makes_nothing_up(additions, rows)
  require every word: Word {
    times_added(additions, word) <= rows.count(row => row.amount == word)
  }

  require multiplies_out(additions, rows), passes_no_wrong_total(additions, rows, rows.size)
  claim accounts_for(sums, rows)

  prove every sum in additions {
    any other in sums { identical(sum, other) }
  }

  prove every at, row in rows {
    if not is_total(row) { times_added(sums, row.amount) <= 1 }
  } by {
    prove every other in 0..rows.size { other == at or rows[other].amount != row.amount }
    prove rows.count(it => it.amount == row.amount) <= 1
    prove every sum in checks {
      every term in terms_of(sum) { term.word != row.amount }
    }
  }
}
