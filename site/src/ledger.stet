// Follows an invoice from top to bottom, and finds the sums that it states. Which sums there are
// depends on how the lines are laid out, and never on whether their figures agree.
import ./accounting {
  accounts_for, adds_only_totals, are_from, body_of, checks_change_nothing, has_figure_for,
  has_new_items, has_no_total, is_outstanding, is_printed_in, is_total, leaves_nothing_out,
  makes_nothing_up, multiplies_out, owed_for, passes_no_wrong_total, times_added, times_in,
}
import ./labels { Role }
import ./rows { Row, are_in_order }
import ./sums { Figure, Formula, Sum, matches_to_the_cent, value_of }
import ./words { Word }

// `carried` has the totals that the next one builds on, and `fresh` the amounts since the last.
type Ledger {
  sums: List<Sum> = [],
  carried: List<Figure> = [],
  fresh: List<Figure> = [],
  has_fresh_items: Bool = false,
}

table role_name(role: Role) -> Str {
  :subtotal => "subtotal"
  :total    => "total"
  :due      => "amount due"
  :tax      => "tax"
  _         => "amount"
}

fn figure_of(row: Row, is_deducted: Bool = false) -> Figure {
  name = if row.label.is_empty() { "Amount" } else { row.label }
  Figure(row.amount, name, :cents, is_negative: row.has_minus or is_deducted)
}

// Her saved verdicts have these words in them, and those of `role_name`. See `Sum`.
pub fn name_of(row: Row) -> Text { "the {role_name(row.role)} on line {row.amount.line}" }

fn sum_ending(row: Row, formula: Formula) -> Sum {
  Sum { name: name_of(row), formula, total: figure_of(row) }
}

fn product_of(row: Row) -> Sum? {
  pricing = try row.pricing
  quantity = Figure(pricing.quantity, "Quantity", :thousandths)
  sum_ending(row, :product(quantity, Figure(pricing.price, "Unit price", :cents)))
}

fn Ledger.add_amount(edit self, row: Row) {
  @fresh.push(figure_of(row, is_deducted: row.is_negative()))
  if row.role is :item { @has_fresh_items = true }
  if product_of(row) is some(product) { @sums.push(product) }
}

fn Ledger.add_total(edit self, row: Row) {
  // A subtotal under new items is that of its own section, and leaves the earlier ones standing.
  is_section = row.role is :subtotal and @has_fresh_items
  terms = if is_section { @fresh.take() } else { @carried.take() + @fresh.take() }
  if not terms.is_empty() { @sums.push(sum_ending(row, :addition(terms))) }
  @carried.push(figure_of(row))
  @has_fresh_items = false
}

// A rate is only checked where it's plain what it's a rate of, which is when there's one subtotal
// and one tax, and they're next to each other.
fn tax_check(rows: [Row]) -> Sum? {
  claim if result is some(sum) {
    sum.formula is :percentage(_, _) and is_printed_in(sum, rows)
  }

  if rows.count(row => row.role is :tax) != 1 { return none }
  if rows.count(row => row.role is :subtotal) != 1 { return none }
  at = try rows.find_where(row => row.role is :tax)
  (base, tax) = (try rows.get(at - 1), rows[at])
  if base.role is not :subtotal { return none }
  sum_ending(tax, :percentage(Figure(try tax.rate, "Rate", :thousandths), figure_of(base)))
}

// How many totals are announced at the top, ahead of the amounts that they add up.
fn headline_count(rows: [Row]) -> Int {
  claim 0 <= result <= rows.size and identical(rows[result..], body_of(rows))
  claim every row in rows[..result] { is_total(row) }

  count = rows.find_where(row => row.role is not :total | :due) else return 0
  if rows[count].role is :item | :subtotal { count } else { 0 }
}

// A plain deposit among the items is being charged, and one below a total has been paid. That's
// settled before the sums are found, so that a row's sign never depends on the other rows.
pub fn with_payments_deducted(rows: [Row]) -> List<Row> {
  spec start = rows.size - body_of(rows).size
  claim result.size == rows.size
  claim every at, row in rows {
    is_paid = row.role is :payment and not has_no_total(rows, start, at)
    result[at] == Row { ..row, is_deduction: row.is_deduction or is_paid }
  }

  headlines = headline_count(rows)
  first_total = rows[headlines..].find_where(row => row.role.is_a_total()) else return rows
  List.filled_by(rows.size, at => {
    is_paid = rows[at].role is :payment and at > headlines + first_total
    Row { ..rows[at], is_deduction: rows[at].is_deduction or is_paid }
  })
}

fn headline_check(headline: Row, body: [Row]) -> Sum? {
  proved require is_total(headline)
  claim if result is some(sum) {
    adds_only_totals(sum, body)
      and sum.formula is :addition(_)
      and sum.total.word == headline.amount
  }

  repeated = try (body.last_where(row => row.role == headline.role)
    else body.last_where(row => row.role.is_a_total()))
  sum_ending(headline, :addition([figure_of(repeated)]))
}

// A tax or a total that's in no sum has nothing to be checked against. If it can't even be read,
// it's reported as a sum with no parts, so that it isn't passed over.
pub fn unread_total(row: Row, sums: [Sum]) -> Sum? {
  if not row.role.is_tax_or_total() or figure_of(row).is_readable() { return none }
  is_in_a_sum =
    sums.any(sum => sum.figures().any(it => it.word == row.amount and not it.is_readable()))
  if is_in_a_sum { return none }
  sum_ending(row, :addition([]))
}

fn added_up(rows: [Row]) -> List<Sum> {
  claim leaves_nothing_out(result, rows, rows.size)
  claim makes_nothing_up(result, rows)
  claim multiplies_out(result, rows)
  claim every sum in result { is_printed_in(sum, rows) }
  claim every word: Word {
    times_added(result, word) <= rows.count(row => row.amount == word)
  }

  claim passes_no_wrong_total(result, rows, rows.size)

  var ledger = Ledger {}
  for done, row in rows {
    // A row that no total has taken in yet is waiting in the ledger.
    invariant ledger.carried.is_empty() == has_no_total(rows, 0, done)
    invariant ledger.has_fresh_items == has_new_items(rows, done)
    invariant every at in 0..done {
      if is_outstanding(rows, at, done) {
        has_figure_for(if is_total(rows[at]) { ledger.carried } else { ledger.fresh }, rows, at)
      }
    }

    invariant leaves_nothing_out(ledger.sums, rows, done)
    invariant multiplies_out(ledger.sums, rows[..done])
    invariant every sum in ledger.sums { is_printed_in(sum, rows) }
    invariant makes_nothing_up(ledger.sums, rows)
      and are_from(ledger.carried, rows)
      and are_from(ledger.fresh, rows)

    // Each row so far is in just one place.
    invariant every word: Word {
      times_added(ledger.sums, word) + times_in(ledger.carried, word) + times_in(ledger.fresh, word)
        == rows[..done].count(it => it.amount == word)
    }

    invariant if ledger.has_fresh_items { not ledger.fresh.is_empty() }
    invariant (done == 0) == (ledger.carried.is_empty() and ledger.fresh.is_empty())

    // While every sum matches, what's waiting comes to what's owed.
    invariant if every sum in ledger.sums { matches_to_the_cent(sum) } {
      ledger.carried.sum(value_of) + ledger.fresh.sum(value_of) == owed_for(rows, done)
    }

    invariant passes_no_wrong_total(ledger.sums, rows, done)

    if row.role.is_a_total() { ledger.add_total(row) } else { ledger.add_amount(row) }
  }

  ledger.sums
}

pub fn read_sums(rows: [Row]) -> List<Sum> {
  proved require are_in_order(rows)
  claim accounts_for(result, body_of(rows))
  claim every sum in result { is_printed_in(sum, rows) }

  start = headline_count(rows)
  body = rows[start..]
  var checks = rows[..start].filter_map(headline => headline_check(headline, body))
  if tax_check(body) is some(tax) { checks.push(tax) }

  additions = added_up(body)
  spec (was_added, was_checked) = (additions, checks)
  sums = (additions + checks).sorted_by(sum => sum.total.word.line)
  proof checks_change_nothing(sums, was_added, was_checked, body)
  sums
}
