// Follows an invoice from top to bottom, and finds the sums that it states. Which sums there are
// depends on how the lines are laid out, and never on whether their figures agree.
import ./labels { Role }
import ./rows { Row }
import ./sums { Figure, Formula, Sum }

// `carried` has the totals that the next one builds on, and `fresh` the amounts since the last.
type Ledger {
  sums: List<Sum> = [],
  carried: List<Figure> = [],
  fresh: List<Figure> = [],
  has_fresh_items: Bool = false,
}

table role_name(role: Role) -> Str {
  :subtotal => "subtotal"
  :total    => "total"
  :due      => "amount due"
  :tax      => "tax"
  _         => "amount"
}

fn figure_of(row: Row, is_deducted: Bool = false) -> Figure {
  name = if row.label.is_empty() { "Amount" } else { row.label }
  Figure(row.amount, name, :cents, is_negative: row.has_minus or is_deducted)
}

fn sum_ending(row: Row, formula: Formula) -> Sum {
  name = "the {role_name(row.role)} on line {row.amount.line}"
  Sum { name, formula, total: figure_of(row) }
}

fn product_of(row: Row) -> Sum? {
  pricing = try row.pricing
  quantity = Figure(pricing.quantity, "Quantity", :thousandths)
  sum_ending(row, :product(quantity, Figure(pricing.price, "Unit price", :cents)))
}

// A plain deposit among the items is being charged, and one below a total has been paid.
fn Ledger.deducts(self, row: Row) -> Bool {
  row.is_deduction or row.role is :discount or (row.role is :payment and not @carried.is_empty())
}

fn Ledger.add_amount(edit self, row: Row) {
  @fresh.push(figure_of(row, is_deducted: @deducts(row)))
  if row.role is :item { @has_fresh_items = true }
  if product_of(row) is some(product) { @sums.push(product) }
}

fn Ledger.add_total(edit self, row: Row) {
  // A subtotal under new items is that of its own section, and leaves the earlier ones standing.
  is_section = row.role is :subtotal and @has_fresh_items
  terms = if is_section { @fresh.take() } else { @carried.take() + @fresh.take() }
  if not terms.is_empty() { @sums.push(sum_ending(row, :addition(terms))) }
  @carried.push(figure_of(row))
  @has_fresh_items = false
}

// A rate is only checked where it's plain what it's a rate of, which is when there's one subtotal
// and one tax, and they're next to each other.
fn tax_check(rows: [Row]) -> Sum? {
  if rows.count(row => row.role is :tax) != 1 { return none }
  if rows.count(row => row.role is :subtotal) != 1 { return none }
  at = try rows.find_where(row => row.role is :tax)
  (base, tax) = (try rows.get(at - 1), rows[at])
  if base.role is not :subtotal { return none }
  sum_ending(tax, :percentage(Figure(try tax.rate, "Rate", :thousandths), figure_of(base)))
}

// How many totals are announced at the top, ahead of the amounts that they add up.
fn headline_count(rows: [Row]) -> Int {
  count = rows.find_where(row => row.role is not :total | :due) else return 0
  if rows[count].role is :item | :subtotal { count } else { 0 }
}

fn headline_check(headline: Row, body: [Row]) -> Sum? {
  repeated = try (body.last_where(row => row.role == headline.role)
    else body.last_where(row => row.role.is_a_total()))
  sum_ending(headline, :addition([figure_of(repeated)]))
}

// A tax or a total that's in no sum has nothing to be checked against. If it can't even be read,
// it's reported as a sum with no parts, so that it isn't passed over.
pub fn unread_total(row: Row, sums: [Sum]) -> Sum? {
  if not row.role.is_tax_or_total() or figure_of(row).is_readable() { return none }
  is_in_a_sum =
    sums.any(sum => sum.figures().any(it => it.word == row.amount and not it.is_readable()))
  if is_in_a_sum { return none }
  sum_ending(row, :addition([]))
}

pub fn read_sums(rows: [Row]) -> List<Sum> {
  start = headline_count(rows)
  body = rows[start..]
  var ledger = Ledger {}
  for row in body {
    if row.role.is_a_total() { ledger.add_total(row) } else { ledger.add_amount(row) }
  }

  var sums = ledger.sums + rows[..start].filter_map(headline => headline_check(headline, body))
  if tax_check(body) is some(tax) { sums.push(tax) }
  sums.sorted_by(sum => sum.total.word.line)
}
