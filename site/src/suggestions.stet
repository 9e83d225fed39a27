// Looks for the choices for one line that would make a failed addition match.
import ./choices { Kind, Place, Setting }
import ./figures { figures_of }
import ./invoice { Invoice }
import ./left_out { total_above }
import ./numbers { is_amount, read_cents }
import ./repairs { Repair, is_true_of }
import ./requests { choice_for }
import ./rows { Row, row_on }
import ./sums { Sum }
import ./words { Line }

// One way to count a line, and how many cents that would add to the amounts above the total.
type Trial { line: Int, kind: Kind, place: Place?, shift: Int }

// An amount that can't be read is in no sum that's out, so its value here never matters.
fn cents_of(row: Row) -> Int {
  cents = read_cents(row.amount.text) else return 0
  if row.is_negative() { -cents } else { cents }
}

// The place and the cents of each amount on a line that's left out. One that's there twice is only
// tried once, since she couldn't tell the two offers apart.
fn amounts_on(line: Line, invoice: Invoice) -> List<(Place, Int)> {
  guess = row_on(line.number, invoice.guesses)
  var amounts = List<(Place, Int)>()
  for at, figure in figures_of(line) {
    if not is_amount(figure) and figure.at != guess?.amount.at { continue }
    cents = read_cents(figure.text) else continue
    if amounts.all(it => it.1 != cents) { amounts.push((at + 1, cents)) }
  }

  amounts
}

fn trials_on(line: Line, invoice: Invoice) -> List<Trial> {
  row = row_on(line.number, invoice.rows)
    else return amounts_on(line, invoice).flat_map(((place, cents)) => [
      Trial { line: line.number, kind: :added, place, shift: cents },
      Trial { line: line.number, kind: :taken_off, place, shift: -cents },
    ])

  cents = cents_of(row)
  [(Kind.added, cents.abs()), (Kind.taken_off, -cents.abs()), (:left_out, 0)].map(((kind, now)) => {
    Trial { line: line.number, kind, place: none, shift: now - cents }
  })
}

// Finding the sums again for every trial would be slow, so arithmetic rules most of them out.
fn likely_trials(total_line: Int, invoice: Invoice) -> List<Trial> {
  start = total_above(total_line, invoice)
  between = invoice.rows.filter(row => start < row.amount.line < total_line)
  total = row_on(total_line, invoice.rows) else panic("an addition ends in a row")

  // A choice can change whether the total builds on those above it, which are always the last few.
  var gap = cents_of(total) - between.sum(cents_of), shifts = Set.of([gap])
  for row in reverse invoice.rows {
    if row.amount.line > start or not row.role.is_a_total() { continue }
    gap -= cents_of(row)
    shifts.add(gap)
  }

  // With no amount left above it, a total may be one that's announced at the top.
  invoice.lines[start..total_line - 1]
    .flat_map(line => trials_on(line, invoice))
    .filter(trial => shifts.has(trial.shift) or (trial.kind is :left_out and between.size == 1))
}

pub fn suggestions_for(sum: Sum, invoice: Invoice) -> List<Repair> {
  claim every repair in result {
    repair.changes.is_empty()
      and repair.settings.size == 1
      and is_true_of(repair.effects, [], repair.settings, invoice)
      and any effect in repair.effects { effect.impact is :fixed and effect.sum.name == sum.name }
  }

  if sum.formula is not :addition(_) { return [] }
  likely_trials(sum.total.word.line, invoice)
    .map(trial => {
      choice = choice_for(invoice.lines[trial.line - 1], trial.kind, trial.place, invoice)
      Repair.counting(invoice, [Setting { line: trial.line, choice }])
    })
    .filter(repair => repair.effects.any(it => it.impact is :fixed and it.sum.is_same_as(sum)))
}
