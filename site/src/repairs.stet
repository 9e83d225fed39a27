// Looks for the repairs that would make a sum match, and works out what any repair does to the
// sums.
import ./choices { Setting }
import ./invoice { Invoice }
import ./lookalikes { similar_digits, swapped, text_of }
import ./numbers { has_cents, split_currency }
import ./patterns { number_patterns }
import ./review { Change }
import ./split_moves { renamed_sum }
import ./sums { Figure, Sum, matches_to_the_cent }
import ./words { Word, is_change_to }

// A sum is `:waiting` while one of its figures can't be read, and `:lost` if the repair leaves
// nothing that can be recognized as that sum.
pub type Impact = fixed | broken | still_off | waiting | lost

// What a repair does to one sum. Unless it's lost, `sum` is as the repair leaves it.
pub type Effect { pub readonly sum: Sum, pub readonly impact: Impact }
  // Wherever an Effect comes from, it can't say that a sum is fixed unless it matches.
  claim if @impact is :fixed { matches_to_the_cent(@sum) }

// It changes some characters, or else how some lines count.
pub type Repair {
  pub readonly changes: List<Change>,
  pub readonly settings: List<Setting>,
  pub readonly effects: List<Effect>,
}

// It's none for a sum that the repair makes no difference to.
fn effect_on(sum: Sum, was: read Sum?) -> Effect? {
  claim if result is some(effect) { effect.sum == sum }

  did_match = was?.outcome() is some(:matches)
  impact: Impact = match sum.outcome() {
    :matches if did_match => return none
    :matches => :fixed
    _ if was is some(other) and other.has_figures_of(sum) and not did_match => return none
    :off(_, _) => if did_match { :broken } else { :still_off }
    :unreadable => :waiting
  }

  Effect { sum, impact }
}

// A sum that's said to be fixed is one that's read from the repaired text, with her choices as the
// repair leaves them, and it matches.
pub spec fn is_true_of(
  effects: [Effect],
  changes: [Change],
  settings: [Setting],
  invoice: Invoice,
) -> Bool {
  every effect in effects {
    if effect.impact is :fixed {
      matches_to_the_cent(effect.sum)
        and if invoice.after(changes, settings: settings) returns after {
          after.sums.has(effect.sum)
        }
    }
  }
}

fn effects_of(repaired: [Sum], earlier: [Sum]) -> List<Effect> {
  claim every effect in result { effect.impact is :lost or repaired.has(effect.sum) }

  places = Map.of(List.filled_by(earlier.size, at => at), at => (earlier[at].name, at))
  names = Set.of(repaired.map(sum => sum.name))
  lost = earlier.filter(sum => not names.has(sum.name))
  repaired.filter_map(sum => effect_on(sum, earlier.get(places.get(sum.name) else -1)))
    + lost.map(sum => Effect { sum, impact: :lost })
}

pub fn Repair.new(invoice: Invoice, changes: [Change]) -> Repair {
  claim result.changes == changes and result.settings.is_empty()
  claim is_true_of(result.effects, changes, [], invoice)

  Repair { changes, settings: [], effects: effects_of(invoice.after(changes).sums, invoice.sums) }
}

pub fn Repair.counting(invoice: Invoice, settings: [Setting]) -> Repair {
  claim result.changes.is_empty() and result.settings == settings
  claim is_true_of(result.effects, [], settings, invoice)

  recounted = invoice.sums_with(settings)
  Repair { changes: [], settings, effects: effects_of(recounted, invoice.sums) }
}

// A sum that only moves down a line isn't among them.
pub fn split_effects(gap: Change, invoice: Invoice) -> List<Effect> {
  claim every effect in result {
    if effect.impact is :fixed {
      matches_to_the_cent(effect.sum)
        and if invoice.after_split(gap) returns after { after.sums.has(effect.sum) }
    }
  }

  later = invoice.after_split(gap).sums
  effects_of(later, invoice.sums.map(sum => renamed_sum(sum, gap, later)))
}

// The more that the sums are in a repair's favor, the higher this is.
pub fn Repair.support(self) -> Int {
  @effects.count(it => it.impact is :fixed) - @effects.count(it => it.impact is :broken | :lost)
}

// Ranking never drops a repair, and those that tie keep their order.
pub fn ranked(repairs: List<Repair>) -> List<Repair> {
  claim is_permutation(result, repairs)

  repairs.sorted_by(repair => -repair.support())
}

fn has_leading_zero(text: Str) -> Bool {
  number = split_currency(text).number

  // Whatever is second in "0,50" or "0?50" is where the point belongs.
  is_below_one =
    (number.char_list() is [_, mark, _, _] and not mark.is_digit()) or number.starts_with("0.")
  number.starts_with("0") and number.trim_suffix("%").size > 1 and not is_below_one
}

pub fn adds_leading_zero(text: Str, reading: Str) -> Bool {
  has_leading_zero(reading) and not has_leading_zero(text)
}

// All that a damaged amount may have been, with a digit or a point in its stray's place.
fn stray_readings(text: Str) -> List<Text> {
  var found = List<Text>()
  for at, c in text.char_list() {
    if c.is_digit() { continue }
    for other in "0123456789.".chars { found.push(swapped(text, at, other)) }
  }

  found.filter(reading => not adds_leading_zero(text, reading))
}

// All that a figure may have been before one slip: a digit taken for a similar one, a lost decimal
// point, or a dollar sign taken for a 5.
fn misreadings(figure: Figure, has_dollars: Bool) -> List<Text> {
  text = figure.word.text
  var found = List<Text>()
  for at, digit in text.char_list() {
    for other in similar_digits(digit).chars { found.push(swapped(text, at, other)) }
  }

  if figure.unit is :cents {
    priced = split_currency(text)
    cents = priced.number.last_bytes(2)
    if not has_cents(priced.number) {
      found.push(priced.with_number("{priced.number.trim_suffix(cents)}.{cents}"))
    }

    if has_dollars and text.strip_prefix("5") is some(rest) { found.push("${rest}") }
  }

  found.filter(reading => not adds_leading_zero(text, reading))
}

// The combinations of this pattern that make the sum match, without trying them all. The sum moves
// one way as the word grows, so if its least and greatest are out on one side, so are all between.
fn fitting_readings(sum: Sum, word: Word, pattern: [Text]) -> List<Text> {
  ordered = pattern.map(possible => possible.char_list().sorted())
  ends = [ordered.map(it => it[0]), ordered.map(it => it[it.size - 1])].map(it => text_of(it))
  gaps = ends.map(reading => sum.after(word.change_to(reading)).outcome().difference())
  if gaps.all(gap => gap < 0) or gaps.all(gap => gap > 0) { return [] }

  at = ordered.find_where(it => it.size > 1) else return [pattern.join("")]
  pattern[at].char_list().flat_map(digit => {
    fitting_readings(sum, word, pattern[..at] + ["{digit}"] + pattern[at + 1..])
  })
}

// What a sum's one unreadable figure may have been. No limit on a word's readings applies here.
fn unread_candidates(sum: Sum, figure: Figure) -> List<Text> {
  word = figure.word
  strays: List<Text> = if word.is_damaged { stray_readings(word.text) } else { [] }
  strays + number_patterns(word.text, figure.unit).flat_map(it => fitting_readings(sum, word, it))
}

fn candidates(sum: Sum) -> List<Change> {
  claim every change in result {
    any figure in sum.figures() { is_change_to(change, figure.word) }
  }

  figures = sum.figures()

  // While a figure can't be read, no change to any other can make the sum match.
  match figures.filter(figure => not figure.is_readable()) {
    [] => {}
    [unread] => return unread_candidates(sum, unread).map(it => unread.word.change_to(it))
    else => return []
  }

  has_dollars = figures.any(figure => figure.word.text.starts_with("$"))
  figures.flat_map(figure => misreadings(figure, has_dollars).map(it => figure.word.change_to(it)))
}

// Every way to make a sum match by undoing one slip in one of its figures, or by reading the one
// that can't be read.
pub fn balancing_changes(sum: Sum) -> List<Change> {
  claim every change in result { matches_to_the_cent(sum.after(change)) }
  claim every change in result {
    any figure in sum.figures() { is_change_to(change, figure.word) }
  }

  claim every change in candidates(sum) {
    if matches_to_the_cent(sum.after(change)) { result.has(change) }
  }

  candidates(sum).filter(change => sum.after(change).outcome() is :matches)
}

pub fn repairs_for(invoice: Invoice, options: [List<Change>]) -> List<Repair> {
  claim result.size == options.size
  claim every changes in options {
    any repair in result { repair.changes == changes }
  }

  claim every repair in result {
    options.has(repair.changes)
      and repair.settings.is_empty()
      and is_true_of(repair.effects, repair.changes, [], invoice)
  }

  ranked(options.map(changes => Repair(invoice, changes)))
}
