// The arithmetic that an invoice states, and whether it's right to the cent.
import ./numbers { Magnitude, read_cents, read_thousandths }
import ./review { Change }
import ./words { Word }

// Money is counted in cents, and quantities and rates in thousandths.
pub type Unit = cents | thousandths

// `magnitude` is none while the word can't be read as a number. Nothing is guessed in its place.
pub data Figure { word: Word, name: Text, unit: Unit, is_negative: Bool, magnitude: Magnitude? }

pub type Formula =
  | addition(terms: List<Figure>)
  | product(quantity: Figure, price: Figure)
  | percentage(rate: Figure, base: Figure)

// What the invoice says that `formula` comes to is its `total`.
//
// `name` isn't only wording. It's part of a doubt's id, which her verdicts are saved under, so to
// reword it would reopen every sum that she has kept or saved for a colleague.
pub data Sum { name: Text, formula: Formula, total: Figure }

pub type Outcome = matches | off(worked_out: i128, stated: i128) | unreadable

// How many cents more the invoice states than the figures come to.
pub fn Outcome.difference(self) -> i128 {
  if self is :off(worked_out, stated) { stated - worked_out } else { 0 }
}

pub fn Figure.new(word: Word, name: Str, unit: Unit, is_negative: Bool = false) -> Figure {
  magnitude = match unit {
    :cents => read_cents(word.text)
    :thousandths => read_thousandths(word.text)
  }

  Figure { word, name, unit, is_negative, magnitude }
}

pub fn Figure.is_readable(self) -> Bool { @magnitude is not none }

fn Figure.signed(self) -> Int {
  size = @magnitude else return 0
  if @is_negative { -size } else { size }
}

fn Figure.after(self, change: Change) -> Figure {
  if change.at != @word.at { return self }
  Figure(Word { ..@word, text: change.to }, @name, @unit, is_negative: @is_negative)
}

// The figures that go into the sum, without its total.
pub fn Sum.parts(self) -> List<Figure> {
  match @formula {
    :addition(terms) => terms
    :product(a, b) | :percentage(a, b) => [a, b]
  }
}

pub fn Sum.figures(self) -> List<Figure> { @parts() + [@total] }

// Tells a sum from the others, before and after a repair. A name ends in its line.
pub fn Sum.is_same_as(self, other: Sum) -> Bool { @name == other.name }

// The same sum, named for another line.
pub fn Sum.named_for(self, line: Int) -> Sum {
  Sum { ..self, name: "{@name.trim_suffix("{@total.word.line}")}{line}" }
}

// Whether its figures read as the other's do, with the same signs.
pub fn Sum.has_figures_of(self, other: Sum) -> Bool {
  @figures().map(it => (it.word.text, it.is_negative))
    == other.figures().map(it => (it.word.text, it.is_negative))
}

// The sum as it would be if one of its figures were changed.
pub fn Sum.after(self, change: Change) -> Sum {
  formula: Formula = match @formula {
    :addition(terms) => :addition(terms.map(term => term.after(change)))
    :product(quantity, price) => :product(quantity.after(change), price.after(change))
    :percentage(rate, base) => :percentage(rate.after(change), base.after(change))
  }

  Sum { name: @name, formula, total: @total.after(change) }
}

pub spec fn value_of(figure: Figure) -> Int {
  (figure.magnitude else 0) * (if figure.is_negative { -1 } else { 1 })
}

// The total is the nearest whole cent to a × b ÷ scale, and half a cent goes up.
spec fn is_nearest_cent(total: Figure, a: Figure, b: Figure, scale: Int) -> Bool {
  (some(stated), some(x), some(y)) = (total.magnitude, a.magnitude, b.magnitude) else return false
  -scale < 2 * (stated * scale - x * y) <= scale
}

// What "matches to the cent" means, for the claims here and about repairs.
pub spec fn matches_to_the_cent(sum: Sum) -> Bool {
  match sum.formula {
    :addition(terms) => {
      sum.total.magnitude is not none
        and (every term in terms { term.magnitude is not none })
        and terms.sum(value_of) == value_of(sum.total)
    }
    :product(quantity, price) => is_nearest_cent(sum.total, quantity, price, 1000)
    :percentage(rate, base) => is_nearest_cent(sum.total, rate, base, 100 * 1000)
  }
}

fn compare(worked_out: i128, stated: i128) -> Outcome {
  if worked_out == stated { :matches } else { :off(worked_out, stated) }
}

// Signs are left out, since a credit's line often has its minus on the amount alone.
fn multiplied(a: Figure, b: Figure, scale: i128, total: Figure) -> Outcome {
  (some(x), some(y), some(stated)) =
    (a.magnitude, b.magnitude, total.magnitude) else return :unreadable
  compare((i128(x) * i128(y) + scale / 2) / scale, stated)
}

pub fn Sum.outcome(self) -> Outcome {
  claim (result is :matches) == matches_to_the_cent(self)
  claim (result is :unreadable) == @figures().any(figure => figure.magnitude is none)

  match @formula {
    :addition(terms) => {
      if not @total.is_readable() or not terms.all(term => term.is_readable()) {
        return :unreadable
      }

      compare(terms.sum(term => i128(term.signed())), @total.signed())
    }
    :product(quantity, price) => multiplied(quantity, price, 1000, @total)
    :percentage(rate, base) => multiplied(rate, base, 100_000, @total)
  }
}
