// What the tests of the rules share: ways to make an invoice, and to read back what's found in it.
import ./choices { Choice, Kind, Place }
import ./invoice { Invoice }
import ./reader { read_rows }
import ./review { Review }
import ./words { read_lines }

pub type Cents = Int where 1 <= it <= 500_000

pub const more_readings = "There are more readings than these."

// Each row as its label, its pricing and its amount.
pub fn rows_in(text: Str) -> List<Text> {
  read_rows(read_lines(text)).map(row => {
    pricing = row.pricing.map(it => "{it.quantity.text} × {it.price.text} = ") else ""
    "{row.label}: {pricing}{if row.has_minus { "-" } else { "" }}{row.amount.text}"
  })
}

pub fn invoice_of(review: Review) -> Invoice { Invoice(review.text(), review.choices()) }

pub fn with_choice(text: Str, line: Int, kind: Kind?, place: Place? = 1) -> Invoice {
  Invoice(text, Map.of([line], it => (it, Choice { kind, place })))
}
