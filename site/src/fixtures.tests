// What the tests of the rules share: values to draw, ways to make an invoice from them, and ways to
// read back what's found in it.
import ./choices { Choice, Kind, Place }
import ./doubts { Doubt, find_doubts }
import ./invoice { Invoice }
import ./left_out { left_out_lines }
import ./lookalikes { swapped }
import ./numbers { money }
import ./reader { read_rows }
import ./review { Review }
import ./spaced_totals { spaced_totals }
import ./summary { closing_sentences, warning_sentences }
import ./sums { Figure, Outcome }
import ./words { read_lines }

pub type Cents = Int where 1 <= it <= 500_000
pub type Count = Int where 1 <= it <= 999
pub type Serial = Int where 10_000 <= it <= 9_999_999_999
pub type Day = Int where 1 <= it <= 28
pub type Month = Int where 1 <= it <= 12

// Words to draw a label from.
pub type Vocabulary = Int where 0 <= it < vocabulary.size

pub const vocabulary: List<Text> = [
  "Work", "out", "Total", "Balance", "Amount", "paid", "Less", "Delivery", "Discount", "inc VAT",
  "forward", "fwd", "over", "overseas",
]

pub type Wording = List<Vocabulary> where 1 <= it.size <= 4

// Lines to draw an invoice from.
pub table AnyLine | text: Str           | is_amount: Bool | is_a_total: Bool {
  item            | "Ink 1.00"          | true            | false
  priced          | "Ink 1 1.00 1.00"   | true            | false
  tax             | "VAT 100% 1.00"     | true            | false
  spoiled         | "VAT A.00"          | true            | false
  payment         | "Deposit paid 1.00" | true            | false
  subtotal        | "Subtotal 1.00"     | false           | true
  total           | "Total 1.00"        | false           | true
  damaged         | "Total A.00"        | false           | true
  due             | "Amount due 1.00"   | false           | true
  unread          | "Total 1 00"        | false           | false
  note            | "Includes VAT 1.00" | false           | false
  carried         | "Carried over 1.00" | false           | false
  blank           | ""                  | false           | false
}

pub type AnyLines = List<AnyLine> where it.size <= 8

// Each letter, and a digit that it may be.
pub const misreads = "O0 o0 D0 Q0 I1 l1 i1 Z2 z2 S5 S8 s5 G6 b6 T7 B8 B3 g9 q9".split_text(" ")

// The number with a letter for each of its digits that one of the picks falls on.
pub fn with_letters(number: Str, picks: [u8]) -> Text {
  var misread: Text = number
  for pick in picks {
    at = pick % number.size
    pairs = misreads.filter(pair => pair[1] == number[at])
    if pairs.is_empty() { continue }
    misread = swapped(misread, at, pairs[pick / number.size % pairs.size].char_list()[0])
  }

  misread
}

pub fn signed_money(cents: Int) -> Text { money(cents).replace("minus ", "-") }

pub fn invoice_of(review: Review) -> Invoice { Invoice(review.text(), review.choices()) }

pub fn with_choice(text: Str, line: Int, kind: Kind?, place: Place? = 1) -> Invoice {
  Invoice(text, Map.of([line], it => (it, Choice { kind, place })))
}

// Each row as its label, its pricing and its amount.
pub fn rows_in(text: Str) -> List<Text> {
  read_rows(read_lines(text)).map(row => {
    pricing = row.pricing.map(it => "{it.quantity.text} × {it.price.text} = ") else ""
    "{row.label}: {pricing}{if row.has_minus { "-" } else { "" }}{row.amount.text}"
  })
}

fn written(figure: Figure) -> Text {
  "{if figure.is_negative { "-" } else { "" }}{figure.word.text}"
}

pub fn sums_in(lines: [Text]) -> List<Text> {
  Invoice(lines.join("\n")).sums.map(sum => {
    operator = if sum.formula is :addition(_) { " + " } else { " × " }
    "{sum.name}: {sum.parts().map(written).join(operator)} = {written(sum.total)}"
  })
}

pub fn outcomes_of(text: Str) -> List<Outcome> { Invoice(text).sums.map(sum => sum.outcome()) }

// Each sum's name, and how it stands.
pub fn named_outcomes(text: Str) -> List<(Text, Outcome)> {
  Invoice(text).sums.map(sum => (sum.name, sum.outcome()))
}

// Each doubt as its word, and then what each of its repairs would put.
pub fn doubts_in(text: Str) -> List<Text> {
  invoice = Invoice(text)
  find_doubts(invoice).map(doubt => {
    "{doubt.word().text}: {doubt.repairs(invoice).map(it => it.changes[0].to).join(" ")}"
  })
}

pub fn readings_of(doubt: Doubt) -> List<Text> { doubt.options().map(changes => changes[0].to) }

// The closing words, before she has given any verdict.
pub fn closing_of(invoice: Invoice) -> List<Text> {
  sums = invoice.reported_sums()
  warnings =
    warning_sentences(sums, invoice.choices.keys(), left_out_lines(invoice), spaced_totals(invoice))
  closing_sentences(0, 0, 0, sums, invoice.rows) + warnings
}

pub const more_readings = "There are more readings than these."
