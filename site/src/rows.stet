// Finds the lines that end in an amount, and the quantity and price on each.
import unicode
import ./labels { Phrase, Role, discount_words, role_of, summary_words, tax_words }
import ./lookalikes { as_digits }
import ./numbers {
  is_amount, is_currency, looks_like_amount, looks_like_quantity, read_thousandths, split_currency,
}
import ./words { Line, Word, is_currency_sign }

pub data Pricing { quantity: Word, price: Word }

pub data Row {
  label: Text,
  role: Role,
  amount: Word,
  has_minus: Bool,
  pricing: Pricing? = none,
  rate: Word? = none,
}

// What the headings over the items say about their quantities. With a column for tax or discount,
// the amount needn't be the quantity times the price, so that's `:unusable`.
type Quantities = no_headings | before_description | beside_price | unusable

const quantity_headings = Phrase("qty quantity hours hrs units")
const description_headings = Phrase("description details item product service")
const amount_headings = Phrase("amount total price rate cost")
const unit_words = Phrase("x at ea each hr hrs hours day days pcs units kg box boxes")

pub fn phrase_of(words: [Word]) -> Phrase { Phrase(joined(words)) }
fn joined(words: [Word]) -> Text { words.map(word => word.text).join(" ") }

fn read_headings(line: Line) -> Quantities? {
  if line.words.any(word => looks_like_amount(word.text)) or line.words.size > 12 { return none }
  phrase = phrase_of(line.words)
  (quantity, description) = (phrase.find(quantity_headings), phrase.find(description_headings))
  if not phrase.has_any(amount_headings) or (quantity is none and description is none) {
    return none
  }

  if phrase.has_any(tax_words) or phrase.has_any(discount_words) { return :unusable }
  column = quantity else return :unusable
  if column < (description else 0) { :before_description } else { :beside_price }
}

fn is_quantity(word: Word) -> Bool { looks_like_quantity(word.text) and not is_rate(word) }
fn is_rate(word: Word) -> Bool { word.text.ends_with("%") and looks_like_quantity(word.text) }

// `words` are those before the line's amount.
fn read_pricing(words: [Word], quantities: Quantities) -> Pricing? {
  if quantities is :unusable { return none }
  [.., earlier, later] =
    words.filter(word => not Phrase(word.text).has_only(unit_words)) else return none

  if not looks_like_amount(later.text) {
    if not looks_like_amount(earlier.text) or not is_quantity(later) { return none }
    return Pricing { quantity: later, price: earlier }
  }

  // Without headings, two amounts in a row are as likely a net price and its tax.
  if quantities is :no_headings and looks_like_amount(earlier.text) { return none }
  if is_rate(earlier) { return none }
  is_first =
    quantities is :before_description or (quantities is :no_headings and not is_quantity(earlier))
  quantity = if is_first { words[0] } else { earlier }
  if not is_quantity(quantity) or quantity == later { return none }
  Pricing { quantity, price: later }
}

// A number such as "4500" or "45.0" counts as an amount only where one is plainly expected. That's
// how an amount looks when its point or a digit has been lost.
fn is_amount_after(word: Word, earlier: [Word]) -> Bool {
  if is_amount(word) { return true }
  number = as_digits(split_currency(word.text).number)
  if number.size < 3 or is_rate(word) or read_thousandths(number) is none { return false }
  if not word.text.char_list().any(c => c.is_digit()) { return false }

  previous = earlier.last() else return false
  label = phrase_of(earlier)
  looks_like_amount(previous.text)
    or (label.has_only(summary_words) and role_of(label).is_a_total())
}

// A row of dashes that leads up to an amount isn't a minus.
fn has_minus(line: Line, amount: Word) -> Bool {
  (before, after) = (line.text_before(amount), line.text_after(amount))
  sign = unicode.trim_where(before, is_currency_sign)
  (sign.ends_with("-") and not sign.ends_with("--"))
    or sign.ends_with("−")
    or (sign.ends_with("(") and after.starts_with(")"))
    or after.trim() is "-" | "CR"
}

// Whether a word can be a label or a figure.
pub fn is_telling(word: Word) -> Bool {
  not is_currency(word.text) and word.text is not "CR" | "DR"
}

pub fn telling_words(line: Line) -> List<Word> { line.words.filter(is_telling) }

// `label_above` stands in when an amount is alone on its line.
fn read_row(line: Line, label_above: [Word], quantities: Quantities) -> Row? {
  words = telling_words(line)
  amount = try words.last()
  earlier = words[..words.size - 1]
  if not is_amount_after(amount, earlier) { return none }

  pricing = read_pricing(earlier, quantities)
  label = (if earlier.is_empty() { label_above } else { earlier }).filter(
    word => word != pricing?.quantity and not looks_like_amount(word.text)
  )
  role = role_of(phrase_of(label))
  Row {
    label: joined(label),
    role: if pricing is none or role is :discount { role } else { :item },
    amount,
    has_minus: has_minus(line, amount),
    pricing,
    rate: label.first_where(is_rate),
  }
}

pub fn read_rows(lines: [Line]) -> List<Row> {
  var rows = List<Row>(), label_above = List<Word>(), quantities = Quantities.no_headings
  for line in lines {
    if line.words.is_empty() { continue }
    if read_row(line, label_above, quantities) is some(row) {
      rows.push(row)
      label_above = []
    } else if read_headings(line) is some(found) {
      // Whatever came above the first headings wasn't an item, unless it has been added up.
      is_added_up = rows.any(row => row.role is :subtotal | :total)
      if quantities is :no_headings and not is_added_up {
        rows.retain(row => row.role is not :item)
      }

      quantities = found
      label_above = []
    } else {
      label_above = telling_words(line)
    }
  }

  rows.filter(row => row.role is not :remark)
}
