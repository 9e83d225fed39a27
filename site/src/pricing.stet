// Finds the quantity and the price on a line, going by the headings if there are any.
import ./headings { Columns, Headings, QuantityPlace, Span }
import ./labels { Phrase, phrase_of, role_of, tax_words }
import ./numbers {
  has_digit, is_amount, is_misread_quantity, looks_like_amount, looks_like_quantity,
}
import ./rates { has_percent_sign, is_usable_rate }
import ./words { Word }

pub data Pricing { quantity: Word, price: Word }

const unit_words = Phrase("x at ea each hr hrs hours day days pcs units kg box boxes")

fn is_quantity(word: Word) -> Bool { looks_like_quantity(word.text) and not is_usable_rate(word) }
fn is_misread(word: Word) -> Bool { is_misread_quantity(word.text) }

fn without_units(words: [Word]) -> List<Word> {
  words.filter(word => not Phrase(word.text).has_only(unit_words))
}

// The one word just past these columns that could be a quantity.
fn quantity_past(span: Span, words: [Word]) -> Word? {
  claim if result is some(word) { words.has(word) }

  (passed, reached) = (words.first_items(span.least), try words.slice(span.least, words.size))
  places = reached.first_items(span.most - span.least + 1)
  [word] =
    places.filter(if places.any(is_quantity) { is_quantity } else { is_misread }) else return none

  // In "AB 1234 2 Toner" or "Boots 2 10 wide", one column may have two words.
  has_rival = reached.get((try reached.find(word)) + 1) is some(next) and is_quantity(next)
  if has_rival and not passed.all(it => has_digit(it.text)) { none } else { word }
}

// The word under the quantity's heading, if it could be one.
fn quantity_in(place: QuantityPlace, words: [Word], price: Word?) -> Word? {
  claim if result is some(word) { words.has(word) }

  before = words.filter(word => not (price is some(it) and it.at <= word.at))
  (span, outward) = match place {
    :from_start(span) => {
      // The first word of "Total 42.50 8.50 51.00" isn't a code.
      word = try quantity_past(span, before)
      return if role_of(phrase_of(before.filter(it => it.at < word.at))) is :item {
        word
      } else {
        none
      }
    }
    :before_price(span) => (span, before.reversed())
    :after_price(span) => (span, words.filter(word => price is some(it) and it.at < word.at))
  }

  cells = outward.filter(word => not has_percent_sign(word.text))
  edge = min(span.most, cells.size)
  quantity_past(span, cells[..edge] + without_units(cells[edge..]))
}

// Roughly where the price is, which only tells the search for a misread quantity where to count
// from. A letter in a quantity is a doubt even on a line that isn't multiplied, so unlike
// `exact_price_place`, this passes over rates and other words, and makes do with any headings.
fn rough_price(cells: [Word], columns: Columns, is_adjusted: Bool) -> Word? {
  // A column for tax or discount puts more amounts after the price.
  if columns.words_after_price is some(after) and not is_adjusted {
    return try cells[..max(cells.size - after, 0)].last_where(is_amount)
  }

  try cells.first_where(is_amount)
}

// The word under the quantity's heading, if it has letters for digits. `words` are those before the
// line's amount.
pub fn misread_quantity(words: [Word], found: Headings?) -> Word? {
  headings = try found
  columns = try headings.columns
  if not words.any(is_misread) { return none }
  cells = without_units(words).filter(word => not has_percent_sign(word.text))
  price = rough_price(cells, columns, headings.is_adjusted)
  word = try quantity_in(columns.place, words, price)
  if not is_misread(word) { return none }

  // In "Sugar 2 lb 1.00 2.00" it's the quantity's unit.
  follows_number = words.filter(it => it.at < word.at).last_items(1).any(is_quantity)
  if columns.place is :before_price(_) and follows_number and word.text is "lb" | "lbs" | "oz" {
    return none
  }

  label = cells.filter(it => it != word and not is_amount(it))
  has_quantity = if price is none {
    not headings.has_price_column and not role_of(phrase_of(label)).is_tax_or_total()
  } else {
    // The S of "VAT S 100.00 20.00" is a tax's code.
    label.is_empty() or not phrase_of(label).has_only(tax_words)
  }

  if has_quantity { word } else { none }
}

// With nothing else to go by, the quantity is beside the price, or else opens the line.
fn guess_pricing(words: [Word], misread: Word?) -> Pricing? {
  claim if result is some(pricing) { words.has(pricing.quantity) and words.has(pricing.price) }

  [.., earlier, later] = without_units(words) else return none
  if not looks_like_amount(later.text) {
    if not looks_like_amount(earlier.text) { return none }
    if not is_quantity(later) and later != misread { return none }
    return Pricing { quantity: later, price: earlier }
  }

  // Two amounts in a row are as likely a net price and its tax.
  if looks_like_amount(earlier.text) or is_usable_rate(earlier) { return none }
  quantity = if is_quantity(earlier) { earlier } else { words[0] }
  if not is_quantity(quantity) or quantity == later { return none }
  Pricing { quantity, price: later }
}

// The one cell that the headings give the price. The wrong figure would put a sound line in doubt,
// so the search goes no further along the line.
fn exact_price_place(cells: [Word], columns: Columns) -> Int? {
  cells.size - 1 - (try columns.words_after_price)
}

// `words` are those before the line's amount, and `misread` is known to be its quantity.
pub fn read_pricing(words: [Word], found: Headings?, misread: Word?) -> Pricing? {
  claim if result is some(pricing) { words.has(pricing.quantity) and words.has(pricing.price) }

  headings = found else return guess_pricing(words, misread)
  if headings.is_adjusted { return none }
  columns = try headings.columns
  cells = without_units(words)
  at = try exact_price_place(cells, columns)
  price = try cells.get(at)
  if not looks_like_amount(price.text) {
    // "Advice 2.50 40" comes to the same whichever is the price, if it has no other figure.
    is_pair = columns.place is :before_price(Span { most: 0, .. })
      and at == cells.size - 1
      and not (cells.get(at - 2) is some(other) and is_quantity(other))
    return if is_pair { guess_pricing(words, misread) } else { none }
  }

  quantity = try quantity_in(columns.place, words, price)
  is_reduced = quantity.at < price.at and cells[..at].last_items(1).any(is_usable_rate)
  if is_reduced or (not is_quantity(quantity) and quantity != misread) { return none }
  Pricing { quantity, price }
}
