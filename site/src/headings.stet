// Recognizes the line of headings over the items, and works out from their order where a line's
// quantity and price are. A description may have any number of words, so the other columns are
// counted from the side that it isn't on.
import ./labels { Phrase, discount_words, phrase_of, tax_words, telling_words, total_words }
import ./numbers { is_currency, looks_like_amount }
import ./rates { has_percent_sign }
import ./words { Line }

const quantity_headings = Phrase("qty quantity hours hrs units")
const description_headings = Phrase("description details item product service")
const amount_headings = Phrase("amount total price rate cost")

const main_headings = quantity_headings.plus(description_headings).plus(amount_headings)

const minor_headings = tax_words
  .plus(discount_words)
  .plus(
    Phrase("of per no code ref sku part line date period unit size net gross inc ex work goods")
  )

// "Item" is as often a line's number, so it's only the description if nothing else is.
const likeliest_descriptions =
  ["description details", "product service", "item"].map(words => Phrase(words))

// Each of these has one word on a line. Any other heading may have one or none, since it may be a
// unit that's left blank, or only part of the heading beside it.
const one_word_headings = Phrase(
  "no number line code ref sku date period size weight length width height pack colour color"
)

// A word of the first kind is only the start of a heading if one of the second follows it.
const heading_starts = [
  (Phrase("item product service part line code ref sku"), Phrase("no number")),
  (Phrase("unit line net gross list hourly daily total"), amount_headings),
  (Phrase("total billable"), quantity_headings),
  (Phrase("no number"), Phrase("of")),
]

const link_words = Phrase("of per")
const heading_ends = link_words.plus(Phrase("each ordered shipped worked"))
const figure_headings = quantity_headings.plus(amount_headings)
const units_word = Phrase("units")

// How many words some columns have between them, on one line.
pub data Span { least: Int, most: Int }

// Where the quantity is on each line. The span is of the columns to count past.
pub type QuantityPlace = from_start(Span) | before_price(Span) | after_price(Span)

// `words_after_price` is how many stand between a line's price and its amount. It's none if the
// price can't be told from the other figures.
pub data Columns { place: QuantityPlace, words_after_price: Int? }

// What the headings over the items say about their quantities. With a column for tax or discount,
// the amount needn't be the quantity times the price, so that's `is_adjusted`.
pub data Headings { columns: Columns?, is_adjusted: Bool, has_price_column: Bool }

// One word for each column, so "Item no" gives "no", and "Price per unit" gives "price".
fn column_names(line: Line) -> List<Phrase> {
  var words = List<Phrase>()
  for at, word in line.words {
    if line.gap_before(at).has('#') { words.push(Phrase("no")) }
    if not is_currency(word.text) { words.push(Phrase(word.text)) }
  }

  var names = List<Phrase>()
  for at, word in words {
    (previous, next) = (words.get(at - 1) else Phrase(""), words.get(at + 1) else Phrase(""))
    is_start = heading_starts.any(((first, second)) => word.has_any(first) and next.has_any(second))
    is_linked = previous.has_any(link_words) and not word.has_any(figure_headings)
    if not is_start and not is_linked and not word.has_any(heading_ends) { names.push(word) }
  }

  names
}

fn positions_of(wanted: Phrase, names: [Phrase]) -> List<Int> {
  List.filled_by(names.size, at => at).filter(at => names[at].has_any(wanted))
}

fn span_of(names: [Phrase]) -> Span {
  Span { least: names.count(name => name.has_any(one_word_headings)), most: names.size }
}

// It's none if the quantity's place can't be told.
fn read_columns(line: Line) -> Columns? {
  names = column_names(line)

  // Beside "Qty", "Units" is what it's counted in. Of any other two, either may be the quantity.
  var quantities = positions_of(quantity_headings, names)
  if quantities.size > 1 { quantities.retain(at => not names[at].has_any(units_word)) }
  (first, last) = (try quantities.first(), try quantities.last())

  description = likeliest_descriptions.flat_map(it => positions_of(it, names)).first() else -1
  amounts = positions_of(amount_headings, names)
  (price, end) = (amounts.get(0) else names.size, amounts.get(1) else names.size)
  if first < description < last or first < price < last { return none }

  place: QuantityPlace = if last < description {
    // Whatever the first heading is called, it has a column.
    span = span_of(names[..last])
    :from_start(Span { ..span, least: max(span.least, min(first, 1)) })
  } else if price < first {
    :after_price(span_of(names[price + 1..last]))
  } else {
    :before_price(span_of(names[first + 1..price]))
  }

  if amounts.size > 2 or price < description { return Columns { place, words_after_price: none } }
  after = span_of(names[min(price + 1, end)..end]).least + if price < first { 1 } else { 0 }
  Columns { place, words_after_price: after }
}

// "Fixed price service" and "Total hours" have the words of headings too, but are only remarks.
fn is_mostly_headings(line: Line) -> Bool {
  words = telling_words(line).filter(word => not has_percent_sign(word.text))
  phrase = phrase_of(words)
  others = words.size - phrase.count(main_headings) - phrase.count(minor_headings)
  phrase.count(main_headings) >= others + 2 and phrase.find(total_words) != 0
}

pub fn read_headings(line: Line) -> Headings? {
  if line.words.any(word => looks_like_amount(word.text)) or line.words.size > 12 { return none }
  phrase = phrase_of(line.words)
  (quantity, description) = (phrase.find(quantity_headings), phrase.find(description_headings))
  if not phrase.has_any(amount_headings) or (quantity is none and description is none) {
    return none
  }

  if not is_mostly_headings(line) { return none }
  Headings {
    columns: read_columns(line),
    is_adjusted: phrase.has_any(tax_words) or phrase.has_any(discount_words),
    has_price_column: phrase.count(amount_headings) > 1,
  }
}
