// Works out from the order of the headings where a line's quantity is. A description may have any
// number of words, so the other columns are counted from the side that it isn't on.
import ./labels { Phrase }
import ./numbers { is_currency }
import ./words { Line }

pub const quantity_headings = Phrase("qty quantity hours hrs units")
pub const description_headings = Phrase("description details item product service")
pub const amount_headings = Phrase("amount total price rate cost")

// "Item" is as often a line's number, so it's only the description if nothing else is.
const likeliest_descriptions =
  ["description details", "product service", "item"].map(words => Phrase(words))

// Each of these has one word on a line. Any other heading may have one or none, since it may be a
// unit that's left blank, or only part of the heading beside it.
const one_word_headings = Phrase(
  "no number line code ref sku date period size weight length width height pack colour color"
)

// A word of the first kind is only the start of a heading if one of the second follows it.
const heading_starts = [
  (Phrase("item product service part line code ref sku"), Phrase("no number")),
  (Phrase("unit line net gross list hourly daily total"), amount_headings),
  (Phrase("total billable"), quantity_headings),
  (Phrase("no number"), Phrase("of")),
]

const link_words = Phrase("of per")
const heading_ends = link_words.plus(Phrase("each ordered shipped worked"))
const figure_headings = quantity_headings.plus(amount_headings)
const units_word = Phrase("units")

// How many words some columns have between them, on one line.
pub data Span { least: Int, most: Int }

// Where the quantity is on each line. The span is of the columns to count past.
pub type Place = from_start(Span) | before_price(Span) | after_price(Span)

// `words_after_price` is how many stand between a line's price and its amount. It's none if the
// price can't be told from the other figures.
pub data Columns { place: Place, words_after_price: Int? }

// One word for each column, so "Item no" gives "no", and "Price per unit" gives "price".
fn column_names(line: Line) -> List<Phrase> {
  var words = List<Phrase>()
  for at, word in line.words {
    if line.gap_before(at).has('#') { words.push(Phrase("no")) }
    if not is_currency(word.text) { words.push(Phrase(word.text)) }
  }

  var names = List<Phrase>()
  for at, word in words {
    (previous, next) = (words.get(at - 1) else Phrase(""), words.get(at + 1) else Phrase(""))
    is_start = heading_starts.any(((first, second)) => word.has_any(first) and next.has_any(second))
    is_linked = previous.has_any(link_words) and not word.has_any(figure_headings)
    if not is_start and not is_linked and not word.has_any(heading_ends) { names.push(word) }
  }

  names
}

fn positions_of(wanted: Phrase, names: [Phrase]) -> List<Int> {
  List.filled_by(names.size, at => at).filter(at => names[at].has_any(wanted))
}

fn span_of(names: [Phrase]) -> Span {
  Span { least: names.count(name => name.has_any(one_word_headings)), most: names.size }
}

// It's none if the quantity's place can't be told.
pub fn read_columns(line: Line) -> Columns? {
  names = column_names(line)

  // Beside "Qty", "Units" is what it's counted in. Of any other two, either may be the quantity.
  var quantities = positions_of(quantity_headings, names)
  if quantities.size > 1 { quantities.retain(at => not names[at].has_any(units_word)) }
  (first, last) = (try quantities.first(), try quantities.last())

  description = likeliest_descriptions.flat_map(it => positions_of(it, names)).first() else -1
  amounts = positions_of(amount_headings, names)
  (price, end) = (amounts.get(0) else names.size, amounts.get(1) else names.size)
  if first < description < last or first < price < last { return none }

  place: Place = if last < description {
    // Whatever the first heading is called, it has a column.
    span = span_of(names[..last])
    :from_start(Span { ..span, least: max(span.least, min(first, 1)) })
  } else if price < first {
    :after_price(span_of(names[price + 1..last]))
  } else {
    :before_price(span_of(names[first + 1..price]))
  }

  if amounts.size > 2 or price < description { return Columns { place, words_after_price: none } }
  after = span_of(names[min(price + 1, end)..end]).least + if price < first { 1 } else { 0 }
  Columns { place, words_after_price: after }
}
