// Follows an invoice from one page to the next, so that what's carried isn't counted twice.
import ./entries { Entry }
import ./labels { Phrase, is_brought_forward, is_carried_forward, is_carried_on, phrase_of }
import ./rows { Row }
import ./words { Line }

// Whether a line ends a page. "Carried over" is said of other things too, so it takes a "Brought
// forward" below it, before anything else is carried.
fn ends_a_page(label: Phrase, below: [Line]) -> Bool {
  if is_carried_forward(label) { return true }
  if not is_carried_on(label) { return false }
  for line in below {
    phrase = phrase_of(line.words)
    if is_brought_forward(phrase) { return true }
    if is_carried_on(phrase) { return false }
  }

  false
}

// The line on which the first page ends. It's none if nothing is carried.
pub fn first_page_end(entries: [Entry], lines: [Line]) -> Int? {
  for at, entry in entries {
    label = match entry {
      :row(row) if row.role is :remark => Phrase(row.label)
      :words(words) => phrase_of(words)
      else => continue
    }

    if ends_a_page(label, lines[at + 1..]) { return at + 1 }
  }

  none
}

// What's brought forward repeats the amounts that were carried, which are counted already.
pub fn repeats_earlier_pages(row: Row, page_end: Int?) -> Bool {
  page_end is some(line) and line < row.amount.line and is_brought_forward(Phrase(row.label))
}
