// Finds the rows of an invoice that count, by the page's own reading.
import ./entries { Entry, read_entries }
import ./pages { first_page_end, repeats_earlier_pages }
import ./rows { Row, are_in_order, has_words_from }
import ./sections { with_sections_as_subtotals }
import ./words { Line, are_numbered }

// How many lines come before the items. Whatever is above the first headings isn't an item, unless
// it has been added up or carried. With no amount under them, the headings may be only a footer.
fn preamble_size(entries: [Entry], page_end: Int?) -> Int {
  size = entries.find_where(entry => entry is :headings(_)) else return 0
  is_carried = page_end is some(line) and line <= size
  is_added_up = entries[..size].any(it => it is :row(Row { role: :subtotal | :total, .. }))
  is_footer = not entries[size..].any(it => it is :row(row) and row.role is not :remark)
  if is_carried or is_added_up or is_footer { 0 } else { size }
}

pub fn read_rows(lines: [Line]) -> List<Row> {
  proved require are_numbered(lines)
  claim are_in_order(result)
  claim every row in result { has_words_from(row, lines) }

  entries = read_entries(lines)
  page_end = first_page_end(entries, lines)
  preamble = preamble_size(entries, page_end)
  counted = entries.filter_map(entry => entry.as_row()).filter(row => {
    is_in_preamble = row.role is :item and row.amount.line <= preamble
    row.role is not :remark and not is_in_preamble and not repeats_earlier_pages(row, page_end)
  })

  with_sections_as_subtotals(counted)
}
