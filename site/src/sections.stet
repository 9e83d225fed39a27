// Tells the total of one section of an invoice from a total of the whole.
import ./labels { Phrase, section_named }
import ./rows { Row }

// The lines of totals such as "Total labour" and "Total parts", which a later total adds up. There
// are none if one takes in another, as "Total parts and labour" does.
fn section_lines(rows: [Row]) -> List<Int> {
  var lines = List<Int>(), names = List<Phrase>(), has_items = false
  for row in rows[..(rows.find_last_where(it => it.role.is_a_total()) else 0)] {
    if row.role is :item { has_items = true }
    is_section = row.role is :total and has_items
    if row.role.is_a_total() { has_items = false }
    if not is_section { continue }

    name = section_named(Phrase(row.label)) else continue
    if names.any(earlier => earlier.has_only(name)) { return [] }
    names.push(name)
    lines.push(row.amount.line)
  }

  if lines.size > 1 { lines } else { [] }
}

pub fn with_sections_as_subtotals(rows: [Row]) -> List<Row> {
  sections = section_lines(rows)
  rows.map(row => Row {
    ..row,
    role: if sections.has(row.amount.line) { :subtotal } else { row.role },
  })
}
