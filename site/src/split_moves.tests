import ./choices { Kind, Place }
import ./fixtures { with_choice }
import ./invoice { Invoice }
import ./listing { count_sentence }
import ./split_gaps { break_before }

fn split(invoice: Invoice, line: Int, word: Int) -> Invoice {
  invoice.after_split(break_before(word, line, invoice))
}

fn chosen(invoice: Invoice) -> Text {
  invoice.choices.keys().sorted().map(line => count_sentence(line, invoice.rows)).join(" ")
}

// How the lines that are set count, once the one that she set has been split before this word.
fn followed(line: Str, kind: Kind?, place: Place?, word: Int) -> Text {
  choice = Choice { kind, place, former_kind: :added }
  invoice = Invoice("Café\r\n{line}\r\n", Map.of([2], it => (it, choice)))
  expect invoice.choices.has(2)
  chosen(split(invoice, 2, word))
}

test followed {
  "Thé 4.00 \t Ink 2 3.00", :tax, 1, 3   => "Line 3, tax: 3.00."
  "Thé 4.00 \t Ink 2 3.00", :tax, 2, 4   => "Line 3, tax: 2.00."
  "Thé 4.00 \t Ink 2 3.00", :tax, 3, 3   => "Line 2, tax: 4.00."
  "Thé 4.00 \t Ink 2 3.00", none, 3, 5   => "Line 2, added: 4.00."
  "Ink 3.00 Ink 3.00", :taken_off, 2, 3  => "Line 2, taken off: 3.00."
  "Ink 3.00 Limit 3.00", :left_out, 1, 3 => "Line 3, left out."
  "Total 5.00 Thank you", :due, 1, 3     => "Line 2, amount due: 5.00."
  "Thank you", :left_out, none, 2        => "Line 2, left out."
  "Total 55.5", :total, 1, 2             => ""
}

test "a figure that the split uncovers doesn't take the place of hers" {
  expect followed("Rent 5.00 20 January", :tax, 1, 4) == "Line 2, tax: 5.00."
}

test "a choice follows its figure when a stray carriage return joins the new break" {
  invoice = with_choice("Ink\r Duty 2.00", 1, :tax)
  expect chosen(split(invoice, 1, 2)) == "Line 2, tax: 2.00."
}

test "the choices below a split move down with their lines, and those above stay" {
  choices = Map.of([1, 3, 4], line => (line, Choice { kind: :tax, place: 1 }))
  expect chosen(split(Invoice("a 1.00\nb 2.00 c 3.00\nd 4.00\ne 5.00", choices), 2, 3))
    == "Line 1, tax: 1.00. Line 4, tax: 4.00. Line 5, tax: 5.00."
}

test "each word is found where the split has put it" {
  invoice = Invoice(each("a b\nc é \t d e\nf", "a b\r\nc é d e\r\nf"))
  gap = break_before(3, 2, invoice)
  expect invoice.lines.flat_map(line => line.words).map(word => moved_word(word, gap))
    == invoice.after_split(gap).lines.flat_map(line => line.words)
}
