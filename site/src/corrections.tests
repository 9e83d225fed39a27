import ./lookalikes { text_of }

// With so few characters, an edit often repeats what's beside it.
type Character = Int where 0 <= it < 3
type Piece = List<Character> where it.size <= 3
type Pieces = List<Piece> where 1 <= it.size <= 4

fn text_in(piece: Piece) -> Text { text_of(piece.map(at => ['1', 'é', 'è'][at])) }

// The line once she has retyped it. It's none if that's refused.
fn edited(line: Str, typed: Str) -> Text? {
  invoice = Invoice("{line}\r\n")
  offer = typed_offer(line_targets(invoice)[0], typed, invoice) catch _ { return none }
  invoice.after(offer.changes).text.trim_suffix("\r\n")
}

test "an edit is made just when one stretch between carriage returns explains it" (
  pieces: Pieces,
  edits: [(u8, Piece); 2],
) {
  was = pieces.map(text_in)
  var now = copy was
  for (place, piece) in edits[..each(1, 2)] { now[place % now.size] = text_in(piece) }
  (line, typed) = (was.join("\r"), now.join(""))
  if typed.is_empty() or typed == was.join("") { return }

  var allowed = List<Text>()
  for at in 0..was.size {
    rest = typed.strip_prefix(was[..at].join("")) else continue
    stretch = rest.strip_suffix(was[at + 1..].join("")) else continue
    allowed.push((was[..at] + ["{stretch}"] + was[at + 1..]).join("\r"))
  }

  expect if edited(line, typed) is some(text) { allowed.has(text) } else { allowed.is_empty() }
}

test edited {
  "Paper 42.5\rToner", "Paper 42.50Toner" => "Paper 42.50\rToner"
  "\rotal\r", "Total"                     => "\rTotal\r"
  "Toner 1\rTotal 2", "Total 2"           => "\rTotal 2"
  "Toner 1\rTotal 2", "Toner 1 Total 2"   => "Toner 1 \rTotal 2"
  "Toner 1\rTotal 2", "Toner otal 2"      => none
  "Toner 1\rTotal 2", "Toner 1Total 2"    => none
}
