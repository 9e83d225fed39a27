fn cut(text: Str) -> List<Text> {
  read_lines(text).flat_map(line => line.words.map(it => it.text))
}

expect cut("Total:£1,2O5.00, by 03/04/2027.") == ["Total", "£1,2O5.00", "by", "03/04/2027"]
expect cut("Ref.INV-2041 (VAT 20%)") == ["Ref.", "INV-2041", "VAT", "20%"]
expect cut("Total£5.00") == ["Total", "£5.00"]
expect cut("Paper.......4.50 -1.00") == ["Paper", "4.50", "1.00"]
expect cut("Toner |05.00") == ["Toner", "|05.00"]
expect cut("Toner | 105.00") == ["Toner", "105.00"]
expect cut("|Toner|2|4.50|") == ["Toner", "2", "4.50"]

expect read_lines("a\r\n\r\nb").map(line => (line.number, line.text))
  == [(1, "a"), (2, ""), (3, "b")]

test "each word is where it says it is" (parts: List<Text>) {
  text = parts.join("\n")
  for line in read_lines(text) {
    expect text.slice(line.at, line.at + line.text.size) == line.text[..]
    for word in line.words {
      expect "{line.text_before(word)}{word.text}{line.text_after(word)}" == line.text
    }
  }
}

type Pick = Int where 0 <= it < pieces.size

const pieces: List<Text> = ["\n", "\r\n", " ", "No.", "Total", "£", "1", ".", "-", "é", "😀", "|"]

test "no line, letter or digit is lost or read twice" (picks: List<Pick>) {
  text = picks.map(pick => pieces[pick]).join("")
  lines = read_lines(text)
  expect lines.map(line => line.text) == text.lines().map(it => "{it}")

  for line in lines {
    expect text[..line.at].count("\n") == line.number - 1
    expect every i in 1..line.words.size { line.words[i - 1].end() <= line.words[i].at }
    expect line.words.flat_map(word => word.text.char_list()).filter(is_solid)
      == line.text.char_list().filter(is_solid)
  }
}
