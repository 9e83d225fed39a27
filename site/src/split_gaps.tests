import ./review { changed }

// The text after the split, or the reason that it's refused.
fn outcome(text: Str, line: Int, word: Int) -> Text {
  gap = break_before(word, line, Invoice(text)) catch refusal { return refusal.explained() }
  changed(text, [gap])
}

test "a word is whatever stands between spaces or tabs" {
  line = Invoice("  Pens: £2.00 \t (é\u{a0}b)\t| -\u{c}x \r\n").lines[0]
  expect spaced_words(line) == ["Pens:", "£2.00", "(é\u{a0}b)", "|", "-\u{c}x"]
}

test outcome {
  "  Pens 2.00 \t Pens 3.00\nTotal 5.00", 1, 3 => "  Pens 2.00\nPens 3.00\nTotal 5.00"
  "é é\té  ", 1, 3                             => "é é\né  "
  "a\r\nb c\nd", 2, 2                          => "a\r\nb\r\nc\nd"
  "\nb c\r\n", 2, 2                            => "\nb\nc\r\n"
  "a\rb c", 1, 2                               => "a\rb\nc"
  " Invoice\t\n \t\n", 1, 2                    => "Line 1 has only one word, so it can't be split."
  " Invoice\t\n \t\n", 2, 2                    => "Line 2 is blank, so it can't be split."
}

test "a split may make the thousandth line, and no more" {
  ending = each("", "\n")
  expect outcome("a\n".repeat(998) + "b c{ending}", 999, 2).ends_with("a\nb\nc{ending}")
  expect outcome("a\n".repeat(999) + "b c{ending}", 1000, 2)
    == "A split would take the text past its limit of 1,000 lines."
}

test "a split is refused for the characters only if it adds one past the limit" {
  refusal = "A split would take the text past its limit of 100,000 characters."
  (start, size, is_refused) = each(
    ("é b\r\n", 99_999, false),
    ("é b\r\n", 100_000, true),
    ("é  b\r\n", 100_000, false),
    ("é b\n", 100_000, false),
    ("é b\n", 100_001, false),
  )
  expect (outcome(start + "-".repeat(size - start.char_count()), 1, 2) == refusal) == is_refused
}

type Piece = Int where 0 <= it < 4

test "a split swaps the gap that she picked, and nothing else" (
  first: Piece,
  later: List<(Piece, Piece)>,
  has_return: Bool,
) {
  words: List<Text> = ["Pens", "é\u{a0}", "-", "2.00"]
  gaps: List<Text> = [" ", "\t", "  ", " \t "]
  ending = if has_return { "\r\n" } else { "\n" }
  pieces = later.map(((gap, word)) => gaps[gap] + words[word])
  (top, bottom) = ("a b{ending}{gaps[first]}{words[first]}", " \nc d")
  for at, (_, word) in later {
    (before, after) = (pieces[..at].join(""), pieces[at + 1..].join(""))
    expect outcome(top + pieces.join("") + bottom, 2, at + 2)
      == "{top}{before}{ending}{words[word]}{after}{bottom}"
  }
}
