import ./choices { Kind }

fn fix(at: Size, from: Str, to: Str) -> Verdict { :fix([Change { line: 1, at, from, to }]) }

test "a fix changes its own characters and no others" {
  var review = Review("1O £1O\r\n1O ")
  review.decide(fix(5, "1O", "10"))
  expect review.text() == "1O £10\r\n1O "
  expect review.scanned == "1O £1O\r\n1O "
}

test "a fix that doesn't find its text does nothing" {
  var review = Review("£1O")
  review.decide(fix(each(0, 1, 3, 99), "1O", "10"))
  expect review.text() == "£1O"
}

test "each fix applies to the text that the one before it left" {
  var review = Review("arnount 1O")
  review.decide(fix(0, "arnount", "amount"))
  review.decide(:keep("something"))
  review.decide(fix(7, "1O", "10"))
  expect review.text() == "amount 10"
}

test "undoing every verdict gives back the scanned text" (scanned: Text, verdicts: List<Verdict>) {
  var review = Review(scanned)
  for verdict in verdicts { review.decide(verdict) }
  for verdict in reverse verdicts { expect review.undo() == verdict }
  expect review.undo() is none
  expect review.text() == scanned
}

test "a fix can be made only if each change finds its text, and changes it" {
  (first, second) = (fix(0, "1O", "100").changes(), fix(3, "2O", "20").changes())
  expect can_make("1O 2O", second + first) and can_make("1O 2O", [])
  expect not can_make("1O 2O", first + second)
  expect not can_make("£1O", fix(each(0, 1, 3, 99), "1O", "10").changes())
  expect not can_make("1O", fix(0, "1O", "1O").changes())
}

fn count(line: Int, choice: Choice?) -> Verdict {
  :count(Counting { settings: [Setting { line, choice }], reopened: [] })
}

test "a choice stands until its figure is gone, and then only undoing brings it back" {
  choice = Choice { kind: each(some(Kind.total), some(:left_out), none), place: 2 }
  var review = Review("Ink 1O.00 2.00\r\n")
  review.decide(count(1, choice))
  review.decide(fix(4, "1O.00", "1?0.00 and"))
  expect review.choices().get(1) == choice

  review.decide(fix(4, "1?0.00", "pens"))
  review.decide(fix(4, "pens", "10.00"))
  expect review.choices().is_empty()

  for _ in 0..2 { _ = review.undo() }
  expect review.choices().get(1) == choice
  review.decide(count(1, none))
  expect review.choices().is_empty()
}
