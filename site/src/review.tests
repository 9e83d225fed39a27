import test_tabs { open_tab }
import ./choices { Kind }
import ./helpers { corrected, count_line, heard, news, open_invoice, pick_line }
import ./invoice { Invoice }
import ./split_gaps { break_before }

fn fix(at: Size, from: Str, to: Str) -> Verdict { :fix([Change { line: 1, at, from, to }]) }

test "a fix changes its own characters and no others" {
  var review = Review("1O £1O\r\n1O ")
  review.decide(fix(5, "1O", "10"))
  expect review.text() == "1O £10\r\n1O "
  expect review.scanned == "1O £1O\r\n1O "
}

test "a fix that doesn't find its text does nothing" {
  var review = Review("£1O")
  review.decide(fix(each(0, 1, 3, 99), "1O", "10"))
  expect review.text() == "£1O"
}

test "each fix applies to the text that the one before it left" {
  var review = Review("arnount 1O")
  review.decide(fix(0, "arnount", "amount"))
  review.decide(:keep("something"))
  review.decide(fix(7, "1O", "10"))
  expect review.text() == "amount 10"
}

test "undoing every verdict gives back the scanned text" (scanned: Text, verdicts: List<Verdict>) {
  var review = Review(scanned)
  for verdict in verdicts { review.decide(verdict) }
  for verdict in reverse verdicts { expect review.undo() == verdict }
  expect review.undo() is none
  expect review.text() == scanned
}

test "a fix can be made only if each change finds its text, and changes it" {
  (first, second) = (fix(0, "1O", "100").changes(), fix(3, "2O", "20").changes())
  expect can_make("1O 2O", second + first) and can_make("1O 2O", [])
  expect not can_make("1O 2O", first + second)
  expect not can_make("£1O", fix(each(0, 1, 3, 99), "1O", "10").changes())
  expect not can_make("1O", fix(0, "1O", "1O").changes())
}

fn count(line: Int, choice: Choice?) -> Verdict {
  :count(Counting { settings: [Setting { line, choice }], reopened: [] })
}

test "a choice stands until its figure is gone, and then only undoing brings it back" {
  choice = Choice { kind: each(some(Kind.total), some(:left_out), none), place: 2 }
  var review = Review("Ink 1O.00 2.00\r\n")
  review.decide(count(1, choice))
  review.decide(fix(4, "1O.00", "1?0.00 and"))
  expect review.choices().get(1) == choice

  review.decide(fix(4, "1?0.00", "pens"))
  review.decide(fix(4, "pens", "10.00"))
  expect review.choices().is_empty()

  for _ in 0..2 { _ = review.undo() }
  expect review.choices().get(1) == choice
  review.decide(count(1, none))
  expect review.choices().is_empty()
}

fn split(edit review: Review, line: Int, word: Int) {
  gap = break_before(word, line, Invoice(review.text()))
  review.decide(:split(Split { gap, kept: [], asked: [] }))
}

test "both halves of a split are changed, and the earlier changes move down with their lines" {
  var review = Review("a b c\nd\n1O\ne f")
  review.decide(:fix([Change { line: 3, at: 8, from: "1O", to: "10" }]))
  split(edit review, 1, 3)
  split(edit review, 1, 2)
  expect review.text() == "a\nb\nc\nd\n10\ne f"
  expect review.changed_lines() == Set.of([1, 2, 3, 5])
}

test "a choice that a split has moved lapses by what's done to its new line" {
  choice = Choice { kind: :tax, place: 1 }
  var review = Review("Acme Ltd\nDuty 2.00")
  review.decide(count(2, choice))
  split(edit review, 1, 2)
  review.decide(:fix([Change { line: 2, at: 5, from: "Ltd", to: "Inc" }]))
  expect review.choices() == Map.of([3], line => (line, choice))
  review.decide(:fix([Change { line: 3, at: 14, from: "2.00", to: "free" }]))
  expect review.choices().is_empty()
}

const scan = "Invoice INV-2O418\nAcme Ltd Unit 1O\nOrder PO-7731B\nPaper 42.50 Toner 105.00\n"
  + "Voucher 5.00\nTotal 199.99"

// This is what's in her browser, so the page has to go on reading it whatever is renamed here.
const saved_review = `{"review":{"scanned":"Invoice INV-2O418\nAcme Ltd Unit 1O\nOrder PO-7731B\n`
  + `Paper 42.50 Toner 105.00\nVoucher 5.00\nTotal 199.99","verdicts":[`
  + `{"fix":[{"line":1,"at":8,"from":"INV-2O418","to":"INV-20418"}]},`
  + `{"ask":"mixed 2:1O"},`
  + `{"keep":"mixed 3:PO-7731B"},`
  + `{"count":{"settings":[{"line":5,"choice":{"kind":"added","place":1}}],"reopened":[]}},`
  + `{"split":{"gap":{"line":4,"at":61,"from":" ","to":"\n"},`
  + `"kept":["mixed 3:PO-7731B"],"asked":["mixed 2:1O"]}},`
  + `{"keep":"the total on line 7, 4749 out, 7:199.99 4:42.50 5:105.00 6:5.00"}]}}`

test "every kind of verdict is saved in the form that it always was" with test_tabs {
  tab = open_invoice(scan)
  for key in ["alt+1", "alt+a", "alt+k"] { tab.press(key) }
  count_line(tab, 5, "Added")
  tab.click("Split a line")
  pick_line(tab, "Line", 4)
  tab.type("The new line begins with", "Word 3: Toner")
  tab.click("Split it here")
  tab.press("alt+k")
  expect tab.stored(:local, "review") == saved_review
}

test "a saved review with every kind of verdict opens, and can be undone" with test_tabs {
  tab = open_tab("/")
  tab.store(:local, "review", saved_review)
  tab.reload()
  expect heard(tab).starts_with("2 fixes made, 2 doubts kept, and 1 question for a colleague.")
  expect heard(tab).ends_with("That's 47.49 too much. Counted as you chose: line 6.")
  expect news(tab) == "Carrying on from before. No doubts left."

  for _ in 0..6 { tab.click("Undo") }
  expect news(tab).ends_with("That leaves 4 doubts.") and corrected(tab) == scan
}
