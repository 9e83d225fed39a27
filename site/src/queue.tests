import ./doubts { find_doubts }
import ./invoice { Invoice }
import ./split_gaps { break_before }

const three = find_doubts(Invoice("1O\n2O\n3O"))

test "the latest verdict on a doubt counts, and no other doubt's does" {
  (first, second) = (three[0].id(), three[1].id())
  verdicts: List<Verdict> = [:ask(first), :ask(second), :keep(first)]
  expect Standing.all.map(it => with_standing(it, three, verdicts))
    == [[three[2]], [three[0]], [three[1]]]
}

test "keeping a sum doesn't cover it once its figures have changed" {
  kept = find_doubts(Invoice("Ink 1.00\nTotal 2.00"))[0]
  later = find_doubts(Invoice(each("Ink 4.00\nTotal 2.00", "Ink -1.00\nTotal 2.00")))[0]
  expect standing_of(later.id(), [:keep(kept.id())]) == :open
}

expect next_after(three[1], [three[0], three[2]]) == three[2]
expect next_after(three[2], [three[0], three[1]]) == three[0]
expect step_from(three[2], 1, three) == three[0] and step_from(three[0], -1, three) == three[2]
expect step_from(three[0], 1, []) is none

// How each doubt stands after the split, if she first kept or saved the one at this position.
fn standings_after(text: Str, settled: Int, as_kept: Bool, line: Int, word: Int) -> List<Standing> {
  invoice = Invoice(text)
  (id, gap) = (find_doubts(invoice)[settled].id(), break_before(word, line, invoice))
  var verdicts: List<Verdict> = [if as_kept { :keep(id) } else { :ask(id) }]
  verdicts.push(split_verdict(gap, invoice, verdicts))
  find_doubts(invoice.after_split(gap)).map(doubt => standing_of(doubt.id(), verdicts))
}

test "what she kept or saved stays so after a split, and nothing else does" {
  (text, settled, word, expected) = each(
    ("Acme Ltd\n1O\n2O", 1, 2, "os"),
    ("1O and 2O", 1, 2, "os"),
    ("Acme Ltd\nInvoice 20418\nInvoice 20413", 0, 2, "s"),
    ("Acme Ltd\nInk 1.00\nTotal 4.44", 0, 2, "s"),
    ("Ink 1O.00 Ink 1O.00", 0, 3, "ss"),

    // Another doubt takes over the settled one's id.
    ("Acme Ltd\nInk 1O.00\nInk 1O.00", 1, 2, "os"),
    ("Ink 2 1.00 3.00 Ink 2 1.00 3.00", 0, 5, "os"),

    // The sum has other terms now.
    ("Ink 1.00 Ink 1.00\nTotal 4.44", 0, 3, "o"),
    ("Ink 0.00 Ink 1.00\nTotal 4.44", 0, 3, "o"),
    ("Less the Ink 1.00\nTotal 4.44", 0, 3, "o"),
  )
  as_kept = each(true, false)
  standing: Standing = if as_kept { :kept } else { :asked }
  expect standings_after(text, settled, as_kept, 1, word)
    == expected.char_list().map(it => if it == 's' { standing } else { Standing.open })
}

test "after a split above it, she carries on at the same doubt" {
  invoice = Invoice("Acme Ltd\n1O\n2O")
  gap = break_before(2, 1, invoice)
  later = find_doubts(invoice.after_split(gap))
  expect next_after(find_doubts(invoice)[1], later, gap: gap) == later[1]
}
