import ./doubts { find_doubts }
import ./invoice { Invoice }

const three = find_doubts(Invoice("1O\n2O\n3O"))

test "the latest verdict on a doubt counts, and no other doubt's does" {
  (first, second) = (three[0].id(), three[1].id())
  verdicts: List<Verdict> = [:ask(first), :ask(second), :keep(first)]
  expect Standing.all.map(it => with_standing(it, three, verdicts))
    == [[three[2]], [three[0]], [three[1]]]
}

test "keeping a sum doesn't cover it once its figures have changed" {
  kept = find_doubts(Invoice("Ink 1.00\nTotal 2.00"))[0]
  later = find_doubts(Invoice(each("Ink 4.00\nTotal 2.00", "Ink -1.00\nTotal 2.00")))[0]
  expect standing_of(later.id(), [:keep(kept.id())]) == :open
}

expect next_after(three[1], [three[0], three[2]]) == three[2]
expect next_after(three[2], [three[0], three[1]]) == three[0]
expect step_from(three[2], 1, three) == three[0] and step_from(three[0], -1, three) == three[2]
expect step_from(three[0], 1, []) is none
