// Sorts the doubts by what has been decided about them, and steps through those that are left.
import ./choices { Setting }
import ./doubts { Doubt, find_doubts }
import ./invoice { Invoice }
import ./review { Change, Counting, Split, Verdict }
import ./split_moves { moved_line, moved_word }

pub type Standing = open | kept | asked

fn is_about(verdict: Verdict, id: Str) -> Bool {
  match verdict {
    :keep(doubt) | :ask(doubt) => doubt == id
    :count(counting) => counting.reopened.has(id)
    :split(_) => true
    :fix(_) => false
  }
}

spec fn settles(verdict: Verdict, id: Str) -> Bool {
  verdict == :keep(id)
    or verdict == :ask(id)
    or (verdict is :split(it) and (it.kept.has(id) or it.asked.has(id)))
}

// The latest verdict on a doubt is the one that counts.
pub fn standing_of(id: Str, verdicts: [Verdict]) -> Standing {
  // A doubt stays in the queue until she has kept it or saved it, and only a choice puts it back.
  // A split gives every doubt its id afresh, so no verdict from before it counts by the old one.
  spec is_settled = any at in 0..verdicts.size {
    settles(verdicts[at], id) and every later in at + 1..verdicts.size {
      verdicts[later] is not :split(_)
        and not (verdicts[later] is :count(it) and it.reopened.has(id))
    }
  }

  claim (result is :open) == (not is_settled)
  claim if verdicts.last() == :ask(id) { result is :asked }
  claim if verdicts.last() == :keep(id) { result is :kept }

  match verdicts.last_where(it => is_about(it, id)) {
    some(:ask(_)) => :asked
    some(:keep(_)) => :kept
    some(:split(split)) if split.asked.has(id) => :asked
    some(:split(split)) if split.kept.has(id) => :kept
    else => :open
  }
}

// A sum that she kept or saved comes back if the choice changes it and it still fails. Its id alone
// wouldn't show that, since other signs can leave it out by just as much.
pub fn choice_verdict(settings: [Setting], invoice: Invoice, verdicts: [Verdict]) -> Verdict {
  claim result is :count(counting) and counting.settings == settings

  altered = invoice.sums_with(settings).filter(sum => {
    not invoice.sums.any(was => was.is_same_as(sum) and was.has_figures_of(sum))
  })

  ids = altered.map(sum => Doubt.sum(sum).id())
  :count(Counting { settings, reopened: ids.filter(id => standing_of(id, verdicts) is not :open) })
}

// Whether it's the doubt that there was before the split. Copies of a word that were one doubt may
// now be two.
fn is_still(doubt: Doubt, was: Doubt, gap: Change) -> Bool {
  words = was.words().map(word => moved_word(word, gap)).map(word => (word.at, word.text))
  now = doubt.words().map(word => (word.at, word.text))
  match (doubt, was) {
    (:mixed(_), :mixed(_)) => {
      copies = Set.of(words)
      now.all(word => copies.has(word))
    }
    (:reference(_), :reference(_)) => now == words
    (:sum(sum), :sum(earlier)) =>
      now == words and sum.has_figures_of(earlier) and sum.outcome() == earlier.outcome()
    else => false
  }
}

// What she kept or saved stays so, though its lines move.
pub fn split_verdict(gap: Change, invoice: Invoice, verdicts: [Verdict]) -> Verdict {
  claim result is :split(split) and split.gap == gap

  (earlier, later) = (find_doubts(invoice), find_doubts(invoice.after_split(gap)))
  :split(Split {
    gap,
    kept: ids_after(gap, with_standing(:kept, earlier, verdicts), later),
    asked: ids_after(gap, with_standing(:asked, earlier, verdicts), later),
  })
}

fn ids_after(gap: Change, settled: [Doubt], later: [Doubt]) -> List<Text> {
  later.filter(doubt => settled.any(was => is_still(doubt, was, gap))).map(doubt => doubt.id())
}

pub fn with_standing(standing: Standing, doubts: [Doubt], verdicts: [Verdict]) -> List<Doubt> {
  claim every doubt in doubts {
    result.has(doubt) == (standing_of(doubt.id(), verdicts) == standing)
  }

  doubts.filter(doubt => standing_of(doubt.id(), verdicts) == standing)
}

// Where to carry on once a doubt has been settled, which is from the top after the last one. `gap`
// is for a split that she has made since.
pub fn next_after(settled: Doubt, open: [Doubt], gap: Change? = none) -> Doubt? {
  claim (result is none) == open.is_empty()

  (rank, line) = settled.place()
  place = (rank, gap.map(it => moved_line(line, it)) else line)
  at = open.find_where(doubt => doubt.place() >= place) else 0
  try open.get(at)
}

// The doubt that's this many steps on, going round at the ends.
pub fn step_from(current: Doubt, steps: Int, open: [Doubt]) -> Doubt? {
  at = open.find(current) else return next_after(current, open)
  open[(at + steps).floor_mod(open.size)]
}

// The doubt that a verdict was given on, among those that there are once it's undone. For a choice
// or a split, that's the first open one that's announced on its line or below.
pub fn subject_of(verdict: Verdict, doubts: [Doubt], open: [Doubt]) -> Doubt? {
  if verdict is :count(counting) {
    return try open.first_where(doubt => counting.settings.any(it => it.line <= doubt.word().line))
  }

  if verdict is :split(split) {
    return try open.first_where(doubt => split.gap.line <= doubt.word().line)
  }

  :fix(changes) = verdict else return try doubts.first_where(doubt => is_about(verdict, doubt.id()))
  try doubts.first_where(doubt => {
    doubt.words()
      .any(word => changes.any(change => change.at == word.at and change.from == word.text))
  })
}
