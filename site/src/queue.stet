// Sorts the doubts by what has been decided about them, and steps through those that are left.
import ./choices { Setting }
import ./doubts { Doubt }
import ./invoice { Invoice }
import ./review { Counting, Verdict }

pub type Standing = open | kept | asked

fn is_about(verdict: Verdict, id: Str) -> Bool {
  match verdict {
    :keep(doubt) | :ask(doubt) => doubt == id
    :count(counting) => counting.reopened.has(id)
    :fix(_) => false
  }
}

// The latest verdict on a doubt is the one that counts.
pub fn standing_of(id: Str, verdicts: [Verdict]) -> Standing {
  // A doubt stays in the queue until she has kept it or saved it, and only a choice puts it back.
  spec is_settled = any at in 0..verdicts.size {
    (verdicts[at] == :keep(id) or verdicts[at] == :ask(id))
      and every later in at + 1..verdicts.size {
        not (verdicts[later] is :count(it) and it.reopened.has(id))
      }
  }

  claim (result is :open) == (not is_settled)
  claim if verdicts.last() == :ask(id) { result is :asked }
  claim if verdicts.last() == :keep(id) { result is :kept }

  match verdicts.last_where(it => is_about(it, id)) {
    some(:ask(_)) => :asked
    some(:keep(_)) => :kept
    else => :open
  }
}

// A sum that she kept or saved comes back if the choice changes it and it still fails. Its id alone
// wouldn't show that, since other signs can leave it out by just as much.
pub fn choice_verdict(settings: [Setting], invoice: Invoice, verdicts: [Verdict]) -> Verdict {
  claim result is :count(counting) and counting.settings == settings

  altered = invoice.sums_with(settings).filter(sum => {
    not invoice.sums.any(was => was.is_same_as(sum) and was.has_figures_of(sum))
  })

  ids = altered.map(sum => Doubt.sum(sum).id())
  :count(Counting { settings, reopened: ids.filter(id => standing_of(id, verdicts) is not :open) })
}

pub fn with_standing(standing: Standing, doubts: [Doubt], verdicts: [Verdict]) -> List<Doubt> {
  claim every doubt in doubts {
    result.has(doubt) == (standing_of(doubt.id(), verdicts) == standing)
  }

  doubts.filter(doubt => standing_of(doubt.id(), verdicts) == standing)
}

// Where to carry on once a doubt has been settled, which is from the top after the last one.
pub fn next_after(settled: Doubt, open: [Doubt]) -> Doubt? {
  claim (result is none) == open.is_empty()

  at = open.find_where(doubt => doubt.place() >= settled.place()) else 0
  try open.get(at)
}

// The doubt that's this many steps on, going round at the ends.
pub fn step_from(current: Doubt, steps: Int, open: [Doubt]) -> Doubt? {
  at = open.find(current) else return next_after(current, open)
  open[(at + steps).floor_mod(open.size)]
}

// The doubt that a verdict was given on, among those that there are once it's undone. For a choice,
// that's the first open one that's announced on its line or below.
pub fn subject_of(verdict: Verdict, doubts: [Doubt], open: [Doubt]) -> Doubt? {
  if verdict is :count(counting) {
    return try open.first_where(doubt => counting.settings.any(it => it.line <= doubt.word().line))
  }

  :fix(changes) = verdict else return try doubts.first_where(doubt => is_about(verdict, doubt.id()))
  try doubts.first_where(doubt => {
    doubt.words()
      .any(word => changes.any(change => change.at == word.at and change.from == word.text))
  })
}
