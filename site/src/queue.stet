// Sorts the doubts by what has been decided about them, and steps through those that are left.
import ./doubts { Doubt }
import ./review { Verdict }

pub type Standing = open | kept | asked

fn is_about(verdict: Verdict, id: Str) -> Bool {
  match verdict {
    :keep(doubt) | :ask(doubt) => doubt == id
    :fix(_) | :count(_) => false
  }
}

// The latest verdict on a doubt is the one that counts.
pub fn standing_of(id: Str, verdicts: [Verdict]) -> Standing {
  // A doubt stays in the queue until she has kept it or saved it.
  claim (result is :open) == (not verdicts.has(:keep(id)) and not verdicts.has(:ask(id)))
  claim if verdicts.last() == :ask(id) { result is :asked }
  claim if verdicts.last() == :keep(id) { result is :kept }

  verdict = verdicts.last_where(it => is_about(it, id)) else return :open
  if verdict is :ask(_) { :asked } else { :kept }
}

pub fn with_standing(standing: Standing, doubts: [Doubt], verdicts: [Verdict]) -> List<Doubt> {
  claim every doubt in doubts {
    result.has(doubt) == (standing_of(doubt.id(), verdicts) == standing)
  }

  doubts.filter(doubt => standing_of(doubt.id(), verdicts) == standing)
}

// Where to carry on once a doubt has been settled, which is from the top after the last one.
pub fn next_after(settled: Doubt, open: [Doubt]) -> Doubt? {
  claim (result is none) == open.is_empty()

  at = open.find_where(doubt => doubt.place() >= settled.place()) else 0
  try open.get(at)
}

// The doubt that's this many steps on, going round at the ends.
pub fn step_from(current: Doubt, steps: Int, open: [Doubt]) -> Doubt? {
  at = open.find(current) else return next_after(current, open)
  open[(at + steps).floor_mod(open.size)]
}

// The doubt that a verdict was given on, among those that there are once it's undone.
pub fn subject_of(verdict: Verdict, doubts: [Doubt]) -> Doubt? {
  :fix(changes) = verdict else return try doubts.first_where(doubt => is_about(verdict, doubt.id()))
  try doubts.first_where(doubt => {
    doubt.words()
      .any(word => changes.any(change => change.at == word.at and change.from == word.text))
  })
}
