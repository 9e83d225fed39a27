// What she can ask for in "Count a line", and what that comes to for each line.
import ./choices { Choice, Kind, Place, Setting, kind_of }
import ./figures { figures_of }
import ./invoice { Invoice }
import ./listing { is_listed }
import ./rows { row_on }
import ./words { Line }

// Whatever she leaves as none stays as it is.
pub type Wish = set(kind: Kind?, place: Place?) | page_reading

// It's for a run if `last` is after `first`.
pub data Request { first: Int, last: Int, wish: Wish }

pub type Obstacle =
  | nothing_picked
  | nothing_listed
  | nothing_set
  | no_figure(line: Int, place: Place)

pub fn place_name(place: Place) -> Text {
  names = ["last figure", "second figure from the end", "third figure from the end"]
  "{names.get(place - 1) else return "figure {place} from the end"}"
}

pub fn Obstacle.explained(self) -> Text {
  match self {
    :nothing_picked => "Pick a kind, a figure or both."
    :nothing_listed => "None of those lines counts or has money on it. Set them one at a time."
    :nothing_set => "That's the page's reading already."
    :no_figure(line, 1) => "Line {line} has no figure, so nothing can be changed."
    :no_figure(line, place) => "Line {line} has no {place_name(place)}, so nothing can be changed."
  }
}

// A run covers only the lines in the list.
pub fn covered_lines(first: Int, last: Int, invoice: Invoice) -> List<Line> {
  invoice.lines.filter(line => {
    first <= line.number <= last and (first == last or is_listed(line, invoice))
  })
}

// The page's own amount is always the last figure, so a line that she hasn't set keeps that.
pub fn choice_for(line: Line, kind: Kind?, place: Place?, invoice: Invoice) -> Choice {
  earlier = invoice.choices.get(line.number)
  kept_place = earlier?.place else 1
  if kind is some(:left_out) {
    return Choice { kind, place: if figures_of(line).is_empty() { none } else { kept_place } }
  }

  Choice { kind: kind else earlier?.kind, place: place else kept_place }
}

pub fn settings_for(request: Request, invoice: Invoice) -> List<Setting> {
  lines = covered_lines(request.first, request.last, invoice)
  if lines.is_empty() { fail Obstacle.nothing_listed }

  :set(kind, place) = request.wish else {
    set_lines = lines.filter(line => invoice.choices.has(line.number))
    if set_lines.is_empty() { fail Obstacle.nothing_set }
    return set_lines.map(line => Setting { line: line.number, choice: none })
  }

  if kind is none and place is none { fail Obstacle.nothing_picked }
  var settings = List<Setting>()
  for line in lines {
    choice = choice_for(line, kind, place, invoice)
    if choice.fits(line) {
      settings.push(Setting { line: line.number, choice })
    } else if (kind else kind_of(row_on(line.number, invoice.rows))) is not :left_out {
      // A line that stays left out needs no figure.
      fail Obstacle.no_figure(line.number, choice.place else 1)
    }
  }

  if settings.is_empty() { fail Obstacle.no_figure(lines[0].number, place else 1) }
  settings
}
