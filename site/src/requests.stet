// What she can ask for in "Count a line", what that comes to for each line, and what she hears of
// it.
import ./choices { Choice, Kind, Place, Setting, kind_of, place_name }
import ./figures { figures_of }
import ./invoice { Invoice }
import ./listing { count_sentence, is_listed }
import ./offers { effect_sentences }
import ./refusals { Refusal }
import ./repairs { Repair }
import ./rows { row_on }
import ./words { Line }

// A longer run would take too long to hear before what it does to the sums.
const max_lines_read = 5

// The form always has this many figures to pick from, so that its list seldom changes with the
// line.
const min_places = 3

// Whatever she leaves as none stays as it is.
pub type Wish = set(kind: Kind?, place: Place?) | page_reading

// It's for a run if `last` is after `first`.
pub data Request { first: Int, last: Int, wish: Wish }

// A run covers only the lines in the list.
fn covered_lines(first: Int, last: Int, invoice: Invoice) -> List<Line> {
  invoice.lines.filter(line => {
    first <= line.number <= last and (first == last or is_listed(line, invoice))
  })
}

// The page's own amount is always the last figure, so a line that she hasn't set keeps that.
pub fn choice_for(line: Line, kind: Kind?, place: Place?, invoice: Invoice) -> Choice {
  earlier = invoice.choices.get(line.number)
  kept_place = earlier?.place else 1
  if kind is some(:left_out) {
    return Choice { kind, place: if figures_of(line).is_empty() { none } else { kept_place } }
  }

  var choice = Choice { kind: kind else earlier?.kind, place: place else kept_place }
  if choice.kind is none {
    choice.former_kind = kind_of(row_on(line.number, invoice.rows))
  }

  choice
}

spec fn is_asked_for(setting: Setting, request: Request) -> Bool {
  request.first <= setting.line <= request.last and match request.wish {
    :page_reading => setting.choice is none
    :set(kind, place) => setting.choice is some(choice)
      and (kind is none or choice.kind == kind)
      and (place is none or kind is some(:left_out) or choice.place == place)
  }
}

pub fn settings_for(request: Request, invoice: Invoice) -> List<Setting> {
  // No line outside her run is set, and each that is has the kind and the figure that she picked.
  claim if succeeds {
    every setting in result { is_asked_for(setting, request) }
  }

  lines = covered_lines(request.first, request.last, invoice)
  if lines.is_empty() { fail Refusal.nothing_listed }

  :set(kind, place) = request.wish else {
    set_lines = lines.filter(line => invoice.choices.has(line.number))
    if set_lines.is_empty() { fail Refusal.nothing_set }
    return set_lines.map(line => Setting { line: line.number, choice: none })
  }

  if kind is none and place is none { fail Refusal.nothing_picked }
  var settings = List<Setting>()
  for line in lines {
    choice = choice_for(line, kind, place, invoice)
    if choice.fits(line) {
      settings.push(Setting { line: line.number, choice })
    } else if (kind else kind_of(row_on(line.number, invoice.rows))) is not :left_out {
      // A line that stays left out needs no figure.
      fail Refusal.no_figure(line.number, choice.place else 1)
    }
  }

  if settings.is_empty() { fail Refusal.no_figure(lines[0].number, place else 1) }
  settings
}

// How the lines would count, and what that would do to the sums.
pub fn outcome_sentences(settings: [Setting], invoice: Invoice) -> List<Text> {
  first_few = settings.first_items(max_lines_read)
  rows = invoice.rows_with(first_few)
  var sentences = first_few.map(setting => count_sentence(setting.line, rows))
  if settings.size > max_lines_read { sentences.push("And so on, for {settings.size} lines.") }

  sentences + effect_sentences(Repair.counting(invoice, settings).effects)
}

// A comma between the figures could be taken for part of one.
pub fn figures_sentence(line: Int, invoice: Invoice) -> Text {
  figures = figures_of(invoice.lines[line - 1]).map(figure => figure.text)
  count = count_sentence(line, invoice.rows)
  if figures.is_empty() { return "{count} It has no figures." }
  "{count} Its figures, from the end: {figures.join("; ")}."
}

// A label for each place that she can pick, up to at least `picked`. In a run, each has the figure
// on its first line.
pub fn figure_labels(first: Int, last: Int, picked: Int, invoice: Invoice) -> List<Text> {
  lines = covered_lines(first, last, invoice)
  line = lines.first() else invoice.lines[first - 1]
  figures = figures_of(line).map(figure => figure.text)
  on_line = if first == last { "" } else { " on line {line.number}" }
  most = lines.map(it => figures_of(it).size).max() else 0
  List.filled_by(max(most, max(picked, min_places)), at => {
    "The {place_name(at + 1)}: {figures.get(at) else "none"}{on_line}"
  })
}
