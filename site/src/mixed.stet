// Finds the words whose characters don't belong together. They're picked, then read, and then the
// copies of each are gathered into one doubt.
import ./invoice { Invoice }
import ./labels { phrase_of, tax_words }
import ./numbers { is_amount, read_cents }
import ./rates { is_misread_rate }
import ./readings { are_cut, max_readings, number_readings, offered_readings, word_readings }
import ./references { labeled_numbers }
import ./repairs { adds_leading_zero, balancing_changes }
import ./review { Change }
import ./sums { Unit }
import ./words { Line, Word, is_from }

// Every copy of one suspect word, and what it may have been. `has_more` says that some of its
// readings were cut.
pub data Mixed { copies: List<Word>, readings: List<Text>, has_more: Bool }
  where not copies.is_empty()

// A word has a unit if it has to be a number. An amount that reads as one is sound.
type Candidate { word: Word, unit: Unit?, is_sound: Bool }

// What the rest of the invoice says of its words: the changes that would make an unchecked sum
// match, and the numbers that have a label.
type Clues { balancing: List<Change>, labeled: Set<Text> }

// One copy of a word that's in doubt.
type Suspect { word: Word, is_number: Bool, readings: List<Text>, has_more: Bool }

// The rates on a line about tax that have letters for digits. The line needn't have an amount.
fn misread_rates(line: Line) -> List<Word> {
  rates = line.words.filter(is_misread_rate)
  if rates.is_empty() or phrase_of(line.words).has_any(tax_words) { rates } else { [] }
}

// The unit of each word that has to be a figure and can't be read, by where it is. A quantity or a
// rate may be in no sum.
fn unreadable_figures(invoice: Invoice) -> Map<Size, Unit> {
  figures = invoice.sums.flat_map(sum => sum.figures()).filter(figure => not figure.is_readable())
  var units = Map.of(figures, figure => (figure.word.at, figure.unit))
  quantities = invoice.rows.filter_map(row => row.misread_quantity)
  for word in quantities + invoice.lines.flat_map(misread_rates) { units[word.at] = :thousandths }
  units
}

// Every word of the invoice.
fn candidates_in(invoice: Invoice) -> List<Candidate> {
  claim every candidate in result { is_from(candidate.word, invoice.lines) }

  units = unreadable_figures(invoice)
  invoice.lines.flat_map(line => line.words).map(word => match units.get(word.at) {
    some(unit) => Candidate { word, unit, is_sound: false }
    none if is_amount(word) => Candidate {
      word,
      unit: :cents,
      is_sound: read_cents(word.text) is not none,
    }
    none => Candidate { word, unit: none, is_sound: false }
  })
}

// A reference's repairs have its words' readings, but not those that it takes a label to find.
fn is_covered(word: Word, already_doubted: Set<Size>) -> Bool {
  already_doubted.has(word.at) and not word_readings(word.text).is_empty()
}

// What a number looks like, and then whatever else would make one of its sums match.
fn figure_readings(word: Word, unit: Unit, balancing: [Change], limit: Int) -> List<Text> {
  var readings = number_readings(word.text, unit, limit)
  if word.is_damaged and readings.is_empty() { readings = word_readings(word.text, limit) }
  for change in balancing {
    if change.at == word.at { readings.push_unique(change.to) }
  }

  readings.filter(reading => not (word.is_damaged and adds_leading_zero(word.text, reading)))
}

fn Candidate.readings(self, clues: Clues, limit: Int) -> List<Text> {
  match @unit {
    some(unit) => figure_readings(@word, unit, clues.balancing, limit)
    none => offered_readings(@word.text, limit, clues.labeled.has(@word.text))
  }
}

// A number that can't be read is a doubt even with no reading to offer. Any other word needs one.
fn Candidate.as_suspect(self, clues: Clues) -> Suspect? {
  claim if result is some(suspect) { suspect.word == @word }

  readings = @readings(clues, max_readings)
  if @unit is none and readings.is_empty() { return none }
  has_more = are_cut(readings, limit => @readings(clues, limit))
  Suspect { word: @word, is_number: @unit is not none, readings, has_more }
}

// Copies of a word are one doubt, but amounts on different lines may only be alike by chance. Those
// on one line always stay together, since a doubt's id couldn't tell them apart. `numbers` has the
// text and the line of each word that has to be a number.
fn gathered(suspects: [Suspect], numbers: Set<(Text, Int)>) -> List<Mixed> {
  claim every mixed in result {
    every word in mixed.copies {
      any suspect in suspects { suspect.word == word }
    }
  }

  suspects
    .group_by(it => {
      Word { text, line, .. } = it.word
      (text, if numbers.has((text, line)) { some(line) } else { none })
    })
    .map((_, copies) => {
      // A copy that has to be a number has the readings that its sums suggest.
      lead = copies.last_where(it => it.is_number) else copies[0]
      Mixed { copies: copies.map(it => it.word), readings: lead.readings, has_more: lead.has_more }
    })
}

// `already_doubted` has the place of each word that a reference's doubt will mend.
pub fn find_mixed(invoice: Invoice, already_doubted: Set<Size>) -> List<Mixed> {
  claim every mixed in result {
    every word in mixed.copies { is_from(word, invoice.lines) }
  }

  candidates = candidates_in(invoice)
  clues = Clues {
    balancing: invoice.sums.filter(sum => sum.outcome() is :unreadable).flat_map(balancing_changes),
    labeled: labeled_numbers(invoice.lines),
  }

  suspects = candidates
    .filter(it => not it.is_sound and not is_covered(it.word, already_doubted))
    .filter_map(it => it.as_suspect(clues))
  numbers = candidates.filter(it => it.unit is not none).map(it => (it.word.text, it.word.line))
  gathered(suspects, Set.of(numbers))
}
