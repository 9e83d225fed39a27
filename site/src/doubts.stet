// Gathers all that's doubtful about an invoice. The doubts are found afresh after each verdict, so
// one that a repair has cleared up goes away, and one that it has uncovered appears.
import ./invoice { Invoice }
import ./mixed { Mixed, find_mixed }
import ./readings { agreed_readings, are_cut, max_readings }
import ./references { Spelling, are_one_number, find_disagreements }
import ./repairs { Repair, balancing_changes, is_true_of, ranked, repairs_for }
import ./review { Change, stands_at }
import ./suggestions { suggestions_for }
import ./sums { Sum }
import ./words { Line, Word, is_change_to, is_from }

pub type Doubt = mixed(Mixed) | reference(spellings: List<Spelling>) | sum(Sum)

// The words that it's about, starting with the one that's announced.
pub fn Doubt.words(self) -> List<Word> {
  match self {
    :mixed(mixed) => mixed.copies
    :reference(spellings) => spellings.reversed().flat_map(spelling => spelling.words)
    :sum(sum) => ([sum.total] + sum.parts()).map(figure => figure.word)
  }
}

pub fn Doubt.word(self) -> Word { @words()[0] }

// Characters come first, since a sum can't be checked until its figures can be read.
pub fn Doubt.place(self) -> (Int, Int) {
  rank = match self {
    :mixed(_) => 0
    :reference(_) => 1
    :sum(_) => 2
  }

  (rank, @word().line)
}

// It has every doubted word in it, so a verdict lapses if what it was about changes. Verdicts are
// saved under it, so its form has to stay as it is.
pub fn Doubt.id(self) -> Text {
  words = @words().map(word => "{word.line}:{word.text}").join(" ")
  match self {
    :mixed(_) => "mixed {words}"
    :reference(_) => "reference {words}"
    :sum(sum) => "{sum.name}, {sum.outcome().difference()} out, {words}"
  }
}

// The changes that make all these words read the same, in the order that they have to be made.
pub fn changes_to(text: Str, words: [Word]) -> List<Change> {
  claim every change in result {
    change.to == text and any word in words { is_change_to(change, word) }
  }

  claim every word in words {
    word.text == text or any change in result { is_change_to(change, word) }
  }

  words.filter(word => word.text != text).sorted_by(word => -word.at).map(it => it.change_to(text))
}

// Any more numbers than this are a series, as of orders, and making them all alike is no repair.
const max_spellings = 5

fn reference_readings(spellings: [Spelling], limit: Int = max_readings) -> List<Text> {
  var texts = List<Text>()
  for spelling in spellings { texts.push_unique(spelling.number()) }
  if texts.size > max_spellings and not are_one_number(spellings) { return [] }
  agreed_readings(texts, limit)
}

// Whether it has readings that aren't offered.
pub fn Doubt.has_more_readings(self) -> Bool {
  match self {
    :mixed(mixed) => mixed.has_more
    :reference(spellings) =>
      are_cut(reference_readings(spellings), limit => reference_readings(spellings, limit))
    :sum(_) => false
  }
}

// The changes that give every copy of a reference this number, after its own opening.
fn changes_to_number(number: Str, spellings: [Spelling]) -> List<Change> {
  claim every change in result {
    any spelling in spellings {
      change.to == "{spelling.opening}{number}"
        and any word in spelling.words { is_change_to(change, word) }
    }
  }

  spellings
    .flat_map(spelling => changes_to("{spelling.opening}{number}", spelling.words))
    .sorted_by(change => -change.at)
}

// The changes that each repair would make.
pub fn Doubt.options(self) -> List<List<Change>> {
  claim if self is :sum(sum) {
    every change in balancing_changes(sum) { result.has([change]) }
  }

  // A repair touches nothing but the words in doubt.
  claim every changes in result {
    every change in changes {
      any word in @words() { is_change_to(change, word) }
    }
  }

  match self {
    :mixed(mixed) => mixed.readings.map(text => changes_to(text, mixed.copies))
    :reference(spellings) =>
      reference_readings(spellings).map(it => changes_to_number(it, spellings))
    :sum(sum) => balancing_changes(sum).map(change => [change])
  }
}

// The choices for one line that would settle it.
pub fn Doubt.suggestions(self, invoice: Invoice) -> List<Repair> {
  if self is :sum(sum) { suggestions_for(sum, invoice) } else { [] }
}

// In a tie, a change to the characters comes first.
pub fn Doubt.repairs(self, invoice: Invoice) -> List<Repair> {
  claim result.size == @options().size + @suggestions(invoice).size
  claim every repair in @suggestions(invoice) { result.has(repair) }
  claim every changes in @options() {
    any repair in result { repair.changes == changes }
  }

  claim every repair in result {
    (if repair.settings.is_empty() {
      @options().has(repair.changes)
    } else {
      repair.changes.is_empty()
    }) and is_true_of(repair.effects, repair.changes, repair.settings, invoice)
  }

  ranked(repairs_for(invoice, @options()) + @suggestions(invoice))
}

spec fn is_about(doubt: Doubt, lines: [Line]) -> Bool {
  opaque

  match doubt {
    :mixed(mixed) => every word in mixed.copies { is_from(word, lines) }
    :reference(spellings) => every it in spellings {
      every word in it.words { is_from(word, lines) }
    }
    :sum(sum) => every figure in sum.figures() { is_from(figure.word, lines) }
  }
}

proof fn doubt_is_in_text(doubt: Doubt, invoice: Invoice) {
  require is_about(doubt, invoice.lines)
  claim every word in doubt.words() { stands_at(invoice.text, word.text, word.at) } by {
    prove is_from(word, invoice.lines)
  }
}

pub fn find_doubts(invoice: Invoice) -> List<Doubt> {
  // No sum that's out goes unmentioned, and no sum that matches is called wrong.
  claim every sum in invoice.sums { result.has(:sum(sum)) == (sum.outcome() is :off(_, _)) }

  // What she's asked about is in the text, at the place that a fix would change.
  claim every doubt in result {
    every word in doubt.words() { stands_at(invoice.text, word.text, word.at) }
  }

  references = find_disagreements(invoice.lines)
    .map(spellings => Doubt.reference(spellings))
    .sorted_by(doubt => doubt.place())

  // Spellings that may be different numbers are right to keep, which would leave a letter in one.
  covering = references.filter(doubt => doubt is :reference(it) and are_one_number(it))
  doubted = Set.of(covering.flat_map(doubt => doubt.words()).map(word => word.at))
  mixed = find_mixed(invoice, doubted).map(it => Doubt.mixed(it))
  failed = invoice.sums.filter(sum => sum.outcome() is :off(_, _)).map(sum => Doubt.sum(sum))
  prove every doubt in references { is_about(doubt, invoice.lines) }
  prove every doubt in mixed { is_about(doubt, invoice.lines) }
  prove every sum in invoice.sums { is_about(:sum(sum), invoice.lines) }
  prove every doubt in failed { is_about(doubt, invoice.lines) }
  doubts = mixed + references + failed
  prove every doubt in doubts {
    every word in doubt.words() { stands_at(invoice.text, word.text, word.at) }
  } by {
    doubt_is_in_text(doubt, invoice)
  }

  doubts
}
