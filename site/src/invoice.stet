// A text, with all that has been read from it.
import ./damage { with_damage_marked }
import ./ledger { read_sums }
import ./review { Change, changed }
import ./sums { Sum }
import ./words { Line, Word, read_lines }

pub type Invoice {
  pub readonly text: Text,
  pub readonly lines: List<Line>,
  pub readonly sums: List<Sum>,
}

pub fn Invoice.new(text: Str) -> Invoice {
  claim result.text == text

  lines = with_damage_marked(read_lines(text))
  Invoice { text, sums: read_sums(lines), lines }
}

// The changed text is read afresh, so what's said of a repair is what the page will find after it.
pub fn Invoice.after(self, changes: [Change]) -> Invoice {
  claim result.text == changed(@text, changes)

  Invoice(changed(@text, changes))
}

pub fn Invoice.line_of(self, word: Word) -> read Line { @lines[word.line - 1] }
