// Reads the minus, the brackets or the "CR" that make an amount negative.
import unicode
import ./numbers { is_currency }
import ./words { Line, Word, is_currency_sign }

// The amount, with any currency that's a word of its own beside it.
fn with_currency(line: Line, amount: Word) -> Word {
  var whole = line.with_dollar_name(amount)
  for word in line.words.filter(it => is_currency(it.text)).map(it => line.with_dollar_name(it)) {
    if word.end() <= whole.at and line.word_between(word.end(), whole.at).text.is_blank() {
      whole = line.word_between(word.at, whole.end())
    } else if whole.end() <= word.at and line.word_between(whole.end(), word.at).text.is_blank() {
      whole = line.word_between(whole.at, word.end())
    }
  }

  whole
}

// A row of dashes that leads up to an amount isn't a minus, and nor is a long one that joins it to
// its label.
fn ends_in_minus(text: Str) -> Bool {
  match " {text}".char_list() {
    [.., previous, '-'] => previous != '-'
    [.., previous, '–' | '—'] => previous.is_space() or is_currency_sign(previous)
    else => text.ends_with("−")
  }
}

// For the page's own amount, which ends its line.
pub fn has_minus(line: Line, amount: Word) -> Bool {
  word = with_currency(line, amount)
  (before, after) = (line.text_before(word), line.text_after(word))
  ends_in_minus(before)
    or (before.ends_with("(") and after.starts_with(")"))
    or after.trim() is "-" | "CR"
    or after.trim_end() is "−" | "–" | "—"
}

// For a figure that she has picked. Its sign may be beyond the letters after its cents, and needn't
// end the line.
pub fn is_printed_negative(figure: Word, line: Line) -> Bool {
  (letters, rest) = unicode.split_prefix_where(line.text_after(figure), unicode.is_letter)
  has_minus(line, figure)
    or has_minus(line, line.word_between(figure.at, figure.end() + letters.size))
    or letters == "CR"
    or ["- ", "− ", " CR "].any(sign => rest.starts_with(sign))
}
