// Finds the gap at which she'd split a line. A word here is whatever stands between spaces or tabs,
// marks and all, which isn't how words.stet cuts them for reading.
import ./capacity { max_characters, max_lines }
import ./invoice { Invoice }
import ./refusals { Refusal }
import ./review { Change, only_breaks_a_line, stands_at }
import ./words { Line }

// She can pick any word but the first.
pub const first_movable = 2

fn is_spacing(byte: u8) -> Bool { byte is ' ' | '\t' }

// It doesn't call `is_spacing`, so that one slip can't change both the code and its claims.
spec fn is_in_word(text: [u8], at: Int) -> Bool {
  0 <= at < text.size and text[at] != ' ' and text[at] != '\t'
}

spec fn begins_word(text: [u8], at: Int) -> Bool {
  is_in_word(text, at) and not is_in_word(text, at - 1)
}

spec fn words_before(text: [u8], end: Int) -> Int {
  range_list(0, end).count(at => begins_word(text, at))
}

fn word_starts(text: [u8]) -> List<Int> {
  claim result.size == words_before(text, text.size)
  claim every i, start in result { begins_word(text, start) and words_before(text, start) == i }

  var starts = List<Int>()
  for at, byte in text {
    if not is_spacing(byte) and (at == 0 or is_spacing(text[at - 1])) { starts.push(at) }
  }

  starts
}

pub fn spaced_words(line: Line) -> List<Text> {
  word_starts(line.text).map(start => {
    rest = line.text[start..]
    "{rest[..(rest.bytes.find_where(is_spacing) else rest.size)]}"
  })
}

fn first_break(text: Str) -> Text {
  at = text.bytes.find('\n') else return "\n"
  if text.bytes.get(at - 1) == '\r' { "\r\n" } else { "\n" }
}

// The change that makes this word begin a new line. Both count from 1.
pub fn break_before(word: Int, number: Int, invoice: Invoice) -> Change {
  require word >= first_movable
  spec own = invoice.lines[number - 1]

  // It's all that stands between her word and the one before, on her line.
  claim if succeeds {
    (start, end) = (result.at - own.at, result.at - own.at + result.from.size)
    result.line == number
      and stands_at(own.text, result.from, start)
      and is_in_word(own.text, start - 1)
      and begins_word(own.text, end)
      and words_before(own.text, end) == word - 1
  }

  claim if succeeds {
    only_breaks_a_line(result) and stands_at(invoice.text, result.from, result.at)
  }

  // It's refused just when it has to be, unless the text is within a character of its limit.
  spec can_split = words_before(own.text, own.text.size) >= 2 and invoice.lines.size < 1000
  claim if succeeds { can_split }
  claim if can_split and invoice.text.char_count() < 100_000 { succeeds }

  line = invoice.lines[number - 1]
  starts = word_starts(line.text)
  if starts.is_empty() { fail Refusal.no_words(number) }
  if starts.size == 1 { fail Refusal.one_word(number) }
  if invoice.lines.size >= max_lines { fail Refusal.too_many_lines }

  end = starts[word - 1]
  last_kept = line.text.bytes[..end].find_last_where(byte => not is_spacing(byte))
    else panic("there's a word before it")
  gap = line.word_between(line.at + last_kept + 1, line.at + end)
    .change_to(first_break(invoice.text))

  // Her typing may have passed the limit already, and then a split that adds nothing isn't to
  // blame.
  growth = gap.to.size - gap.from.size
  if growth > 0 and invoice.text.char_count() + growth > max_characters { fail Refusal.too_long }
  gap
}
