// What she can retype by hand, for when no suggested repair is right or nothing was doubted at all.
import ./doubts { Doubt, changes_to }
import ./invoice { Invoice }
import ./offers { Offer }
import ./phrases { line_label, place_of }
import ./refusals { Refusal }
import ./repairs { Repair, is_true_of }
import ./review { stands_at }
import ./words { Word, is_change_to }

// Some words that read alike, and are retyped together.
pub data Target { label: Text, words: List<Word> }
  where not words.is_empty() and words.all(word => word.text == words[0].text)

// A field can't hold a carriage return.
fn as_shown(text: Str) -> Text {
  claim result.bytes == without_returns(text)

  text.bytes.filter(byte => byte != '\r').into_text()
    else panic("it has lost only whole characters")
}

spec fn without_returns(text: [u8]) -> [u8] { text.filter(byte => byte != '\r') }

// What its field starts with.
pub fn Target.text(self) -> Text { as_shown(@words[0].text) }

fn target_of(words: [Word]) -> Target {
  Target { label: "{words[0].text}, {place_of(words)}", words }
}

pub fn doubt_targets(doubt: Doubt) -> List<Target> {
  claim every target in result {
    every word in target.words { doubt.words().has(word) }
  }

  match doubt {
    :mixed(mixed) => [target_of(mixed.copies)]
    :reference(spellings) => spellings.reversed().map(spelling => target_of(spelling.words))
    :sum(sum) => ([sum.total] + sum.parts()).map(figure => {
      Target {
        label: "{figure.name}, line {figure.word.line}: {figure.word.text}",
        words: [figure.word],
      }
    })
  }
}

// Every line has a target, so that one that the scanner left blank can be filled in.
pub fn line_targets(invoice: Invoice) -> List<Target> {
  claim result.size == invoice.lines.size
  claim every at, target in result {
    target.words is [word] and word.line == at + 1 and stands_at(invoice.text, word.text, word.at)
  }

  invoice.lines.map(line => Target { label: line_label(line), words: [line.whole()] })
}

// Whether the two differ only from `start` to `end` of the first, where neither has a carriage
// return.
spec fn differ_within(from: [u8], to: [u8], start: Int, end: Int) -> Bool {
  new_end = end + to.size - from.size
  0 <= start <= end <= from.size
    and start <= new_end
    and from[..start] == to[..start]
    and from[end..] == to[new_end..]
    and not from[start..end].has('\r')
    and not to[start..new_end].has('\r')
}

// Whether every carriage return is still in its place, and there's no new one.
spec fn keeps_returns(from: [u8], to: [u8]) -> Bool {
  any start: Int {
    any end: Int { differ_within(from, to, start, end) }
  }
}

// The text with what she typed in place of one stretch between its carriage returns. It's none if
// she changed more than one. Where either of two would do, it's the first that has any characters.
fn retyped(text: Str, typed: Str) -> Text? {
  proved require not typed.has('\r')
  claim if result is some(now) {
    keeps_returns(text, now) and without_returns(now) == typed.bytes
  }

  shown = as_shown(text)
  same_end = shown.common_suffix(typed).size
  var start = 0, later = shown.size
  while start <= text.size {
    stretch = text[start..].cut('\r').0
    end = start + stretch.size
    later -= stretch.size
    fits = later <= same_end and shown.size - stretch.size <= typed.size
    if fits and (not stretch.is_empty() or later == 0) {
      (before, after) = (text[..start], text[end..])
      middle = try (try typed.strip_prefix(as_shown(before))).strip_suffix(as_shown(after))
      now = "{before}{middle}{after}"
      prove typed.bytes == without_returns(before) + middle.bytes + without_returns(after)
      prove without_returns(middle) == middle.bytes
      prove differ_within(text, now, start, end)
      return now
    }

    start = end + 1
  }

  none
}

// What's typed is used exactly as it is, and is judged against the sums like any other repair.
pub fn typed_offer(target: Target, typed: Str, invoice: Invoice) -> Offer {
  claim if succeeds { is_true_of(result.effects, result.changes, [], invoice) }
  claim if succeeds {
    every change in result.changes {
      without_returns(change.to) == typed.bytes
        and any word in target.words { is_change_to(change, word) }
    }
  }

  // She wasn't shown the carriage returns, so she can't have meant to change one.
  claim if succeeds {
    every change in result.changes { keeps_returns(change.from, change.to) }
  }

  if typed.is_blank() { fail Refusal.blank }
  if typed.has('\n') or typed.has('\r') { fail Refusal.several_lines }
  text = retyped(target.words[0].text, typed) else fail Refusal.across_return
  changes = changes_to(text, target.words)
  if changes.is_empty() { fail Refusal.unchanged }
  Offer(Repair(invoice, changes))
}
