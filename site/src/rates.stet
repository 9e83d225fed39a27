// Tells what's a rate. `is_usable_rate`, `is_marked_as_rate` and `could_be_a_rate` ask for less and
// less evidence, since it takes more to multiply by a number than to pass over it.
import ./numbers { is_misread_quantity, looks_like_quantity, read_thousandths }
import ./words { Line, Word }

pub fn has_percent_sign(word: Str) -> Bool { word.ends_with("%") }

// Whether it's a rate that a sum can use, as "20%" or "2O%" is. A sum's figure is one word, so the
// sign has to be part of it.
pub fn is_usable_rate(word: Word) -> Bool {
  has_percent_sign(word.text) and looks_like_quantity(word.text)
}

// Whether it would be one if its letters were digits, as "S%" would.
pub fn is_misread_rate(word: Word) -> Bool {
  has_percent_sign(word.text) and is_misread_quantity(word.text)
}

pub fn first_rate(words: [Word]) -> Word? {
  try words.first_where(word => is_usable_rate(word) or is_misread_rate(word))
}

// Whether the word is marked as a rate in any way, as in "20 %" or "20 per cent". It needn't be
// readable, since this only keeps it from being taken for money or a figure.
pub fn is_marked_as_rate(line: Line, at: Int) -> Bool {
  next = line.words[at + 1..].first_items(2).map(word => word.text.lower_ascii()).join("")
  has_percent_sign(line.words[at].text) or next.starts_with("%") or next.starts_with("percent")
}

// Whether a word of a label may be a rate whose sign is lost or stands apart. Any number up to 100
// may, since this only keeps it from being taken for what the line is for.
pub fn could_be_a_rate(word: Str) -> Bool {
  has_percent_sign(word) or (word[0].is_digit() and read_thousandths(word) is some(0..=100_000))
}
