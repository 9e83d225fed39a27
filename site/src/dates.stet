// Tells what's a date. There are several tests, and they disagree on purpose, since the harm in a
// wrong guess depends on who's asking:
// - references.stet asks `is_one_word_date`, so as not to compare two dates.
// - damage.stet asks `is_date_or_code`, so as not to doubt one as an amount.
// - left_out.stet asks `is_date_and_not_money`, so as not to name a line for its date.
// - figures.stet asks `is_date_and_not_a_figure`, so as not to offer her a day as an amount.
// - The search for a word's readings asks the last two here, to know where digits belong.
import ./labels { Phrase, phrase_of }
import ./lookalikes { as_digits, is_close_to_a_digit, is_digit_like, is_mark, text_of }
import ./numbers { has_digit, looks_like_amount }
import ./words { Line, Word }

const month_names = Phrase(
  "jan feb mar apr may jun jul aug sep sept oct nov dec january february march april june july "
    + "august september october november december"
)

// The number after one of these is a date, a time or a code.
const date_or_code_words = Phrase(
  "by on before until date point period month quarter year no number code sortcode id ref reg"
)

const deadline_words = Phrase("payment is due")

fn is_day_and_month(a: Int, b: Int) -> Bool { 1 <= min(a, b) <= 12 and max(a, b) <= 31 }

// Whether the numbers are in range for a date. A year is only looked at if it comes first.
fn are_in_range_for_a_date(a: Int, b: Int, c: Int) -> Bool {
  is_day_and_month(a, b) or (1900 <= a <= 2099 and is_day_and_month(b, c))
}

fn is_day_or_month(part: Str) -> Bool {
  (part.size <= 2 and has_digit(part)) or Phrase(part).has_any(month_names)
}

fn is_year(part: Str) -> Bool {
  year = as_digits(part).parse_digits(10) else return false
  part.size == 2 or year is 1900..=2099
}

// Whether one word has the three parts of a date, as "06-Jan-2027" has. Their ranges aren't
// checked, so a date with a misread day still isn't compared as a reference.
pub fn is_one_word_date(text: Str) -> Bool {
  [first, second, third] = text.split_in(ascii_set("/.-")) else return false
  is_day_or_month(second)
    and ((is_day_or_month(first) and is_year(third)) or (is_year(first) and is_day_or_month(third)))
}

// Whether a word that would pass for a damaged amount is a date, a time or a code instead. "1.5.40"
// and "14/02" could be either, so the ranges and the label have to decide, and not just the shape.
pub fn is_date_or_code(text: Str, label: [Word]) -> Bool {
  parts = as_digits(text).split_in(ascii_set("./-:")).map(part => part.parse_digits(10))
  if parts.has(none) { return false }

  if phrase_of(label.last_items(1)).has_any(date_or_code_words) { return true }
  match parts {
    [some(a), some(b), some(c)] if text.count(".") == 2 => are_in_range_for_a_date(a, b, c)
    [some(a), some(b)] if text.has('/') or text.has('-') => {
      phrase_of(label).has_only(deadline_words) and is_day_and_month(a, b)
    }
    else => false
  }
}

// Whether three words from here may be a date, as "31. 01. 2027" or "3 12 27" may.
fn starts_a_possible_date(line: Line, at: Int) -> Bool {
  words = line.words.slice(at, at + 3) else return false
  [some(a), some(b), some(c)] = words.map(word => word.text.parse_digits(10)) else return false
  line.gap_before(at + 1) == line.gap_before(at + 2) and are_in_range_for_a_date(a, b, c)
}

// Whether a word is part of a date, for deciding if a line that doesn't count has money on it. Any
// three numbers in range will do, or else "Payment due 3 12 27" would be named as if it had 12.27.
// Short of that she's told, since missing money costs more than naming a date. So a month's name or
// a misread digit excuses nothing, and "January 6, 27" may still be 6,27.
pub fn is_date_and_not_money(line: Line, at: Int) -> Bool {
  [at - 2, at - 1, at].any(start => starts_a_possible_date(line, start))
}

fn number_at(line: Line, at: Int) -> Int? {
  as_digits((try line.words.get(at)).text).parse_digits(10)
}

fn is_day(line: Line, at: Int) -> Bool { number_at(line, at) is some(1..=31) }
fn is_full_year(line: Line, at: Int) -> Bool { number_at(line, at) is some(1900..=2099) }

fn is_month(line: Line, at: Int) -> Bool {
  line.words.get(at) is some(word) and Phrase(word.text).has_any(month_names)
}

// Whether it's the day or the year in "31 January 2027", "31 Jan 27" or "January 6, 27".
fn goes_with_month(line: Line, at: Int) -> Bool {
  if is_day(line, at) and (is_month(line, at - 1) or is_month(line, at + 1)) { return true }
  is_after_day = is_month(line, at - 2) and not looks_like_amount(line.words[at - 1].text)
  if is_full_year(line, at) { return is_month(line, at - 1) or is_after_day }
  is_after_day and is_day(line, at) and line.gap_before(at).has(',')
}

// Whether three words from here are likely to be a date. Unlike a possible one, it needs a year,
// and "2 10 20" is likelier a quantity, a price and an amount.
fn starts_a_likely_date(line: Line, at: Int) -> Bool {
  (some(a), some(b), some(c)) =
    (number_at(line, at), number_at(line, at + 1), number_at(line, at + 2)) else return false
  (parts, gap) = (line.words[at..at + 3].map(word => word.text), line.gap_before(at + 1))
  is_loose = gap.is_blank() and parts.any(it => it.size == 1) and parts.all(it => it.size < 4)
  gap == line.gap_before(at + 2)
    and are_in_range_for_a_date(a, b, c)
    and is_one_word_date(parts.join("/"))
    and not is_loose
}

// Whether a word is part of a date, for deciding if she can pick it as a figure. She can pass over
// one figure too many, but can't pick one that's withheld, so bare numbers such as "3 12 27" stay
// figures. A month's name is evidence enough, and a date with a misread digit is still a date.
pub fn is_date_and_not_a_figure(line: Line, at: Int) -> Bool {
  if line.words[at].text.split_in(ascii_set("/-")).map(it => it.parse_digits(10))
      is [some(a), some(b)] {
    return are_in_range_for_a_date(a, b, 0)
  }

  number_at(line, at) is not none
    and (goes_with_month(line, at)
      or [at - 2, at - 1, at].any(start => starts_a_likely_date(line, start)))
}

// Whether a word such as "2S/01/2027" was printed all in digits. That's as true of a sort code, so
// this counts only its marks and its digits.
pub fn is_digits_in_parts(characters: [Char]) -> Bool {
  characters.count(is_mark) >= 2
    and characters.all(c => is_mark(c) or is_digit_like(c))
    and 2 * characters.count(c => c.is_digit()) >= characters.size
}

// Whether it's a day such as "3Oth", with a letter for one of its two digits.
pub fn is_misread_day(part: [Char]) -> Bool {
  part.size == 4
    and part[..2].any(c => c.is_digit())
    and part[..2].any(is_close_to_a_digit)
    and text_of(part[2..]).lower_ascii() is "st" | "nd" | "rd" | "th"
}
