// Draws a sound invoice, and checks what's found in it once a scanner has been at it.
import ./doubts { find_doubts }
import ./fixtures { misreads, readings_of }
import ./lookalikes { swapped, text_of }
import ./numbers { has_digit }
import ./readings { word_readings }

type Serial = Int where 10_000 <= it <= 9_999_999_999

test "no look-alike hides in a labeled number" (serial: Serial, place: u8, pick: u8) {
  (label, prefix) = each(
    ("Account number ", ""),
    ("Acct: ", ""),
    ("Invoice ", "INV-"),
    ("Invoice #", ""),
    ("Order no.", ""),
    ("Your order ", "PO/"),
  )
  digits = "{serial}"
  at = each(0, place % digits.size, digits.size - 1)
  pairs = misreads.filter(pair => pair[1] == digits[at])
  if pairs.is_empty() { return }
  misread = prefix + swapped(digits, at, pairs[pick % pairs.size].char_list()[0])

  invoice = Invoice("Flat 12B\n{label}{misread}\nWrite {misread} on the back")
  doubts = find_doubts(invoice)
  expect doubts.map(doubt => doubt.words().map(word => word.text)) == [[misread, misread]]
  expect readings_of(doubts[0]).has("{prefix}{digits}")
}

// The text with a letter posing as its 0 or its 1 at this position. It's none for any other.
fn with_poser(text: Str, at: Int, pick: u8) -> Text? {
  if text[at] is not '0' | '1' { return none }
  letters = (if text[at] == '0' { "Oo\u{41e}" } else { "Il" }).char_list()
  swapped(text, at, letters[pick % letters.size])
}

type Bits = List<Bool> where 2 <= it.size <= 8

fn zeros_and_ones(bits: Bits) -> Text {
  bits.map(it => if it { "1" } else { "0" }).join("")
}

test "no O, I or l hides in a labeled number, whatever letters it has" (bits: Bits, pick: u8) {
  label = each("Invoice no ", "Our ref: ", "IBAN ", "Customer number\n")
  printed =
    each("INV#", "ac#", "NL92ABNA#", "27/CRN#-X", "INV#X").replace("#", "{zeros_and_ones(bits)}4")
  for at in 0..printed.size {
    misread = with_poser(printed, at, pick) else continue
    doubts = find_doubts(Invoice("{label}{misread}"))
    expect doubts.map(doubt => doubt.word().text) == [misread]
    expect readings_of(doubts[0]).has(printed)
  }
}

type Letter = Int where 0 <= it < prefix_letters.size
type Prefix = List<Letter> where 1 <= it.size <= 3

const prefix_letters = "GBISTZDOFXbl".char_list()

test "whatever its prefix, a number's first repair is as it was printed" (
  letters: Prefix,
  bits: Bits,
  picks: [u8; 2],
) {
  prefix = text_of(letters.map(at => prefix_letters[at]))
  if prefix.bytes.all(byte => byte is 'O' | 'I' | 'l') { return }
  start = prefix + each("27", "-27", "-27-")
  printed = "{start}{zeros_and_ones(bits)}4"
  copies = picks.filter_map(pick => with_poser(printed, start.size + pick % bits.size, pick))

  // Two copies that are misread differently are doubted as a reference.
  text = copies[..each(1, 2)].map(it => "{each("VAT no", "Invoice")} {it}\n").join("")
  expect readings_of(find_doubts(Invoice(text))[0])[0] == printed
}

test "no O, I or l hides in a day of two digits" (pick: u8) {
  day = each("10th", "11th", "12th", "20th", "21st", "30th", "31st", "01st", "02nd", "03rd")
  form = each("#", "#-29th", "9th/#")
  printed = form.replace("#", each(day, day.upper_ascii()))
  misread = with_poser(printed, form.cut('#').0.size + each(0, 1), pick) else return
  doubts =
    find_doubts(Invoice(each("Payment due # January", "Sent on the #").replace("#", misread)))
  expect doubts.map(doubt => doubt.word().text) == [misread]
  expect readings_of(doubts[0])[0] == printed
}

type Digit = Int where 0 <= it <= 9

test "sort codes that differ by a digit are doubted, and dates aren't" (
  code: [Digit; 6],
  other: Digit,
) {
  label = each("Sort code ", "SORT CODE: ", "Bank sort-code no. ", "Account 40318825, sort code\n")
  gap = each("-", ".", " ", "")
  at = each(0..6)
  var misread = copy code
  misread[at] = other

  spellings =
    [code, misread].map(it => it.chunks(2).list().map(pair => "{pair[0]}{pair[1]}").join(gap))
  invoice =
    Invoice("{label}{spellings[0]} from 20-05-27\nInvoice date 20-06-27\nSort code {spellings[1]}")
  found = find_doubts(invoice).map(doubt => readings_of(doubt).sorted())
  expect found == if misread == code { [] } else { [spellings.sorted()] }
}

type Group = Int where 0 <= it < groups.size

const groups: List<Text> = ["0", "000", "100", "001", "5", "250"]

test "no letter O hides in a number, however it's punctuated" (first: Group, second: Group) {
  printed = "{each("1", "27", "X-27")}{each(".", ",", "-", "/")}{groups[first]}"
    + each("", "-{groups[second]}", "%")
  misread = printed.replace("0", "O")
  if misread == printed { return }

  doubts = find_doubts(Invoice("See {misread} overleaf"))
  expect doubts.map(doubt => doubt.word().text) == [misread]
  expect readings_of(doubts[0]).has(printed)
}

test "whatever its neighbors, one repair mends a misread reference alone" (others: [Digit; 2]) {
  (printed, misread) = each(("20418", "2O418"), ("20418", "204l8"), ("20419", "2041g"))
  neighbors = others.map(digit => each("2041{digit}", "2041")).map(it => "\nInvoice {it}").join("")
  invoice = Invoice("Invoice {misread}{neighbors}")
  repaired = find_doubts(invoice).flat_map(it => it.options()).map(it => invoice.after(it).text)
  expect repaired.has("Invoice {printed}{neighbors}")
}

type Slip = faithful | wrong_digit | lost_digit | extra_digit | letter

fn with_slip(number: Str, slip: Slip, place: u8) -> Text {
  at = place % number.size
  match slip {
    :faithful => number
    :wrong_digit => swapped(number, at, if number[at] == '4' { '2' } else { '4' })
    :lost_digit => "{number[..at]}{number[at + 1..]}"
    :extra_digit => "{number[..at]}4{number[at..]}"
    :letter => "{number[..1]}{number[1..].replace_first("0", "O").replace_first("1", "l")}"
  }
}

// What each repair of the text's one doubt would leave.
fn repaired_texts(text: Str) -> List<Text> {
  invoice = Invoice(text)
  doubts = find_doubts(invoice)
  expect doubts.size <= 1
  doubts.flat_map(doubt => doubt.options()).map(changes => invoice.after(changes).text)
}

// The number takes the place of each "#".
fn with_numbers(form: Str, numbers: [Text]) -> Text {
  var text: Text = form
  for number in numbers { text = text.replace_first("#", number) }
  text
}

test "however its copies open, and wherever its label is, a reference has the same repairs" (
  serial: Serial,
  slip: Slip,
  place: u8,
  pick: u8,
) {
  letters = ["INV", "PO", "si", "X"][pick % 4]
  openings = [each("?-", "?", ""), each("?-", "?", ""), each("?-", "?", "")]
  label = each("Invoice ", "Invoice number\n")
  form = openings.map(it => "{label}{it.replace("?", letters)}#\n").join("")

  var numbers = List.filled(3, "{serial}")
  numbers[pick / 4 % 3] = with_slip("{serial}", slip, place)
  distinct = Set.of(numbers)
  var expected = numbers.filter(_ => distinct.size > 1).map(it => form.replace("#", it))

  // Where every copy has the same opening, it's in doubt with the rest, and "si" may be "51".
  if letters == "si" and openings == ["?", "?", "?"] and slip is :letter and distinct.size > 1 {
    expected.push("{label}51{serial}\n".repeat(3))
  }

  // A copy such as "INV1O00l" has as many letters as digits, so it may be a word too.
  if openings == ["?", "?", "?"] {
    readings = numbers.flat_map(number => word_readings("{letters}{number}"))
    words = readings.filter(reading => not has_digit(reading))
    expected += words.map(word => "{label}{word}\n".repeat(3))
  }

  expect Set.of(repaired_texts(with_numbers(form, numbers))) == Set.of(expected)
}

expect repaired_texts("Invoice INV10001\nInvoice INV1O00l")
  == ["INV10001", "INVlOool", "INViOool", "INV1O00l"].map(it => "Invoice {it}\nInvoice {it}")
