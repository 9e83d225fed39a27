// Draws a sound invoice, and checks what's found in it once a scanner has been at it.
import ./doubts { find_doubts }
import ./fixtures { Serial, misreads, readings_of }
import ./lookalikes { swapped, text_of }

test "no look-alike hides in a labeled number" (serial: Serial, place: u8, pick: u8) {
  (label, prefix) = each(
    ("Account number ", ""),
    ("Acct: ", ""),
    ("Invoice ", "INV-"),
    ("Invoice #", ""),
    ("Order no.", ""),
    ("Your order ", "PO/"),
  )
  digits = "{serial}"
  at = each(0, place % digits.size, digits.size - 1)
  pairs = misreads.filter(pair => pair[1] == digits[at])
  if pairs.is_empty() { return }
  misread = prefix + swapped(digits, at, pairs[pick % pairs.size].char_list()[0])

  invoice = Invoice("Flat 12B\n{label}{misread}\nWrite {misread} on the back")
  doubts = find_doubts(invoice)
  expect doubts.map(doubt => doubt.words().map(word => word.text)) == [[misread, misread]]
  expect readings_of(doubts[0]).has("{prefix}{digits}")
}

// The text with a letter posing as its 0 or its 1 at this position. It's none for any other.
fn with_poser(text: Str, at: Int, pick: u8) -> Text? {
  if text[at] is not '0' | '1' { return none }
  letters = (if text[at] == '0' { "Oo\u{41e}" } else { "Il" }).char_list()
  swapped(text, at, letters[pick % letters.size])
}

type Bits = List<Bool> where 2 <= it.size <= 8

fn zeros_and_ones(bits: Bits) -> Text {
  bits.map(it => if it { "1" } else { "0" }).join("")
}

test "no O, I or l hides in a labeled number, whatever letters it has" (bits: Bits, pick: u8) {
  label = each("Invoice no ", "Our ref: ", "IBAN ", "Customer number\n")
  printed =
    each("INV#", "ac#", "NL92ABNA#", "27/CRN#-X", "INV#X").replace("#", "{zeros_and_ones(bits)}4")
  for at in 0..printed.size {
    misread = with_poser(printed, at, pick) else continue
    doubts = find_doubts(Invoice("{label}{misread}"))
    expect doubts.map(doubt => doubt.word().text) == [misread]
    expect readings_of(doubts[0]).has(printed)
  }
}

type Letter = Int where 0 <= it < prefix_letters.size
type Prefix = List<Letter> where 1 <= it.size <= 3

const prefix_letters = "GBISTZDOFXbl".char_list()

test "whatever its prefix, a number's first repair is as it was printed" (
  letters: Prefix,
  bits: Bits,
  picks: [u8; 2],
) {
  prefix = text_of(letters.map(at => prefix_letters[at]))
  if prefix.bytes.all(byte => byte is 'O' | 'I' | 'l') { return }
  start = prefix + each("27", "-27", "-27-")
  printed = "{start}{zeros_and_ones(bits)}4"
  copies = picks.filter_map(pick => with_poser(printed, start.size + pick % bits.size, pick))

  // Two copies that are misread differently are doubted as a reference.
  text = copies[..each(1, 2)].map(it => "{each("VAT no", "Invoice")} {it}\n").join("")
  expect readings_of(find_doubts(Invoice(text))[0])[0] == printed
}

test "no O, I or l hides in a day of two digits" (pick: u8) {
  day = each("10th", "11th", "12th", "20th", "21st", "30th", "31st", "01st", "02nd", "03rd")
  form = each("#", "#-29th", "9th/#")
  printed = form.replace("#", each(day, day.upper_ascii()))
  misread = with_poser(printed, form.cut('#').0.size + each(0, 1), pick) else return
  doubts =
    find_doubts(Invoice(each("Payment due # January", "Sent on the #").replace("#", misread)))
  expect doubts.map(doubt => doubt.word().text) == [misread]
  expect readings_of(doubts[0])[0] == printed
}

type Group = Int where 0 <= it < groups.size

const groups: List<Text> = ["0", "000", "100", "001", "5", "250"]

test "no letter O hides in a number, however it's punctuated" (first: Group, second: Group) {
  printed = "{each("1", "27", "X-27")}{each(".", ",", "-", "/")}{groups[first]}"
    + each("", "-{groups[second]}", "%")
  misread = printed.replace("0", "O")
  if misread == printed { return }

  doubts = find_doubts(Invoice("See {misread} overleaf"))
  expect doubts.map(doubt => doubt.word().text) == [misread]
  expect readings_of(doubts[0]).has(printed)
}
