import test_tabs
import test_tabs { css }
import ./doubts { find_doubts }
import ./fixtures { Serial, doubts_in, misreads, readings_of }
import ./helpers { corrected, heard, news, offered, open_invoice, title }
import ./invoice { Invoice }
import ./numbers { read_cents }

expect number_readings("£1O5.l0", :cents) == ["£105.10"]
expect number_readings("1B.00", :cents) == ["18.00", "13.00"]
expect number_readings("S12.00", :cents) == ["$12.00", "512.00", "812.00"]
expect number_readings("1.234.56", :cents) == ["1,234.56"]
expect number_readings("$1x5.00", :cents) == []
expect number_readings("2O%", :thousandths) == ["20%"]
expect number_readings("BBBBBBBB.BB", :cents).size == 16

expect word_readings("INV-2O41") == ["INV-2041"]
expect word_readings("INV2O41") == ["INV2041"]
expect word_readings("2O2S") == ["2025", "2028"]
expect word_readings("4Z7") == ["427"]
expect word_readings("03/lO/2027") == ["03/10/2027"]
expect word_readings("2\u{41e}27") == ["2027"]

// The reading that keeps its prefix is only an offer, or it would make the amount a damaged one.
expect word_readings("B6O.00") == ["860.00", "360.00"]
expect offered_readings("B6O.00", max_readings, false) == ["B60.00", "860.00", "360.00"]

expect word_readings(each("Inv0ice", "lnvoice", "1nvoice", "Inv\u{43e}ice")) == ["Invoice"]
expect word_readings(each("TotaI", "Tota|", "T0tal")) == ["Total"]
expect word_readings("T0TAL") == ["TOTAL"]
expect word_readings("Payrnent") == ["Payment"]
expect word_readings("Stap1es") == ["Staples", "Stapies"]
expect word_readings("C0PY") == ["COPY"]
expect word_readings("5cissors") == ["Scissors"]
expect word_readings("P\u{430}per") == ["Paper"]

test "the codes and units that invoices really have are left alone" {
  line = "A4 80gsm 500g 10oz 10lb 5kg 1st 12B SW1A 1AA EC1A PO4471 ISO9001 Win10 Cat5 128GB B2B "
    + "1980s HP305XL GB29NWBK60161331 03/04/2027 20% I l O Oslo Illinois café Москва INVOICE item"
    + " O-ring I/O II Vol.II Oil-5W30"
  for word in line.words() { expect word_readings(word) == [] }
}

test "a reading is never the word itself, and a number's readings are numbers" (word: Text) {
  expect not word_readings(word).has(word)
  expect number_readings(word, :cents).all(reading => read_cents(reading) is not none)
}

expect doubts_in("Invoice INV-2041B") == ["INV-2041B: INV-20418 INV-20413"]
expect doubts_in("Account number\nD4031882") == ["D4031882: 04031882"]
expect doubts_in("Order Z4471G") == ["Z4471G: 24471G Z44716"]

test "a letter by a number is left alone unless it's single, like a digit, and after a label" {
  text = each(
    "Flat 1204B",
    "Tel 5550143S",
    "Invoice 204B",
    "Invoice 2041A",
    "Invoice 2041-B",
    "Order PO4471",
    "Order 4471GB",
    "IBAN GB29NWBK60161331",
    "Invoice\n1204B High Street",
  )
  expect doubts_in(text) == []
}

test "an O, I or l between letters and digits is doubted only after two letters and a label" {
  text = each("Order PO77318", "Audit INVO0418", "Tel INVO0418", "Invoice INVO-418", "Order 12Oth")
  expect doubts_in(text) == []
}

expect doubts_in("Order ISO9001") == ["ISO9001: IS09001"]
expect doubts_in("Invoice INVO04l8") == ["INVO04l8: INVO0418 INV00418"]
expect doubts_in("Invoice INVO0418B") == ["INVO0418B: INVO04188 INVO04183 INV00418B"]
expect doubts_in("Sent 2IST/01/2027") == ["2IST/01/2027: 21ST/01/2027"]
expect doubts_in("Code TZ-GG-12345O67") == ["TZ-GG-12345O67: TZ-GG-12345067 72-66-12345067"]
expect doubts_in("Code SI-27-0418") == ["SI-27-0418: 51-27-0418 81-27-0418"]
expect doubts_in("Code INV-O04l8\nB1ll to") == ["INV-O04l8: INV-00418", "B1ll: Bill"]
expect doubts_in("Ink B6O.00") == ["B6O.00: 860.00 360.00"]

expect doubts_in("Envelopes, box of 1,OOO 12.00\nCable 2.O m 3.00\nOpen 9:OO\nPay in lO days")
  == ["1,OOO: 1,000", "2.O: 2.0", "OO: 00", "lO: 10"]

test "no look-alike hides in a labeled number" (serial: Serial, place: u8, pick: u8) {
  (label, prefix) = each(
    ("Account number ", ""),
    ("Acct: ", ""),
    ("Invoice ", "INV-"),
    ("Invoice #", ""),
    ("Order no.", ""),
    ("Your order ", "PO/"),
  )
  digits = "{serial}"
  at = each(0, place % digits.size, digits.size - 1)
  pairs = misreads.filter(pair => pair[1] == digits[at])
  if pairs.is_empty() { return }
  misread = prefix + swapped(digits, at, pairs[pick % pairs.size].char_list()[0])

  invoice = Invoice("Flat 12B\n{label}{misread}\nWrite {misread} on the back")
  doubts = find_doubts(invoice)
  expect doubts.map(doubt => doubt.words().map(word => word.text)) == [[misread, misread]]
  expect readings_of(doubts[0]).has("{prefix}{digits}")
}

// The text with a letter posing as its 0 or its 1 at this position. It's none for any other.
fn with_poser(text: Str, at: Int, pick: u8) -> Text? {
  if text[at] is not '0' | '1' { return none }
  letters = (if text[at] == '0' { "Oo\u{41e}" } else { "Il" }).char_list()
  swapped(text, at, letters[pick % letters.size])
}

type Bits = List<Bool> where 2 <= it.size <= 8

fn zeros_and_ones(bits: Bits) -> Text {
  bits.map(it => if it { "1" } else { "0" }).join("")
}

test "no O, I or l hides in a labeled number, whatever letters it has" (bits: Bits, pick: u8) {
  label = each("Invoice no ", "Our ref: ", "IBAN ", "Customer number\n")
  printed =
    each("INV#", "ac#", "NL92ABNA#", "27/CRN#-X", "INV#X").replace("#", "{zeros_and_ones(bits)}4")
  for at in 0..printed.size {
    misread = with_poser(printed, at, pick) else continue
    doubts = find_doubts(Invoice("{label}{misread}"))
    expect doubts.map(doubt => doubt.word().text) == [misread]
    expect readings_of(doubts[0]).has(printed)
  }
}

type Letter = Int where 0 <= it < prefix_letters.size
type Prefix = List<Letter> where 1 <= it.size <= 3

const prefix_letters = "GBISTZDOFXbl".char_list()

test "whatever its prefix, a number's first repair is as it was printed" (
  letters: Prefix,
  bits: Bits,
  picks: [u8; 2],
) {
  prefix = text_of(letters.map(at => prefix_letters[at]))
  if prefix.bytes.all(byte => byte is 'O' | 'I' | 'l') { return }
  start = prefix + each("27", "-27", "-27-")
  printed = "{start}{zeros_and_ones(bits)}4"
  copies = picks.filter_map(pick => with_poser(printed, start.size + pick % bits.size, pick))

  // Two copies that are misread differently are doubted as a reference.
  text = copies[..each(1, 2)].map(it => "{each("VAT no", "Invoice")} {it}\n").join("")
  expect readings_of(find_doubts(Invoice(text))[0])[0] == printed
}

test "no O, I or l hides in a day of two digits" (pick: u8) {
  day = each("10th", "11th", "12th", "20th", "21st", "30th", "31st", "01st", "02nd", "03rd")
  form = each("#", "#-29th", "9th/#")
  printed = form.replace("#", each(day, day.upper_ascii()))
  misread = with_poser(printed, form.cut('#').0.size + each(0, 1), pick) else return
  doubts =
    find_doubts(Invoice(each("Payment due # January", "Sent on the #").replace("#", misread)))
  expect doubts.map(doubt => doubt.word().text) == [misread]
  expect readings_of(doubts[0])[0] == printed
}

type Group = Int where 0 <= it < groups.size

const groups: List<Text> = ["0", "000", "100", "001", "5", "250"]

test "no letter O hides in a number, however it's punctuated" (first: Group, second: Group) {
  printed = "{each("1", "27", "X-27")}{each(".", ",", "-", "/")}{groups[first]}"
    + each("", "-{groups[second]}", "%")
  misread = printed.replace("0", "O")
  if misread == printed { return }

  doubts = find_doubts(Invoice("See {misread} overleaf"))
  expect doubts.map(doubt => doubt.word().text) == [misread]
  expect readings_of(doubts[0]).has(printed)
}

test "two Os after a number's letters are mended one at a time" with test_tabs {
  tab = open_invoice("Invoice no INVOO418")
  expect news(tab) == "Read 1 line, and found 1 doubt." and offered(tab) == ["INVO0418"]
  tab.press("alt+1")
  expect news(tab).ends_with("That leaves 1 doubt.") and offered(tab) == ["INV00418"]
  tab.press("alt+1")
  expect news(tab).ends_with("No doubts left.")
}

test "a code's first repairs keep its prefix, and an amount's never do" with test_tabs {
  (text, count, first_two) = each(
    ("VAT no GB12O45B", 6, "GB120458 GB120453"),
    ("Paper B6O.00\nTotal 860.00", 2, "860.00 360.00"),
  )
  repairs = offered(open_invoice(text))
  expect repairs.size == count and repairs[..2].join(" ") == first_two
}

test "a letter at the end of an account's number is doubted, and a flat's isn't" with test_tabs {
  tab = open_invoice("Flat 12B\nAccount number 4031882S")
  expect news(tab) == "Read 2 lines, and found 1 doubt."
  expect title(tab) == "Mixed characters on line 2"
  expect tab.count(css(".offer")) == 2 and tab.is_enabled("Change to 40318825")
  tab.click("Change to 40318828")
  expect corrected(tab) == "Flat 12B\nAccount number 40318828"
}

test "an O that poses as zero is doubted though a real letter touches it" with test_tabs {
  (line, word) = each(
    ("Invoice no INVO0418", "INV00418"),
    ("Invoice no INVl0418", "INV10418"),
    ("IBAN NL91ABNAO417164300", "NL91ABNA0417164300"),
    ("Payment due 3Oth January 2027", "30th"),
    ("Payment due 2lst January 2027", "21st"),
  )
  tab = open_invoice("{line}\nPaper 42.50\nTotal 42.50")
  expect news(tab) == "Read 3 lines, and found 1 doubt."
  expect title(tab) == "Mixed characters on line 1"
  tab.press("alt+1")
  expect news(tab) == "Fixed line 1: {word}. No doubts left."
}

test "codes with a real O or l raise no doubt" with test_tabs {
  tab = open_invoice("Order no PO77318\nISO9001 audit 42.50\nCO2 refill 5lb 10.00\nTotal 52.50")
  expect news(tab) == "Read 4 lines, and found no doubts."
  expect heard(tab).ends_with("The one sum matches to the cent.")
}

test "a look-alike inside a number can be mended without losing its prefix" with test_tabs {
  (line, repairs, left) = each(
    ("VAT no GB12345O789", "GB123450789 68123450789 63123450789", "No doubts left."),
    ("VAT no IT123456O8901", "IT12345608901 1712345608901", "No doubts left."),
    ("Invoice no B2O418", "B20418 820418 320418", "That leaves 1 doubt."),
    ("Invoice no l2O418", "120418", "No doubts left."),
  )
  tab = open_invoice("{line}\nPaper 42.50\nTotal 42.50")
  words = repairs.split_text(" ")
  expect heard(tab).split_text("Change to ")[1..].map(it => it.cut('.').0) == words
  tab.press("alt+1")
  expect news(tab) == "Fixed line 1: {words[0]}. {left}"
}
