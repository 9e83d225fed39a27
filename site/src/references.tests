import test_tabs { css }
import ./doubts { find_doubts }
import ./fixtures { Day, Serial, doubts_in, readings_of }
import ./helpers { corrected, news, open_invoice, title }
import ./invoice { Invoice }
import ./lookalikes { swapped }
import ./readings { word_readings }
import ./words { read_lines }

fn found_in(text: Str) -> List<Text> {
  find_disagreements(read_lines(text)).map(spellings => {
    spellings.map(it => "{it.text} ({it.words.size})").join(", ")
  })
}

expect found_in("INV-2O41\nINV-2041\nINV-2041") == ["INV-2041 (2), INV-2O41 (1)"]
expect found_in("AB-1033 and AB-1038") == ["AB-1033 (1), AB-1038 (1)"]
expect found_in("Invoice no 2041\nPlease quote 2042") == ["2041 (1), 2042 (1)"]
expect found_in("Account 5512034\nAccount 551234") == ["5512034 (1), 551234 (1)"]
expect found_in("Invoice 20413\nPay 5.00 quoting 20418") == ["20413 (1), 20418 (1)"]

test "spellings that are only linked through a third are one doubt" {
  expect found_in("X-1333\nX-1388\nX-1338") == ["X-1333 (1), X-1388 (1), X-1338 (1)"]
}

test "numbers that are merely close are left alone" {
  text = each(
    "INV-2041 INV-2041 inv-2041",
    "AB-1033 AB-1034",
    "AB-1033 Toner 5.00\nAB-1038 Paper 6.00",
    "Order 4471 5.00\nOrder 4472 6.00",
    "Tel 555-0143 Fax 555-0148",
    "Invoice 20413\nOrder 20418",
    "Invoice INV-2041\nRef INV2041",
    "Issued 03/01/2027, due 08/01/2027",
    "From 2021 to 2027",
    "From 2O27 to 2027",
  )
  expect found_in(text) == []
}

expect found_in("Sort code 20-45-77\nSort code 20-4S-77") == ["20-45-77 (1), 20-4S-77 (1)"]
expect found_in("Sort code no 20 45 77\nSort code is 20 46 77") == ["20 45 77 (1), 20 46 77 (1)"]
expect found_in("Sort code 20-45-77\nSort code 20-45-7") == ["20-45-77 (1), 20-45-7 (1)"]

test "a sort code's label doesn't reach the numbers after it" {
  expect found_in("Sort code 20-45-77 40318825\nAccount 40318826") == ["40318825 (1), 40318826 (1)"]
  expect found_in("Sort code changed 01-02-27\nSort code 01-02-21") == []
}

test "a reference in three parts isn't a date, and a date with its month's name is" {
  expect found_in("Invoice 2027-01-0418\nPlease quote 2027-01-0413")
    == ["2027-01-0418 (1), 2027-01-0413 (1)"]
  expect found_in("Date 06-Jan-2027\nDelivered 05-Jan-2027") == []
}

test "in any layout, references that differ are compared, and dates aren't" (day: Day, other: Day) {
  (layout, is_a_date) = each(
    ("#-01-2027", true),
    ("1-#-27", true),
    ("2027-01-#", true),
    ("#-Jan-2027", true),
    ("#-SEPT-27", true),
    ("March-#-2027", true),
    ("2027-01-04#", false),
    ("2027-01-20#", false),
    ("27-01-04#", false),
    ("PO-27-20#", false),
    ("SI-27-20#", false),
    ("ACME-27-#", false),
    ("27-INV-20#", false),
  )
  mark = each("-", "/")
  days = [day.zero_pad(2), "{day / 10}{other % 10}"]
  numbers = days.map(it => layout.replace("#", it).replace("-", mark))
  expect found_in("Invoice {numbers[0]}\nPlease quote {numbers[1]}").is_empty()
    == (is_a_date or days[0] == days[1])
}

test "openings are only passed over under one label, where one copy lacks some of the other's" {
  text = each(
    "Invoice INV-20418\nInvoice CRN-20413",
    "Invoice INV-20418\nInvoice CRN20413",
    "Invoice INV-20418\n20413",
    "INV-20418\nInvoice 20413",
    "Invoice INV-20418\nInvoice 20533",
    "Invoice INV-20418 5.00\nInvoice 20413 6.00",
    "Invoice A20418\nInvoice 20418",
    "Invoice 20418\nOrder number\n20413",
  )
  expect found_in(text) == []
}

test "a label that has its own number doesn't reach the line below" {
  expect found_in("Order PO-7731\n20413\nInvoice 20418") == ["20413 (1), 20418 (1)"]
  expect found_in("Invoice 204187\n20187") == []
}

test "a reference that's mixed wherever it appears can be mended everywhere at once" {
  invoice = Invoice("X-2O41l X-2O41l\nX-2O411 é X-2O41l")
  repair = find_doubts(invoice)[0].repairs(invoice)[0]
  expect invoice.after(repair.changes).text == "X-20411 X-20411\nX-20411 é X-20411"
}

expect doubts_in("Invoice 2041g\nInvoice 20416") == ["2041g: 20419", "20416: 2041g 20416"]
expect doubts_in("Invoice 2O418\nInvoice 20418") == ["20418: 20418 2O418"]
expect doubts_in("Order PO/20418\nOrder 20413") == ["20413: 20418 PO/20413"]

expect doubts_in("Invoice INV-00418\nInvoice INVO0418")
  == ["INVO0418: INV00418", "INVO0418: INV00418 INV-O0418"]

expect doubts_in("Invoice INV-20418\nInvoice INVI20418")
  == ["INVI20418: INV120418", "INVI20418: INV-20418 INVI20418"]

expect doubts_in("Invoice B0418\nInvoice 80418") == ["B0418: 80418 30418", "80418: B0418 80418"]

test "a misread opening is left for a doubt of its own, once the numbers agree" {
  invoice = Invoice("Invoice INV-20418\nInvoice 1NV-20418\nInvoice 20413")
  options = find_doubts(invoice).flat_map(doubt => doubt.options())
  expect options.map(changes => invoice.after(changes).text.replace("Invoice ", ""))
    == ["INV-20418\n1NV-20418\n20418", "INV-20413\n1NV-20413\n20413"]
  expect doubts_in(invoice.after(options[0]).text) == ["1NV-20418: INV-20418 1NV-20418"]
}

type Digit = Int where 0 <= it <= 9

test "sort codes that differ by a digit are doubted, and dates aren't" (
  code: [Digit; 6],
  other: Digit,
) {
  label = each("Sort code ", "SORT CODE: ", "Bank sort-code no. ", "Account 40318825, sort code\n")
  gap = each("-", ".", " ", "")
  at = each(0..6)
  var misread = copy code
  misread[at] = other

  spellings =
    [code, misread].map(it => it.chunks(2).list().map(pair => "{pair[0]}{pair[1]}").join(gap))
  invoice =
    Invoice("{label}{spellings[0]} from 20-05-27\nInvoice date 20-06-27\nSort code {spellings[1]}")
  found = find_doubts(invoice).map(doubt => readings_of(doubt).sorted())
  expect found == if misread == code { [] } else { [spellings.sorted()] }
}

test "whatever its neighbors, one repair mends a misread reference alone" (others: [Digit; 2]) {
  (printed, misread) = each(("20418", "2O418"), ("20418", "204l8"), ("20419", "2041g"))
  neighbors = others.map(digit => each("2041{digit}", "2041")).map(it => "\nInvoice {it}").join("")
  invoice = Invoice("Invoice {misread}{neighbors}")
  repaired = find_doubts(invoice).flat_map(it => it.options()).map(it => invoice.after(it).text)
  expect repaired.has("Invoice {printed}{neighbors}")
}

type Slip = faithful | wrong_digit | lost_digit | extra_digit | letter

fn with_slip(number: Str, slip: Slip, place: u8) -> Text {
  at = place % number.size
  match slip {
    :faithful => number
    :wrong_digit => swapped(number, at, if number[at] == '4' { '2' } else { '4' })
    :lost_digit => "{number[..at]}{number[at + 1..]}"
    :extra_digit => "{number[..at]}4{number[at..]}"
    :letter => "{number[..1]}{number[1..].replace_first("0", "O").replace_first("1", "l")}"
  }
}

// What each repair of the text's one doubt would leave.
fn repaired_texts(text: Str) -> List<Text> {
  invoice = Invoice(text)
  doubts = find_doubts(invoice)
  expect doubts.size <= 1
  doubts.flat_map(doubt => doubt.options()).map(changes => invoice.after(changes).text)
}

// The number takes the place of each "#".
fn with_numbers(form: Str, numbers: [Text]) -> Text {
  var text: Text = form
  for number in numbers { text = text.replace_first("#", number) }
  text
}

test "however its copies open, and wherever its label is, a reference has the same repairs" (
  serial: Serial,
  slip: Slip,
  place: u8,
  pick: u8,
) {
  letters = ["INV", "PO", "si", "X"][pick % 4]
  openings = [each("?-", "?", ""), each("?-", "?", ""), each("?-", "?", "")]
  label = each("Invoice ", "Invoice number\n")
  form = openings.map(it => "{label}{it.replace("?", letters)}#\n").join("")

  var numbers = List.filled(3, "{serial}")
  numbers[pick / 4 % 3] = with_slip("{serial}", slip, place)
  distinct = Set.of(numbers)
  var expected = numbers.filter(_ => distinct.size > 1).map(it => form.replace("#", it))

  // Where every copy has the same opening, it's in doubt with the rest, and "si" may be "51".
  if letters == "si" and openings == ["?", "?", "?"] and slip is :letter and distinct.size > 1 {
    expected.push("{label}51{serial}\n".repeat(3))
  }

  // A copy such as "INV1O00l" has as many letters as digits, so it may be a word too.
  if openings == ["?", "?", "?"] {
    readings = numbers.flat_map(number => word_readings("{letters}{number}"))
    words = readings.filter(reading => not has_digit(reading))
    expected += words.map(word => "{label}{word}\n".repeat(3))
  }

  expect Set.of(repaired_texts(with_numbers(form, numbers))) == Set.of(expected)
}

expect repaired_texts("Invoice INV10001\nInvoice INV1O00l")
  == ["INV10001", "INVlOool", "INViOool", "INV1O00l"].map(it => "Invoice {it}\nInvoice {it}")

test "two sort codes that disagree are one doubt, and either may be right" with test_tabs {
  text = "Sort code 20-45-77\nPaper 42.50\nTotal 42.50\nSort code 20-46-77"
  tab = open_invoice(text)
  expect news(tab) == "Read 4 lines, and found 1 doubt."
  expect title(tab) == "A reference is spelled 2 ways"

  (right, wrong) = each(("20-45-77", "20-46-77"), ("20-46-77", "20-45-77"))
  tab.click("Change to {right}")
  expect corrected(tab) == text.replace(wrong, right)
}

test "a letter O in one of two different references can be mended without touching the other"
    with test_tabs {
  tab = open_invoice("Invoice INV-2O418\nPrevious invoice INV-20417")
  expect title(tab) == "Mixed characters on line 1"
  tab.click("Change to INV-20418")
  expect title(tab) == "A reference is spelled 2 ways"
  tab.click("Keep as it is")
  expect corrected(tab) == "Invoice INV-20418\nPrevious invoice INV-20417"
}

test "a wrong invoice number is doubted, though one copy lacks the other's opening" with test_tabs {
  (first, last, first_mended, last_mended) = each(
    ("Invoice INV-20418", "Invoice 20413", "INV-20413", "20418"),
    ("Invoice INV-20418", "Invoice INV20413", "INV-20413", "INV20418"),
  )
  between = "\nPaper 12.00\nTotal 12.00\n"
  tab = open_invoice("{first}{between}{last}")
  expect news(tab) == "Read 4 lines, and found 1 doubt."
  expect tab.count(css(".offer")) == 2

  tab.click("Change to {last_mended}")
  expect news(tab) == "Fixed line 4: {last_mended}. No doubts left."
  expect corrected(tab) == "{first}{between}Invoice {last_mended}"

  tab.click("Undo")
  tab.click("Change to {first_mended}")
  expect corrected(tab) == "Invoice {first_mended}{between}{last}"
}

test "the same number with another opening isn't doubted, nor is one under another label"
    with test_tabs {
  last = each("Invoice 20418", "Invoice INV20418", "Order 20413")
  tab = open_invoice("Invoice INV-20418\nPaper 12.00\nTotal 12.00\n{last}")
  expect news(tab) == "Read 4 lines, and found no doubts."
}

test "a missing digit is doubted where each label is on the line above" with test_tabs {
  text = "Invoice number\n204187\nPaper 12.00\nTotal 12.00\nInvoice number\n20187"
  tab = open_invoice(text)
  expect news(tab) == "Read 6 lines, and found 1 doubt."
  expect tab.count(css(".offer")) == 2

  (line, from, to) = each((6, "20187", "204187"), (2, "204187", "20187"))
  tab.click("Change to {to}")
  expect news(tab) == "Fixed line {line}: {to}. No doubts left."
  expect corrected(tab) == text.replace(from, to)
}

test "a fix that leaves two copies with different openings says what each now reads"
    with test_tabs {
  tab = open_invoice("Invoice INV-20418\nInvoice 20418\nInvoice INV20413")
  tab.click("Change to 20413")
  expect news(tab) == "Fixed lines 1 and 2: INV-20413 and 20413. No doubts left."
}
