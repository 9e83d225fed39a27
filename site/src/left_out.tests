import test_tabs { css }
import ./briefs { Brief }
import ./doubts { find_doubts }
import ./fixtures { AnyLines, Cents, Day, Month, closing_of }
import ./helpers { about_sums, heard, news, open_invoice, shown_closing, title }
import ./numbers { money }

fn is_money(text: Str) -> Bool {
  lines = Invoice(text).lines
  has_money(lines[0], lines)
}

test "these have money on them" {
  line = each(
    "Toner 60;00",
    "Toner 60:OO",
    "Toner 60 . 00",
    "Toner 60, 00",
    "Toner 1.234:56",
    "Toner 2 10:30",
    "Toner 1?0.40 each",
    "Paper (.5O)",
    "Paper ,50",
    "Total 1 200 00",
    "Total 72 00 14 40 86 40",
    "Total 36 40€",
    "Balance 12 10 by 14 02 27",
    "Balance due 1200 by Friday",
  )
  expect is_money(line)
}

test "these have none" {
  line = each(
    "Unit 4, 14 Quay Street",
    "Tel 0117 496 0000",
    "Sort code 20.45.77",
    "Please pay to sort code 20 45 77",
    "Net 30 days",
    "Payment due 14/02",
    "Payment due 31 Jan 27",
    "Payment due 31.01.2027 17 days",
    "Due 31/01/2027. 30 days net",
    "January 6, 2027",
    "Issued 3l.01.27",
    "Oil. 20 litres",
    "Vol.10 No.20",
    "Item 1: 25 pens",
    "Interest 1.50-2.00%",
    "All prices in GBP",
    "",
  )
  expect not is_money("{line}\n")
}

test "an O, I or l doesn't hide money, whatever letters touch it" (is_misread: [Bool; 4]) {
  (digits, letters) = each(("1000", "lOOO"), ("0011", "OOIl"), ("1110", "IllO"), ("0101", "olOI"))
  scanned = List.filled_by(4, at => (if is_misread[at] { letters } else { digits })[at..at + 1])
  amount = "5{scanned[..2].join("")}{each(".", ",")}{scanned[2..].join("")}"
  expect is_money(
    each("Toner #T", "Toner £#CR", "Toner #kg each", "Toner#T", "Toner #T/box").replace("#", amount)
  )
}

fn left_out_in(sentences: [Text]) -> List<Text> {
  sentences.filter(it => it.starts_with("Left out"))
}

// The sentence that names these lines, which are in order. It uses none of the page's code.
fn naming(lines: [Int]) -> List<Text> {
  [.., last] = lines else return []
  earlier = lines[..lines.size - 1].map(line => "{line}").join(", ")
  place = match lines.size {
    1 => "line {last}"
    2..=5 => "lines {earlier} and {last}"
    else => "{lines.size} lines, from line {lines[0]} on"
  }

  ["Left out of the sums: {place}."]
}

// "=" stands for an amount's whole part, and "&" for its cents.
const shapes: List<Text> = [
  "=.&", "£=.&", "£=", "USD =", "= €", "(=.&)", "-=.&", "=:&", "£=:&", "=. &", "= .&", ".&",
  "=.&CR", "=.&T", "E=.&", "=.&/kg", "£=/hr", "2x=.&", "=.&-=.&", "1O=.&", "1O=:&", "1O=.&T",
]

test "money of any shape, anywhere on a line, either counts or is named" (cents: Cents) {
  (whole, some(fraction)) = money(cents).cut('.') else panic("an amount has a point")
  figure = shapes[each(0..shapes.size)].replace("=", whole).replace("&", fraction)
  line = each(
    "Toner #",
    "Toner 2 #",
    "# for toner",
    "Balance due # by Friday",
    "Includes VAT #",
    "Carried forward #",
    "| Toner | # | A |",
  )
  invoice = Invoice("Paper 1.00\nTotal 1.00\n{line.replace("#", figure)}")
  counts = invoice.rows.any(row => row.amount.line == 3)
  expect left_out_in(closing_of(invoice)) == naming(if counts { [] } else { [3] })
}

test "a space for a point is money after the label of a total, and nowhere else" (cents: Cents) {
  (label, is_a_total) = each(
    ("Subtotal ", true),
    ("T0TAL: ", true),
    ("Total 3 ", true),
    ("Balance ", true),
    ("Amount due by 31 January ", true),
    ("Amount due\n", true),
    ("Toner ", false),
    ("VAT ", false),
    ("Amount due 1.00\n", false),
    ("Please pay to IBAN GB29 ", false),
  )
  figure = money(cents).replace(".", " ")
  if figure.size < 6 and label == "Total 3 " { return }  // "3 12 27" may be a date.
  invoice = Invoice("Paper 1.00\nTotal 1.00\n{label}{figure}{each("", " by Friday")}")
  expect left_out_in(closing_of(invoice))
    == naming(if is_a_total { [invoice.lines.size] } else { [] })
}

test "no date or rate is named" (day: Day, month: Month, gap: u8) {
  mark = [".", "/", "-", ". ", " ", ":"][gap % 6]
  figure = each("#_&_2027", "#_&_27", "&_#_27", "2027_&_#", "#.&%", "#.& %", "#.& per cent", ".&%")
    .replace("#", day.zero_pad(2))
    .replace("&", month.zero_pad(2))
    .replace("_", mark)
  line = each("Issued #", "Payment due # at the latest", "# applies").replace("#", figure)
  expect left_out_in(closing_of(Invoice("Paper 1.00\nTotal 1.00\n{line}"))) == []
}

test "in any order of lines, the closing words and each failed addition name what's left out" (
  entries: AnyLines,
) {
  invoice = Invoice(entries.map(entry => "{entry.text}\n").join(""))
  var all = List<Int>(), since_total = List<Int>(), above = Map<Int, List<Int>>()
  for at, entry in entries {
    if entry.is_a_total { above[at + 1] = since_total.take() }
    if entry is :unread | :note | :carried {
      all.push(at + 1)
      since_total.push(at + 1)
    }
  }

  has_sums = not invoice.reported_sums().is_empty()
  expect left_out_in(closing_of(invoice)) == naming(if has_sums { all } else { [] })
  for doubt in find_doubts(invoice) {
    lines = if doubt is :sum(_) { above.get(doubt.word().line) else [] } else { [] }
    expect left_out_in(Brief(doubt, invoice).findings) == naming(lines)
  }
}

const sound_invoice = "Paper 12.00\nToner 60.00\nTotal 72.00"

test "she's told of a line with money that doesn't count, until it does" with test_tabs {
  last = each("Balance due 12.00 by Friday", "Balance due 12 00", "Please pay 72.00 within 30 days")
  tab = open_invoice("{sound_invoice}\n{last}")
  expect news(tab) == "Read 4 lines, and found no doubts."
  expect heard(tab) == "The one sum matches to the cent. Left out of the sums: line 4."
  expect about_sums(tab) == heard(tab) and shown_closing(tab) == heard(tab)
  expect tab.texts(css(".left-out li")) == ["Line 4: {last}"]

  tab.click("Edit a line")
  tab.type("What to change", "Line 4: {last}")
  tab.type("It should read", "Balance due 72.00")
  tab.click("Make this change")
  expect heard(tab).ends_with("All 2 sums match to the cent.")
  expect not tab.screen().contains("Left out") and tab.count(css(".left-out")) == 0
}

test "a failed addition names the line that it lacks, before its repairs" with test_tabs {
  (toner, count) = each(("60:00", 2), ("60. 00", 2), ("60.00 A", 3), ("60.00T", 3))
  tab = open_invoice("Paper 12.00\nToner {toner}\nTotal 72.00\nLate orders cost 5.00 extra")
  expect news(tab) == "Read 4 lines, and found 1 doubt."
  expect title(tab) == "The total on line 3 doesn't add up"
  expect heard(tab).contains("Left out of the sums: line 2. There are {count} competing repairs.")
  expect tab.is_visible("Count line 2 as added: 60.00") == (count == 3)
  expect tab.texts(css(".findings p")).last() == "Left out of the sums: line 2."
  expect tab.is_enabled("Change Paper from 12.00 to 72.00")
  expect tab.is_enabled("Change Total from 72.00 to 12.00")

  tab.click("Keep as it is")
  expect heard(tab).ends_with("Left out of the sums: lines 2 and 4.")
  expect tab.texts(css(".left-out li"))
    == ["Line 2: Toner {toner}", "Line 4: Late orders cost 5.00 extra"]
}

test "days, dates, rates and an IBAN aren't money" with test_tabs {
  tab = open_invoice(
    "{sound_invoice}\nPayment due in 30 days\nDue date 31.01.2027\nInterest is 1.50% a month\n"
      + "IBAN GB29 NWBK 6016 1331 9268 19"
  )
  expect news(tab) == "Read 7 lines, and found no doubts."
  expect heard(tab) == "The one sum matches to the cent."
}

test "a line that's left out on purpose is named too" with test_tabs {
  tab = open_invoice(
    "Kettle 30.00\nToaster 20.00\nTotal 50.00\nDelivery inc VAT 6.00\nAmount due 50.00"
  )
  expect news(tab) == "Read 5 lines, and found no doubts."
  expect heard(tab) == "All 2 sums match to the cent. Left out of the sums: line 4."
}

test "more than five lines that are left out are counted, and the list still has them all"
    with test_tabs {
  (count, named) = each((5, "lines 4, 5, 6, 7 and 8"), (6, "6 lines, from line 4 on"))
  tab = open_invoice(sound_invoice + "\nTape 1.00 each".repeat(count))
  expect heard(tab) == "The one sum matches to the cent. Left out of the sums: {named}."
  expect tab.texts(css(".left-out li"))
    == List.filled_by(count, at => "Line {at + 4}: Tape 1.00 each")
}

test "a line with letters for its cents, and another after them, is named as left out"
    with test_tabs {
  tab = open_invoice("Paper 42.50\nToner 105.OOT\nTotal 42.50")
  expect heard(tab).ends_with("The one sum matches to the cent. Left out of the sums: line 2.")
}
