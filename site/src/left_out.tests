fn is_money(text: Str) -> Bool {
  lines = Invoice(text).lines
  has_money(lines[0], lines)
}

test "these have money on them" {
  line = each(
    "Toner 60;00",
    "Toner 60:OO",
    "Toner 60 . 00",
    "Toner 60, 00",
    "Toner 1.234:56",
    "Toner 2 10:30",
    "Toner 1?0.40 each",
    "Paper (.5O)",
    "Paper ,50",
    "Total 1 200 00",
    "Total 72 00 14 40 86 40",
    "Total 36 40€",
    "Balance 12 10 by 14 02 27",
    "Balance due 1200 by Friday",
  )
  expect is_money(line)
}

test "these have none" {
  line = each(
    "Unit 4, 14 Quay Street",
    "Tel 0117 496 0000",
    "Sort code 20.45.77",
    "Please pay to sort code 20 45 77",
    "Net 30 days",
    "Payment due 14/02",
    "Payment due 31 Jan 27",
    "Payment due 31.01.2027 17 days",
    "Due 31/01/2027. 30 days net",
    "January 6, 2027",
    "Issued 3l.01.27",
    "Oil. 20 litres",
    "Vol.10 No.20",
    "Item 1: 25 pens",
    "Interest 1.50-2.00%",
    "All prices in GBP",
    "",
  )
  expect not is_money("{line}\n")
}

test "an O, I or l doesn't hide money, whatever letters touch it" (is_misread: [Bool; 4]) {
  (digits, letters) = each(("1000", "lOOO"), ("0011", "OOIl"), ("1110", "IllO"), ("0101", "olOI"))
  scanned = List.filled_by(4, at => (if is_misread[at] { letters } else { digits })[at..at + 1])
  amount = "5{scanned[..2].join("")}{each(".", ",")}{scanned[2..].join("")}"
  expect is_money(
    each("Toner #T", "Toner £#CR", "Toner #kg each", "Toner#T", "Toner #T/box").replace("#", amount)
  )
}
