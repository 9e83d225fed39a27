import ./words { read_lines }

fn found_in(text: Str) -> List<Text> {
  find_disagreements(read_lines(text)).map(spellings => {
    spellings.map(it => "{it.text} ({it.words.size})").join(", ")
  })
}

expect found_in("INV-2O41\nINV-2041\nINV-2041") == ["INV-2041 (2), INV-2O41 (1)"]
expect found_in("AB-1033 and AB-1038") == ["AB-1033 (1), AB-1038 (1)"]
expect found_in("Invoice no 2041\nPlease quote 2042") == ["2041 (1), 2042 (1)"]
expect found_in("Account 5512034\nAccount 551234") == ["5512034 (1), 551234 (1)"]
expect found_in("Invoice 20413\nPay 5.00 quoting 20418") == ["20413 (1), 20418 (1)"]

test "spellings that are only linked through a third are one doubt" {
  expect found_in("X-1333\nX-1388\nX-1338") == ["X-1333 (1), X-1388 (1), X-1338 (1)"]
}

test "numbers that are merely close are left alone" {
  text = each(
    "INV-2041 INV-2041 inv-2041",
    "AB-1033 AB-1034",
    "AB-1033 Toner 5.00\nAB-1038 Paper 6.00",
    "Order 4471 5.00\nOrder 4472 6.00",
    "Tel 555-0143 Fax 555-0148",
    "Invoice 20413\nOrder 20418",
    "Invoice INV-2041\nRef INV2041",
    "Issued 03/01/2027, due 08/01/2027",
    "From 2021 to 2027",
    "From 2O27 to 2027",
  )
  expect found_in(text) == []
}

expect found_in("Sort code 20-45-77\nSort code 20-4S-77") == ["20-45-77 (1), 20-4S-77 (1)"]
expect found_in("Sort code no 20 45 77\nSort code is 20 46 77") == ["20 45 77 (1), 20 46 77 (1)"]
expect found_in("Sort code 20-45-77\nSort code 20-45-7") == ["20-45-77 (1), 20-45-7 (1)"]

test "a sort code's label doesn't reach the numbers after it" {
  expect found_in("Sort code 20-45-77 40318825\nAccount 40318826") == ["40318825 (1), 40318826 (1)"]
  expect found_in("Sort code changed 01-02-27\nSort code 01-02-21") == []
}

test "a reference in three parts isn't a date, and a date with its month's name is" {
  expect found_in("Invoice 2027-01-0418\nPlease quote 2027-01-0413")
    == ["2027-01-0418 (1), 2027-01-0413 (1)"]
  expect found_in("Date 06-Jan-2027\nDelivered 05-Jan-2027") == []
}

type Day = Int where 1 <= it <= 28

test "in any layout, references that differ are compared, and dates aren't" (day: Day, other: Day) {
  (layout, is_a_date) = each(
    ("#-01-2027", true),
    ("1-#-27", true),
    ("2027-01-#", true),
    ("#-Jan-2027", true),
    ("#-SEPT-27", true),
    ("March-#-2027", true),
    ("2027-01-04#", false),
    ("2027-01-20#", false),
    ("27-01-04#", false),
    ("PO-27-20#", false),
    ("SI-27-20#", false),
    ("ACME-27-#", false),
    ("27-INV-20#", false),
  )
  mark = each("-", "/")
  days = [day.zero_pad(2), "{day / 10}{other % 10}"]
  numbers = days.map(it => layout.replace("#", it).replace("-", mark))
  expect found_in("Invoice {numbers[0]}\nPlease quote {numbers[1]}").is_empty()
    == (is_a_date or days[0] == days[1])
}

test "openings are only passed over under one label, where one copy lacks some of the other's" {
  text = each(
    "Invoice INV-20418\nInvoice CRN-20413",
    "Invoice INV-20418\nInvoice CRN20413",
    "Invoice INV-20418\n20413",
    "INV-20418\nInvoice 20413",
    "Invoice INV-20418\nInvoice 20533",
    "Invoice INV-20418 5.00\nInvoice 20413 6.00",
    "Invoice A20418\nInvoice 20418",
    "Invoice 20418\nOrder number\n20413",
  )
  expect found_in(text) == []
}

test "a label that has its own number doesn't reach the line below" {
  expect found_in("Order PO-7731\n20413\nInvoice 20418") == ["20413 (1), 20418 (1)"]
  expect found_in("Invoice 204187\n20187") == []
}
