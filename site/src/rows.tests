import ./fixtures { rows_in }

expect rows_in("Toner 2 4.50 900") == ["Toner: 2 × 4.50 = 900"]
expect rows_in("Total\n\n£9.00") == ["Total: £9.00"]
expect rows_in("Total $55.5") == ["Total: $55.5"]
expect rows_in("Total 900") == ["Total: 900"]

expect rows_in(each("VAT 123456789", "Invoice 20418", "A fee of 5.00 applies", "Date 01.02.27"))
  == []

test "an amount above the headings isn't an item" {
  expect rows_in("Credit limit 500.00\nItem Amount\nToner 9.00") == ["Toner: 9.00"]
}

test "a footer that sounds like headings doesn't lose the items" {
  expect rows_in("Toner 9.00\nTotal 9.00\nAsk about our service rate")
    == ["Toner: 9.00", "Total: 9.00"]
}

test "nor does it below an amount due, while one that has items under it still starts afresh" {
  footer = each("Ask about our service rate", "Ask about our service rate\nIncludes VAT 1.50")
  expect rows_in("Toner 9.00\nDelivery 3.00\nAmount due 3.00\n{footer}")
    == ["Toner: 9.00", "Delivery: 3.00", "Amount due: 3.00"]
  expect rows_in("Credit limit 500.00\nAmount due 9.00\nItem Amount\nToner 4.00\nInk 5.00")
    == ["Amount due: 9.00", "Toner: 4.00", "Ink: 5.00"]
}

test "a line with a quantity and a price counts, even straight after an amount due" {
  expect rows_in("Amount due 9.00\nToner inc VAT 2 4.50 9.00")
    == ["Amount due: 9.00", "Toner inc VAT: 2 × 4.50 = 9.00"]
}

test "a total or a deduction that mentions VAT counts, even straight after a total" {
  label = each("Total inc VAT", "Amount due inc VAT", "Less deposit incl VAT")
  expect rows_in("Total 9.00\n{label} 9.00") == ["Total: 9.00", "{label}: 9.00"]
}

expect rows_in("Total 9.00\n{each("Delivery inc VAT", "Deposit inc VAT paid")} 6.00")
  == ["Total: 9.00"]

expect rows_in("Balance inc VAT 900") == ["Balance inc VAT: 900"]

test "with nothing brought forward below it, “carried over” doesn't make the preamble items" {
  expect rows_in("Credit limit 500.00\nHours carried over\nItem Amount\nToner 9.00")
    == ["Toner: 9.00"]
}
