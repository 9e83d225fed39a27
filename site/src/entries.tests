import ./fixtures { rows_in }

expect rows_in("Toner 2 4.50 900") == ["Toner: 2 × 4.50 = 900"]
expect rows_in("Total\n\n£9.00") == ["Total: £9.00"]
expect rows_in("Total $55.5") == ["Total: $55.5"]
expect rows_in("Total 900") == ["Total: 900"]

expect rows_in(each("VAT 123456789", "Invoice 20418", "A fee of 5.00 applies", "Date 01.02.27"))
  == []

expect rows_in("Balance inc VAT 900") == ["Balance inc VAT: 900"]

test "a line with a quantity and a price counts, even straight after an amount due" {
  expect rows_in("Amount due 9.00\nToner inc VAT 2 4.50 9.00")
    == ["Amount due: 9.00", "Toner inc VAT: 2 × 4.50 = 9.00"]
}

test "a total or a deduction that mentions VAT counts, even straight after a total" {
  label = each("Total inc VAT", "Amount due inc VAT", "Less deposit incl VAT")
  expect rows_in("Total 9.00\n{label} 9.00") == ["Total: 9.00", "{label}: 9.00"]
}

expect rows_in("Total 9.00\n{each("Delivery inc VAT", "Deposit inc VAT paid")} 6.00")
  == ["Total: 9.00"]
