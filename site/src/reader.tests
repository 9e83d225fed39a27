import ./fixtures { rows_in }

test "an amount above the headings isn't an item" {
  expect rows_in("Credit limit 500.00\nItem Amount\nToner 9.00") == ["Toner: 9.00"]
}

test "a footer that sounds like headings doesn't lose the items" {
  expect rows_in("Toner 9.00\nTotal 9.00\nAsk about our service rate")
    == ["Toner: 9.00", "Total: 9.00"]
}

test "nor does it below an amount due, while one that has items under it still starts afresh" {
  footer = each("Ask about our service rate", "Ask about our service rate\nIncludes VAT 1.50")
  expect rows_in("Toner 9.00\nDelivery 3.00\nAmount due 3.00\n{footer}")
    == ["Toner: 9.00", "Delivery: 3.00", "Amount due: 3.00"]
  expect rows_in("Credit limit 500.00\nAmount due 9.00\nItem Amount\nToner 4.00\nInk 5.00")
    == ["Amount due: 9.00", "Toner: 4.00", "Ink: 5.00"]
}

test "with nothing brought forward below it, “carried over” doesn't make the preamble items" {
  expect rows_in("Credit limit 500.00\nHours carried over\nItem Amount\nToner 9.00")
    == ["Toner: 9.00"]
}
