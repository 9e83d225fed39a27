import ./fixtures { rows_in }

expect rows_in(
  each("Refund -5.00", "Refund (5.00)", "Refund 5.00-", "Refund 5.00 CR", "Refund £-5.00")
) == ["Refund: -5.00"]

expect rows_in(each("Refund –5.00", "Refund -£ 5.00", "Refund (5.00 USD)")) == ["Refund: -5.00"]
expect rows_in(each("Toner - 5.00", "Toner -----5.00", "Toner 5.00   –")) == ["Toner: 5.00"]
