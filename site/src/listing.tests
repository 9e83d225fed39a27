test "each line that counts or has money is listed, with its kind and its amount" {
  text = "Acme Ltd\nInk 2 £600.00 £1,200.00\nRefund (5.00)\nTape 1.00 each\nSubtotal 1195\n"
    + "Less tax 2.00\nDelivery 1O.00\nTotal\n1.203,00\nPaid 1,300.00\nBalance due -97.00"
  expect count_sentences(Invoice(text)) == [
    "Line 2, added: 1,200.00.",
    "Line 3, taken off: 5.00.",
    "Line 4, left out.",
    "Line 5, subtotal: 1,195.00.",
    "Line 6, tax: minus 2.00.",
    "Line 7, added: 1O.00, which can't be read.",
    "Line 9, total: 1,203.00.",
    "Line 10, taken off: 1,300.00.",
    "Line 11, amount due: minus 97.00.",
  ]
}

expect count_sentences(Invoice(each("", "Rent 1500\nDue 31.01.2027"))) == []
