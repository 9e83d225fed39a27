import ./choices { Choice, Kind }

fn said(invoice: Invoice, line: Int, word: Int) -> List<Text> {
  split_sentences(break_before(word, line, invoice), invoice)
}

fn of_sums(text: Str, line: Int, word: Int) -> Text {
  said(Invoice(text), line, word)[2..].join(" ")
}

expect said(Invoice("Acme\n  Thé  42.50\tToner 105.00.\r\nTotal 147.50"), 2, 3)
  == ["Line 2: Thé 42.50.", "Line 3: Toner 105.00.", "Makes the total on line 4 match to the cent."]

test "a sum that only moves down a line is neither fixed nor broken" {
  amount = each("2.00", "9.00", "2.O0")
  sums = "Ink 2 1.00 {amount}\nPens 2 1.00 2.00\nTape 2 1.00 5.00\nSubtotal 9.00\nTotal 9.00"
  for above in [0, 6, 7, 97] {
    expect of_sums("{"\n".repeat(above)}Acme Ltd\n{sums}", above + 1, 2)
      == "No sum is fixed or broken."
  }
}

test "a sum that ends on the split line is followed to its half" {
  (line, word, expected) = each(
    ("Thank you Total 4.00", 3, "No sum is fixed or broken."),
    ("Thank you Total 7.00", 3, "No sum is fixed or broken."),
    ("Total 4.00", 2, "No sum is fixed or broken."),
    ("Total due 4.00 GBP", 4, "No sum is fixed or broken."),
    ("Total 4.00 Thank you", 3, "Makes the total on line 2 match to the cent."),
    ("Total 4.00 Page 1.00", 3, "Makes the total on line 2 match to the cent."),
    ("Total 5.00 Page 4.00", 3, "Breaks the total on line 2, by 1.00."),
    ("Pens 1.00 Total 4.00", 3, "Breaks the total on line 3, by 1.00."),
  )
  expect of_sums("Ink 4.00\n{line}", 2, word) == expected
}

test "a sum that's lost is named for the line that its figure would be on" {
  expect of_sums("Paper 2 21.25 42.50\nTotal 42.50", 1, 4)
    == "Breaks the total on line 3, by 21.25. Stops the amount on line 2 from being checked."
}

fn with_choice(text: Str, line: Int, kind: Kind) -> Invoice {
  Invoice(text, Map.of([line], it => (it, Choice { kind, place: 1 })))
}

test "the sums are judged with her choices where the split leaves them" {
  text = "Ink 1.00 Pens 2.00\nVoucher 4.00\nTotal "
  expect said(with_choice("{text}7.00", 2, :added), 1, 3)[2..]
    == ["Makes the total on line 4 match to the cent."]
  expect said(with_choice("{text}-1.00", 2, :added), 1, 3)[2..]
    == ["Leaves the total on line 4 out by 8.00."]
}

test "she hears what becomes of her choice for the line" {
  (line, word, expected) = each(
    ("Ink 1.00 Duty 2.00", 3, "Your choice goes with the second half. Line 2, tax: 2.00."),
    ("Duty 2.00 Thank you", 3, "Your choice goes with the first half. Line 1, tax: 2.00."),
    ("Total 55.5", 2, "Your choice for line 1 lapses, since the figure is gone."),
  )
  expect said(with_choice(line, 1, :tax), 1, word)[2] == expected
}
