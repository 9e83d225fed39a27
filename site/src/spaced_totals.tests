import test_tabs
import ./fixtures { closing_of }
import ./helpers { about_sums, heard, news, open_invoice, shown_closing }

type Width = Int where 1 <= it <= 4

test "a total is warned of just when its thousands may be a space away" (
  first_width: Width,
  second_width: Width,
  pick: u8,
) {
  (label, name) = each(
    ("Subtotal ", "subtotal"),
    ("Net ", "subtotal"),
    ("Total ", "total"),
    ("TOTAL inc VAT: ", "total"),
    ("Total\n", "total"),
    ("Amount due ", "amount due"),
    ("Balance ", "amount due"),
    ("Lamp ", ""),
    ("VAT ", ""),
  )
  (gap, is_one_space) =
    each((" ", true), ("\u{a0}", true), ("\u{202f}", true), ("  ", false), ("\t", false))
  first = each("#", "#,", "£#", "£#,", "USD #", "-#").replace("#", "7654"[..first_width])
  second = "1234"[..second_width] + [".50", ",50", ".50€"][pick % 3]

  invoice = Invoice("Desk 1 2.00 2.00\n{label}{first}{gap}{second}")
  is_split = name != "" and is_one_space and first_width <= 3 and second_width == 3
  warning =
    "The {name} on line {invoice.lines.size} may be split by a space. Only {second} was read."
  expect closing_of(invoice).filter(it => it.contains("split"))
    == if is_split { [warning] } else { [] }
}

test "each split total has its own warning, and there's none without sums" {
  expect closing_of(Invoice("Desk 1 200.00\nSubtotal 1 200.00\nTotal £1 200")) == [
    "All 2 sums match to the cent.",
    "The subtotal on line 2 may be split by a space. Only 200.00 was read.",
    "The total on line 3 may be split by a space. Only 200 was read.",
  ]
  expect closing_of(Invoice("Total 1 200.00"))
    == ["No sums were found, so no arithmetic was checked."]
}

test "she's warned of a total that a space may have split" with test_tabs {
  (text, piece) = each(
    ("Desk 1 200,00\nChair 1 300,00\nTotal 7 500,00", "500,00"),
    ("Desk 1, 100.00\nLamp 70.00\nTotal 7, 170.00", "170.00"),
  )
  tab = open_invoice(text)
  expect news(tab) == "Read 3 lines, and found no doubts."
  expect heard(tab)
    == "The one sum matches to the cent. "
      + "The total on line 3 may be split by a space. Only {piece} was read."
  expect about_sums(tab) == heard(tab) and shown_closing(tab) == heard(tab)
}

test "a quantity before an item's amount isn't taken for a split" with test_tabs {
  tab = open_invoice("Desk 1 200.00\nChair 1 300.00\nTotal 500.00")
  expect heard(tab) == "The one sum matches to the cent." and about_sums(tab) == heard(tab)
}
