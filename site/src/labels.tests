import test_tabs { css }
import ./doubts { find_doubts }
import ./fixtures { Cents, Wording, named_outcomes, outcomes_of, signed_money, vocabulary }
import ./helpers { corrected, heard, news, open_invoice, title }
import ./invoice { Invoice }
import ./numbers { money }

fn role(label: Str) -> Role { role_of(Phrase(label)) }

expect role(each("Subtotal", "Sub-total", "Sub total", "Net amount", "Total excl VAT", "SUBT0TAL"))
  == :subtotal

expect role(each("Total", "T0TAL", "Grand total", "Total incl VAT", "Total for March")) == :total
expect role(each("Amount due by Friday", "Balance", "Please pay", "Amount to be paid")) == :due
expect role(each("VAT", "Sales tax", "Total VAT")) == :tax
expect role(each("Loyalty discount", "Total discount")) == :discount
expect role(each("Amount paid", "Less deposit", "Payment received")) == :payment
expect role(each("Includes VAT", "Carried forward")) == :remark
expect role(each("Delivery", "Total shipping")) == :charge
expect role(each("", "Wheel balance", "Due diligence", "Net curtains", "Credit card fee")) == :item

expect role(each("Total inc VAT and delivery", "Total delivery and VAT included")) == :total
expect role(each("Less deposit incl VAT", "Total paid inc VAT")) == :payment

test "what's been paid is taken off, wherever it is" (items: [Cents; 2], paid: Cents) {
  opening =
    each("Less", "LESS:", "Amount paid", "Deposit paid", "Deposit received", "Payment received")
  rest = each("", "with thanks", "by Apple Pay", "incl VAT", "tax withheld", "on total", "1 =")
  order = each("A\nB\n-", "A\n-\nB", "-\nA\nB", "A\nB\nTotal +\n-")

  total = Int(items[0]) + items[1]
  lines = order
    .replace("A", "Catering {money(items[0])}")
    .replace("B", "Room hire {money(items[1])}")
    .replace("+", money(total))
    .replace("-", "{opening} {rest} =")
    .replace("=", money(paid))
  due = money(total - paid).replace("minus ", "-")
  invoice = Invoice("{lines}\nBalance due {due}")
  expect not invoice.sums.is_empty() and invoice.sums.all(sum => sum.outcome() is :matches)
  expect find_doubts(invoice) == []
}

test "a line is taken off for what it is, and not for one word in its name" (cents: Cents) {
  (name, sign) = each(
    ("Brake disc", 1),
    ("Disc cutter hire", 1),
    ("Disc pads 2", 1),
    ("Late payment fee", 1),
    ("Card payment surcharge", 1),
    ("Payment processing", 1),
    ("Interest on late payment", 1),
    ("Disc", -1),
    ("Trade disc. 10%", -1),
    ("Discount on brake disc", -1),
    ("Card payment", -1),
    ("Payment of fees", -1),
    ("Late payment received", -1),
    ("Less payment fee", -1),
  )
  above = "Desk 100.00\n{each("Subtotal", "Total")} 100.00"
  due = signed_money(10_000 + sign * Int(cents))
  label = each(name, name.upper_ascii(), "{name} inc VAT")
  expect outcomes_of("{above}\nExtras\n{label} {money(cents)}\nAmount due {due}")
    == [:matches, :matches]
}

// "#" stands for what the line is for.
const tax_wordings = [
  "# (inc VAT)", "# incl. 20% VAT", "# including sales tax at 8.5 %", "# with GST",
  "#, VAT included", "Inc VAT: #", "# 1NCLUDES VAT @ 2O%", "# after tax",
]

test "words about tax don't change what a line counts for" (goods: Cents, cents: Cents, pick: u8) {
  (name, sign) = each(
    ("Oil", 1),
    ("Help with a return", 1),
    ("Part 10452", 1),
    ("Delivery", 1),
    ("Total shipping", 1),
    ("Discount", -1),
    ("Total discount", -1),
    ("Deposit paid", -1),
    ("Less deposit", -1),
  )
  order = each(
    "? =\nKettle &",
    "Kettle &\n?\n=",
    "Kettle &\nSubtotal &\n? =",
    "Kettle &\nTotal &\nExtras\n? =",
    "Kettle &\nTotal &\nIncludes VAT 1.00\n? =",
  )
  label = tax_wordings[pick % tax_wordings.size].replace("#", name)
  lines = order.replace("&", money(goods)).replace("=", money(cents)).replace("?", label)
  right = goods + sign * Int(cents)

  sound = outcomes_of("{lines}\nAmount due {signed_money(right)}")
  expect not sound.is_empty() and sound.all(outcome => outcome is :matches)
  expect outcomes_of("{lines}\nAmount due {money(goods)}").last() == some(:off(right, goods))
}

test "words about tax don't hide a total" (goods: Cents, stated: Cents) {
  name = each("Total", "Grand total", "Subtotal", "Net", "Amount due", "Balance", "To pay")
  wording = tax_wordings[each(0..tax_wordings.size)]
  lines = "Kettle {money(goods)}\n# {money(stated)}"
  expect Invoice(lines.replace("#", wording.replace("#", name))).sums.map(sum => sum.name)
    == Invoice(lines.replace("#", name)).sums.map(sum => sum.name)
}

test "tax that's included is never added again" (goods: Cents, tax: Cents, pick: u8) {
  bare_notes: List<Text> = [
    "Includes VAT at 20%", "VAT included", "Amount inc VAT", "Price includes sales tax of",
    "INCL. VAT @ 17.5 %", "lncludes GST and PST", "Includes VAT at the standard rate",
  ]
  notes = bare_notes + ["Your order includes VAT of", "Food inc VAT", "This total includes VAT of"]
  (order, choices) = each(
    ("Kettle &\n? =\nTotal &", bare_notes),
    ("Kettle &\nTotal &\nThank you\n? =\nAmount due &", bare_notes),
    ("Kettle &\nTotal &\n? =\nAmount due &", notes),
    ("Kettle &\nAmount due\n&\n\n-----\n?\n=\nBalance &", notes),
  )
  lines = order.replace("&", money(goods)).replace("=", money(tax))
  outcomes = outcomes_of(lines.replace("?", choices[pick % choices.size]))
  expect not outcomes.is_empty() and outcomes.all(outcome => outcome is :matches)
}

test "words that mean the same give the same sums, in any label" (picks: Wording, place: u8) {
  (word, known) = each(
    ("include", "including"),
    ("inclusive", "including"),
    ("INCLUS1VE", "including"),
    ("exclusive", "excluding"),
  )
  words = picks.map(pick => vocabulary[pick])
  at = place % (words.size + 1)
  label = (words[..at] + [each("#", "# VAT", "# of VAT", "VAT #")] + words[at..]).join(" ")
  lines = "Parts 30.00\n{each("", "Subtotal 30.00\n", "Total 30.00\n")}{label} 5.00\nTotal 80.00"
  expect named_outcomes(lines.replace("#", word)) == named_outcomes(lines.replace("#", known))
}

test "a deposit that has been paid is taken off, and one that's charged isn't" with test_tabs {
  (ending, expected) = each(
    ("Less deposit 300.00\nBalance due 700.00", "The amount due on line 4 matches."),
    ("Deposit 300.00\nTotal 1,300.00", "The total on line 4 matches."),
  )
  tab = open_invoice("Catering 800.00\nRoom hire 200.00\n{ending}")
  expect news(tab) == "Read 4 lines, and found no doubts."
  expect tab.texts(css(".sums li")) == [expected]
}

test "a brake disc and a late payment fee are charged, and not taken off" with test_tabs {
  tab = open_invoice(
    "Brake disc 2 45.00 90.00\nLabour 60.00\nSubtotal 150.00\nLate payment fee 5.00\nTotal 155.00"
  )
  expect heard(tab) == "All 3 sums match to the cent."
}

test "a charge that mentions VAT is in the total" with test_tabs {
  above = "Kettle 30.00\nToaster 20.00\nSubtotal 50.00\nDelivery (inc VAT) 6.00"
  tab = open_invoice("{above}\nTotal 50.00")
  expect news(tab) == "Read 5 lines, and found 1 doubt."
  expect title(tab) == "The total on line 5 doesn't add up"
  expect heard(tab).contains("its 2 amounts come to 56.00")

  tab.click("Change Total from 50.00 to 56.00")
  expect heard(tab).ends_with("All 2 sums match to the cent.")
  expect corrected(tab) == "{above}\nTotal 56.00"
}

test "a sound invoice adds up, whichever of its lines mentions VAT" with test_tabs {
  goods = "Kettle 30.00\nToaster 20.00"
  (text, closing) = each(
    (
      "{goods}\nSubtotal 50.00\nDelivery (inc VAT) 6.00\nTotal 56.00",
      "All 2 sums match to the cent.",
    ),
    (
      "Bookkeeping 100.00\nHelp with VAT return 600.00\nSubtotal 700.00\nVAT 20% 140.00\nTotal 840.00",
      "All 3 sums match to the cent.",
    ),
    (
      "{goods}\nSubtotal 50.00\nDiscount (inc VAT) 5.00\nTotal 45.00",
      "All 2 sums match to the cent.",
    ),
    (
      "{goods}\nIncludes VAT at 20% 8.33\nTotal 50.00",
      "The one sum matches to the cent. Left out of the sums: line 3.",
    ),
    (
      "{goods}\nTotal 50.00\nThe above price includes VAT of 8.33",
      "The one sum matches to the cent. Left out of the sums: line 4.",
    ),
  )
  tab = open_invoice(text)
  expect news(tab).ends_with("and found no doubts.")
  expect heard(tab) == closing
  expect not tab.screen().contains("No total")
}

test "“inclusive”, “exclusive” and “include” are read as the words that they stand for"
    with test_tabs {
  (ending, closing) = each(
    (
      "Total exclusive of VAT 72.00\nVAT 20% 14.40\nTotal inclusive of VAT 86.40",
      "All 3 sums match to the cent.",
    ),
    (
      "Prices include VAT 12.00\nTotal 72.00",
      "The one sum matches to the cent. Left out of the sums: line 3.",
    ),
  )
  tab = open_invoice("Paper 12.00\nToner 60.00\n{ending}")
  expect news(tab).ends_with("and found no doubts.")
  expect heard(tab) == closing
}
