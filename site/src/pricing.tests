import test_tabs
import test_tabs { css }
import ./doubts { find_doubts }
import ./fixtures { Cents, Count, doubts_in, readings_of, rows_in, with_letters }
import ./helpers { heard, news, offered, open_invoice, title }
import ./invoice { Invoice }
import ./numbers { money }

expect rows_in(each("Toner 2 4.50 9.00", "2 Toner @ 4.50 9.00", "| Toner | 4.50 | 2 | 9.00 USD |"))
  == ["Toner: 2 × 4.50 = 9.00"]

expect rows_in("Toner l 4.5O 4.50") == ["Toner: l × 4.5O = 4.50"]

test "nothing is multiplied where the columns may be something else" {
  expect rows_in("Toner 9.00 1.80 10.80") == ["Toner: 10.80"]
  expect rows_in("2 Toner 4.50 10% 8.10") == ["2 Toner 10%: 8.10"]
  expect rows_in("Item Qty Price VAT Total\nToner 2 4.50 1.80 10.80") == ["Toner 2: 10.80"]
  expect rows_in("Item Hours Rate Total\nAdvice 2.50 4.00 10.00") == ["Advice: 2.50 × 4.00 = 10.00"]
}

expect doubts_in("Item Qty Price Amount\nPaper S 2.00 16.00") == ["S: 8 5"]
expect doubts_in("Qty Item Price Amount\nG5T Paper 0.01 6.57") == ["G5T: 657"]

expect doubts_in(
  each("Item Qty Price Amount\nInk lb 0.01 0.16", "Item Rate Hours Total\nTime 0.01 lb 0.16")
) == ["lb: 16"]

expect doubts_in("Code Qty Description Price Amount\nB12 2S Paper 2.00 50.00") == ["2S: 25 28"]

test "look-alikes that aren't in a quantity's place, or a tax's rate, are left alone" {
  text = each(
    "Paper 2S 2.00 50.00",
    "Description Price Amount\nFlat 12B 2.00 2.00",
    "Description Qty Price Amount\nRepairs at Flat 12B 50.00",
    "Description Qty Price Amount\nShirt S 2 5.00 10.00",
    "Description Qty Price Amount\nShirt 2 5.00 S 10.00",
    "Description Qty Price Amount\nSugar 2 lbs 2.00 4.00",
    "Description Qty Price Amount\nVAT S 100.00 20.00",
    "Description Qty Price VAT Amount\nShirt 2 5.00 S 2.00 12.00",
    "Qty Description Price Amount\n2 Oil 5.00 10.00\nGST 10.00 1.00",
    "Qty Description Amount\n2 Oil 10.00\nGST 1.00",
    "Subtotal 10.00\nTax GST5% 0.50",
    "Cotton 9S% 5.00",
  )
  expect doubts_in(text) == []
}

test "no look-alike hides a quantity" (count: Count, price: Cents, picks: [u8; 2]) {
  (headings, row, is_multiplied) = each(
    ("Description Qty Price Amount", "Paper # @ =", true),
    ("Description Qty Price Amount", "Paper # boxes @ =", true),
    ("Qty Description Price Amount", "# Paper @ =", true),
    ("Item Rate Hours Total", "Advice @ # =", true),
    ("Description Qty Price VAT Amount", "Paper # @ 20% =", false),
    ("Description Qty Amount", "Paper # =", false),
  )
  quantity = with_letters("{count}", picks)
  if quantity == "{count}" { return }

  line = row.replace("#", quantity).replace("@", money(price)).replace("=", money(count * price))
  invoice = Invoice("{headings}\n{line}")
  doubts = find_doubts(invoice)
  expect doubts.map(doubt => doubt.word().text) == [quantity]
  expect readings_of(doubts[0]).has("{count}")
  if is_multiplied {
    best = doubts[0].repairs(invoice)[0]
    expect best.changes[0].to == "{count}" and best.effects.map(it => it.impact) == [:fixed]
  }
}

test "a misread quantity is found among many columns, and is then multiplied" with test_tabs {
  tab = open_invoice(
    "No. Description Qty UOM Unit Price Amount\n1 Copy paper 1O BX 4.25 42.50\n"
      + "2 Toner 2 EA 52.50 105.00\nTotal 147.50"
  )
  expect news(tab) == "Read 4 lines, and found 1 doubt." and offered(tab) == ["10"]
  tab.press("alt+1")
  expect heard(tab).ends_with("All 3 sums match to the cent.")
}

test "a letter in a quantity or a rate is doubted, and its readings are tried against the sums"
    with test_tabs {
  tab = open_invoice(
    "Description Qty Price Amount\nPaper 2S 2.00 50.00\nSubtotal 50.00\nVAT S% 2.50\nTotal 52.50"
  )
  expect news(tab) == "Read 5 lines, and found 2 doubts."
  expect tab.is_enabled("Change to 28")
  expect tab.texts(css(".effect"))
    == ["Makes the amount on line 2 match to the cent.", "Leaves the amount on line 2 out by 6.00."]
  tab.click("Change to 25")

  expect tab.is_enabled("Change to 8%")
  expect tab.texts(css(".effect"))
    == ["Makes the tax on line 4 match to the cent.", "Leaves the tax on line 4 out by 1.50."]
  tab.click("Change to 5%")
  expect heard(tab).ends_with("All 4 sums match to the cent.")
}

test "the price is multiplied by the figure in the quantity's place" with test_tabs {
  (text, working, repairs) = each(
    (
      "Line Qty Description Price Amount\n1 7 Paper 4.25 4.25\nTotal 4.25",
      "7 times 4.25 is 29.75",
      "Change Quantity from 7 to 1",
    ),
    (
      "Description Qty Size Price Amount\nBoots 2 10 40.00 400.00\nTotal 400.00",
      "2 times 40.00 is 80.00",
      "",
    ),
  )
  tab = open_invoice(text)
  expect news(tab) == "Read 3 lines, and found 1 doubt."
  expect title(tab) == "The amount on line 2 doesn't add up"
  expect heard(tab).contains("but {working}.")
  expect heard(tab).split_text("repair. ")[1..].map(it => it.cut('.').0).join("") == repairs
}

test "a sound invoice matches, whatever columns stand beside its quantities" with test_tabs {
  tab = open_invoice(
    each(
      "Line Qty Description Price Amount\n1 7 Paper 4.25 29.75\nTotal 29.75",
      "Description Qty Size Price Amount\nBoots 2 10 40.00 80.00\nTotal 80.00",
      "Code Qty Description Price Amount\n10234 2 Toner 52.50 105.00\n10240 Delivery 5.00 5.00\n"
        + "Total 110.00",
      "Description Qty Unit Price Amount\nPaper 10 4.25 42.50\nTotal 42.50",
      "Description Qty Unit Price Amount\nPaper 10 box 4.25 42.50\nTotal 42.50",
    )
  )
  expect news(tab).ends_with("and found no doubts.")
  expect heard(tab) == "All 2 sums match to the cent."
}
