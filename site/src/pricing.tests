import test_tabs
import ./fixtures { rows_in }
import ./helpers { heard, news, offered, open_invoice }

expect rows_in(each("Toner 2 4.50 9.00", "2 Toner @ 4.50 9.00", "| Toner | 4.50 | 2 | 9.00 USD |"))
  == ["Toner: 2 × 4.50 = 9.00"]

expect rows_in("Toner l 4.5O 4.50") == ["Toner: l × 4.5O = 4.50"]

test "nothing is multiplied where the columns may be something else" {
  expect rows_in("Toner 9.00 1.80 10.80") == ["Toner: 10.80"]
  expect rows_in("2 Toner 4.50 10% 8.10") == ["2 Toner 10%: 8.10"]
  expect rows_in("Item Qty Price VAT Total\nToner 2 4.50 1.80 10.80") == ["Toner 2: 10.80"]
  expect rows_in("Item Hours Rate Total\nAdvice 2.50 4.00 10.00") == ["Advice: 2.50 × 4.00 = 10.00"]
}

test "a misread quantity is found among many columns, and is then multiplied" with test_tabs {
  tab = open_invoice(
    "No. Description Qty UOM Unit Price Amount\n1 Copy paper 1O BX 4.25 42.50\n"
      + "2 Toner 2 EA 52.50 105.00\nTotal 147.50"
  )
  expect news(tab) == "Read 4 lines, and found 1 doubt." and offered(tab) == ["10"]
  tab.press("alt+1")
  expect heard(tab).ends_with("All 3 sums match to the cent.")
}
