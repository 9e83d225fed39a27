import test_tabs
import ./helpers { heard, news, offered, open_invoice }

test "a misread quantity is found among many columns, and is then multiplied" with test_tabs {
  tab = open_invoice(
    "No. Description Qty UOM Unit Price Amount\n1 Copy paper 1O BX 4.25 42.50\n"
      + "2 Toner 2 EA 52.50 105.00\nTotal 147.50"
  )
  expect news(tab) == "Read 4 lines, and found 1 doubt." and offered(tab) == ["10"]
  tab.press("alt+1")
  expect heard(tab).ends_with("All 3 sums match to the cent.")
}
