import test_tabs
import ./helpers { news, offered, open_invoice }
import ./numbers { read_cents }

expect number_readings("£1O5.l0", :cents) == ["£105.10"]
expect number_readings("1B.00", :cents) == ["18.00", "13.00"]
expect number_readings("S12.00", :cents) == ["$12.00", "512.00", "812.00"]
expect number_readings("1.234.56", :cents) == ["1,234.56"]
expect number_readings("$1x5.00", :cents) == []
expect number_readings("2O%", :thousandths) == ["20%"]
expect number_readings("BBBBBBBB.BB", :cents).size == 16

expect word_readings("INV-2O41") == ["INV-2041"]
expect word_readings("INV2O41") == ["INV2041"]
expect word_readings("2O2S") == ["2025", "2028"]
expect word_readings("4Z7") == ["427"]
expect word_readings("03/lO/2027") == ["03/10/2027"]
expect word_readings("2\u{41e}27") == ["2027"]

// The reading that keeps its prefix is only an offer, or it would make the amount a damaged one.
expect word_readings("B6O.00") == ["860.00", "360.00"]
expect offered_readings("B6O.00", max_readings, false) == ["B60.00", "860.00", "360.00"]

expect word_readings(each("Inv0ice", "lnvoice", "1nvoice", "Inv\u{43e}ice")) == ["Invoice"]
expect word_readings(each("TotaI", "Tota|", "T0tal")) == ["Total"]
expect word_readings("T0TAL") == ["TOTAL"]
expect word_readings("Payrnent") == ["Payment"]
expect word_readings("Stap1es") == ["Staples", "Stapies"]
expect word_readings("C0PY") == ["COPY"]
expect word_readings("5cissors") == ["Scissors"]
expect word_readings("P\u{430}per") == ["Paper"]

test "the codes and units that invoices really have are left alone" {
  line = "A4 80gsm 500g 10oz 10lb 5kg 1st 12B SW1A 1AA EC1A PO4471 ISO9001 Win10 Cat5 128GB B2B "
    + "1980s HP305XL GB29NWBK60161331 03/04/2027 20% I l O Oslo Illinois café Москва INVOICE item"
    + " O-ring I/O II Vol.II Oil-5W30"
  for word in line.words() { expect word_readings(word) == [] }
}

test "a reading is never the word itself, and a number's readings are numbers" (word: Text) {
  expect not word_readings(word).has(word)
  expect number_readings(word, :cents).all(reading => read_cents(reading) is not none)
}

test "two Os after a number's letters are mended one at a time" with test_tabs {
  tab = open_invoice("Invoice no INVOO418")
  expect news(tab) == "Read 1 line, and found 1 doubt." and offered(tab) == ["INVO0418"]
  tab.press("alt+1")
  expect news(tab).ends_with("That leaves 1 doubt.") and offered(tab) == ["INV00418"]
  tab.press("alt+1")
  expect news(tab).ends_with("No doubts left.")
}

test "a code's first repairs keep its prefix, and an amount's never do" with test_tabs {
  (text, count, first_two) = each(
    ("VAT no GB12O45B", 6, "GB120458 GB120453"),
    ("Paper B6O.00\nTotal 860.00", 2, "860.00 360.00"),
  )
  repairs = offered(open_invoice(text))
  expect repairs.size == count and repairs[..2].join(" ") == first_two
}
