import test_tabs
import ./fixtures { Cents, outcomes_of, rows_in, signed_money, with_choice }
import ./helpers { corrected, heard, news, open_invoice }
import ./invoice { Invoice }
import ./lookalikes { text_of }
import ./numbers { money }

expect rows_in(
  each("Refund -5.00", "Refund (5.00)", "Refund 5.00-", "Refund 5.00 CR", "Refund £-5.00")
) == ["Refund: -5.00"]

expect rows_in(each("Refund –5.00", "Refund -£ 5.00", "Refund (5.00 USD)")) == ["Refund: -5.00"]
expect rows_in(each("Toner - 5.00", "Toner -----5.00", "Toner 5.00   –")) == ["Toner: 5.00"]

test "a minus counts in any form and with any currency, and a leader isn't one" (cents: Cents) {
  (form, sign) = each(
    (" -#", -1),
    (" −#", -1),
    (" –#", -1),
    (" —#", -1),
    (" (#)", -1),
    (" #-", -1),
    (" #–", -1),
    (" # CR", -1),
    (" #", 1),
    (" - #", 1),
    (" – #", 1),
    (" ---#", 1),
    (" ———#", 1),
    ("—#", 1),
    (" (boxed) #", 1),
  )
  amount = each("=", "£=", "£ =", "USD =", "= €", "= USD").replace("=", money(cents))
  total = signed_money(10_000 + sign * Int(cents))
  expect outcomes_of("Desk 100.00\nLamp{form.replace("#", amount)}\nTotal {total}") == [:matches]
}

type Capital = u8 where 'A' <= it <= 'Z'
type Capitals = List<Capital> where 1 <= it.size <= 3

// The sign and the digits of each amount that counts, by the page's reading and then as a tax.
fn signed_amounts(text: Str) -> List<(Bool, Text)> {
  rows = Invoice(text).rows + with_choice(text, 1, :tax).rows
  rows.map(row => (row.has_minus, row.amount.text))
}

test "a sign is read as it is on a plain dollar, whichever dollar it is" (capitals: Capitals) {
  form = each("#", "-#", "−#", "–#", "(#)", "#-", "# CR", "- #", "---#", "(net) #", "(#", "-USD #")
  amount = each("$10.00", "$ 10.00", "$-10.00", "$(10.00)", "$1O.00", "$?0.00", "$10")
  line = "{each("Refund", "Total")} {form.replace("#", amount)}"
  dollar = "{text_of(capitals.map(it => Char(it)))}$"
  expect signed_amounts(line.replace("$", dollar)) == signed_amounts(line)
}

// Its closing bracket isn't a stray in place of its last digit.
expect signed_amounts("Total (US$10.0)") == signed_amounts("Total ($10.0)")

test "a refund in US dollars is taken off, so a total that adds it is doubted" with test_tabs {
  tab = open_invoice("Paper US$70.00\nRefund -US$10.00\nTotal US$80.00")
  expect news(tab) == "Read 3 lines, and found 1 doubt."
  expect heard(tab).contains("its 2 amounts come to 60.00. That's 20.00 too much.")
  tab.press("alt+1")
  expect heard(tab).ends_with("The one sum matches to the cent.")
  expect corrected(tab) == "Paper US$70.00\nRefund -US$10.00\nTotal US$60.00"
}

test "a minus or brackets count, whichever dollar it is" with test_tabs {
  tab = open_invoice(
    each(
      "Paper CA$70.00\nRefund (CA$10.00)\nTotal CA$60.00",
      "Paper A$70.00\nRefund -A$10.00\nTotal A$60.00",
      "Paper US$70.00\nRefund US$-10.00\nTotal US$60.00",
    )
  )
  expect news(tab) == "Read 3 lines, and found no doubts."
  expect heard(tab) == "The one sum matches to the cent."
}
