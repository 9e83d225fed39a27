expect read_cents(each("1234.56", "£1,234.56", "1.234,56€", "CHF1'234.56", "1234,56")) == 123_456
expect read_cents("$1,234") == 123_400
expect read_cents("₹1,23,456.00") == 12_345_600
expect read_cents(each("", "$", "1O.00", "1.2", "1.234.56", "12,34.56", "1.+2", "1é5")) is none
expect read_cents("9999999999.99") == 999_999_999_999
expect read_cents(each("10000000000.00", "99999999999999999999.00")) is none

expect read_thousandths(each("2.5", "2,5", "2.500", "2.5%")) == 2500
expect read_thousandths("1,000") == 1_000_000
expect read_thousandths("3x") == 3000
expect read_thousandths(each("", "x", "2.", "2.5.1", "A4")) is none

expect looks_like_amount(each("4.50", "1O5.00", "lO.OO", "S120.00", "$4S", "$1x5.00", "1.234.56"))

expect not looks_like_amount(
  each("450", "12.03.27", "v1.20", "$", "$0.125", "$5m", "USDT", "Is.it")
)

expect looks_like_quantity(each("2", "1O", "l", "2.5", "2O%", "3x"))
expect not looks_like_quantity(each("A4", "80g", "S", "x", "£4"))

expect money(123_450) == "1,234.50" and money(-5) == "minus 0.05" and money(0) == "0.00"

test "an amount that the page says reads back the same" (cents: Magnitude) {
  expect read_cents(money(cents)) == cents
}

test "any word can be tried as a number" (word: Text) {
  _ = (read_cents(word), read_thousandths(word), looks_like_amount(word), looks_like_quantity(word))
}
