import ./numbers { money }

fn repairs_of_last_sum(text: Str) -> List<Repair> {
  invoice = Invoice(text)
  sum = invoice.sums.last() else panic("the text has a sum")
  repairs_for(invoice, balancing_changes(sum).map(change => [change]))
}

fn described(repair: Repair) -> Text {
  effects = repair.effects.map(effect => "{effect.impact.name} {effect.sum.total.word.line}")
  "{repair.changes[0].from} to {repair.changes[0].to}: {effects.join(", ")}"
}

fn repairs_in(text: Str) -> List<Text> { repairs_of_last_sum(text).map(described) }

test "repairs that compete are all found" {
  expect repairs_in("Ink 13.00\nPens 23.00\nTotal 41.00")
    == ["13.00 to 18.00: fixed 3", "23.00 to 28.00: fixed 3"]
}

test "a repair that breaks another sum is still offered, after the others" {
  expect repairs_in("Ink 1 13.00 13.00\nPens 23.00\nTape 1 38.00 33.00\nTotal 74.00") == [
    "33.00 to 38.00: fixed 3, fixed 4",
    "23.00 to 28.00: fixed 4",
    "13.00 to 18.00: broken 1, fixed 4",
  ]
}

expect repairs_in("Ink 13.00\nPens 23.00\nTotal 41.01") == []
expect repairs_in("Ink 3 15.00 4500") == ["4500 to 45.00: fixed 1"]
expect repairs_in("Ink 3 15.00 120.00") == ["3 to 8: fixed 1"]
expect repairs_in("Ink $1.00\nPens 512.00\nTotal $13.00") == ["512.00 to $12.00: fixed 3"]
expect repairs_in("Ink 1.00\nPens 512.00\nTotal 13.00") == []
expect repairs_in("Ink 85.00\nTotal 5.00") == []
expect repairs_in("Ink 8,50\nTotal 0,50") == ["8,50 to 0,50: fixed 2", "0,50 to 8,50: fixed 2"]

test "a repair fixes nothing while the sum is a cent out, can't be read, or has gone" {
  (other, to, expected) =
    each(("2.00", "10.00", "fixed"), ("2.01", "10.00", "still_off"), ("Z.00", "10.00", "waiting"))
  invoice = Invoice("Ink 1O.00\nPens {other}\nTotal 12.00")
  change = invoice.lines[0].words[1].change_to(to)
  expect described(Repair(invoice, [change])) == "1O.00 to {to}: {expected} 3"

  erased = invoice.lines[2].words[1].change_to("twelve")
  expect described(Repair(invoice, [erased])) == "12.00 to twelve: lost 3"
}

type Cents = Int where 1 <= it <= 200_000

// This knows nothing of the page's tables or its arithmetic, beyond which digits are alike.
const alike_pairs = ["06", "08", "09", "17", "27", "38", "49", "56", "58", "68", "89"]

fn slips_of(cents: Int) -> List<Int> {
  digits = cents.zero_pad(3)
  var slips = List<Int>()
  for at in 0..digits.size {
    for pair in alike_pairs {
      side = pair.bytes.find(digits[at]) else continue
      slip = "{digits[..at]}{pair[1 - side..2 - side]}{digits[at + 1..]}"
      if slip.size == 3 or not slip.starts_with("0") {
        slips.push(slip.to_int() else panic("digits"))
      }
    }
  }

  slips
}

// The last amount is the total of the rest.
fn invoice_text(amounts: [Int]) -> Text {
  items = amounts[..amounts.size - 1].map(cents => "Item {money(cents)}\n").join("")
  "{items}Total {money(amounts[amounts.size - 1])}"
}

test "the repairs are just those that a plain search finds" (items: [Cents; 4], a: u8, b: u8) {
  var amounts = items.map(cents => Int(cents)) + [items.sum(cents => Int(cents))]
  slips = slips_of(amounts[a % 5])
  amounts[a % 5] = slips[b % slips.size]

  var expected = List<(Int, Text)>()
  for at, cents in amounts {
    for slip in slips_of(cents) {
      var tried = copy amounts
      tried[at] = slip
      if tried[..4].sum() == tried[4] { expected.push((at + 1, money(slip))) }
    }
  }

  repairs = repairs_of_last_sum(invoice_text(amounts))
  expect repairs.map(it => (it.changes[0].line, it.changes[0].to)).sorted() == expected.sorted()
  expect repairs.all(repair => repair.effects.map(effect => effect.impact) == [:fixed])
}
