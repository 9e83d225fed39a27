import ./doubts { find_doubts }
import ./fixtures { more_readings }

fn first_brief(text: Str) -> Brief {
  invoice = Invoice(text)
  Brief(find_doubts(invoice)[0], invoice)
}

test "a letter in an amount is spelled, and its repair names the character" {
  expect first_brief("Ink    1O.00\nPens 2.00\nTotal 12.00").spoken()
    == "Mixed characters on line 1. Line 1 reads: Ink 1O.00. "
      + "Spelled: one, capital Oscar, point, zero, zero. There is one repair. Change to 10.00. "
      + "On line 1, character 2, capital letter O as in Oscar, becomes digit zero. "
      + "Makes the total on line 3 match to the cent."
}

test "every competing repair of a sum is announced" {
  expect first_brief("Ink 13.00\nPens 23.00\nTotal 41.00").spoken()
    == "The total on line 3 doesn't add up. Line 3 reads: Total 41.00. "
      + "It says 41.00, but its 2 amounts come to 36.00. That's 5.00 too much. "
      + "Spelled: four, one, point, zero, zero. "
      + "There are 2 competing repairs. The sums can't decide between them. "
      + "Repair 1: Change Ink from 13.00 to 18.00. "
      + "On line 1, character 2, digit three, becomes digit eight. "
      + "Makes the total on line 3 match to the cent. "
      + "Repair 2: Change Pens from 23.00 to 28.00. "
      + "On line 2, character 2, digit three, becomes digit eight. "
      + "Makes the total on line 3 match to the cent."
}

test "each spelling of a reference is spelled, with its lines" {
  brief = first_brief("Invoice 1238\nRef 1233\nInvoice 1238")
  expect brief.context == "Line 2 reads: Ref 1233."
  expect brief.contest == "There are 2 competing repairs. The first has the commonest spelling."
  expect first_brief("Invoice 1238\nRef 1233").contest == "There are 2 competing repairs."
  expect brief.findings
    == ["On lines 1 and 3: one, two, three, eight.", "On line 2: one, two, three, three."]
  expect brief.offers.map(offer => offer.details()) == [
    "On line 2, character 4, digit three, becomes digit eight.",
    "On lines 1 and 3, character 4, digit eight, becomes digit three.",
  ]
}

test "a repair that doesn't make a sum match says what it does instead" {
  (text, expected) = each(
    ("Ink 1O.00\nTotal 10.01", "Leaves the total on line 2 out by 0.01."),
    (
      "Ink 1O.00\nTotal 1O.00",
      "Can't be checked against the total on line 2 until line 2 can be read.",
    ),
  )
  details = first_brief(text).offers[0].details()
  expect details.ends_with(expected) and not details.contains("match")
}

expect first_brief("Ink 1B.00\nTotal 13.00").contest
  == "There are 2 competing repairs. The sums favor the first."

expect first_brief("Ink 2 1.50 2.00").findings[0]
  == "It says 2.00, but 2 times 1.50 is 3.00. That's 1.00 too little."

expect first_brief("Ink 1.00\nTotal 4.44").contest == "No repair to suggest."

expect first_brief("a b c d e f, g 1O h i j k l m").context
  == "Line 1 reads: … c d e f, g 1O h i j k l …"

expect spelled_out(find_doubts(Invoice("Ink $3\nDiscount $1\nTotal $4"))[0])
  == "Ink, line 1: dollar sign, three. Discount, line 2: minus, dollar sign, one. "
    + "Total, line 3: dollar sign, four."

type Count = Int where 10 <= it <= 40

test "what's said of a list of numbers grows no faster than the list" (count: Count, first: u16) {
  (line, step) = (each("Order #", "Serial no. SN#", "Invoice INV-#"), each(1, 5, 10))
  lines = List.filled_by(count, at => line.replace("#", "{10_000 + Int(first) + at * step}"))
  invoice = Invoice(lines.join("\n"))
  for doubt in find_doubts(invoice) {
    expect Brief(doubt, invoice).spoken().size <= 3000 + 150 * doubt.words().size
  }
}

test "five numbers may be one reference, and six are a series" {
  count = each(5, 6)
  text = "Order 10400\n" + List.filled_by(count, at => "Order 1040{at}").join("\n")
  expect first_brief(text).contest
    == if count == 5 {
      "There are 5 competing repairs. The first has the commonest spelling."
    } else {
      "No repair to suggest."
    }
}

expect first_brief("Invoice INV-20418\nInvoice 20413\nInvoice INV-20418").contest
  == "There are 2 competing repairs. The first has the commonest spelling."

// Every way to read its Bs and Ss as digits, with no limit.
fn all_readings(text: Str) -> List<Text> {
  for (letter, digits) in [("B", "83"), ("S", "58")] {
    if not text.contains(letter) { continue }
    return digits.char_list().flat_map(it => all_readings(text.replace_first(letter, "{it}")))
  }

  [text]
}

type Glyph = Int where 0 <= it < glyphs.size

// Each digit as it was printed, and as it was scanned.
const glyphs = ["3B", "8B", "5S", "8S", "3B", "5S", "0O", "44"]

test "every reading that makes a sum match is offered, and she hears if any other isn't" (
  picks: [Glyph; 6],
) {
  // "#" stands for the figure as it was scanned, and "=" for it as it was printed.
  (text, shape) = each(
    ("Desk =\nTotal #", "1?,???.??"),
    ("Desk #\nLamp 0.00\nTotal =", "£1?.???,??"),
    ("Desk 1 # =", "1?,???.??"),
    ("Desk 0.00\nDiscount #\nTotal -=", "USD1????.??"),
    ("Subtotal #\nVAT 100% =", "1?,???.??"),
    ("Subtotal #\nVAT 0% 0.00", "1?,???.??"),
    ("Item Qty Price Amount\nPins # 1.00 =.00", "1??????"),
    ("Desk #", "1?,???.??"),
  )
  var printed: Text = shape, scanned: Text = shape
  for pick in picks {
    printed = printed.replace_first("?", glyphs[pick][..1])
    scanned = scanned.replace_first("?", glyphs[pick][1..])
  }

  if scanned == printed { return }
  brief = first_brief(text.replace("=", printed).replace("#", scanned))
  offered = brief.offers.map(offer => offer.changes[0].to)
  readings = all_readings(scanned.replace("O", "0").trim_prefix("USD"))
    .map(it => if shape.starts_with("USD") { "USD{it}" } else { it })
  for reading in readings {
    sums = Invoice(text.replace("=", printed).replace("#", reading)).sums
    expect offered.has(reading) or not sums.any(sum => sum.outcome() is :matches)
  }

  expect Set.of(offered).size == offered.size
  expect brief.spoken().contains(more_readings) == readings.any(it => not offered.has(it))
}

test "she hears that readings were cut for a word or a reference too" {
  count = each(4, 5)
  text = each("Batch 2O11#", "Invoice 2O11#\nInvoice 2011#", "Desk 2O11#.00")
    .replace("#", "S".repeat(count))
  expect first_brief(text).contest.ends_with(more_readings) == (count == 5)
}

test "a price and an amount that are misread alike get the reading that fits the total" {
  brief = first_brief("Desk 1 1B,BBB.BB 1B,BBB.BB\nTotal 13,333.33")
  expect brief.offers[0].changes.map(change => change.to) == ["13,333.33", "13,333.33"]
  expect brief.contest.ends_with(more_readings)
}
