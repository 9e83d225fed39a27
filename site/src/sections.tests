import test_tabs
import ./fixtures { Cents, outcomes_of, sums_in }
import ./helpers { heard, open_invoice }
import ./numbers { money }
import ./sums { Outcome }

test "a total that takes in an earlier section builds on it" {
  second = each("Total parts and labour", "Total for job")
  expect sums_in([
    "Pump 1.00",
    "Total parts 1.00",
    "Fitting 2.00",
    "{second} 3.00",
    "Balance 3.00",
  ])[1] == "the total on line 4: 1.00 + 2.00 = 3.00"
}

test "named totals with no items of their own aren't sections, so the rate is still checked" {
  sums = sums_in([
    "Subtotal 10.00",
    "VAT 20% 2.00",
    "Total charges 12.00",
    "Delivery 1.00",
    "Total bill 13.00",
    "Amount due 13.00",
  ])
  expect sums[0] == "the tax on line 2: 20% × 10.00 = 2.00"
}

type Sections = List<[Cents; 2]> where 2 <= it.size <= 3

test "a total covers its own section if it names one, and all above it if not" (parts: Sections) {
  (wording, is_running) = each(
    ("Total ?", false),
    ("? total", false),
    ("TOTAL FOR ?", false),
    ("Subtotal ?", false),
    ("Total", true),
    ("Total so far", true),
    ("Total to page #", true),
  )
  var text = "", total = 0
  for at, items in parts {
    section = Int(items[0]) + items[1]
    total += section
    label = wording.replace("?", ["labour", "parts", "travel"][at]).replace("#", "{at + 1}")
    text += "Pump {money(items[0])}\nValve {money(items[1])}\n"
    text += "{label} {money(if is_running { total } else { section })}\n"
  }

  last = each("Total", "Grand total", "Amount due", "Total for March")
  expect outcomes_of("{text}VAT 1.00\n{last} {money(total + 100)}")
    == List.filled(parts.size + 1, Outcome.matches)
}

test "a total for labour and one for parts each cover their own items" with test_tabs {
  tab = open_invoice(
    "Fitting 50.00\nTotal labour 50.00\nPump 20.00\nTotal parts 20.00\nGrand total 70.00"
  )
  expect heard(tab) == "All 3 sums match to the cent."
}
