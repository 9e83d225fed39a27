import ./fixtures { Cents, sums_in }
import ./invoice { Invoice }
import ./numbers { money }

test "each total builds on the one before it" {
  expect sums_in([
    "Toner 2 4.00 8.00", "Paper 2.00", "Subtotal 10.00", "VAT 20% 2.00", "Delivery 3.00",
    "Discount 1.00", "Total 14.00", "Paid 5.00", "Balance due 9.00",
  ])
    == [
      "the amount on line 1: 2 × 4.00 = 8.00",
      "the subtotal on line 3: 8.00 + 2.00 = 10.00",
      "the tax on line 4: 20% × 10.00 = 2.00",
      "the total on line 7: 10.00 + 2.00 + 3.00 + -1.00 = 14.00",
      "the amount due on line 9: 14.00 + -5.00 = 9.00",
    ]
}

test "sections have their own subtotals" {
  expect sums_in(["Parts 1.00", "Subtotal 1.00", "Labour 2.00", "Subtotal 2.00", "Total 3.00"]) == [
    "the subtotal on line 2: 1.00 = 1.00",
    "the subtotal on line 4: 2.00 = 2.00",
    "the total on line 5: 1.00 + 2.00 = 3.00",
  ]
}

test "an amount due at the top has to agree with the one at the bottom" {
  expect sums_in(["Amount due 8.00", "Toner 2.00", "Deposit 1.00", "Total 3.00"])
    == ["the amount due on line 1: 3.00 = 8.00", "the total on line 4: 2.00 + 1.00 = 3.00"]
}

test "a rate isn't checked when it's unclear what's taxed" {
  expect sums_in(["Subtotal 10.00", "Delivery 5.00", "VAT 20% 3.00"]) == []
  expect sums_in(["Subtotal 10.00", "VAT 20% 1.00", "VAT 5% 0.25"]) == []
}

expect sums_in(each([], ["Total 5.00"], ["Toner 5.00"])) == []

expect sums_in(["Subtotal 10.00", "Less tax 20% 2.00", "Total 8.00"])
  == ["the tax on line 2: 20% × 10.00 = 2.00", "the total on line 3: 10.00 + -2.00 = 8.00"]

expect sums_in(["Lessons 9.00", "Less deposit -3.00", "Total 6.00"])
  == ["the total on line 3: 9.00 + -3.00 = 6.00"]

test "a deposit is taken off below a total, but not below one that's announced at the top" {
  expect sums_in([
    "Total 3.00", "Ink 2.00", "Deposit 1.00", "Total 3.00", "Deposit 1.00", "Due 2.00",
  ])
    == [
      "the total on line 1: 3.00 = 3.00",
      "the total on line 4: 2.00 + 1.00 = 3.00",
      "the amount due on line 6: 3.00 + -1.00 = 2.00",
    ]
}

// "=" stands for the line's amount. A total's sign is 0, and so is that of a line that's left out.
table Entry       | text: Str                | sign: Int | is_a_total: Bool {
  item            | "Ink ="                  | 1         | false
  priced          | "Ink 1 = ="              | 1         | false
  wrapped         | "Ink\n="                 | 1         | false
  work            | "Work carried out ="     | 1         | false
  refund          | "Refund (=)"             | -1        | false
  charge          | "Delivery ="             | 1         | false
  tax             | "VAT ="                  | 1         | false
  discount        | "Discount ="             | -1        | false
  marked_discount | "Discount -="            | -1        | false
  deduction       | "Less deposit inc VAT =" | -1        | false
  subtotal        | "Subtotal ="             | 0         | true
  total           | "Total ="                | 0         | true
  due             | "Amount due ="           | 0         | true
  note            | "Includes VAT ="         | 0         | false
  carried         | "Carried over ="         | 0         | false
  prose           | "Thank you"              | 0         | false
}

type Entries = List<(Entry, Cents)> where it.size <= 8

// The claims start from the rows. This starts from the text, so it sees a line that never gets
// there.
test "in any order of lines, each amount is in the next total's sum alone" (entries: Entries) {
  var text = "Paper 1.00\n", owed = 100, section = 100, has_new_items = true
  var waiting: List<(Int, Bool)> = [(1, false)], expected = List<(Int, Bool, Int)>()
  var total_lines = List<Int>()
  for (entry, cents) in entries + [(Entry.due, 1)] {
    stated = if entry is :subtotal and has_new_items { section } else { owed }
    shown = money(if entry.is_a_total { stated } else { cents }).replace("minus ", "-")
    text += "{entry.text.replace("=", shown)}\n"
    line = text.count("\n")

    owed += entry.sign * cents
    section += entry.sign * cents
    if entry is :item | :priced | :wrapped | :work | :refund { has_new_items = true }
    if entry.sign != 0 { waiting.push((line, entry.sign < 0)) }
    if entry.is_a_total {
      expected += waiting.take().map(((from, is_negative)) => (from, is_negative, line))
      total_lines.push(line)
      section = 0
      has_new_items = false
    }
  }

  sums = Invoice(text + each("", "Ask about our service rate")).sums
  additions = sums.filter(sum => sum.formula is :addition(_))
  found = additions.flat_map(sum => {
    sum.parts().map(term => (term.word.line, term.is_negative, sum.total.word.line))
  })

  expect found.filter(it => not total_lines.has(it.0)) == expected
  expect additions.map(sum => sum.total.word.line) == total_lines
  expect sums.all(sum => sum.outcome() is :matches)
}
