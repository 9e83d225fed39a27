import ./rows { read_rows }
import ./words { read_lines }

fn written(figure: Figure) -> Text {
  "{if figure.is_negative { "-" } else { "" }}{figure.word.text}"
}

fn sums_in(lines: [Text]) -> List<Text> {
  read_sums(read_rows(read_lines(lines.join("\n")))).map(sum => {
    operator = if sum.formula is :addition(_) { " + " } else { " × " }
    "{sum.name}: {sum.parts().map(written).join(operator)} = {written(sum.total)}"
  })
}

test "each total builds on the one before it" {
  expect sums_in([
    "Toner 2 4.00 8.00", "Paper 2.00", "Subtotal 10.00", "VAT 20% 2.00", "Delivery 3.00",
    "Discount 1.00", "Total 14.00", "Paid 5.00", "Balance due 9.00",
  ])
    == [
      "the amount on line 1: 2 × 4.00 = 8.00",
      "the subtotal on line 3: 8.00 + 2.00 = 10.00",
      "the tax on line 4: 20% × 10.00 = 2.00",
      "the total on line 7: 10.00 + 2.00 + 3.00 + -1.00 = 14.00",
      "the amount due on line 9: 14.00 + -5.00 = 9.00",
    ]
}

test "sections have their own subtotals" {
  expect sums_in(["Parts 1.00", "Subtotal 1.00", "Labour 2.00", "Subtotal 2.00", "Total 3.00"]) == [
    "the subtotal on line 2: 1.00 = 1.00",
    "the subtotal on line 4: 2.00 = 2.00",
    "the total on line 5: 1.00 + 2.00 = 3.00",
  ]
}

test "an amount due at the top has to agree with the one at the bottom" {
  expect sums_in(["Amount due 8.00", "Toner 2.00", "Deposit 1.00", "Total 3.00"])
    == ["the amount due on line 1: 3.00 = 8.00", "the total on line 4: 2.00 + 1.00 = 3.00"]
}

test "a rate isn't checked when it's unclear what's taxed" {
  expect sums_in(["Subtotal 10.00", "Delivery 5.00", "VAT 20% 3.00"]) == []
  expect sums_in(["Subtotal 10.00", "VAT 20% 1.00", "VAT 5% 0.25"]) == []
}

expect sums_in(each([], ["Total 5.00"], ["Toner 5.00"])) == []

expect sums_in(["Subtotal 10.00", "Less tax 20% 2.00", "Total 8.00"])
  == ["the tax on line 2: 20% × 10.00 = 2.00", "the total on line 3: 10.00 + -2.00 = 8.00"]

expect sums_in(["Lessons 9.00", "Less deposit -3.00", "Total 6.00"])
  == ["the total on line 3: 9.00 + -3.00 = 6.00"]
