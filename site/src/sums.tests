fn figure(text: Str, unit: Unit = :cents) -> Figure {
  word = Word { line: 1, at: 0, text: text.trim_prefix("-") }
  Figure(word, "", unit, is_negative: text.starts_with("-"))
}

fn outcome_of(formula: Formula, total: Str) -> Outcome {
  Sum { name: "", formula, total: figure(total) }.outcome()
}

fn adding(terms: [Str]) -> Formula { :addition(terms.map(term => figure(term))) }

fn times(quantity: Str, price: Str) -> Formula {
  :product(figure(quantity, unit: :thousandths), figure(price))
}

expect outcome_of(adding(["0.10", "0.20"]), "0.30") == :matches
expect outcome_of(adding(["0.10", "0.20"]), "0.31") == :off(30, 31)
expect outcome_of(adding(["1.00", "-3.00"]), "-2.00") == :matches
expect outcome_of(adding(["1.00", "-3.00"]), "2.00") == :off(-200, 200)
expect outcome_of(adding(["1.00", "O.00"]), "1.00") == :unreadable

expect outcome_of(times("2.5", "0.05"), "0.13") == :matches
expect outcome_of(times("2.5", "0.05"), "0.12") == :off(13, 12)
expect outcome_of(times("l", "0.05"), "0.05") == :unreadable

expect outcome_of(times("999999999", "9999999999.99"), "1.00")
  == :off(999_999_998_999_000_000_001, 100)

expect outcome_of(:percentage(figure("8.875%", unit: :thousandths), figure("200.00")), "17.75")
  == :matches
