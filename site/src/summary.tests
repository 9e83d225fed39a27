import test_tabs
import ./briefs { Brief }
import ./choices { Choice }
import ./doubts { find_doubts }
import ./fixtures { Cents }
import ./helpers { about_sums, count_line, heard, open_invoice, shown_closing }
import ./invoice { Invoice }
import ./left_out { left_out_lines }
import ./numbers { money }
import ./spaced_totals { spaced_totals }

fn closing_of(invoice: Invoice) -> List<Text> {
  sums = invoice.reported_sums()
  warnings =
    warning_sentences(sums, invoice.choices.keys(), left_out_lines(invoice), spaced_totals(invoice))
  closing_sentences(0, 0, 0, sums, invoice.rows) + warnings
}

table Label | text: Str {
  item      | "Ink"
  priced    | "Ink 1 1.00"
  subtotal  | "Subtotal"
  tax       | "VAT"
  total     | "Total"
  due       | "Amount due"
}

type Lines = List<(Label, Bool)> where it.size <= 6

test "in any order of lines, what's unchecked is called neither right nor wrong" (lines: Lines) {
  text =
    lines.map(((label, is_damaged)) => "{label.text} {if is_damaged { "A" } else { "1" }}.00\n")
  invoice = Invoice(text.join(""))
  sentences = closing_of(invoice)
  closing = sentences.join(" ")

  for at, (label, is_damaged) in lines {
    if not is_damaged or label is :item | :priced { continue }
    expect not closing.contains("All ") and not closing.contains("The one sum matches")
    expect sentences.any(it => it.contains("can't be checked") and it.contains("{at + 1}"))
  }

  if not invoice.sums.any(sum => sum.outcome() is :off(_, _)) {
    expect not closing.contains("doesn't") and not closing.starts_with("0 of")
  }
}

expect sums_sentence(Invoice("Ink 1.00\nTotal A.00\nAmount due 1.00").reported_sums())
  == "None of the 2 sums can be checked."

expect unchecked_sentence(Invoice("Ink 1 1.00 1.00\nTotal A.00\nBalance 1.00").reported_sums())
  == "2 are unchecked."

table Entry | text: Str           | is_amount: Bool | is_a_total: Bool {
  item      | "Ink 1.00"          | true            | false
  priced    | "Ink 1 1.00 1.00"   | true            | false
  tax       | "VAT 100% 1.00"     | true            | false
  spoiled   | "VAT A.00"          | true            | false
  payment   | "Deposit paid 1.00" | true            | false
  subtotal  | "Subtotal 1.00"     | false           | true
  total     | "Total 1.00"        | false           | true
  damaged   | "Total A.00"        | false           | true
  due       | "Amount due 1.00"   | false           | true
  unread    | "Total 1 00"        | false           | false
  note      | "Includes VAT 1.00" | false           | false
  carried   | "Carried over 1.00" | false           | false
  blank     | ""                  | false           | false
}

type Entries = List<Entry> where it.size <= 8

test "in any order of lines, she's told of what no total covers" (entries: Entries) {
  invoice = Invoice(entries.map(entry => "{entry.text}\n").join(""))
  sums = invoice.reported_sums()
  told = closing_of(invoice).filter(it => it.starts_with("No total"))

  var first_uncovered: Int? = none
  for at, entry in entries {
    if entry.is_a_total { first_uncovered = none }
    if entry.is_amount and first_uncovered is none { first_uncovered = at + 1 }
  }

  if sums.is_empty() {
    expect told == []
  } else if not sums.any(sum => entries[sum.total.word.line - 1] is :total | :damaged | :due) {
    expect told == ["No total was found to check."]
  } else if first_uncovered is some(line) {
    expect told == ["No total was found for the amounts from line {line} on."]
  } else {
    expect told == []
  }
}

test "in any order of lines, each total is checked, or she hears that it wasn't" (
  entries: Entries,
) {
  invoice = Invoice(entries.map(entry => "{entry.text}\n").join(""))
  sums = invoice.reported_sums()
  closing = closing_of(invoice).join(" ")
  for at, entry in entries {
    is_passed_over = entry.is_a_total and not sums.any(sum => sum.total.word.line == at + 1)
    expect closing.contains("on line {at + 1}, so it wasn't checked.")
      == (is_passed_over and not sums.is_empty())
  }
}

test "the closing words name each sum that's out or unchecked, and count the rest" {
  // Each line is a sum that matches, is out, or can't be checked.
  amounts = [
    each("2.00", "4.00", "Z.00"), each("2.00", "4.00", "Z.00"), each("2.00", "4.00", "Z.00"),
  ]
  invoice = Invoice(amounts.map(amount => "Ink 2 1.00 {amount}\n").join(""))
  closing = closing_of(invoice).join(" ")

  for at, amount in amounts {
    expect closing.contains("on line {at + 1} doesn't add up. It says 4.00") == (amount == "4.00")
    expect closing.contains("on line {at + 1} can't be checked") == (amount == "Z.00")
  }

  expect closing.starts_with(match amounts.count(amount => amount == "2.00") {
    3 => "All 3 sums match to the cent."
    2 => "2 of 3 sums match to the cent."
    1 => "1 of 3 sums matches to the cent."
    _ if amounts.has("4.00") => "0 of 3 sums match to the cent."
    else => "None of the 3 sums can be checked."
  })
}

fn left_out_in(sentences: [Text]) -> List<Text> {
  sentences.filter(it => it.starts_with("Left out"))
}

// The sentence that names these lines, which are in order. It uses none of the page's code.
fn naming(lines: [Int]) -> List<Text> {
  [.., last] = lines else return []
  earlier = lines[..lines.size - 1].map(line => "{line}").join(", ")
  place = match lines.size {
    1 => "line {last}"
    2..=5 => "lines {earlier} and {last}"
    else => "{lines.size} lines, from line {lines[0]} on"
  }

  ["Left out of the sums: {place}."]
}

// "=" stands for an amount's whole part, and "&" for its cents.
const shapes: List<Text> = [
  "=.&", "£=.&", "£=", "USD =", "= €", "(=.&)", "-=.&", "=:&", "£=:&", "=. &", "= .&", ".&",
  "=.&CR", "=.&T", "E=.&", "=.&/kg", "£=/hr", "2x=.&", "=.&-=.&", "1O=.&", "1O=:&", "1O=.&T",
]

test "money of any shape, anywhere on a line, either counts or is named" (cents: Cents) {
  (whole, some(fraction)) = money(cents).cut('.') else panic("an amount has a point")
  figure = shapes[each(0..shapes.size)].replace("=", whole).replace("&", fraction)
  line = each(
    "Toner #",
    "Toner 2 #",
    "# for toner",
    "Balance due # by Friday",
    "Includes VAT #",
    "Carried forward #",
    "| Toner | # | A |",
  )
  invoice = Invoice("Paper 1.00\nTotal 1.00\n{line.replace("#", figure)}")
  counts = invoice.rows.any(row => row.amount.line == 3)
  expect left_out_in(closing_of(invoice)) == naming(if counts { [] } else { [3] })
}

test "a space for a point is money after the label of a total, and nowhere else" (cents: Cents) {
  (label, is_a_total) = each(
    ("Subtotal ", true),
    ("T0TAL: ", true),
    ("Total 3 ", true),
    ("Balance ", true),
    ("Amount due by 31 January ", true),
    ("Amount due\n", true),
    ("Toner ", false),
    ("VAT ", false),
    ("Amount due 1.00\n", false),
    ("Please pay to IBAN GB29 ", false),
  )
  figure = money(cents).replace(".", " ")
  if figure.size < 6 and label == "Total 3 " { return }  // "3 12 27" may be a date.
  invoice = Invoice("Paper 1.00\nTotal 1.00\n{label}{figure}{each("", " by Friday")}")
  expect left_out_in(closing_of(invoice))
    == naming(if is_a_total { [invoice.lines.size] } else { [] })
}

type Day = Int where 1 <= it <= 28
type Month = Int where 1 <= it <= 12

test "no date or rate is named" (day: Day, month: Month, gap: u8) {
  mark = [".", "/", "-", ". ", " ", ":"][gap % 6]
  figure = each("#_&_2027", "#_&_27", "&_#_27", "2027_&_#", "#.&%", "#.& %", "#.& per cent", ".&%")
    .replace("#", day.zero_pad(2))
    .replace("&", month.zero_pad(2))
    .replace("_", mark)
  line = each("Issued #", "Payment due # at the latest", "# applies").replace("#", figure)
  expect left_out_in(closing_of(Invoice("Paper 1.00\nTotal 1.00\n{line}"))) == []
}

test "in any order of lines, the closing words and each failed addition name what's left out" (
  entries: Entries,
) {
  invoice = Invoice(entries.map(entry => "{entry.text}\n").join(""))
  var all = List<Int>(), since_total = List<Int>(), above = Map<Int, List<Int>>()
  for at, entry in entries {
    if entry.is_a_total { above[at + 1] = since_total.take() }
    if entry is :unread | :note | :carried {
      all.push(at + 1)
      since_total.push(at + 1)
    }
  }

  has_sums = not invoice.reported_sums().is_empty()
  expect left_out_in(closing_of(invoice)) == naming(if has_sums { all } else { [] })
  for doubt in find_doubts(invoice) {
    lines = if doubt is :sum(_) { above.get(doubt.word().line) else [] } else { [] }
    expect left_out_in(Brief(doubt, invoice).findings) == naming(lines)
  }
}

type Width = Int where 1 <= it <= 4

test "a total is warned of just when its thousands may be a space away" (
  first_width: Width,
  second_width: Width,
  pick: u8,
) {
  (label, name) = each(
    ("Subtotal ", "subtotal"),
    ("Net ", "subtotal"),
    ("Total ", "total"),
    ("TOTAL inc VAT: ", "total"),
    ("Total\n", "total"),
    ("Amount due ", "amount due"),
    ("Balance ", "amount due"),
    ("Lamp ", ""),
    ("VAT ", ""),
  )
  (gap, is_one_space) =
    each((" ", true), ("\u{a0}", true), ("\u{202f}", true), ("  ", false), ("\t", false))
  first = each("#", "#,", "£#", "£#,", "USD #", "-#").replace("#", "7654"[..first_width])
  second = "1234"[..second_width] + [".50", ",50", ".50€"][pick % 3]

  invoice = Invoice("Desk 1 2.00 2.00\n{label}{first}{gap}{second}")
  is_split = name != "" and is_one_space and first_width <= 3 and second_width == 3
  warning =
    "The {name} on line {invoice.lines.size} may be split by a space. Only {second} was read."
  expect closing_of(invoice).filter(it => it.contains("split"))
    == if is_split { [warning] } else { [] }
}

test "each split total has its own warning, and there's none without sums" {
  expect closing_of(Invoice("Desk 1 200.00\nSubtotal 1 200.00\nTotal £1 200")) == [
    "All 2 sums match to the cent.",
    "The subtotal on line 2 may be split by a space. Only 200.00 was read.",
    "The total on line 3 may be split by a space. Only 200 was read.",
  ]
  expect closing_of(Invoice("Total 1 200.00"))
    == ["No sums were found, so no arithmetic was checked."]
}

test "her choices are named in the closing words, with sums or without" {
  (count, named) = each((1, "line 2"), (2, "lines 2 and 3"), (6, "6 lines, from line 2 on"))
  choices = Map.of(
    List.filled_by(count, at => count + 1 - at),
    line => (line, Choice { kind: :left_out, place: 1 }),
  )
  text = "Ink 1.00\n" + "Total 9S0\n".repeat(count)
  expect closing_of(Invoice(text, choices))
    == ["No sums were found, so no arithmetic was checked.", "Counted as you chose: {named}."]
  expect closing_of(Invoice("{text}Total 1.00", choices)) == [
    "The one sum matches to the cent.",
    "Counted as you chose: {named}.",
    "Left out of the sums: {named}.",
  ]
}

test "the closing words and the “Sums” list give the warnings in the same order" with test_tabs {
  tab = open_invoice(
    "Desk 100.00\nTape 1.00 each\nVoucher 5.00\nTotal 7 105.00\nDeposit paid 20.00"
  )
  count_line(tab, 3, "Added")
  expect heard(tab)
    == "The one sum matches to the cent. No total was found for the amounts from line 5 on. "
      + "Counted as you chose: line 3. "
      + "The total on line 4 may be split by a space. Only 105.00 was read. "
      + "Left out of the sums: line 2."
  expect about_sums(tab) == heard(tab) and shown_closing(tab) == heard(tab)
}
