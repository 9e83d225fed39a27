import ./briefs { Brief }
import ./choices { Choice }
import ./doubts { find_doubts }

fn labels_for(text: Str) -> List<Text> {
  invoice = Invoice(text)
  Brief(find_doubts(invoice)[0], invoice).offers.map(offer => offer.label)
}

test "each choice that makes an addition match is offered, in the order of the lines" {
  expect labels_for("Ink 11.11\nTape 22.22\nVoucher 4.44\nPens 11.11\nTotal 17.78")
    == ["Count line 1 as taken off: 11.11", "Leave line 2 out", "Count line 4 as taken off: 11.11"]
}

test "a line that's left out is tried with each of its amounts, once, and with no whole number" {
  (total, kind) = each(("3.22", "added"), ("-1.22", "taken off"))
  expect labels_for("Ink 1.00\nToner 4 4.00 2.22T 2.22 each\nTotal {total}")
    == ["Count line 2 as {kind}: 2.22"]
  expect labels_for("Ink 1.11\nToner 4 4.00 2.22 each\nTotal 5.11")
    == ["Count line 2 as added: 4.00"]
  expect labels_for("Ink 1.11\nToner 4 2.22 each\nTotal 5.11") == []
}

test "a choice that stops a line from being multiplied comes after the others" {
  expect labels_for("Ink 1 1.11 1.11\nPens 1.11\nTape 3.33\nTotal 4.44")
    == ["Leave line 2 out", "Leave line 1 out"]
}

test "leaving out what's above a total can show that it's announced at the top" {
  expect labels_for("Credit limit 500.00\nAmount due 3.33\nInk 1.11\nPens 2.22\nTotal 3.33")
    == ["Leave line 1 out"]
}

expect labels_for("Ink 2 1.11 1.11\nTotal 1.11").all(label => label.starts_with("Change"))

const labels = [
  "Ink #", "Ink 1 # #", "Delivery #", "Voucher #", "Refund -#", "Deposit #", "VAT #", "Subtotal #",
  "Total #", "Total -#", "Amount due #", "Toner # 2.00 each",
]

type Label = Int where 0 <= it < labels.size
type Pounds = Int where 0 <= it <= 3
type Lines = List<(Label, Pounds)> where it.size <= 6

// What a setting comes to, since two may have the same amount in different places.
fn outcome_of(setting: Setting, invoice: Invoice) -> (Int, Kind?, Text?) {
  row = row_on(setting.line, invoice.after([], settings: [setting]).rows)
  (setting.line, setting.choice?.kind, row?.amount.text)
}

// This tries every choice on a text that's read afresh, and does no arithmetic of its own.
fn plain_search(sum: Sum, invoice: Invoice) -> List<Setting> {
  var found = List<Setting>()
  for line in reverse 1..sum.total.word.line {
    row = row_on(line, invoice.rows)
    if row?.role is some(:subtotal | :total | :due) { break }

    kept: Place = invoice.choices.get(line)?.place else 1
    places: List<Place> = if row is none and invoice.lines[line - 1].text.ends_with("each") {
      [1, 2]
    } else {
      [kept]
    }

    for place in places {
      for kind in [Kind.added, :taken_off, :left_out] {
        setting = Setting { line, choice: Choice { kind, place } }
        sums = invoice.after([], settings: [setting]).sums
        if sums.any(it => it.name == sum.name and it.outcome() is :matches) { found.push(setting) }
      }
    }
  }

  found
}

test "the suggestions are just those that a plain search finds" (
  lines: Lines,
  pick: u8,
  kind: Kind,
  last: Pounds,
) {
  text = lines.map(((label, pounds)) => labels[label].replace("#", "{pounds}.00") + "\n").join("")
  invoice = Invoice(
    "{text}{each("Subtotal", "Total")} {last}.00",
    Map.of([Int(pick % 12)], line => (line, Choice { kind, place: 1 })),
  )
  for sum in invoice.sums.filter(it => it.formula is :addition(_) and it.outcome() is :off(_, _)) {
    offered = suggestions_for(sum, invoice).map(it => outcome_of(it.settings[0], invoice))
    expect Set.of(offered) == Set.of(plain_search(sum, invoice).map(it => outcome_of(it, invoice)))
    expect Set.of(offered).size == offered.size
  }
}
