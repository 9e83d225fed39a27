import ./briefs { Brief }
import ./doubts { find_doubts }
import ./fixtures { invoice_of }
import ./listing { count_sentences }
import ./offers { effect_sentence }
import ./queue { choice_verdict }
import ./review { Review }

fn wishing(first: Int, last: Int, kind: Kind?, place: Place? = none) -> Request {
  Request { first, last, wish: :set(kind, place) }
}

fn granted(text: Str, requests: [Request]) -> Invoice {
  var invoice = Invoice(text)
  for request in requests {
    invoice = invoice.after([], settings: settings_for(request, invoice))
  }

  invoice
}

const columns = "Paper 42.50 8.50\nPage 2\nIncludes VAT 8.50\nToner 105.00 21.00"

test "a run covers only the lines in the list, and one that stays left out needs no figure" {
  invoice = granted(columns, [wishing(1, 4, none, 2)])
  expect count_sentences(invoice)
    == ["Line 1, added: 42.50.", "Line 3, left out.", "Line 4, added: 105.00."]
  expect invoice.choices.keys() == [1, 4]
}

test "what she can't have is refused whole, and she's told why" {
  (request, expected) = each(
    (
      wishing(1, 4, :added, 2),
      "Line 3 has no second figure from the end, so nothing can be changed.",
    ),
    (wishing(3, 3, none, 4), "Line 3 has no 4th figure from the end, so nothing can be changed."),
    (wishing(5, 5, :total), "Line 5 has no figure, so nothing can be changed."),
    (wishing(1, 4, none), "Pick a kind, a figure or both."),
    (
      wishing(5, 6, :added),
      "None of those lines counts or has money on it. Set them one at a time.",
    ),
    (Request { first: 1, last: 4, wish: :page_reading }, "That's the page's reading already."),
  )
  _ = granted("{columns}\nThank you\nRent 1500", [request]) catch refusal {
    expect refusal.explained() == expected
    return
  }

  panic("it wasn't refused")
}

test "a kind and a figure can be set one after the other, even by way of leaving the line out" {
  (kind, figure) = (wishing(1, 1, :tax), wishing(1, 1, none, 2))
  requests: List<Request> =
    each([kind, figure], [figure, kind], [figure, wishing(1, 1, :left_out), kind])
  expect count_sentences(granted(columns, requests))[0] == "Line 1, tax: 42.50."
}

test "a line whose figure she picked goes on counting when an edit hides it from the page" {
  invoice = granted(columns, [wishing(1, 1, none, 2)])
  (edit_to, expected) = each(("Paper 42.50 0", "added"), ("Total 42.50 8.50", "total"))
  edited = invoice.after([invoice.lines[0].whole().change_to(edit_to)])
  expect count_sentences(edited)[0] == "Line 1, {expected}: 42.50."
}

test "any one line can be set, and is then in the list until it's returned" {
  text = "Rent 1500\nThank you"
  requests = [wishing(1, 1, :added), wishing(2, 2, :left_out)]
  expect count_sentences(granted(text, requests))
    == ["Line 1, added: 1,500.00.", "Line 2, left out."]
  expect granted(text, requests + [Request { first: 1, last: 2, wish: :page_reading }])
    == Invoice(text)
}

test "a choice is judged against the sums as a repair is" {
  invoice = Invoice("Ink 2 1.00 2.00\nVoucher 3.00\nTotal 5.00")
  (request, expected) = each(
    (wishing(2, 2, :added), "Makes the total on line 3 match to the cent."),
    (wishing(1, 1, :taken_off), "Leaves the total on line 3 out by 10.00."),
    (wishing(3, 3, :left_out), "Stops the total on line 3 from being checked."),
    (wishing(1, 1, :added), ""),
  )
  effects = Repair.counting(invoice, settings_for(request, invoice)).effects
  expect effects.map(effect_sentence).join(" ") == expected
}

test "she hears how the first few lines of a long run would count, and then of the sums" {
  invoice = Invoice("Ink 1.00 0.20\n".repeat(6) + "Total 6.00")
  expect outcome_sentences(settings_for(wishing(1, 6, none, 2), invoice), invoice)[4..] == [
    "Line 5, added: 1.00.",
    "And so on, for 6 lines.",
    "Makes the total on line 7 match to the cent.",
  ]
}

// Its figures are from the end, and `kind` is what the page takes it for among the others here.
table Wording | text: Str                   | figures: Str | kind: Kind {
  item        | "Ink 2.00"                  | "2.00"       | :added
  columns     | "Paper 4.00 1.00"           | "1.00 4.00"  | :added
  voucher     | "Voucher 3.00"              | "3.00"       | :taken_off
  refund      | "Refund -1.00"              | "-1.00"      | :taken_off
  tax         | "VAT 1.00"                  | "1.00"       | :tax
  subtotal    | "Subtotal 6.00"             | "6.00"       | :subtotal
  total       | "Total 5.00"                | "5.00"       | :total
  due         | "Amount due 3.00"           | "3.00"       | :due
  coded       | "Toner 2 3.00T at 20% each" | "3.00 2.00"  | :left_out
  whole       | "Rent 4"                    | "4.00"       | :left_out
  prose       | "Thank you"                 | ""           | :left_out
}

type Number = Int where 1 <= it <= 4
type Pick = Int where 1 <= it <= 3

type Step =
  | set(first: Number, last: Number, kind: Kind?, place: Pick?)
  | give_back(first: Number, last: Number)
  | retype(line: Number, Wording)
  | undo

// The rules for how one line counts, with none of the page's code.
data Plain {
  wording: Wording,
  is_set: Bool = false,
  kind: Kind? = none,
  place: Int? = none,
  heard_as: Kind = :left_out,
}

fn Plain.figure(self, place: Int) -> Text? {
  "{try @wording.figures.words().list().get(place - 1)}"
}

fn Plain.counts_as(self) -> Kind {
  @kind else if @wording.kind is :left_out { @heard_as } else { @wording.kind }
}

fn Plain.is_listed(self) -> Bool { @is_set or @wording is not :whole | :prose }

fn Plain.sentence(self, line: Int) -> Text {
  kind = @counts_as()
  if kind is :left_out { return "Line {line}, left out." }
  figure = @figure(@place else 1) else panic("a line that counts has a figure")
  "Line {line}, {kind.label}: {figure.replace("-", if kind is :added | :taken_off { "" } else { "minus " })}."
}

// It's none if the step is refused.
fn after_step(lines: [Plain], step: Step) -> List<Plain>? {
  var now = lines.list(), is_taken = false
  for at, was in lines {
    covers = match step {
      :set(first, last, _, _) | :give_back(first, last) =>
        first <= at + 1 <= last and (first == last or was.is_listed())
      :retype(line, wording) => line == at + 1 and wording != was.wording
      :undo => false
    }

    if not covers { continue }
    match step {
      :set(_, _, none, none) | :undo => return none
      :set(_, _, some(:left_out), _) => {
        place: Int? = if was.wording is :prose { none } else { was.place else 1 }
        now[at] = Plain { ..was, is_set: true, kind: :left_out, place }
      }
      :set(_, _, kind, picked) => {
        place = picked.map(it => Int(it)) else was.place else 1
        set = Plain {
          ..was,
          is_set: true,
          kind: kind else was.kind,
          place,
          heard_as: was.counts_as(),
        }

        if was.figure(place) is none and set.counts_as() is :left_out { continue }
        _ = try was.figure(place)
        now[at] = set
      }
      :give_back(_, _) => if was.is_set {
        now[at] = Plain { wording: was.wording }
      } else {
        continue
      }
      :retype(_, wording) => {
        now[at].wording = wording
        if was.place is some(place) and now[at].figure(place) is none {
          now[at] = Plain { wording }
        }
      }
    }

    is_taken = true
  }

  if is_taken { now } else { none }
}

fn take_step(edit review: Review, step: Step) {
  invoice = invoice_of(review)
  request = match step {
    :set(first, last, kind, place) => wishing(first, last, kind, place.map(it => Place(it)))
    :give_back(first, last) => Request { first, last, wish: :page_reading }
    :undo => {
      _ = review.undo()
      return
    }
    :retype(line, wording) => {
      change = invoice.lines[line - 1].whole().change_to(wording.text)
      if change.from == change.to { return }
      review.decide(:fix([change]))
      expect invoice_of(review).sums == invoice.after([change]).sums
      return
    }
  }

  settings = settings_for(request, invoice) catch _ { return }
  review.decide(choice_verdict(settings, invoice, review.verdicts))
  expect invoice_of(review).sums == invoice.sums_with(settings)
}

test "in any order of choices, edits and undoing, each line counts as a plain model says" (
  wordings: [Wording; 4],
  steps: [Step; 30],
) {
  var lines = wordings.map(wording => Plain { wording }).list(), history = List<List<Plain>>()
  var review = Review(wordings.map(wording => "{wording.text}\n").join(""))
  for step in steps {
    take_step(edit review, step)
    if step is :undo and history.pop() is some(earlier) { lines = earlier }
    if after_step(lines, step) is some(now) { history.push(replace(edit lines, now)) }

    invoice = invoice_of(review)
    numbers = [1, 2, 3, 4]
    expect review.verdicts.size == history.size
    expect invoice.text == lines.map(line => "{line.wording.text}\n").join("")
    expect invoice.choices.keys().sorted() == numbers.filter(it => lines[it - 1].is_set)
    expect count_sentences(invoice)
      == numbers.filter(it => lines[it - 1].is_listed()).map(it => lines[it - 1].sentence(it))
  }
}

type Piece = Int where 0 <= it < pieces.size
type Pieces = List<Piece> where it.size <= 12

const pieces: List<Text> = [
  "Total ", "Ink ", "Paid ", "VAT 2O% ", "\n", "\n", " ", "2 ", "1O", "1.00", "3.00\n", "T", "é",
  "?", ":", "-", "£",
]

test "however a chosen line is damaged, its doubts are sound" (
  picks: Pieces,
  kind: Kind?,
  place: Pick,
) {
  plain = Invoice(picks.map(pick => pieces[pick]).join("") + "\nTotal 4.00")
  choices = Map.of(plain.lines[..plain.lines.size - 1], it => (it.number, Choice { kind, place }))
  invoice = Invoice(plain.text, choices)
  doubts = find_doubts(invoice)
  expect Set.of(doubts.map(doubt => doubt.id())).size == doubts.size

  // A sum that can't be checked always has a doubt that says why.
  for figure in invoice.sums.flat_map(sum => sum.figures()) {
    expect figure.is_readable() or doubts.any(doubt => doubt.words().has(figure.word))
  }

  for doubt in doubts {
    words = doubt.words().sorted_by(word => word.at)
    expect every i in 1..words.size { words[i - 1].end() <= words[i].at }
    expect not Brief(doubt, invoice).spoken().is_empty()
  }
}
