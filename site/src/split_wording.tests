import ./choices { Choice, Kind, Place, Setting }
import ./doubts { Doubt, find_doubts }
import ./fixtures { invoice_of, with_choice }
import ./queue { Standing, choice_verdict, split_verdict, standing_of }
import ./review { Review }

fn said(invoice: Invoice, line: Int, word: Int) -> List<Text> {
  split_sentences(break_before(word, line, invoice), invoice)
}

fn of_sums(text: Str, line: Int, word: Int) -> Text {
  said(Invoice(text), line, word)[2..].join(" ")
}

expect said(Invoice("Acme\n  Thé  42.50\tToner 105.00.\r\nTotal 147.50"), 2, 3)
  == ["Line 2: Thé 42.50.", "Line 3: Toner 105.00.", "Makes the total on line 4 match to the cent."]

test "a sum that only moves down a line is neither fixed nor broken" {
  amount = each("2.00", "9.00", "2.O0")
  sums = "Ink 2 1.00 {amount}\nPens 2 1.00 2.00\nTape 2 1.00 5.00\nSubtotal 9.00\nTotal 9.00"
  for above in [0, 6, 7, 97] {
    expect of_sums("{"\n".repeat(above)}Acme Ltd\n{sums}", above + 1, 2)
      == "No sum is fixed or broken."
  }
}

test "a sum that ends on the split line is followed to its half" {
  (line, word, expected) = each(
    ("Thank you Total 4.00", 3, "No sum is fixed or broken."),
    ("Thank you Total 7.00", 3, "No sum is fixed or broken."),
    ("Total 4.00", 2, "No sum is fixed or broken."),
    ("Total due 4.00 GBP", 4, "No sum is fixed or broken."),
    ("Total 4.00 Thank you", 3, "Makes the total on line 2 match to the cent."),
    ("Total 4.00 Page 1.00", 3, "Makes the total on line 2 match to the cent."),
    ("Total 5.00 Page 4.00", 3, "Breaks the total on line 2, by 1.00."),
    ("Pens 1.00 Total 4.00", 3, "Breaks the total on line 3, by 1.00."),
  )
  expect of_sums("Ink 4.00\n{line}", 2, word) == expected
}

test "a sum that's lost is named for the line that its figure would be on" {
  expect of_sums("Paper 2 21.25 42.50\nTotal 42.50", 1, 4)
    == "Breaks the total on line 3, by 21.25. Stops the amount on line 2 from being checked."
}

test "the sums are judged with her choices where the split leaves them" {
  text = "Ink 1.00 Pens 2.00\nVoucher 4.00\nTotal "
  expect said(with_choice("{text}7.00", 2, :added), 1, 3)[2..]
    == ["Makes the total on line 4 match to the cent."]
  expect said(with_choice("{text}-1.00", 2, :added), 1, 3)[2..]
    == ["Leaves the total on line 4 out by 8.00."]
}

test "she hears what becomes of her choice for the line" {
  (line, word, expected) = each(
    ("Ink 1.00 Duty 2.00", 3, "Your choice goes with the second half. Line 2, tax: 2.00."),
    ("Duty 2.00 Thank you", 3, "Your choice goes with the first half. Line 1, tax: 2.00."),
    ("Total 55.5", 2, "Your choice for line 1 lapses, since the figure is gone."),
  )
  expect said(with_choice(line, 1, :tax), 1, word)[2] == expected
}

table Piece | text: Str {
  item      | "Ink"
  total     | "Total"
  one       | "1.00"
  two       | "2.00"
  misread   | "1O.00"
}

// The rules with none of the page's code. What she has done to a word is kept on the word itself,
// so nothing here has a line number that could go stale.
data Plain { piece: Piece, kind: Kind? = none, standing: Standing = :open }
data PlainLine { words: List<Plain>, is_changed: Bool = false }

fn Plain.is_figure(self) -> Bool { @piece is not :item | :total }

fn plain_text(lines: [PlainLine]) -> Text {
  lines.map(line => line.words.map(word => "{word.piece.text}").join(" ") + "\r\n").join("")
}

// The line, kind and place of each choice.
fn plain_choices(lines: [PlainLine]) -> List<(Int, Kind?, Place?)> {
  var choices = List<(Int, Kind?, Place?)>()
  for at, line in lines {
    word = line.words.find_where(it => it.kind is not none) else continue
    choices.push((at + 1, line.words[word].kind, line.words[word..].count(it => it.is_figure())))
  }

  choices
}

type Action = split | count(Kind) | keep | ask | undo

fn mixed_doubts(invoice: Invoice) -> List<Doubt> {
  find_doubts(invoice).filter(doubt => doubt is :mixed(_))
}

// Acts on one word, in both the review and the model, or in neither if it's no word to do that to.
fn act(action: Action, at: Int, word: Int, edit review: Review, edit lines: List<PlainLine>) {
  (invoice, words) = (invoice_of(review), copy lines[at].words)
  match action {
    :split if word > 0 => {
      gap = break_before(word + 1, at + 1, invoice)
      review.decide(split_verdict(gap, invoice, review.verdicts))
      lines[at] = PlainLine { words: words[..word], is_changed: true }
      lines.insert(at + 1, PlainLine { words: words[word..], is_changed: true })

      // What she heard is about the invoice that she then has.
      expect invoice.after_split(gap) == invoice_of(review)
    }
    :count(kind) if words[word].is_figure() => {
      choice = Choice { kind, place: words[word..].count(it => it.is_figure()) }
      review.decide(choice_verdict([Setting { line: at + 1, choice }], invoice, review.verdicts))
      for edit it in lines[at].words { it.kind = none }
      lines[at].words[word].kind = kind
    }
    :keep | :ask => {
      doubt = mixed_doubts(invoice).first_where(it => it.word().line == at + 1) else return
      review.decide(if action is :keep { :keep(doubt.id()) } else { :ask(doubt.id()) })
      for edit it in lines[at].words {
        it.standing = if action is :keep { :kept } else { :asked }
      }
    }
    else => {}
  }
}

test "in any order of splits, choices, verdicts and undoing, all stays with its words" (
  pieces: [[Piece; 5]; 3],
  steps: [(Action, u8, u8); 30],
) {
  var lines = pieces.map(row => PlainLine { words: row.map(piece => Plain { piece }) }).list()
  var review = Review(plain_text(lines)), history = List<List<PlainLine>>()
  for (action, line_pick, word_pick) in steps {
    (before, at) = (copy lines, Int(line_pick) % lines.size)
    act(action, at, Int(word_pick) % before[at].words.size, edit review, edit lines)
    if review.verdicts.size > history.size { history.push(before) }
    if action is :undo and review.undo() is not none {
      lines = history.pop() else panic("one each")
    }

    invoice = invoice_of(review)
    numbers = List.filled_by(lines.size, it => it + 1)
    expect invoice.text == plain_text(lines)
    expect review.changed_lines() == Set.of(numbers.filter(it => lines[it - 1].is_changed))
    expect invoice.choices.map((line, it) => (line, it.kind, it.place)).sorted_by(it => it.0)
      == plain_choices(lines)
    expect mixed_doubts(invoice).map(doubt => standing_of(doubt.id(), review.verdicts))
      == lines.filter_map(line => line.words.first_where(it => it.piece is :misread)?.standing)
  }
}
