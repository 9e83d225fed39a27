import test_tabs
import ./doubts { find_doubts }
import ./fixtures { Cents, Wording, named_outcomes, outcomes_of, vocabulary }
import ./helpers { heard, news, open_invoice, title }
import ./invoice { Invoice }
import ./numbers { money }

type Pages = List<[Cents; 2]> where 1 <= it.size <= 4

test "pages make no difference to what an invoice comes to" (pages: Pages, opening: Cents?) {
  (carried, brought) = each(
    ("Carried forward =", "Brought forward ="),
    ("Balance carried forward =", "Balance brought forward ="),
    ("Total carried forward =", "TOTAL BROUGHT FORWARD ="),
    ("Carried forward\n=", "Brought forward\n="),
    ("Carried forward", "Brought forward ="),
    ("Carried forward =", "Description Amount\nBrought forward ="),
    ("Carried over =", "Brought forward ="),
    ("Balance carried over\n=", "Brought fwd\n="),
    ("Carried over", "Brought forward ="),
    ("Carried over =", "Description Amount\nBrought forward ="),
    ("Carried over =", "Brought forward =\nDescription Amount"),
  )

  var total: Int = opening else 0
  var lines: List<Text> = if opening is none { [] } else { ["Brought forward {money(total)}"] }
  for at, page in pages {
    if at > 0 {
      lines.push("{carried}\nPage {at + 1}\n{brought}".replace("=", money(total)))
    }

    for cents in page {
      lines.push("Chair {money(cents)}")
      total += cents
    }
  }

  invoice = Invoice("{lines.join("\n")}\nTotal {money(total)}")
  expect invoice.sums.map(sum => sum.outcome()) == [:matches]
  expect find_doubts(invoice) == []
}

test "a line is only left out for what's carried on" (picks: Wording, place: u8, cents: Cents) {
  carried = each("carried", "CARRIED", "carr1ed")
  ending = each(" {money(cents)}", "\n{money(cents)}", " {cents}", "")
  words = picks.map(pick => vocabulary[pick])
  at = place % (words.size + 1)
  label = (words[..at] + [carried] + words[at..]).join(" ")
  lines = "Parts 30.00\n#{ending}\nBrought forward 5.00\nTotal 80.00"

  if words.get(at) is not some("forward" | "fwd" | "over") {
    expect named_outcomes(lines.replace("#", label))
      == named_outcomes(lines.replace("#", words.join(" ")))
  } else if not label.starts_with("Less") and not label.starts_with("Amount paid") {
    expect outcomes_of("Parts 30.00\n{label}{ending}\nTotal 30.00") == [:matches]
  }
}

test "a sum that's brought forward is counted once" with test_tabs {
  (first_page, warning) = each(
    (
      "Chair 320.00\nDesk 420.00\nCarried forward 740.00\nPage 2\n",
      " Left out of the sums: lines 3 and 5.",
    ),
    ("", ""),
  )
  tab = open_invoice("{first_page}Brought forward 740.00\nLamp 75.00\nTotal 815.00")
  expect news(tab).ends_with("and found no doubts.")
  expect heard(tab) == "The one sum matches to the cent.{warning}"
}

test "what's carried over and then brought forward is counted once" with test_tabs {
  tab = open_invoice(
    "Chair 320.00\nDesk 420.00\nCarried over 740.00\nBrought forward 740.00\nLamp 75.00\n"
      + "Total 815.00"
  )
  expect news(tab) == "Read 6 lines, and found no doubts."
  expect heard(tab) == "The one sum matches to the cent. Left out of the sums: lines 3 and 4."
}

test "work that was carried out is in the total, and what's carried over is counted once"
    with test_tabs {
  (text, warning) = each(
    ("Parts 30.00\nWork carried out 50.00\nTotal 80.00", ""),
    (
      "Chair 320.00\nDesk 420.00\nCarried over 740.00\nLamp 75.00\nTotal 815.00",
      " Left out of the sums: line 3.",
    ),
  )
  tab = open_invoice(text)
  expect news(tab).ends_with("and found no doubts.")
  expect heard(tab) == "The one sum matches to the cent.{warning}"
}

test "a total that leaves out the work carried out is doubted" with test_tabs {
  tab = open_invoice("Parts 30.00\nWork carried out 50.00\nTotal 30.00")
  expect news(tab) == "Read 3 lines, and found 1 doubt."
  expect title(tab) == "The total on line 3 doesn't add up"
  expect heard(tab).contains("its 2 amounts come to 80.00")
}
