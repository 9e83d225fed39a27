import ./listing { count_sentences }

fn wishing(first: Int, last: Int, kind: Kind?, place: Place? = none) -> Request {
  Request { first, last, wish: :set(kind, place) }
}

fn granted(text: Str, requests: [Request]) -> Invoice {
  var invoice = Invoice(text)
  for request in requests {
    invoice = invoice.after([], settings: settings_for(request, invoice))
  }

  invoice
}

const columns = "Paper 42.50 8.50\nPage 2\nIncludes VAT 8.50\nToner 105.00 21.00"

test "a run covers only the lines in the list, and one that stays left out needs no figure" {
  invoice = granted(columns, [wishing(1, 4, none, 2)])
  expect count_sentences(invoice)
    == ["Line 1, added: 42.50.", "Line 3, left out.", "Line 4, added: 105.00."]
  expect invoice.choices.keys() == [1, 4]
}

test "what she can't have is refused whole, and she's told why" {
  (request, expected) = each(
    (
      wishing(1, 4, :added, 2),
      "Line 3 has no second figure from the end, so nothing can be changed.",
    ),
    (wishing(3, 3, none, 4), "Line 3 has no 4th figure from the end, so nothing can be changed."),
    (wishing(5, 5, :total), "Line 5 has no figure, so nothing can be changed."),
    (wishing(1, 4, none), "Pick a kind, a figure or both."),
    (
      wishing(5, 6, :added),
      "None of those lines counts or has money on it. Set them one at a time.",
    ),
    (Request { first: 1, last: 4, wish: :page_reading }, "That's the page's reading already."),
  )
  _ = granted("{columns}\nThank you\nRent 1500", [request]) catch obstacle {
    expect obstacle.explained() == expected
    return
  }

  panic("it wasn't refused")
}

test "a kind and a figure can be set one after the other, even by way of leaving the line out" {
  (kind, figure) = (wishing(1, 1, :tax), wishing(1, 1, none, 2))
  requests: List<Request> =
    each([kind, figure], [figure, kind], [figure, wishing(1, 1, :left_out), kind])
  expect count_sentences(granted(columns, requests))[0] == "Line 1, tax: 42.50."
}

test "any one line can be set, and is then in the list until it's returned" {
  text = "Rent 1500\nThank you"
  requests = [wishing(1, 1, :added), wishing(2, 2, :left_out)]
  expect count_sentences(granted(text, requests))
    == ["Line 1, added: 1,500.00.", "Line 2, left out."]
  expect granted(text, requests + [Request { first: 1, last: 2, wish: :page_reading }])
    == Invoice(text)
}

test "a choice is judged against the sums as a repair is" {
  invoice = Invoice("Ink 2 1.00 2.00\nVoucher 3.00\nTotal 5.00")
  (request, expected) = each(
    (wishing(2, 2, :added), "Makes the total on line 3 match to the cent."),
    (wishing(1, 1, :taken_off), "Leaves the total on line 3 out by 10.00."),
    (wishing(3, 3, :left_out), "Stops the total on line 3 from being checked."),
    (wishing(1, 1, :added), ""),
  )
  effects = Repair.counting(invoice, settings_for(request, invoice)).effects
  expect effects.map(effect_sentence).join(" ") == expected
}

test "she hears how the first few lines of a long run would count, and then of the sums" {
  invoice = Invoice("Ink 1.00 0.20\n".repeat(6) + "Total 6.00")
  expect outcome_sentences(settings_for(wishing(1, 6, none, 2), invoice), invoice)[4..] == [
    "Line 5, added: 1.00.",
    "And so on, for 6 lines.",
    "Makes the total on line 7 match to the cent.",
  ]
}

expect [11, 21, 22, 23, 24]
    .map(place => place_name(place).trim_suffix(" figure from the end") + ".")
    .join("")
  == "11th.21st.22nd.23rd.24th."
