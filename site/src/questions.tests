import ./doubts { find_doubts }

fn first_question(text: Str) -> Text {
  invoice = Invoice(text)
  question_for(find_doubts(invoice)[0], invoice)
}

expect first_question("Ink   1B.00")
  == "In “Ink 1B.00” (line 1), what does the original have for “1B.00”? It may be “18.00” or “13.00”."

expect first_question("Invoice 1238\nRef 1233")
  == "A reference was scanned as “1238” in “Invoice 1238” (line 1) and as “1233” in “Ref 1233” "
    + "(line 2). What does the original have in each place?"

expect first_question("Ink 13.00\nTape 1.00\nPens 23.00\nTotal 42.00")
  == "“Total 42.00” (line 4) doesn't add up. It says 42.00, but its 3 amounts come to 37.00. "
    + "That's 5.00 too much. What does the original have here?\n"
    + "Ink (line 1), scanned as 13.00, may be 18.00.\nPens (line 3), scanned as 23.00, may be 28.00."

expect first_question("Ink 1.00\nTotal 4.44")
  .ends_with("here?\nInk (line 1), scanned as 1.00.\nTotal (line 2), scanned as 4.44.")
