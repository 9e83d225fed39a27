# Reviews

Bugs 1, 6, 8, 10 and 12 have since been fixed. The owner has settled the other bugs and all fourteen
questions as limits, which README.md gives.

## 9 January 2027, of 0b901e4

**Tried.** About 120 invoices written by hand, and 320,000 drawn ones with scanner's noise, each put
through up to six repairs, choices and splits. The drawn ones gave no panic, and each trial's sums were
those that the review then had. In Chromium: splitting by keyboard, a held key, a double click, two
tabs, a reload, Undo, full storage, files with odd line endings, and texts of 1,000 lines. No bug was
found in "Split a line" itself. No real screen reader or voice was tried.

Each case below was seen on the page, in Chromium. " / " separates lines.

### Bugs, worst first

**1. The price is multiplied by a column that isn't the quantity.**
- Input: "Line Qty Description Price Amount / 1 7 Paper 4.25 4.25 / Total 4.25".
- Right: a doubt on line 2, since 7 times 4.25 isn't 4.25. There's one without the "Line" column, and
  README.md says that the quantity's place comes from the order of the headings.
- It did: no doubts, and "All 2 sums match to the cent."
- With 29.75 for both amounts the invoice is sound, but she hears "1 times 4.25 is 4.25". The one repair,
  "Change Quantity from 1 to 7", overwrites the item's number.
- These sound invoices are doubted too. "Code Qty Description Price Amount / 10234 2 Toner 52.50 105.00 /
  Total 105.00" gets "10234 times 52.50", and "Description Qty Size Price Amount / Boots 2 10 40.00
  80.00 / Total 80.00" gets "10 times 40.00".

**2. Two look-alike letters side by side in a number aren't doubted.**
- Input: "Account no 403BB825 / Paper 42.50 / Total 42.50", or the same with "Invoice no 204SO7".
- Right: a doubt about mixed characters, as "403B8825" gets. It's what SPEC.md asks for first, and a
  scanner that misreads one 8 is likely to misread the next. The second has an O posing as zero.
- It did: "found no doubts", so she's left with a wrong account or invoice number.

**3. An amount with a thousands comma goes unnoticed once it has lost its point.**
- Input: "Desk 1,042.50 / Total 1,042.50 / Amount due 1,84250".
- Right: a doubt, as "184250" gets, or at least "Left out of the sums: line 3." README.md says that she's
  told of each line that has money and doesn't count, and that a number after such a label is money.
- It did: no doubts, and only "The one sum matches to the cent.", though what's due is 800.00 out.
- The repair for a lost point is missed too. "Desk 1,042.50 / Total 1,04250" has no doubt and no sums.
  "Paper £42.50 / Desk £1,10500 / Total £1,147.50" has "No repair to suggest", and line 2 isn't named.
  Without the comma, both get the right repair.

**4. Two copies of an IBAN in groups of four, or of a short invoice number, can disagree unnoticed.**
- Input: "IBAN GB29 NWBK 6016 1331 9268 19 / Paper 42.50 / Total 42.50 / IBAN GB29 NWBK 6016 1331 9263
  19". Or "Invoice no 418 / Paper 42.50 / Total 42.50 / Please quote invoice 413".
- Right: a doubt. README.md says that two references under the same label are doubted if one digit
  differs, and gives no least length. The IBANs are doubted without their spaces, and so are 1418 and 1413.
- It did: "found no doubts", for both.

**5. In a ruled table, "CR" after an amount is ignored.**
- Input: "| Paper | 42.50 | / | Total | 42.50 | / | Paid | 50.00 | / | Balance | 7.50 CR |".
- Right: "All 2 sums match to the cent.", as it is without the bars. The balance is owed to her.
- It did: a doubt that the amount due "says 7.50" and is "15.00 too much", with no repair.
- It hides a mistake too. "| Paper | 42.50 | / | Total | 42.50 CR |" matches, and is doubted without the bars.

**6. "Edit a line" drops carriage returns that she didn't touch.**
- Input: a file of "Paper 42.50", "Toner 105.00" and "Total 147.5O", with just a carriage return between
  them. She presses Alt+L, End, Backspace, 0 and Enter.
- Right: only the O changes, since no character changes without her verdict.
- It did: the text that she copies is "Paper 42.50Toner 105.00Total 147.50". The only sign beforehand is
  "symbol with code 13" in a long spelling, if she waits for the preview. Such files are rare.

**7. The number 8111 is taken for the word "Bill".**
- Input: "Invoice no 8111 / Paper 42.50 / Total 42.50", or "Tel 020 7946 8111".
- Right: no doubt, since it's all digits.
- It did: "Mixed characters on line 1", whose one repair is "Change to Bill".

### For the owner to decide

Each of these could hurt her, but README.md allows it or says nothing. In the first five, a wrong figure
gets "match to the cent" with no warning.

1. **Should she hear of other money on a line that counts?** "Paper 42.50 / Toner 105.00 / Total 747.50
   Amount due 147.50" matches. Nothing tells her that there's a line to split.
2. **Should every total that can't be read be named?** After "Paper 42.50 / Total 42.50", neither
   "Balance due 72" nor "Amount due 9?.5?" is. "Paper 42.50 / Total 1 42.50" matches too.
3. **Should a rate be checked when its sign stands apart?** "Paper 100.00 / Subtotal 100.00 / VAT 20 % 70.00
   / Total 170.00" matches. Written as "20%", the rate is checked.
4. **Should the currencies in a sum agree?** "Paper £42.50 / Toner €105.00 / Total £147.50" matches.
5. **Is a dash with a space after it a minus?** "Paper 42.50 / Refund - 5.00 / Total 47.50" matches.
6. **Should her choice follow its figure through a repair?** In "Paper 42.50 pack of lO / Toner 105.00 /
   Total 147.50" she takes "Count line 1 as added: 42.50". The right repair of "lO" is then said to break
   the total, and makes the line count as 10.00, since a choice keeps its place from the end.
7. **Is "Rs.42.50" an amount?** In "Paper Rs.42.50 / Toner Rs.92.50 / Total Rs.135.00" the two prices are
   taken for one reference, and each repair overwrites one with the other.
8. **How long may a long invoice take?** A phone bill of 990 calls took about 8 seconds to announce with
   its total 0.05 out, and 15 with it 6.00 out. 999 lines of nearly 100 characters, with 999 repairs,
   took about 45. The longest that README.md gives is seven.

The limits that you've already accepted were tried too, and are as README.md says: carried amounts, lines
that aren't multiplied, and references on lines that both have amounts.

## 9 January 2027, a second review, of 2b307e1

It looks where the one above didn't, and its numbers go on from that one's. No code has changed between them.

**Tried,** all on the released page in Chromium:
- About 200 invoices written by hand, for labels, prefixes, dates, signs, foreign formats and quantities.
- The questions for a colleague, and the bytes that are downloaded.
- About 2,600 drawn texts with noisy references and sort codes, each put through up to seven buttons and
  forms, and then undone. None gave an error, each sum that a repair was said to fix then matched, and each
  Undo brought back the text, the sums and the questions.
- Shortcuts and single keys while a form is open, the focus after cancelling, files that are cut short or
  aren't UTF-8, a window 320 pixels wide, 990 lines with four references each, and "Read aloud" with fake
  voices, where it used only the local one. No bug was found in those.
- A damaged save, and forgetting the invoice in another tab. See questions 11 and 12.

No real screen reader or voice was tried. " / " separates lines, and "…" stands for "Paper 42.50 / Total 42.50".

### Bugs, worst first

**8. An O posing as zero isn't doubted if a real letter touches it.**
- Input: "Invoice no INVO0418 / …", "IBAN NL91ABNAO417164300 / …" or "Payment due 3Oth January 2027 / …".
- Right: a doubt about mixed characters, as "INV-O0418", "INV0O418" and "3O January" get. It's the very slip
  that SPEC.md names. Unlike bug 2, it takes only one misread character.
- It did: no doubts, for all three. "2lst January" has none either.

**9. Two account numbers disagree unnoticed if one is called "Account ref".**
- Input: "Account no 40318825 / … / Account ref 40313825".
- Right: a doubt, since both are labeled as the account and one digit differs. There is one if the second
  has "Account no", or no label at all.
- It did: no doubts. It's the same for "Account reference", for "Customer no" with "Customer ref", and for
  "Order no 77318" with "Order ref 77313".

**10. A minus or brackets are ignored on "US$", "CA$" and "A$".**
- Input: "Paper US$70.00 / Refund -US$10.00 / Total US$80.00", or the same with "(US$10.00)".
- Right: a doubt, since the amounts come to 60.00. With a plain "$" and the minus, she gets that and its repair.
- It did: no doubts, and "The one sum matches to the cent."
- With the sound "Total US$60.00" she gets a doubt, whose first repair makes the total 80.00 and is said to
  make it "match to the cent".

**11. A line that's priced in cents can be left out without a word.**
- Input: "Pens 3 .20 .60 / Paper 4.00 / Total 4.00".
- Right: a doubt, or at least "Left out of the sums: line 1." README.md says that ".50" is money and that
  she's told of it. She is for "Pens .60" and "Pens 2 .45 .90".
- It did: only "The one sum matches to the cent." So it did for "Pens 2 .25 .50".
- With the sound "Total 4.60" she's offered two wrong repairs, and line 1 still isn't mentioned.

**12. Every repair of an O also destroys a prefix such as "GB".**
- Input: "VAT no GB12345O789".
- Right: "GB123450789" among the repairs, as "FR12345O789" gets "FR123450789". SPEC.md says that competing
  repairs are all announced, and this is the only one that undoes a single slip.
- It did: "There are 2 competing repairs.", which are 68123450789 and 63123450789. After the first, no doubt
  is left.
- "IT123456O8901" gets only 1712345608901, and "Invoice no B2O418" only 820418 and 320418.

**13. An invoice number is taken for the amount due.**
- Input: "Invoice 1080 / Desk 1,000.00 / Total 1,000.00 / Please pay invoice 1080".
- Right: no doubt. The invoice is sound, and line 4 repeats its number.
- It did: "The amount due on line 4 doesn't add up". The first repair overwrites the invoice number with 1000,
  and "Makes the amount due on line 4 match to the cent."
- "… / Please pay invoice 20418" is said to be an amount due of 20,418.00.

**14. Ordinary quantities are read as other numbers.** Each is under "Description Hours Rate Amount", or
"Description Qty Price Amount". Unlike bug 1, the column is the right one.
- Input: "Labour .5 40.00 20.00 / Total 20.00", "Labour 1:30 40.00 60.00 / Total 60.00", or "Cheese 0,750
  12,00 9,00 / Total 9,00".
- Right: no doubt, since all three are sound.
- It did: "5 times 40.00 is 200.00", "30 times 40.00 is 1,200.00" and "0,750 times 12,00 is 9,000.00".
- The wrong "Labour .5 40.00 200.00 / Total 200.00" gets "All 2 sums match to the cent."

**15. A question for her colleague leaves out the very thing that was misread.**
- Input: "Paper 12.00 / Toner 60:00 / Total 72.00", then Alt+A and "Download questions".
- Right: the question mentions line 2, as her own announcement does. The colleague sees only the question.
- It did: it asks only whether Paper "may be 72.00" and Total "may be 12.00". Both were scanned rightly, so the
  answer settles nothing.
- For "Paper 42.50 / Toner -5.00 / Total 47.50", where a speck became a minus, it says "Toner (line 2), scanned
  as 5.00." It was scanned as -5.00, and every figure that's listed agrees with the original.

**16. The right repair of a quantity or a rate is withheld.**
- Input: "Description Qty Price Amount / Cable 8,5 1,00 0,50 / Total 0,50".
- Right: a change from 8,5 to 0,5, which makes every sum match. With points for the commas, it's the first repair.
- It did: one repair, which makes the amount 8,50 and breaks the total.
- README.md says that a repair undoes a lost decimal point too. But there's none for "Description Hours Rate
  Amount / Labour 25 40.00 100.00 / Total 100.00", or for "Paper 100.00 / Subtotal 100.00 / Tax 85% 8.50 / Total
  108.50", where 2.5 and 8.5% would match.

**17. A total's net and tax are multiplied together.**
- Input: "Description Qty Price Amount / Paper 10 4.25 42.50 / VAT 8.50 / Total 42.50 8.50 51.00".
- Right: "All 2 sums match to the cent.", as it is without the headings.
- It did: a doubt that line 4 "says 51.00, but 42.50 times 8.50 is 361.25", with no repair.

**18. A date's year is taken for a copy of the invoice number.**
- Input: "Invoice no 1027 / Date of invoice 6 January 2027 / …".
- Right: no doubt. README.md says that dates are never compared.
- It did: "A reference is spelled 2 ways". One repair makes the year 1027, and the other makes the number 2027.
- "Invoice period December 2026 / Invoice date January 2027" is doubted in the same way.

### For the owner to decide

9. **Should a stray in a labeled number be a doubt?** "Account no 4031?825 / …" and "Account no 4Ø318825 / …"
   have none. Nor has "Sort code 20 4S 77", though "20-4S-77" has, or "Invoice no 204?8" beside "Invoice no 20418".
10. **Should she be warned of a sign that isn't understood?** "Paper 70.00 / Refund 10.00 (CR) / Total 80.00"
    matches. So it does with "CR 10.00", "( 10.00)" or "(10.00".
11. **Should she hear when another tab forgets the invoice?** Her own tab goes back to the first screen, says
    nothing and loses the focus. And text that she has pasted, but not yet checked, is lost if another tab starts
    a review.
12. **Should she hear that a saved review can't be read?** With the saved text cut short by hand, she gets the
    first screen with no word of it. Once she starts another, the old invoice is kept in the browser's storage as
    "review.unread", and "Forget it" doesn't erase that.
13. **Should a discount's rate be checked, and a tax's whenever it follows a subtotal?** "Paper 100.00 / Subtotal
    100.00 / Discount 10% 70.00 / Total 30.00" matches. So does "Paper 100.00 / Subtotal 100.00 / VAT 20% 70.00 /
    Total 170.00 / Net amount due 170.00". Neither says that a rate went unchecked.
14. **Should two invoices in one paste be noticed?** In "Invoice 1001 / … / Invoice 1057 / Toner 10.00 / Total
    10.00", she's told that the second total is "42.50 too little".
