# Reviews

## 9 January 2027, of 0b901e4

**Tried.** About 120 invoices written by hand, and 320,000 drawn ones with scanner's noise, each put
through up to six repairs, choices and splits. The drawn ones gave no panic, and each trial's sums were
those that the review then had. In Chromium: splitting by keyboard, a held key, a double click, two
tabs, a reload, Undo, full storage, files with odd line endings, and texts of 1,000 lines. No bug was
found in "Split a line" itself. No real screen reader or voice was tried.

Each case below was seen on the page, in Chromium. " / " separates lines.

### Bugs, worst first

**1. The price is multiplied by a column that isn't the quantity.**
- Input: "Line Qty Description Price Amount / 1 7 Paper 4.25 4.25 / Total 4.25".
- Right: a doubt on line 2, since 7 times 4.25 isn't 4.25. There's one without the "Line" column, and
  README.md says that the quantity's place comes from the order of the headings.
- It did: no doubts, and "All 2 sums match to the cent."
- With 29.75 for both amounts the invoice is sound, but she hears "1 times 4.25 is 4.25". The one repair,
  "Change Quantity from 1 to 7", overwrites the item's number.
- These sound invoices are doubted too. "Code Qty Description Price Amount / 10234 2 Toner 52.50 105.00 /
  Total 105.00" gets "10234 times 52.50", and "Description Qty Size Price Amount / Boots 2 10 40.00
  80.00 / Total 80.00" gets "10 times 40.00".

**2. Two look-alike letters side by side in a number aren't doubted.**
- Input: "Account no 403BB825 / Paper 42.50 / Total 42.50", or the same with "Invoice no 204SO7".
- Right: a doubt about mixed characters, as "403B8825" gets. It's what SPEC.md asks for first, and a
  scanner that misreads one 8 is likely to misread the next. The second has an O posing as zero.
- It did: "found no doubts", so she's left with a wrong account or invoice number.

**3. An amount with a thousands comma goes unnoticed once it has lost its point.**
- Input: "Desk 1,042.50 / Total 1,042.50 / Amount due 1,84250".
- Right: a doubt, as "184250" gets, or at least "Left out of the sums: line 3." README.md says that she's
  told of each line that has money and doesn't count, and that a number after such a label is money.
- It did: no doubts, and only "The one sum matches to the cent.", though what's due is 800.00 out.
- The repair for a lost point is missed too. "Desk 1,042.50 / Total 1,04250" has no doubt and no sums.
  "Paper £42.50 / Desk £1,10500 / Total £1,147.50" has "No repair to suggest", and line 2 isn't named.
  Without the comma, both get the right repair.

**4. Two copies of an IBAN in groups of four, or of a short invoice number, can disagree unnoticed.**
- Input: "IBAN GB29 NWBK 6016 1331 9268 19 / Paper 42.50 / Total 42.50 / IBAN GB29 NWBK 6016 1331 9263
  19". Or "Invoice no 418 / Paper 42.50 / Total 42.50 / Please quote invoice 413".
- Right: a doubt. README.md says that two references under the same label are doubted if one digit
  differs, and gives no least length. The IBANs are doubted without their spaces, and so are 1418 and 1413.
- It did: "found no doubts", for both.

**5. In a ruled table, "CR" after an amount is ignored.**
- Input: "| Paper | 42.50 | / | Total | 42.50 | / | Paid | 50.00 | / | Balance | 7.50 CR |".
- Right: "All 2 sums match to the cent.", as it is without the bars. The balance is owed to her.
- It did: a doubt that the amount due "says 7.50" and is "15.00 too much", with no repair.
- It hides a mistake too. "| Paper | 42.50 | / | Total | 42.50 CR |" matches, and is doubted without the bars.

**6. "Edit a line" drops carriage returns that she didn't touch.**
- Input: a file of "Paper 42.50", "Toner 105.00" and "Total 147.5O", with just a carriage return between
  them. She presses Alt+L, End, Backspace, 0 and Enter.
- Right: only the O changes, since no character changes without her verdict.
- It did: the text that she copies is "Paper 42.50Toner 105.00Total 147.50". The only sign beforehand is
  "symbol with code 13" in a long spelling, if she waits for the preview. Such files are rare.

**7. The number 8111 is taken for the word "Bill".**
- Input: "Invoice no 8111 / Paper 42.50 / Total 42.50", or "Tel 020 7946 8111".
- Right: no doubt, since it's all digits.
- It did: "Mixed characters on line 1", whose one repair is "Change to Bill".

### For the owner to decide

Each of these could hurt her, but README.md allows it or says nothing. In the first five, a wrong figure
gets "match to the cent" with no warning.

1. **Should she hear of other money on a line that counts?** "Paper 42.50 / Toner 105.00 / Total 747.50
   Amount due 147.50" matches. Nothing tells her that there's a line to split.
2. **Should every total that can't be read be named?** After "Paper 42.50 / Total 42.50", neither
   "Balance due 72" nor "Amount due 9?.5?" is. "Paper 42.50 / Total 1 42.50" matches too.
3. **Should a rate be checked when its sign stands apart?** "Paper 100.00 / Subtotal 100.00 / VAT 20 % 70.00
   / Total 170.00" matches. Written as "20%", the rate is checked.
4. **Should the currencies in a sum agree?** "Paper £42.50 / Toner €105.00 / Total £147.50" matches.
5. **Is a dash with a space after it a minus?** "Paper 42.50 / Refund - 5.00 / Total 47.50" matches.
6. **Should her choice follow its figure through a repair?** In "Paper 42.50 pack of lO / Toner 105.00 /
   Total 147.50" she takes "Count line 1 as added: 42.50". The right repair of "lO" is then said to break
   the total, and makes the line count as 10.00, since a choice keeps its place from the end.
7. **Is "Rs.42.50" an amount?** In "Paper Rs.42.50 / Toner Rs.92.50 / Total Rs.135.00" the two prices are
   taken for one reference, and each repair overwrites one with the other.
8. **How long may a long invoice take?** A phone bill of 990 calls took about 8 seconds to announce with
   its total 0.05 out, and 15 with it 6.00 out. 999 lines of nearly 100 characters, with 999 repairs,
   took about 45. The longest that README.md gives is seven.

The limits that you've already accepted were tried too, and are as README.md says: carried amounts, lines
that aren't multiplied, and references on lines that both have amounts.
