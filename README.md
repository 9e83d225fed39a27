# Scanned Text by Ear

A page for checking a scanned invoice with a screen reader, where a letter O sounds just like a zero.
Paste the text in, and it finds mixed characters, references that disagree and sums that fail. It
announces one doubt at a time, spelled out, with what each repair would do to the invoice's sums.
You fix it, keep it, or save it for a sighted colleague. You end with the corrected text and a list
of questions, each to copy or download. There's no server, and the invoice stays in your browser.
"New invoice" forgets it, unless its save was damaged (see "Limits that the reviews found").

It's written in Stet, whose pages are experimental.

    stet run --watch    # serves it at http://127.0.0.1:8080, with Node 22.15 or later
    stet prove && stet test
    stet release        # writes the site to site/dist

## Using it

Two samples are on the first screen. With no screen reader running, turn on "Read aloud", which uses
only a voice that's installed on the device.

After each verdict the focus goes to a line of news, the next doubt is announced, and Tab leads to
its repairs. Every button can be reached that way, and the common ones have a shortcut too. Those
need Alt, since screen readers keep single letters for themselves. "Help and keys" can turn that off.

| Alt and | Does |
|-|-|
| 1 to 9 | Takes that repair |
| K, A, T | Keeps it as it is, asks a colleague, or types a correction |
| R, S | Repeats the announcement, or spells it out |
| N, P | Goes to the next or previous doubt |
| U, L, B, C | Undoes a verdict, edits any line, splits one, or says how one counts |

When your colleague replies, "Answer question 1" brings that doubt back.

In the examples from here on, " / " separates an invoice's lines.

## Saying how a line counts

The page guesses what each line is. "How each line counts" lists every line that counts, has money on
it or was set by her, as added, taken off, tax, subtotal, total, amount due or left out.

**Choosing.** "Count a line" sets the kind, the figure that's the amount, or both, for one line or a
run, or returns them to the page's reading. She hears what that would do before she confirms it.
- Any one line can be set, but a run covers only the lines in the list. If one lacks the figure that
  it needs, the whole choice is refused. A line that's left out needs none.
- If she picks no figure, a line keeps its amount, or the figure that she picked before, or else uses
  its last. If she picks no kind, it keeps the one that she set before, or else has the page's, so a
  line that's left out stays out. If an edit then hides it from the page, it keeps the kind that it had.

**Figures** are counted from the line's end, and there's no limit on how many. One is an amount, even
with one stray character, as in "E60.00" or "60:00", or a whole number such as "1500" or "1,500".
- Whatever the page would take for the line's amount is its last figure, even "55.5" or "14/02" at the
  end of a total. Otherwise "2.5", "3x", "A4" and "£45/hr" aren't figures, and nor is a number of ten
  thousand million or more.
- A rate is a number before "%" or "per cent". A date is "31.01.27", "14/02", "31 01 27", or a day or
  a year beside a month's name. So "Rent January 2000" and "Pens 12 10 27" have no figure until they're
  edited, but "Pens 2 10 20" has three. "31.01" is taken for an amount.
- Any other whole number is a figure, even a phone's. A time such as "10:30", or a size such as "1.5L",
  is a damaged amount.
- Pieces aren't joined. "60. 00" and "1 200,00" are two figures each, and ".50" is the whole number 50,
  so such a line has to be edited first.
- Letters are set aside only if they touch the cents and end the word. The O of "£1,50O" is taken for a
  misread zero instead.

**The sums** are then found as for any invoice, and every other line keeps its kind, sign and amount.
- Added is always plus, like an item, and taken off always minus, like a discount. The other kinds
  have the sign that's printed, and "Less" isn't a sign.
- A line stays multiplied only while it's added or taken off, with the amount that the page chose.
- Letters after the cents of its amount, as in "225.00T", are set aside and no longer doubted.
- A sum that she kept or saved comes back whenever a choice changes its amounts or signs and it still
  fails, even if that only puts them back as they were.

**Suggestions.** A failed addition also offers each choice for one line that makes it match: added,
taken off or left out. That's for the lines between its total and the one before. A line that's left
out is tried with each of its amounts, but not with a whole number, and an amount that's on it twice
is offered once. They're ranked with the repairs, and follow them in a tie.

**A choice is a verdict,** so it outlasts a reload, and one Undo takes back a whole run. It isn't
counted as a fix, and isn't in the text or the questions that she copies.
- It survives edits to its line, and keeps its figure's place from the end. If an edit leaves no figure
  there, it lapses and she's told, even for a line that she left out. Only Undo brings it back.
- While any stands, the closing words and the "Sums" list add "Counted as you chose: line 2."

## Splitting a line

Where the scanner ran two lines together, "Split a line" parts them before the word that she picks.
She hears both halves first, and what that would do to the sums, with the lines numbered as they'd then
be. Lines can't be joined, except by Undo, and a typed correction still stays on its own line.
- A word is whatever stands between spaces or tabs, so a space that doesn't break is part of one.
- The spaces and tabs before it give way to the text's first line break, or else a newline. A carriage
  return with no newline after it isn't a line break, here or anywhere on the page.
- It's refused for a line with fewer than two words, or if it would make more than 1,000 lines, or add a
  character past 100,000. Only a carriage return and a newline, in place of one space or tab, add one.

**A split is a verdict,** and counts as one fix. Both halves are marked as changed. What she has already
done moves down with its lines: the "changed" marks, her choices, and the doubts that she kept or saved.
- A choice on the split line goes with the half that has its figure, even a choice to leave the line out,
  and the page reads the other half. With no figure it stays on the first half. If its figure is no longer
  one, as "55.5" isn't once it's parted from "Total", it lapses. She hears which before she confirms.
- A doubt stays kept or saved while it's about the same words in the same places, and for a sum, the same
  signs and the same shortfall. Any other is open, even if an edit or a choice later makes it read as
  one that she had settled before the split.
- A sum that ended on the split line is compared with the one of its kind on the half that has its figure,
  or else on the other half. With neither, she hears that it's no longer checked.

## The rules, and how far they're checked

"Proved" means for every input, and "tested" means for the cases that were tried. No proof rules out a
panic, and those about the page's state rest on Stet's experimental model of a page.

These three jobs are only tested, whichever rule below depends on them:
- **Reading the invoice.** That's finding which lines count, and each one's kind, figures, sign, quantity,
  price and rate. It's also recognizing money, damaged amounts, mixed characters and references. The proofs
  start from what was read, so a misread invoice can still be said to match. "Where it guesses" and the
  two sections after it have the known mistakes, and the rules below hold only within those limits.
- **Taking what she asks for.** That's each button, key and field passing on just what she picked or typed,
  and a double click or a held key giving only one verdict.
- **Giving her the result.** That's all that's drawn, spoken, copied or downloaded, including the "Sums"
  list. Where a sentence is proved to be there, its figures and its lists of lines are only tested.

The "closing words" are what she hears when no doubt is left.

**No character changes without her verdict.** The corrected text is never stored. It's worked out
from the scan and a list of verdicts.
- Proved: the scan never changes, and the corrected text differs from it only by her fixes and splits.
  Keeping, asking and saying how a line counts change no character. Undo removes just the last verdict.
- Proved: each save starts a review with no verdicts, adds one verdict, or removes the last. The invoice
  is only forgotten after a yes.
- Checked by the compiler: a verdict can only be given or undone by a shortcut, its button, a repair's
  button, or submitting a form. Moving, listening, copying and previewing can't save the review.
- Only tested: writing to the browser's storage, and that a tab which has missed another's save catches
  up, and doesn't overwrite it. That tab drops what she just did. Two saves within a few milliseconds
  may still lose one.

**A fix changes the characters that it names.**
- Proved: each word of a doubt is really in the text, at the place that a fix would change. A suggested
  repair touches only those words. A typed correction puts what's in its field in place of the words
  that she chose, and nowhere else.
- Proved: a typed correction or an edited line keeps every carriage return in its place, and adds none.
  A field can't show them, so it may only change the text on one side of each.
- Checked on every fix: the characters that it replaces are there, and it puts in different ones. It's
  proved that no fix is saved otherwise. If that check failed, she'd get an error and not "Fixed".
- Only tested: that every suggested repair passes that check, that its spelled-out description is right,
  and that the lines are numbered rightly, with no line or word skipped.
- Only tested: that an edit on both sides of a carriage return is refused with the reason, and that one
  on a single side is made. What she adds just where one stands goes before it, unless it opens the line.

**A split changes no character but those in the gap that she picked.**
- Proved: it takes out all the spaces and tabs between her word and the one before, and nothing else. It
  puts in one line break. No split is saved that takes out any other kind of character, or puts in more.
- Proved: it's refused for a line with fewer than two words, or a text that already has 1,000 lines.
  Any other is allowed, if the text is under 100,000 characters.
- Only tested: which line break is used, the limit on characters, and the words and halves that she hears.
- Only tested: that her earlier work follows its lines. That's her choices, the "changed" marks, and the
  doubts that she kept or saved. The step that renumbers her choices for the other lines is proved, but
  not that the saved review uses it.

**A line that she has set counts just as she said, and no other line changes.**
- Proved: a line that she has set has her kind and her figure, or doesn't count if she left it out. Added
  is plus, taken off is minus, and the other kinds have the sign that was read. It's multiplied only as
  "Saying how a line counts" says. Her choice is dropped just when its figure isn't found.
- Proved: every other line has the kind, sign and amount that it would have with no choices.
- Proved: "Count a line" sets no line outside her run. Each line that it does set gets the kind that she
  picked, and her figure unless she's leaving it out.
- Only tested: which lines a run covers or refuses, which choices still stand after an edit or an Undo,
  that she's told when one lapses, and that a kept sum comes back when a choice changes it.

**She's never told that the sums match without hearing that her choices are in them.** That's in the
closing words and the "Sums" list. A repair's own "Makes the total match" doesn't repeat it.
- Proved: while any choice stands, the closing words have "Counted as you chose".

**Each amount that counts is in its total's sum, once, with the right sign.**
- Proved: each amount that counts is added into the next subtotal, total or amount due below it, and into
  no other. Each of those is added into the next that builds on it, which a subtotal of new items doesn't.
  No figure is added that isn't the amount of a line that counts.
- Proved: an amount is taken off just when a minus was read on it, or it's a discount, a deduction, or a
  payment below a total or a subtotal that the page itself found.
- Proved: where a quantity and a price were read on a line, they're multiplied and compared with its
  amount. That they're the right two figures is only tested, and is a guess from the headings.
- Proved: if every sum matches, each total and amount due equals all the counted amounts above it. A total
  with nothing counted above it is taken on trust, as an opening balance.
- Only tested: checking a tax against its rate, and a total that's announced above the items against the
  one below them. The proofs above leave both out.

**She's told of each line that doesn't count, if money is recognized on it,** even one that's left out
on purpose. Whenever sums are reported, the closing words and the "Sums" list add "Left out of the sums:
lines 2, 5 and 6.", or for more than five, "Left out of the sums: 8 lines, from line 2 on." The list
gives each one's text too. A failed addition says the same before its repairs, of the lines between
its total and the subtotal, total or amount due before it. It isn't a doubt.
- Proved: if there are sums, the closing words have that sentence for each line that doesn't count, where
  money was recognized or the page would have counted it. A failed addition has it for just its own lines.
- Money that isn't recognized, such as "Balance due 72", "Amount due 1,84250" or "Pens 3 .20 .60", goes
  unmentioned.

**She's warned of a total that a space may have split.** That's a subtotal, total or amount due with
three digits before its decimals, one space after a number of one to three digits, which may have a
currency or a comma. The pieces aren't joined. Whenever sums are reported, the closing words and the
"Sums" list add "The total on line 3 may be split by a space. Only 170.00 was read.", with "subtotal"
or "amount due" where it's one of those. It isn't a doubt.
- Proved: if there are sums, the closing words have that sentence for each such total that was found.
  Finding them is only tested.

**A repair, a choice or a split is said to fix a total only when the sum then matches to the cent.**
- Proved: a sum is marked as fixed only if it matches in a trial copy of the invoice, which has that
  change and her choices. That goes for a repair, a typed correction, a choice and a split. "Makes the
  total on line 4 match to the cent." is only made for a sum that's marked so.
- Proved: an addition matches only if it's exact. A product or a percentage matches if it's the nearest
  cent, with half a cent going up and signs ignored. A sum with an unreadable figure never matches.
- Only tested: that the invoice is the same as that trial copy once she confirms, and that she hears of
  every sum that's fixed or broken, but not of one that only moves down a line.

**A sum that's out is put to her until she settles it.**
- Proved: each sum that was found and is out becomes a doubt, and stays in the queue until she keeps it or
  saves it, or it's no longer out.
- Only tested: that a verdict on one doubt settles no other, and that a split settles none.
- Only tested: a sum that she kept or saved comes back if a fix, a choice or a split changes its figures and
  it's still out. Its question then leaves the list, until she saves it again.

**She's told that all the sums match only when they do.** That's all the sums that were found, with
their figures and signs as they were read.
- Proved: the closing words say "All 3 sums match to the cent." or "The one sum matches to the cent."
  just when there are sums and every one matches. Otherwise any count of matching sums is right, and they
  name each sum that's out or can't be checked.
- Proved: she isn't told so while a line that was read as a tax or a total has an unreadable amount.
- Only tested: the count of the sums that can't be checked.

**She's told when no total was checked.** Whenever sums are reported, the closing words and the "Sums"
list add "No total was found to check." if none of them ends in a total or an amount due. A subtotal
isn't enough. Otherwise, if amounts that count come after the last subtotal, total or amount due,
they add "No total was found for the amounts from line 6 on.", with the first one's line. Neither
is a doubt. For a total that ends no sum, they add "No items were found above the subtotal on line 3,
so it wasn't checked."
- Proved: if there are sums, the closing words have each of those sentences when it applies. So either a
  total or an amount due matches, or she's told what's wrong with one, or that none was found.
- Once one total has been checked, a later one that wasn't recognized can go unmentioned.

**Competing repairs are all announced.** For a failed sum, a repair undoes one slip in one figure: a
digit taken for a similar one, a decimal point lost from an amount with no comma, or a dollar sign taken
for a 5. Where a sum has one unreadable figure, each reading of its look-alike letters that makes the sum
match is offered. A word's other readings stop at 16 of each kind, such as those that keep its prefix, and
she then hears "There are more readings than these."
- Proved: of the slips that are tried on a failed sum, every one that makes it match is offered. The
  announcement has every repair that's offered, with its details, and its number if there are several.
- Proved: each choice that's suggested is for one line, changes no character, and makes that addition
  match.
- Only tested: that no slip, reading or choice is missed, that she hears when readings are cut, and the
  repairs' order. For an amount's digits, readings and choices, the search is compared with a plain one
  that tries them all. Some slips in a quantity or a rate are missed, as the limits below say.

**Everything works by keyboard, and nothing is conveyed by appearance alone.** This is only tested.
The tests do the whole job with Tab and Enter, and read back the focus, the live region and the words
that go with each color and mark. It hasn't been tried with a real screen reader or a real voice, and
Chromium is the only browser that it has run in.

A browser that refuses to copy is tested with a fake. She's told, and the download has the same text.

**The invoice stays on this device.** The compiler checks that the page makes no request. It's proved
that the voice that's chosen is one that the browser calls local. Passing it the browser's voices,
and speaking with that one, isn't tested.

## Where it guesses

**Money on a line that doesn't count.** It's an amount anywhere on the line, even with letters touching
it or an O, I or l in it, as in "105.OOT", or a figure such as "60:00", "60. 00", ".50" or "£ 50". After
the label of a subtotal, total or amount due, so is "36 40", or a first number such as "3640". Dates and
rates aren't. Where a figure could be either, the line is named.
- So she's also told of "Delivered 10:30", "Weight 2.50kg", "Page 2. 10 items", "Total 250 items",
  "1.Olives", and a date that's written as "31.01", "Payment due 14 02" or "January 6, 27".
- She isn't told of "Toner 60", "Toner 60 00", "Toner 60-00", "Paper.50", "Balance due 72" or "Total
  8?.4?". "60, 00" is only money at a line's end. "Total 3 12 27" and "Pens 3 .20 .60" are taken for dates.
- A rate is a number before "%" or "per cent". "£45/hr" is money.
- A line counts or doesn't as a whole, so nothing is said of other money on a line that counts.

**Split totals.** A count before a sound total is warned of too, as in "Total 3 170.00".
- There's no warning for an item or a tax, for two spaces or a tab, or for "7. 170,00", "1,234 567.00"
  or "71 70.00".
- "Balance 7 170.00" and "Net 7 170.00" are warned of, but are added up as items.

**Damaged amounts.** A line's last word is a damaged amount if it ends in a point (or a decimal
comma) and two digits, and would be an amount but for one stray character. On a line labeled as a
subtotal, tax, total or amount due, the stray may be anywhere. It's a doubt, and its sums are
unchecked until it can be read. Each digit or point that makes one of them match is offered, with
any reading of a look-alike letter, and never with a new leading zero.
- A word with two strays, or with a space for its point, isn't recognized, and nor is an item's
  "60:00". Its line is left out of the sums, or only its last piece is counted, and the sums that
  remain may all match. She hears of a line that's left out only if it has money of a shape above. A
  letter that's taken for a digit anyway, as in "E6O.00", doesn't count as a second stray.
- A sign, bracket or separator just before an amount, as in ":10.40" or "-10.40", is taken as
  printed. So is a mark after a whole amount, as in "10.40*".
- Anything that could be a date is taken for one: "1.5.40", "Payment due 14/02", and a number
  after a word such as "by", "date" or "number".
- A code such as "v1.20" at the end of a line is doubted, and holds up its sum until it's edited.

**The quantity's place** is worked out from the order of the headings, and not from how the columns line
up. It's counted from the line's start if the description comes after it, and otherwise from the price.
Where it can't be told, or holds no quantity, the line is added but isn't multiplied.
- A column such as "Line", "#", "Item no", "Code", "Date" or "Size" is taken to have one word. So a line
  isn't multiplied if that's blank, or is "AB 1234", "6 Jan 2027" or "5 kg".
- "Unit price", "Line total" and "Hours worked" are each one heading. A heading that may be half of
  another, or isn't known, is taken to have one word or none, as "Item" is in "Item code", and as "UOM" is.
  If that leaves two numbers to choose from, the line isn't multiplied. Nor is it under two headings for
  the price, or where "Qty" and "Hours" both have a number.
- A number in a description or a date can still be taken for the quantity, if a blank or an extra word
  moves it into that place. That happens to "10240 12 inch ruler" under "Code Qty Description", and to
  "Boots 10" under "Description Size Qty".
- Where no headings are recognized, the quantity is the number beside the price, or else the line's first.

**Quantities and rates.** Under a quantity heading, the word in the quantity's place is a doubt if
it's made of digits and their look-alikes, and has a letter. So is such a rate on a line about tax.
- On a line with no quantity, a word such as "Oil" or "500g" may be doubted in its place. "GST"
  isn't, and nor is "lb", "lbs" or "oz" after a number.
- With no headings, only O, I and l are looked for in a quantity.

**Included tax.** A line speaks of included tax if it has a tax's name and "inc", "incl", "include",
"including", "includes", "included", "inclusive", "with" or "after". It stays out of the sums if it
names nothing else, or if it's the next line with any words after a total or an amount due. Otherwise
it counts as it would without its words about tax, so "Delivery (inc VAT)" is a charge and "Balance
inc VAT" is due.
- Naming nothing else means having only rates and a short list of words, such as "amount", "price"
  and "the above". So a charge that's called just "Price inc VAT" is left out, and "Your order
  includes VAT of" is added, unless it's straight after a total.
- A real charge that's straight after a total is left out, and named. So "Total 50.00 / Delivery inc
  VAT 6.00 / Amount due 50.00" matches, and the right 56.00 is doubted. A second note there is added
  if it names anything.
- A rate is any word that ends in "%", or any number up to 100, so "42 inc VAT" names nothing.
- Some lines count even straight after a total: one with a quantity and a price, a deduction such as
  "Less deposit incl VAT", and "Total inc VAT", "Subtotal inc VAT" or "Amount due inc VAT". But
  "This total includes VAT of" stays out there, since it ends in "of".
- "Total inc VAT and delivery" is a total, and so is "VAT included in total". "Total delivery inc
  VAT" is a charge, and "Total paid inc VAT" a payment.
- "Total exclusive of VAT" is a subtotal, as "Total excluding VAT" is.

**Pages.** A line is left out for the word "carried" only if "forward", "fwd" or "over" comes straight
after it. Any other counts as it would without that word, as "Work carried out" does.
- So "Carried to next page", "Carried down" and "Carried-forward" are added like items, and a real
  charge such as "Piano carried over the bridge" is left out.
- "Brought forward" counts for nothing anywhere after a "Carried forward", "Carried fwd" or "Carried
  over" line. With none before it, it's an amount like any other.
- Neither amount is checked, so "Chair 320.00 / Carried forward 820.00 / Brought forward 370.00"
  raises no doubt. Both lines are named as left out.
- "B/f" and "c/f" aren't known, and a subtotal on a later page is taken to cover only the items since
  the last subtotal.

**Sections.** Two or more totals that name different things, as "Total labour" and "Total parts" do,
are subtotals of their own items if another total follows. Names that differ only by a number, as in
"Total week 2", are taken for running totals.

**Headings.** Items above the first line of headings, such as "Credit limit 500.00", are left out,
unless a subtotal, a total or a "Carried forward" is above it too, or no amount that counts is below it.
"Carried over" does as well as "Carried forward" if it's then brought forward.
- A line is headings if its main words, such as "Description", "Qty" and "Price", outnumber by two
  any that headings don't usually have, and it doesn't begin "Total". So a bare "Service rate" among
  the items still loses those above it, and "Description Weight Amount" isn't recognized.

**Deductions.** A line that begins "Less", "Amount paid", "Deposit paid", "Deposit received" or
"Payment received" is taken off wherever it is, even an item such as "Less sugar jam". Any other
payment or deposit is taken off only below a total or a subtotal, and a "Late payment fee" never is.
"Disc" is a discount only alone, or with a rate or a word such as "trade", so a "Brake disc" is charged.

**Other dollars.** Where one to three capitals stand straight before a dollar sign, as in "-US$10.00" or
"(CA$10.00)", a minus or brackets work just as they do on a plain "$". They don't on "-US $10.00".
- The capitals are otherwise read as a word of the label, since "VAT$5.00" has the same shape. So "Balance
  US$60.00", "Net US$60.00", "Disc US$6.00" and a "US$60.00" that's alone on its line are added like items,
  until she says how they count. "Paper 2 US$4.50 US$9.00" isn't multiplied, and "Paper 9.00 US$" is left out.

**Letters with no digit beside them.** O, I and l are doubted where they stand alone between a
number's marks, as in "1,OOO", and so also in "1.45/l". So is a word of just O and l, such as "lO".
Wherever this page speaks of O, I and l, a small o, a bar and their Greek and Cyrillic twins count too.

**Letters at a number's end.** After an invoice, order or account label, a single look-alike letter
at either end of four or more digits is a doubt, even where it's really part of the number. The label
has to be among the three words before it, or end the line above a number that's alone. "Ref",
"quote", "PO", "customer" and "IBAN" count as labels too.

**Letters before a number's digits.** After those same labels, an O, I or l is a doubt if it has two
or more letters straight before it and a digit straight after, as in "INVO0418". It's offered as a digit.
- That's so even where it's really a letter, as in "Order ISO9001" or "Invoice for Model3".
- It's missed after just one letter, as in "PO77318", and under any other label or none, as in "VAT no
  GBO12345678". In "INVOO418", the first O is only doubted once the second is mended.

**Prefixes.** A look-alike inside a number may mean that its opening letters are digits too, so
"GB12345O789" is offered as "GB123450789", and then as "68123450789" and "63123450789". The readings
that keep the letters before its first digit come first, even where those are really digits.
- After "Invoice no B2O418" becomes "B20418", its B is a doubt of its own. With no such label it isn't.
- An opening of only O, I and l is taken for digits, so "l2O418" has only "120418". So is every
  look-alike in an amount or a quantity.
- Letters after the first digit aren't kept. "GB12O45B" isn't offered as "GB12045B", which she can type.

**Days.** A digit, then O, I or l, then "st", "nd", "rd" or "th" is a doubt anywhere, in capitals too, so
"3Oth" is offered as "30th". It needn't be a real day. It's missed if a letter or another digit touches
it, as in "3OthJan" and "12Oth", or if it has no digit left, as in "lst". Where an amount is expected, as
in "Payment due 2lST" below a total, a capital "ST" is taken for digits, so "21ST" has to be typed.

**References.** One is a single word of four or more characters, of which three are digits. Two under the
same label are doubted if one digit differs or is missing, even where they're really different, as a
previous invoice's is. Then a look-alike letter in either is a doubt of its own. A date that's written
as one word, such as "27-04-18" or "06-Jan-2027", is never compared. More than five references that
disagree are taken for a series, which is a doubt with no repair to suggest.
- Two to five orders in a row are one doubt, whose repairs make them all alike. "SI-27-0418" is offered
  as "51-27-0418". A wrong digit is missed if both lines have amounts.
- Under the same label, where one copy lacks the other's opening letters or the dash after them, just
  the numbers are compared, and a repair leaves each opening. A slash or a point does for the dash.
  The repair's button names what the last copy would read, and its details give every change.
- So "A20418" and "20418" are taken to agree. Copies with different letters, as "INV-20418" and
  "CRN-20413" have, are compared whole, and so is one with no label. Beside a bare number, an O or an
  I straight after the letters is taken for one of them.
- A label may end the line just above a number that's alone, but not with a blank line between them.

**Sort codes.** A number straight after "Sort code" is compared as other references are, though it
looks like a date. So two are doubted if one digit differs or is missing. Codes that differ in two
digits, or are written as "20-45-77" and "204677", are taken to be different codes.

## What it can't do

- It can't find a misread character that looks ordinary and is in no sum or repeated reference. Nor
  does it search for two wrong digits in one sum, though you can type any correction.
- It knows English labels, and by itself only amounts that end their line and have two decimals or a
  currency. It misreads thousands that are grouped by spaces, as in "1 200,00". The "Sums" list says
  exactly what was checked.
- It doubts a sound invoice, perhaps with a wrong repair, for these wordings: "c/f" and "b/f", "Carried
  to next page", a "Gift voucher" or "Less sugar jam" that's sold, "Security deposit" below a subtotal,
  "Balance paid", "Colgate Total", "Total hours 14.00", "Delivered at 10.30", and "VAT" and "Net"
  repeated below the total. So it does for an amount due at the top, if the first item is a "Tax
  return" or no total is below. Most of these can be put right with "Count a line".
- Her choices don't change how totals are laid out. A total with nothing counted above it and an added
  line straight below is taken to be announced at the top, and an added line makes the next subtotal one
  of new items.
- A browser's crash can lose up to a minute of her verdicts, by Stet's guide. That hasn't been tried.
- "Read aloud" speaks the announcements and the forms' previews, and not the names of buttons and
  fields, the lists, or the question on forgetting.
- A tax rate is checked only when the one tax follows the one subtotal. A quantity is multiplied by
  its price only when there's no column for tax or discount, and "Paper 2S 2.00 50.00" isn't with no
  headings. Signs are ignored, so "Paper -2 5.00 10.00" matches. She isn't told which lines weren't
  multiplied, and only the "Sums" list shows what was.
- It can't search a sum that has two unreadable figures. So with more than four open characters, as in
  "1B,BBB.BB", the right reading may be cut until the other is mended, unless another sum finds it.
  Where a sum matches whatever a figure reads, as a tax of 0% does, all its readings are offered.
- It takes up to 1,000 lines and 100,000 characters. A total with 100 competing repairs among 300
  lines takes about two seconds to announce, and one with 999 suggested choices two to seven. A phone bill
  of 990 calls whose total is out has taken 15 seconds, and 999 long lines with 999 repairs about 45.
- An earlier version of the page can't open a review that has a choice or a split in it.

## Limits that the reviews found

The owner has settled these as limits. REVIEWS.md has each one in full.

**Slips that raise no doubt.**
- Two look-alikes side by side in a number, as in "403BB825" or "204SO7", unless both are O, I or l.
- A stray that's like no digit in a labeled number, as in "4031?825", or the S of "Sort code 20 4S 77".
- Two copies that disagree, of an IBAN in groups of four, or of a short number such as "418".
- "Account no" that disagrees with "Account ref", since "ref" is taken for an invoice's label. It's the
  same for a customer's and an order's.

**Wrong figures that can be said to match,** with no warning.
- An amount with a thousands comma that has lost its point, as in "Amount due 1,84250", may not be read,
  and the point isn't offered. "Pens 3 .20 .60" is taken for a date, and is left out.
- Other money on a line that counts is ignored, as in "Total 747.50 Amount due 147.50".
- A later total that can't be read may not be named, as in "Balance due 72" or "Amount due 9?.5?". "Total
  1 42.50" is read as 42.50.
- These aren't read as a minus: "- 5.00", "10.00 (CR)", "CR 10.00", "( 10.00)", "(10.00", and "CR" in a
  ruled table, as in "| 7.50 CR |".
- Currencies aren't compared, so pounds, euros and any two dollars are added together.
- A rate isn't checked if its sign stands apart, as in "VAT 20 %", or if it's a discount's. Nor is a tax's
  if a line such as "Net amount due" is taken for a second subtotal. She isn't told that it wasn't.

**Sound text that's doubted,** perhaps with a wrong repair.
- The number 8111 is taken for the word "Bill".
- "Please pay invoice 1080" is taken for an amount due, and a repair may overwrite the number.
- Quantities of ".5", "1:30" and "0,750" are read as 5, 30 and 750, so a wrong amount can match too.
- Under "Description Qty Price Amount", "Total 42.50 8.50 51.00" is multiplied like an item.
- The year of "Date of invoice 6 January 2027" is compared with the invoice's number, and with other years.
- "Rs.42.50" isn't an amount, and two such prices may be taken for one reference.
- Two invoices in one paste are added up as one.

**Repairs, choices and questions.**
- A point that's lost from a quantity or a rate isn't offered, and nor is "0,5" for a quantity of "8,5".
- A choice keeps its figure's place from the line's end. So a repair that makes a new figure after it, as
  of the "lO" in "42.50 pack of lO", moves the choice to that one.
- A question for her colleague doesn't mention a line that's left out, or a figure's minus.

**Tabs and storage.**
- If another tab forgets the invoice, hers goes back to the first screen, says nothing and loses the focus.
  Text that she has pasted but not checked is lost if another tab starts a review.
- She isn't told if a saved review can't be read. Once she starts another, the old one stays in the
  browser's storage as "review.unread", and "Forget it" doesn't erase that.

## The code

It's all in site/src. The rules have no vars or views.

| Job | Files |
|-|-|
| Verdicts | review, queue, corrections |
| Reading an invoice | words, numbers, labels, damage, columns, rows, ledger, sums, invoice |
| Her choices | figures, choices, requests, suggestions |
| Splitting a line | gaps, moves, halves, capacity |
| What the sums may have missed | left_out, splits |
| What the claims on sums mean | accounting |
| Doubts and repairs | lookalikes, mixed, references, repairs, doubts |
| Wording | spelling, phrases, offers, briefs, questions, summary, listing |
| State, speech and keys | session, settings, announcer, voice, voice_choice, copier, keys |
| Views | app, start_screen, doubt_card, tiles, correction_dialog, count_dialog, split_dialog, text_panel, results, exports, help |

Of Stet's parts, it uses the look, icons, dialog, toasts, shortcuts and the file button of uploads.
It leaves these:
- code_view marks one range of lines, and the text here needs single words marked and a note in words
  on each line.
- diff_view would show a change from O to 0 by appearance, which is the very trouble.
- data_table has nothing to sort or filter here, and a sum's figures, or how the lines count, are
  quicker to hear as a list.
- combobox picks by typing, and "Count a line" and "Split a line" only need the browser's own selects,
  as "Edit a line" does.
- tabs would hide the results from a screen reader's list of headings.
- extra/undo keeps copies of a value, and the saved verdicts are already a history that outlasts a
  reload.
