# Scanned Text by Ear

This page is for checking a scanned invoice with a screen reader, where a letter O sounds just like
a zero. You paste the text in, and the page finds mixed characters, references that disagree and
sums that fail. It announces one doubt at a time, spelled out, with what each repair would do to the
invoice's sums. You fix it, keep it as it is, or save it for a sighted colleague. You end with the
corrected text and a short list of questions that need the original.

There's no server, and the invoice stays in your browser.

## Start it

The page is written in Stet, whose pages are experimental. With Stet and Node 22.15 or later, run
this in the project's folder, and open http://127.0.0.1:8080.

    stet run --watch

If you have no screen reader running, turn on "Read aloud". It uses only a voice that's on your
device.

## Check an invoice

Paste this into "Scanned text", and press "Find the doubts". Its third line has a letter O for a
zero.

    Invoice INV-20418
    Paper 42.50
    Toner 1O5.00
    Labels 86.00
    Total 183.50
    Please quote INV-20413

1. You hear "Read 6 lines, and found 2 doubts." The first is "Mixed characters on line 3.", which is
   spelled as "one, capital Oscar, five, point, zero, zero." Its one repair is "Change to 105.00."
   Press Alt+1 to take it.
2. Next comes "A reference is spelled 2 ways." Nothing in the text says whether it ends in 8 or 3,
   so press Alt+A to save it for a colleague.
3. Now that line 3 can be read, the page can check the total, and says "The total on line 5 doesn't
   add up." It offers "Change Labels from 86.00 to 36.00.", and adds "Makes the total on line 5
   match to the cent." Press Alt+1.
4. No doubt is left, so you hear the *closing words*: "2 fixes made, 0 doubts kept, and 1 question
   for a colleague. The one sum matches to the cent."

"Copy text" or "Download text" now gives you this:

    Invoice INV-20418
    Paper 42.50
    Toner 105.00
    Labels 36.00
    Total 183.50
    Please quote INV-20413

"Copy questions" gives you a note for your colleague. When they reply, "Answer question 1" brings
that doubt back. Your work outlasts a reload, until you press "New invoice" and agree to forget it.
The first screen has two longer samples to practice on.

Each thing that you decide is a *verdict*. After one, the focus goes to a line of news, the next
doubt is announced, and Tab leads to its repairs. Every button can be reached that way, and the
common ones have a shortcut too. Shortcuts need Alt, since screen readers keep single letters for
themselves, but "Help and keys" can turn that off.

| Alt and | Does |
|-|-|
| 1 to 9 | Takes that repair |
| K, A, T | Keeps it as it is, asks a colleague, or types a correction |
| R, S | Repeats the announcement, or spells it out |
| N, P | Goes to the next or previous doubt |
| U, L, B, C | Undoes a verdict, edits any line, splits one, or says how one counts |

## What's proved, and what's only tested

"Proved" means that something holds for every input, and "tested" that it held for the cases that
were tried. No proof rules out a panic, and those about the page's state rest on Stet's experimental
model of a page.

Three jobs are only tested, and every promise below depends on them.
- **Reading the invoice** is only tested. That means finding which lines count, with their kinds,
  figures, signs, quantities, prices and rates, and recognizing money, damaged amounts, mixed
  characters and references. The proofs start from what was read, so a misread invoice can still be
  said to match. [Limits](#limits) has the known mistakes.
- **Taking what you ask for** is only tested. Each button, key and field has to pass on just what
  you picked or typed, and a double click or a held key has to give only one verdict.
- **Giving you the result** is only tested. That's all that's drawn, spoken, copied or downloaded,
  including the "Sums" list. Where a sentence is proved to be there, its figures and its lines are
  only tested.

**No character changes without your verdict.** It's proved that the scan never changes, and that the
corrected text differs from it only by your fixes and splits. It's proved that each save starts a
review with no verdicts, adds one verdict or undoes the last, and that the invoice is only forgotten
after a yes. The compiler checks that only a verdict's own shortcut, button or form can give or undo
one, so moving, listening, copying and previewing can't. Writing to the browser's storage, and
catching up with another tab, are only tested.

**A fix changes just the characters that it names.** It's proved that a doubt's words are really in
the text, that a repair touches only those, and that a typed correction puts what you typed in place
of just the words that you chose, and adds, moves or drops no carriage return. Every fix is checked
to find its own characters and to change them, and it's proved that none is saved otherwise. If that
check failed, you'd get an error and not "Fixed". It's only tested that every suggested repair
passes that check and is described rightly, that no line or word is skipped or misnumbered, and that
an edit beside a carriage return is made or refused as the rules say.

**A split changes only the gap that you picked.** It's proved to swap all the spaces and tabs before
your word for one line break, and no split is saved that does more. It's proved to be refused for a
line with fewer than two words or a text of 1,000 lines, and otherwise allowed below 100,000
characters. Which line break is used, the limit on characters and what you hear are only tested. So
is your earlier work following its lines, although the step that renumbers your choices for the
other lines is proved.

**A line that you've set counts just as you said, and no other line changes.** That's proved for its
kind, its figure, its sign and whether it's multiplied, and your choice is dropped just when its
figure isn't found. It's proved that "Count a line" sets no line outside your run, and gives each
what you picked. It's only tested which lines a run covers or refuses, which choices stand after an
edit or an Undo, and that you're told when one lapses.

**Each amount that counts is in its total's sum, once, with the right sign.** It's proved that the
additions are as [Sums](#sums) says, with no figure that isn't a counted line's amount, that a
payment below a total is taken off, and that a quantity and a price that were read are multiplied.
So if every sum matches, each total and amount due equals all the counted amounts above it, unless
there are none. Checking a tax against its rate, and a total that's announced at the top, are only
tested.

**A repair is said to fix a total only when the sum then matches to the cent.** It's proved that a
sum is called fixed only if it matches in a trial copy of the invoice, with that change and your
choices. That goes for a typed correction, a choice and a split too, and matching is proved to mean
what [Sums](#sums) says. It's only tested that the invoice is the same as the trial once you
confirm, and that you hear of every sum that's fixed or broken, but not of one that only moves down
a line.

**Competing repairs are all announced.** It's proved that, of the slips that are tried on a failed
sum, each one that makes it match is offered, and that the announcement has every offer with its
details and number. It's proved that a suggested choice is for one line, changes no character and
makes its addition match. It's only tested that nothing is missed, that you hear when readings are
cut, and that the order is right. For an amount's digits, readings and choices, the tests compare
the search with a plain one that tries them all.

**A sum that's out is put to you until you settle it.** It's proved that each one that was found
becomes a doubt, and stays in the queue until you keep it or save it, or it's no longer out. It's
only tested that a verdict on one doubt settles no other, that a split settles none, and that a
settled sum comes back when it changes.

**You're told that all the sums match only when they do.** It's proved that the closing words say so
just when there are sums and every one matches, and never while a line that was read as a tax or a
total has an unreadable amount. Otherwise any count of matching sums is right, and they name each
sum that's out or can't be checked. It's proved that they have each of the [warnings](#warnings)
when it applies, and that a failed addition names just its own lines that were left out. So either a
total or an amount due matches, or you hear what's wrong with one, or that none was found. Finding
the money that's left out and the spaced totals is only tested, and so is the count of the sums that
can't be checked.

**Everything works by keyboard, and nothing is conveyed by appearance alone.** This is only tested.
The tests do the whole job with Tab and Enter, and read back the focus, the live region and the
words that go with each color and mark. The page hasn't been tried with a real screen reader or a
real voice, or in any browser but Chromium. A browser that refuses to copy is tested with a fake.

**The invoice stays on this device.** The compiler checks that the page makes no request, and it's
proved that the voice that's chosen is one that the browser calls local. Passing it the browser's
voices, and speaking with that one, isn't tested.

## The rules

From here on, " / " separates an invoice's lines. "O, I or l" includes a small o, a bar, and their
Greek and Cyrillic twins.

### The text

- The page takes up to 1,000 lines and 100,000 characters.
- A carriage return with no newline after it isn't a line break. A field can't show one, so an edit
  that changes both sides of it is refused. What you add just where one stands goes before it,
  unless it opens the line.
- A typed correction stays on its own line. Lines can't be joined, except by Undo.
- A tab that has missed another's save drops what you just did, and catches up.
- If the browser refuses to copy, you're told, and the download has the same text.

### Which lines count

The page guesses what each line is from its English label. By itself it counts only amounts that end
their line and have two decimals or a currency. "How each line counts" lists every line that counts,
has money on it or was set by you, as added, taken off, tax, subtotal, total, amount due or left
out.

- **Headings.** A line is headings if its main words, such as "Description", "Qty" and "Price",
  outnumber by two any that headings don't usually have, and it doesn't begin "Total". Items above
  the first headings, such as "Credit limit 500.00", are left out, unless a subtotal, a total or a
  page's end is above the headings too, or no amount that counts is below them.
- **Pages.** A line is left out for the word "carried" only if "forward", "fwd" or "over" comes
  straight after it, so "Work carried out" counts. Such a line ends a page, though "Carried over"
  only does if it's then brought forward. After a page's end, "Brought forward" counts for nothing.
  Before one, it's an amount like any other.
- **Sections.** Two or more totals that name different things, as "Total labour" and "Total parts"
  do, are subtotals of their own items if another total follows.
- **Deductions.** A line that begins "Less", "Amount paid", "Deposit paid", "Deposit received" or
  "Payment received" is taken off wherever it is. Any other payment or deposit is taken off only
  below a total or a subtotal that the page itself found, and a "Late payment fee" never is. "Disc"
  is a discount only alone, or with a rate or a word such as "trade", so a "Brake disc" is charged.
- **Other dollars.** Where one to three capitals stand straight before a dollar sign, as in
  "-US$10.00" or "(CA$10.00)", a minus or brackets work as they do on a plain "$".
- **Included tax.** A line speaks of included tax if it has a tax's name and "inc", "incl",
  "include", "including", "includes", "included", "inclusive", "with" or "after".
  - It's left out if it names nothing else, having only rates and words such as "amount", "price"
    and "the above". Here a rate is any word that ends in "%", or any number up to 100.
  - It's also left out if it's the next line with any words after a total or an amount due. Even
    there, a line with a quantity and a price counts, and so do "Less deposit incl VAT", "Total inc
    VAT", "Subtotal inc VAT" and "Amount due inc VAT". "This total includes VAT of" doesn't, since
    it ends in "of".
  - Otherwise it counts as it would without its words about tax. So "Delivery (inc VAT)" and "Total
    delivery inc VAT" are charges, "Total paid inc VAT" is a payment, and "Balance inc VAT" is due.
    "Total inc VAT and delivery" and "VAT included in total" are totals.
  - "Total exclusive of VAT" and "Total excluding VAT" are subtotals.

### Sums

The "Sums" list says exactly what was checked.

- **Additions.** Each amount that counts is added into the next subtotal, total or amount due below
  it. Each of those is added into the next that builds on it, which a subtotal of new items doesn't.
  An amount is taken off just when a minus was read on it, or it's a discount or a deduction.
- **A total with nothing counted above it** is taken on trust, as an opening balance. If it's
  announced above the items, it's compared with the one below them.
- **Products.** A line's quantity is multiplied by its price, unless there's a column for tax or
  discount.
  - The quantity's place comes from the order of the headings, and not from how the columns line up.
    It's counted from the line's start if the description comes after it, and otherwise from the
    price.
  - A column such as "Line", "#", "Item no", "Code", "Date" or "Size" has one word. "Unit price",
    "Line total" and "Hours worked" are each one heading. A heading that's unknown, as "UOM" is, or
    may be half of another, as "Item" is in "Item code", has one word or none.
  - If the place can't be told, or holds no quantity, the line is added but isn't multiplied.
  - With no headings, the quantity is the number beside the price, or else the line's first.
- **A tax's rate** is checked when the one tax follows the one subtotal.
- **Matching.** An addition matches only if it's exact. A product or a percentage matches if it's
  the nearest cent, with half a cent going up and signs ignored. A sum with an unreadable figure
  never matches.
- **A sum that you kept or saved** comes back if a fix, a choice or a split changes its figures or
  signs and it's still out, even if a choice only puts them back as they were. Its question then
  leaves the list.

### Warnings

Whenever sums are reported, the closing words and the "Sums" list add each of these that applies.
None of them is a doubt.

- **"No items were found above the subtotal on line 3, so it wasn't checked."** is for a total that
  ends no sum.
- **"No total was found to check."** is said if no sum ends in a total or an amount due. Otherwise,
  amounts that count below the last subtotal, total or amount due get "No total was found for the
  amounts from line 6 on."
- **"Counted as you chose: line 2."** is said while any choice of yours stands, even with no sums. A
  repair's own "Makes the total match" doesn't repeat it.
- **"The total on line 3 may be split by a space. Only 170.00 was read."** is for a *spaced total*.
  That's a subtotal, total or amount due with three digits before its decimals, one space after a
  number of one to three digits, which may have a currency or a comma. The pieces aren't joined.
- **"Left out of the sums: lines 2, 5 and 6."** names each line that has money and doesn't count,
  even on purpose. More than five become "8 lines, from line 2 on", and the list gives each one's
  text. A failed addition says the same before its repairs, of the lines between its total and the
  one before.
  - Money is an amount anywhere on the line, even with letters touching it or an O, I or l in it, as
    in "105.OOT" or "£45/hr". So are "60:00", "60. 00", ".50" and "£ 50", and "60, 00" at a line's
    end.
  - After the label of a subtotal, total or amount due, so is "36 40", or a first number such as
    "3640".
  - A date isn't money, and nor is a number before "%" or "per cent". Where a figure could be
    either, the line is named.

### Doubts about characters

- **O, I or l** is doubted inside a number, where it stands alone between a number's marks, as in
  "1,OOO", and in a word of just O and l, such as "lO".
- **Days.** A digit, then O, I or l, then "st", "nd", "rd" or "th" is a doubt anywhere, in capitals
  too, so "3Oth" is offered as "30th". It needn't be a real day.
- **Labeled numbers.** The labels are those of an invoice, an order or an account, and "ref",
  "quote", "PO", "customer" and "IBAN". One has to be among the three words before the number, or
  end the line just above a number that's alone. After a label, these are doubts too:
  - a single look-alike letter at either end of four or more digits, as in "4031882S";
  - an O, I or l with two or more letters straight before it and a digit straight after, as in
    "INVO0418". In "INVOO418", the first O is doubted once the second is mended.
- **Quantities and rates.** The word in the quantity's place is a doubt if it's made of digits and
  their look-alikes, and has a letter. So is such a rate on a line about tax. "GST" isn't, and nor
  is "lb", "lbs" or "oz" after a number.
- **Damaged amounts.** A line's last word is a damaged amount if it ends in a point or a decimal
  comma and two digits, and would be an amount but for one stray character. On a subtotal, tax,
  total or amount due, the stray may be anywhere. Its sums are unchecked until it can be read.
  - A letter that's taken for a digit anyway, as in "E6O.00", isn't a second stray.
  - A sign, bracket or separator just before an amount, as in ":10.40", is taken as printed. So is a
    mark after a whole amount, as in "10.40*".
  - Anything that could be a date is taken for one: "1.5.40", "Payment due 14/02", and a number
    after a word such as "by", "date" or "number".

### Doubts about references

- A reference is a single word of four or more characters, of which three are digits. A date that's
  written as one word, such as "27-04-18" or "06-Jan-2027", isn't one, but a number straight after
  "Sort code" is.
- Two under the same label are doubted if one digit differs or is missing. A look-alike letter in
  either is then a doubt of its own. A label may end the line just above a number that's alone.
- Where one copy lacks the other's opening letters, or the dash, slash or point after them, just the
  numbers are compared, and a repair leaves each opening. Its button names what the last copy would
  read, and its details give every change. Beside a bare number, an O or an I straight after the
  letters is taken for one of them.
- Copies with different letters, such as "INV-20418" and "CRN-20413", are compared whole, and so is
  one with no label.
- More than five that disagree are taken for a series, which is a doubt with no repair to suggest.

### Repairs

- **For a failed sum,** a repair undoes one slip in one figure: a digit taken for a similar one, a
  decimal point lost from an amount with no comma, or a dollar sign taken for a 5.
- **For a failed addition,** each choice for one line that makes it match is offered too: added,
  taken off or left out. That's for the lines between its total and the one before. A line that's
  left out is tried once with each of its amounts, but not with a whole number. Choices are ranked
  with the repairs, and follow them in a tie.
- **For a sum's one unreadable figure,** each reading of its look-alikes that makes the sum match is
  offered. For a damaged amount, so is each digit or point in the stray's place that does, but never
  with a new leading zero.
- **A word's other readings** stop at 16 of each kind, and you then hear "There are more readings
  than these."
- **Prefixes.** A look-alike inside a number may mean that its opening letters are digits too. The
  readings that keep the letters before its first digit come first, so "GB12345O789" is offered as
  "GB123450789", and then as "68123450789" and "63123450789". An opening of only O, I and l is
  always taken for digits, and so is every look-alike in an amount or a quantity. Once "B2O418"
  becomes "B20418", its B is a doubt only after a label.

### Saying how a line counts

"Count a line" sets the kind, the figure that's the amount, or both, for one line or a run. It can
also return them to the page's reading. You hear what your *choice* would do before you confirm it.

- **A run** covers only the lines in "How each line counts", though any one line can be set. If one
  lacks the figure that it needs, the whole choice is refused. A line that's left out needs none.
- **If you pick no figure,** a line keeps its amount, or the figure that you picked before, or else
  uses its last. **If you pick no kind,** it keeps the one that you set before, or else has the
  page's, so a line that's left out stays out. If an edit then hides it from the page, it keeps the
  kind that it had.
- **Figures** are counted from the line's end, and there's no limit on how many.
  - A figure is an amount, even with one stray, as in "E60.00" or "60:00", or any whole number, such
    as "1,500" or a phone's. A time such as "10:30", or a size such as "1.5L", is a damaged amount.
  - Whatever the page would take for the line's amount is its last figure, even "55.5" or "14/02" on
    a total. Otherwise "2.5", "3x", "A4" and "£45/hr" aren't figures, and nor is ten thousand
    million or more.
  - A number before "%" or "per cent" isn't a figure. Nor is a date, such as "31.01.27", "14/02",
    "31 01 27", or a day or a year beside a month's name. But "Pens 2 10 20" has three figures, and
    "31.01" is an amount.
  - Letters that touch the cents and end the word, as in "225.00T", are set aside, and no longer
    doubted once you set the line. The O of "£1,50O" is taken for a misread zero instead.
- **Signs.** Added is always plus, like an item, and taken off always minus, like a discount. The
  other kinds have the sign that's printed, and "Less" isn't a sign.
- **A line stays multiplied** only while it's added or taken off, with the amount that the page
  chose.
- **A choice is a verdict,** and one Undo takes back a whole run. It isn't counted as a fix, and
  isn't in the text or the questions that you copy. It survives edits to its line, and keeps its
  figure's place from the end. If an edit leaves no figure there, it lapses and you're told, even
  for a line that you left out. Only Undo brings it back.

### Splitting a line

Where the scanner ran two lines together, "Split a line" parts them before the word that you pick.
You first hear both halves, and what that would do to the sums, with the lines numbered as they'd
then be.

- **A word** is whatever stands between spaces or tabs, so a space that doesn't break is part of
  one. The gap before it gives way to the text's first line break, or else a newline.
- **It's refused** for a line with fewer than two words, or if it would add a line or a character
  past the limits. Only a carriage return and a newline, in place of one space or tab, add a
  character.
- **A split is a verdict,** and counts as one fix. Both halves are marked as changed, and your
  earlier marks, choices and settled doubts move down with their lines.
- **A choice on the split line** goes with the half that has its figure, even a choice to leave the
  line out, and the page reads the other half. With no figure it stays on the first half. If its
  figure is no longer one, as "55.5" isn't once it's parted from "Total", it lapses. You hear which
  before you confirm.
- **A doubt stays kept or saved** while it's about the same words in the same places, and for a sum,
  the same signs and shortfall. Any other is open, even if it later reads as one that you had
  settled before the split.
- **A sum that ended on the split line** is compared with the one of its kind on the half that has
  its figure, or else on the other half. With neither, you hear that it's no longer checked.

## Limits

These are the known mistakes, and they're settled as limits. Where a sound invoice is doubted, its
repairs may be wrong too.

### Characters and references

These raise no doubt:
- A misread character that looks ordinary, and is in no sum or repeated reference.
- Two look-alikes side by side, as in "403BB825" or "204SO7", unless both are O, I or l.
- A stray that's like no digit, as in "Account no 4031?825", or the S of "Sort code 20 4S 77".
- An O after just one letter, as in "PO77318", or under another label or none, as in "VAT no
  GBO12345678".
- A day that a letter or another digit touches, as in "3OthJan" and "12Oth", or that has no digit
  left, as "lst".
- Copies that disagree of an IBAN in groups of four, of a short number such as "418", or on lines
  that both have amounts. "A20418" and "20418" are taken to agree.
- "Account no" that disagrees with "Account ref", since "ref" is an invoice's label. It's the same
  for a customer's and an order's.
- Sort codes that differ in two digits, or are written as "20-45-77" and "204677".

These are doubted though they're sound:
- A real letter at a labeled number's end or before its digits, as in "Order ISO9001" or "Invoice
  for Model3".
- "1.45/l", "SI-27-0418", which is offered as "51-27-0418", and 8111, which is taken for the word
  "Bill".
- References that really differ by a digit, as a previous invoice's does. Two to five orders in a
  row are one doubt, whose repairs make them all alike.
- The year of "Date of invoice 6 January 2027", which is compared with the invoice's number and
  other years.

### Amounts, signs and currencies

- A word with two strays, or a space for its point, isn't a damaged amount, and nor is an item's
  "60:00". Its line is left out, or only its last piece counts, and the sums that remain may all
  match.
- A code such as "v1.20" at a line's end is doubted, and holds up its sum until it's edited.
- An amount with a thousands comma that has lost its point, as in "Amount due 1,84250", may not be
  read.
- Thousands that are grouped by spaces, as in "1 200,00", are misread.
- A line counts or doesn't as a whole, so other money on it is ignored, as in "Total 747.50 Amount
  due 147.50".
- "Rs.42.50" isn't an amount, and two such prices may be taken for one reference.
- These aren't read as a minus: "- 5.00", "10.00 (CR)", "CR 10.00", "( 10.00)", "(10.00", "-US
  $10.00", and "CR" in a ruled table, as in "| 7.50 CR |".
- Currencies aren't compared, so pounds, euros and any two dollars are added together.
- The "US" of "US$" is a word of the label, since "VAT$5.00" has the same shape. So "Balance
  US$60.00", "Net US$60.00", "Disc US$6.00" and a "US$60.00" that's alone are added like items.
  "Paper 2 US$4.50 US$9.00" isn't multiplied, and "Paper 9.00 US$" is left out.

### Labels and layout

- A sound invoice is doubted for a "Gift voucher" or "Less sugar jam" that's sold, a "Security
  deposit" below a subtotal, "Balance paid", "Colgate Total", "Total hours 14.00", "Delivered at
  10.30", or "VAT" and "Net" repeated below the total. So it is for an amount due at the top, if the
  first item is a "Tax return" or no total is below. "Count a line" puts most of these right.
- "Please pay invoice 1080" is taken for an amount due, and a repair may overwrite the number. So is
  "Payment due 21ST" below a total, where a capital "ST" is taken for digits, so "2lST" has to be
  retyped as "21ST".
- A real charge that mentions included tax is left out if it's called just "Price inc VAT" or "42
  inc VAT", or is straight after a total. So "Total 50.00 / Delivery inc VAT 6.00 / Amount due
  50.00" matches, and the right 56.00 is doubted. A note such as "Your order includes VAT of" is
  added, unless it's the first after a total.
- "Carried to next page", "Carried down", "Carried-forward", "b/f" and "c/f" are added like items,
  and a real "Piano carried over the bridge" is left out.
- What's carried and brought forward isn't checked, so "Chair 320.00 / Carried forward 820.00 /
  Brought forward 370.00" raises no doubt. A subtotal on a later page covers only the items since
  the last subtotal.
- Totals whose names differ only by a number, as in "Total week 2", are taken for running totals.
- A bare "Service rate" among the items is taken for headings, and loses those above it.
  "Description Weight Amount" isn't recognized as headings.
- Two invoices in one paste are added up as one.

### Quantities and rates

You aren't told which lines weren't multiplied, or that a rate wasn't checked.
- A line isn't multiplied if a one-word column is blank or has more, as in "AB 1234", "6 Jan 2027"
  or "5 kg", or if two numbers could be its quantity. Nor is it under two headings for the price, or
  where "Qty" and "Hours" both have a number.
- A number in a description or a date is taken for the quantity if a blank or an extra word moves it
  into that place. That happens to "10240 12 inch ruler" under "Code Qty Description", and to "Boots
  10" under "Description Size Qty". With no quantity, a word such as "Oil" or "500g" may be doubted
  there.
- With no headings, only O, I and l are looked for in a quantity, so "Paper 2S 2.00 50.00" isn't
  multiplied.
- Quantities of ".5", "1:30" and "0,750" are read as 5, 30 and 750, and "Paper -2 5.00 10.00"
  matches.
- Under "Description Qty Price Amount", "Total 42.50 8.50 51.00" is multiplied like an item.
- A rate isn't checked if its sign stands apart, as in "VAT 20 %", or if it's a discount's. Nor is a
  tax's if a line such as "Net amount due" is taken for a second subtotal.

### Missed and needless warnings

- Money that isn't recognized goes unmentioned: "Toner 60", "Toner 60 00", "Toner 60-00",
  "Paper.50", "Balance due 72", "Amount due 1,84250" and "Total 8?.4?". "Total 3 12 27" and "Pens 3
  .20 .60" are taken for dates. So once one total has been checked, a later one that can't be read
  may pass without a word.
- These are named as money: "Delivered 10:30", "Weight 2.50kg", "Page 2. 10 items", "Total 250
  items", "1.Olives", and a date that's written as "31.01", "Payment due 14 02" or "January 6, 27".
- There's no warning of a space in an item or a tax, of two spaces or a tab, or of "7. 170,00",
  "1,234 567.00" or "71 70.00". So "Total 1 42.50" is read as 42.50 without a word.
- A count before a sound total is warned of, as in "Total 3 170.00". "Balance 7 170.00" and "Net 7
  170.00" are warned of too, but are added up as items.

### Repairs, choices and questions

- There's no search for two wrong digits in one sum, or in a sum with two unreadable figures. So
  with more than four open characters, as in "1B,BBB.BB", the right reading may be cut until the
  other figure is mended, unless another sum finds it. Where a sum matches whatever a figure reads,
  as a tax of 0% does, all its readings are offered.
- A lost point isn't offered for a quantity, a rate or an amount with a comma, and nor is "0,5" for
  a quantity of "8,5".
- A prefix comes first even where it's really digits. Letters after the first digit aren't kept, so
  "GB12O45B" isn't offered as "GB12045B".
- Some lines have to be edited before their figure can be picked. "Rent January 2000" and "Pens 12
  10 27" are taken for dates, "60. 00" and "1 200,00" are two figures each, and ".50" is the whole
  number 50.
- A repair that makes a new figure after the one that you chose, as of the "lO" in "42.50 pack of
  lO", moves your choice to that one.
- Your choices don't change how totals are laid out. A total with nothing counted above it and an
  added line straight below is taken to be announced at the top, and an added line makes the next
  subtotal one of new items.
- A question for your colleague doesn't mention a line that's left out, or a figure's minus.

### Speech, speed and storage

- "Read aloud" speaks the announcements and the forms' previews, but not the names of buttons and
  fields, the lists, or the question on forgetting.
- A total with 100 competing repairs among 300 lines takes about two seconds to announce, and one
  with 999 suggested choices two to seven. A phone bill of 990 calls whose total is out has taken 15
  seconds, and 999 long lines with 999 repairs about 45.
- A browser's crash can lose up to a minute of verdicts, by Stet's guide, though that hasn't been
  tried. Two tabs that save within a few milliseconds may lose one.
- If another tab forgets the invoice, yours goes back to the first screen, says nothing and loses
  the focus. Text that you've pasted but not checked is lost if another tab starts a review.
- You aren't told if a saved review can't be read. Once you start another, the old one stays in the
  browser's storage as "review.unread", and "Forget it" doesn't erase that.
- An earlier version of the page can't open a review that has a choice or a split in it.

## The code

    stet prove && stet test    # checks it
    stet release               # writes the site to site/dist

It's all in site/src, and its comments call the user "she". Only the last two rows here have vars or
views.

| Job | Files |
|-|-|
| Verdicts | review, queue, corrections, refusals, capacity |
| What a word is | words, lookalikes, numbers, dates, rates, damage |
| What a line is | labels, headings, pricing, signs, rows, entries |
| Which lines count | reader, pages, sections, invoice |
| Sums, and what the claims on them mean | sums, ledger, accounting |
| What the sums may have missed | left_out, spaced_totals |
| Doubts and repairs | patterns, readings, mixed, references, repairs, doubts |
| Saying how a line counts | figures, choices, requests, suggestions |
| Splitting a line | split_gaps, split_moves, split_wording |
| Wording | spelling, phrases, offers, briefs, questions, summary, listing, samples |
| State, speech and keys | session, forms, preferences, announcer, voice, voice_choice, copier, keys |
| Views | app, start_screen, doubt_card, tiles, correction_dialog, count_dialog, split_dialog, text_panel, results, exports, help |

The corrected text is never stored. It's worked out from the scan and the list of verdicts.

A subject's tests are in the .tests file of the same name, with any that go through the page at its
end. helpers.tests has what the page tests share, and fixtures.tests what the rest do. app.tests
runs this file's example, so change the two together.

Of Stet's parts, the page uses the look, icons, dialog, toasts, shortcuts and the file button of
uploads. It leaves these:
- code_view marks one range of lines, and the text here needs single words marked and a note in
  words on each line.
- diff_view would show a change from O to 0 by appearance, which is the very trouble.
- data_table has nothing to sort or filter here, and a sum's figures, or how the lines count, are
  quicker to hear as a list.
- combobox picks by typing, and the forms only need the browser's own selects.
- tabs would hide the results from a screen reader's list of headings.
- extra/undo keeps copies of a value, and the saved verdicts are already a history that outlasts a
  reload.
