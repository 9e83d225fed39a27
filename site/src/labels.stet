// Works out what an amount is from the English words beside it. Words are compared by their
// outlines, so a misread "T0TAL" is still a total.
import ./lookalikes { outline }
import ./numbers { is_amount, is_currency }
import ./rates { could_be_a_rate }
import ./words { Line, Word, joined }

pub type Role =
  | item
  | charge
  | tax
  | discount
  | payment
  | subtotal
  | total
  | due
  // It repeats money that's counted elsewhere, as "Includes VAT" and "Carried forward" do.
  | remark

// Whether a word can be a label or a figure.
pub fn is_telling(word: Word) -> Bool {
  not is_currency(word.text) and word.text is not "CR" | "DR"
}

pub fn telling_words(line: Line) -> List<Word> { line.words.filter(is_telling) }

// The label of an amount that's alone under these lines. It's the last of them that has any words,
// unless that has an amount of its own.
pub fn label_above(above: [Line]) -> List<Word> {
  words = telling_words(above.last_where(it => not it.words.is_empty()) else return [])
  if words.last_items(1).any(is_amount) { [] } else { words }
}

// Some words, ready to be compared.
pub type Phrase { outlines: List<Text> }

// Percentages all compare alike.
pub fn Phrase.new(text: Str) -> Phrase {
  outlines = text.words()
    .list()
    .map(word => if could_be_a_rate(word) { "%" } else { outline(word).replace("-", "") })
  Phrase { outlines }
}

pub fn phrase_of(words: [Word]) -> Phrase { Phrase(joined(words)) }

pub fn Phrase.find(self, wanted: Phrase) -> Int? {
  @outlines.find_where(it => wanted.outlines.has(it))
}

pub fn Phrase.count(self, wanted: Phrase) -> Int { @outlines.count(it => wanted.outlines.has(it)) }

pub fn Phrase.has_any(self, wanted: Phrase) -> Bool { @find(wanted) is not none }

pub fn Phrase.has_only(self, allowed: Phrase) -> Bool {
  @outlines.all(it => allowed.outlines.has(it))
}

pub fn Phrase.ends_with(self, ending: Phrase) -> Bool { @outlines.ends_with(ending.outlines) }

// Whether one of `second` comes straight after one of `first`.
fn Phrase.has_pair(self, first: Phrase, second: Phrase) -> Bool {
  for at in 1..@outlines.size {
    if first.outlines.has(@outlines[at - 1]) and second.outlines.has(@outlines[at]) { return true }
  }

  false
}

fn Phrase.opening(self) -> Phrase { Phrase { outlines: @outlines.first_items(2).list() } }

fn Phrase.without(self, unwanted: Phrase) -> Phrase {
  Phrase { outlines: @outlines.filter(it => not unwanted.outlines.has(it)) }
}

pub fn Phrase.plus(self, other: Phrase) -> Phrase {
  Phrase { outlines: @outlines + other.outlines }
}

// Its first run of words that has none of these.
fn Phrase.first_run_without(self, unwanted: Phrase) -> Phrase {
  start = @outlines.find_where(it => not unwanted.outlines.has(it)) else @outlines.size
  rest = Phrase { outlines: @outlines[start..].list() }
  Phrase { outlines: rest.outlines.first_items(rest.find(unwanted) else rest.outlines.size).list() }
}

pub const tax_words = Phrase("tax taxes vat gst hst pst cgst sgst igst")
pub const discount_words = Phrase("discount disc rebate voucher coupon")
const disc_word = Phrase("disc")
const short_discount_words = Phrase("disc % total trade cash settlement loyalty staff volume")
const subtotal_words = Phrase("subtotal sub net")
const plain_subtotal = Phrase("subtotal")
pub const total_words = Phrase("total")
const before_words = Phrase("before ex excl excluding exclusive without")
const after_words = Phrase("after inc incl include including includes included inclusive with")
const payment_words = Phrase("paid received deposit prepayment payment payments less advance")
const payment_word = Phrase("payment")
const paid_words = Phrase("paid received less")
const late_word = Phrase("late")
const fee_words = Phrase("fee fees charge charges surcharge processing")
const due_words = Phrase("due payable balance owed outstanding pay be")
const charge_words = Phrase("shipping delivery postage freight carriage handling surcharge tip")
const carried_words = Phrase("carried")
const brought_words = Phrase("brought")
const forward_words = Phrase("forward fwd")
const onward_words = forward_words.plus(Phrase("over"))

const part_words = discount_words.plus(payment_words).plus(charge_words)
const included_tax_words = tax_words.plus(after_words)
const words_about_tax = included_tax_words.plus(Phrase("sales of at rate % per cent percent"))
const and_word = Phrase("and")
const of_word = Phrase("of")

// These don't say what an amount is for.
const nameless_words = Phrase(
  "amount price prices value gross invoice standard reduced added already "
    + "the this above all a and in on is are which"
)

const deduction_openings = [
  "less", "amount paid", "deposit paid", "deposit received", "payment received",
].map(opening => Phrase(opening))

// All that the label of a total is usually made of.
pub const summary_words = Phrase(
  "subtotal sub net total grand gross invoice amount value goods due payable balance owed "
    + "outstanding please pay payment to be paid now remaining on by"
)

pub fn is_carried_forward(label: Phrase) -> Bool { label.has_pair(carried_words, forward_words) }
pub fn is_carried_on(label: Phrase) -> Bool { label.has_pair(carried_words, onward_words) }

// In "Work carried out", the word has nothing to do with the sums.
fn without_idle_carried(label: Phrase) -> Phrase {
  if is_carried_on(label) { label } else { label.without(carried_words) }
}

pub fn is_brought_forward(label: Phrase) -> Bool {
  label.has_any(brought_words) and label.has_any(forward_words)
}

fn speaks_of_included_tax(label: Phrase) -> Bool {
  label.has_any(tax_words) and label.has_any(after_words)
}

// The words that decide how a line counts. "Delivery inc VAT" counts as "Delivery" does.
pub fn deciding_words(label: Phrase) -> Phrase {
  words = without_idle_carried(label)
  if not speaks_of_included_tax(words) or role_by_words(words) is not :remark { return words }
  rest = words.without(words_about_tax)
  if rest.has_only(nameless_words) { words } else { rest }
}

fn opens_as_deduction(label: Phrase) -> Bool {
  deduction_openings.any(opening => label.outlines.starts_with(opening.outlines))
}

// Such a line is taken off wherever it stands.
pub fn is_deduction(label: Phrase) -> Bool { opens_as_deduction(deciding_words(label)) }

// Whether a line that's straight after a total only says what tax that includes. "Total inc VAT"
// is a total there too, but "This total includes VAT of" isn't.
pub fn is_note_on_total(label: Phrase) -> Bool {
  words = without_idle_carried(label)
  speaks_of_included_tax(words)
    and not opens_as_deduction(words)
    and (role_by_words(words) is :remark or words.ends_with(of_word))
}

// "Total delivery inc VAT" is one, but "Total inc VAT and delivery" and "Total (delivery and VAT
// included)" are of the whole.
fn is_total_of_a_part(label: Phrase) -> Bool {
  subject = label.first_run_without(included_tax_words)
  label.has_any(tax_words) and subject.has_any(part_words) and not subject.ends_with(and_word)
}

// None of these says which part of an invoice a total is of.
const whole_words = words_about_tax
  .plus(nameless_words)
  .plus(Phrase("total grand order job running cumulative so far to date page for"))

// What a total is of, as "labour" is in "Total for labour". It's none for a plain total.
pub fn section_named(label: Phrase) -> Phrase? {
  if label.has_only(whole_words) { none } else { label.without(whole_words) }
}

pub fn role_of(label: Phrase) -> Role {
  role = role_by_words(deciding_words(label))
  if role is :payment and is_fee_for_paying(label) { return :charge }

  // "Amount paid by Apple Pay" isn't an amount due, and "Less deposit carried over" isn't a remark.
  if (role.is_a_total() or role is :remark) and is_deduction(label) { :payment } else { role }
}

// "Trade disc 10%" is one, and "Brake disc" isn't.
fn is_discount(label: Phrase) -> Bool {
  label.without(disc_word).has_any(discount_words)
    or (label.has_any(disc_word) and label.has_only(short_discount_words))
}

fn is_fee_for_paying(label: Phrase) -> Bool {
  (label.has_pair(payment_word, fee_words) or label.has_pair(late_word, payment_word))
    and not label.has_any(paid_words)
}

fn role_by_words(label: Phrase) -> Role {
  is_summary = label.opening().has_only(summary_words)
  is_total = label.has_any(total_words)
  if is_carried_on(label) { return :remark }
  if is_summary and label.has_any(subtotal_words) { return :subtotal }
  if label.has_any(plain_subtotal) { return :subtotal }
  if is_total and label.has_any(before_words) { return :subtotal }
  if is_summary and label.has_any(due_words) { return :due }
  if is_total and label.has_any(after_words) and not is_total_of_a_part(label) { return :total }
  if label.has_any(tax_words) {
    return if label.has_any(after_words) { :remark } else { :tax }
  }

  if is_discount(label) { return :discount }
  if label.has_any(payment_words) { return :payment }
  if label.has_any(charge_words) { return :charge }
  if is_total { :total } else { :item }
}

pub fn Role.is_a_total(self) -> Bool { self is :subtotal | :total | :due }
pub fn Role.is_total_or_due(self) -> Bool { self is :total | :due }
pub fn Role.is_tax_or_total(self) -> Bool { self is :tax or @is_a_total() }
