// Works out what an amount is from the English words beside it. Words are compared by their
// outlines, so a misread "T0TAL" is still a total.
import ./lookalikes { outline }

pub type Role =
  | item
  | charge
  | tax
  | discount
  | payment
  | subtotal
  | total
  | due
  // It repeats money that's counted elsewhere, as "Includes VAT" and "Carried forward" do.
  | remark

// Some words, ready to be compared.
pub type Phrase { outlines: List<Text> }

pub fn Phrase.new(text: Str) -> Phrase {
  Phrase { outlines: text.words().list().map(word => outline(word).replace("-", "")) }
}

pub fn Phrase.find(self, wanted: Phrase) -> Int? {
  @outlines.find_where(it => wanted.outlines.has(it))
}

pub fn Phrase.count(self, wanted: Phrase) -> Int { @outlines.count(it => wanted.outlines.has(it)) }

pub fn Phrase.has_any(self, wanted: Phrase) -> Bool { @find(wanted) is not none }

pub fn Phrase.has_only(self, allowed: Phrase) -> Bool {
  @outlines.all(it => allowed.outlines.has(it))
}

pub fn Phrase.ends_with(self, ending: Phrase) -> Bool { @outlines.ends_with(ending.outlines) }

fn Phrase.opening(self) -> Phrase { Phrase { outlines: @outlines.first_items(2).list() } }

pub const tax_words = Phrase("tax taxes vat gst hst pst cgst sgst igst")
pub const discount_words = Phrase("discount disc rebate voucher coupon")
const subtotal_words = Phrase("subtotal sub net")
const plain_subtotal = Phrase("subtotal")
const total_words = Phrase("total")
const before_words = Phrase("before ex excl excluding without")
const after_words = Phrase("after inc incl including includes included with")
const payment_words = Phrase("paid received deposit prepayment payment payments less advance")
const due_words = Phrase("due payable balance owed outstanding pay be")
const charge_words = Phrase("shipping delivery postage freight carriage handling surcharge tip")
const carried_words = Phrase("carried")
const brought_words = Phrase("brought")
const forward_words = Phrase("forward fwd")

const deduction_openings = [
  "less", "amount paid", "deposit paid", "deposit received", "payment received",
].map(opening => Phrase(opening))

// All that the label of a total is usually made of.
pub const summary_words = Phrase(
  "subtotal sub net total grand gross invoice amount value goods due payable balance owed "
    + "outstanding please pay payment to be paid now remaining on by"
)

pub fn is_carried_forward(label: Phrase) -> Bool {
  label.has_any(carried_words) and label.has_any(forward_words)
}

pub fn is_brought_forward(label: Phrase) -> Bool {
  label.has_any(brought_words) and label.has_any(forward_words)
}

// Such a line is taken off wherever it stands.
pub fn is_deduction(label: Phrase) -> Bool {
  deduction_openings.any(opening => label.outlines.starts_with(opening.outlines))
}

pub fn role_of(label: Phrase) -> Role {
  role = role_by_words(label)

  // "Amount paid by Apple Pay" isn't an amount due, and "Less deposit incl VAT" isn't a remark.
  if (role.is_a_total() or role is :remark) and is_deduction(label) { :payment } else { role }
}

fn role_by_words(label: Phrase) -> Role {
  is_summary = label.opening().has_only(summary_words)
  is_total = label.has_any(total_words)
  if label.has_any(carried_words) { return :remark }
  if is_summary and label.has_any(subtotal_words) { return :subtotal }
  if label.has_any(plain_subtotal) { return :subtotal }
  if is_total and label.has_any(before_words) { return :subtotal }
  if is_summary and label.has_any(due_words) { return :due }
  if is_total and label.has_any(after_words) { return :total }
  if label.has_any(tax_words) {
    return if label.has_any(after_words) { :remark } else { :tax }
  }

  if label.has_any(discount_words) { return :discount }
  if label.has_any(payment_words) { return :payment }
  if label.has_any(charge_words) { return :charge }
  if is_total { :total } else { :item }
}

pub fn Role.is_a_total(self) -> Bool { self is :subtotal | :total | :due }
pub fn Role.is_tax_or_total(self) -> Bool { self is :tax or @is_a_total() }
