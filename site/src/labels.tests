fn role(label: Str) -> Role { role_of(Phrase(label)) }

expect role(each("Subtotal", "Sub-total", "Sub total", "Net amount", "Total excl VAT", "SUBT0TAL"))
  == :subtotal

expect role(each("Total", "T0TAL", "Grand total", "Total incl VAT", "Total for March")) == :total
expect role(each("Amount due by Friday", "Balance", "Please pay", "Amount to be paid")) == :due
expect role(each("VAT", "Sales tax", "Total VAT")) == :tax
expect role(each("Loyalty discount", "Total discount")) == :discount
expect role(each("Amount paid", "Less deposit", "Payment received")) == :payment
expect role(each("Includes VAT", "Carried forward")) == :remark
expect role(each("Delivery", "Total shipping")) == :charge
expect role(each("", "Wheel balance", "Due diligence", "Net curtains", "Credit card fee")) == :item

expect role(each("Total inc VAT and delivery", "Total delivery and VAT included")) == :total
expect role(each("Less deposit incl VAT", "Total paid inc VAT")) == :payment
