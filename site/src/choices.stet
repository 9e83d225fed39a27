// The ways that a line can count.
import ./rows { Row }

pub table Kind | label: Str {
  added     | "added"
  taken_off | "taken off"
  tax       | "tax"
  subtotal  | "subtotal"
  total     | "total"
  due       | "amount due"
  left_out  | "left out"
}

// How a line with this row counts, in her terms. A line with no row is left out.
pub fn kind_of(row: Row?) -> Kind {
  counted = row else return :left_out
  match counted.role {
    :tax => :tax
    :subtotal => :subtotal
    :total => :total
    :due => :due
    else => if counted.is_negative() { :taken_off } else { :added }
  }
}
