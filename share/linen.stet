// What an operator says about a load.

pub type Kilos = Decimal(1)

// A compartment holds 100 kg, so anything more is a slip of the finger.
pub type Weight = Kilos where 0.0 < it <= 100.0, "Enter a weight from 0.1 to 100 kg."

pub type Customer = Text
  where not it.is_blank() and it.char_count() <= 60, "Enter a customer, in up to 60 characters."

pub table LinenKind | label: Str {
  sheets            | "Sheets"
  pillowcases       | "Pillowcases"
  duvet_covers      | "Duvet covers"
  towels            | "Towels"
  table_linen       | "Table linen"
  scrubs            | "Scrubs"
  workwear          | "Workwear"
  blankets          | "Blankets"
  mixed             | "Mixed"
}

pub data Linen { customer: Customer, kind: LinenKind, weight: Weight }
