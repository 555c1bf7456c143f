// How a load stands.
pub table Status | label: Str   | tone: Literal {
  washing        | "Washing"    | "primary"
  washed         | "Washed"     | "success"
  held           | "Held"       | "danger"
  released       | "Released"   | "success"
  to_rewash      | "To rewash"  | "warning"
  rewashed       | "Rewashed"   | "muted"  // Its linen has gone in again, under a new number.
  empty          | "Empty"      | "muted"
  struck         | "Struck out" | "muted"
}
