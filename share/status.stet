// How a load stands.
pub table Status | label: Str | tone: Literal {
  washing        | "Washing"  | "primary"
  washed         | "Washed"   | "success"
  held           | "Held"     | "danger"
  empty          | "Empty"    | "muted"
}
