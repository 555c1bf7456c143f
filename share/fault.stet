// What an engineer says about a fault.
import ./span { Span }
import ./washer { Compartment }

pub table FaultKind | label: Str {
  dosing            | "Dosing"
  temperature       | "Temperature"
  water             | "Water"
  mechanical        | "Mechanical"
  other             | "Other"
}

pub type Remark = Text
  where not it.is_blank() and it.char_count() <= 300, "Write a few words, in up to 300 characters."

pub data Fault { compartment: Compartment, kind: FaultKind, description: Remark, during: Span }
  where during.is_in_order(), "A fault can't end before it starts."

// Whether the other is this same fault, unless it's shorter.
pub fn Fault.covers(self, other: Fault) -> Bool {
  @compartment == other.compartment
    and @kind == other.kind
    and @description == other.description
    and @during.contains(other.during)
}
