// Linen and faults for a test to record.
import ../../share/fault { Fault }
import ../../share/linen { Customer, Linen, Weight }
import ../../share/span { Span }
import ../../share/washer { Compartment }
import ./clocks { clock }

pub fn towels(customer: Customer, weight: Weight = 50.0) -> Linen {
  Linen { customer, kind: :towels, weight }
}

pub fn dry_pump(compartment: Compartment, start: Str, end: Str?) -> Fault {
  during = Span { start: clock(start), end: end.map(text => clock(text)) }
  Fault { compartment, kind: :dosing, description: "Pump dry", during }
}
