// One customer's weight, by what has become of it.
import ./linen { Kilos }

// `rewashed` is how much has gone in more than once, and `sent` how much is away now. That linen is
// also in one of the other four.
pub data Tally {
  customer: Text,
  washing: Kilos = 0.0,
  held: Kilos = 0.0,
  to_rewash: Kilos = 0.0,
  washed: Kilos = 0.0,
  rewashed: Kilos = 0.0,
  sent: Kilos = 0.0,
}

pub fn Tally.total(self) -> Kilos { @washing + @held + @to_rewash + @washed }
