// Where each load is, and was. It all follows from a list of pushes, which is always oldest first.
import ../share/washer { Compartment, compartment_count }

// A load went in, and moved all the others one compartment along.
pub data Push { at: Moment, load: Int }

// The load that's in a compartment after all of these pushes.
pub fn occupant(pushes: [Push], compartment: Compartment) -> Int? {
  if compartment > pushes.size { return none }
  pushes[pushes.size - compartment].load
}

pub proof fn a_push_moves_every_load_along(pushes: [Push], compartment: Compartment) {
  require pushes.size > 0 and compartment < compartment_count
  claim occupant(pushes, 1) == pushes[pushes.size - 1].load
  claim occupant(pushes, compartment + 1) == occupant(pushes[..pushes.size - 1], compartment)
}

// Where a load is after all of these pushes, or none if it isn't in the tunnel.
pub fn compartment_of(pushes: [Push], load: Int) -> Compartment? {
  for compartment in 1..=compartment_count {
    if occupant(pushes, compartment) == load { return compartment }
  }

  none
}
