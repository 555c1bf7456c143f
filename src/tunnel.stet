// Where each load is, and was. It all follows from a list of pushes, which is always oldest first.
import ../share/span { Span }
import ../share/washer { Compartment, compartment_count }

// A load went in, and moved all the others one compartment along.
pub data Push { at: Moment, load: Int }

// The load that's in a compartment after all of these pushes.
pub fn occupant(pushes: [Push], compartment: Compartment) -> Int? {
  if compartment > pushes.size { return none }
  pushes[pushes.size - compartment].load
}

pub proof fn a_push_moves_every_load_along(pushes: [Push], compartment: Compartment) {
  require pushes.size > 0 and compartment < compartment_count
  claim occupant(pushes, 1) == pushes[pushes.size - 1].load
  claim occupant(pushes, compartment + 1) == occupant(pushes[..pushes.size - 1], compartment)
}

// Where a load is after all of these pushes, or none if it isn't in the tunnel.
pub fn compartment_of(pushes: [Push], load: Int) -> Compartment? {
  claim if result is some(found) {
    occupant(pushes, found) == load
  } else {
    every compartment: Compartment { occupant(pushes, compartment) != load }
  }

  for compartment in 1..=compartment_count {
    if occupant(pushes, compartment) == load { return compartment }
  }

  none
}

// When the load that went in at `pushes[index]` sat in a compartment, or none if it hasn't got
// there.
pub fn stay(pushes: [Push], index: Size, compartment: Compartment) -> Span? {
  arrival = try pushes.get(index + compartment - 1)
  Span { start: arrival.at, end: pushes.get(index + compartment)?.at }
}

pub fn sat_in(pushes: [Push], index: Size, compartment: Compartment, during: Span) -> Bool {
  stay(pushes, index, compartment) is some(there) and there.overlaps(during)
}

// The loads that sat in a compartment at any time in a span, in the order that they went in.
pub fn touched(pushes: [Push], compartment: Compartment, during: Span) -> List<Int> {
  claim every i in 0..pushes.size {
    if sat_in(pushes, i, compartment, during) { result.has(pushes[i].load) }
  }

  claim every load in result {
    any i in 0..pushes.size {
      pushes[i].load == load and sat_in(pushes, i, compartment, during)
    }
  }

  var loads = List<Int>()
  for i, push in pushes {
    if sat_in(pushes, i, compartment, during) { loads.push(push.load) }
  }

  loads
}

// Stop the clock at any moment of a fault, when `done` pushes have been made. Whatever the strip
// shows in that compartment is among the loads that the fault touched.
pub proof fn no_load_slips_past_a_fault(
  pushes: [Push],
  compartment: Compartment,
  fault: Span,
  at: Moment,
  done: Size,
) {
  require fault.has(at) and done <= pushes.size
  require every i in 0..done { pushes[i].at <= at }
  require every i in done..pushes.size { at <= pushes[i].at }
  claim if occupant(pushes[..done], compartment) is some(load) {
    touched(pushes, compartment, fault).has(load)
  }
}

// The other way round: if a load counts as touched, there was a moment of the fault when the strip
// showed it in that compartment.
pub proof fn no_load_is_touched_by_mistake(
  pushes: [Push],
  index: Size,
  compartment: Compartment,
  fault: Span,
  done: Size,
) {
  require every i in 1..pushes.size { pushes[i - 1].at <= pushes[i].at }
  require fault.is_in_order() and sat_in(pushes, index, compartment, fault)
  require done == index + compartment
  claim done <= pushes.size and occupant(pushes[..done], compartment) == pushes[index].load
  claim any at: Moment {
    fault.has(at) and pushes[done - 1].at <= at and (done == pushes.size or at <= pushes[done].at)
  }
}
