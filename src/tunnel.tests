fn minute(count: Int) -> Moment { Moment.epoch() + 1m * count }

// Load 1 goes in at minute 2, load 2 at minute 4, and so on.
fn steady(count: Int) -> List<Push> {
  List.filled_by(count, i => Push { at: minute(2 * (i + 1)), load: i + 1 })
}

expect occupant([], 1) is none
expect occupant(steady(3), 3) == 1 and occupant(steady(3), 4) is none

test "the thirteenth load pushes the first one out" {
  expect compartment_of(steady(12), 1) == 12
  expect compartment_of(steady(13), 1) is none
  expect compartment_of(steady(13), 13) == 1
}
