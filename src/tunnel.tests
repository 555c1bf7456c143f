fn minute(count: Int) -> Moment { Moment.epoch() + 1m * count }

// Load 1 goes in at minute 2, load 2 at minute 4, and so on.
fn steady(count: Int) -> List<Push> {
  List.filled_by(count, i => Push { at: minute(2 * (i + 1)), load: i + 1 })
}

expect occupant([], 1) is none
expect occupant(steady(3), 3) == 1 and occupant(steady(3), 4) is none

test "the thirteenth load pushes the first one out" {
  expect compartment_of(steady(12), 1) == 12
  expect compartment_of(steady(13), 1) is none
  expect compartment_of(steady(13), 13) == 1
}

fn minutes(start: Int, end: Int) -> Span { Span { start: minute(start), end: minute(end) } }

// Load 1 is in compartment 3 from minute 6 to minute 8, load 2 from 8 to 10, and so on.
test "a fault touches the loads that sat in its compartment during it" {
  expect stay(steady(20), 0, 3) == minutes(6, 8)
  expect touched(steady(20), 3, minutes(9, 13)) == [2, 3, 4]
  expect touched(steady(20), 3, minutes(0, 5)).is_empty()
}

test "a fault at the instant of a push touches both loads" {
  expect touched(steady(20), 3, minutes(8, 8)) == [1, 2]
}

test "a fault that's still going on touches each load as it gets there" {
  ongoing = Span { start: minute(7), end: none }
  expect touched(steady(2), 3, ongoing).is_empty()
  expect touched(steady(5), 3, ongoing) == [1, 2, 3]
}

test "a load that stands overnight is touched by a fault in the night" {
  expect touched(steady(5), 3, minutes(600, 610)) == [3]
}

test "a load that's pushed straight on by another at the same moment is touched too" {
  together = List.filled_by(3, i => Push { at: minute(5), load: i + 1 })
  expect touched(together, 1, minutes(4, 6)) == [1, 2, 3]
}
