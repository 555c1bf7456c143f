// Facts about lists of pushes that are in order.
part of meaning

// A proof's list can be too long for std's sorts.
spec fn put_in_order(pushes: [Push]) -> [Push] {
  claim every push: Push { result.has(push) == pushes.has(push) }
  claim is_in_order(result)

  last = pushes.last() else return []
  with_push(put_in_order(pushes[..pushes.size - 1]), last)
}

spec fn with_push(pushes: [Push], added: Push) -> [Push] {
  claim every push: Push { result.has(push) == (push == added or pushes.has(push)) }
  claim if is_in_order(pushes) { is_in_order(result) }

  last = pushes.last() else return [added]
  if last == added { return pushes }
  if comes_before(last, added) { return pushes + [added] }
  with_push(pushes[..pushes.size - 1], added) + [last]
}

// A point in the log.
pub spec type Cut = before(Moment) | through(Moment) | end

pub spec fn Cut.start_of(during: Span) -> Cut { :before(during.start) }

pub spec fn Cut.end_of(during: Span) -> Cut {
  if during.end is some(end) { :through(end) } else { :end }
}

pub spec fn Cut.at(limit: Moment?) -> Cut {
  if limit is some(at) { :before(at) } else { :end }
}

pub spec fn Cut.follows(self, at: Moment) -> Bool {
  match self {
    :before(limit) => at < limit
    :through(limit) => at <= limit
    :end => true
  }
}

// How many of the pushes come before the cut.
pub spec fn Cut.place_in(self, pushes: [Push]) -> Int {
  claim 0 <= result <= pushes.size
  claim if self is :end { result == pushes.size }
  claim if is_in_order(pushes) {
    every i, push in pushes { (i < result) == @follows(push.at) }
  }

  last = pushes.last() else return 0
  if @follows(last.at) { pushes.size } else { @place_in(pushes[..pushes.size - 1]) }
}

// Some of a list's pushes are its end, if they leave out none that come later.
pub proof fn is_the_end_of(some_of: [Push], whole: [Push]) {
  require is_in_order(some_of) and is_in_order(whole)
  require every push in some_of { whole.has(push) }
  require every push in some_of {
    every other in whole {
      if comes_before(push, other) { some_of.has(other) }
    }
  }

  claim some_of.size <= whole.size and some_of == whole[whole.size - some_of.size..]

  if some_of.size > 0 {
    prove whole.has(some_of[some_of.size - 1])
    prove some_of[some_of.size - 1] == whole[whole.size - 1]
    is_the_end_of(some_of[..some_of.size - 1], whole[..whole.size - 1])
  }
}

// The pushes that were made during a span are next to each other in the log.
pub proof fn is_the_stretch(pushes: [Push], all: [Push], during: Span) {
  require is_in_order(pushes) and is_in_order(all)
  require every push: Push { pushes.has(push) == (all.has(push) and during.has(push.at)) }

  spec first = Cut.start_of(during).place_in(all)
  spec end = Cut.end_of(during).place_in(all)
  claim if during.is_in_order() { first <= end and pushes == all[first..end] }

  if during.is_in_order() {
    prove if end < all.size { not Cut.start_of(during).follows(all[end].at) }
    prove first <= end
    prove every push in all[first..end] { pushes.has(push) }
    is_the_end_of(pushes, all[first..end])
    prove if first < end { pushes.has(all[first]) }
  }
}

// To tell which loads a fault touched, it's enough to read from a tunnelful before its start up to
// its end.
pub proof fn the_rest_is_untouched(
  all: [Push],
  first: Int,
  end: Int,
  compartment: Compartment,
  during: Span,
) {
  require is_in_order(all) and during.is_in_order() and first <= end
  require first == max(0, Cut.start_of(during).place_in(all) - washer.compartment_count)
  require end == Cut.end_of(during).place_in(all)
  claim every i in 0..all.size {
    stood_after(all, i + compartment, during)
      == (first <= i < end and stood_after(all[first..end], i - first + compartment, during))
  }

  prove every i in 0..all.size {
    stood_after(all, i + compartment, during)
      == (first <= i < end and stood_after(all[first..end], i - first + compartment, during))
  } by {
    when_it_stood(all, i + compartment, during)
    when_it_stood(all[first..end], i - first + compartment, during)
  }
}

pub proof fn when_it_stood(pushes: [Push], done: Int, during: Span) {
  require is_in_order(pushes) and during.is_in_order()
  claim stood_after(pushes, done, during)
    == (1 <= done <= pushes.size
      and Cut.end_of(during).follows(pushes[done - 1].at)
      and (done == pushes.size or during.start <= pushes[done].at))

  if 1 <= done <= pushes.size and Cut.end_of(during).follows(pushes[done - 1].at) {
    prove during.has(max(during.start, pushes[done - 1].at))
  }
}

pub proof fn a_stretch_shows_all(
  loads: Loads,
  pushes: List<Push>,
  compartment: Compartment,
  during: Span,
) {
  spec all = all_pushes(loads)
  spec first = max(0, Cut.start_of(during).place_in(all) - washer.compartment_count)
  spec end = Cut.end_of(during).place_in(all)

  require during.is_in_order() and first <= end and pushes == all[first..end]
  require pushes.size <= Size.max_items()

  claim every i, push in pushes {
    if tunnel.sat_in(pushes, i, compartment, during) {
      sat_in(loads, push.load, compartment, during)
    }
  }

  claim every load: Int {
    if sat_in(loads, load, compartment, during) {
      any i, push in pushes {
        push.load == load and tunnel.sat_in(pushes, i, compartment, during)
      }
    }
  }

  the_rest_is_untouched(all, first, end, compartment, during)
  prove every i in 0..pushes.size {
    tunnel.sat_in(pushes, i, compartment, during)
      == stood_after(all, first + i + compartment, during)
  } by {
    when_it_stood(pushes, i + compartment, during)
  }

  prove every i, push in all {
    if stood_after(all, i + compartment, during) {
      first <= i < end
        and pushes[i - first] == push
        and tunnel.sat_in(pushes, i - first, compartment, during)
    }
  }

  prove every i, push in pushes { push == all[first + i] }
}
