// The holds follow from the loads, the faults and the decisions, and from nothing else.
part of meaning

spec fn have_same_loads(a: Loads, b: Loads) -> Bool {
  every number: Int { a.row(number) == b.row(number) }
}

pub spec fn have_same_log(a: State, b: State) -> Bool {
  have_same_loads(a.loads, b.loads)
    and (every number: Int { a.faults.row(number) == b.faults.row(number) })
    and identical(a.decisions, b.decisions)
}

pub proof fn the_same_log_keeps_its_holds(before: State, after: State) {
  claim if have_same_log(before, after) { no_hold_ends(before, after) }

  if have_same_log(before, after) {
    same_loads_make_same_pushes(before.loads, after.loads)
    prove every load: Int { linen_of(before.loads, load) == linen_of(after.loads, load) } by {
      same_contents_keep_the_linen(before.loads, after.loads, load)
      same_contents_keep_the_linen(after.loads, before.loads, load)
    }

    prove every load: Int {
      every cause: Cause {
        is_held_by(before, load, cause) == is_held_by(after, load, cause)
      }
    }
  }
}

pub spec fn keeps_contents(a: Loads, b: Loads) -> Bool {
  every number: Int {
    if a.row(number) is some(was) { b.row(number)?.facts.contents == was.facts.contents }
  }
}

pub proof fn the_same_contents_keep_linen_back(before: State, after: State) {
  claim if keeps_contents(before.loads, after.loads) { kept_back_linen_stays(before, after) }

  if keeps_contents(before.loads, after.loads) {
    prove every load: Int { keeps_its_linen(before.loads, after.loads, load) } by {
      same_contents_keep_the_linen(before.loads, after.loads, load)
    }
  }
}

proof fn same_contents_keep_the_linen(a: Loads, b: Loads, load: Int) {
  require keeps_contents(a, b)
  claim if linen_of(a, load) is some(linen) { linen_of(b, load) == linen }
  decreases max(0, load)

  if a.row(load)?.facts.contents is some(:rewash(earlier)) and 0 < earlier < load {
    same_contents_keep_the_linen(a, b, earlier)
  }
}

proof fn same_loads_make_same_pushes(a: Loads, b: Loads) {
  require have_same_loads(a, b)
  claim all_pushes(a) == all_pushes(b)

  prove every push: Push { all_pushes(a).has(push) == all_pushes(b).has(push) }

  is_the_end_of(all_pushes(a), all_pushes(b))
  is_the_end_of(all_pushes(b), all_pushes(a))
}
