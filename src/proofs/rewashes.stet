// More loads only push the others out sooner, so they can't make a rewash early.
part of meaning

// Every push is still there, and there's no new rewash.
pub spec fn only_adds_pushes(before: Loads, after: Loads) -> Bool {
  every number: Int {
    if before.row(number) is some(was) {
      after.row(number) is some(now)
        and now.facts.at == was.facts.at
        and (now.strike is none) == (was.strike is none)
        and now.facts.contents.rewash_of() == was.facts.contents.rewash_of()
    } else {
      after.row(number)?.facts.contents is not some(:rewash(_))
    }
  }
}

pub proof fn more_pushes_make_no_rewash_early(before: Loads, after: Loads) {
  claim if only_adds_pushes(before, after) { no_rewash_gets_early(before, after) }

  if only_adds_pushes(before, after) {
    (few, more) = (all_pushes(before), all_pushes(after))
    prove every push in few { is_logged(after, push) and more.has(push) }
    prove every j in 0..few.size {
      every i in 0..j {
        if i + washer.compartment_count < j { was_out_before(after, few[i].load, few[j].load) }
      }
    } by {
      more_pushes_widen_a_gap(few, more, i, j)
    }

    prove every again: Int {
      every earlier: Int {
        if repeats(after, again, earlier) { repeats(before, again, earlier) }
      }
    }
  }
}

spec fn place_of(pushes: [Push], push: Push) -> Int { pushes.find(push) else -1 }

proof fn more_pushes_widen_a_gap(few: [Push], more: [Push], i: Int, j: Int) {
  require is_in_order(few) and is_in_order(more) and 0 <= i <= j < few.size
  require every push in few { more.has(push) }
  claim place_of(more, few[j]) - place_of(more, few[i]) >= j - i
  decreases j

  if i < j { more_pushes_widen_a_gap(few, more, i, j - 1) }
}
