// Each account has one role, which is saved as its rank. The gap is for roles that are added later,
// since a saved rank can't change its meaning.
pub table Role | rank: Int | label: Str {
  operator     | 0         | "Operator"
  engineer     | 1         | "Engineer"
  lead         | 5         | "Shift lead"
}

pub fn with_rank(rank: Int) -> Role {
  if rank >= Role.lead.rank {
    :lead
  } else if rank >= Role.engineer.rank {
    :engineer
  } else {
    :operator
  }
}

// The rules and the mutations both call `with_rank`, so only this would notice a slip in it.
claim every role: Role { with_rank(role.rank) == role }
