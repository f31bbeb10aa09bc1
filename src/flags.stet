// A set of positions, such as states or nodes, kept as a flag for each.

pub spec fn is_flagged(at: Size, flags: [Bool]) -> Bool { at < flags.size and flags[at] }

pub spec fn are_flagged(positions: [Size], flags: [Bool]) -> Bool {
  every at in positions { is_flagged(at, flags) }
}

pub spec fn has_all_flags(flags: [Bool], others: [Bool]) -> Bool {
  every at in 0..others.size {
    if others[at] { is_flagged(at, flags) }
  }
}
