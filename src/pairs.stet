// A set of pairs of small numbers, which can be searched from either side.

pub type Pairs { by_left: List<Set<Size>>, by_right: List<Set<Size>> }

pub fn Pairs.new(left_count: Size, right_count: Size) -> Pairs {
  Pairs {
    by_left: List.filled(left_count, Set<Size>()),
    by_right: List.filled(right_count, Set<Size>()),
  }
}

// Returns true if the pair is new.
pub fn Pairs.add(edit self, left: Size, right: Size) -> ignorable Bool {
  @by_left[left].add(right)
  @by_right[right].add(left)
}

// For each pair whose left is a key of `lefts` and whose right is a key of `rights`, returns what
// the two map to. Any of the three may be huge, so each loop goes through the smaller side.
pub fn Pairs.follow(self, lefts: Map<Size, Size>, rights: Map<Size, Size>) -> List<(Size, Size)> {
  if lefts.size <= rights.size { return follow_from(@by_left, lefts, rights) }
  follow_from(@by_right, rights, lefts).map(((right, left)) => (left, right))
}

fn follow_from(
  partners: [Set<Size>],
  near: Map<Size, Size>,
  far: Map<Size, Size>,
) -> List<(Size, Size)> {
  var found = List<(Size, Size)>()
  for key, near_value in near {
    if partners[key].size < far.size {
      for partner in partners[key] {
        if far.get(partner) is some(far_value) { found.push((near_value, far_value)) }
      }
    } else {
      for partner, far_value in far {
        if partners[key].has(partner) { found.push((near_value, far_value)) }
      }
    }
  }

  found
}
