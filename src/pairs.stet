// A set of pairs of small numbers, which can be searched from either side.

pub type Pairs { by_left: List<Set<Size>>, by_right: List<Set<Size>> }
  claim every left: Size, right: Size {
    links(@by_left, left, right) == links(@by_right, right, left)
  }

spec fn links(partners: [Set<Size>], from: Size, to: Size) -> Bool {
  from < partners.size and partners[from].has(to)
}

pub spec fn Pairs.has(self, left: Size, right: Size) -> Bool { links(@by_left, left, right) }

// Each side's numbers have to be below these.
pub spec fn Pairs.limits(self) -> (Int, Int) { (@by_left.size, @by_right.size) }

// The number of pairs that could still be added.
pub spec fn Pairs.missing(self) -> Int {
  claim result >= 0

  @by_left.sum(rights => missing_from(rights, @by_right.size))
}

spec fn missing_from(set: Set<Size>, limit: Size) -> Int {
  claim result >= 0
  decreases limit

  if limit == 0 { return 0 }
  missing_from(set, limit - 1) + if set.has(limit - 1) { 0 } else { 1 }
}

proof fn one_less_is_missing(before: Set<Size>, after: Set<Size>, added: Size, limit: Size) {
  require every id: Size { after.has(id) == (before.has(id) or id == added) }
  claim missing_from(after, limit)
    == missing_from(before, limit) - if added < limit and not before.has(added) { 1 } else { 0 }
  decreases limit

  if limit > 0 { one_less_is_missing(before, after, added, limit - 1) }
}

pub fn Pairs.new(left_count: Size, right_count: Size) -> Pairs {
  claim result.limits().0 == left_count and result.limits().1 == right_count
  claim every left: Size, right: Size { not result.has(left, right) }

  Pairs {
    by_left: List.filled(left_count, Set<Size>()),
    by_right: List.filled(right_count, Set<Size>()),
  }
}

// Returns true if the pair is new.
internal fn Pairs.add(edit self, left: Size, right: Size) -> ignorable Bool {
  proved require left < @limits().0 and right < @limits().1
  claim @limits() == (old self).limits()
  claim @missing() == (old self).missing() - if result { 1 } else { 0 }
  claim result == not (old self).has(left, right)
  claim every a: Size, b: Size {
    @has(a, b) == ((old self).has(a, b) or (a == left and b == right))
  }

  @by_left[left].add(right)
  proof one_less_is_missing((old @by_left)[left], @by_left[left], right, @by_right.size)
  @by_right[right].add(left)
}

// For each pair whose left is a key of `lefts` and whose right is a key of `rights`, returns what
// the two map to. Any of the three may be huge, so each loop goes through the smaller side.
internal fn Pairs.follow(
  self,
  lefts: Map<Size, Size>,
  rights: Map<Size, Size>,
) -> List<(Size, Size)> {
  proved require every left, _ in lefts { left < @limits().0 }
  proved require every right, _ in rights { right < @limits().1 }
  claim every left, a in lefts {
    every right, b in rights {
      if @has(left, right) { result.has((a, b)) }
    }
  }

  claim every pair in result {
    any left, a in lefts {
      any right, b in rights { @has(left, right) and pair == (a, b) }
    }
  }

  if lefts.size <= rights.size { return follow_from(@by_left, lefts, rights) }
  follow_from(@by_right, rights, lefts).map(((right, left)) => (left, right))
}

fn follow_from(
  partners: [Set<Size>],
  near: Map<Size, Size>,
  far: Map<Size, Size>,
) -> List<(Size, Size)> {
  proved require every key, _ in near { key < partners.size }
  claim every key, a in near { has_partners(result, partners, key, a, far) }
  claim are_linked(result, partners, near, far)

  var found = List<(Size, Size)>()
  for key, near_value in near {
    found.append(values_at(far, partners[key]).map(far_value => (near_value, far_value)))
  }

  found
}

fn values_at(map: Map<Size, Size>, keys: Set<Size>) -> List<Size> {
  claim every key, value in map {
    if keys.has(key) { result.has(value) }
  }

  claim every found in result {
    any key, value in map { keys.has(key) and value == found }
  }

  var values = List<Size>()
  if keys.size < map.size {
    for key in keys {
      invariant every done, value in map {
        if keys.has(done) and not _rest.has(done) { values.has(value) }
      }

      if map.get(key) is some(value) { values.push(value) }
    }
  } else {
    for key, value in map {
      if keys.has(key) { values.push(value) }
    }
  }

  values
}

spec fn has_partners(
  found: [(Size, Size)],
  partners: [Set<Size>],
  key: Size,
  a: Size,
  far: Map<Size, Size>,
) -> Bool {
  every partner, b in far {
    if links(partners, key, partner) { found.has((a, b)) }
  }
}

spec fn are_linked(
  found: [(Size, Size)],
  partners: [Set<Size>],
  near: Map<Size, Size>,
  far: Map<Size, Size>,
) -> Bool {
  every pair in found {
    any key, a in near {
      any partner, b in far { links(partners, key, partner) and pair == (a, b) }
    }
  }
}
