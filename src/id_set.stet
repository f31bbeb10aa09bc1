// Sets of small numbers, kept sorted so that they can be compared and used as keys.

pub type IdSet { pub readonly ids: List<Size> }
  claim @ids.is_sorted()

pub spec fn are_below(ids: [Size], count: Int) -> Bool {
  every id in ids { id < count }
}

pub fn IdSet.of(take ids: List<Size>) -> IdSet {
  claim every id: Size { result.ids.has(id) == (old ids).has(id) }

  ids.sort()
  ids.dedup()
  IdSet { ids }
}

pub fn IdSet.has(self, id: Size) -> Bool {
  claim result == @ids.has(id)

  @ids.get(@ids.partition_point(each_id => each_id < id)) == id
}

pub fn IdSet.has_any(self, other: IdSet) -> Bool {
  claim result == any id in other.ids { @ids.has(id) }

  other.ids.any(id => @has(id))
}

pub fn IdSet.has_all(self, other: IdSet) -> Bool {
  claim result == every id in other.ids { @ids.has(id) }

  other.ids.all(id => @has(id))
}

pub fn IdSet.has_key_of(self, map: Map<Size, Size>) -> Bool {
  claim result == any id in @ids { map.has(id) }

  if map.size < @ids.size { map.any((id, _) => @has(id)) } else { @ids.any(id => map.has(id)) }
}

// Adds to `found` what the map has for each number in this set.
pub fn IdSet.look_up_in(self, map: Map<Size, Size>, edit found: List<Size>) {
  claim every value: Size {
    found.has(value) == ((old found).has(value) or any id in @ids { map.get(id) == value })
  }

  claim (old found).is_prefix_of(found) and found.size <= (old found).size + @ids.size
  claim every value in found[(old found).size..] {
    any id in @ids { map.get(id) == value }
  }

  // Either side may be huge, so go through the smaller one.
  if map.size < @ids.size {
    for id, value in map {
      invariant every seen: Size {
        found.has(seen)
          == ((old found).has(seen)
            or any key in @ids { not _rest.has(key) and map.get(key) == seen })
      }

      if @has(id) { found.push(value) }
    }
  } else {
    for id in @ids {
      if map.get(id) is some(value) { found.push(value) }
    }
  }
}

test "a set has each of its numbers once, and no others" (ids: List<u8>, id: u8) {
  set = IdSet.of(ids.map(each_id => Size(each_id)))
  expect set.has(id) == ids.has(id)
  expect set.ids.size == Set.of(ids).size
}
