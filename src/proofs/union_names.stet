// What a union's states are called, and why no two are called the same: a new name isn't one that
// either set uses, and its last dot shows which name and number it was made from.

part of automaton

// Whether each name begins with the one that it came from, and equals it if only one set uses that.
spec fn keeps_names(names: [Text], left: [Text], right: [Text]) -> Bool {
  names.size == left.size + right.size
    and (every i, name in left {
      names[i].starts_with(name) and (right.has(name) or names[i] == name)
    })
    and every j, name in right {
      names[left.size + j].starts_with(name) and (left.has(name) or names[left.size + j] == name)
    }
}

spec fn numbers_shared_names(names: [Text], left: [Text], right: [Text]) -> Bool {
  names.size == left.size + right.size and every i in 0..left.size, j in 0..right.size {
    if left[i] == right[j] { are_numbered(left[i], names[i], names[left.size + j]) }
  }
}

// Whether both are `name` with a dot and a number, and the first's number is lower.
spec fn are_numbered(name: [u8], first: [u8], second: [u8]) -> Bool {
  any low: Int, high: Int {
    1 <= low < high and first == with_number(name, low) and second == with_number(name, high)
  }
}

spec fn with_number(name: [u8], number: Int) -> [u8] { name + ['.'] + signed_decimal(number) }

spec fn are_positions_in(positions: Map<Str, State>, names: [Text], done: Int) -> Bool {
  done <= names.size
    and (every i in 0..done { positions.get(names[i]) == i })
    and every name, i in positions { i < done and names[i] == name }
}

spec fn is_renamed_up_to(names: [Text], left: [Text], right: [Text], done: Int) -> Bool {
  spec given = left + right
  names.size == given.size
    and 0 <= done <= left.size
    and (every k in 0..names.size {
      if left[..done].has(given[k]) and right.has(given[k]) {
        stem(names[k]) == given[k] and not given.has(names[k])
      } else {
        names[k] == given[k]
      }
    })
    and every i in 0..done, j in 0..right.size {
      if left[i] == right[j] {
        are_numbered(left[i], names[i], names[left.size + j]) and names[i] != names[left.size + j]
      }
    }
}

// Returns what's before the last dot.
spec fn stem(name: [u8]) -> [u8] {
  claim result.is_prefix_of(name)

  last = name.last() else return []
  if last == '.' { name[..name.size - 1] } else { stem(name[..name.size - 1]) }
}

spec fn are_taken(name: [u8], after: Int, last: Int, taken: [Str]) -> Bool {
  every number in after + 1..last + 1 {
    any used in taken { used == with_number(name, number) }
  }
}

proof fn few_numbers_are_taken(name: [u8], after: Int, last: Int, taken: [Str]) {
  require after <= last and are_taken(name, after, last, taken)
  claim last - after <= taken.size

  pigeonhole(
    range_list(after + 1, last + 1),
    number => with_number(name, number),
    taken.map(used => used.bytes),
  )
}
