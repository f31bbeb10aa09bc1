// A graph is a list that has, at each position, the positions that its edges lead to.

import ./flags { are_flagged, has_all_flags, is_flagged }
import ./id_set { are_below }

// Whether the roots are flagged, and so is all that a flagged position leads to.
pub spec fn is_closed_under(flags: [Bool], edges: [List<Size>], roots: [Size]) -> Bool {
  are_flagged(roots, flags) and every at, targets in edges {
    if is_flagged(at, flags) { are_flagged(targets, flags) }
  }
}

// Says of each position whether it can be reached from one of the roots.
internal fn reachable(edges: [List<Size>], roots: [Size]) -> List<Bool> {
  proved require are_below(roots, edges.size)
    and every targets in edges { are_below(targets, edges.size) }
  claim result.size == edges.size and is_closed_under(result, edges, roots)
  claim every flags: List<Bool> {
    if is_closed_under(flags, edges, roots) { has_all_flags(flags, result) }
  }

  var is_reached = List.filled(edges.size, false), pending = copy roots
  while pending.pop() is some(at) {
    invariant every root in roots { is_flagged(root, is_reached) or pending.has(root) }
    invariant every from, targets in edges {
      if is_reached[from] {
        every to in targets { is_flagged(to, is_reached) or pending.has(to) }
      }
    }

    invariant every flags: List<Bool> {
      if is_closed_under(flags, edges, roots) {
        has_all_flags(flags, is_reached) and are_flagged(pending, flags)
      }
    }

    decreases (is_reached.count(flag => not flag), pending.size)

    if not is_reached[at] {
      is_reached[at] = true
      pending.extend(edges[at])
    }
  }

  is_reached
}

test "a cycle is followed once, and an edge only forward" {
  expect reachable([[1], [2, 0], [], [2]], [1]) == [true, true, true, false]
}
