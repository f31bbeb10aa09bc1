// A growing list of sets, which can say quickly whether one of them is a subset of a given set.

import ./id_set { IdSet }
import ./numbering { Subset, are_stored, is_stored_or_next }
import ./subsets { Subsets }

// The sets are filed in a search tree, each at the end of a path made of its first few members. So
// a search for subsets only has to follow the members of the set that it was given.
pub type SetFamily { pub readonly sets: List<Subset> = [], branches: List<Branch> = [] }
  claim are_linked(@branches, @sets.size)

// `set` is a position in `sets`, and `next` leads from a member to a position in `branches`.
type Branch { set: Size, next: Map<Size, Size> = Map() }

// Whether each branch has one of the sets, and leads only to later branches.
spec fn are_linked(branches: [Branch], set_count: Int) -> Bool {
  every at, branch in branches {
    branch.set < set_count and every _, next in branch.next { at < next < branches.size }
  }
}

pub fn SetFamily.new() -> SetFamily {
  claim result.sets.size == 0

  SetFamily {}
}

pub fn SetFamily.add(edit self, take subset: Subset) {
  claim @sets == old @sets + [old subset]

  file(edit @branches, subset.set.value, @sets.size)
  @sets.push(subset)
}

fn file(edit branches: List<Branch>, set: IdSet, position: Size) {
  proved require are_linked(branches, position)
  claim are_linked(branches, position + 1)

  if branches.is_empty() { return branches.push(Branch { set: position }) }
  var at: Size = 0
  for id in set.ids {
    at = branches[at].next.get_or_insert(id, branches.size)
    if at == branches.size { return branches.push(Branch { set: position }) }
  }

  // The path is the whole set, so the one that's filed here has it as a subset, and isn't needed.
  branches[at].set = position
}

pub fn SetFamily.has_subset_of(self, asked: Subset, edit subsets: Subsets) -> Bool {
  proved require is_stored_or_next(asked, subsets.numbering.stored)
    and are_stored(@sets, subsets.numbering.stored)
  claim subsets.has_same_numbers(old subsets)
  claim if result {
    any subset in @sets {
      every id in subset.set.ids { asked.set.ids.has(id) }
    }
  }

  if @branches.is_empty() { return false }
  set = asked.set.value
  var pending: List<Size> = [0]
  while pending.pop() is some(at) {
    invariant subsets.has_same_numbers(old subsets)
    invariant every later in pending { later < @branches.size }
    decreases pending.sum(later => most_visits(set.ids.size, @branches.size - later))

    branch = @branches[at]
    if subsets.has_all(asked, @sets[branch.set]) { return true }
    spec others = pending
    set.look_up_in(branch.next, edit pending)
    proof later_branches_need_fewer_visits(others, pending, at, set.ids.size, @branches.size)
  }

  false
}

// A loose limit on the branches that a search visits, which is only here to show that it ends.
spec fn most_visits(fan_out: Size, depth: Int) -> Int {
  claim result >= 1
  decreases max(depth, 0)

  if depth <= 0 { 1 } else { 1 + fan_out * most_visits(fan_out, depth - 1) }
}

proof fn visits_grow_with_depth(fan_out: Size, low: Int, high: Int) {
  require low <= high
  claim most_visits(fan_out, low) <= most_visits(fan_out, high)
  decreases max(low, 0)

  if low > 0 { visits_grow_with_depth(fan_out, low - 1, high - 1) }
}

proof fn later_branches_need_fewer_visits(
  others: [Size],
  pending: [Size],
  at: Size,
  fan_out: Size,
  count: Size,
) {
  require at < count and others.is_prefix_of(pending) and pending.size <= others.size + fan_out
  require every later in pending[others.size..] { later > at }
  claim pending.sum(later => most_visits(fan_out, count - later))
    < others.sum(later => most_visits(fan_out, count - later)) + most_visits(fan_out, count - at)

  spec added = pending[others.size..]
  spec most = most_visits(fan_out, count - at - 1)
  prove every later in added { most_visits(fan_out, count - later) <= most } by {
    visits_grow_with_depth(fan_out, count - later, count - at - 1)
  }

  prove added.sum(later => most_visits(fan_out, count - later)) <= added.size * most
  prove added.size * most <= fan_out * most
  prove pending == others + added
}
