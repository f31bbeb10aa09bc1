// Gives each distinct set of states or prefixes a number.
//
// A large set may come up again for every node of a tree, or for every state of another automaton.
// So each is stored once, and what follows from it is looked up by its number.
//
// A *pinned* set gets the same number whenever it comes up. There may be too many sets to pin, so
// those that are only met on the way to others are stored *briefly*, and then forgotten. No number
// is used twice, so a forgotten set still works.

import ./cache { Cache, words_per_entry }
import ./id_set { IdSet }

// A set with no more members than this costs little to go through again.
const few = 64

// This is cheap to copy, however large the set is.
pub type Subset { pub readonly number: Size, pub readonly set: Frozen<IdSet> }

pub fn Subset.is_large(self) -> Bool { @set.ids.size > few }

pub type Numbering {
  pinned: Map<Frozen<IdSet>, Subset> = Map(),
  brief: Cache<Frozen<IdSet>, Subset> = Cache.new(),

  // By its number, each set that was ever stored, and whether it's pinned. That saves hashing a
  // large set to find out.
  pub readonly stored: ProofOnly<List<Subset>> = proof_only([]),
  is_pinned: List<Bool> = [],
}
  claim @is_pinned.size == @stored.size
  claim every number, subset in @stored {
    subset.number == number and @is_pinned[number] == (@pinned.get(subset.set) == subset)
  }
  claim are_filed(@pinned, @stored) and are_filed(@brief.entries, @stored)

pub spec fn is_stored(subset: Subset, stored: [Subset]) -> Bool {
  subset.number < stored.size and stored[subset.number] == subset
}

pub spec fn is_stored_or_next(subset: Subset, stored: [Subset]) -> Bool {
  is_stored(subset, stored) or subset.number == stored.size
}

pub spec fn are_stored(subsets: [Subset], stored: [Subset]) -> Bool {
  every subset in subsets { is_stored(subset, stored) }
}

spec fn are_filed(subsets: Map<Frozen<IdSet>, Subset>, stored: [Subset]) -> Bool {
  every set, subset in subsets { subset.set == set and is_stored(subset, stored) }
}

// What's found by looking up a set.
pub spec fn Numbering.look_up(self, set: Frozen<IdSet>) -> Subset? {
  if @pinned.has(set) { @pinned.get(set) } else { @brief.entries.get(set) }
}

// Whether it has the number that its set is found under, or else the next one. So no set is pinned
// under two numbers, which would count twice against a budget.
pub spec fn Numbering.has_numbered(self, subset: Subset) -> Bool {
  match @look_up(subset.set) {
    some(known) => known == subset
    none => subset.number == @stored.size
  }
}

pub fn Numbering.new() -> Numbering {
  claim result.stored.size == 0

  Numbering {}
}

fn Numbering.next_number(self) -> Size { @is_pinned.size }

pub fn Numbering.pinned_count(self) -> Size { @pinned.size }

// Whether the set has yet to be stored.
pub fn Numbering.is_new(self, subset: Subset) -> Bool {
  claim result == (subset.number >= @stored.size)

  subset.number >= @next_number()
}

pub fn Numbering.has_pinned(self, subset: Subset) -> Bool {
  not @is_new(subset) and @is_pinned[subset.number]
}

// Returns a set with its number, or with the next one if it isn't found. This doesn't store it.
pub fn Numbering.numbered(self, take set: IdSet) -> Subset {
  claim @has_numbered(result) and result.set.value == old set

  shared = Frozen.of(set)
  if @pinned.get(shared) is some(known) { return known }
  if @brief.entries.get(shared) is some(known) { return known }
  Subset { number: @next_number(), set: shared }
}

internal fn Numbering.pin(edit self, subset: Subset) {
  proved require @has_numbered(subset)
  claim (old @stored).is_prefix_of(@stored) and is_stored(subset, @stored) and @has_numbered(subset)

  if @is_new(subset) {
    @is_pinned.push(false)
    @stored = proof_only(@stored + [subset])
  }

  if @is_pinned[subset.number] { return }
  @is_pinned[subset.number] = true
  @pinned[subset.set] = subset
}

// Whether storing one more set briefly will make it forget the others.
pub fn Numbering.is_full(self) -> Bool { @brief.is_full() }

internal fn Numbering.store_briefly(edit self, subset: Subset, room: Int) {
  proved require @has_numbered(subset) and @is_new(subset) and room >= 0
  claim @stored == old @stored + [subset] and @has_numbered(subset)

  @is_pinned.push(false)
  @stored = proof_only(@stored + [subset])
  @brief.put(subset.set, subset, room, words: words_per_entry + subset.set.ids.size)
}

// Forgets these pinned sets, and all the brief ones.
pub fn Numbering.forget(edit self, sets: [Frozen<IdSet>]) {
  claim @stored == old @stored

  for set in sets {
    if @pinned.swap_remove(set) is some(subset) { @is_pinned[subset.number] = false }
  }

  @brief = Cache.new()
}

test "a set has one number until it's forgotten, and no number is used twice" {
  var numbering = Numbering()
  pinned = numbering.numbered(IdSet.of([1, 2]))
  numbering.pin(pinned)
  brief = numbering.numbered(IdSet.of([3]))
  numbering.store_briefly(brief, 100)
  expect numbering.numbered(IdSet.of([3])).number == 1

  numbering.forget([])
  expect numbering.numbered(IdSet.of([2, 1])).number == 0
  expect numbering.numbered(IdSet.of([3])).number == 2

  numbering.forget([pinned.set])
  expect numbering.numbered(IdSet.of([2, 1])).number == 2
}
