// Compares numbered sets with each other and with an automaton's accepting states. A large set may
// be asked about for every state of another automaton, so the answers are remembered.

import ./cache { Cache }
import ./id_set { IdSet }
import ./numbering { Numbering, Subset, is_stored, is_stored_or_next }

// Each answer is filed by the numbers of the sets that it's about.
pub type Comparisons {
  pub readonly accepting: read IdSet,
  known_to_accept: Map<Size, Bool> = Map(),

  // There may be one of these for each pair of sets, which is too many to keep.
  known_to_have_all: Cache<(Size, Size), Bool> = Cache.new(),
}

pub spec fn Comparisons.agree_with(self, stored: [Subset]) -> Bool {
  (every number, accepts in @known_to_accept {
    number < stored.size and accepts == any id in stored[number].set.ids { @accepting.ids.has(id) }
  })
    and every pair, has_all in @known_to_have_all.entries {
      pair.0 < stored.size
        and pair.1 < stored.size
        and has_all == every id in stored[pair.1].set.ids { stored[pair.0].set.ids.has(id) }
    }
}

pub fn Comparisons.new(accepting: IdSet) -> Comparisons { Comparisons { accepting } }

// Whether one of these states is accepting.
internal fn Comparisons.accepts_any(edit self, states: Subset, numbering: Numbering) -> Bool {
  proved require @agree_with(numbering.stored) and is_stored(states, numbering.stored)
  claim @agree_with(numbering.stored) and @accepting == old @accepting
  claim result == any id in states.set.ids { @accepting.ids.has(id) }

  accepting = @accepting
  @known_to_accept.get_or_insert_by(states.number, () => accepting.has_any(states.set.value))
}

// Whether one set has every member of another.
internal fn Comparisons.has_all(
  edit self,
  subset: Subset,
  other: Subset,
  numbering: Numbering,
  room: Int,
) -> Bool {
  proved require @agree_with(numbering.stored) and room >= 0
  proved require is_stored_or_next(subset, numbering.stored) and is_stored(other, numbering.stored)
  claim @agree_with(numbering.stored) and @accepting == old @accepting
  claim result == every id in other.set.ids { subset.set.ids.has(id) }

  // A new set's number may yet go to another.
  if not other.is_large() or numbering.is_new(subset) { return subset.set.has_all(other.set.value) }

  pair = (subset.number, other.number)
  if @known_to_have_all.entries.get(pair) is some(known) { return known }
  has_all = subset.set.has_all(other.set.value)
  @known_to_have_all.put(pair, has_all, room)
  has_all
}
