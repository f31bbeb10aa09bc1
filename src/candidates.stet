// The trees that a search for a counterexample has found. See search.stet.

import big
import ./numbering { Subset, is_stored, is_stored_or_next }
import ./rule_index { PrefixId }
import ./set_family { SetFamily }
import ./subsets { Subsets }
import ./transition { State }

// Where the left automaton is: at a whole tree's state, or partway through a node's children.
pub type Spot = state(State) | prefix(PrefixId)

// How a candidate was made. The numbers are positions in `Kept.candidates`.
pub type Origin = symbol(Text) | child_added(Size, Size)

// A tree, or a node that lacks its last children. `right` has every state of the right automaton
// that a tree has, or every prefix that such a node is at.
pub data Candidate { spot: Spot, right: Subset, node_count: big.Nat, origin: Origin }

pub spec fn Candidate.size(self) -> Int { @node_count.value() }

// The candidates that the search builds on.
pub type Kept { pub readonly candidates: List<Candidate> = [], shelves: Map<Spot, Shelf> = Map() }
  claim every spot, shelf in @shelves {
    (every at in shelf.positions { at < @candidates.size and @candidates[at].spot == spot })
      and is_rising(shelf.positions)
      and every set in shelf.family.sets {
        any kept in @candidates { kept.spot == spot and kept.right == set }
      }
  }
  claim every at, kept in @candidates {
    @shelves.get(kept.spot) is some(shelf) and shelf.positions.has(at)
  }

// The candidates at one spot, as their `right` sets and their positions.
type Shelf { family: SetFamily = SetFamily.new(), positions: List<Size> = [] }

pub spec fn is_rising(positions: [Size]) -> Bool {
  every j in 0..positions.size, i in 0..j { positions[i] < positions[j] }
}

pub fn Kept.new() -> Kept {
  claim result.candidates.size == 0

  Kept {}
}

pub fn Kept.add(edit self, take candidate: Candidate) {
  claim @candidates == old @candidates + [old candidate]

  edit shelf = @shelves.get_or_insert(candidate.spot, Shelf {})
  shelf.family.add(candidate.right)
  shelf.positions.push(@candidates.size)
  @candidates.push(candidate)
}

// Returns the positions of the candidates at a spot.
pub fn Kept.positions_at(self, spot: Spot) -> [Size] {
  from self
  claim is_rising(result)
  claim every at: Size {
    result.has(at) == (at < @candidates.size and @candidates[at].spot == spot)
  }

  shelf = @shelves.get(spot) else return []
  shelf.positions
}

// Says whether one that's kept would make a counterexample wherever this candidate would.
pub fn Kept.makes_needless(self, candidate: Candidate, edit subsets: Subsets) -> Bool {
  proved require is_stored_or_next(candidate.right, subsets.numbering.stored)
  proved require every kept in @candidates { is_stored(kept.right, subsets.numbering.stored) }
  claim subsets.has_same_numbers(old subsets)
  claim if result { @covers(candidate.spot, candidate.right.set.ids) }

  @shelves.get(candidate.spot) is some(shelf)
    and shelf.family.has_subset_of(candidate.right, edit subsets)
}

pub spec fn Kept.covers(self, spot: Spot, right: [Size]) -> Bool {
  any kept in @candidates {
    kept.spot == spot and every id in kept.right.set.ids { right.has(id) }
  }
}
