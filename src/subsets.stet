// The sets of states that one automaton gives to trees.
//
// A large set may come up again for every node of a tree, or for every state of another automaton.
// So each is stored once and given a number, and what follows from it is looked up by that number.

import ./id_set { IdSet }
import ./rule_index { RuleIndex, are_below }

// This is cheap to copy, however large the set is.
pub type Subset { pub readonly number: Size, pub readonly set: Frozen<IdSet> }

pub type Subsets {
  pub readonly index: read RuleIndex,
  pub readonly stored: List<Subset> = [],
  numbers: Map<Frozen<IdSet>, Size> = Map(),

  // The number of a node's set, by its symbol and the numbers of its children's.
  known_nodes: Map<(Text, List<Size>), Size> = Map(),
}
  claim every number, subset in @stored {
    subset.number == number and @numbers.get(subset.set) == number
  }
  claim every set, number in @numbers { number < @stored.size and @stored[number].set == set }
  claim every node, number in @known_nodes {
    number < @stored.size
      and are_below(node.1, @stored.size)
      and @index.are_node_states(@stored[number].set.ids, node.0, node.1, @stored)
  }

pub spec fn is_stored(subset: Subset, stored: [Subset]) -> Bool {
  subset.number < stored.size and stored[subset.number] == subset
}

pub spec fn are_stored(subsets: [Subset], stored: [Subset]) -> Bool {
  every subset in subsets { is_stored(subset, stored) }
}

// Whether it has the number that its set is stored under, or else the next one.
pub spec fn is_numbered(subset: Subset, stored: [Subset]) -> Bool {
  is_stored(subset, stored)
    or (subset.number == stored.size and every other in stored { other.set != subset.set })
}

pub fn Subsets.new(index: RuleIndex) -> Subsets {
  claim identical(result.index, index) and result.stored.size == 0

  Subsets { index }
}

fn Subsets.numbered(self, take set: IdSet) -> Subset {
  claim is_numbered(result, @stored) and result.set.value == old set

  shared = Frozen.of(set)
  if @numbers.get(shared) is some(number) { return @stored[number] }
  Subset { number: @stored.size, set: shared }
}

internal fn Subsets.store(edit self, subset: Subset) {
  proved require is_numbered(subset, @stored)
  claim identical(@index, old @index) and (old @stored).is_prefix_of(@stored)
  claim is_stored(subset, @stored)

  if subset.number < @stored.size { return }
  @numbers[subset.set] = subset.number
  @stored.push(subset)
}

// Returns and stores the states of a node. Each of `children` is the position in `subsets` of a
// child's states.
internal fn Subsets.node_states(
  edit self,
  symbol: Str,
  children: [Size],
  subsets: [Subset],
) -> Subset {
  proved require are_below(children, subsets.size) and are_stored(subsets, @stored)
  claim identical(@index, old @index) and (old @stored).is_prefix_of(@stored)
  claim is_stored(result, @stored)
  claim @index.are_node_states(result.set.ids, symbol, children, subsets)

  node = (Text(symbol), children.map(child => subsets[child].number))
  if @known_nodes.get(node) is some(number) { return @stored[number] }
  states = @numbered(@index.node_states(symbol, node.1, @stored))
  @store(states)
  @known_nodes[node] = states.number
  states
}
