// The sets of states that one automaton gives to trees, and of prefixes to partly built nodes.
//
// A large set may come up again for every node of a tree, or for every state of another automaton.
// So each is stored once and given a number, and what follows from it is looked up by that number.

import ./id_set { IdSet }
import ./rule_index { PrefixId, RuleIndex, State, Symbol, are_below }

// This is cheap to copy, however large the set is.
pub type Subset { pub readonly number: Size, pub readonly set: Frozen<IdSet> }

pub type Subsets {
  pub readonly index: read RuleIndex,
  pub readonly stored: List<Subset> = [],
  numbers: Map<Frozen<IdSet>, Size> = Map(),

  // The number of a node's set, by its symbol and the numbers of its children's.
  known_nodes: Map<(Text, List<Size>), Size> = Map(),

  // Where some steps lead. Only those that lead to a stored set are kept, so no other set is held.
  known_steps: Map<Step, Reached> = Map(),
}
  claim every number, subset in @stored {
    subset.number == number and @numbers.get(subset.set) == number
  }
  claim every set, number in @numbers { number < @stored.size and @stored[number].set == set }
  claim every node, number in @known_nodes {
    number < @stored.size
      and are_below(node.1, @stored.size)
      and @index.are_node_states(@stored[number].set.ids, node.0, node.1, @stored)
  }
  claim every step, reached in @known_steps {
    step.node < @stored.size
      and step.child < @stored.size
      and is_stored(reached.subset, @stored)
      and reached.is_settled(@index, step.is_whole)
      and reached.follows(@index, @stored[step.node], @stored[step.child])
  }

// `subset` has the prefixes that a node is at, or its states if it's whole, with all its children.
pub data Reached { subset: Subset, prefixes: ProofOnly<IdSet> }

// A node gets its next child, which may make it whole. Each is given by the number of its set.
data Step { node: Size, child: Size, is_whole: Bool }

pub spec fn is_stored(subset: Subset, stored: [Subset]) -> Bool {
  subset.number < stored.size and stored[subset.number] == subset
}

pub spec fn are_stored(subsets: [Subset], stored: [Subset]) -> Bool {
  every subset in subsets { is_stored(subset, stored) }
}

// Whether it has the number that its set is stored under, or else the next one.
pub spec fn is_numbered(subset: Subset, stored: [Subset]) -> Bool {
  is_stored(subset, stored)
    or (subset.number == stored.size and every other in stored { other.set != subset.set })
}

pub spec fn Reached.is_settled(self, index: RuleIndex, is_whole: Bool) -> Bool {
  are_below(@prefixes.ids, index.prefixes.size)
    and if is_whole {
      every state: State {
        @subset.set.ids.has(state) == index.ends_with(@prefixes.ids, state)
      }
    } else {
      @subset.set.ids == @prefixes.ids
    }
}

pub spec fn Reached.follows(self, index: RuleIndex, node: Subset, child: Subset) -> Bool {
  every next: PrefixId {
    @prefixes.ids.has(next) == index.leads_to(node.set.ids, child.set.ids, next)
  }
}

pub fn Subsets.new(index: RuleIndex) -> Subsets {
  claim identical(result.index, index) and result.stored.size == 0

  Subsets { index }
}

fn Subsets.numbered(self, take set: IdSet) -> Subset {
  claim is_numbered(result, @stored) and result.set.value == old set

  shared = Frozen.of(set)
  if @numbers.get(shared) is some(number) { return @stored[number] }
  Subset { number: @stored.size, set: shared }
}

internal fn Subsets.store(edit self, subset: Subset) {
  proved require is_numbered(subset, @stored)
  claim identical(@index, old @index) and (old @stored).is_prefix_of(@stored)
  claim is_stored(subset, @stored)

  if subset.number < @stored.size { return }
  @numbers[subset.set] = subset.number
  @stored.push(subset)
}

// Returns and stores the states of a node. Each of `children` is the position in `subsets` of a
// child's states.
internal fn Subsets.node_states(
  edit self,
  symbol: Str,
  children: [Size],
  subsets: [Subset],
) -> Subset {
  proved require are_below(children, subsets.size) and are_stored(subsets, @stored)
  claim identical(@index, old @index) and (old @stored).is_prefix_of(@stored)
  claim is_stored(result, @stored)
  claim @index.are_node_states(result.set.ids, symbol, children, subsets)

  node = (Text(symbol), children.map(child => subsets[child].number))
  if @known_nodes.get(node) is some(number) { return @stored[number] }
  states = @numbered(@index.node_states(symbol, node.1, @stored))
  @store(states)
  @known_nodes[node] = states.number
  states
}

// The same, but it stores nothing, and its children's sets needn't be stored.
internal fn Subsets.passing_states(
  self,
  symbol: Str,
  children: [Size],
  subsets: [Subset],
) -> Subset {
  proved require are_below(children, subsets.size)
  proved require every subset in subsets { is_numbered(subset, @stored) }
  claim is_numbered(result, @stored)
  claim @index.are_node_states(result.set.ids, symbol, children, subsets)

  node = (Text(symbol), children.map(child => subsets[child].number))
  if @known_nodes.get(node) is some(number) { return @stored[number] }
  @numbered(@index.node_states(symbol, children, subsets))
}

// Returns what a node has before any of its children, without storing it.
internal fn Subsets.after_symbol(self, symbol: Symbol, is_whole: Bool) -> Reached {
  claim is_numbered(result.subset, @stored) and result.is_settled(@index, is_whole)
  claim every at: PrefixId {
    result.prefixes.ids.has(at) == (@index.starts.get(symbol) == at)
  }

  @settled(@index.start(symbol), is_whole)
}

// Returns what a node has after one more child, without storing it, since a search drops most.
internal fn Subsets.after_child(edit self, node: Subset, child: Subset, is_whole: Bool) -> Reached {
  proved require is_stored(node, @stored) and is_stored(child, @stored)
  proved require are_below(node.set.ids, @index.prefixes.size)
  claim identical(@index, old @index) and @stored == old @stored
  claim is_numbered(result.subset, @stored) and result.is_settled(@index, is_whole)
  claim result.follows(@index, node, child)

  step = Step { node: node.number, child: child.number, is_whole }
  if @known_steps.get(step) is some(known) { return known }
  reached = @settled(@index.advance(node.set.value, child.set.value), is_whole)
  if reached.subset.number < @stored.size {
    // There may be a step for each pair of sets, which is too many to keep.
    if @known_steps.size > @index.prefixes.size + @stored.size { @known_steps.clear() }
    @known_steps[step] = reached
  }

  reached
}

fn Subsets.settled(self, take prefixes: IdSet, is_whole: Bool) -> Reached {
  proved require are_below(prefixes.ids, @index.prefixes.size)
  claim is_numbered(result.subset, @stored) and result.is_settled(@index, is_whole)
  claim result.prefixes.ids == (old prefixes).ids

  spec given = prefixes
  subset = @numbered(if is_whole { @index.finish(prefixes) } else { prefixes })
  Reached { subset, prefixes: proof_only(given) }
}
