// Works out the sets of states that one automaton gives to trees, and of prefixes to partly built
// nodes. Each set has a number, as numbering.stet describes, so what follows from it is looked up.

import ./cache { Cache, words_per_entry }
import ./comparisons { Comparisons }
import ./id_set { IdSet, are_below }
import ./merged_links { Links, MergedLinks, are_links_from, follow_links, has_link }
import ./numbering { Numbering, Subset, are_stored, is_stored, is_stored_or_next }
import ./ration { Ration }
import ./rule_index { PrefixId, RuleIndex }
import ./symbol { Symbol }
import ./transition { State }

pub type Subsets {
  pub readonly index: read RuleIndex,
  pub readonly numbering: Numbering = Numbering.new(),
  ration: Ration = Ration.new(),
  comparisons: Comparisons,

  // The nodes whose states are pinned.
  pinned_nodes: Map<NodeKey, Subset> = Map(),
  recent: Recent = Recent {},
}
  claim are_known(@pinned_nodes, @index, @numbering.stored)
    and are_known(@recent.nodes.entries, @index, @numbering.stored)
  claim every step, reached in @recent.steps.entries {
    reached.is_end_of(step, @index, @numbering.stored)
      and @numbering.look_up(reached.subset.set) == reached.subset
  }
  claim @recent.links.agree_with(@index, @numbering.stored)
  claim @comparisons.agree_with(@numbering.stored)

// A node's symbol, and the numbers of its children's sets.
type NodeKey = (Text, List<Size>)

// What may hold or be about a set that's stored briefly, and so is forgotten when those are.
type Recent {
  nodes: Cache<NodeKey, Subset> = Cache.new(),

  // Where some steps lead. Only those that lead to a stored set are here, so no other set is held.
  steps: Cache<Step, Reached> = Cache.new(),
  links: MergedLinks = MergedLinks.new(),
}

// `subset` has the prefixes that a node is at, or its states if it's whole, with all its children.
pub data Reached { subset: Subset, prefixes: ProofOnly<IdSet> }

// A node gets its next child, which may make it whole. Each is given by the number of its set.
data Step { node: Size, child: Size, is_whole: Bool }

spec fn are_known(nodes: Map<NodeKey, Subset>, index: RuleIndex, stored: [Subset]) -> Bool {
  every node, states in nodes {
    is_stored(states, stored)
      and are_below(node.1, stored.size)
      and index.are_node_states(states.set.ids, node.0, node.1, stored)
  }
}

// The same rules apply to a node whether its children's sets are found by position or by number.
proof fn key_has_same_states(
  index: RuleIndex,
  node: NodeKey,
  stored: [Subset],
  children: [Size],
  subsets: [Subset],
  states: Subset,
) {
  require are_below(children, subsets.size) and are_stored(subsets, stored)
  require node.1.size == children.size
    and every i, child in children { node.1[i] == subsets[child].number }
  claim index.are_node_states(states.set.ids, node.0, node.1, stored)
    == index.are_node_states(states.set.ids, node.0, children, subsets)
}

pub spec fn Reached.is_settled(self, index: RuleIndex, is_whole: Bool) -> Bool {
  are_below(@prefixes.ids, index.prefixes.size)
    and if is_whole {
      every state: State {
        @subset.set.ids.has(state) == index.ends_with(@prefixes.ids, state)
      }
    } else {
      @subset.set.ids == @prefixes.ids
    }
}

pub spec fn Reached.follows(self, index: RuleIndex, node: Subset, child: Subset) -> Bool {
  every next: PrefixId {
    @prefixes.ids.has(next) == index.leads_to(node.set.ids, child.set.ids, next)
  }
}

spec fn Reached.is_end_of(self, step: Step, index: RuleIndex, stored: [Subset]) -> Bool {
  step.node < stored.size
    and step.child < stored.size
    and is_stored(@subset, stored)
    and @is_settled(index, step.is_whole)
    and @follows(index, stored[step.node], stored[step.child])
}

pub spec fn Subsets.is_for(self, index: RuleIndex, accepting: IdSet) -> Bool {
  identical(@index, index) and @comparisons.accepting == accepting
}

pub spec fn Subsets.is_grown_from(self, earlier: Subsets) -> Bool {
  @is_for(earlier.index, earlier.comparisons.accepting)
    and earlier.numbering.stored.is_prefix_of(@numbering.stored)
}

pub spec fn Subsets.has_same_sets(self, earlier: Subsets) -> Bool {
  @is_for(earlier.index, earlier.comparisons.accepting)
    and @numbering.stored == earlier.numbering.stored
}

pub spec fn Subsets.has_same_numbers(self, earlier: Subsets) -> Bool {
  @has_same_sets(earlier) and identical(@numbering, earlier.numbering)
}

pub fn Subsets.new(index: RuleIndex, accepting: IdSet) -> Subsets {
  claim result.is_for(index, accepting) and result.numbering.stored.size == 0

  Subsets { index, comparisons: Comparisons(accepting) }
}

internal fn Subsets.pin(edit self, subset: Subset) {
  proved require @numbering.has_numbered(subset)
  claim @is_grown_from(old self)
    and is_stored(subset, @numbering.stored)
    and @numbering.has_numbered(subset)

  @numbering.pin(subset)
}

fn Subsets.store_briefly(edit self, subset: Subset) {
  proved require @numbering.has_numbered(subset)
  claim @is_grown_from(old self)
    and is_stored(subset, @numbering.stored)
    and @numbering.has_numbered(subset)

  if not @numbering.is_new(subset) { return }
  if @numbering.is_full() { @recent = Recent {} }
  @numbering.store_briefly(subset, @room())
}

// The words that each cache may take. This keeps its memory in step with that for the rules and the
// pinned sets.
fn Subsets.room(self) -> Int {
  2 * words_per_entry * (@index.prefixes.size + @index.rules.size + @numbering.pinned_count())
}

// Returns and stores the states of a node. Each of `children` is the position in `subsets` of a
// child's states. They're pinned, unless the node is only partly read and the ration is full.
internal fn Subsets.node_states(
  edit self,
  symbol: Str,
  children: [Size],
  subsets: [Subset],
  is_partial: Bool = false,
) -> Subset {
  proved require are_below(children, subsets.size) and are_stored(subsets, @numbering.stored)
  claim @is_grown_from(old self) and is_stored(result, @numbering.stored)
  claim @index.are_node_states(result.set.ids, symbol, children, subsets)

  if is_partial and @ration.is_over() { @renew_ration() }
  is_brief = is_partial and @ration.is_full()

  node = (Text(symbol), children.map(child => subsets[child].number))
  prove every states: Subset {
    @index.are_node_states(states.set.ids, symbol, node.1, @numbering.stored)
      == @index.are_node_states(states.set.ids, symbol, children, subsets)
  } by {
    key_has_same_states(@index, node, @numbering.stored, children, subsets, states)
  }

  if @pinned_nodes.get(node) is some(known) { return known }
  if is_brief and @recent.nodes.entries.get(node) is some(known) { return known }

  states = @find_states(symbol, children, subsets)
  if is_brief {
    @ration.count(states.set)
    @store_briefly(states)
    @recent.nodes.put(node, states, @room())
  } else {
    if is_partial and not @numbering.has_pinned(states) { @ration.count(states.set) }
    @pin(states)
    @pinned_nodes[node] = states
  }

  states
}

// Unpins the sets of partly read nodes, and lets go of all that may hold one.
fn Subsets.renew_ration(edit self) {
  claim @has_same_sets(old self) and not @ration.is_over()

  @pinned_nodes.clear()
  @recent = Recent {}
  @numbering.forget(@ration.pinned)
  @ration = Ration()
}

fn Subsets.find_states(edit self, symbol: Str, children: [Size], subsets: [Subset]) -> Subset {
  proved require are_below(children, subsets.size) and are_stored(subsets, @numbering.stored)
  claim @is_grown_from(old self) and @numbering.has_numbered(result)
  claim @index.are_node_states(result.set.ids, symbol, children, subsets)

  if not children.any(child => subsets[child].is_large()) {
    return @numbering.numbered(@index.node_states(symbol, children, subsets))
  }

  // Each step is looked up, so that nodes which share a large child share the work on it.
  var node = @after_symbol(Symbol { name: symbol, arity: children.size }, children.is_empty())
  @store_briefly(node.subset)
  for i, child in children {
    invariant @is_grown_from(old self) and is_stored(node.subset, @numbering.stored)
    invariant @numbering.has_numbered(node.subset) and node.is_settled(@index, i == children.size)
    invariant @index.are_prefixes_after(node.prefixes.ids, i, symbol, children, subsets)

    node = @after_child(node.subset, subsets[child], i + 1 == children.size)
    @store_briefly(node.subset)
  }

  node.subset
}

// Returns what a node has before any of its children, without storing it.
internal fn Subsets.after_symbol(self, symbol: Symbol, is_whole: Bool) -> Reached {
  claim @numbering.has_numbered(result.subset) and result.is_settled(@index, is_whole)
  claim every at: PrefixId {
    result.prefixes.ids.has(at) == (@index.starts.get(symbol) == at)
  }

  @settled(@index.start(symbol), is_whole)
}

// Returns what a node has after one more child, without pinning it, since a search drops most.
internal fn Subsets.after_child(edit self, node: Subset, child: Subset, is_whole: Bool) -> Reached {
  proved require is_stored(node, @numbering.stored) and is_stored(child, @numbering.stored)
  proved require are_below(node.set.ids, @index.prefixes.size)
  claim @is_grown_from(old self)
  claim @numbering.has_numbered(result.subset) and result.is_settled(@index, is_whole)
  claim result.follows(@index, node, child)

  step = Step { node: node.number, child: child.number, is_whole }
  if @recent.steps.entries.get(step) is some(known) { return known }
  reached = match @merged_links(node, child) {
    some(links) => @after_links(node, links.value, child, is_whole)
    none => @settled(@index.advance(node.set.value, child.set.value), is_whole)
  }

  was_costly = node.is_large() or child.is_large() or reached.subset.is_large()
  if was_costly or not @numbering.is_new(reached.subset) { @remember(step, reached) }
  reached
}

// The same, by the node's merged links. Children that differ only in states which the node can't
// take share one step.
fn Subsets.after_links(
  edit self,
  node: Subset,
  links: Links,
  child: Subset,
  is_whole: Bool,
) -> Reached {
  proved require is_stored(node, @numbering.stored) and are_links_from(links, @index, node.set.ids)
  claim @is_grown_from(old self)
  claim @numbering.has_numbered(result.subset) and result.is_settled(@index, is_whole)
  claim result.follows(@index, node, child)

  taken = @numbering.numbered(IdSet.of(child.set.ids.filter(state => links.has(state))))
  @store_briefly(taken)
  prove every next: PrefixId {
    @index.leads_to(node.set.ids, taken.set.ids, next)
      == @index.leads_to(node.set.ids, child.set.ids, next)
  }

  step = Step { node: node.number, child: taken.number, is_whole }
  if @recent.steps.entries.get(step) is some(known) { return known }
  prefixes = follow_links(links, taken.set.value)
  prove every next: PrefixId {
    prefixes.ids.has(next) == @index.leads_to(node.set.ids, taken.set.ids, next)
  }

  reached = @settled(prefixes, is_whole)
  @remember(step, reached)
  reached
}

fn Subsets.remember(edit self, step: Step, reached: Reached) {
  proved require step.node < @numbering.stored.size and step.child < @numbering.stored.size
  proved require @numbering.has_numbered(reached.subset)
    and reached.is_settled(@index, step.is_whole)
  proved require reached.follows(
    @index,
    @numbering.stored[step.node],
    @numbering.stored[step.child],
  )
  claim @is_grown_from(old self) and is_stored(reached.subset, @numbering.stored)
  claim @numbering.has_numbered(reached.subset)

  @store_briefly(reached.subset)
  @recent.steps.put(step, reached, @room())
}

fn Subsets.merged_links(edit self, node: Subset, child: Subset) -> Frozen<Links>? {
  proved require is_stored(node, @numbering.stored)
    and are_below(node.set.ids, @index.prefixes.size)
  claim @has_same_sets(old self)
  claim if result is some(links) { are_links_from(links.value, @index, node.set.ids) }

  @recent.links.for_child(@index, node, child, @room(), @numbering.stored)
}

// Returns those of a child's states that a node can take next.
internal fn Subsets.states_taken(edit self, node: Subset, child: Subset) -> IdSet {
  proved require is_stored(node, @numbering.stored)
    and are_below(node.set.ids, @index.prefixes.size)
  claim @has_same_sets(old self)
  claim every state in child.set.ids {
    every at in node.set.ids {
      if @index.takes(at, state) { result.ids.has(state) }
    }
  }

  if @merged_links(node, child) is some(links) {
    prove every at in node.set.ids {
      every state, next in @index.prefixes[at].next { has_link(links.value, state, next) }
    }

    return IdSet.of(child.set.ids.filter(state => links.has(state)))
  }

  IdSet.of(child.set.ids.filter(state => node.set.ids.any(at => @index.takes(at, state))))
}

// Whether one set has every member of another.
internal fn Subsets.has_all(edit self, subset: Subset, other: Subset) -> Bool {
  proved require is_stored_or_next(subset, @numbering.stored)
    and is_stored(other, @numbering.stored)
  claim @has_same_numbers(old self)
  claim result == every id in other.set.ids { subset.set.ids.has(id) }

  @comparisons.has_all(subset, other, @numbering, @room())
}

// Whether one of these states is accepting.
internal fn Subsets.accepts_any(edit self, states: Subset) -> Bool {
  proved require is_stored(states, @numbering.stored)
  claim @has_same_numbers(old self)
  claim result == any id in states.set.ids { @comparisons.accepting.ids.has(id) }

  @comparisons.accepts_any(states, @numbering)
}

fn Subsets.settled(self, take prefixes: IdSet, is_whole: Bool) -> Reached {
  proved require are_below(prefixes.ids, @index.prefixes.size)
  claim @numbering.has_numbered(result.subset) and result.is_settled(@index, is_whole)
  claim result.prefixes.ids == (old prefixes).ids

  spec given = prefixes
  subset = @numbering.numbered(if is_whole { @index.finish(prefixes) } else { prefixes })
  Reached { subset, prefixes: proof_only(given) }
}
