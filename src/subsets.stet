// The sets of states that one automaton gives to trees, and of prefixes to partly built nodes.
//
// A large set may come up again for every node of a tree, or for every state of another automaton.
// So each is stored once and given a number, and what follows from it is looked up by that number.
//
// There may be too many to keep. So the sets that are only met on the way to others are stored
// briefly, and then forgotten. No number is used twice, so a forgotten set still works.

import ./id_set { IdSet }
import ./rule_index { Links, PrefixId, RuleIndex, State, Symbol, are_below, follow_links, has_link }

// A set with no more members than this costs little to go through again.
const few = 64

// About how many words of memory a map takes for an entry that holds a short list.
const words_per_entry = 8

// A node may have a new set after each child, which would be too many to keep. So sets are kept
// until they have this many states.
const partial_states_to_keep = 4_000_000

// They make way for others once this many have been worked out. If that came much sooner, many
// nodes that each need a little more than there's room for would each have to start from nothing.
const partial_states_to_start_again = 8 * partial_states_to_keep

// This is cheap to copy, however large the set is.
pub type Subset { pub readonly number: Size, pub readonly set: Frozen<IdSet> }

pub fn Subset.is_large(self) -> Bool { @set.ids.size > few }

pub type Subsets {
  pub readonly index: read RuleIndex,

  // By its number, each set that was ever stored, and whether it's in `kept`.
  pub readonly stored: ProofOnly<List<Subset>> = proof_only([]),
  is_kept: List<Bool> = [],
  kept: Table = Map(),
  known_nodes: KnownNodes = Map(),
  recent: Recent = Recent {},

  // The kept sets of partly read nodes, and the states in all such sets that have been worked out
  // since they were last forgotten.
  partials: List<Frozen<IdSet>> = [],
  partial_work: Int = 0,
}
  claim @is_kept.size == @stored.size
  claim every number, subset in @stored {
    subset.number == number and @is_kept[number] == (@kept.get(subset.set) == subset)
  }
  claim are_filed(@kept, @stored) and are_filed(@recent.sets, @stored)
  claim are_known(@known_nodes, @index, @stored) and are_known(@recent.nodes, @index, @stored)
  claim every step, reached in @recent.steps {
    reached.is_end_of(step, @index, @stored)
      and look_up(reached.subset.set, @kept, @recent.sets) == reached.subset
  }
  claim every node, links in @recent.links {
    node < @stored.size and @index.are_links_from(links.value, @stored[node].set.ids)
  }
  claim every pair, has_all in @recent.comparisons {
    pair.0 < @stored.size
      and pair.1 < @stored.size
      and has_all == every id in @stored[pair.1].set.ids { @stored[pair.0].set.ids.has(id) }
  }

type Table = Map<Frozen<IdSet>, Subset>

// A node's set, by its symbol and the numbers of its children's.
type KnownNodes = Map<(Text, List<Size>), Subset>

// What's only there to save time, and is forgotten when there's too much of it.
type Recent {
  sets: Table = Map(),
  nodes: KnownNodes = Map(),

  // Where some steps lead. Only those that lead to a stored set are here, so no other set is held.
  steps: Map<Step, Reached> = Map(),

  // For a large set of prefixes, its merged links, or else the work to do before they're worth it.
  links: Map<Size, Frozen<Links>> = Map(),
  work_before_merging: Map<Size, i128> = Map(),

  // Whether one set has all of another.
  comparisons: Map<(Size, Size), Bool> = Map(),

  // About how many more words of memory the sets, nodes and links may take.
  room: i128 = 0,
}

// `subset` has the prefixes that a node is at, or its states if it's whole, with all its children.
pub data Reached { subset: Subset, prefixes: ProofOnly<IdSet> }

// A node gets its next child, which may make it whole. Each is given by the number of its set.
data Step { node: Size, child: Size, is_whole: Bool }

pub spec fn is_stored(subset: Subset, stored: [Subset]) -> Bool {
  subset.number < stored.size and stored[subset.number] == subset
}

pub spec fn is_stored_or_next(subset: Subset, stored: [Subset]) -> Bool {
  is_stored(subset, stored) or subset.number == stored.size
}

pub spec fn are_stored(subsets: [Subset], stored: [Subset]) -> Bool {
  every subset in subsets { is_stored(subset, stored) }
}

spec fn are_filed(subsets: Table, stored: [Subset]) -> Bool {
  every set, subset in subsets { subset.set == set and is_stored(subset, stored) }
}

spec fn are_known(nodes: KnownNodes, index: RuleIndex, stored: [Subset]) -> Bool {
  every node, states in nodes {
    is_stored(states, stored)
      and are_below(node.1, stored.size)
      and index.are_node_states(states.set.ids, node.0, node.1, stored)
  }
}

// What's found by looking up a set.
spec fn look_up(set: Frozen<IdSet>, kept: Table, recent: Table) -> Subset? {
  if kept.has(set) { kept.get(set) } else { recent.get(set) }
}

// Whether it has the number that its set is found under, or else the next one. So no set is kept
// under two numbers, which would count twice against a budget.
pub spec fn Subsets.has_numbered(self, subset: Subset) -> Bool {
  match look_up(subset.set, @kept, @recent.sets) {
    some(known) => known == subset
    none => subset.number == @stored.size
  }
}

pub spec fn Reached.is_settled(self, index: RuleIndex, is_whole: Bool) -> Bool {
  are_below(@prefixes.ids, index.prefixes.size)
    and if is_whole {
      every state: State {
        @subset.set.ids.has(state) == index.ends_with(@prefixes.ids, state)
      }
    } else {
      @subset.set.ids == @prefixes.ids
    }
}

pub spec fn Reached.follows(self, index: RuleIndex, node: Subset, child: Subset) -> Bool {
  every next: PrefixId {
    @prefixes.ids.has(next) == index.leads_to(node.set.ids, child.set.ids, next)
  }
}

spec fn Reached.is_end_of(self, step: Step, index: RuleIndex, stored: [Subset]) -> Bool {
  step.node < stored.size
    and step.child < stored.size
    and is_stored(@subset, stored)
    and @is_settled(index, step.is_whole)
    and @follows(index, stored[step.node], stored[step.child])
}

pub spec fn Subsets.is_grown_from(self, earlier: Subsets) -> Bool {
  identical(@index, earlier.index) and earlier.stored.is_prefix_of(@stored)
}

pub spec fn Subsets.has_same_sets(self, earlier: Subsets) -> Bool {
  identical(@index, earlier.index) and @stored == earlier.stored
}

pub spec fn Subsets.has_same_tables(self, earlier: Subsets) -> Bool {
  @has_same_sets(earlier)
    and identical(@kept, earlier.kept)
    and identical(@recent.sets, earlier.recent.sets)
}

pub fn Subsets.new(index: RuleIndex) -> Subsets {
  claim identical(result.index, index) and result.stored.size == 0

  Subsets { index }
}

internal fn Subsets.numbered(self, take set: IdSet) -> Subset {
  claim @has_numbered(result) and result.set.value == old set

  shared = Frozen.of(set)
  if @kept.get(shared) is some(known) { return known }
  if @recent.sets.get(shared) is some(known) { return known }
  Subset { number: @is_kept.size, set: shared }
}

// Stores a set and keeps it, so that it gets the same number whenever it comes up again.
internal fn Subsets.store(edit self, subset: Subset) {
  proved require @has_numbered(subset)
  claim @is_grown_from(old self) and is_stored(subset, @stored) and @has_numbered(subset)

  if subset.number == @is_kept.size {
    @is_kept.push(false)
    @stored = proof_only(@stored + [subset])
  }

  if @is_kept[subset.number] { return }
  @is_kept[subset.number] = true
  @kept[subset.set] = subset
}

fn Subsets.store_briefly(edit self, subset: Subset) {
  proved require @has_numbered(subset)
  claim @is_grown_from(old self) and is_stored(subset, @stored) and @has_numbered(subset)

  if subset.number < @is_kept.size { return }
  @make_room(words_per_entry + subset.set.ids.size)
  @is_kept.push(false)
  @stored = proof_only(@stored + [subset])
  @recent.sets[subset.set] = subset
}

// This keeps the memory for what's recent in step with that for the rules and the kept sets.
fn Subsets.most_entries(self) -> Int { @index.prefixes.size + @index.rules.size + @kept.size }

fn Subsets.make_room(edit self, words: i128) {
  proved require words >= 0
  claim @has_same_sets(old self)

  if @recent.room <= 0 {
    @recent = Recent { room: 2 * words_per_entry * @most_entries() }
  }

  @recent.room -= words
}

// Returns and keeps the states of a node. Each of `children` is the position in `subsets` of a
// child's states.
internal fn Subsets.node_states(
  edit self,
  symbol: Str,
  children: [Size],
  subsets: [Subset],
) -> Subset {
  proved require are_below(children, subsets.size) and are_stored(subsets, @stored)
  claim @is_grown_from(old self) and is_stored(result, @stored)
  claim @index.are_node_states(result.set.ids, symbol, children, subsets)

  node = (Text(symbol), children.map(child => subsets[child].number))
  if @known_nodes.get(node) is some(known) { return known }
  states = @find_states(symbol, children, subsets)
  @store(states)
  @known_nodes[node] = states
  states
}

// The same for a partly read node, whose states may not be kept.
internal fn Subsets.partial_states(
  edit self,
  symbol: Str,
  children: [Size],
  subsets: [Subset],
) -> Subset {
  proved require are_below(children, subsets.size) and are_stored(subsets, @stored)
  claim @is_grown_from(old self) and is_stored(result, @stored)
  claim @index.are_node_states(result.set.ids, symbol, children, subsets)

  if @partial_work > partial_states_to_start_again { @forget_partials() }
  work = @partial_work
  if work < partial_states_to_keep {
    kept_count = @kept.size
    states = @node_states(symbol, children, subsets)
    if @kept.size > kept_count {
      @partials.push(states.set)
      @partial_work = work + states.set.ids.size
    }

    return states
  }

  node = (Text(symbol), children.map(child => subsets[child].number))
  if @known_nodes.get(node) is some(known) { return known }
  if @recent.nodes.get(node) is some(known) { return known }
  states = @find_states(symbol, children, subsets)
  @store_briefly(states)
  @make_room(words_per_entry)
  @recent.nodes[node] = states
  @partial_work = work + states.set.ids.size
  states
}

fn Subsets.forget_partials(edit self) {
  claim @has_same_sets(old self) and @partial_work == 0

  for set in replace(edit @partials, []) {
    if @kept.swap_remove(set) is some(subset) { @is_kept[subset.number] = false }
  }

  @known_nodes.clear()
  @recent = Recent {}
  @partial_work = 0
}

fn Subsets.find_states(edit self, symbol: Str, children: [Size], subsets: [Subset]) -> Subset {
  proved require are_below(children, subsets.size) and are_stored(subsets, @stored)
  claim @is_grown_from(old self) and @has_numbered(result)
  claim @index.are_node_states(result.set.ids, symbol, children, subsets)

  if not children.any(child => subsets[child].is_large()) {
    return @numbered(@index.node_states(symbol, children, subsets))
  }

  // Each step is looked up, so that nodes which share a large child share the work on it.
  var node = @after_symbol(Symbol { name: symbol, arity: children.size }, children.is_empty())
  @store_briefly(node.subset)
  for i, child in children {
    invariant @is_grown_from(old self) and is_stored(node.subset, @stored)
    invariant @has_numbered(node.subset) and node.is_settled(@index, i == children.size)
    invariant @index.are_prefixes_after(node.prefixes.ids, i, symbol, children, subsets)

    node = @after_child(node.subset, subsets[child], i + 1 == children.size)
    @store_briefly(node.subset)
  }

  node.subset
}

// Returns what a node has before any of its children, without storing it.
internal fn Subsets.after_symbol(self, symbol: Symbol, is_whole: Bool) -> Reached {
  claim @has_numbered(result.subset) and result.is_settled(@index, is_whole)
  claim every at: PrefixId {
    result.prefixes.ids.has(at) == (@index.starts.get(symbol) == at)
  }

  @settled(@index.start(symbol), is_whole)
}

// Returns what a node has after one more child, without keeping it, since a search drops most.
internal fn Subsets.after_child(edit self, node: Subset, child: Subset, is_whole: Bool) -> Reached {
  proved require is_stored(node, @stored) and is_stored(child, @stored)
  proved require are_below(node.set.ids, @index.prefixes.size)
  claim @is_grown_from(old self)
  claim @has_numbered(result.subset) and result.is_settled(@index, is_whole)
  claim result.follows(@index, node, child)

  step = Step { node: node.number, child: child.number, is_whole }
  if @recent.steps.get(step) is some(known) { return known }
  reached = match @merged_links(node, child) {
    some(links) => @after_links(node, links.value, child, is_whole)
    none => @settled(@index.advance(node.set.value, child.set.value), is_whole)
  }

  was_costly = node.is_large() or child.is_large() or reached.subset.is_large()
  if was_costly or reached.subset.number < @is_kept.size { @remember(step, reached) }
  reached
}

// The same, by the node's merged links. Children that differ only in states which the node can't
// take share one step.
fn Subsets.after_links(
  edit self,
  node: Subset,
  links: Links,
  child: Subset,
  is_whole: Bool,
) -> Reached {
  proved require is_stored(node, @stored) and @index.are_links_from(links, node.set.ids)
  claim @is_grown_from(old self)
  claim @has_numbered(result.subset) and result.is_settled(@index, is_whole)
  claim result.follows(@index, node, child)

  taken = @numbered(IdSet.of(child.set.ids.filter(state => links.has(state))))
  @store_briefly(taken)
  prove every next: PrefixId {
    @index.leads_to(node.set.ids, taken.set.ids, next)
      == @index.leads_to(node.set.ids, child.set.ids, next)
  }

  step = Step { node: node.number, child: taken.number, is_whole }
  if @recent.steps.get(step) is some(known) { return known }
  prefixes = follow_links(links, taken.set.value)
  prove every next: PrefixId {
    prefixes.ids.has(next) == @index.leads_to(node.set.ids, taken.set.ids, next)
  }

  reached = @settled(prefixes, is_whole)
  @remember(step, reached)
  reached
}

fn Subsets.remember(edit self, step: Step, reached: Reached) {
  proved require step.node < @stored.size and step.child < @stored.size
  proved require @has_numbered(reached.subset) and reached.is_settled(@index, step.is_whole)
  proved require reached.follows(@index, @stored[step.node], @stored[step.child])
  claim @is_grown_from(old self) and is_stored(reached.subset, @stored)
  claim @has_numbered(reached.subset)

  @store_briefly(reached.subset)

  // There may be a step for each pair of sets, which is too many to keep.
  if @recent.steps.size > @most_entries() { @recent.steps.clear() }
  @recent.steps[step] = reached
}

// Returns the links from all of a node's prefixes, so that a child with few states needn't be tried
// at each. They're only merged once trying children that way has cost about as much.
fn Subsets.merged_links(edit self, node: Subset, child: Subset) -> Frozen<Links>? {
  proved require is_stored(node, @stored) and are_below(node.set.ids, @index.prefixes.size)
  claim @has_same_sets(old self)
  claim if result is some(links) { @index.are_links_from(links.value, node.set.ids) }

  prefixes = node.set.ids
  if not node.is_large() or child.set.ids.size >= prefixes.size { return none }
  if @recent.links.get(node.number) is some(known) { return known }

  link_count = prefixes.sum(at => i128(@index.prefixes[at].next.size))
  edit work = @recent.work_before_merging.get_or_insert(node.number, words_per_entry * link_count)
  if work > 0 {
    work -= prefixes.size
    return none
  }

  links = Frozen.of(@index.links_from(node.set.value))
  @make_room(words_per_entry * links.size + link_count)
  @recent.links[node.number] = links
  links
}

// Returns those of a child's states that a node can take next.
internal fn Subsets.states_taken(edit self, node: Subset, child: Subset) -> IdSet {
  proved require is_stored(node, @stored) and are_below(node.set.ids, @index.prefixes.size)
  claim @has_same_sets(old self)
  claim every state in child.set.ids {
    every at in node.set.ids {
      if @index.takes(at, state) { result.ids.has(state) }
    }
  }

  if @merged_links(node, child) is some(links) {
    prove every at in node.set.ids {
      every state, next in @index.prefixes[at].next { has_link(links.value, state, next) }
    }

    return IdSet.of(child.set.ids.filter(state => links.has(state)))
  }

  IdSet.of(child.set.ids.filter(state => node.set.ids.any(at => @index.takes(at, state))))
}

// Whether one set has every member of another.
internal fn Subsets.has_all(edit self, subset: Subset, other: Subset) -> Bool {
  proved require is_stored_or_next(subset, @stored) and is_stored(other, @stored)
  claim @has_same_tables(old self)
  claim result == every id in other.set.ids { subset.set.ids.has(id) }

  if not other.is_large() or subset.number == @is_kept.size {
    return subset.set.has_all(other.set.value)
  }

  if @recent.comparisons.size > @most_entries() { @recent.comparisons.clear() }
  @recent.comparisons.get_or_insert_by(
    (subset.number, other.number),
    () => subset.set.has_all(other.set.value),
  )
}

fn Subsets.settled(self, take prefixes: IdSet, is_whole: Bool) -> Reached {
  proved require are_below(prefixes.ids, @index.prefixes.size)
  claim @has_numbered(result.subset) and result.is_settled(@index, is_whole)
  claim result.prefixes.ids == (old prefixes).ids

  spec given = prefixes
  subset = @numbered(if is_whole { @index.finish(prefixes) } else { prefixes })
  Reached { subset, prefixes: proof_only(given) }
}
