// Finds a smallest tree that one automaton accepts and another rejects.
//
// The search builds trees from the leaves up, smallest first, as Dijkstra's algorithm builds paths.
// All that matters about a tree is one state that the left automaton gives it, and the set of all
// that the right one does. Nodes get their children one at a time, so a rule with many children
// doesn't have to be tried on every combination of trees.
//
// A tree is dropped if one that's no larger has the same left state and a subset of its right
// states, since that one makes a counterexample wherever this one would.

part of automaton

// Where the left automaton is: at a whole tree's state, or partway through a node's children.
type Spot = state(State) | prefix(PrefixId)

// How a candidate was made. The numbers are positions in `Search.kept`.
type Origin = symbol(Text) | child_added(Size, Size)

// A tree, or a node that lacks its last children. `right` has every state of the right automaton
// that a tree has, or every prefix that such a node is at.
type Candidate { spot: Spot, right: IdSet, node_count: big.Nat, origin: Origin }

// The candidates that were kept at one spot, as their `right` sets and their positions in `kept`.
type Kept { family: SetFamily = SetFamily.new(), positions: List<Size> = [] }

type Search {
  left: read Automaton,
  right: read Automaton,
  continued: List<Map<PrefixId, PrefixId>>,
  max_states: Size?,
  queue: Heap<Candidate> = Heap(),

  // The states of the search, each with the fewest nodes that it has been reached by.
  fewest_nodes: Map<(Spot, List<Size>), big.Nat> = Map(),
  kept: List<Candidate> = [],
  at_state: List<Kept>,
  at_prefix: List<Kept>,
}

// Returns a tree with the fewest nodes, or none if the set is empty. This needs no budget, since it
// visits each rule once.
pub fn Automaton.smallest_example(self) -> Tree? {
  nothing = Automaton([], [])
  var search = Search(self, nothing, none)
  search.run() catch _ { panic("a search with no budget can't exceed it") }
}

fn Search.new(left: Automaton, right: Automaton, max_states: Size?) -> Search {
  Search {
    left,
    right,
    continued: left.index.continued_by(left.names.size),
    max_states,
    at_state: List.filled(left.names.size, Kept {}),
    at_prefix: List.filled(left.index.prefixes.size, Kept {}),
  }
}

fn Search.run(edit self) -> Tree? fails OverBudget {
  for symbol, start in @left.index.starts {
    @arrive(start, @right.index.start(symbol), big.Nat.from_u64(1), :symbol(symbol.name))
  }

  while @queue.pop(comes_first) is some(candidate) {
    if @kept_at(candidate.spot).family.has_subset_of(candidate.right) { continue }
    newest = @kept.size
    @kept_at(candidate.spot).family.add(candidate.right)
    @kept_at(candidate.spot).positions.push(newest)
    @kept.push(candidate)
    if @is_counterexample(@kept[newest]) { return @tree_at(newest) }
    @join_with_kept(newest)
  }

  none
}

// Of two that are the same size, the one with fewer right states may make the other needless.
fn comes_first(a: Candidate, b: Candidate) -> Bool {
  (a.node_count.compare(b.node_count), a.right.ids.size) < (0, b.right.ids.size)
}

fn Search.kept_at(self, spot: Spot) -> edit Kept {
  match spot {
    :state(state) => @at_state[state]
    :prefix(at) => @at_prefix[at]
  }
}

fn Search.is_counterexample(self, candidate: Candidate) -> Bool {
  candidate.spot is :state(state)
    and @left.accepting.has(state)
    and not @right.accepting.has_any(candidate.right)
}

// Makes a new tree the next child of each node that can take it, or gives a new node each tree that
// it can take.
fn Search.join_with_kept(edit self, newest: Size) fails OverBudget {
  match @kept[newest].spot {
    :state(state) => {
      for at, next in copy @continued[state] {
        for node in copy @at_prefix[at].positions { @add_child(node, newest, next) }
      }
    }
    :prefix(at) => {
      for state, next in @left.index.prefixes[at].next {
        for child in copy @at_state[state].positions { @add_child(newest, child, next) }
      }
    }
  }
}

fn Search.add_child(edit self, node: Size, child: Size, next: PrefixId) fails OverBudget {
  right = @right.index.advance(@kept[node].right, @kept[child].right)
  node_count = @kept[node].node_count.add(@kept[child].node_count)
  @arrive(next, right, node_count, :child_added(node, child))
}

// Offers a node that has reached a prefix, or if it has all its children, the trees that it makes.
fn Search.arrive(
  edit self,
  at: PrefixId,
  take right: IdSet,
  take node_count: big.Nat,
  take origin: Origin,
) fails OverBudget {
  prefix = @left.index.prefixes[at]
  if prefix.complete_rules.is_empty() {
    return @offer(Candidate { spot: :prefix(at), right, node_count, origin })
  }

  right_states = @right.index.finish(right)
  for number in prefix.complete_rules {
    spot = Spot.state(@left.index.rules[number].state)
    @offer(Candidate { spot, right: right_states, node_count, origin })
  }
}

fn Search.offer(edit self, take candidate: Candidate) fails OverBudget {
  key = (candidate.spot, candidate.right.ids)
  fewest: read big.Nat? = @fewest_nodes.get(key)
  if fewest is some(nodes) and nodes.compare(candidate.node_count) <= 0 { return }
  if @kept_at(candidate.spot).family.has_subset_of(candidate.right) { return }
  if fewest is none and @max_states == @fewest_nodes.size { fail :states(@fewest_nodes.size) }

  @fewest_nodes[key] = candidate.node_count
  @queue.push(candidate, comes_first)
}

// Builds the tree that a kept candidate stands for.
fn Search.tree_at(self, root: Size) -> Tree {
  // A node keeps its candidate's position, and those that aren't whole trees are never reached.
  nodes = @kept.map(candidate => {
    if candidate.spot is :state(_) { @node_from(candidate.origin) } else { Node { symbol: "" } }
  })

  tree.subtree(nodes, root)
}

fn Search.node_from(self, origin: Origin) -> Node {
  var children = List<Size>(), earlier = origin
  loop {
    match earlier {
      :symbol(symbol) => return Node { symbol, children: children.reversed() }
      :child_added(node, child) => {
        children.push(child)
        earlier = @kept[node].origin
      }
    }
  }
}
