// Finds a smallest tree that one automaton accepts and another rejects.
//
// The search builds trees from the leaves up, smallest first, as Dijkstra's algorithm builds paths.
// All that matters about a tree is one state that the left automaton gives it, and the set of all
// that the right one does. Nodes get their children one at a time, so a rule with many children
// doesn't have to be tried on every combination of trees.
//
// A tree is dropped if one that's no larger has the same left state and a subset of its right
// states, since that one makes a counterexample wherever this one would. joins.stet saves
// building many that would only be dropped.
//
// Candidates wait in frontier.stet, and are kept in candidates.stet. found_tree.stet makes a Tree
// of the one that's found.

part of automaton

type Search { left: read Machine, right: read Machine, kept: Kept = Kept.new(), frontier: Frontier }

// Returns a smallest tree that's in `left` and not in `right`, or none if there's no such tree.
fn smallest_outside(left: Automaton, right: Automaton, max_states: Size?) -> Tree?
    fails OverBudget {
  // Useless states would only use up the budget.
  proved require max_states is none
    or (left.has_no_useless_state() and right.has_no_useless_state())
  claim if fails OverBudget(over) { over.is_one_of(max_states, none) }
  claim if succeeds and result is some(found) { left.has(found) and not right.has(found) }
  claim if succeeds and result is some(found) {
    every tree: Tree {
      if left.has(tree) and not right.has(tree) { found.size() <= tree.size() }
    }
  }

  claim if succeeds and result is none {
    every tree: Tree {
      if left.has(tree) { right.has(tree) }
    }
  }

  proof machine_has_its_trees(left)
  proof machine_has_its_trees(right)
  found = try if are_plain(left, right) {
    left.machine.search_outside(right.machine, max_states)
  } else {
    left.leading().search_outside(right.following(), max_states)
  }

  prove left.has(found) and not right.has(found)  // So the check below is only a second opinion.
  if not left.accepts(found) or right.accepts(found) { panic("the search built a wrong tree") }
  found
}

fn Machine.search_outside(self, right: Machine, max_states: Size?) -> Tree? fails OverBudget {
  proved require @leads(right)
  claim if fails OverBudget(over) { over.is_one_of(max_states, none) }
  claim if succeeds and result is some(found) { @has(found) and not right.has(found) }
  claim every tree: Tree {
    if succeeds and @has(tree) and not right.has(tree) {
      result is some(found) and found.size() <= tree.size()
    }
  }

  frontier = Frontier { max_states, subsets: Subsets(right.index, right.accepting) }
  var search = Search { left: self, right, frontier }
  root = try search.run()
  search.tree_at(root)
}

// Returns the position of the first counterexample that's kept.
fn Search.run(edit self) -> Size? fails OverBudget {
  proved require @kept.candidates.size == 0 and @is_valid()
  claim if fails OverBudget(over) { over.is_one_of(old @frontier.max_states, none) }
  claim if succeeds and old @frontier.max_states is some(limit) {
    @frontier.fewest_nodes.size <= limit
  }

  claim identical(@left, old @left) and identical(@right, old @right)
  claim every tree: Tree {
    if succeeds and @left.has(tree) and not @right.has(tree) {
      result is some(root)
        and root < @kept.candidates.size
        and @kept.candidates[root].size() <= tree.size()
    }
  }

  claim if succeeds and result is some(root) {
    @progress().has_sound_kept()
      and root < @kept.candidates.size
      and @is_counterexample(@kept.candidates[root])
  }

  @offer_symbols()
  var joins = Joins(@left.index, @left.state_count)
  loop {
    // These are why the first counterexample that's kept is a smallest one.
    invariant @is_valid()
      and @has_started()
      and @has_no_counterexample()
      and @has_joined_below(@kept.candidates.size)
    invariant is_smallest_first(@kept.candidates) and @is_noted_in(joins, @kept.candidates.size)
    decreases (@frontier.states_left(), @frontier.turns_left())

    if not @keep_next() { return none }
    newest = @kept.candidates.size - 1
    candidate = @kept.candidates[newest]
    if candidate.spot is :state(state) and @left.accepting.has(state) {
      if not @frontier.subsets.accepts_any(candidate.right) { return newest }
    }

    @join(newest, edit joins)
  }
}

fn Search.keep_next(edit self) -> Bool {
  spec count = (old @kept).candidates.size

  proved require @is_valid() and @has_started() and @has_joined_below(@kept.candidates.size)
  proved require @has_no_counterexample()
  claim identical(self, Search { ..old self, kept: @kept, frontier: @frontier })
  claim @frontier.max_states == old @frontier.max_states
  claim @frontier.subsets.has_same_sets(old @frontier.subsets)
  claim @is_valid() and @has_started() and @has_joined_below(count)
  claim (old @kept).candidates.is_prefix_of(@kept.candidates)
  claim @kept.candidates.size == count + if result { 1 } else { 0 }
  claim @frontier.states_left() == (old @frontier).states_left()
  claim if result {
    @is_largest(count) and @frontier.turns_left() < (old @frontier).turns_left()
  }

  // No counterexample is smaller than what it keeps.
  claim every tree: Tree {
    if @left.has(tree) and not @right.has(tree) {
      result and @kept.candidates[count].size() <= tree.size()
    }
  }

  spec before = self
  has_next = @frontier.move_next_to(edit @kept)
  proof keeping_stays_sound(before.progress(), @progress(), before.frontier.queue.items())
  proof joins_are_kept(before, self, before.kept.candidates.size)
  prove every tree: Tree {
    if before.is_finished_up_to(tree.size()) and before.left.has(tree) { before.right.has(tree) }
  } by {
    finished_search_misses_nothing(before, tree)
  }

  has_next
}

fn Search.offer_symbols(edit self) fails OverBudget {
  proved require @is_valid()
  proved require @kept.candidates.size == 0
  claim if fails OverBudget(over) { over.is_one_of(old @frontier.max_states, none) }
  claim if succeeds { @is_grown_from(old self) and @has_started() }

  for symbol, start in @left.index.starts {
    invariant @is_grown_from(old self)
    invariant every done, at in @left.index.starts {
      _rest.has(done) or @has_offered_symbol(done, at)
    }

    right = @frontier.subsets.after_symbol(symbol, @left.index.prefixes[start].is_whole())
    @arrive(
      start,
      right,
      big.Nat.from_u64(nodes_added(symbol.arity, @left.is_stepwise)),
      :symbol(symbol.name),
    )
  }
}

// A step that goes on with a node doesn't add another.
fn nodes_added(arity: Size, is_stepwise: Bool) -> u64 {
  if is_stepwise and arity > 0 { 0 } else { 1 }
}

spec fn Search.is_counterexample(self, candidate: Candidate) -> Bool {
  candidate.spot is :state(state)
    and @left.accepting.has(state)
    and not @right.accepting.has_any(candidate.right.set.value)
}

// Joins the newest candidate with each earlier one that it has to be.
fn Search.join(edit self, newest: Size, edit joins: Joins) fails OverBudget {
  proved require @is_valid() and @is_noted_in(joins, newest)
  proved require newest == @kept.candidates.size - 1 and is_smallest_first(@kept.candidates)
  proved require @has_joined_below(newest)
  claim if fails OverBudget(over) { over.is_one_of(old @frontier.max_states, none) }
  claim if succeeds { @is_grown_from(old self) and @has_joined_below(newest + 1) }
  claim if succeeds { @is_noted_in(joins, newest + 1) }

  partners = joins.add(newest, @kept, edit @frontier.subsets)
  is_node = @kept.candidates[newest].spot is :prefix(_)
  for done, partner in partners {
    invariant @is_grown_from(old self)
    invariant every other in partners[..done] {
      @has_joined(newest, other) and @has_joined(other, newest)
    }

    spec before = self
    (node, child) = if is_node { (newest, partner) } else { (partner, newest) }
    @add_child(node, child)
    proof each_join_is_kept(before, self)
  }

  proof joins_are_kept(old self, self, newest)
  prove every other in 0..newest { @has_joined(newest, other) and @has_joined(other, newest) } by {
    newest_is_joined(self, partners, newest, other)
  }
}

// Offers a node with a tree as its next child.
fn Search.add_child(edit self, node: Size, child: Size) fails OverBudget {
  proved require @is_valid() and @next_prefix(node, child) is not none
  proved require @is_largest(node) or @is_largest(child)
  claim if fails OverBudget(over) { over.is_one_of(old @frontier.max_states, none) }
  claim if succeeds { @is_grown_from(old self) and @has_joined(node, child) }

  next = @next_prefix(node, child) else panic("the node can't take this child")
  before = @kept.candidates[node].right
  added = @kept.candidates[child].right
  right = @frontier.subsets.after_child(before, added, @left.index.prefixes[next].is_whole())
  node_count = @kept.candidates[node].node_count.add(@kept.candidates[child].node_count)
  @arrive(next, right, node_count, :child_added(node, child))
}

// Returns the left prefix that a kept node comes to with a kept child, if it can take that child.
fn Search.next_prefix(self, node: Size, child: Size) -> PrefixId? {
  if node >= @kept.candidates.size or child >= @kept.candidates.size { return none }
  if @kept.candidates[node].spot is :prefix(at)
      and @kept.candidates[child].spot is :state(state)
      and at < @left.index.prefixes.size {
    return @left.index.prefixes[at].next.get(state)
  }

  none
}

// Offers a node that has reached a prefix, or if it has all its children, the trees that it makes.
fn Search.arrive(
  edit self,
  at: PrefixId,
  right: Reached,
  take node_count: big.Nat,
  take origin: Origin,
) fails OverBudget {
  proved require @is_valid()
  proved require @progress()
    .is_step(origin, at, right.prefixes.ids, node_count.value(), @kept.candidates.size)
  proved require right.is_settled(@right.index, @left.index.prefixes[at].is_whole())
  proved require @frontier.subsets.numbering.has_numbered(right.subset)
  proved require has_none_larger(@kept, node_count.value())
  claim if fails OverBudget(over) { over.is_one_of(old @frontier.max_states, none) }
  claim if succeeds {
    @is_grown_from(old self) and @has_arrived(at, right.prefixes.ids, (old node_count).value())
  }

  prefix = @left.index.prefixes[at]
  if not prefix.is_whole() {
    return @offer(Candidate { spot: :prefix(at), right: right.subset, node_count, origin })
  }

  for i, number in prefix.complete_rules {
    invariant @frontier.subsets.numbering.has_numbered(right.subset)
    invariant every done in prefix.complete_rules[..i] {
      @frontier.offered.has(Offer {
        spot: :state(@left.index.rules[done].state),
        right: right.subset.set.ids,
        size: node_count.value(),
      })
    }

    spot = Spot.state(@left.index.rules[number].state)
    @offer(Candidate { spot, right: right.subset, node_count, origin })
  }
}

fn Search.offer(edit self, take candidate: Candidate) fails OverBudget {
  proved require @is_valid() and @progress().is_sound(candidate, @kept.candidates.size)
  proved require has_none_larger(@kept, candidate.size())
  proved require @frontier.subsets.numbering.has_numbered(candidate.right)
  claim @frontier.subsets.numbering.has_numbered((old candidate).right)
  claim if fails OverBudget(over) { over.is_one_of(old @frontier.max_states, none) }
  claim if succeeds { @is_grown_from(old self) }
  claim @frontier.offered.has(offer_of(old candidate))

  @frontier.offer(candidate, @kept)
}
