// Why a machine runs its set's rules, and why a step from the sets of all the states that its parts
// have comes to the set of all that the node has.

part of automaton

spec fn has_own_skips(skips: Skips, rules: [Transition]) -> Bool {
  opaque

  every from: State, to: State {
    skips.has(from, to) == any rule in rules {
      is_skip(rule) and rule.children[0] == from and rule.state == to
    }
  }
}

spec fn Machine.runs(self, rules: [Transition], state_count: Size) -> Bool {
  opaque

  @whole_count == state_count and every state in 0..state_count, tree: Tree, at: Size {
    @gives(tree.nodes, at, state) == can_get(rules, tree.nodes, at, width(tree.nodes, at), state)
  }
}

spec fn Automaton.means_the_same_as(self, steps: Stepwise) -> Bool {
  steps.whole_count == @names.size and every state in @accepting.ids, tree: Tree, at: Size {
    steps.gives(tree, at, state)
      == can_get(@transitions(), tree.nodes, at, width(tree.nodes, at), state)
  }
}

spec fn Automaton.has_trees_of(self, machine: Machine) -> Bool {
  every tree: Tree { @has(tree) == machine.has(tree) }
}

spec fn Machine.follows(self) -> Bool { @is_stepwise and can_follow(@index.rules, @whole_count) }

// Whether it can be searched, or subtracted from, with the other on the right.
spec fn Machine.leads(self, other: Machine) -> Bool {
  if @is_stepwise { never_skip(@index.rules) and other.follows() } else { not other.is_stepwise }
}

proof fn plain_rules_never_skip(machine: Machine) {
  require not machine.is_stepwise
  claim every from: State, to: State { machine.index.skips.lead(from, to) == (from == to) }
}

proof fn same_trees_run_alike(machine: Machine, a: [Node], i: Size, b: [Node], j: Size) {
  require tree.is_same_tree(a, i, b, j)
  claim every state: State { machine.gives(a, i, state) == machine.gives(b, j, state) }

  same_trees_have_same_states(machine.index.rules, a, i, b, j)
  same_trees_take_same_steps(machine.index.rules, a, i, b, j)
}

proof fn machine_is_exact(set: Automaton, tree: Tree) {
  claim set.has(tree) == set.machine.has(tree)
  claim if set.machine.is_stepwise { set.machine.whole_count == set.names.size }
  claim every state in 0..set.names.size, at: Size {
    set.machine.gives(tree.nodes, at, state)
      == can_get(set.transitions(), tree.nodes, at, width(tree.nodes, at), state)
  }

  if set.machine.is_stepwise { return }
  prove every state: State, at: Size {
    can_have(set.transitions(), tree.nodes, at, state)
      == can_get(set.transitions(), tree.nodes, at, width(tree.nodes, at), state)
  } by {
    plain_rules_mean_the_same(set.transitions(), tree.nodes, at, state)
  }
}

proof fn machine_has_its_trees(set: Automaton) {
  claim set.has_trees_of(set.machine)

  prove every tree: Tree { set.has(tree) == set.machine.has(tree) } by {
    machine_is_exact(set, tree)
  }
}

proof fn found_states_have_names(set: Automaton, sets: [Subset], tree: Tree) {
  require sets.size == tree.nodes.size and set.machine.are_states_of(sets, tree.nodes)
  claim every states in sets { are_below(states.set.ids, set.names.size) }
  claim every at in 0..sets.size, state in 0..set.names.size {
    sets[at].set.ids.has(state)
      == can_get(set.transitions(), tree.nodes, at, width(tree.nodes, at), state)
  }

  machine_is_exact(set, tree)
}

proof fn combined_set_is_exact(set: Automaton, rules: [Transition], is_stepwise: Bool, tree: Tree) {
  require if is_stepwise {
    are_listed_as(rules, set.transitions())
  } else {
    are_all_plain(rules) and set.transitions() == rules
  }

  claim set.has(tree) == run_accepts(rules, is_stepwise, set.accepting.ids, tree)

  spec root = tree.nodes.size - 1
  spec count = width(tree.nodes, root)
  prove every state: State {
    can_get(set.transitions(), tree.nodes, root, count, state)
      == run_gives(rules, is_stepwise, tree.nodes, root, state)
  } by {
    if is_stepwise {
      listing_is_exact(rules, set.transitions(), tree.nodes, root, count, state)
    } else {
      plain_rules_mean_the_same(rules, tree.nodes, root, state)
    }
  }
}

spec fn Machine.are_states_of(self, sets: [Subset], nodes: [Node]) -> Bool {
  every at in 0..sets.size {
    at < nodes.size and @are_whole_states(sets[at].set.ids, nodes, at)
  }
}

spec fn Machine.are_whole_states(self, states: [State], nodes: [Node], at: Size) -> Bool {
  if @is_stepwise {
    return @has_just(states, true, nodes, at, width(nodes, at)) and are_below(states, @whole_count)
  }

  every state: State {
    states.has(state) == can_have(@index.rules, nodes, at, state)
  }
}

// Whether a node is at each of these states after `count` children.
spec fn Machine.has_only(self, states: [State], nodes: [Node], at: Size, count: Size) -> Bool {
  every state in states { is_at(@index.rules, nodes, at, count, state) }
}

// Whether these are all of the whole states that it's at, or else all of the partial ones.
spec fn Machine.has_all(
  self,
  states: [State],
  is_whole: Bool,
  nodes: [Node],
  at: Size,
  count: Size,
) -> Bool {
  every state: State {
    if (state < @whole_count) == is_whole and is_at(@index.rules, nodes, at, count, state) {
      states.has(state)
    }
  }
}

spec fn Machine.has_just(
  self,
  states: [State],
  is_whole: Bool,
  nodes: [Node],
  at: Size,
  count: Size,
) -> Bool {
  @has_only(states, nodes, at, count) and @has_all(states, is_whole, nodes, at, count)
}

// A step from sets of states. Each of `children` is a position in `sets`.
spec data Move { symbol: Text, children: List<Size>, sets: List<Subset> }

spec fn Move.states(self, i: Size) -> [State] {
  if i < @children.size and @children[i] < @sets.size { @sets[@children[i]].set.ids } else { [] }
}

spec fn Move.is_end(self) -> Bool { @children.size == 1 and @symbol == end_step }

spec fn Machine.can_make(self, move: Move) -> Bool {
  @is_stepwise and waits_stay(@index.rules) and match move.children.size {
    0 => true
    1 => move.symbol == end_step or (move.symbol == stepwise.wait_step and @follows())
    else => move.children.size == 2 and move.symbol == child_step
  }
}

// Whether the move could be the one that brings a node to `count` children.
spec fn Move.fits(self, nodes: [Node], at: Size, count: Size) -> Bool {
  at < nodes.size
    and count <= width(nodes, at)
    and (if @children.size == 0 { count == 0 and @symbol == nodes[at].symbol })
    and if @children.size >= 2 { count > 0 and nodes[at].children[count - 1] < at }
}

spec fn Machine.starts_from_only(self, move: Move, nodes: [Node], at: Size, count: Size) -> Bool {
  if not move.fits(nodes, at, count) { return false }
  if move.children.size == 0 { return true }
  if move.children.size == 1 { return @has_only(move.states(0), nodes, at, count) }
  child = nodes[at].children[count - 1]
  @has_only(move.states(0), nodes, at, count - 1)
    and @has_only(move.states(1), nodes, child, width(nodes, child))
}

spec fn Machine.starts_from_all(self, move: Move, nodes: [Node], at: Size, count: Size) -> Bool {
  if not move.fits(nodes, at, count) { return false }
  if move.children.size == 0 { return true }
  if move.children.size == 1 { return @has_all(move.states(0), false, nodes, at, count) }
  child = nodes[at].children[count - 1]
  @has_all(move.states(0), false, nodes, at, count - 1)
    and @has_all(move.states(1), true, nodes, child, width(nodes, child))
}

proof fn step_is_exact(
  machine: Machine,
  move: Move,
  states: [State],
  nodes: [Node],
  at: Size,
  count: Size,
) {
  require machine.can_make(move)
    and machine.index.are_node_states(states, move.symbol, move.children, move.sets)
  require machine.starts_from_only(move, nodes, at, count)
    and machine.starts_from_all(move, nodes, at, count)
  claim machine.has_just(states, move.is_end(), nodes, at, count)

  step_adds_none(machine, move, states, nodes, at, count)
  step_misses_none(machine, move, states, nodes, at, count)
}

proof fn end_gives_whole_states(machine: Machine, move: Move, states: [State]) {
  require machine.is_stepwise and move.is_end()
  require machine.index.are_only_node_states(states, move.symbol, move.children, move.sets)
  claim are_below(states, machine.whole_count)

  prove every from in 0..machine.whole_count, to: State, skips: Depth {
    if machine.index.skips.lead_within(from, to, skips.count) { to == from }
  } by {
    skips_stay_within(machine.index.skips, state => state == from, from, skips.count)
  }
}

proof fn step_adds_none(
  machine: Machine,
  move: Move,
  states: [State],
  nodes: [Node],
  at: Size,
  count: Size,
) {
  require machine.is_stepwise and machine.starts_from_only(move, nodes, at, count)
  require machine.index.are_only_node_states(states, move.symbol, move.children, move.sets)
  claim machine.has_only(states, nodes, at, count)

  spec rules = machine.index.rules
  prove every rule in rules {
    if applies(rule, move.symbol, move.children, move.sets)
        or (is_skip(rule) and is_at(rules, nodes, at, count, rule.children[0])) {
      is_at(rules, nodes, at, count, rule.state)
    }
  } by {
    step_is_taken(rules, nodes, at, count, rule)
  }

  prove every from: State, to: State, skips: Depth {
    if is_at(rules, nodes, at, count, from)
        and machine.index.skips.lead_within(from, to, skips.count) {
      is_at(rules, nodes, at, count, to)
    }
  } by {
    skips_stay_within(
      machine.index.skips,
      state => is_at(rules, nodes, at, count, state),
      from,
      skips.count,
    )
  }
}

proof fn step_misses_none(
  machine: Machine,
  move: Move,
  states: [State],
  nodes: [Node],
  at: Size,
  count: Size,
) {
  require machine.can_make(move) and machine.starts_from_all(move, nodes, at, count)
  require machine.index.has_all_node_states(states, move.symbol, move.children, move.sets)
  claim machine.has_all(states, move.is_end(), nodes, at, count)

  prove every state: State, depth: Depth {
    if (state < machine.whole_count) == move.is_end()
        and is_at_within(machine.index.rules, nodes, at, count, state, depth.count) {
      states.has(state)
    }
  } by {
    state_follows_from_step(machine, move, nodes, at, count, state, depth)
  }
}

proof fn state_follows_from_step(
  machine: Machine,
  move: Move,
  nodes: [Node],
  at: Size,
  count: Size,
  state: State,
  depth: Depth,
) {
  spec index = machine.index

  require machine.can_make(move) and machine.starts_from_all(move, nodes, at, count)
  require (state < machine.whole_count) == move.is_end()
    and is_at_within(index.rules, nodes, at, count, state, depth.count)

  claim any rule in index.rules {
    index.skips.lead(rule.state, state) and applies(rule, move.symbol, move.children, move.sets)
  }

  decreases max(depth.count, 0)

  spec last = last_step(index.rules, nodes, at, count, state, depth.count)
  if move.children.size == 1 and not move.is_end() and not is_wait(last) {
    prove waits_in(index.rules, state) and move.states(0).has(state)
  } else if is_skip(last) or is_wait(last) {
    state_follows_from_step(machine, move, nodes, at, count, last.children[0], Depth {
      count: depth.count - 1,
    })

    prove every from: State {
      if is_skip(last) and index.skips.lead(from, last.children[0]) {
        index.skips.lead(from, state)
      }
    } by {
      one_more_skip_leads(index.skips, from, last.children[0], state)
    }
  }
}
