// The form of a set that checks trees, and that sets are combined and compared in.

part of automaton

// Its rules are all plain. They're the set's own, or else steps, as stepwise.stet describes.
type Machine {
  state_count: Size,
  index: RuleIndex,
  accepting: IdSet,
  is_stepwise: Bool,
  whole_count: ProofOnly<Size>,
}
  claim has_states_below(@index.rules, @state_count) and are_below(@accepting.ids, @state_count)
  claim are_all_plain(@index.rules)
  claim if @is_stepwise {
    are_steps(@index.rules, @whole_count)
      and are_below(@accepting.ids, @whole_count)
      and has_own_skips(@index.skips, @index.rules)
  } else {
    @index.skips.is_empty()
  }

fn Machine.new(state_count: Size, take rules: List<Transition>, take accepting: IdSet) -> Machine {
  proved require has_states_below(rules, state_count) and are_below(accepting.ids, state_count)
  proved require are_all_plain(rules)
  claim not result.is_stepwise
    and result.index.rules == old rules
    and result.accepting == old accepting

  index = RuleIndex(rules, Skips())
  Machine {
    state_count,
    index,
    accepting,
    is_stepwise: false,
    whole_count: proof_only(state_count),
  }
}

fn Machine.of_steps(take steps: Stepwise, take accepting: IdSet) -> Machine {
  proved require are_below(accepting.ids, steps.whole_count)
  claim result.is_stepwise and result.whole_count == (old steps).whole_count
  claim result.index.rules == (old steps).rules and result.accepting == old accepting

  var skips = Skips()
  for done, rule in steps.rules {
    invariant has_own_skips(skips, steps.rules[..done])

    if is_skip(rule) { skips.add(rule.children[0], rule.state) }
  }

  Machine {
    state_count: steps.state_count,
    whole_count: proof_only(steps.whole_count),
    index: RuleIndex(steps.rules, skips),
    accepting,
    is_stepwise: true,
  }
}

// Whether two sets' own machines can work together. If not, both have to be put in steps.
fn are_plain(left: Automaton, right: Automaton) -> Bool {
  not left.machine.is_stepwise and not right.machine.is_stepwise
}

fn Automaton.steps(self) -> Stepwise {
  claim result.is_alone() and @means_the_same_as(result)

  Stepwise(@transitions(), @names.size, @accepting.ids)
}

// These three are its machines for working with another set in steps.
fn Automaton.leading(self) -> Machine {
  claim @has_trees_of(result) and result.is_stepwise and never_skip(result.index.rules)

  @machine_for(@steps().leading())
}

fn Automaton.taking_turns(self) -> Machine {
  claim @has_trees_of(result) and result.is_stepwise and can_take_turns(result.index.rules)

  @machine_for(@steps().taking_turns())
}

fn Automaton.following(self) -> Machine {
  claim @has_trees_of(result) and result.follows()

  @machine_for(@steps().following())
}

fn Automaton.machine_for(self, take steps: Stepwise) -> Machine {
  proved require @means_the_same_as(steps)
  claim @has_trees_of(result) and result.is_stepwise
  claim result.index.rules == (old steps).rules and result.whole_count == (old steps).whole_count

  Machine.of_steps(steps, @accepting)
}

// Whether rules that are all plain, and that may be steps, can give a whole node this state.
spec fn run_gives(
  rules: [Transition],
  is_stepwise: Bool,
  nodes: [Node],
  at: Size,
  state: State,
) -> Bool {
  if is_stepwise {
    is_at(rules, nodes, at, width(nodes, at), state)
  } else {
    can_have(rules, nodes, at, state)
  }
}

spec fn run_accepts(
  rules: [Transition],
  is_stepwise: Bool,
  accepting: [State],
  tree: Tree,
) -> Bool {
  any state in accepting {
    run_gives(rules, is_stepwise, tree.nodes, tree.nodes.size - 1, state)
  }
}

spec fn Machine.gives(self, nodes: [Node], at: Size, state: State) -> Bool {
  run_gives(@index.rules, @is_stepwise, nodes, at, state)
}

spec fn Machine.has(self, tree: Tree) -> Bool {
  run_accepts(@index.rules, @is_stepwise, @accepting.ids, tree)
}

fn Machine.run(self, tree: Tree) -> List<Subset> {
  proved require if @is_stepwise { waits_stay(@index.rules) }
  claim result.size == tree.nodes.size and @are_states_of(result, tree.nodes)

  var subsets = Subsets(@index, @accepting), sets = List<Subset>()
  for at, node in tree.nodes {
    invariant sets.size == at and @are_states_of(sets, tree.nodes)

    states = if @is_stepwise {
      @step_through(edit subsets, tree, at, sets)
    } else {
      subsets.node_states(node.symbol, node.children, sets)
    }

    prove @are_whole_states(states.set.ids, tree.nodes, at)
    sets.push(states)
  }

  sets
}

// Returns and stores the states of a node, by reading its children one at a time.
fn Machine.step_through(
  self,
  edit subsets: Subsets,
  tree: Tree,
  at: Size,
  sets: [Subset],
) -> Subset {
  proved require @is_stepwise and waits_stay(@index.rules)
  proved require identical(subsets.index, @index) and are_stored(sets, subsets.numbering.stored)
  proved require at < tree.nodes.size and sets.size == at and @are_states_of(sets, tree.nodes)
  claim subsets.is_grown_from(old subsets)
  claim is_stored(result, subsets.numbering.stored)
    and @are_whole_states(result.set.ids, tree.nodes, at)

  node = tree.nodes[at]
  var partial = subsets.node_states(node.symbol, [], [])
  proof step_is_exact(
    self,
    Move { symbol: node.symbol, children: [], sets: [] },
    partial.set.ids,
    tree.nodes,
    at,
    0,
  )
  for count, child in node.children {
    // However it was looked up, `partial` has just the states that the node is at so far.
    invariant @has_just(partial.set.ids, false, tree.nodes, at, count)

    pair = [partial, sets[child]]
    partial = subsets.node_states(child_step, [0, 1], pair, is_partial: true)
    proof step_is_exact(
      self,
      Move { symbol: child_step, children: [0, 1], sets: pair },
      partial.set.ids,
      tree.nodes,
      at,
      count + 1,
    )
  }

  last = [partial]
  whole = subsets.node_states(end_step, [0], last)
  spec end = Move { symbol: end_step, children: [0], sets: last }
  proof step_is_exact(self, end, whole.set.ids, tree.nodes, at, node.children.size)
  proof end_gives_whole_states(self, end, whole.set.ids)
  whole
}
