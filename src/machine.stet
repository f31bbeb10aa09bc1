// The form of a set that checks trees, and that sets are combined and compared in.

part of automaton

// While a tree is checked, this many states of partly read nodes are stored to be looked up again.
// There may be a new set after each child, which would be too many to keep.
const partial_states_to_store = 1_000_000

// Its rules are all plain. They're the set's own, or else steps, as stepwise.stet describes.
type Machine {
  state_count: Size,
  index: RuleIndex,
  accepting: IdSet,
  is_stepwise: Bool,
  whole_count: ProofOnly<Size>,
}
  claim has_states_below(@index.rules, @state_count) and are_below(@accepting.ids, @state_count)

fn Machine.new(state_count: Size, take rules: List<Transition>, take accepting: IdSet) -> Machine {
  proved require has_states_below(rules, state_count) and are_below(accepting.ids, state_count)

  index = RuleIndex(rules, Skips())
  Machine {
    state_count,
    index,
    accepting,
    is_stepwise: false,
    whole_count: proof_only(state_count),
  }
}

fn Machine.of_steps(take steps: Stepwise, take accepting: IdSet) -> Machine {
  var skips = Skips()
  for rule in steps.rules {
    if is_skip(rule) { skips.add(rule.children[0], rule.state) }
  }

  Machine {
    state_count: steps.state_count,
    whole_count: proof_only(steps.whole_count),
    index: RuleIndex(steps.rules, skips),
    accepting,
    is_stepwise: true,
  }
}

// Whether two sets' own machines can work together. If not, both have to be put in steps.
fn are_plain(left: Automaton, right: Automaton) -> Bool {
  not left.machine.is_stepwise and not right.machine.is_stepwise
}

fn Automaton.steps(self) -> Stepwise { Stepwise(@transitions(), @names.size, @accepting.ids) }

fn Automaton.leading(self) -> Machine { Machine.of_steps(@steps().leading(), @accepting) }

fn Automaton.taking_turns(self) -> Machine { Machine.of_steps(@steps().taking_turns(), @accepting) }

fn Automaton.following(self) -> Machine { Machine.of_steps(@steps().following(), @accepting) }

spec fn Machine.has(self, tree: Tree) -> Bool {
  any state in @accepting.ids {
    can_have(@index.rules, tree.nodes, tree.nodes.size - 1, state)
  }
}

fn Machine.run(self, tree: Tree) -> List<Subset> {
  claim result.size == tree.nodes.size and are_states_of(result, @index.rules, tree.nodes)

  var subsets = Subsets(@index), sets = List<Subset>(), room = partial_states_to_store
  for at, node in tree.nodes {
    invariant sets.size == at and are_states_of(sets, @index.rules, tree.nodes)

    sets.push(
      if @is_stepwise {
        step_through(edit subsets, node, sets, edit room)
      } else {
        subsets.node_states(node.symbol, node.children, sets)
      }
    )
  }

  sets
}

// Returns and stores the states of a node, by reading its children one at a time.
fn step_through(edit subsets: Subsets, node: Node, sets: [Subset], edit room: Int) -> Subset {
  var partial = subsets.node_states(node.symbol, [], [])
  for child in node.children {
    pair = [partial, sets[child]]
    if room > 0 {
      known = subsets.known_nodes.size
      partial = subsets.node_states(child_step, [0, 1], pair)
      if subsets.known_nodes.size > known { room -= 1 + partial.set.ids.size }
    } else {
      partial = subsets.passing_states(child_step, [0, 1], pair)
    }
  }

  subsets.store(partial)
  subsets.node_states(end_step, [0], [partial])
}

spec fn are_states_of(sets: [Subset], rules: [Transition], nodes: [Node]) -> Bool {
  every at in 0..sets.size {
    at < nodes.size and every state: State {
      sets[at].set.ids.has(state) == can_have(rules, nodes, at, state)
    }
  }
}
