// The form of a set that checks trees, and that sets are combined and compared in.

part of automaton

type Machine { state_count: Size, index: RuleIndex, accepting: IdSet }
  claim has_states_below(@index.rules, @state_count) and are_below(@accepting.ids, @state_count)

fn Machine.new(state_count: Size, take rules: List<Transition>, take accepting: IdSet) -> Machine {
  proved require has_states_below(rules, state_count) and are_below(accepting.ids, state_count)

  Machine { state_count, index: RuleIndex(rules), accepting }
}

spec fn Machine.has(self, tree: Tree) -> Bool {
  any state in @accepting.ids {
    can_have(@index.rules, tree.nodes, tree.nodes.size - 1, state)
  }
}

fn Machine.run(self, tree: Tree) -> List<Subset> {
  claim result.size == tree.nodes.size and are_states_of(result, @index.rules, tree.nodes)

  var subsets = Subsets(@index), sets = List<Subset>()
  for at, node in tree.nodes {
    invariant sets.size == at and are_states_of(sets, @index.rules, tree.nodes)

    sets.push(subsets.node_states(node.symbol, node.children, sets))
  }

  sets
}

spec fn are_states_of(sets: [Subset], rules: [Transition], nodes: [Node]) -> Bool {
  every at in 0..sets.size {
    at < nodes.size and every state: State {
      sets[at].set.ids.has(state) == can_have(rules, nodes, at, state)
    }
  }
}
