// Why numbering states changes nothing: each name has one number, so by induction a node can have a
// number exactly when it can have its name.

part of automaton

// Whether each name's number is its position among the keys.
spec fn is_in_order(numbers: Map<Text, State>) -> Bool {
  every state, entry in numbers.entry_list() { entry.value == state }
}

spec fn names_in(numbers: Map<Text, State>) -> [Text] {
  numbers.entry_list().map(entry => entry.key)
}

spec fn are_names_of(listed: [Text], states: [State], names: [Text]) -> Bool {
  listed.size == states.size
    and every i, state in states { state < names.size and names[state] == listed[i] }
}

// Whether `rule` is `transition` with a name in place of each number.
spec fn spells(rule: Rule, transition: Transition, names: [Text]) -> Bool {
  rule.symbol == transition.symbol
    and are_names_of(rule.children, transition.children, names)
    and transition.state < names.size
    and names[transition.state] == rule.state
}

spec fn are_same_rules(rules: [Rule], transitions: [Transition], names: [Text]) -> Bool {
  (every rule in rules {
    any transition in transitions { spells(rule, transition, names) }
  })
    and every transition in transitions {
      any rule in rules { spells(rule, transition, names) }
    }
}

// Whether the set has just these rules and accepting states, in any order.
spec fn Automaton.is_made_from(self, rules: [Rule], accepting: [Text]) -> Bool {
  are_same_rules(rules, @transitions(), @names)
    and (every name in accepting {
      any state in @accepting.ids { @names[state] == name }
    })
    and every state in @accepting.ids { accepting.has(@names[state]) }
}

proof fn naming_is_exact(set: Automaton, rules: [Rule], accepting: [Text], tree: Tree) {
  require set.is_made_from(rules, accepting)
  claim set.has(tree) == is_accepted(rules, accepting, tree)

  names_follow_numbers(set, rules, tree.nodes, tree.nodes.size - 1)
}

proof fn names_follow_numbers(set: Automaton, rules: [Rule], nodes: [Node], at: Size) {
  require are_same_rules(rules, set.transitions(), set.names)
  claim every state in 0..set.names.size {
    can_have(set.transitions(), nodes, at, state) == can_give(rules, nodes, at, set.names[state])
  }

  decreases at

  prove every child in 0..at {
    every state in 0..set.names.size {
      can_have(set.transitions(), nodes, child, state)
        == can_give(rules, nodes, child, set.names[state])
    }
  } by {
    names_follow_numbers(set, rules, nodes, child)
  }
}
