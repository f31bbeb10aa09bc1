// Why numbering states changes nothing: each name has one number, so by induction a node can have a
// number exactly when it can have its name.

part of automaton

// Whether each name's number is its position among the keys.
spec fn is_in_order(numbers: Map<Text, State>) -> Bool {
  every state, entry in numbers.entry_list() { entry.value == state }
}

spec fn names_in(numbers: Map<Text, State>) -> [Text] {
  numbers.entry_list().map(entry => entry.key)
}

spec fn are_names_of(listed: [Text], states: [State], names: [Text]) -> Bool {
  listed.size == states.size
    and every i, state in states { state < names.size and names[state] == listed[i] }
}

// Whether `rule` is `transition` with a name in place of each number.
spec fn spells(rule: Rule, transition: Transition, names: [Text]) -> Bool {
  (if transition.extends is some(state) {
    rule.extends and state < names.size and names[state] == rule.symbol
  } else {
    not rule.extends and rule.symbol == transition.symbol
  })
    and are_same_marks(rule.marks, transition.marks, rule.children.size)
    and are_names_of(rule.children, transition.children, names)
    and transition.state < names.size
    and names[transition.state] == rule.state
}

spec fn are_same_rules(rules: [Rule], transitions: [Transition], names: [Text]) -> Bool {
  (every rule in rules {
    any transition in transitions { spells(rule, transition, names) }
  })
    and every transition in transitions {
      any rule in rules { spells(rule, transition, names) }
    }
}

// Whether the set has just these rules and accepting states, in any order.
spec fn Automaton.is_made_from(self, rules: [Rule], accepting: [Text]) -> Bool {
  are_same_rules(rules, @transitions(), @names)
    and (every name in accepting {
      any state in @accepting.ids { @names[state] == name }
    })
    and every state in @accepting.ids { accepting.has(@names[state]) }
}

proof fn naming_is_exact(set: Automaton, rules: [Rule], accepting: [Text], tree: Tree) {
  require set.is_made_from(rules, accepting)
  claim set.has(tree) == is_accepted(rules, accepting, tree)

  spec root = tree.nodes.size - 1
  spec count = width(tree.nodes, root)
  spec both = Naming { rules, transitions: set.transitions(), names: set.names }
  prove every state in set.accepting.ids, depth: Depth {
    if gets_within(both.transitions, tree.nodes, root, count, state, depth.count) {
      is_accepted(rules, accepting, tree)
    }
  } by {
    number_has_name(both, tree.nodes, root, count, state, depth.count, depth.count)
  }

  prove every state in set.accepting.ids, depth: Depth {
    if gives_within(rules, tree.nodes, root, count, set.names[state], depth.count) { set.has(tree) }
  } by {
    name_has_number(both, tree.nodes, root, count, state, depth.count)
  }
}

spec data Naming { rules: List<Rule>, transitions: List<Transition>, names: List<Text> }

spec fn Naming.is_valid(self) -> Bool {
  are_same_rules(@rules, @transitions, @names) and are_distinct(@names)
}

proof fn number_has_name(
  both: Naming,
  nodes: [Node],
  at: Size,
  count: Size,
  state: State,
  depth: Int,
  more: Int,
) {
  require both.is_valid() and state < both.names.size and depth <= more
  require gets_within(both.transitions, nodes, at, count, state, depth)
  claim gives_within(both.rules, nodes, at, count, both.names[state], more)
  decreases max(depth, 0)

  prove every transition in both.transitions, rule in both.rules {
    if spells(rule, transition, both.names)
        and matches_within(
          both.transitions,
          nodes,
          at,
          count,
          transition,
          transition.children.size,
          depth - 1,
        ) {
      gives_within(both.rules, nodes, at, count, rule.state, more)
    }
  } by {
    match_has_row(both, nodes, at, count, rule, transition, rule.children.size, depth - 1, more - 1)
  }
}

// Whether a plain rule that the first `position` children stand for applies to the node.
spec fn has_row(
  rules: [Rule],
  nodes: [Node],
  at: Size,
  count: Size,
  rule: Rule,
  position: Size,
  depth: Int,
) -> Bool {
  any row: Row {
    row.states.size <= count
      and stands_for(rule, position, row.states)
      and fits_within(rules, nodes, at, count, rule, row.states, depth)
  }
}

proof fn match_has_row(
  both: Naming,
  nodes: [Node],
  at: Size,
  count: Size,
  rule: Rule,
  transition: Transition,
  position: Size,
  depth: Int,
  more: Int,
) {
  require both.is_valid() and spells(rule, transition, both.names) and depth <= more
  require matches_within(both.transitions, nodes, at, count, transition, position, depth)
  claim has_row(both.rules, nodes, at, count, rule, position, more)
  decreases max(depth, 0)

  if position == 0 {
    if transition.extends is some(state) {
      number_has_name(both, nodes, at, count, state, depth - 1, more)
    }

    spec empty = Row { states: [] }
    prove stands_for(rule, 0, empty.states)
      and fits_within(both.rules, nodes, at, count, rule, empty.states, more)
    return
  }

  spec from = match_before(both.transitions, nodes, at, count, transition, position, depth)
  match_has_row(both, nodes, at, from.0, rule, transition, from.1, depth - 1, more)
  if from.0 == count { return }
  spec child = nodes[at].children[count - 1]
  number_has_name(
    both,
    nodes,
    child,
    width(nodes, child),
    transition.children[position - 1],
    depth - 1,
    more,
  )
  prove every row: Row {
    if row.states.size < count
        and stands_for(rule, from.1, row.states)
        and fits_within(both.rules, nodes, at, count - 1, rule, row.states, more) {
      has_row(both.rules, nodes, at, count, rule, position, more)
    }
  } by {
    spec longer = Row { states: row.states + [rule.children[position - 1]] }
    prove longer.states[..longer.states.size - 1] == row.states
    prove stands_for(rule, position, longer.states)
    prove fits_within(both.rules, nodes, at, count, rule, longer.states, more)
  }
}

proof fn name_has_number(
  both: Naming,
  nodes: [Node],
  at: Size,
  count: Size,
  state: State,
  depth: Int,
) {
  require both.is_valid() and state < both.names.size
  require gives_within(both.rules, nodes, at, count, both.names[state], depth)
  claim can_get(both.transitions, nodes, at, count, state)
  decreases (max(depth, 0), 0)

  prove every transition in both.transitions, rule in both.rules, row: Row {
    if spells(rule, transition, both.names)
        and stands_for(rule, rule.children.size, row.states)
        and fits_within(both.rules, nodes, at, count, rule, row.states, depth - 1) {
      can_get(both.transitions, nodes, at, count, transition.state)
    }
  } by {
    row_has_match(
      both,
      nodes,
      at,
      count,
      rule,
      transition,
      rule.children.size,
      row.states,
      depth - 1,
    )
    match_gives_state(both.transitions, nodes, at, count, transition)
  }
}

proof fn row_has_match(
  both: Naming,
  nodes: [Node],
  at: Size,
  count: Size,
  rule: Rule,
  transition: Transition,
  position: Size,
  states: [Text],
  depth: Int,
) {
  require both.is_valid() and spells(rule, transition, both.names)
  require stands_for(rule, position, states)
    and fits_within(both.rules, nodes, at, count, rule, states, depth)
  claim can_match(both.transitions, nodes, at, count, transition, position)
  decreases (max(depth, 0), 1 + position + states.size)

  if position == 0 {
    if transition.extends is some(state) { name_has_number(both, nodes, at, count, state, depth) }
    match_starts(both.transitions, nodes, at, count, transition)
    return
  }

  if mark_at(rule.marks, position - 1).may_be_absent and stands_for(rule, position - 1, states) {
    row_has_match(both, nodes, at, count, rule, transition, position - 1, states, depth)
    match_skips(both.transitions, nodes, at, count, transition, position)
    return
  }

  spec rest = states[..states.size - 1]
  spec from = if stands_for(rule, position - 1, rest) { position - 1 } else { position }
  spec child = nodes[at].children[count - 1]
  row_has_match(both, nodes, at, count - 1, rule, transition, from, rest, depth)
  name_has_number(both, nodes, child, width(nodes, child), transition.children[position - 1], depth)
  match_takes_child(both.transitions, nodes, at, count, transition, from, position)
}
