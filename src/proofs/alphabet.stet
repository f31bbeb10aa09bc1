// Why a set's symbols cover its trees, and why the rules for an alphabet take all of its trees.

part of automaton

// The fewest children that a rule's first `count` stand for.
spec fn fewest_children(marks: [Mark], count: Size) -> Size {
  claim result <= count
  claim if every i in 0..count { not mark_at(marks, i).may_be_absent } { result == count }
  decreases count

  if count == 0 { return 0 }
  fewest_children(marks, count - 1) + if mark_at(marks, count - 1).may_be_absent { 0 } else { 1 }
}

spec fn has_list(marks: [Mark], count: Size) -> Bool {
  any i in 0..count { mark_at(marks, i).may_repeat }
}

spec fn is_extended_in(rules: [Transition], state: State) -> Bool {
  any rule in rules { rule.extends == state }
}

// Whether a node that begins with this rule may end up with this many children.
spec fn may_have_children(rules: [Transition], rule: Transition, count: Size) -> Bool {
  size = rule.children.size
  rule.extends is none
    and count >= fewest_children(rule.marks, size)
    and (count <= size or has_list(rule.marks, size) or is_extended_in(rules, rule.state))
}

spec fn covers(alphabet: [Symbol], rules: [Transition]) -> Bool {
  every rule in rules, count: Size {
    if may_have_children(rules, rule, count) { allows(alphabet, rule.symbol, count) }
  }
}

proof fn own_symbols_cover(symbols: [Symbol], rules: [Transition]) {
  require are_symbols_of(symbols, rules)
  claim covers(symbols, rules)

  prove every rule in rules, count: Size {
    if may_have_children(rules, rule, count) { allows(symbols, rule.symbol, count) }
  } by {
    spec is_extended = is_extended_in(rules, rule.state)
    spec or_more = is_extended or has_list(rule.marks, rule.children.size)
    spec arity = if or_more { fewest_children(rule.marks, rule.children.size) } else { count }
    spec symbol = Symbol { name: rule.symbol, arity, or_more }
    prove is_symbol_of(symbol, rule, is_extended) and symbols.has(symbol)
  }
}

proof fn covered_trees_are_made_of(
  alphabet: [Symbol],
  rules: [Transition],
  nodes: [Node],
  at: Size,
) {
  require covers(alphabet, rules)
  claim every state: State {
    if can_get(rules, nodes, at, width(nodes, at), state) { is_made_of(alphabet, nodes, at) }
  }

  prove every state: State, depth: Depth {
    if gets_within(rules, nodes, at, width(nodes, at), state, depth.count) {
      is_made_of(alphabet, nodes, at)
    }
  } by {
    run_is_covered(alphabet, rules, nodes, at, width(nodes, at), state, depth.count)
  }
}

spec fn are_children_made_of(alphabet: [Symbol], nodes: [Node], at: Size, count: Size) -> Bool {
  at < nodes.size and count <= width(nodes, at) and every i in 0..count {
    nodes[at].children[i] < at and is_made_of(alphabet, nodes, nodes[at].children[i])
  }
}

proof fn run_is_covered(
  alphabet: [Symbol],
  rules: [Transition],
  nodes: [Node],
  at: Size,
  count: Size,
  state: State,
  depth: Int,
) {
  require covers(alphabet, rules) and gets_within(rules, nodes, at, count, state, depth)
  require count == width(nodes, at) or is_extended_in(rules, state)
  claim are_children_made_of(alphabet, nodes, at, count)
    and allows(alphabet, nodes[at].symbol, width(nodes, at))
  decreases max(depth, 0)

  spec rule = last_rule(rules, nodes, at, count, state, depth)
  match_is_covered(alphabet, rules, nodes, at, count, rule, rule.children.size, depth - 1)
}

proof fn match_is_covered(
  alphabet: [Symbol],
  rules: [Transition],
  nodes: [Node],
  at: Size,
  count: Size,
  rule: Transition,
  position: Size,
  depth: Int,
) {
  require covers(alphabet, rules)
    and rules.has(rule)
    and matches_within(rules, nodes, at, count, rule, position, depth)
  claim are_children_made_of(alphabet, nodes, at, count)
    and if rule.extends is none {
      rule.symbol == nodes[at].symbol
        and count >= fewest_children(rule.marks, position)
        and (count <= position or has_list(rule.marks, position))
    } else {
      allows(alphabet, nodes[at].symbol, width(nodes, at))
    }

  decreases max(depth, 0)

  if position == 0 {
    if rule.extends is some(state) {
      run_is_covered(alphabet, rules, nodes, at, count, state, depth - 1)
    }

    return
  }

  spec from = match_before(rules, nodes, at, count, rule, position, depth)
  match_is_covered(alphabet, rules, nodes, at, from.0, rule, from.1, depth - 1)
  if from.0 == count { return }
  spec child = nodes[at].children[count - 1]
  run_is_covered(
    alphabet,
    rules,
    nodes,
    child,
    width(nodes, child),
    rule.children[position - 1],
    depth - 1,
  )
}

spec fn is_rule_for(rule: Transition, symbol: Symbol) -> Bool {
  rule.symbol == symbol.name
    and rule.extends is none
    and rule.state == 0
    and rule.children.size == symbol.arity + (if symbol.or_more { 1 } else { 0 })
    and (every child in rule.children { child == 0 })
    and (every i in 0..symbol.arity { mark_at(rule.marks, i) == :one })
    and if symbol.or_more { mark_at(rule.marks, symbol.arity) == :any_number }
}

spec fn has_rules_for(rules: [Transition], alphabet: [Symbol]) -> Bool {
  every symbol in alphabet {
    any rule in rules { is_rule_for(rule, symbol) }
  }
}

proof fn one_state_takes_all(rules: [Transition], alphabet: [Symbol], nodes: [Node], at: Size) {
  require has_rules_for(rules, alphabet)
  require every rule in rules {
    any symbol in alphabet { is_rule_for(rule, symbol) }
  }

  claim can_get(rules, nodes, at, width(nodes, at), 0) == is_made_of(alphabet, nodes, at)

  covered_trees_are_made_of(alphabet, rules, nodes, at)
  if is_made_of(alphabet, nodes, at) { tree_is_taken(rules, alphabet, nodes, at) }
}

proof fn tree_is_taken(rules: [Transition], alphabet: [Symbol], nodes: [Node], at: Size) {
  require has_rules_for(rules, alphabet) and is_made_of(alphabet, nodes, at)
  claim can_get(rules, nodes, at, width(nodes, at), 0)
  decreases (at, width(nodes, at) + 1)

  spec count = width(nodes, at)
  prove every rule in rules, symbol in alphabet {
    if is_rule_for(rule, symbol)
        and symbol.name == nodes[at].symbol
        and symbol.arity <= count
        and (symbol.or_more or symbol.arity == count) {
      can_get(rules, nodes, at, count, 0)
    }
  } by {
    children_are_taken(rules, alphabet, nodes, at, count, rule, symbol)
    if symbol.or_more and count == symbol.arity {
      match_skips(rules, nodes, at, count, rule, count + 1)
    }

    match_gives_state(rules, nodes, at, count, rule)
  }
}

proof fn children_are_taken(
  rules: [Transition],
  alphabet: [Symbol],
  nodes: [Node],
  at: Size,
  count: Size,
  rule: Transition,
  symbol: Symbol,
) {
  require has_rules_for(rules, alphabet) and are_children_made_of(alphabet, nodes, at, count)
  require is_rule_for(rule, symbol)
    and symbol.name == nodes[at].symbol
    and (symbol.or_more or count <= symbol.arity)
  claim can_match(rules, nodes, at, count, rule, min(count, rule.children.size))
  decreases (at, count)

  if count == 0 {
    match_starts(rules, nodes, at, 0, rule)
    return
  }

  children_are_taken(rules, alphabet, nodes, at, count - 1, rule, symbol)
  tree_is_taken(rules, alphabet, nodes, nodes[at].children[count - 1])
  match_takes_child(
    rules,
    nodes,
    at,
    count,
    rule,
    min(count - 1, rule.children.size),
    min(count, rule.children.size),
  )
}
