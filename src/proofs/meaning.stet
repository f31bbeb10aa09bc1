// Facts about what rules mean. Each is an induction on the depth at which a node gets its state.

part of meaning

pub spec fn can_match(
  rules: [Transition],
  nodes: [Node],
  at: Size,
  count: Size,
  rule: Transition,
  position: Size,
) -> Bool {
  opaque

  any depth: Depth {
    matches_within(rules, nodes, at, count, rule, position, depth.count)
  }
}

// The last rule that gave a node a state.
pub spec fn last_rule(
  rules: [Transition],
  nodes: [Node],
  at: Size,
  count: Size,
  state: State,
  depth: Int,
) -> Transition {
  opaque

  require gets_within(rules, nodes, at, count, state, depth)
  claim depth > 0 and rules.has(result) and result.state == state
  claim matches_within(rules, nodes, at, count, result, result.children.size, depth - 1)

  number = rules.find_where(
    rule => rule.state == state
      and matches_within(rules, nodes, at, count, rule, rule.children.size, depth - 1)
  )
  rules[number else 0]
}

// The count and the position that a match came from. The count is the same if a child was skipped.
pub spec fn match_before(
  rules: [Transition],
  nodes: [Node],
  at: Size,
  count: Size,
  rule: Transition,
  position: Size,
  depth: Int,
) -> (Size, Size) {
  opaque

  require position > 0 and matches_within(rules, nodes, at, count, rule, position, depth)
  claim depth > 0
    and at < nodes.size
    and count <= width(nodes, at)
    and position <= rule.children.size
  claim matches_within(rules, nodes, at, result.0, rule, result.1, depth - 1)
  claim if result.0 == count {
    result.1 == position - 1 and mark_at(rule.marks, position - 1).may_be_absent
  } else {
    result.0 == count - 1
      and (result.1 == position - 1
        or (result.1 == position and mark_at(rule.marks, position - 1).may_repeat))
      and nodes[at].children[count - 1] < at
      and gets_within(
        rules,
        nodes,
        nodes[at].children[count - 1],
        width(nodes, nodes[at].children[count - 1]),
        rule.children[position - 1],
        depth - 1,
      )
  }

  if mark_at(rule.marks, position - 1).may_be_absent
      and matches_within(rules, nodes, at, count, rule, position - 1, depth - 1) {
    return (count, position - 1)
  }

  is_first = matches_within(rules, nodes, at, count - 1, rule, position - 1, depth - 1)
  (count - 1, if is_first { position - 1 } else { position })
}

proof fn more_depth_gets(
  rules: [Transition],
  nodes: [Node],
  at: Size,
  count: Size,
  state: State,
  low: Int,
  high: Int,
) {
  require low <= high
  claim if gets_within(rules, nodes, at, count, state, low) {
    gets_within(rules, nodes, at, count, state, high)
  }

  decreases max(low, 0)

  if low <= 0 { return }
  prove every rule in rules {
    if matches_within(rules, nodes, at, count, rule, rule.children.size, low - 1) {
      matches_within(rules, nodes, at, count, rule, rule.children.size, high - 1)
    }
  } by {
    more_depth_matches(rules, nodes, at, count, rule, rule.children.size, low - 1, high - 1)
  }
}

proof fn more_depth_matches(
  rules: [Transition],
  nodes: [Node],
  at: Size,
  count: Size,
  rule: Transition,
  position: Size,
  low: Int,
  high: Int,
) {
  require low <= high
  claim if matches_within(rules, nodes, at, count, rule, position, low) {
    matches_within(rules, nodes, at, count, rule, position, high)
  }

  decreases max(low, 0)

  if not matches_within(rules, nodes, at, count, rule, position, low) { return }
  if position == 0 {
    if rule.extends is some(state) {
      more_depth_gets(rules, nodes, at, count, state, low - 1, high - 1)
    }

    return
  }

  more_depth_matches(rules, nodes, at, count, rule, position - 1, low - 1, high - 1)
  if count == 0 { return }
  spec child = nodes[at].children[count - 1]
  more_depth_gets(
    rules,
    nodes,
    child,
    width(nodes, child),
    rule.children[position - 1],
    low - 1,
    high - 1,
  )
  more_depth_matches(rules, nodes, at, count - 1, rule, position - 1, low - 1, high - 1)
  more_depth_matches(rules, nodes, at, count - 1, rule, position, low - 1, high - 1)
}

// The next four are the cases of the definition, with no depth to count.
pub proof fn match_gives_state(
  rules: [Transition],
  nodes: [Node],
  at: Size,
  count: Size,
  rule: Transition,
) {
  require rules.has(rule) and can_match(rules, nodes, at, count, rule, rule.children.size)
  claim can_get(rules, nodes, at, count, rule.state)

  prove every depth: Depth {
    if matches_within(rules, nodes, at, count, rule, rule.children.size, depth.count) {
      can_get(rules, nodes, at, count, rule.state)
    }
  } by {
    prove gets_within(rules, nodes, at, count, rule.state, Depth { count: depth.count + 1 }.count)
  }
}

pub proof fn match_starts(
  rules: [Transition],
  nodes: [Node],
  at: Size,
  count: Size,
  rule: Transition,
) {
  require at < nodes.size and count <= width(nodes, at)
  require if rule.extends is some(state) {
    can_get(rules, nodes, at, count, state)
  } else {
    count == 0 and rule.symbol == nodes[at].symbol
  }

  claim can_match(rules, nodes, at, count, rule, 0)

  if rule.extends is some(state) {
    prove every depth: Depth {
      if gets_within(rules, nodes, at, count, state, depth.count) {
        can_match(rules, nodes, at, count, rule, 0)
      }
    } by {
      prove matches_within(rules, nodes, at, count, rule, 0, Depth { count: depth.count + 1 }.count)
    }
  } else {
    prove matches_within(rules, nodes, at, count, rule, 0, Depth { count: 1 }.count)
  }
}

pub proof fn match_skips(
  rules: [Transition],
  nodes: [Node],
  at: Size,
  count: Size,
  rule: Transition,
  position: Size,
) {
  require 0 < position <= rule.children.size and mark_at(rule.marks, position - 1).may_be_absent
  require can_match(rules, nodes, at, count, rule, position - 1)
  claim can_match(rules, nodes, at, count, rule, position)

  prove every depth: Depth {
    if matches_within(rules, nodes, at, count, rule, position - 1, depth.count) {
      can_match(rules, nodes, at, count, rule, position)
    }
  } by {
    prove matches_within(
      rules,
      nodes,
      at,
      count,
      rule,
      position,
      Depth { count: depth.count + 1 }.count,
    )
  }
}

// Whether the last of a node's first `count` children can have this state.
pub spec fn last_child_gets(
  rules: [Transition],
  nodes: [Node],
  at: Size,
  count: Size,
  state: State,
) -> Bool {
  if count == 0 or count > width(nodes, at) { return false }
  child = nodes[at].children[count - 1]
  child < at and can_get(rules, nodes, child, width(nodes, child), state)
}

pub proof fn match_takes_child(
  rules: [Transition],
  nodes: [Node],
  at: Size,
  count: Size,
  rule: Transition,
  from: Size,
  position: Size,
) {
  require 0 < position <= rule.children.size
  require from == position - 1
    or (from == position and mark_at(rule.marks, position - 1).may_repeat)
  require last_child_gets(rules, nodes, at, count, rule.children[position - 1])
  require can_match(rules, nodes, at, count - 1, rule, from)
  claim can_match(rules, nodes, at, count, rule, position)

  spec child = nodes[at].children[count - 1]
  spec state = rule.children[position - 1]
  prove every a: Depth, b: Depth {
    if matches_within(rules, nodes, at, count - 1, rule, from, a.count)
        and gets_within(rules, nodes, child, width(nodes, child), state, b.count) {
      can_match(rules, nodes, at, count, rule, position)
    }
  } by {
    spec most = max(a.count, b.count)
    more_depth_matches(rules, nodes, at, count - 1, rule, from, a.count, most)
    more_depth_gets(rules, nodes, child, width(nodes, child), state, b.count, most)
    prove matches_within(rules, nodes, at, count, rule, position, Depth { count: most + 1 }.count)
  }
}

pub spec fn are_all_plain(rules: [Transition]) -> Bool {
  every rule in rules { rule.is_plain() }
}

pub proof fn plain_rules_mean_the_same(rules: [Transition], nodes: [Node], at: Size, state: State) {
  require are_all_plain(rules)
  claim can_get(rules, nodes, at, width(nodes, at), state) == can_have(rules, nodes, at, state)

  plain_runs_count(rules, nodes, at)
  prove every depth: Depth {
    if gets_within(rules, nodes, at, width(nodes, at), state, depth.count) {
      can_have(rules, nodes, at, state)
    }
  } by {
    run_is_plain(rules, nodes, at, state, depth.count)
  }
}

// Whether a node's first `count` children can have the states in their positions.
spec fn begins_plainly(
  rules: [Transition],
  nodes: [Node],
  at: Size,
  count: Size,
  rule: Transition,
) -> Bool {
  at < nodes.size
    and count <= width(nodes, at)
    and count <= rule.children.size
    and rule.symbol == nodes[at].symbol
    and every i in 0..count {
      nodes[at].children[i] < at and can_have(rules, nodes, nodes[at].children[i], rule.children[i])
    }
}

proof fn run_is_plain(rules: [Transition], nodes: [Node], at: Size, state: State, depth: Int) {
  require are_all_plain(rules) and gets_within(rules, nodes, at, width(nodes, at), state, depth)
  claim can_have(rules, nodes, at, state)
  decreases max(depth, 0)

  spec count = width(nodes, at)
  prove every rule in rules {
    if matches_within(rules, nodes, at, count, rule, rule.children.size, depth - 1) {
      can_have(rules, nodes, at, rule.state)
    }
  } by {
    match_is_plain(rules, nodes, at, count, rule, rule.children.size, depth - 1)
  }
}

proof fn match_is_plain(
  rules: [Transition],
  nodes: [Node],
  at: Size,
  count: Size,
  rule: Transition,
  position: Size,
  depth: Int,
) {
  require are_all_plain(rules) and rule.is_plain()
  require matches_within(rules, nodes, at, count, rule, position, depth)
  claim count == position and begins_plainly(rules, nodes, at, count, rule)
  decreases max(depth, 0)

  if position == 0 { return }
  match_is_plain(rules, nodes, at, count - 1, rule, position - 1, depth - 1)
  run_is_plain(rules, nodes, nodes[at].children[count - 1], rule.children[position - 1], depth - 1)
}

proof fn plain_runs_count(rules: [Transition], nodes: [Node], at: Size) {
  require are_all_plain(rules)
  claim every state: State {
    if can_have(rules, nodes, at, state) { can_get(rules, nodes, at, width(nodes, at), state) }
  }

  decreases (at, width(nodes, at) + 1)

  spec count = width(nodes, at)
  prove every rule in rules {
    if count == rule.children.size and begins_plainly(rules, nodes, at, count, rule) {
      can_get(rules, nodes, at, count, rule.state)
    }
  } by {
    plain_match_counts(rules, nodes, at, count, rule)
    match_gives_state(rules, nodes, at, count, rule)
  }
}

proof fn plain_match_counts(
  rules: [Transition],
  nodes: [Node],
  at: Size,
  count: Size,
  rule: Transition,
) {
  require are_all_plain(rules) and rule.is_plain() and begins_plainly(rules, nodes, at, count, rule)
  claim can_match(rules, nodes, at, count, rule, count)
  decreases (at, count)

  if count == 0 {
    match_starts(rules, nodes, at, 0, rule)
    return
  }

  plain_match_counts(rules, nodes, at, count - 1, rule)
  plain_runs_count(rules, nodes, nodes[at].children[count - 1])
  match_takes_child(rules, nodes, at, count, rule, count - 1, count)
}

// Whether `image` is `rule` with each state replaced by one that it's related to.
pub spec fn mirrors(
  rule: Transition,
  image: Transition,
  related: fn(State, State) -> Bool,
) -> Bool {
  image.symbol == rule.symbol
    and image.children.size == rule.children.size
    and image.marks == rule.marks
    and related(rule.state, image.state)
    and (if rule.extends is some(from) {
      image.extends is some(to) and related(from, to)
    } else {
      image.extends is none
    })
    and every i, child in rule.children { related(child, image.children[i]) }
}

// Whether `images` can copy whatever `rules` do, in related states.
pub spec fn simulates(
  images: [Transition],
  rules: [Transition],
  related: fn(State, State) -> Bool,
) -> Bool {
  every rule in rules {
    every state: State {
      if related(rule.state, state) {
        any image in images { image.state == state and mirrors(rule, image, related) }
      }
    }
  }
}

pub proof fn simulation_keeps_runs(
  images: [Transition],
  rules: [Transition],
  related: fn(State, State) -> Bool,
  nodes: [Node],
  at: Size,
) {
  require simulates(images, rules, related)
  claim every state: State, image: State {
    if related(state, image) and can_get(rules, nodes, at, width(nodes, at), state) {
      can_get(images, nodes, at, width(nodes, at), image)
    }
  }

  prove every state: State, image: State, depth: Depth {
    if related(state, image)
        and gets_within(rules, nodes, at, width(nodes, at), state, depth.count) {
      can_get(images, nodes, at, width(nodes, at), image)
    }
  } by {
    simulation_keeps_depth(images, rules, related, nodes, depth.count)
  }
}

proof fn simulation_keeps_depth(
  images: [Transition],
  rules: [Transition],
  related: fn(State, State) -> Bool,
  nodes: [Node],
  depth: Int,
) {
  require simulates(images, rules, related)
  claim every at: Size, count: Size, state: State, image: State {
    if related(state, image) and gets_within(rules, nodes, at, count, state, depth) {
      gets_within(images, nodes, at, count, image, depth)
    }
  }

  claim every rule in rules, image in images, at: Size, count: Size, position: Size {
    if mirrors(rule, image, related)
        and matches_within(rules, nodes, at, count, rule, position, depth) {
      matches_within(images, nodes, at, count, image, position, depth)
    }
  }

  decreases max(depth, 0)

  if depth > 0 {
    simulation_keeps_depth(images, rules, related, nodes, depth - 1)
  }
}

// How a tree's nodes are listed makes no difference to its states.
pub proof fn same_trees_have_same_states(
  rules: [Transition],
  a: [Node],
  i: Size,
  b: [Node],
  j: Size,
) {
  require is_same_tree(a, i, b, j)
  claim every state: State { can_have(rules, a, i, state) == can_have(rules, b, j, state) }
  decreases i

  prove every n, child in a[i].children {
    every state: State {
      can_have(rules, a, child, state) == can_have(rules, b, b[j].children[n], state)
    }
  } by {
    same_trees_have_same_states(rules, a, child, b, b[j].children[n])
  }
}
