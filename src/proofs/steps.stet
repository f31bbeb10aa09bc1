// What steps mean, and why they mean the same when they're renamed or listed.

part of stepwise

// Whether each goes on from a partial state, with a whole child, and only `end` gives a whole
// state.
pub spec fn are_steps(rules: [Transition], whole_count: Size) -> Bool {
  every rule in rules { is_step(rule, whole_count) }
}

pub spec fn is_step(rule: Transition, whole_count: Size) -> Bool {
  rule.is_plain()
    and rule.children.size <= 2
    and (rule.state < whole_count) == is_end(rule)
    and (if rule.children.size > 0 { rule.children[0] >= whole_count })
    and (if rule.children.size == 1 { is_skip(rule) or is_wait(rule) or is_end(rule) })
    and if rule.children.size == 2 { rule.symbol == child_step and rule.children[1] < whole_count }
}

pub spec fn is_end(rule: Transition) -> Bool { rule.children.size == 1 and rule.symbol == end_step }

pub spec fn is_wait(rule: Transition) -> Bool {
  rule.children.size == 1 and rule.symbol == wait_step
}

pub spec fn stays(rule: Transition) -> Bool {
  rule.children.size == 1 and rule.children[0] == rule.state
}

pub spec fn never_wait(rules: [Transition]) -> Bool {
  every rule in rules { not is_wait(rule) }
}

pub spec fn never_skip(rules: [Transition]) -> Bool {
  every rule in rules { not is_skip(rule) }
}

// Whether it hasn't been made to work with another set yet.
pub spec fn Stepwise.is_alone(self) -> Bool {
  never_wait(@rules) and @state_count <= Size.max_items()
}

// Whether they stay in any partial state for a `wait`, and do nothing else for one.
pub spec fn can_follow(rules: [Transition], whole_count: Size) -> Bool {
  waits_stay(rules) and every rule in rules {
    if rule.state >= whole_count and not is_wait(rule) { waits_in(rules, rule.state) }
  }
}

pub spec fn waits_stay(rules: [Transition]) -> Bool {
  every rule in rules {
    if is_wait(rule) { stays(rule) }
  }
}

pub spec fn waits_in(rules: [Transition], state: State) -> Bool {
  any rule in rules { is_wait(rule) and stays(rule) and rule.state == state }
}

// Whether they stay for a `skip` before each step that both sets take, and do nothing else for one.
pub spec fn can_take_turns(rules: [Transition]) -> Bool {
  every rule in rules {
    if is_skip(rule) {
      stays(rule)
    } else {
      rule.children.size == 0 or is_wait(rule) or skips_in(rules, rule.children[0])
    }
  }
}

pub spec fn skips_in(rules: [Transition], state: State) -> Bool {
  any rule in rules { is_skip(rule) and stays(rule) and rule.state == state }
}

pub spec fn source_of(rule: Transition) -> Source {
  if rule.children.size == 0 { return :symbol(rule.symbol) }
  if rule.children.size == 1 {
    :node(rule.children[0])
  } else {
    :child(rule.children[0], rule.children[1])
  }
}

// Whether no more than `depth` nested steps can bring a node to this state with its first `count`
// children.
pub spec fn is_at_within(
  rules: [Transition],
  nodes: [Node],
  at: Size,
  count: Size,
  state: State,
  depth: Int,
) -> Bool {
  claim if result { at < nodes.size and count <= width(nodes, at) and depth > 0 }
  decreases (max(depth, 0), 0)

  depth > 0 and at < nodes.size and count <= width(nodes, at) and any rule in rules {
    rule.state == state and comes_within(rules, nodes, at, count, source_of(rule), depth - 1)
  }
}

pub spec fn comes_within(
  rules: [Transition],
  nodes: [Node],
  at: Size,
  count: Size,
  source: Source,
  depth: Int,
) -> Bool {
  decreases (max(depth, 0), 1)

  match source {
    :symbol(name) => count == 0 and at < nodes.size and name == nodes[at].symbol
    :node(state) => is_at_within(rules, nodes, at, count, state, depth)
    :child(state, child_state) => {
      if count == 0 or count > width(nodes, at) { return false }
      child = nodes[at].children[count - 1]
      child < at
        and is_at_within(rules, nodes, at, count - 1, state, depth)
        and is_at_within(rules, nodes, child, width(nodes, child), child_state, depth)
    }
  }
}

pub spec fn is_at(rules: [Transition], nodes: [Node], at: Size, count: Size, state: State) -> Bool {
  opaque

  claim if result { at < nodes.size and count <= width(nodes, at) }

  any depth: Depth { is_at_within(rules, nodes, at, count, state, depth.count) }
}

pub spec fn comes_from(
  rules: [Transition],
  nodes: [Node],
  at: Size,
  count: Size,
  source: Source,
) -> Bool {
  match source {
    :symbol(name) => count == 0 and at < nodes.size and name == nodes[at].symbol
    :node(state) => is_at(rules, nodes, at, count, state)
    :child(state, child_state) => {
      if count == 0 or count > width(nodes, at) { return false }
      child = nodes[at].children[count - 1]
      child < at
        and is_at(rules, nodes, at, count - 1, state)
        and is_at(rules, nodes, child, width(nodes, child), child_state)
    }
  }
}

pub spec fn Stepwise.gives(self, tree: Tree, at: Size, state: State) -> Bool {
  is_at(@rules, tree.nodes, at, width(tree.nodes, at), state)
}

pub spec fn Stepwise.is_like(self, other: Stepwise) -> Bool {
  @whole_count == other.whole_count and every state in 0..@whole_count, tree: Tree, at: Size {
    @gives(tree, at, state) == other.gives(tree, at, state)
  }
}

pub proof fn more_depth_is_enough(
  rules: [Transition],
  nodes: [Node],
  at: Size,
  count: Size,
  source: Source,
  low: Int,
  high: Int,
) {
  require low <= high and comes_within(rules, nodes, at, count, source, low)
  claim comes_within(rules, nodes, at, count, source, high)

  deeper_states_stay(rules, nodes, low, high)
}

proof fn deeper_states_stay(rules: [Transition], nodes: [Node], low: Int, high: Int) {
  require low <= high
  claim every at: Size, count: Size, state: State {
    if is_at_within(rules, nodes, at, count, state, low) {
      is_at_within(rules, nodes, at, count, state, high)
    }
  }

  decreases max(low, 0)

  if low <= 0 { return }
  deeper_states_stay(rules, nodes, low - 1, high - 1)
}

// The last step that brought a node to a state.
pub spec fn last_step(
  rules: [Transition],
  nodes: [Node],
  at: Size,
  count: Size,
  state: State,
  depth: Int,
) -> Transition {
  opaque

  require is_at_within(rules, nodes, at, count, state, depth)
  claim rules.has(result) and result.state == state
  claim comes_from(rules, nodes, at, count, source_of(result))
  claim comes_within(rules, nodes, at, count, source_of(result), depth - 1)

  number = rules.find_where(
    rule => rule.state == state
      and comes_within(rules, nodes, at, count, source_of(rule), depth - 1)
  )
  prove comes_within(
    rules,
    nodes,
    at,
    count,
    source_of(rules[number else 0]),
    Depth { count: depth - 1 }.count,
  )
  rules[number else 0]
}

pub proof fn step_is_taken(
  rules: [Transition],
  nodes: [Node],
  at: Size,
  count: Size,
  rule: Transition,
) {
  require rules.has(rule) and comes_from(rules, nodes, at, count, source_of(rule))
  claim is_at(rules, nodes, at, count, rule.state)

  source_has_depth(rules, nodes, at, count, source_of(rule))
  prove every depth: Depth {
    if depth.count >= 0 and comes_within(rules, nodes, at, count, source_of(rule), depth.count) {
      is_at(rules, nodes, at, count, rule.state)
    }
  } by {
    prove is_at_within(rules, nodes, at, count, rule.state, Depth { count: depth.count + 1 }.count)
  }
}

proof fn source_has_depth(
  rules: [Transition],
  nodes: [Node],
  at: Size,
  count: Size,
  source: Source,
) {
  spec has_depth = any depth: Depth {
    depth.count >= 0 and comes_within(rules, nodes, at, count, source, depth.count)
  }

  require comes_from(rules, nodes, at, count, source)

  claim has_depth

  if source is :child(state, child_state) {
    spec child = nodes[at].children[count - 1]
    prove every a: Depth, b: Depth {
      if is_at_within(rules, nodes, at, count - 1, state, a.count)
          and is_at_within(rules, nodes, child, width(nodes, child), child_state, b.count) {
        has_depth
      }
    } by {
      spec most = Depth { count: max(a.count, b.count) }
      deeper_states_stay(rules, nodes, a.count, most.count)
      deeper_states_stay(rules, nodes, b.count, most.count)
    }
  }
}

// Whether `images` has each of these steps that goes anywhere, perhaps by another name.
spec fn has_steps_of(images: [Transition], rules: [Transition]) -> Bool {
  every rule in rules {
    stays(rule) or any image in images {
      image.state == rule.state and source_of(image) == source_of(rule)
    }
  }
}

proof fn same_steps_are_alike(a: Stepwise, b: Stepwise) {
  require a.whole_count == b.whole_count
    and has_steps_of(a.rules, b.rules)
    and has_steps_of(b.rules, a.rules)
  claim a.is_like(b)

  prove every tree: Tree, at: Size, count: Size, state: State, depth: Depth {
    (if is_at_within(a.rules, tree.nodes, at, count, state, depth.count) {
      is_at(b.rules, tree.nodes, at, count, state)
    })
      and if is_at_within(b.rules, tree.nodes, at, count, state, depth.count) {
        is_at(a.rules, tree.nodes, at, count, state)
      }
  } by {
    same_steps_follow(b.rules, a.rules, tree.nodes, at, count, state, depth.count)
    same_steps_follow(a.rules, b.rules, tree.nodes, at, count, state, depth.count)
  }
}

proof fn same_steps_follow(
  images: [Transition],
  rules: [Transition],
  nodes: [Node],
  at: Size,
  count: Size,
  state: State,
  depth: Int,
) {
  require has_steps_of(images, rules)
  claim if is_at_within(rules, nodes, at, count, state, depth) {
    is_at(images, nodes, at, count, state)
  }

  decreases max(depth, 0)

  if not is_at_within(rules, nodes, at, count, state, depth) { return }
  spec source = source_of(last_step(rules, nodes, at, count, state, depth))
  if source is :node(node) {
    same_steps_follow(images, rules, nodes, at, count, node, depth - 1)
  }

  if source is :child(node, child_state) {
    spec child = nodes[at].children[count - 1]
    same_steps_follow(images, rules, nodes, at, count - 1, node, depth - 1)
    same_steps_follow(images, rules, nodes, child, width(nodes, child), child_state, depth - 1)
  }

  source_is_followed(images, nodes, at, count, source)
}

pub proof fn source_is_followed(
  rules: [Transition],
  nodes: [Node],
  at: Size,
  count: Size,
  source: Source,
) {
  require comes_from(rules, nodes, at, count, source)
  claim every rule in rules {
    if source_of(rule) == source { is_at(rules, nodes, at, count, rule.state) }
  } by {
    step_is_taken(rules, nodes, at, count, rule)
  }
}

// How a tree's nodes are listed makes no difference to its steps.
pub proof fn same_trees_take_same_steps(
  rules: [Transition],
  a: [Node],
  i: Size,
  b: [Node],
  j: Size,
) {
  require is_same_tree(a, i, b, j)
  claim every state: State {
    is_at(rules, a, i, width(a, i), state) == is_at(rules, b, j, width(b, j), state)
  }

  prove every state: State, depth: Depth {
    is_at_within(rules, a, i, width(a, i), state, depth.count)
      == is_at_within(rules, b, j, width(b, j), state, depth.count)
  } by {
    same_trees_have_same_depths(rules, a, i, b, j, width(a, i), depth.count)
  }
}

proof fn same_trees_have_same_depths(
  rules: [Transition],
  a: [Node],
  i: Size,
  b: [Node],
  j: Size,
  count: Size,
  depth: Int,
) {
  require is_same_tree(a, i, b, j)
  claim every state: State {
    is_at_within(rules, a, i, count, state, depth) == is_at_within(rules, b, j, count, state, depth)
  }

  decreases max(depth, 0)

  if depth <= 0 or count > width(a, i) { return }
  same_trees_have_same_depths(rules, a, i, b, j, count, depth - 1)
  if count > 0 {
    spec child = a[i].children[count - 1]
    same_trees_have_same_depths(rules, a, i, b, j, count - 1, depth - 1)
    same_trees_have_same_depths(
      rules,
      a,
      child,
      b,
      b[j].children[count - 1],
      width(a, child),
      depth - 1,
    )
  }
}

pub spec fn is_listed_as(rule: Transition, listed: Transition) -> Bool {
  listed.state == rule.state and listed.marks.size == 0 and match source_of(rule) {
    :symbol(name) => listed.extends is none and listed.symbol == name and listed.children.size == 0
    :node(node) => listed.extends == node and listed.children.size == 0
    :child(node, child) =>
      listed.extends == node and listed.children.size == 1 and listed.children[0] == child
  }
}

pub spec fn are_listed_as(rules: [Transition], listed: [Transition]) -> Bool {
  listed.size == rules.size and every i, rule in rules { is_listed_as(rule, listed[i]) }
}

pub proof fn listing_is_exact(
  rules: [Transition],
  listed: [Transition],
  nodes: [Node],
  at: Size,
  count: Size,
  state: State,
) {
  require are_listed_as(rules, listed)
  claim can_get(listed, nodes, at, count, state) == is_at(rules, nodes, at, count, state)

  prove every depth: Depth {
    if is_at_within(rules, nodes, at, count, state, depth.count) {
      can_get(listed, nodes, at, count, state)
    }
  } by {
    step_is_listed(rules, listed, nodes, at, count, state, depth.count)
  }

  prove every depth: Depth {
    if gets_within(listed, nodes, at, count, state, depth.count) {
      is_at(rules, nodes, at, count, state)
    }
  } by {
    listed_rule_is_step(rules, listed, nodes, at, count, state, depth.count)
  }
}

proof fn step_is_listed(
  rules: [Transition],
  listed: [Transition],
  nodes: [Node],
  at: Size,
  count: Size,
  state: State,
  depth: Int,
) {
  require are_listed_as(rules, listed) and is_at_within(rules, nodes, at, count, state, depth)
  claim can_get(listed, nodes, at, count, state)
  decreases max(depth, 0)

  spec last = last_step(rules, nodes, at, count, state, depth)
  spec rule = listed[rules.find(last) else 0]
  if source_of(last) is :child(node, child_state) {
    spec child = nodes[at].children[count - 1]
    step_is_listed(rules, listed, nodes, at, count - 1, node, depth - 1)
    step_is_listed(rules, listed, nodes, child, width(nodes, child), child_state, depth - 1)
    match_takes_child(listed, nodes, at, count, rule, 0, 1)
  } else {
    if source_of(last) is :node(node) {
      step_is_listed(rules, listed, nodes, at, count, node, depth - 1)
    }

    match_starts(listed, nodes, at, count, rule)
  }

  match_gives_state(listed, nodes, at, count, rule)
}

proof fn listed_rule_is_step(
  rules: [Transition],
  listed: [Transition],
  nodes: [Node],
  at: Size,
  count: Size,
  state: State,
  depth: Int,
) {
  require are_listed_as(rules, listed) and gets_within(listed, nodes, at, count, state, depth)
  claim is_at(rules, nodes, at, count, state)
  decreases max(depth, 0)

  spec rule = last_rule(listed, nodes, at, count, state, depth)
  spec last = rules[listed.find(rule) else 0]
  if source_of(last) is :node(node) {
    listed_rule_is_step(rules, listed, nodes, at, count, node, depth - 2)
  }

  if source_of(last) is :child(node, child_state) {
    spec child = nodes[at].children[count - 1]
    listed_rule_is_step(rules, listed, nodes, at, count - 1, node, depth - 3)
    listed_rule_is_step(rules, listed, nodes, child, width(nodes, child), child_state, depth - 2)
  }

  step_is_taken(rules, nodes, at, count, last)
}
