part of automaton

spec fn is_closed_upward(is_inhabited: [Bool], rules: [Transition]) -> Bool {
  every rule in rules {
    if are_flagged(needed_by(rule), is_inhabited) { is_flagged(rule.state, is_inhabited) }
  }
}

spec fn is_used_by(rule: Transition, state: State, is_inhabited: [Bool]) -> Bool {
  mentions(rule, state) and is_flagged(state, is_inhabited)
}

spec fn is_closed_downward(is_useful: [Bool], rules: [Transition], is_inhabited: [Bool]) -> Bool {
  every rule in rules {
    if is_flagged(rule.state, is_useful) and are_flagged(needed_by(rule), is_inhabited) {
      every state: State {
        if is_used_by(rule, state, is_inhabited) { is_flagged(state, is_useful) }
      }
    }
  }
}

spec fn is_one_to_one(renumbered: [State], is_useful: [Bool]) -> Bool {
  every a in 0..renumbered.size, b in 0..renumbered.size {
    if is_flagged(a, is_useful) and is_flagged(b, is_useful) and renumbered[a] == renumbered[b] {
      a == b
    }
  }
}

spec fn becomes(from: State, to: State, is_useful: [Bool], renumbered: [State]) -> Bool {
  is_flagged(from, is_useful) and from < renumbered.size and renumbered[from] == to
}

// How many of a rule's first children stay in it.
spec fn kept_before(rule: Transition, position: Size, is_inhabited: [Bool]) -> Size {
  claim result <= position
  decreases position

  if position == 0 or position > rule.children.size { return 0 }
  kept_before(rule, position - 1, is_inhabited)
    + if is_flagged(rule.children[position - 1], is_inhabited) { 1 } else { 0 }
}

spec fn has_kept_children(
  children: [State],
  marks: [Mark],
  rule: Transition,
  count: Size,
  is_inhabited: [Bool],
  renumbered: [State],
) -> Bool {
  count <= rule.children.size
    and (every i in 0..count {
      place = kept_before(rule, i, is_inhabited)
      if is_flagged(rule.children[i], is_inhabited) {
        place < children.size
          and renumbered.get(rule.children[i]) == children[place]
          and mark_at(marks, place) == mark_at(rule.marks, i)
      }
    })
    and every place, child in children {
      any i in 0..count {
        is_flagged(rule.children[i], is_inhabited)
          and place == kept_before(rule, i, is_inhabited)
          and renumbered.get(rule.children[i]) == child
      }
    }
}

// Whether `image` is `rule` renumbered, and without the children that no tree can be.
spec fn is_trimmed(
  rule: Transition,
  image: Transition,
  is_inhabited: [Bool],
  renumbered: [State],
) -> Bool {
  opaque

  image.symbol == rule.symbol
    and renumbered.get(rule.state) == image.state
    and (if rule.extends is some(from) {
      from < renumbered.size and image.extends == renumbered[from]
    } else {
      image.extends is none
    })
    and image.children.size == kept_before(rule, rule.children.size, is_inhabited)
    and has_kept_children(
      image.children, image.marks, rule, rule.children.size, is_inhabited, renumbered,
    )
}

proof fn trimmed_rule_has_states(
  rule: Transition,
  image: Transition,
  is_inhabited: [Bool],
  renumbered: [State],
) {
  require is_trimmed(rule, image, is_inhabited, renumbered)
    and are_flagged(needed_by(rule), is_inhabited)
  claim renumbered.get(rule.state) == image.state
  claim every from: State {
    if is_used_by(rule, from, is_inhabited) {
      from < renumbered.size and mentions(image, renumbered[from])
    }
  }

  claim every to in image.children {
    any from in rule.children {
      is_used_by(rule, from, is_inhabited) and renumbered.get(from) == to
    }
  }

  claim if image.extends is some(to) {
    rule.extends is some(from)
      and is_used_by(rule, from, is_inhabited)
      and renumbered.get(from) == to
  }

  claim every to in needed_by(image) {
    any from in needed_by(rule) {
      is_used_by(rule, from, is_inhabited) and renumbered.get(from) == to
    }
  }

  prove rule.needed_at(rule.children.size) == rule.extends
}

spec data Trimming { is_inhabited: List<Bool>, is_useful: List<Bool>, renumbered: List<State> }

spec fn Trimming.keeps(self, rule: Transition) -> Bool {
  is_flagged(rule.state, @is_useful) and are_flagged(needed_by(rule), @is_inhabited)
}

spec fn Trimming.turns_into(self, rule: Transition, image: Transition) -> Bool {
  @keeps(rule) and is_trimmed(rule, image, @is_inhabited, @renumbered)
}

// Whether `kept` has the useful rules, trimmed, and no others.
spec fn Trimming.has_useful_rules(self, kept: [Transition], rules: [Transition]) -> Bool {
  (every image in kept {
    any rule in rules { @turns_into(rule, image) }
  })
    and every rule in rules {
      if @keeps(rule) {
        any image in kept { @turns_into(rule, image) }
      }
    }
}

spec fn Trimming.trims(self, rules: [Transition], kept: [Transition]) -> Bool {
  @renumbered.size == @is_useful.size
    and @renumbered.size <= Size.max_items()
    and is_one_to_one(@renumbered, @is_useful)
    and is_closed_upward(@is_inhabited, rules)
    and is_closed_downward(@is_useful, rules, @is_inhabited)
    and @has_useful_rules(kept, rules)
}

proof fn trimming_is_exact(smaller: Automaton, whole: Automaton, plan: Trimming, tree: Tree) {
  require plan.trims(whole.transitions(), smaller.transitions())
  require every from in whole.accepting.ids {
    if is_flagged(from, plan.is_inhabited) {
      any to in smaller.accepting.ids { becomes(from, to, plan.is_useful, plan.renumbered) }
    }
  }

  require every to in smaller.accepting.ids {
    any from in whole.accepting.ids { becomes(from, to, plan.is_useful, plan.renumbered) }
  }

  claim smaller.has(tree) == whole.has(tree)

  spec root = tree.nodes.size - 1
  spec count = width(tree.nodes, root)
  spec rules = whole.transitions()
  spec kept = smaller.transitions()
  prove every from in whole.accepting.ids, depth: Depth {
    if gets_within(rules, tree.nodes, root, count, from, depth.count) { smaller.has(tree) }
  } by {
    run_is_inhabited(plan.is_inhabited, rules, tree.nodes, root, count, from, depth.count)
    useful_run_is_kept(plan, rules, kept, tree.nodes, root, count, from, depth.count)
  }

  prove every from in whole.accepting.ids, to in smaller.accepting.ids, depth: Depth {
    if becomes(from, to, plan.is_useful, plan.renumbered)
        and gets_within(kept, tree.nodes, root, count, to, depth.count) {
      whole.has(tree)
    }
  } by {
    kept_run_was_there(plan, rules, kept, tree.nodes, root, count, from, depth.count)
  }
}

proof fn run_is_inhabited(
  is_inhabited: [Bool],
  rules: [Transition],
  nodes: [Node],
  at: Size,
  count: Size,
  state: State,
  depth: Int,
) {
  require is_closed_upward(is_inhabited, rules)
    and gets_within(rules, nodes, at, count, state, depth)
  claim is_flagged(state, is_inhabited)
  decreases max(depth, 0)

  spec rule = last_rule(rules, nodes, at, count, state, depth)
  match_is_inhabited(is_inhabited, rules, nodes, at, count, rule, rule.children.size, depth - 1)
}

proof fn match_is_inhabited(
  is_inhabited: [Bool],
  rules: [Transition],
  nodes: [Node],
  at: Size,
  count: Size,
  rule: Transition,
  position: Size,
  depth: Int,
) {
  require is_closed_upward(is_inhabited, rules) and position <= rule.children.size
  require matches_within(rules, nodes, at, count, rule, position, depth)
  claim if rule.extends is some(state) { is_flagged(state, is_inhabited) }
  claim every i in 0..position {
    mark_at(rule.marks, i).may_be_absent or is_flagged(rule.children[i], is_inhabited)
  }

  decreases max(depth, 0)

  if position == 0 {
    if rule.extends is some(state) {
      run_is_inhabited(is_inhabited, rules, nodes, at, count, state, depth - 1)
    }

    return
  }

  spec from = match_before(rules, nodes, at, count, rule, position, depth)
  match_is_inhabited(is_inhabited, rules, nodes, at, from.0, rule, from.1, depth - 1)
  if from.0 == count { return }
  spec child = nodes[at].children[count - 1]
  run_is_inhabited(
    is_inhabited,
    rules,
    nodes,
    child,
    width(nodes, child),
    rule.children[position - 1],
    depth - 1,
  )
}

proof fn useful_run_is_kept(
  plan: Trimming,
  rules: [Transition],
  kept: [Transition],
  nodes: [Node],
  at: Size,
  count: Size,
  state: State,
  depth: Int,
) {
  require plan.trims(rules, kept) and is_flagged(state, plan.is_useful)
  require gets_within(rules, nodes, at, count, state, depth)
  claim can_get(kept, nodes, at, count, plan.renumbered[state])
  decreases max(depth, 0)

  spec rule = last_rule(rules, nodes, at, count, state, depth)
  match_is_inhabited(
    plan.is_inhabited,
    rules,
    nodes,
    at,
    count,
    rule,
    rule.children.size,
    depth - 1,
  )
  if kept.first_where(image => plan.turns_into(rule, image)) is some(image) {
    useful_match_is_kept(
      plan,
      rules,
      kept,
      nodes,
      at,
      count,
      rule,
      image,
      rule.children.size,
      depth - 1,
    )
    match_gives_state(kept, nodes, at, count, image)
  }
}

proof fn useful_match_is_kept(
  plan: Trimming,
  rules: [Transition],
  kept: [Transition],
  nodes: [Node],
  at: Size,
  count: Size,
  rule: Transition,
  image: Transition,
  position: Size,
  depth: Int,
) {
  require plan.trims(rules, kept) and rules.has(rule) and plan.turns_into(rule, image)
  require matches_within(rules, nodes, at, count, rule, position, depth)
  claim can_match(kept, nodes, at, count, image, kept_before(rule, position, plan.is_inhabited))
  decreases max(depth, 0)

  if position == 0 {
    if rule.extends is some(state) {
      useful_run_is_kept(plan, rules, kept, nodes, at, count, state, depth - 1)
    }

    match_starts(kept, nodes, at, count, image)
    return
  }

  spec from = match_before(rules, nodes, at, count, rule, position, depth)
  spec place = kept_before(rule, position, plan.is_inhabited)
  spec state = rule.children[position - 1]
  useful_match_is_kept(plan, rules, kept, nodes, at, from.0, rule, image, from.1, depth - 1)
  if from.0 < count {
    spec child = nodes[at].children[count - 1]
    run_is_inhabited(plan.is_inhabited, rules, nodes, child, width(nodes, child), state, depth - 1)
    useful_run_is_kept(plan, rules, kept, nodes, child, width(nodes, child), state, depth - 1)
    match_takes_child(
      kept,
      nodes,
      at,
      count,
      image,
      kept_before(rule, from.1, plan.is_inhabited),
      place,
    )
  } else if is_flagged(state, plan.is_inhabited) {
    match_skips(kept, nodes, at, count, image, place)
  }
}

proof fn kept_run_was_there(
  plan: Trimming,
  rules: [Transition],
  kept: [Transition],
  nodes: [Node],
  at: Size,
  count: Size,
  state: State,
  depth: Int,
) {
  require plan.trims(rules, kept) and is_flagged(state, plan.is_useful)
  require gets_within(kept, nodes, at, count, plan.renumbered[state], depth)
  claim can_get(rules, nodes, at, count, state)
  decreases (max(depth, 0), 0)

  spec image = last_rule(kept, nodes, at, count, plan.renumbered[state], depth)
  if rules.first_where(rule => plan.turns_into(rule, image)) is some(rule) {
    kept_match_was_there(
      plan,
      rules,
      kept,
      nodes,
      at,
      count,
      rule,
      image,
      rule.children.size,
      depth - 1,
    )
    match_gives_state(rules, nodes, at, count, rule)
  }
}

proof fn kept_match_was_there(
  plan: Trimming,
  rules: [Transition],
  kept: [Transition],
  nodes: [Node],
  at: Size,
  count: Size,
  rule: Transition,
  image: Transition,
  position: Size,
  depth: Int,
) {
  spec place = kept_before(rule, position, plan.is_inhabited)

  require plan.trims(rules, kept) and rules.has(rule) and plan.turns_into(rule, image)
  require position <= rule.children.size
    and matches_within(kept, nodes, at, count, image, place, depth)

  claim can_match(rules, nodes, at, count, rule, position)

  decreases (max(depth, 0), position)

  if position == 0 {
    trimmed_rule_has_states(rule, image, plan.is_inhabited, plan.renumbered)
    if rule.extends is some(state) {
      kept_run_was_there(plan, rules, kept, nodes, at, count, state, depth - 1)
    }

    match_starts(rules, nodes, at, count, rule)
    return
  }

  spec state = rule.children[position - 1]
  if not is_used_by(rule, state, plan.is_inhabited) {
    kept_match_was_there(plan, rules, kept, nodes, at, count, rule, image, position - 1, depth)
    match_skips(rules, nodes, at, count, rule, position)
    return
  }

  spec from = match_before(kept, nodes, at, count, image, place, depth)
  spec earlier = if from.1 == place { position } else { position - 1 }
  kept_match_was_there(plan, rules, kept, nodes, at, from.0, rule, image, earlier, depth - 1)
  if from.0 < count {
    spec child = nodes[at].children[count - 1]
    kept_run_was_there(plan, rules, kept, nodes, child, width(nodes, child), state, depth - 1)
    match_takes_child(rules, nodes, at, count, rule, earlier, position)
  } else {
    match_skips(rules, nodes, at, count, rule, position)
  }
}
