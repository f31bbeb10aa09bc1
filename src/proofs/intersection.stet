part of automaton

// Whether two prefixes are for the same symbol.
spec fn are_alike(left: RuleIndex, right: RuleIndex, a: PrefixId, b: PrefixId) -> Bool {
  a < left.prefixes.size
    and b < right.prefixes.size
    and left.prefixes[a].symbol == right.prefixes[b].symbol
}

spec fn has_same_symbol(a: Size, b: Size, left: [Transition], right: [Transition]) -> Bool {
  a < left.size
    and b < right.size
    and left[a].symbol == right[b].symbol
    and left[a].children.size == right[b].children.size
}

spec fn have_same_symbols(
  meetings: [(Size, Size)],
  left: [Transition],
  right: [Transition],
) -> Bool {
  every pair in meetings { has_same_symbol(pair.0, pair.1, left, right) }
}

spec fn has_shared_starts(
  reached: [(PrefixId, PrefixId)],
  left: RuleIndex,
  right: RuleIndex,
) -> Bool {
  every symbol, a in left.starts {
    if right.starts.get(symbol) is some(b) { reached.has((a, b)) }
  }
}

// Whether some pair of rules gives this pair of states.
spec fn gives_pair(
  meetings: [(Size, Size)],
  left: [Transition],
  right: [Transition],
  p: State,
  q: State,
) -> Bool {
  any pair in meetings {
    pair.0 < left.size
      and pair.1 < right.size
      and left[pair.0].state == p
      and right[pair.1].state == q
  }
}

// Whether two rules for the same symbol can both apply, above pairs of states that `meetings` give.
spec fn can_meet(
  meetings: [(Size, Size)],
  left: [Transition],
  right: [Transition],
  a: Size,
  b: Size,
) -> Bool {
  has_same_symbol(a, b, left, right) and every i, child in left[a].children {
    gives_pair(meetings, left, right, child, right[b].children[i])
  }
}

spec fn is_every_meeting(
  meetings: [(Size, Size)],
  left: [Transition],
  right: [Transition],
) -> Bool {
  every a: Size, b: Size {
    if can_meet(meetings, left, right, a, b) { meetings.has((a, b)) }
  }
}

spec fn Meetings.has_numbers_for(self, left: [Transition], right: [Transition]) -> Bool {
  @gives.size == @rules.size and every i, pair in @rules {
    pair.0 < left.size
      and pair.1 < right.size
      and @numbers.get((left[pair.0].state, right[pair.1].state)) == @gives[i]
  }
}

spec fn Product.is_valid(self) -> Bool {
  is_reverse_of(@left_continued, @left.prefixes)
    and is_reverse_of(@right_continued, @right.prefixes)
    and (every pair in @reached { are_alike(@left, @right, pair.0, pair.1) })
    and (every a: PrefixId, b: PrefixId {
      if @open.has(a, b) { are_alike(@left, @right, a, b) and @has_followed(a, b) }
    })
    and have_same_symbols(@met.rules, @left.rules, @right.rules)
    and @met.has_numbers_for(@left.rules, @right.rules)
    and every pair in @met.rules {
      @states.has(@left.rules[pair.0].state, @right.rules[pair.1].state)
    }
}

// Whether its lists have a place for every state and every prefix.
spec fn Product.has_room(self) -> Bool {
  has_states_below(@left.rules, @left_continued.size)
    and has_states_below(@right.rules, @right_continued.size)
    and @states.limits().0 == @left_continued.size
    and @states.limits().1 == @right_continued.size
    and @open.limits().0 == @left.prefixes.size
    and @open.limits().1 == @right.prefixes.size
}

// Whether the states of each meeting's children are given by earlier meetings.
spec fn are_bottom_up(meetings: [(Size, Size)], left: [Transition], right: [Transition]) -> Bool {
  every done, pair in meetings { can_meet(meetings[..done], left, right, pair.0, pair.1) }
}

// Whether the children that lead to two prefixes make pairs that are among `states`.
spec fn are_paired(
  left: RuleIndex,
  right: RuleIndex,
  a: PrefixId,
  b: PrefixId,
  states: Pairs,
) -> Bool {
  a < left.prefixes.size
    and b < right.prefixes.size
    and left.prefixes[a].path.size == right.prefixes[b].path.size
    and every i, state in left.prefixes[a].path { states.has(state, right.prefixes[b].path[i]) }
}

// Whether all that it has found comes from what it found before.
spec fn Product.is_bottom_up(self) -> Bool {
  (every pair in @reached { are_paired(@left, @right, pair.0, pair.1, @states) })
    and (every a: PrefixId, b: PrefixId {
      if @open.has(a, b) { @reached.has((a, b)) }
    })
    and (every p: State, q: State {
      if @states.has(p, q) { gives_pair(@met.rules, @left.rules, @right.rules, p, q) }
    })
    and are_bottom_up(@met.rules, @left.rules, @right.rules)
}

// Whether a pair of prefixes has met each pair of states.
spec fn Product.has_followed(self, a: PrefixId, b: PrefixId) -> Bool {
  a < @left.prefixes.size
    and b < @right.prefixes.size
    and every p, next_a in @left.prefixes[a].next {
      every q, next_b in @right.prefixes[b].next {
        if @states.has(p, q) { @reached.has((next_a, next_b)) }
      }
    }
}

spec fn Product.has_visited(self, a: PrefixId, b: PrefixId) -> Bool {
  are_alike(@left, @right, a, b)
    and (@left.prefixes[a].next.size == 0 or @open.has(a, b))
    and every x in @left.prefixes[a].complete_rules, y in @right.prefixes[b].complete_rules {
      @met.rules.has((x, y))
    }
}

spec fn Product.is_grown_from(self, earlier: Product) -> Bool {
  identical(@left, earlier.left)
    and identical(@right, earlier.right)
    and @met.max_states == earlier.met.max_states
    and @met.max_rules == earlier.met.max_rules
    and earlier.reached.is_prefix_of(@reached)
    and (every pair in earlier.met.rules { @met.rules.has(pair) })
    and every a: PrefixId, b: PrefixId {
      if earlier.open.has(a, b) { @open.has(a, b) }
    }
}

spec fn Product.missing(self) -> Int { @open.missing() + @states.missing() }

// Whether it has only added to its work by finding a new pair, of which there's a limited supply.
spec fn Product.is_no_further_from_end(self, earlier: Product) -> Bool {
  @missing() < earlier.missing()
    or (@missing() == earlier.missing() and @reached.size == earlier.reached.size)
}

spec fn Product.is_finished(self) -> Bool {
  @is_valid()
    and has_shared_starts(@reached, @left, @right)
    and every pair in @reached { @has_visited(pair.0, pair.1) }
}

proof fn product_is_complete(product: Product) {
  require product.is_finished()
  claim is_every_meeting(product.met.rules, product.left.rules, product.right.rules)

  prove every a: Size, b: Size {
    if can_meet(product.met.rules, product.left.rules, product.right.rules, a, b) {
      product.met.rules.has((a, b))
    }
  } by {
    trails_are_reached(product, a, b, product.left.rules[a].children.size)
  }
}

proof fn trails_are_reached(product: Product, a: Size, b: Size, depth: Size) {
  require product.is_finished()
  require can_meet(product.met.rules, product.left.rules, product.right.rules, a, b)
  require depth <= product.left.rules[a].children.size
  claim product.reached.has((product.left.trails[a][depth], product.right.trails[b][depth]))
  decreases depth

  if depth > 0 { trails_are_reached(product, a, b, depth - 1) }
}

// Whether the keys have different numbers, from 0 up.
spec fn is_numbering(numbers: Map<(State, State), State>) -> Bool {
  every a, x in numbers {
    x < numbers.size and every b, y in numbers {
      if x == y { a == b }
    }
  }
}

spec fn is_paired(
  rule: Transition,
  left: Transition,
  right: Transition,
  numbers: Map<(State, State), State>,
) -> Bool {
  rule.is_plain()
    and rule.symbol == left.symbol
    and rule.symbol == right.symbol
    and rule.children.size == left.children.size
    and rule.children.size == right.children.size
    and numbers.get((left.state, right.state)) == rule.state
    and every i, child in rule.children {
      numbers.get((left.children[i], right.children[i])) == child
    }
}

spec fn has_paired_rules(
  rules: [Transition],
  meetings: [(Size, Size)],
  left: [Transition],
  right: [Transition],
  numbers: Map<(State, State), State>,
) -> Bool {
  rules.size == meetings.size and every i, pair in meetings {
    pair.0 < left.size
      and pair.1 < right.size
      and is_paired(rules[i], left[pair.0], right[pair.1], numbers)
  }
}

spec data Pairing {
  rules: List<Transition>,
  meetings: List<(Size, Size)>,
  left: Machine,
  right: Machine,
  numbers: Map<(State, State), State>,
}

spec fn Pairing.has_rules(self) -> Bool {
  opaque

  is_every_meeting(@meetings, @left.index.rules, @right.index.rules)
    and has_paired_rules(@rules, @meetings, @left.index.rules, @right.index.rules, @numbers)
}

spec fn Machine.can_pair_with(self, other: Machine) -> Bool {
  if @is_stepwise {
    can_take_turns(@index.rules) and other.follows()
  } else {
    not other.is_stepwise
  }
}

spec fn are_accepting_pairs(
  accepting: [State],
  numbers: Map<(State, State), State>,
  left: [State],
  right: [State],
) -> Bool {
  opaque

  (every pair, state in numbers {
    accepting.has(state) == (left.has(pair.0) and right.has(pair.1))
  })
    and every state in accepting {
      any _, number in numbers { number == state }
    }
}

proof fn intersection_is_exact(both: Pairing, accepting: [State], tree: Tree) {
  spec left = both.left
  spec right = both.right

  require both.has_rules() and is_numbering(both.numbers) and left.can_pair_with(right)
  require are_accepting_pairs(accepting, both.numbers, left.accepting.ids, right.accepting.ids)

  claim run_accepts(both.rules, left.is_stepwise, accepting, tree)
    == (left.has(tree) and right.has(tree))

  pairs_are_exact(both, tree.nodes, tree.nodes.size - 1)
}

proof fn pairs_are_exact(both: Pairing, nodes: [Node], at: Size) {
  spec left = both.left
  spec right = both.right

  require both.has_rules() and is_numbering(both.numbers) and left.can_pair_with(right)

  claim every pair, state in both.numbers {
    if run_gives(both.rules, left.is_stepwise, nodes, at, state) {
      left.gives(nodes, at, pair.0) and right.gives(nodes, at, pair.1)
    }
  }

  claim every p in left.accepting.ids, q in right.accepting.ids {
    if left.gives(nodes, at, p) and right.gives(nodes, at, q) {
      both.numbers.get((p, q)) is some(state)
        and run_gives(both.rules, left.is_stepwise, nodes, at, state)
    }
  }

  if left.is_stepwise {
    paired_steps_are_exact(both, nodes, at, width(nodes, at))
  } else {
    paired_runs_split(
      both.rules, both.meetings, left.index.rules, right.index.rules, both.numbers, nodes, at,
    )
    runs_are_paired(both, nodes, at)
  }
}

proof fn paired_runs_split(
  rules: [Transition],
  meetings: [(Size, Size)],
  left: [Transition],
  right: [Transition],
  numbers: Map<(State, State), State>,
  nodes: [Node],
  at: Size,
) {
  require is_numbering(numbers) and has_paired_rules(rules, meetings, left, right, numbers)
  claim every pair, state in numbers {
    if can_have(rules, nodes, at, state) {
      can_have(left, nodes, at, pair.0) and can_have(right, nodes, at, pair.1)
    }
  }

  decreases at

  prove every child in 0..at {
    every pair, state in numbers {
      if can_have(rules, nodes, child, state) {
        can_have(left, nodes, child, pair.0) and can_have(right, nodes, child, pair.1)
      }
    }
  } by {
    paired_runs_split(rules, meetings, left, right, numbers, nodes, child)
  }
}

proof fn runs_are_paired(both: Pairing, nodes: [Node], at: Size) {
  spec left = both.left.index.rules
  spec right = both.right.index.rules

  require both.has_rules()

  claim every p: State, q: State {
    if can_have(left, nodes, at, p) and can_have(right, nodes, at, q) {
      both.can_have(nodes, at, p, q)
    }
  }

  decreases at

  prove is_every_meeting(both.meetings, left, right)
    and has_paired_rules(both.rules, both.meetings, left, right, both.numbers)
  prove every a in 0..left.size, b in 0..right.size {
    if applies_at(left, left[a], nodes, at) and applies_at(right, right[b], nodes, at) {
      both.can_have(nodes, at, left[a].state, right[b].state)
    }
  } by {
    prove every i, child in nodes[at].children {
      both.can_have(nodes, child, left[a].children[i], right[b].children[i])
    } by {
      runs_are_paired(both, nodes, child)
    }

    prove can_meet(both.meetings, left, right, a, b)
    prove is_paired(both.rules[both.meetings.find((a, b)) else 0], left[a], right[b], both.numbers)
  }
}

spec fn Pairing.can_have(self, nodes: [Node], at: Size, p: State, q: State) -> Bool {
  @numbers.get((p, q)) is some(state)
    and can_have(@rules, nodes, at, state)
    and gives_pair(@meetings, @left.index.rules, @right.index.rules, p, q)
}

spec fn applies_at(rules: [Transition], rule: Transition, nodes: [Node], at: Size) -> Bool {
  at < nodes.size
    and rule.symbol == nodes[at].symbol
    and rule.children.size == nodes[at].children.size
    and every i, child in nodes[at].children {
      child < at and can_have(rules, nodes, child, rule.children[i])
    }
}

// The same two inductions, on a node's steps in place of its children.
spec fn Pairing.is_valid(self) -> Bool {
  @has_rules() and @left.is_stepwise and @left.can_pair_with(@right)
}

spec fn Pairing.is_at(self, nodes: [Node], at: Size, count: Size, p: State, q: State) -> Bool {
  @numbers.get((p, q)) is some(state)
    and is_at(@rules, nodes, at, count, state)
    and gives_pair(@meetings, @left.index.rules, @right.index.rules, p, q)
}

proof fn paired_steps_are_exact(both: Pairing, nodes: [Node], at: Size, count: Size) {
  spec left = both.left.index.rules
  spec right = both.right.index.rules

  require both.is_valid() and is_numbering(both.numbers)

  claim every pair, state in both.numbers {
    if is_at(both.rules, nodes, at, count, state) {
      is_at(left, nodes, at, count, pair.0) and is_at(right, nodes, at, count, pair.1)
    }
  }

  claim every p in both.left.accepting.ids, q in both.right.accepting.ids {
    if is_at(left, nodes, at, count, p) and is_at(right, nodes, at, count, q) {
      both.is_at(nodes, at, count, p, q)
    }
  }

  prove every p: State, q: State, state: State, depth: Depth {
    if both.numbers.get((p, q)) == state
        and is_at_within(both.rules, nodes, at, count, state, depth.count) {
      is_at(left, nodes, at, count, p) and is_at(right, nodes, at, count, q)
    }
  } by {
    paired_steps_split(both, nodes, at, count, p, q, state, depth.count)
  }

  prove every p in both.left.accepting.ids, q in both.right.accepting.ids, a: Depth, b: Depth {
    if is_at_within(left, nodes, at, count, p, a.count)
        and is_at_within(right, nodes, at, count, q, b.count) {
      both.is_at(nodes, at, count, p, q)
    }
  } by {
    steps_are_paired(both, nodes, at, count, p, q, a.count, b.count)
  }
}

proof fn paired_steps_split(
  both: Pairing,
  nodes: [Node],
  at: Size,
  count: Size,
  p: State,
  q: State,
  state: State,
  depth: Int,
) {
  require both.has_rules() and is_numbering(both.numbers) and both.numbers.get((p, q)) == state
  require is_at_within(both.rules, nodes, at, count, state, depth)
  claim is_at(both.left.index.rules, nodes, at, count, p)
    and is_at(both.right.index.rules, nodes, at, count, q)
  decreases max(depth, 0)

  spec rule = last_step(both.rules, nodes, at, count, state, depth)
  spec meeting = both.meetings[both.rules.find(rule) else 0]
  spec a = both.left.index.rules[meeting.0]
  spec b = both.right.index.rules[meeting.1]
  prove is_paired(rule, a, b, both.numbers)
  if source_of(rule) is :node(node) {
    paired_steps_split(both, nodes, at, count, a.children[0], b.children[0], node, depth - 1)
  }

  if source_of(rule) is :child(node, child_state) {
    spec child = nodes[at].children[count - 1]
    paired_steps_split(both, nodes, at, count - 1, a.children[0], b.children[0], node, depth - 1)
    paired_steps_split(
      both,
      nodes,
      child,
      width(nodes, child),
      a.children[1],
      b.children[1],
      child_state,
      depth - 1,
    )
  }

  step_is_taken(both.left.index.rules, nodes, at, count, a)
  step_is_taken(both.right.index.rules, nodes, at, count, b)
}

proof fn steps_meet(
  both: Pairing,
  nodes: [Node],
  at: Size,
  count: Size,
  a: Transition,
  b: Transition,
) {
  require both.has_rules() and both.left.index.rules.has(a) and both.right.index.rules.has(b)
  require a.symbol == b.symbol and a.children.size == b.children.size and a.children.size <= 2
  require at < nodes.size and count <= width(nodes, at)
  require if a.children.size == 0 { count == 0 and a.symbol == nodes[at].symbol }
  require if a.children.size == 1 { both.is_at(nodes, at, count, a.children[0], b.children[0]) }
  require if a.children.size == 2 {
    count > 0
      and nodes[at].children.get(count - 1) is some(child)
      and child < at
      and both.is_at(nodes, at, count - 1, a.children[0], b.children[0])
      and both.is_at(nodes, child, width(nodes, child), a.children[1], b.children[1])
  }

  claim both.is_at(nodes, at, count, a.state, b.state)

  spec left = both.left.index.rules
  spec right = both.right.index.rules
  prove is_every_meeting(both.meetings, left, right)
    and has_paired_rules(both.rules, both.meetings, left, right, both.numbers)
  if left.find(a) is some(x) and right.find(b) is some(y) {
    prove can_meet(both.meetings, left, right, x, y)
    spec rule = both.rules[both.meetings.find((x, y)) else 0]
    prove is_paired(rule, a, b, both.numbers)
    step_is_taken(both.rules, nodes, at, count, rule)
  }
}

// The right set's skips come last, so they're undone first, while the left stays where it is.
proof fn steps_are_paired(
  both: Pairing,
  nodes: [Node],
  at: Size,
  count: Size,
  p: State,
  q: State,
  left_depth: Int,
  right_depth: Int,
) {
  spec left = both.left.index.rules
  spec right = both.right.index.rules

  require both.is_valid() and (p < both.left.whole_count) == (q < both.right.whole_count)
  require p < both.left.whole_count or skips_in(left, p)
  require is_at_within(left, nodes, at, count, p, left_depth)
    and is_at_within(right, nodes, at, count, q, right_depth)

  claim both.is_at(nodes, at, count, p, q)

  decreases max(left_depth, 0) + max(right_depth, 0)

  spec b = last_step(right, nodes, at, count, q, right_depth)
  prove is_step(b, both.right.whole_count)
  if is_end(b) {
    spec a = last_step(left, nodes, at, count, p, left_depth)
    prove is_step(a, both.left.whole_count)
    steps_are_paired(
      both,
      nodes,
      at,
      count,
      a.children[0],
      b.children[0],
      left_depth - 1,
      right_depth - 1,
    )
    steps_meet(both, nodes, at, count, a, b)
  } else if b.children.size == 1 {
    steps_are_paired(both, nodes, at, count, p, b.children[0], left_depth, right_depth - 1)
    if is_skip(b) and left.first_where(a => is_skip(a) and stays(a) and a.state == p) is some(a) {
      steps_meet(both, nodes, at, count, a, b)
    }
  } else {
    arrival_is_paired(both, nodes, at, count, p, b, left_depth, right_depth - 1)
  }
}

// Then the left set's are undone, while the right waits where its last step `b` brought it.
proof fn arrival_is_paired(
  both: Pairing,
  nodes: [Node],
  at: Size,
  count: Size,
  p: State,
  b: Transition,
  left_depth: Int,
  right_depth: Int,
) {
  spec left = both.left.index.rules
  spec right = both.right.index.rules

  require both.is_valid() and p >= both.left.whole_count and right.has(b) and b.children.size != 1
  require is_at_within(left, nodes, at, count, p, left_depth)
    and comes_within(right, nodes, at, count, source_of(b), right_depth)

  claim both.is_at(nodes, at, count, p, b.state)

  decreases max(left_depth, 0) + max(right_depth, 0)

  spec a = last_step(left, nodes, at, count, p, left_depth)
  prove is_step(a, both.left.whole_count) and is_step(b, both.right.whole_count)
  if a.children.size == 1 {
    arrival_is_paired(both, nodes, at, count, a.children[0], b, left_depth - 1, right_depth)
    prove waits_in(right, b.state)
    if is_wait(a)
        and right.first_where(wait => is_wait(wait) and stays(wait) and wait.state == b.state)
          is some(wait) {
      steps_meet(both, nodes, at, count, a, wait)
    }

    return
  }

  prove a.children.size == b.children.size
  if a.children.size == 2 {
    spec child = nodes[at].children[count - 1]
    steps_are_paired(
      both,
      nodes,
      at,
      count - 1,
      a.children[0],
      b.children[0],
      left_depth - 1,
      right_depth,
    )
    steps_are_paired(
      both,
      nodes,
      child,
      width(nodes, child),
      a.children[1],
      b.children[1],
      left_depth - 1,
      right_depth,
    )
  }

  steps_meet(both, nodes, at, count, a, b)
}
