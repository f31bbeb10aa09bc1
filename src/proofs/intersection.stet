part of automaton

// Whether two prefixes are for the same symbol.
spec fn are_alike(left: RuleIndex, right: RuleIndex, a: PrefixId, b: PrefixId) -> Bool {
  a < left.prefixes.size
    and b < right.prefixes.size
    and left.prefixes[a].symbol == right.prefixes[b].symbol
}

spec fn has_same_symbol(a: Size, b: Size, left: [Transition], right: [Transition]) -> Bool {
  a < left.size
    and b < right.size
    and left[a].symbol == right[b].symbol
    and left[a].children.size == right[b].children.size
}

spec fn have_same_symbols(
  meetings: [(Size, Size)],
  left: [Transition],
  right: [Transition],
) -> Bool {
  every pair in meetings { has_same_symbol(pair.0, pair.1, left, right) }
}

spec fn has_shared_starts(
  reached: [(PrefixId, PrefixId)],
  left: RuleIndex,
  right: RuleIndex,
) -> Bool {
  every symbol, a in left.starts {
    if right.starts.get(symbol) is some(b) { reached.has((a, b)) }
  }
}

// Whether some pair of rules gives this pair of states.
spec fn gives_pair(
  meetings: [(Size, Size)],
  left: [Transition],
  right: [Transition],
  p: State,
  q: State,
) -> Bool {
  any pair in meetings {
    pair.0 < left.size
      and pair.1 < right.size
      and left[pair.0].state == p
      and right[pair.1].state == q
  }
}

// Whether two rules for the same symbol can both apply, above pairs of states that `meetings` give.
spec fn can_meet(
  meetings: [(Size, Size)],
  left: [Transition],
  right: [Transition],
  a: Size,
  b: Size,
) -> Bool {
  has_same_symbol(a, b, left, right) and every i, child in left[a].children {
    gives_pair(meetings, left, right, child, right[b].children[i])
  }
}

spec fn is_every_meeting(
  meetings: [(Size, Size)],
  left: [Transition],
  right: [Transition],
) -> Bool {
  every a: Size, b: Size {
    if can_meet(meetings, left, right, a, b) { meetings.has((a, b)) }
  }
}

spec fn Meetings.has_numbers_for(self, left: [Transition], right: [Transition]) -> Bool {
  @gives.size == @rules.size and every i, pair in @rules {
    pair.0 < left.size
      and pair.1 < right.size
      and @numbers.get((left[pair.0].state, right[pair.1].state)) == @gives[i]
  }
}

spec fn Product.is_valid(self) -> Bool {
  is_reverse_of(@left_continued, @left.prefixes)
    and is_reverse_of(@right_continued, @right.prefixes)
    and (every pair in @reached { are_alike(@left, @right, pair.0, pair.1) })
    and (every a: PrefixId, b: PrefixId {
      if @open.has(a, b) { are_alike(@left, @right, a, b) and @has_followed(a, b) }
    })
    and have_same_symbols(@met.rules, @left.rules, @right.rules)
    and @met.has_numbers_for(@left.rules, @right.rules)
    and every pair in @met.rules {
      @states.has(@left.rules[pair.0].state, @right.rules[pair.1].state)
    }
}

// Whether its lists have a place for every state and every prefix.
spec fn Product.has_room(self) -> Bool {
  has_states_below(@left.rules, @left_continued.size)
    and has_states_below(@right.rules, @right_continued.size)
    and @states.limits().0 == @left_continued.size
    and @states.limits().1 == @right_continued.size
    and @open.limits().0 == @left.prefixes.size
    and @open.limits().1 == @right.prefixes.size
}

// Whether the states of each meeting's children are given by earlier meetings.
spec fn are_bottom_up(meetings: [(Size, Size)], left: [Transition], right: [Transition]) -> Bool {
  every done, pair in meetings { can_meet(meetings[..done], left, right, pair.0, pair.1) }
}

// Whether the children that lead to two prefixes make pairs that are among `states`.
spec fn are_paired(
  left: RuleIndex,
  right: RuleIndex,
  a: PrefixId,
  b: PrefixId,
  states: Pairs,
) -> Bool {
  a < left.prefixes.size
    and b < right.prefixes.size
    and left.prefixes[a].path.size == right.prefixes[b].path.size
    and every i, state in left.prefixes[a].path { states.has(state, right.prefixes[b].path[i]) }
}

// Whether all that it has found comes from what it found before.
spec fn Product.is_bottom_up(self) -> Bool {
  (every pair in @reached { are_paired(@left, @right, pair.0, pair.1, @states) })
    and (every a: PrefixId, b: PrefixId {
      if @open.has(a, b) { @reached.has((a, b)) }
    })
    and (every p: State, q: State {
      if @states.has(p, q) { gives_pair(@met.rules, @left.rules, @right.rules, p, q) }
    })
    and are_bottom_up(@met.rules, @left.rules, @right.rules)
}

// Whether a pair of prefixes has met each pair of states.
spec fn Product.has_followed(self, a: PrefixId, b: PrefixId) -> Bool {
  a < @left.prefixes.size
    and b < @right.prefixes.size
    and every p, next_a in @left.prefixes[a].next {
      every q, next_b in @right.prefixes[b].next {
        if @states.has(p, q) { @reached.has((next_a, next_b)) }
      }
    }
}

spec fn Product.has_visited(self, a: PrefixId, b: PrefixId) -> Bool {
  are_alike(@left, @right, a, b)
    and (@left.prefixes[a].next.size == 0 or @open.has(a, b))
    and every x in @left.prefixes[a].complete_rules, y in @right.prefixes[b].complete_rules {
      @met.rules.has((x, y))
    }
}

spec fn Product.is_grown_from(self, earlier: Product) -> Bool {
  identical(@left, earlier.left)
    and identical(@right, earlier.right)
    and @met.max_states == earlier.met.max_states
    and @met.max_rules == earlier.met.max_rules
    and earlier.reached.is_prefix_of(@reached)
    and (every pair in earlier.met.rules { @met.rules.has(pair) })
    and every a: PrefixId, b: PrefixId {
      if earlier.open.has(a, b) { @open.has(a, b) }
    }
}

spec fn Product.missing(self) -> Int { @open.missing() + @states.missing() }

// Whether it has only added to its work by finding a new pair, of which there's a limited supply.
spec fn Product.is_no_further_from_end(self, earlier: Product) -> Bool {
  @missing() < earlier.missing()
    or (@missing() == earlier.missing() and @reached.size == earlier.reached.size)
}

spec fn Product.is_finished(self) -> Bool {
  @is_valid()
    and has_shared_starts(@reached, @left, @right)
    and every pair in @reached { @has_visited(pair.0, pair.1) }
}

proof fn product_is_complete(product: Product) {
  require product.is_finished()
  claim is_every_meeting(product.met.rules, product.left.rules, product.right.rules)

  prove every a: Size, b: Size {
    if can_meet(product.met.rules, product.left.rules, product.right.rules, a, b) {
      product.met.rules.has((a, b))
    }
  } by {
    trails_are_reached(product, a, b, product.left.rules[a].children.size)
  }
}

proof fn trails_are_reached(product: Product, a: Size, b: Size, depth: Size) {
  require product.is_finished()
  require can_meet(product.met.rules, product.left.rules, product.right.rules, a, b)
  require depth <= product.left.rules[a].children.size
  claim product.reached.has((product.left.trails[a][depth], product.right.trails[b][depth]))
  decreases depth

  if depth > 0 { trails_are_reached(product, a, b, depth - 1) }
}

// Whether the keys have different numbers, from 0 up.
spec fn is_numbering(numbers: Map<(State, State), State>) -> Bool {
  every a, x in numbers {
    x < numbers.size and every b, y in numbers {
      if x == y { a == b }
    }
  }
}

spec fn is_paired(
  rule: Transition,
  left: Transition,
  right: Transition,
  numbers: Map<(State, State), State>,
) -> Bool {
  rule.symbol == left.symbol
    and rule.symbol == right.symbol
    and rule.children.size == left.children.size
    and rule.children.size == right.children.size
    and numbers.get((left.state, right.state)) == rule.state
    and every i, child in rule.children {
      numbers.get((left.children[i], right.children[i])) == child
    }
}

spec fn has_paired_rules(
  rules: [Transition],
  meetings: [(Size, Size)],
  left: [Transition],
  right: [Transition],
  numbers: Map<(State, State), State>,
) -> Bool {
  rules.size == meetings.size and every i, pair in meetings {
    pair.0 < left.size
      and pair.1 < right.size
      and is_paired(rules[i], left[pair.0], right[pair.1], numbers)
  }
}

proof fn intersection_is_exact(
  both: Automaton,
  left: Machine,
  right: Machine,
  meetings: [(Size, Size)],
  numbers: Map<(State, State), State>,
  tree: Tree,
) {
  require is_numbering(numbers) and is_every_meeting(meetings, left.index.rules, right.index.rules)
  require has_paired_rules(
    both.transitions(),
    meetings,
    left.index.rules,
    right.index.rules,
    numbers,
  )
  require every pair, state in numbers {
    both.accepting.ids.has(state)
      == (left.accepting.ids.has(pair.0) and right.accepting.ids.has(pair.1))
  }

  require every state in both.accepting.ids {
    any _, number in numbers { number == state }
  }

  claim both.has(tree) == (left.has(tree) and right.has(tree))

  spec root = tree.nodes.size - 1
  paired_runs_split(
    both.transitions(),
    meetings,
    left.index.rules,
    right.index.rules,
    numbers,
    tree.nodes,
    root,
  )
  runs_are_paired(
    both.transitions(),
    meetings,
    left.index.rules,
    right.index.rules,
    numbers,
    tree.nodes,
    root,
  )
}

proof fn paired_runs_split(
  rules: [Transition],
  meetings: [(Size, Size)],
  left: [Transition],
  right: [Transition],
  numbers: Map<(State, State), State>,
  nodes: [Node],
  at: Size,
) {
  require is_numbering(numbers) and has_paired_rules(rules, meetings, left, right, numbers)
  claim every pair, state in numbers {
    if can_have(rules, nodes, at, state) {
      can_have(left, nodes, at, pair.0) and can_have(right, nodes, at, pair.1)
    }
  }

  decreases at

  prove every child in 0..at {
    every pair, state in numbers {
      if can_have(rules, nodes, child, state) {
        can_have(left, nodes, child, pair.0) and can_have(right, nodes, child, pair.1)
      }
    }
  } by {
    paired_runs_split(rules, meetings, left, right, numbers, nodes, child)
  }
}

proof fn runs_are_paired(
  rules: [Transition],
  meetings: [(Size, Size)],
  left: [Transition],
  right: [Transition],
  numbers: Map<(State, State), State>,
  nodes: [Node],
  at: Size,
) {
  require is_every_meeting(meetings, left, right)
    and has_paired_rules(rules, meetings, left, right, numbers)
  claim every p: State, q: State {
    if can_have(left, nodes, at, p) and can_have(right, nodes, at, q) {
      gives_pair(meetings, left, right, p, q)
        and numbers.get((p, q)) is some(state)
        and can_have(rules, nodes, at, state)
    }
  }

  decreases at

  prove every child in 0..at {
    every p: State, q: State {
      if can_have(left, nodes, child, p) and can_have(right, nodes, child, q) {
        gives_pair(meetings, left, right, p, q)
          and numbers.get((p, q)) is some(state)
          and can_have(rules, nodes, child, state)
      }
    }
  } by {
    runs_are_paired(rules, meetings, left, right, numbers, nodes, child)
  }
}
