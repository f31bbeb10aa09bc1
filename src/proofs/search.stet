// Why the search misses no tree that's smaller than its next candidate: each smaller offer is
// covered by a kept candidate, and each pair of kept ones was joined. So by induction, any such
// tree that the left automaton gives a state is covered by a kept one, and isn't a counterexample.
// Once there's no next candidate, that goes for trees of every size.

part of automaton

spec fn Search.is_valid(self) -> Bool {
  @frontier.is_valid(@kept)
    and @left.leads(@right)
    and @frontier.subsets.is_for(@right.index, @right.accepting)
    and @progress().has_sound_kept()
    and @progress().are_sound(@frontier.queue.items())
}

// Whether `joins` has taken note of the first `count` kept candidates.
spec fn Search.is_noted_in(self, joins: Joins, count: Int) -> Bool {
  joins.hubs.are_for(@left.index) and joins.is_valid(@right.index, @kept.candidates, count)
}

spec fn is_smallest_first(kept: [Candidate]) -> Bool {
  every j in 0..kept.size, i in 0..j { kept[i].size() <= kept[j].size() }
}

spec fn Search.is_largest(self, at: Size) -> Bool {
  at < @kept.candidates.size and has_none_larger(@kept, @kept.candidates[at].size())
}

// Whether the only change is that more candidates were offered.
spec fn Search.is_grown_from(self, earlier: Search) -> Bool {
  identical(self, Search { ..earlier, frontier: @frontier })
    and @is_valid()
    and @frontier.max_states == earlier.frontier.max_states
    and @frontier.subsets.is_grown_from(earlier.frontier.subsets)
    and @frontier.is_no_further_from_end(earlier.frontier)
    and every offer in earlier.frontier.offered { @frontier.offered.has(offer) }
}

// Whether `arrive` has done its work for a node at these prefixes, of this size or less.
spec fn Search.has_arrived(self, at: PrefixId, right: [PrefixId], size: Int) -> Bool {
  at < @left.index.prefixes.size
    and if @left.index.prefixes[at].complete_rules.size == 0 {
      any offer in @frontier.offered {
        offer.spot == :prefix(at) and offer.right == right and offer.size <= size
      }
    } else {
      every number in @left.index.prefixes[at].complete_rules {
        any offer in @frontier.offered {
          offer.spot == :state(@left.index.rules[number].state)
            and offer.size <= size
            and every state in offer.right { @right.index.ends_with(right, state) }
        }
      }
    }
}

spec fn Search.has_offered_symbol(self, symbol: Symbol, at: PrefixId) -> Bool {
  any right: IdSet {
    @has_arrived(at, right.ids, Int(nodes_added(symbol.arity, @left.is_stepwise)))
      and every id in right.ids { @right.index.starts.get(symbol) == id }
  }
}

spec fn Search.has_started(self) -> Bool {
  every symbol, at in @left.index.starts { @has_offered_symbol(symbol, at) }
}

spec fn Search.has_added(self, node: Size, child: Size, next: PrefixId) -> Bool {
  node < @kept.candidates.size and child < @kept.candidates.size and any right: IdSet {
    @has_arrived(next, right.ids, @kept.candidates[node].size() + @kept.candidates[child].size())
      and every id in right.ids {
        @right.index.leads_to(
          @kept.candidates[node].right.set.ids,
          @kept.candidates[child].right.set.ids,
          id,
        )
      }
  }
}

// Whether the node was given the child if it can take it, or an offer was made that's as good.
spec fn Search.has_joined(self, node: Size, child: Size) -> Bool {
  if @next_prefix(node, child) is some(next) { @has_added(node, child, next) }
}

spec fn Search.has_joined_below(self, count: Int) -> Bool {
  count <= @kept.candidates.size
    and every node in 0..count, child in 0..count { @has_joined(node, child) }
}

proof fn joins_are_kept(before: Search, after: Search, count: Size) {
  require identical(before.left, after.left) and identical(before.right, after.right)
  require before.kept.candidates.is_prefix_of(after.kept.candidates)
  require every offer in before.frontier.offered { after.frontier.offered.has(offer) }
  require before.has_joined_below(count)
  claim after.has_joined_below(count)

  prove every node in 0..count, child in 0..count {
    after.next_prefix(node, child) == before.next_prefix(node, child)
  }
}

proof fn each_join_is_kept(before: Search, after: Search) {
  require identical(after, Search { ..before, frontier: after.frontier })
  require every offer in before.frontier.offered { after.frontier.offered.has(offer) }
  claim every node: Size, child: Size {
    if before.has_joined(node, child) { after.has_joined(node, child) }
  }
}

// A pair that was skipped makes nothing better than an earlier pair did.
proof fn skipped_pair_is_joined(search: Search, reader: Size, member: Size) {
  spec kept = search.kept.candidates

  require is_smallest_first(kept) and can_skip(search.right.index, kept, reader, member)
  require every earlier in 0..member {
    search.has_joined(reader, earlier) and search.has_joined(earlier, reader)
  }

  claim search.has_joined(reader, member) and search.has_joined(member, reader)
}

proof fn newest_is_joined(search: Search, partners: [Size], newest: Size, other: Size) {
  spec kept = search.kept.candidates

  require is_smallest_first(kept) and search.has_joined_below(newest) and other < newest < kept.size
  require every partner in partners {
    search.has_joined(newest, partner) and search.has_joined(partner, newest)
  }

  require every each in 0..newest {
    if are_linked(search.left.index, kept[each].spot, kept[newest].spot) {
      partners.has(each)
        or can_skip(search.right.index, kept, each, newest)
        or can_skip(search.right.index, kept, newest, each)
    }
  }

  claim search.has_joined(newest, other) and search.has_joined(other, newest)

  decreases other

  prove every earlier in 0..other {
    search.has_joined(newest, earlier) and search.has_joined(earlier, newest)
  } by {
    newest_is_joined(search, partners, newest, earlier)
  }

  // Either of the two may be the reader that skipped the other.
  if can_skip(search.right.index, kept, other, newest) {
    skipped_pair_is_joined(search, other, newest)
  }

  if can_skip(search.right.index, kept, newest, other) {
    skipped_pair_is_joined(search, newest, other)
  }
}

spec fn Search.has_no_counterexample(self) -> Bool {
  every kept in @kept.candidates {
    if kept.spot is :state(state) and @left.accepting.ids.has(state) {
      any id in kept.right.set.ids { @right.accepting.ids.has(id) }
    }
  }
}

spec fn Search.is_finished_up_to(self, size: Int) -> Bool {
  (every offer in @frontier.offered { offer.size > size or is_covered(offer, @kept) })
    and @has_started()
    and @has_joined_below(@kept.candidates.size)
    and @has_no_counterexample()
}

// Whether a node with this symbol and these kept children can be at each of these right prefixes.
spec fn Search.can_be_at(self, symbol: Symbol, children: [Size], prefixes: [PrefixId]) -> Bool {
  every id in prefixes {
    id < @right.index.prefixes.size
      and @right.index.prefixes[id].symbol == symbol
      and @right.index.prefixes[id].path.size == children.size
      and can_start(@kept.candidates, children, @right.index.prefixes[id].path)
  }
}

spec fn Search.size_above(self, rule: Transition, children: [Size]) -> Int {
  Int(nodes_added(rule.children.size, @left.is_stepwise)) + size_of_all(@kept.candidates, children)
}

// Whether a kept tree is as good as the one that a left rule makes of these kept children.
spec fn Search.stands_for_rule(self, position: Size, rule: Transition, children: [Size]) -> Bool {
  kept = @kept.candidates
  position < kept.size
    and kept[position].spot == :state(rule.state)
    and kept[position].size() <= @size_above(rule, children)
    and @right.index.are_only_node_states(
      kept[position].right.set.ids,
      rule.symbol,
      children,
      right_sets(kept),
    )
}

proof fn rule_is_followed(search: Search, rule: Transition, children: [Size], size: Int) {
  spec kept = search.kept.candidates

  require search.is_finished_up_to(size) and search.size_above(rule, children) <= size
  require search.left.index.rules.has(rule)
    and have_states(kept, children, rule.children, kept.size)

  claim any position in 0..kept.size { search.stands_for_rule(position, rule, children) }

  trail_is_followed(search, search.left.index.rules.find(rule) else 0, children, size)
  prove every right: IdSet, state: State {
    if search.can_be_at(symbol_of(rule), children, right.ids)
        and search.right.index.ends_with(right.ids, state) {
      any other in search.right.index.rules {
        search.right.index.skips.lead(other.state, state)
          and applies(other, rule.symbol, children, right_sets(kept))
      }
    }
  }
}

proof fn trail_is_followed(search: Search, number: Size, children: [Size], size: Int) {
  spec index = search.left.index
  spec kept = search.kept.candidates

  require number < index.rules.size and children.size <= index.rules[number].children.size
  require search.is_finished_up_to(size)
    and search.size_above(index.rules[number], children) <= size
  require every i, child in children {
    child < kept.size and kept[child].spot == :state(index.rules[number].children[i])
  }

  claim any right: IdSet {
    search.has_arrived(
      index.trails[number][children.size],
      right.ids,
      search.size_above(index.rules[number], children),
    ) and search.can_be_at(symbol_of(index.rules[number]), children, right.ids)
  }

  decreases children.size

  spec rule = index.rules[number]
  spec trail = index.trails[number]
  spec depth = children.size
  if depth == 0 {
    prove search.has_offered_symbol(symbol_of(rule), trail[0])
    return
  }

  spec before = children[..depth - 1]
  spec child = children[depth - 1]
  prove children == before + [child]
  prove search.size_above(rule, children) == search.size_above(rule, before) + kept[child].size()
  trail_is_followed(search, number, before, size)
  trail_counts_children(index, number, depth - 1)
  prove index.prefixes[trail[depth - 1]].complete_rules.size == 0
  prove any node in 0..kept.size {
    search.stands_for_start(node, trail[depth - 1], rule, before)
  }

  prove every node in 0..kept.size {
    if search.stands_for_start(node, trail[depth - 1], rule, before) {
      search.has_added(node, child, trail[depth])
    }
  }

  prove every node in 0..kept.size, right: IdSet {
    if search.stands_for_start(node, trail[depth - 1], rule, before)
        and search.has_arrived(trail[depth], right.ids, kept[node].size() + kept[child].size())
        and (every id in right.ids {
          search.right.index.leads_to(kept[node].right.set.ids, kept[child].right.set.ids, id)
        }) {
      search.has_arrived(trail[depth], right.ids, search.size_above(rule, children))
        and search.can_be_at(symbol_of(rule), children, right.ids)
    }
  }
}

spec fn Search.stands_for_start(
  self,
  position: Size,
  at: PrefixId,
  rule: Transition,
  children: [Size],
) -> Bool {
  kept = @kept.candidates
  position < kept.size
    and kept[position].spot == :prefix(at)
    and kept[position].size() <= @size_above(rule, children)
    and @can_be_at(symbol_of(rule), children, kept[position].right.set.ids)
}

proof fn trail_counts_children(index: RuleIndex, number: Size, depth: Size) {
  require number < index.rules.size and depth <= index.rules[number].children.size
  claim index.prefixes[index.trails[number][depth]].path.size == depth
  claim index.prefixes[index.trails[number][depth]].symbol.arity
    == index.rules[number].children.size
  decreases depth

  if depth > 0 { trail_counts_children(index, number, depth - 1) }
}

proof fn finished_search_misses_nothing(search: Search, tree: Tree) {
  require search.is_finished_up_to(tree.size()) and search.left.leads(search.right)
  claim if search.left.has(tree) { search.right.has(tree) }

  spec root = tree.nodes.size - 1
  spec count = width(tree.nodes, root)
  if not search.left.is_stepwise {
    every_run_is_kept(search, tree.nodes, root)
    return
  }

  prove every state: State, depth: Depth {
    if is_at_within(search.left.index.rules, tree.nodes, root, count, state, depth.count) {
      search.has_kept(tree.nodes, root, count, state)
    }
  } by {
    every_step_is_kept(search, tree.nodes, root, count, state, depth.count, tree.size())
  }
}

// Whether a kept tree has this left state, and is no larger than a node with its first `count`
// children, and has no right state that the node lacks.
spec fn Search.stands_for(
  self,
  position: Size,
  nodes: [Node],
  at: Size,
  count: Size,
  state: State,
) -> Bool {
  kept = @kept.candidates.get(position) else return false
  kept.spot == :state(state)
    and kept.size() <= size_with(nodes, at, count)
    and if @left.is_stepwise {
      @right.has_only(kept.right.set.ids, nodes, at, count)
    } else {
      every id in kept.right.set.ids { can_have(@right.index.rules, nodes, at, id) }
    }
}

spec fn Search.has_kept(self, nodes: [Node], at: Size, count: Size, state: State) -> Bool {
  any position in 0..@kept.candidates.size { @stands_for(position, nodes, at, count, state) }
}

spec fn Search.kept_for(self, nodes: [Node], at: Size, count: Size, state: State) -> Size {
  opaque

  require @has_kept(nodes, at, count, state)
  claim @stands_for(result, nodes, at, count, state)

  range_list(0, @kept.candidates.size)
      .first_where(position => @stands_for(position, nodes, at, count, state))
    else 0
}

// Whether a left rule fits the node, and a kept tree stands for each child.
spec fn Search.has_children_for(self, nodes: [Node], at: Size, rule: Transition) -> Bool {
  at < nodes.size
    and rule.symbol == nodes[at].symbol
    and rule.children.size == nodes[at].children.size
    and every i, child in nodes[at].children {
      child < at and @has_kept(nodes, child, width(nodes, child), rule.children[i])
    }
}

// Picks a kept tree for each of the node's first few children.
spec fn Search.kept_children(
  self,
  nodes: [Node],
  at: Size,
  rule: Transition,
  count: Size,
) -> [Size] {
  require @has_children_for(nodes, at, rule) and count <= rule.children.size
  claim result.size == count and size_of_all(@kept.candidates, result) < size_with(nodes, at, count)
  claim every i, position in result {
    @stands_for(
      position,
      nodes,
      nodes[at].children[i],
      width(nodes, nodes[at].children[i]),
      rule.children[i],
    )
  }

  decreases count

  if count == 0 { return [] }
  child = nodes[at].children[count - 1]
  @kept_children(nodes, at, rule, count - 1)
    + [@kept_for(nodes, child, width(nodes, child), rule.children[count - 1])]
}

proof fn every_run_is_kept(search: Search, nodes: [Node], at: Size) {
  require at < nodes.size
    and are_children_first(nodes)
    and search.is_finished_up_to(size_at(nodes, at))
  require not search.left.is_stepwise and not search.right.is_stepwise
  claim every state: State {
    if can_have(search.left.index.rules, nodes, at, state) {
      search.has_kept(nodes, at, width(nodes, at), state)
    }
  }

  decreases at

  prove every i, child in nodes[at].children {
    every state: State {
      if can_have(search.left.index.rules, nodes, child, state) {
        search.has_kept(nodes, child, width(nodes, child), state)
      }
    }
  } by {
    part_is_no_larger(nodes, at, i + 1)
    every_run_is_kept(search, nodes, child)
  }

  plain_rules_never_skip(search.right)
  prove every rule in search.left.index.rules {
    if search.has_children_for(nodes, at, rule) {
      search.has_kept(nodes, at, width(nodes, at), rule.state)
    }
  } by {
    spec children = search.kept_children(nodes, at, rule, rule.children.size)
    rule_is_followed(search, rule, children, size_at(nodes, at))
    prove every position: Size {
      if search.stands_for_rule(position, rule, children) {
        search.stands_for(position, nodes, at, width(nodes, at), rule.state)
      }
    }
  }
}

proof fn every_step_is_kept(
  search: Search,
  nodes: [Node],
  at: Size,
  count: Size,
  state: State,
  depth: Int,
  size: Int,
) {
  require search.is_finished_up_to(size) and size_with(nodes, at, count) <= size
  require search.left.is_stepwise and search.right.is_stepwise
  require is_at_within(search.left.index.rules, nodes, at, count, state, depth)
  claim search.has_kept(nodes, at, count, state)
  decreases max(depth, 0)

  spec rule = last_step(search.left.index.rules, nodes, at, count, state, depth)
  if source_of(rule) is :child(node, child_state) {
    spec child = nodes[at].children[count - 1]
    every_step_is_kept(search, nodes, at, count - 1, node, depth - 1, size)
    every_step_is_kept(search, nodes, child, width(nodes, child), child_state, depth - 1, size)
    spec first = search.kept_for(nodes, at, count - 1, node)
    spec second = search.kept_for(nodes, child, width(nodes, child), child_state)
    step_is_kept(search, nodes, at, count, rule, [first, second], size)
  } else if source_of(rule) is :node(node) {
    every_step_is_kept(search, nodes, at, count, node, depth - 1, size)
    step_is_kept(search, nodes, at, count, rule, [search.kept_for(nodes, at, count, node)], size)
  } else {
    step_is_kept(search, nodes, at, count, rule, [], size)
  }
}

proof fn step_is_kept(
  search: Search,
  nodes: [Node],
  at: Size,
  count: Size,
  rule: Transition,
  children: [Size],
  size: Int,
) {
  spec kept = search.kept.candidates
  spec move = Move { symbol: rule.symbol, children, sets: right_sets(kept) }

  require search.is_finished_up_to(size)
    and search.size_above(rule, children) <= size_with(nodes, at, count) <= size
  require search.left.is_stepwise and search.right.is_stepwise
  require search.left.index.rules.has(rule)
    and have_states(kept, children, rule.children, kept.size)
  require search.right.starts_from_only(move, nodes, at, count)

  claim search.has_kept(nodes, at, count, rule.state)

  rule_is_followed(search, rule, children, size)
  prove every position in 0..kept.size {
    if search.stands_for_rule(position, rule, children) {
      search.stands_for(position, nodes, at, count, rule.state)
    }
  } by {
    step_adds_none(search.right, move, kept[position].right.set.ids, nodes, at, count)
  }
}
