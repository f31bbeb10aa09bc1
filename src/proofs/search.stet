// Why the search misses no tree that's smaller than its next candidate: each smaller offer is
// covered by a kept candidate, and each pair of kept ones was joined. So by induction, any such
// tree that the left automaton gives a state is covered by a kept one, and isn't a counterexample.
// Once there's no next candidate, that goes for trees of every size.

part of automaton

spec data Offer { spot: Spot, right: List<Size>, size: Int }

spec fn offer_of(candidate: Candidate) -> Offer {
  Offer { spot: candidate.spot, right: candidate.right.set.ids, size: candidate.size() }
}

spec fn is_covered(offer: Offer, kept: Kept) -> Bool {
  any candidate in kept.candidates {
    candidate.spot == offer.spot
      and candidate.size() <= offer.size
      and every id in candidate.right.set.ids { offer.right.has(id) }
  }
}

spec fn has_none_larger(kept: Kept, size: Int) -> Bool {
  every candidate in kept.candidates { candidate.size() <= size }
}

// Whether all that was offered is either covered or still in the queue.
spec fn Frontier.is_accounted_for(self, kept: Kept) -> Bool {
  (every key, nodes in @fewest_nodes {
    key.1 < @subsets.stored.size and @offered.has(Offer {
      spot: key.0,
      right: @subsets.stored[key.1].set.ids,
      size: nodes.value(),
    })
  })
    and every offer in @offered {
      is_covered(offer, kept) or any waiting in @queue.items() {
        waiting.spot == offer.spot
          and waiting.right.set.ids == offer.right
          and waiting.size() <= offer.size
      }
    }
}

// Whether candidates will go on being kept from smallest to largest.
spec fn Frontier.is_in_order(self, kept: Kept) -> Bool {
  is_heap(@queue.items(), comes_first)
    and every waiting in @queue.items() { has_none_larger(kept, waiting.size()) }
}

spec fn Frontier.has_sets_of(self, candidates: [Candidate]) -> Bool {
  every candidate in candidates { is_stored(candidate.right, @subsets.stored) }
}

spec fn Frontier.is_valid(self, kept: Kept) -> Bool {
  @is_accounted_for(kept)
    and @has_sets_of(kept.candidates)
    and @has_sets_of(@queue.items())
    and @is_in_order(kept)
    and if @max_states is some(limit) { @fewest_nodes.size <= limit }
}

// How many more states it may find. With no budget, only memory limits that.
spec fn Frontier.states_left(self) -> Int { (@max_states else Size.largest()) - @fewest_nodes.size }

// A limit on the turns that it can take without finding a state, since a known one is only queued
// again with fewer nodes.
spec fn Frontier.turns_left(self) -> Int {
  claim result >= 0

  @queue.items().size + @fewest_nodes.entry_list().sum(entry => entry.value.value())
}

spec fn Frontier.is_no_further_from_end(self, earlier: Frontier) -> Bool {
  @states_left() < earlier.states_left()
    or (@states_left() == earlier.states_left() and @turns_left() <= earlier.turns_left())
}

spec fn Search.is_valid(self) -> Bool {
  @frontier.is_valid(@kept)
    and identical(@frontier.subsets.index, @right.index)
    and @progress().has_sound_kept()
    and @progress().are_sound(@frontier.queue.items())
}

spec fn Search.has_reverse_links(self) -> Bool {
  @continued.size == @left.state_count and is_reverse_of(@continued, @left.index.prefixes)
}

spec fn Search.is_largest(self, at: Size) -> Bool {
  at < @kept.candidates.size and has_none_larger(@kept, @kept.candidates[at].size())
}

// Whether the only change is that more candidates were offered.
spec fn Search.is_grown_from(self, earlier: Search) -> Bool {
  identical(self, Search { ..earlier, frontier: @frontier })
    and @is_valid()
    and @frontier.max_states == earlier.frontier.max_states
    and @frontier.is_no_further_from_end(earlier.frontier)
    and every offer in earlier.frontier.offered { @frontier.offered.has(offer) }
}

// Whether `arrive` has done its work for a node at these prefixes, of this size or less.
spec fn Search.has_arrived(self, at: PrefixId, right: [PrefixId], size: Int) -> Bool {
  at < @left.index.prefixes.size
    and if @left.index.prefixes[at].complete_rules.size == 0 {
      any offer in @frontier.offered {
        offer.spot == :prefix(at) and offer.right == right and offer.size <= size
      }
    } else {
      every number in @left.index.prefixes[at].complete_rules {
        any offer in @frontier.offered {
          offer.spot == :state(@left.index.rules[number].state)
            and offer.size <= size
            and every state in offer.right { @right.index.ends_with(right, state) }
        }
      }
    }
}

spec fn Search.has_offered_symbol(self, symbol: Symbol, at: PrefixId) -> Bool {
  any right: IdSet {
    @has_arrived(at, right.ids, 1)
      and every id in right.ids { @right.index.starts.get(symbol) == id }
  }
}

spec fn Search.has_started(self) -> Bool {
  every symbol, at in @left.index.starts { @has_offered_symbol(symbol, at) }
}

spec fn Search.has_added(self, node: Size, child: Size, next: PrefixId) -> Bool {
  node < @kept.candidates.size and child < @kept.candidates.size and any right: IdSet {
    @has_arrived(next, right.ids, @kept.candidates[node].size() + @kept.candidates[child].size())
      and every id in right.ids {
        @right.index.leads_to(
          @kept.candidates[node].right.set.ids,
          @kept.candidates[child].right.set.ids,
          id,
        )
      }
  }
}

// The left prefix that a kept node comes to with a kept child, if it can take that child.
spec fn Search.next_prefix(self, node: Size, child: Size) -> PrefixId? {
  if node >= @kept.candidates.size or child >= @kept.candidates.size { return none }
  if @kept.candidates[node].spot is :prefix(at)
      and @kept.candidates[child].spot is :state(state)
      and at < @left.index.prefixes.size {
    return @left.index.prefixes[at].next.get(state)
  }

  none
}

// Whether the node was given the child, if it can take it.
spec fn Search.has_joined(self, node: Size, child: Size) -> Bool {
  if @next_prefix(node, child) is some(next) { @has_added(node, child, next) }
}

spec fn Search.has_joined_below(self, count: Int) -> Bool {
  count <= @kept.candidates.size
    and every node in 0..count, child in 0..count { @has_joined(node, child) }
}

proof fn joins_are_kept(before: Search, after: Search, count: Size) {
  require identical(before.left, after.left) and identical(before.right, after.right)
  require before.kept.candidates.is_prefix_of(after.kept.candidates)
  require every offer in before.frontier.offered { after.frontier.offered.has(offer) }
  require before.has_joined_below(count)
  claim after.has_joined_below(count)

  prove every node in 0..count, child in 0..count {
    after.next_prefix(node, child) == before.next_prefix(node, child)
  }
}

spec fn Search.has_no_counterexample(self) -> Bool {
  every kept in @kept.candidates {
    if kept.spot is :state(state) and @left.accepting.ids.has(state) {
      any id in kept.right.set.ids { @right.accepting.ids.has(id) }
    }
  }
}

spec fn Search.is_finished_up_to(self, size: Int) -> Bool {
  (every offer in @frontier.offered { offer.size > size or is_covered(offer, @kept) })
    and @has_started()
    and @has_joined_below(@kept.candidates.size)
    and @has_no_counterexample()
}

// Whether a kept tree that's no larger has this left state, and no right state that the node lacks.
spec fn Search.stands_for(self, nodes: [Node], at: Size, state: State) -> Bool {
  any kept in @kept.candidates {
    kept.spot == :state(state)
      and kept.size() <= size_at(nodes, at)
      and every id in kept.right.set.ids { can_have(@right.index.rules, nodes, at, id) }
  }
}

// Whether the node can be at each of these prefixes after `depth` children.
spec fn can_be_at(
  index: RuleIndex,
  nodes: [Node],
  at: Size,
  depth: Size,
  prefixes: [PrefixId],
) -> Bool {
  at < nodes.size and depth <= nodes[at].children.size and every id in prefixes {
    id < index.prefixes.size
      and index.prefixes[id].symbol.name == nodes[at].symbol
      and index.prefixes[id].symbol.arity == nodes[at].children.size
      and index.prefixes[id].path.size == depth
      and every i in 0..depth {
        nodes[at].children[i] < at
          and can_have(index.rules, nodes, nodes[at].children[i], index.prefixes[id].path[i])
      }
  }
}

// Whether a left rule fits the node, and a kept tree stands for each child.
spec fn Search.has_children_for(self, nodes: [Node], at: Size, number: Size) -> Bool {
  at < nodes.size
    and number < @left.index.rules.size
    and @left.index.rules[number].symbol == nodes[at].symbol
    and @left.index.rules[number].children.size == nodes[at].children.size
    and every i, child in nodes[at].children {
      child < at and @stands_for(nodes, child, @left.index.rules[number].children[i])
    }
}

proof fn finished_search_misses_nothing(search: Search, tree: Tree) {
  require search.is_finished_up_to(tree.size())
  claim if search.left.has(tree) { search.right.has(tree) }

  every_run_is_kept(search, tree.nodes, tree.nodes.size - 1)
}

proof fn every_run_is_kept(search: Search, nodes: [Node], at: Size) {
  require at < nodes.size and are_children_first(nodes)
  require search.is_finished_up_to(size_at(nodes, at))
  claim every state: State {
    if can_have(search.left.index.rules, nodes, at, state) { search.stands_for(nodes, at, state) }
  }

  decreases at

  prove every i, child in nodes[at].children {
    every state: State {
      if can_have(search.left.index.rules, nodes, child, state) {
        search.stands_for(nodes, child, state)
      }
    }
  } by {
    part_is_no_larger(nodes, at, i + 1)
    every_run_is_kept(search, nodes, child)
  }

  prove every number in 0..search.left.index.rules.size {
    if search.has_children_for(nodes, at, number) {
      search.stands_for(nodes, at, search.left.index.rules[number].state)
    }
  } by {
    rule_is_followed(search, nodes, at, number)
  }
}

proof fn rule_is_followed(search: Search, nodes: [Node], at: Size, number: Size) {
  require search.is_finished_up_to(size_at(nodes, at))
    and search.has_children_for(nodes, at, number)
  claim search.stands_for(nodes, at, search.left.index.rules[number].state)

  spec arity = nodes[at].children.size
  trail_is_followed(search, nodes, at, number, arity)
  prove every right: IdSet, state: State {
    if can_be_at(search.right.index, nodes, at, arity, right.ids)
        and search.right.index.ends_with(right.ids, state) {
      can_have(search.right.index.rules, nodes, at, state)
    }
  }
}

proof fn trail_is_followed(search: Search, nodes: [Node], at: Size, number: Size, depth: Size) {
  require search.is_finished_up_to(size_at(nodes, at))
    and search.has_children_for(nodes, at, number)
  require depth <= nodes[at].children.size
  claim any right: IdSet {
    search.has_arrived(
      search.left.index.trails[number][depth],
      right.ids,
      size_with(nodes, at, depth),
    ) and can_be_at(search.right.index, nodes, at, depth, right.ids)
  }

  decreases depth

  spec trail = search.left.index.trails[number]
  if depth == 0 {
    prove search.has_offered_symbol(symbol_of(search.left.index.rules[number]), trail[0])
  } else {
    trail_is_followed(search, nodes, at, number, depth - 1)
    trail_counts_children(search.left.index, number, depth - 1)
    part_is_no_larger(nodes, at, depth - 1)
    prove size_with(nodes, at, depth)
      == size_with(nodes, at, depth - 1) + size_at(nodes, nodes[at].children[depth - 1])
    prove search.left.index.prefixes[trail[depth - 1]].complete_rules.size == 0
    prove any kept in search.kept.candidates {
      kept.spot == :prefix(trail[depth - 1])
        and kept.size() <= size_with(nodes, at, depth - 1)
        and can_be_at(search.right.index, nodes, at, depth - 1, kept.right.set.ids)
    }

    prove every node in 0..search.kept.candidates.size, child in 0..search.kept.candidates.size {
      if search.kept.candidates[node].spot == :prefix(trail[depth - 1])
          and search.kept.candidates[child].spot
            == :state(search.left.index.rules[number].children[depth - 1]) {
        search.has_added(node, child, trail[depth])
      }
    }

    prove every node in search.kept.candidates, child in search.kept.candidates, right: IdSet {
      if node.size() + child.size() <= size_with(nodes, at, depth)
          and search.has_arrived(trail[depth], right.ids, node.size() + child.size()) {
        search.has_arrived(trail[depth], right.ids, size_with(nodes, at, depth))
      }
    }

    prove search.stands_for(
      nodes,
      nodes[at].children[depth - 1],
      search.left.index.rules[number].children[depth - 1],
    )
    prove every node in search.kept.candidates, child in search.kept.candidates, right: IdSet {
      if can_be_at(search.right.index, nodes, at, depth - 1, node.right.set.ids)
          and (every id in child.right.set.ids {
            can_have(search.right.index.rules, nodes, nodes[at].children[depth - 1], id)
          })
          and (every id in right.ids {
            search.right.index.leads_to(node.right.set.ids, child.right.set.ids, id)
          }) {
        can_be_at(search.right.index, nodes, at, depth, right.ids)
      }
    }
  }
}

proof fn trail_counts_children(index: RuleIndex, number: Size, depth: Size) {
  require number < index.rules.size and depth <= index.rules[number].children.size
  claim index.prefixes[index.trails[number][depth]].path.size == depth
  claim index.prefixes[index.trails[number][depth]].symbol.arity
    == index.rules[number].children.size
  decreases depth

  if depth > 0 { trail_counts_children(index, number, depth - 1) }
}
