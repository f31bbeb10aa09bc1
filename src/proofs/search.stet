// Why a search that runs out of candidates has shown that there's no counterexample: each candidate
// that was offered is covered by a kept one, and each pair of kept ones was joined. So by
// induction, any tree that the left automaton gives a state is covered by a kept one.

part of automaton

// Whether all that was offered is either covered or still in the queue.
spec fn Frontier.is_accounted_for(self, kept: Kept) -> Bool {
  (every key, _ in @fewest_nodes { @offered.has(key) }) and every key in @offered {
    kept.covers(key.0, key.1)
      or any waiting in @queue.items() { waiting.spot == key.0 and waiting.right.ids == key.1 }
  }
}

spec fn Search.is_valid(self) -> Bool {
  @frontier.is_accounted_for(@kept)
    and @progress().has_sound_kept()
    and @progress().are_sound(@frontier.queue.items())
}

// Whether the only change is that more candidates were offered.
spec fn Search.is_grown_from(self, earlier: Search) -> Bool {
  identical(self, Search { ..earlier, frontier: @frontier })
    and @is_valid()
    and every key in earlier.frontier.offered { @frontier.offered.has(key) }
}

// Whether `arrive` has done its work for a node at these prefixes.
spec fn Search.has_arrived(self, at: PrefixId, right: [PrefixId]) -> Bool {
  at < @left.index.prefixes.size
    and if @left.index.prefixes[at].complete_rules.size == 0 {
      any key in @frontier.offered { key.0 == :prefix(at) and key.1 == right }
    } else {
      every number in @left.index.prefixes[at].complete_rules {
        any key in @frontier.offered {
          key.0 == :state(@left.index.rules[number].state)
            and every state in key.1 { @right.index.ends_with(right, state) }
        }
      }
    }
}

spec fn Search.has_offered_symbol(self, symbol: Symbol, at: PrefixId) -> Bool {
  any right: IdSet {
    @has_arrived(at, right.ids) and every id in right.ids { @right.index.starts.get(symbol) == id }
  }
}

spec fn Search.has_started(self) -> Bool {
  every symbol, at in @left.index.starts { @has_offered_symbol(symbol, at) }
}

spec fn Search.has_added(self, node: Size, child: Size, next: PrefixId) -> Bool {
  node < @kept.candidates.size and child < @kept.candidates.size and any right: IdSet {
    @has_arrived(next, right.ids) and every id in right.ids {
      @right.index.leads_to(@kept.candidates[node].right.ids, @kept.candidates[child].right.ids, id)
    }
  }
}

// The left prefix that a kept node comes to with a kept child, if it can take that child.
spec fn Search.next_prefix(self, node: Size, child: Size) -> PrefixId? {
  if node >= @kept.candidates.size or child >= @kept.candidates.size { return none }
  if @kept.candidates[node].spot is :prefix(at)
      and @kept.candidates[child].spot is :state(state)
      and at < @left.index.prefixes.size {
    return @left.index.prefixes[at].next.get(state)
  }

  none
}

// Whether the node was given the child, if it can take it.
spec fn Search.has_joined(self, node: Size, child: Size) -> Bool {
  if @next_prefix(node, child) is some(next) { @has_added(node, child, next) }
}

spec fn Search.has_joined_below(self, count: Int) -> Bool {
  count <= @kept.candidates.size
    and every node in 0..count, child in 0..count { @has_joined(node, child) }
}

proof fn joins_are_kept(before: Search, after: Search, count: Size) {
  require identical(before.left, after.left) and identical(before.right, after.right)
  require before.kept.candidates.is_prefix_of(after.kept.candidates)
  require every offer in before.frontier.offered { after.frontier.offered.has(offer) }
  require before.has_joined_below(count)
  claim after.has_joined_below(count)

  prove every node in 0..count, child in 0..count {
    after.next_prefix(node, child) == before.next_prefix(node, child)
  }
}

spec fn Search.has_no_counterexample(self) -> Bool {
  every kept in @kept.candidates {
    if kept.spot is :state(state) and @left.accepting.ids.has(state) {
      any id in kept.right.ids { @right.accepting.ids.has(id) }
    }
  }
}

spec fn Search.is_finished(self) -> Bool {
  (every key in @frontier.offered { @kept.covers(key.0, key.1) })
    and @has_started()
    and @has_joined_below(@kept.candidates.size)
    and @has_no_counterexample()
}

// Whether a kept tree has this left state, and no right state that the node lacks.
spec fn Search.stands_for(self, nodes: [Node], at: Size, state: State) -> Bool {
  any kept in @kept.candidates {
    kept.spot == :state(state)
      and every id in kept.right.ids { can_have(@right.index.rules, nodes, at, id) }
  }
}

// Whether the node can be at each of these prefixes after `depth` children.
spec fn can_be_at(
  index: RuleIndex,
  nodes: [Node],
  at: Size,
  depth: Size,
  prefixes: [PrefixId],
) -> Bool {
  at < nodes.size and depth <= nodes[at].children.size and every id in prefixes {
    id < index.prefixes.size
      and index.prefixes[id].symbol.name == nodes[at].symbol
      and index.prefixes[id].symbol.arity == nodes[at].children.size
      and index.prefixes[id].path.size == depth
      and every i in 0..depth {
        nodes[at].children[i] < at
          and can_have(index.rules, nodes, nodes[at].children[i], index.prefixes[id].path[i])
      }
  }
}

// Whether a left rule fits the node, and a kept tree stands for each child.
spec fn Search.has_children_for(self, nodes: [Node], at: Size, number: Size) -> Bool {
  at < nodes.size
    and number < @left.index.rules.size
    and @left.index.rules[number].symbol == nodes[at].symbol
    and @left.index.rules[number].children.size == nodes[at].children.size
    and every i, child in nodes[at].children {
      child < at and @stands_for(nodes, child, @left.index.rules[number].children[i])
    }
}

proof fn finished_search_misses_nothing(search: Search, tree: Tree) {
  require search.is_finished()
  claim if search.left.has(tree) { search.right.has(tree) }

  every_run_is_kept(search, tree.nodes, tree.nodes.size - 1)
}

proof fn every_run_is_kept(search: Search, nodes: [Node], at: Size) {
  require search.is_finished()
  claim every state: State {
    if can_have(search.left.index.rules, nodes, at, state) { search.stands_for(nodes, at, state) }
  }

  decreases at

  prove every child in 0..at {
    every state: State {
      if can_have(search.left.index.rules, nodes, child, state) {
        search.stands_for(nodes, child, state)
      }
    }
  } by {
    every_run_is_kept(search, nodes, child)
  }

  prove every number in 0..search.left.index.rules.size {
    if search.has_children_for(nodes, at, number) {
      search.stands_for(nodes, at, search.left.index.rules[number].state)
    }
  } by {
    rule_is_followed(search, nodes, at, number)
  }
}

proof fn rule_is_followed(search: Search, nodes: [Node], at: Size, number: Size) {
  require search.is_finished() and search.has_children_for(nodes, at, number)
  claim search.stands_for(nodes, at, search.left.index.rules[number].state)

  spec arity = nodes[at].children.size
  trail_is_followed(search, nodes, at, number, arity)
  prove every right: IdSet, state: State {
    if can_be_at(search.right.index, nodes, at, arity, right.ids)
        and search.right.index.ends_with(right.ids, state) {
      can_have(search.right.index.rules, nodes, at, state)
    }
  }
}

proof fn trail_is_followed(search: Search, nodes: [Node], at: Size, number: Size, depth: Size) {
  require search.is_finished() and search.has_children_for(nodes, at, number)
  require depth <= nodes[at].children.size
  claim any right: IdSet {
    search.has_arrived(search.left.index.trails[number][depth], right.ids)
      and can_be_at(search.right.index, nodes, at, depth, right.ids)
  }

  decreases depth

  spec trail = search.left.index.trails[number]
  if depth == 0 {
    prove search.has_offered_symbol(symbol_of(search.left.index.rules[number]), trail[0])
  } else {
    trail_is_followed(search, nodes, at, number, depth - 1)
    trail_counts_children(search.left.index, number, depth - 1)
    prove search.left.index.prefixes[trail[depth - 1]].complete_rules.size == 0
    prove any kept in search.kept.candidates {
      kept.spot == :prefix(trail[depth - 1])
        and can_be_at(search.right.index, nodes, at, depth - 1, kept.right.ids)
    }

    prove every node in 0..search.kept.candidates.size, child in 0..search.kept.candidates.size {
      if search.kept.candidates[node].spot == :prefix(trail[depth - 1])
          and search.kept.candidates[child].spot
            == :state(search.left.index.rules[number].children[depth - 1]) {
        search.has_added(node, child, trail[depth])
      }
    }

    prove every node in search.kept.candidates, child in search.kept.candidates, right: IdSet {
      if can_be_at(search.right.index, nodes, at, depth - 1, node.right.ids)
          and (every id in child.right.ids {
            can_have(search.right.index.rules, nodes, nodes[at].children[depth - 1], id)
          })
          and (every id in right.ids {
            search.right.index.leads_to(node.right.ids, child.right.ids, id)
          }) {
        can_be_at(search.right.index, nodes, at, depth, right.ids)
      }
    }
  }
}

proof fn trail_counts_children(index: RuleIndex, number: Size, depth: Size) {
  require number < index.rules.size and depth <= index.rules[number].children.size
  claim index.prefixes[index.trails[number][depth]].path.size == depth
  claim index.prefixes[index.trails[number][depth]].symbol.arity
    == index.rules[number].children.size
  decreases depth

  if depth > 0 { trail_counts_children(index, number, depth - 1) }
}
