// Why the tree that's built from a candidate is what the candidate says: each one was made by a
// single right step from those that were kept before it.

part of automaton

// A search without its frontier, so that an offer plainly changes nothing that's said here.
spec data Progress { left: RuleIndex, right: RuleIndex, kept: List<Candidate>, is_stepwise: Bool }

spec fn Search.progress(self) -> Progress {
  Progress {
    left: @left.index,
    right: @right.index,
    kept: @kept.candidates,
    is_stepwise: @left.is_stepwise,
  }
}

// Whether `origin` brings a node of `count` nodes to the left prefix `at`, and to no right prefixes
// but these. It may use the kept candidates below `limit`.
spec fn Progress.is_step(
  self,
  origin: Origin,
  at: PrefixId,
  right: [PrefixId],
  count: Int,
  limit: Int,
) -> Bool {
  prefixes = @left.prefixes
  at < prefixes.size
    and are_below(right, @right.prefixes.size)
    and limit <= @kept.size
    and match origin {
      :symbol(name) => {
        count == Int(nodes_added(prefixes[at].symbol.arity, @is_stepwise))
          and prefixes[at].symbol.name == name
          and prefixes[at].path.size == 0
          and if @right.starts.get(prefixes[at].symbol) is some(start) { right.has(start) }
      }
      :child_added(node, child) => {
        node < limit
          and child < limit
          and count == @kept[node].size() + @kept[child].size()
          and @kept[node].spot is :prefix(from)
          and @kept[child].spot is :state(state)
          and from < prefixes.size
          and prefixes[from].next.get(state) == at
          and every id: PrefixId {
            if @right.leads_to(@kept[node].right.set.ids, @kept[child].right.set.ids, id) {
              right.has(id)
            }
          }
      }
    }
}

spec fn Progress.is_sound(self, candidate: Candidate, limit: Int) -> Bool {
  opaque

  count = candidate.size()
  match candidate.spot {
    :prefix(at) => @is_step(candidate.origin, at, candidate.right.set.ids, count, limit)
    :state(state) => any at in 0..@left.prefixes.size, right: IdSet {
      @is_step(candidate.origin, at, right.ids, count, limit)
        and (any number in @left.prefixes[at].complete_rules { @left.rules[number].state == state })
        and every id: State {
          if @right.ends_with(right.ids, id) { candidate.right.set.ids.has(id) }
        }
    }
  }
}

spec fn Progress.has_sound_kept(self) -> Bool {
  every at, candidate in @kept { @is_sound(candidate, at) }
}

spec fn Progress.are_sound(self, waiting: [Candidate]) -> Bool {
  every candidate in waiting { @is_sound(candidate, @kept.size) }
}

proof fn keeping_stays_sound(before: Progress, after: Progress, waiting: [Candidate]) {
  require identical(before.left, after.left) and identical(before.right, after.right)
  require before.is_stepwise == after.is_stepwise and before.kept.is_prefix_of(after.kept)
  require every at in before.kept.size..after.kept.size { waiting.has(after.kept[at]) }
  require before.has_sound_kept() and before.are_sound(waiting)
  claim after.has_sound_kept() and after.are_sound(waiting)
}

spec fn symbol_at(kept: [Candidate], at: Size) -> [u8] {
  decreases at

  candidate = kept.get(at) else return []
  match candidate.origin {
    :symbol(name) => name.bytes
    :child_added(node, _) if node < at => symbol_at(kept, node)
    else => []
  }
}

spec fn children_at(kept: [Candidate], at: Size) -> [Size] {
  decreases at

  candidate = kept.get(at) else return []
  if candidate.origin is :child_added(node, child) and node < at {
    children_at(kept, node) + [child]
  } else {
    []
  }
}

// Whether each whole tree's root is in its candidate's position.
spec fn are_nodes_of(nodes: [Node], kept: [Candidate]) -> Bool {
  nodes.size == kept.size and every at, candidate in kept {
    if candidate.spot is :state(_) {
      nodes[at].symbol.bytes == symbol_at(kept, at) and nodes[at].children == children_at(kept, at)
    } else {
      nodes[at].children.size == 0
    }
  }
}

spec fn right_sets(kept: [Candidate]) -> [Subset] { kept.map(candidate => candidate.right) }

spec fn size_of_all(kept: [Candidate], positions: [Size]) -> Int {
  positions.sum(at => if at < kept.size { kept[at].size() } else { 0 })
}

// Whether each child is a kept tree before `limit`, with the left state in its position.
spec fn have_states(kept: [Candidate], children: [Size], states: [State], limit: Int) -> Bool {
  limit <= kept.size
    and children.size == states.size
    and every i, child in children { child < limit and kept[child].spot == :state(states[i]) }
}

// Whether each child has the state in its position among its right states.
spec fn can_start(kept: [Candidate], children: [Size], states: [State]) -> Bool {
  children.size <= states.size and every i, child in children {
    child < kept.size and kept[child].right.set.ids.has(states[i])
  }
}

// Whether a candidate's children so far really bring it to the left prefix `at`, and to no right
// prefixes but these.
spec fn Progress.is_true_node(self, position: Size, at: PrefixId, right: [PrefixId]) -> Bool {
  if position >= @kept.size or at >= @left.prefixes.size { return false }
  prefix = @left.prefixes[at]
  children = children_at(@kept, position)
  prefix.symbol.name.bytes == symbol_at(@kept, position)
    and have_states(@kept, children, prefix.path, position)
    and @kept[position].size()
      == Int(nodes_added(prefix.symbol.arity, @is_stepwise)) + size_of_all(@kept, children)
    and every number, rule in @right.rules {
      if symbol_of(rule) == prefix.symbol and can_start(@kept, children, rule.children) {
        right.has(@right.trails[number][children.size])
      }
    }
}

proof fn step_is_true(progress: Progress, position: Size, at: PrefixId, right: [PrefixId]) {
  spec kept = progress.kept

  require position < kept.size and progress.has_sound_kept()
  require progress.is_step(kept[position].origin, at, right, kept[position].size(), position)

  claim progress.is_true_node(position, at, right)

  decreases position

  if kept[position].origin is :child_added(node, child) and kept[node].spot is :prefix(from) {
    spec before = children_at(kept, node)
    spec index = progress.right
    prove progress.is_sound(kept[node], node)
    step_is_true(progress, node, from, kept[node].right.set.ids)
    prove children_at(kept, position) == before + [child]
    prove every number, rule in index.rules {
      if symbol_of(rule) == progress.left.prefixes[at].symbol
          and can_start(kept, before + [child], rule.children) {
        right.has(index.trails[number][before.size + 1])
      }
    } by {
      prove can_start(kept, before, rule.children)
      prove kept[child].right.set.ids.has(rule.children[before.size])
    }
  }
}

// What a search has kept, with a node for each whole tree. If it's in steps, so are those nodes.
spec data Found { left: Machine, right: Machine, kept: List<Candidate>, nodes: List<Node> }

// Whether a kept tree comes from its children by this left rule, and by all of the right ones.
spec fn Found.comes_by(self, position: Size, rule: Transition) -> Bool {
  if position >= @kept.size or position >= @nodes.size { return false }
  node = @nodes[position]
  @kept[position].spot == :state(rule.state)
    and rule.symbol == node.symbol
    and have_states(@kept, node.children, rule.children, position)
    and @kept[position].size()
      == Int(nodes_added(node.children.size, @left.is_stepwise)) + size_of_all(@kept, node.children)
    and @right.index.has_all_node_states(
      @kept[position].right.set.ids,
      node.symbol,
      node.children,
      right_sets(@kept),
    )
}

spec fn Found.is_derived(self) -> Bool {
  opaque

  @nodes.size == @kept.size and every position: Size {
    if position < @kept.size and @kept[position].spot is :state(_) {
      any rule in @left.index.rules { @comes_by(position, rule) }
    }
  }
}

spec fn Found.rule_at(self, position: Size) -> Transition {
  opaque

  require @is_derived() and position < @kept.size and @kept[position].spot is :state(_)
  claim @left.index.rules.has(result) and @comes_by(position, result)

  @left.index.rules[@left.index.rules.find_where(rule => @comes_by(position, rule)) else 0]
}

proof fn candidates_are_derived(found: Found, progress: Progress) {
  require identical(progress.left, found.left.index)
    and identical(progress.right, found.right.index)
  require progress.kept == found.kept and progress.is_stepwise == found.left.is_stepwise
  require found.kept.size <= Size.max_items()
    and progress.has_sound_kept()
    and are_nodes_of(found.nodes, found.kept)
  claim found.is_derived() and are_children_first(found.nodes)

  spec kept = found.kept
  prove every position in 0..kept.size, at in 0..progress.left.prefixes.size, right: IdSet {
    if progress.is_step(kept[position].origin, at, right.ids, kept[position].size(), position)
        and (every id: State {
          if progress.right.ends_with(right.ids, id) { kept[position].right.set.ids.has(id) }
        }) {
      every number in progress.left.prefixes[at].complete_rules {
        if kept[position].spot == :state(progress.left.rules[number].state) {
          found.comes_by(position, progress.left.rules[number])
        }
      }
    }
  } by {
    step_is_true(progress, position, at, right.ids)
  }

  prove every position in 0..kept.size {
    if kept[position].spot is :state(_) {
      any rule in found.left.index.rules { found.comes_by(position, rule) }
    }
  } by {
    prove progress.is_sound(kept[position], position)
  }
}

// Whether the node in a kept tree's position has its size, its left state, and no other right
// states.
spec fn Found.is_true(self, nodes: [Node], position: Size) -> Bool {
  position < @kept.size
    and @kept[position].spot is :state(state)
    and @left.gives(nodes, position, state)
    and size_at(nodes, position) == @kept[position].size()
    and every id: State {
      if (not @right.is_stepwise or id < @right.whole_count) and @right.gives(nodes, position, id) {
        @kept[position].right.set.ids.has(id)
      }
    }
}

proof fn found_tree_is_true(found: Found, nodes: [Node], root: Size) {
  require found.is_derived() and found.left.leads(found.right) and root < found.kept.size
  require found.kept[root].spot is :state(state) and found.left.accepting.ids.has(state)
  require if found.left.is_stepwise {
    any is_used: List<Bool> {
      is_flagged(root, is_used) and are_built_by(nodes, found.nodes, is_used)
    }
  } else {
    nodes == found.nodes
  }

  claim found.is_true(nodes, root)

  if found.left.is_stepwise {
    prove every is_used: List<Bool> {
      if is_flagged(root, is_used) and are_built_by(nodes, found.nodes, is_used) {
        found.is_true(nodes, root)
      }
    } by {
      prove is_step(found.rule_at(root), found.left.whole_count)
      steps_are_true(found, nodes, is_used, root, root)
    }
  } else {
    candidate_is_true(found, root)
  }
}

proof fn candidate_is_true(found: Found, position: Size) {
  require found.is_derived() and not found.left.is_stepwise and not found.right.is_stepwise
  require position < found.kept.size and found.kept[position].spot is :state(_)
  claim found.is_true(found.nodes, position)
  decreases position

  prove found.comes_by(position, found.rule_at(position))
  prove every child in found.nodes[position].children { found.is_true(found.nodes, child) } by {
    candidate_is_true(found, child)
  }

  size_adds_up(found.nodes, position)
}

// The step that began the node that a step goes on with.
spec fn first_step(steps: [Node], at: Size) -> Size {
  claim result <= at
  decreases at

  if width(steps, at) == 0 or steps[at].children[0] >= at {
    at
  } else {
    first_step(steps, steps[at].children[0])
  }
}

spec fn children_after(steps: [Node], at: Size) -> [Size] {
  decreases at

  if width(steps, at) == 0 or steps[at].children[0] >= at { return [] }
  before = children_after(steps, steps[at].children[0])
  if width(steps, at) == 1 { before } else { before + [steps[at].children[1]] }
}

spec fn is_node_after(node: Node, steps: [Node], at: Size) -> Bool {
  at < steps.size
    and node.symbol == steps[first_step(steps, at)].symbol
    and node.children == children_after(steps, at)
}

spec fn are_built_by(nodes: [Node], steps: [Node], is_used: [Bool]) -> Bool {
  nodes.size == steps.size and every at: Size {
    if at < steps.size and is_flagged(at, is_used) {
      are_flagged(steps[at].children, is_used)
        and if steps[at].symbol == end_step { is_node_after(nodes[at], steps, at) }
    }
  }
}

// A kept step is true of any node that begins with the children that it has read.
proof fn steps_are_true(found: Found, nodes: [Node], is_used: [Bool], position: Size, at: Size) {
  spec read_so_far = children_after(found.nodes, position)

  require found.is_derived() and found.left.is_stepwise and found.left.leads(found.right)
  require are_built_by(nodes, found.nodes, is_used) and is_flagged(position, is_used)
  require position < found.kept.size
    and found.kept[position].spot is :state(_)
    and position <= at < nodes.size
  require nodes[at].symbol == found.nodes[first_step(found.nodes, position)].symbol
  require read_so_far.is_prefix_of(nodes[at].children)

  claim size_with(nodes, at, read_so_far.size) == found.kept[position].size()
  claim found.kept[position].spot is :state(state)
    and is_at(found.left.index.rules, nodes, at, read_so_far.size, state)
    and found.right.has_all(
      found.kept[position].right.set.ids,
      state < found.left.whole_count,
      nodes,
      at,
      read_so_far.size,
    )

  decreases position

  spec rule = found.rule_at(position)
  spec step = found.nodes[position]
  prove is_step(rule, found.left.whole_count) and not is_skip(rule)
  if step.children.size > 0 { steps_are_true(found, nodes, is_used, step.children[0], at) }
  if step.children.size > 1 {
    prove is_step(found.rule_at(step.children[1]), found.left.whole_count)
    steps_are_true(found, nodes, is_used, step.children[1], step.children[1])
    prove nodes[at].children[read_so_far.size - 1] == step.children[1]
  }

  step_is_taken(found.left.index.rules, nodes, at, read_so_far.size, rule)
  spec move = Move { symbol: step.symbol, children: step.children, sets: right_sets(found.kept) }
  step_misses_none(
    found.right,
    move,
    found.kept[position].right.set.ids,
    nodes,
    at,
    read_so_far.size,
  )
}
