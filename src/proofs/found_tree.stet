// Why the tree that's built from a candidate is what the candidate says: each one was made by a
// single right step from those that were kept before it.

part of automaton

// A search without its frontier, so that an offer plainly changes nothing that's said here.
spec data Progress { left: RuleIndex, right: RuleIndex, kept: List<Candidate> }

spec fn Search.progress(self) -> Progress {
  Progress { left: @left.index, right: @right.index, kept: @kept.candidates }
}

// Whether `origin` brings a node of `count` nodes to the left prefix `at`, and to no right prefixes
// but these. It may use the kept candidates below `limit`.
spec fn Progress.is_step(
  self,
  origin: Origin,
  at: PrefixId,
  right: [PrefixId],
  count: Int,
  limit: Int,
) -> Bool {
  prefixes = @left.prefixes
  at < prefixes.size
    and are_below(right, @right.prefixes.size)
    and limit <= @kept.size
    and match origin {
      :symbol(name) => {
        count == 1
          and prefixes[at].symbol.name == name
          and prefixes[at].path.size == 0
          and if @right.starts.get(prefixes[at].symbol) is some(start) { right.has(start) }
      }
      :child_added(node, child) => {
        node < limit
          and child < limit
          and count == @kept[node].size() + @kept[child].size()
          and @kept[node].spot is :prefix(from)
          and @kept[child].spot is :state(state)
          and from < prefixes.size
          and prefixes[from].next.get(state) == at
          and every id: PrefixId {
            if @right.leads_to(@kept[node].right.set.ids, @kept[child].right.set.ids, id) {
              right.has(id)
            }
          }
      }
    }
}

spec fn Progress.is_sound(self, candidate: Candidate, limit: Int) -> Bool {
  opaque

  count = candidate.size()
  match candidate.spot {
    :prefix(at) => @is_step(candidate.origin, at, candidate.right.set.ids, count, limit)
    :state(state) => any at in 0..@left.prefixes.size, right: IdSet {
      @is_step(candidate.origin, at, right.ids, count, limit)
        and (any number in @left.prefixes[at].complete_rules { @left.rules[number].state == state })
        and every id: State {
          if @right.ends_with(right.ids, id) { candidate.right.set.ids.has(id) }
        }
    }
  }
}

spec fn Progress.has_sound_kept(self) -> Bool {
  every at, candidate in @kept { @is_sound(candidate, at) }
}

spec fn Progress.are_sound(self, waiting: [Candidate]) -> Bool {
  every candidate in waiting { @is_sound(candidate, @kept.size) }
}

proof fn keeping_stays_sound(before: Progress, after: Progress, waiting: [Candidate]) {
  require identical(before.left, after.left) and identical(before.right, after.right)
  require before.kept.is_prefix_of(after.kept)
  require every at in before.kept.size..after.kept.size { waiting.has(after.kept[at]) }
  require before.has_sound_kept() and before.are_sound(waiting)
  claim after.has_sound_kept() and after.are_sound(waiting)
}

spec fn symbol_at(kept: [Candidate], at: Size) -> [u8] {
  decreases at

  candidate = kept.get(at) else return []
  match candidate.origin {
    :symbol(name) => name.bytes
    :child_added(node, _) if node < at => symbol_at(kept, node)
    else => []
  }
}

spec fn children_at(kept: [Candidate], at: Size) -> [Size] {
  decreases at

  candidate = kept.get(at) else return []
  if candidate.origin is :child_added(node, child) and node < at {
    children_at(kept, node) + [child]
  } else {
    []
  }
}

// Whether each whole tree's root is in its candidate's position.
spec fn are_nodes_of(nodes: [Node], kept: [Candidate]) -> Bool {
  nodes.size == kept.size and every at, candidate in kept {
    if candidate.spot is :state(_) {
      nodes[at].symbol.bytes == symbol_at(kept, at) and nodes[at].children == children_at(kept, at)
    } else {
      nodes[at].children.size == 0
    }
  }
}

// Whether each child comes before `limit`, and can have the state in its position.
spec fn can_start(
  rules: [Transition],
  nodes: [Node],
  children: [Size],
  states: [State],
  limit: Size,
) -> Bool {
  children.size <= states.size
    and every i, child in children { child < limit and can_have(rules, nodes, child, states[i]) }
}

// Whether a candidate's children so far really bring it to the left prefix `at`, and to no right
// prefixes but these.
spec fn Progress.is_true_node(
  self,
  nodes: [Node],
  position: Size,
  at: PrefixId,
  right: [PrefixId],
) -> Bool {
  if position >= @kept.size or at >= @left.prefixes.size { return false }
  prefix = @left.prefixes[at]
  children = children_at(@kept, position)
  prefix.symbol.name.bytes == symbol_at(@kept, position)
    and prefix.path.size == children.size
    and can_start(@left.rules, nodes, children, prefix.path, position)
    and @kept[position].size() == 1 + total_size(nodes, children)
    and every number, rule in @right.rules {
      if symbol_of(rule) == prefix.symbol
          and can_start(@right.rules, nodes, children, rule.children, position) {
        right.has(@right.trails[number][children.size])
      }
    }
}

spec fn Progress.is_true(self, nodes: [Node], position: Size) -> Bool {
  candidate = @kept.get(position) else return false
  match candidate.spot {
    :prefix(at) => @is_true_node(nodes, position, at, candidate.right.set.ids)
    :state(state) => {
      can_have(@left.rules, nodes, position, state)
        and size_at(nodes, position) == candidate.size()
        and every id: State {
          if can_have(@right.rules, nodes, position, id) { candidate.right.set.ids.has(id) }
        }
    }
  }
}

proof fn candidate_is_true(progress: Progress, nodes: [Node], position: Size) {
  require progress.has_sound_kept() and are_nodes_of(nodes, progress.kept)
  require position < nodes.size
  claim progress.is_true(nodes, position)
  decreases position

  spec candidate = progress.kept[position]
  prove every earlier in 0..position { progress.is_true(nodes, earlier) } by {
    candidate_is_true(progress, nodes, earlier)
  }

  prove every at: PrefixId, right: IdSet {
    if progress.is_step(candidate.origin, at, right.ids, candidate.size(), position) {
      progress.is_true_node(nodes, position, at, right.ids)
    }
  } by {
    step_is_true(progress, nodes, position, at, right.ids)
  }

  prove progress.is_sound(candidate, position)
  size_adds_up(nodes, position)
}

proof fn step_is_true(
  progress: Progress,
  nodes: [Node],
  position: Size,
  at: PrefixId,
  right: [PrefixId],
) {
  spec kept = progress.kept

  require position < kept.size
  require progress.is_step(kept[position].origin, at, right, kept[position].size(), position)
  require every earlier in 0..position { progress.is_true(nodes, earlier) }

  claim progress.is_true_node(nodes, position, at, right)

  if kept[position].origin is :child_added(node, child) {
    spec before = children_at(kept, node)
    spec index = progress.right
    prove progress.is_true(nodes, node) and progress.is_true(nodes, child)
    prove children_at(kept, position) == before + [child]
    prove every number, rule in index.rules {
      if symbol_of(rule) == progress.left.prefixes[at].symbol
          and can_start(index.rules, nodes, before + [child], rule.children, position) {
        right.has(index.trails[number][before.size + 1])
      }
    } by {
      prove can_start(index.rules, nodes, before, rule.children, node)
      prove can_have(index.rules, nodes, child, rule.children[before.size])
      prove index.leads_to(
        kept[node].right.set.ids,
        kept[child].right.set.ids,
        index.trails[number][before.size + 1],
      )
    }
  }
}
