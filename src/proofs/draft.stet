// Why steps mean what their rules do. Each rule leaves a trail of sources, one before each child
// and one after the last, and a node comes from one exactly when it matches the rule that far.

part of stepwise

spec data Trail { rule: Transition, sources: List<Source>, is_extended: Bool }

spec fn Trail.ends_with(self, state: Int, source: Source) -> Bool {
  @rule.state == state
    and @rule.children.size < @sources.size
    and @sources[@rule.children.size] == source
}

spec fn Trail.ends_in(self, sources: [Source]) -> Bool {
  any source in sources { @ends_with(@rule.state, source) }
}

spec fn Draft.knows(self, source: Source) -> Bool {
  match source {
    :symbol(_) => true
    :node(node) => @whole_count <= node < @sources.size
    :child(node, child) => @whole_count <= node < @sources.size and child < @whole_count
  }
}

// Whether the state is partway through a rule. The sources of such a state never change.
spec fn Draft.is_inner(self, state: State) -> Bool { 2 * @whole_count <= state < @sources.size }

spec fn Draft.stands_for(self, state: State, source: Source) -> Bool {
  source == :node(state)
    or (@is_inner(state) and @sources[state].size == 1 and @sources[state][0] == source)
}

spec fn Draft.adds_child(self, after: Source, before: Source, child: State) -> Bool {
  after is :child(node, added) and added == child and @stands_for(node, before)
}

spec fn Draft.is_after_mark(self, state: State, before: Source, child: State, mark: Mark) -> Bool {
  @is_inner(state)
    and @sources[state].size == 2
    and (if mark.may_be_absent {
      @sources[state][0] == before
    } else {
      @adds_child(@sources[state][0], before, child)
    })
    and if mark.may_repeat {
      @sources[state][1] == :child(state, child)
    } else {
      @adds_child(@sources[state][1], before, child)
    }
}

spec fn Draft.is_after(self, after: Source, before: Source, child: State, mark: Mark) -> Bool {
  if mark == :one { return @adds_child(after, before, child) }
  after is :node(state) and @is_after_mark(state, before, child, mark)
}

spec fn Draft.is_path(self, rule: Transition, path: [Source]) -> Bool {
  0 < path.size <= rule.children.size + 1
    and (if rule.extends is some(state) {
      path[0] is :node(twin) and twin == @whole_count + state
    } else {
      path[0] == :symbol(rule.symbol)
    })
    and every i, child in rule.children {
      if i + 1 < path.size {
        @is_after(path[i + 1], path[i], child, mark_at(rule.marks, i))
      }
    }
}

spec fn Draft.is_trail(self, trail: Trail) -> Bool {
  trail.sources.size == trail.rule.children.size + 1 and @is_path(trail.rule, trail.sources)
}

spec fn Draft.has_room(self) -> Bool { 2 * @whole_count <= @sources.size }

spec fn Draft.is_finished(self, trail: Trail) -> Bool {
  state = trail.rule.state
  if not @has_room() or state >= @whole_count { return false }
  trail.ends_in(@sources[@whole_count + state])
    or (not trail.is_extended and trail.ends_in(@sources[state]))
}

spec fn Draft.is_twin(self, source: Source, state: State) -> Bool {
  source is :node(node) and node == @whole_count + state
}

// Whether a source of a whole state or its twin is there because of some rule.
spec fn Draft.is_called_for(self, source: Source, state: State) -> Bool {
  if state < @whole_count {
    if source is not :node(_) { return false }
    @is_twin(source, state) or any trail in @trails { trail.ends_with(state, source) }
  } else {
    state >= 2 * @whole_count
      or any trail in @trails { trail.ends_with(state - @whole_count, source) }
  }
}

spec fn Draft.is_valid(self) -> Bool {
  @has_room()
    and (every state, sources in @sources {
      every source in sources { @knows(source) and @is_called_for(source, state) }
    })
    and (every source, state in @plain { @is_inner(state) and @stands_for(state, source) })
    and (every key, state in @marked { @is_after_mark(state, key.0, key.1, key.2) })
    and (every trail in @trails { @is_trail(trail) })
    and every trail in @trails { @is_finished(trail) }
}

// Whether the only change is that it has more inner states.
spec fn Draft.is_grown_from(self, earlier: Draft) -> Bool {
  @is_valid()
    and @whole_count == earlier.whole_count
    and @trails == earlier.trails
    and earlier.sources.is_prefix_of(@sources)
}

spec fn Draft.has_trails_for(self, rules: [Transition], extended: [State]) -> Bool {
  @trails.size == rules.size and every i, trail in @trails {
    trail.rule == rules[i] and trail.is_extended == extended.has(trail.rule.state)
  }
}

spec fn Draft.ends_twin(self, state: State) -> Bool {
  state < @sources.size and any source in @sources[state] { @is_twin(source, state) }
}

spec fn Draft.can_end(self, state: State) -> Bool {
  @has_room()
    and state < @whole_count
    and (@sources[@whole_count + state].size == 0 or @ends_twin(state))
}

spec fn are_steps_for(steps: [Transition], sources: [List<Source>]) -> Bool {
  (every rule in steps {
    rule.state < sources.size and sources[rule.state].has(source_of(rule))
  })
    and every state, listed in sources {
      every source in listed {
        any rule in steps { rule.state == state and source_of(rule) == source }
      }
    }
}

spec data Rewriting {
  rules: List<Transition>,
  extended: List<State>,
  draft: Draft,
  steps: List<Transition>,
}

spec fn Rewriting.is_valid(self) -> Bool {
  opaque

  @draft.is_valid()
    and @draft.has_trails_for(@rules, @extended)
    and has_states_below(@rules, @draft.whole_count)
    and are_steps_for(@steps, @draft.sources)
    and every rule in @rules { @can_apply(rule) }
}

spec fn Rewriting.can_apply(self, rule: Transition) -> Bool {
  (if rule.extends is some(state) { state < @draft.whole_count and @extended.has(state) })
    and every child in rule.children { child < @draft.whole_count and @draft.can_end(child) }
}

spec fn Rewriting.has_trail(self, trail: Trail) -> Bool {
  @is_valid() and @draft.has_room() and @draft.is_trail(trail) and @can_apply(trail.rule)
}

proof fn rewriting_is_exact(whole: Rewriting, nodes: [Node], at: Size, count: Size, state: State) {
  require whole.is_valid() and whole.draft.has_room()
  require state < whole.draft.whole_count and whole.draft.can_end(state)
  claim is_at(whole.steps, nodes, at, count, state) == can_get(whole.rules, nodes, at, count, state)

  prove every depth: Depth {
    if is_at_within(whole.steps, nodes, at, count, state, depth.count) {
      can_get(whole.rules, nodes, at, count, state)
    }
  } by {
    steps_give_state(whole, nodes, at, count, state, state, depth.count)
  }

  prove every depth: Depth {
    if gets_within(whole.rules, nodes, at, count, state, depth.count) {
      is_at(whole.steps, nodes, at, count, state)
    }
  } by {
    state_has_steps(whole, nodes, at, count, state, depth.count)
  }
}

// The source that a node came to a state from.
spec fn last_source(
  whole: Rewriting,
  nodes: [Node],
  at: Size,
  count: Size,
  state: State,
  depth: Int,
) -> Source {
  opaque

  require whole.is_valid() and is_at_within(whole.steps, nodes, at, count, state, depth)
  claim state < whole.draft.sources.size and whole.draft.sources[state].has(result)
  claim whole.draft.is_called_for(result, state)
  claim comes_within(whole.steps, nodes, at, count, result, depth - 1)

  source_of(last_step(whole.steps, nodes, at, count, state, depth))
}

proof fn state_is_its_source(
  whole: Rewriting,
  nodes: [Node],
  at: Size,
  count: Size,
  state: State,
  source: Source,
  depth: Int,
) {
  require whole.is_valid() and whole.draft.stands_for(state, source)
  require is_at_within(whole.steps, nodes, at, count, state, depth)
  claim comes_within(whole.steps, nodes, at, count, source, depth)

  if source != :node(state) {
    more_depth_is_enough(
      whole.steps,
      nodes,
      at,
      count,
      last_source(whole, nodes, at, count, state, depth),
      depth - 1,
      depth,
    )
  }
}

proof fn steps_give_state(
  whole: Rewriting,
  nodes: [Node],
  at: Size,
  count: Size,
  state: State,
  reached: State,
  depth: Int,
) {
  require whole.is_valid() and state < whole.draft.whole_count
  require reached == state or reached == whole.draft.whole_count + state
  require is_at_within(whole.steps, nodes, at, count, reached, depth)
  claim can_get(whole.rules, nodes, at, count, state)
  decreases (max(depth, 0), 0)

  spec source = last_source(whole, nodes, at, count, reached, depth)
  if whole.draft.trails.first_where(trail => trail.ends_with(state, source)) is some(trail) {
    spec size = trail.rule.children.size
    steps_match(whole, nodes, at, count, trail, size, depth - 1)
    match_gives_state(whole.rules, nodes, at, count, trail.rule)
  } else if source is :node(twin) {
    steps_give_state(whole, nodes, at, count, state, twin, depth - 1)
  }
}

proof fn steps_match(
  whole: Rewriting,
  nodes: [Node],
  at: Size,
  count: Size,
  trail: Trail,
  position: Size,
  depth: Int,
) {
  require whole.has_trail(trail) and position < trail.sources.size
  require comes_within(whole.steps, nodes, at, count, trail.sources[position], depth)
  claim can_match(whole.rules, nodes, at, count, trail.rule, position)
  decreases (max(depth, 0), 1 + position)

  spec rule = trail.rule
  spec after = trail.sources[position]
  if position == 0 {
    if rule.extends is some(state) and after is :node(twin) {
      steps_give_state(whole, nodes, at, count, state, twin, depth)
    }

    match_starts(whole.rules, nodes, at, count, rule)
    return
  }

  spec before = trail.sources[position - 1]
  spec mark = mark_at(rule.marks, position - 1)
  prove whole.draft.is_after(after, before, rule.children[position - 1], mark)
  spec source = if after is :node(state) {
    last_source(whole, nodes, at, count, state, depth)
  } else {
    after
  }

  spec less = if after is :node(_) { depth - 1 } else { depth }
  if mark.may_be_absent and source == before {
    steps_match(whole, nodes, at, count, trail, position - 1, less)
    match_skips(whole.rules, nodes, at, count, rule, position)
  } else if source is :child(node, child_state) {
    spec child = nodes[at].children[count - 1]
    spec from = if mark.may_repeat and after == :node(node) { position } else { position - 1 }
    if from < position {
      state_is_its_source(whole, nodes, at, count - 1, node, before, less)
    }

    steps_match(whole, nodes, at, count - 1, trail, from, less)
    steps_give_state(whole, nodes, child, width(nodes, child), child_state, child_state, less)
    match_takes_child(whole.rules, nodes, at, count, rule, from, position)
  }
}

proof fn source_gives_state(
  whole: Rewriting,
  nodes: [Node],
  at: Size,
  count: Size,
  source: Source,
  state: State,
) {
  require whole.is_valid() and comes_from(whole.steps, nodes, at, count, source)
  require source == :node(state)
    or (state < whole.draft.sources.size and whole.draft.sources[state].has(source))
  claim is_at(whole.steps, nodes, at, count, state)

  source_is_followed(whole.steps, nodes, at, count, source)
}

spec fn trail_of(whole: Rewriting, rule: Transition) -> Trail {
  opaque

  require whole.is_valid() and whole.rules.has(rule)
  claim whole.draft.trails.has(result) and result.rule == rule

  whole.draft.trails[whole.rules.find(rule) else 0]
}

proof fn state_has_steps(
  whole: Rewriting,
  nodes: [Node],
  at: Size,
  count: Size,
  state: State,
  depth: Int,
) {
  spec draft = whole.draft

  require whole.is_valid() and draft.has_room() and state < draft.whole_count
  require gets_within(whole.rules, nodes, at, count, state, depth)

  claim if whole.extended.has(state) {
    is_at(whole.steps, nodes, at, count, draft.whole_count + state)
  }

  claim if draft.can_end(state) { is_at(whole.steps, nodes, at, count, state) }

  decreases max(depth, 0)

  spec trail = trail_of(whole, last_rule(whole.rules, nodes, at, count, state, depth))
  spec last = trail.sources[trail.rule.children.size]
  spec twin = draft.whole_count + state
  match_has_steps(whole, nodes, at, count, trail, trail.rule.children.size, depth - 1)
  if trail.ends_in(draft.sources[twin]) {
    source_gives_state(whole, nodes, at, count, last, twin)
    if draft.ends_twin(state) {
      source_gives_state(whole, nodes, at, count, :node(twin), state)
    }
  } else {
    source_gives_state(whole, nodes, at, count, last, state)
  }
}

proof fn match_has_steps(
  whole: Rewriting,
  nodes: [Node],
  at: Size,
  count: Size,
  trail: Trail,
  position: Size,
  depth: Int,
) {
  require whole.has_trail(trail) and position < trail.sources.size
  require matches_within(whole.rules, nodes, at, count, trail.rule, position, depth)
  claim comes_from(whole.steps, nodes, at, count, trail.sources[position])
  decreases max(depth, 0)

  spec rule = trail.rule
  if position == 0 {
    if rule.extends is some(state) { state_has_steps(whole, nodes, at, count, state, depth - 1) }
    return
  }

  spec before = trail.sources[position - 1]
  spec after = trail.sources[position]
  spec mark = mark_at(rule.marks, position - 1)
  prove whole.draft.is_after(after, before, rule.children[position - 1], mark)
  spec from = match_before(whole.rules, nodes, at, count, rule, position, depth)
  match_has_steps(whole, nodes, at, from.0, trail, from.1, depth - 1)
  if from.1 < position and mark.may_be_absent and after is :node(state) {
    source_gives_state(whole, nodes, at, from.0, before, state)
  }

  if from.0 == count { return }
  spec child = nodes[at].children[count - 1]
  state_has_steps(whole, nodes, child, width(nodes, child), rule.children[position - 1], depth - 1)
  spec which = if from.1 == position or mark.may_be_absent { 1 } else { 0 }
  spec source = if after is :node(state) { whole.draft.sources[state][which] } else { after }
  if source is :child(node, _) and from.1 < position and mark != :any_number {
    source_gives_state(whole, nodes, at, count - 1, before, node)
  }

  if after is :node(state) { source_gives_state(whole, nodes, at, count, source, state) }
}
