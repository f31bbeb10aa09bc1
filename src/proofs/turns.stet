// Why taking turns changes no tree's states: a node arrives at a state's twin just when it came to
// that state before, and can go on from the twin to the state.

part of stepwise

spec fn is_arriving(turn: Transition, rule: Transition, arrivals: [State]) -> Bool {
  arrivals.get(rule.state) == turn.state
    and if is_skip(rule) {
      turn.is_plain() and is_wait(turn) and arrivals.get(rule.children[0]) == turn.children[0]
    } else {
      turn.is_plain() == rule.is_plain()
        and turn.symbol == rule.symbol
        and turn.children == rule.children
    }
}

spec fn Stepwise.is_added(self, turn: Transition, arrivals: [State]) -> Bool {
  turn.is_plain()
    and @whole_count <= turn.state < arrivals.size
    and ((is_skip(turn) and stays(turn))
      or (is_wait(turn) and turn.children[0] == arrivals[turn.state]))
}

spec fn lets_other_skip(turns: [Transition], state: State, arrival: State) -> Bool {
  skips_in(turns, state)
    and (arrival == state
      or any turn in turns { turn.state == state and source_of(turn) == :node(arrival) })
}

spec fn Stepwise.has_turns(self, turns: [Transition], arrivals: [State]) -> Bool {
  arrivals.size == @state_count
    and (every state, arrival in arrivals {
      arrival == state or (state >= @whole_count and arrival == @state_count + state)
    })
    and (every turn in turns {
      @is_added(turn, arrivals) or any rule in @rules { is_arriving(turn, rule, arrivals) }
    })
    and (every rule in @rules {
      any turn in turns { is_arriving(turn, rule, arrivals) }
    })
    and every rule in @rules {
      if rule.children.size > 0 and not is_skip(rule) {
        lets_other_skip(turns, rule.children[0], arrivals[rule.children[0]])
      }
    }
}

proof fn turns_are_steps(steps: Stepwise, turns: [Transition], arrivals: [State]) {
  require steps.has_turns(turns, arrivals)
  claim has_states_below(turns, 2 * steps.state_count)
  claim are_steps(turns, steps.whole_count)
  claim can_take_turns(turns)
}

proof fn turns_are_alike(turns: Stepwise, steps: Stepwise, arrivals: [State]) {
  require steps.has_turns(turns.rules, arrivals) and turns.whole_count == steps.whole_count
  claim turns.is_like(steps)

  prove every state in 0..steps.whole_count, tree: Tree, at: Size, count: Size, depth: Depth {
    if is_at_within(turns.rules, tree.nodes, at, count, state, depth.count) {
      is_at(steps.rules, tree.nodes, at, count, state)
    }
  } by {
    turn_is_step(steps, turns.rules, arrivals, tree.nodes, at, count, state, depth.count)
  }

  prove every state in 0..steps.whole_count, tree: Tree, at: Size, count: Size, depth: Depth {
    if is_at_within(steps.rules, tree.nodes, at, count, state, depth.count) {
      is_at(turns.rules, tree.nodes, at, count, state)
    }
  } by {
    step_is_turn(steps, turns.rules, arrivals, tree.nodes, at, count, state, depth.count)
  }
}

spec fn Stepwise.original(self, state: State) -> State {
  if state < @state_count { state } else { state - @state_count }
}

proof fn turn_is_step(
  steps: Stepwise,
  turns: [Transition],
  arrivals: [State],
  nodes: [Node],
  at: Size,
  count: Size,
  state: State,
  depth: Int,
) {
  require steps.has_turns(turns, arrivals) and is_at_within(turns, nodes, at, count, state, depth)
  claim is_at(steps.rules, nodes, at, count, steps.original(state))
  decreases max(depth, 0)

  spec turn = last_step(turns, nodes, at, count, state, depth)
  if source_of(turn) is :node(node) {
    turn_is_step(steps, turns, arrivals, nodes, at, count, node, depth - 1)
  }

  if source_of(turn) is :child(node, child_state) {
    spec child = nodes[at].children[count - 1]
    turn_is_step(steps, turns, arrivals, nodes, at, count - 1, node, depth - 1)
    turn_is_step(steps, turns, arrivals, nodes, child, width(nodes, child), child_state, depth - 1)
  }

  if steps.rules.first_where(rule => is_arriving(turn, rule, arrivals)) is some(rule) {
    step_is_taken(steps.rules, nodes, at, count, rule)
  }
}

proof fn step_is_turn(
  steps: Stepwise,
  turns: [Transition],
  arrivals: [State],
  nodes: [Node],
  at: Size,
  count: Size,
  state: State,
  depth: Int,
) {
  require steps.has_turns(turns, arrivals) and state < arrivals.size
  require is_at_within(steps.rules, nodes, at, count, state, depth)
  claim is_at(turns, nodes, at, count, arrivals[state])
  decreases max(depth, 0)

  spec rule = last_step(steps.rules, nodes, at, count, state, depth)
  if source_of(rule) is :node(node) {
    step_is_turn(steps, turns, arrivals, nodes, at, count, node, depth - 1)
    source_is_followed(turns, nodes, at, count, :node(arrivals[node]))
  }

  if source_of(rule) is :child(node, child_state) {
    spec child = nodes[at].children[count - 1]
    step_is_turn(steps, turns, arrivals, nodes, at, count - 1, node, depth - 1)
    step_is_turn(steps, turns, arrivals, nodes, child, width(nodes, child), child_state, depth - 1)
    source_is_followed(turns, nodes, at, count - 1, :node(arrivals[node]))
  }

  if turns.first_where(turn => is_arriving(turn, rule, arrivals)) is some(turn) {
    step_is_taken(turns, nodes, at, count, turn)
  }
}
