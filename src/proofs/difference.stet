// Why a difference is exact: each of its rules follows a left rule and all of the right ones, and
// it has a rule for each left rule and each choice of children.

part of automaton

spec fn Difference.is_valid(self) -> Bool {
  @right_states.size == @left_states.size
    and are_below(@left_states, @left.state_count)
    and @subsets.is_for(@right.index, @right.accepting)
    and are_stored(@right_states, @subsets.numbering.stored)
    and @left_states.size <= @max_states
    and @rules.size <= @max_rules
    and (every key, state in @numbers {
      state < @left_states.size
        and @left_states[state] == key.0
        and @right_states[state].number == key.1
    })
    and every added in @rules {
      @follows_right(added) and any rule in @left.index.rules { @follows_left(added, rule) }
    }
}

// Whether these new states have the left states that the rule needs of its children.
spec fn lies_over(children: [State], rule: Transition, left_states: [State]) -> Bool {
  children.size == rule.children.size and every i, child in children {
    child < left_states.size and left_states[child] == rule.children[i]
  }
}

spec fn Difference.follows_left(self, added: Transition, rule: Transition) -> Bool {
  added.symbol == rule.symbol
    and added.is_plain()
    and lies_over(added.children, rule, @left_states)
    and added.state < @left_states.size
    and @left_states[added.state] == rule.state
}

spec fn Difference.follows_right(self, added: Transition) -> Bool {
  added.state < @right_states.size
    and (every child in added.children { child < @right_states.size })
    and @right.index.are_node_states(
      @right_states[added.state].set.ids,
      added.symbol,
      added.children,
      @right_states,
    )
}

spec fn Difference.is_grown_from(self, earlier: Difference) -> Bool {
  @is_valid()
    and identical(@left, earlier.left)
    and identical(@right, earlier.right)
    and @max_states == earlier.max_states
    and @max_rules == earlier.max_rules
    and earlier.left_states.is_prefix_of(@left_states)
    and earlier.right_states.is_prefix_of(@right_states)
    and earlier.rules.is_prefix_of(@rules)
}

spec fn Difference.has_rule(self, rule: Transition, children: [State]) -> Bool {
  any added in @rules {
    added.symbol == rule.symbol
      and added.children == children
      and @left_states.get(added.state) == rule.state
  }
}

// Whether it has every rule whose children are among its first `count` states.
spec fn Difference.has_rules_below(self, count: Int) -> Bool {
  count <= @left_states.size and every rule in @left.index.rules, children: List<State> {
    if lies_over(children, rule, @left_states) and (every child in children { child < count }) {
      @has_rule(rule, children)
    }
  }
}

spec fn is_first_newest(children: [State], position: Size, newest: State) -> Bool {
  position < children.size and children[position] == newest and every i, child in children {
    if i < position { child < newest } else { child <= newest }
  }
}

spec fn Difference.has_rules_at(
  self,
  left_states: [State],
  number: Size,
  position: Size,
  newest: State,
) -> Bool {
  number < @left.index.rules.size and every children: List<State> {
    if lies_over(children, @left.index.rules[number], left_states)
        and is_first_newest(children, position, newest) {
      @has_rule(@left.index.rules[number], children)
    }
  }
}

spec fn Difference.is_accepting(self, state: State) -> Bool {
  state < @left_states.size
    and state < @right_states.size
    and @left.accepting.ids.has(@left_states[state])
    and not any id in @right_states[state].set.ids { @right.accepting.ids.has(id) }
}

// Whether `taken` has the first `count` states, grouped by their left states.
spec fn are_grouped(taken: [List<State>], left_states: [State], count: Int) -> Bool {
  count <= left_states.size and every left_state in 0..taken.size, state: State {
    taken[left_state].has(state) == (state < count and left_states[state] == left_state)
  }
}

spec fn ends_with_newest(taken: [List<State>], left_states: [State], newest: State) -> Bool {
  are_grouped(taken, left_states, newest + 1)
    and left_states[newest] < taken.size
    and taken[left_states[newest]].last() == newest
}

spec fn are_places_of(places: [(Size, Size)], state: Int, rules: [Transition]) -> Bool {
  every number: Size, position: Size {
    places.has((number, position))
      == (number < rules.size
        and position < rules[number].children.size
        and rules[number].children[position] == state)
  }
}

spec fn are_positions(positions: [Size], rules: [Transition]) -> Bool {
  positions.size == rules.size
    and every number, position in positions { position <= rules[number].children.size }
}

// Whether the child at this position has a state that could be the newest.
spec fn can_be_first(rule: Transition, position: Size, taken: [List<State>]) -> Bool {
  are_below(rule.children, taken.size)
    and position < rule.children.size
    and taken[rule.children[position]].size > 0
}

spec fn are_choices_for(choices: [[State]], rule: Transition, left_states: [State]) -> Bool {
  choices.size == rule.children.size and every i, states in choices {
    every state in states {
      state < left_states.size and left_states[state] == rule.children[i]
    }
  }
}

spec fn is_choice(children: [State], choices: [[State]]) -> Bool {
  children.size == choices.size and every i, child in children { choices[i].has(child) }
}

spec fn are_picks(picks: [Size], choices: [[State]]) -> Bool {
  picks.size == choices.size and every i, pick in picks { pick < choices[i].size }
}

// Whether the children from `first` on are the ones that are picked.
spec fn is_picked_from(children: [State], choices: [[State]], picks: [Size], first: Int) -> Bool {
  children.size == choices.size and are_picks(picks, choices) and every i in 0..children.size {
    if i >= first { children[i] == choices[i][picks[i]] }
  }
}

// Whether the odometer hasn't yet passed these children.
spec fn is_to_come(children: [State], choices: [[State]], picks: [Size]) -> Bool {
  children.size == choices.size and are_picks(picks, choices) and every i in 0..children.size {
    if is_picked_from(children, choices, picks, i + 1) {
      any pick in picks[i]..choices[i].size { choices[i][pick] == children[i] }
    }
  }
}

proof fn places_cover_rules(
  built: Difference,
  earlier: Difference,
  places: [(Size, Size)],
  newest: State,
) {
  require built.is_grown_from(earlier)
    and earlier.has_rules_below(newest)
    and newest < earlier.left_states.size
  require are_places_of(places, earlier.left_states[newest], earlier.left.index.rules)
  require every place in places {
    built.has_rules_at(earlier.left_states, place.0, place.1, newest)
  }

  claim built.has_rules_below(newest + 1)

  prove every number in 0..built.left.index.rules.size, children: List<State> {
    if lies_over(children, built.left.index.rules[number], built.left_states)
        and (every child in children { child <= newest }) {
      built.has_rule(built.left.index.rules[number], children)
    }
  } by {
    prove lies_over(children, built.left.index.rules[number], earlier.left_states)
    if children.find(newest) is some(position) {
      prove places.has((number, position)) and is_first_newest(children, position, newest)
    }
  }
}

proof fn difference_is_exact(built: Difference, accepting: [State], tree: Tree) {
  require built.is_valid() and built.has_rules_below(built.left_states.size)
  require built.left.leads(built.right)
  require every state: State { accepting.has(state) == built.is_accepting(state) }
  claim run_accepts(built.rules, built.left.is_stepwise, accepting, tree)
    == (built.left.has(tree) and not built.right.has(tree))

  if built.left.is_stepwise {
    stepwise_difference_is_exact(built, accepting, tree)
  } else {
    states_mean_what_they_say(built, tree.nodes, tree.nodes.size - 1)
    left_runs_are_followed(built, tree.nodes, tree.nodes.size - 1)
  }
}

// Whether the node has the new state's left state, and exactly its right states.
spec fn Difference.describes(self, state: State, nodes: [Node], at: Size) -> Bool {
  state < @left_states.size
    and state < @right_states.size
    and can_have(@left.index.rules, nodes, at, @left_states[state])
    and every id: State {
      @right_states[state].set.ids.has(id) == can_have(@right.index.rules, nodes, at, id)
    }
}

proof fn states_mean_what_they_say(built: Difference, nodes: [Node], at: Size) {
  require built.is_valid() and not built.right.is_stepwise
  claim every state: State {
    if can_have(built.rules, nodes, at, state) { built.describes(state, nodes, at) }
  }

  decreases at

  prove every child in 0..at {
    every state: State {
      if can_have(built.rules, nodes, child, state) { built.describes(state, nodes, child) }
    }
  } by {
    states_mean_what_they_say(built, nodes, child)
  }

  prove every added in built.rules {
    every id in built.right_states[added.state].set.ids {
      any rule in built.right.index.rules {
        rule.state == id and applies(rule, added.symbol, added.children, built.right_states)
      }
    }
  }

  // Taking one rule at a time keeps the search short.
  prove every added in built.rules {
    if at < nodes.size
        and added.symbol == nodes[at].symbol
        and added.children.size == nodes[at].children.size
        and (every i, child in nodes[at].children {
          child < at and built.describes(added.children[i], nodes, child)
        }) {
      built.describes(added.state, nodes, at)
    }
  }
}

spec fn Difference.follows_run(self, nodes: [Node], at: Size, left_state: State) -> Bool {
  any state in 0..@left_states.size {
    @left_states[state] == left_state and can_have(@rules, nodes, at, state)
  }
}

proof fn left_runs_are_followed(built: Difference, nodes: [Node], at: Size) {
  require built.has_rules_below(built.left_states.size)
  claim every state: State {
    if can_have(built.left.index.rules, nodes, at, state) { built.follows_run(nodes, at, state) }
  }

  decreases at

  prove every child in 0..at {
    every state: State {
      if can_have(built.left.index.rules, nodes, child, state) {
        built.follows_run(nodes, child, state)
      }
    }
  } by {
    left_runs_are_followed(built, nodes, child)
  }

  prove every rule in built.left.index.rules {
    if built.follows_children(nodes, at, rule) { built.follows_run(nodes, at, rule.state) }
  } by {
    spec children = states_of_children(built, nodes, at, rule, rule.children.size)
    prove built.has_rule(rule, children)
  }
}

spec fn Difference.follows_children(self, nodes: [Node], at: Size, rule: Transition) -> Bool {
  at < nodes.size
    and rule.symbol == nodes[at].symbol
    and rule.children.size == nodes[at].children.size
    and every i, child in nodes[at].children {
      child < at and @follows_run(nodes, child, rule.children[i])
    }
}

// Picks a new state for each of the node's first few children.
spec fn states_of_children(
  built: Difference,
  nodes: [Node],
  at: Size,
  rule: Transition,
  count: Size,
) -> [State] {
  require built.follows_children(nodes, at, rule) and count <= rule.children.size
  claim result.size == count
  claim every i, state in result {
    built.left_states.get(state) == rule.children[i]
      and can_have(built.rules, nodes, nodes[at].children[i], state)
  }

  decreases count

  if count == 0 { return [] }
  state = range_list(0, built.left_states.size).first_where(state => {
    built.left_states[state] == rule.children[count - 1]
      and can_have(built.rules, nodes, nodes[at].children[count - 1], state)
  })

  states_of_children(built, nodes, at, rule, count - 1) + [State(state else 0)]
}

// The same two inductions, on a node's steps in place of its children.
proof fn stepwise_difference_is_exact(built: Difference, accepting: [State], tree: Tree) {
  require built.is_valid() and built.has_rules_below(built.left_states.size)
  require built.left.is_stepwise and built.left.leads(built.right)
  require every state: State { accepting.has(state) == built.is_accepting(state) }
  claim run_accepts(built.rules, true, accepting, tree)
    == (built.left.has(tree) and not built.right.has(tree))

  spec root = tree.nodes.size - 1
  spec count = width(tree.nodes, root)
  prove every state: State {
    if is_at(built.rules, tree.nodes, root, count, state) {
      built.describes_steps(state, tree.nodes, root, count)
    }
  } by {
    prove every depth: Depth {
      if is_at_within(built.rules, tree.nodes, root, count, state, depth.count) {
        built.describes_steps(state, tree.nodes, root, count)
      }
    } by {
      steps_mean_what_they_say(built, tree.nodes, root, count, state, depth.count)
    }
  }

  prove every state: State {
    if is_at(built.left.index.rules, tree.nodes, root, count, state) {
      built.follows_steps(state, tree.nodes, root, count)
    }
  } by {
    prove every depth: Depth {
      if is_at_within(built.left.index.rules, tree.nodes, root, count, state, depth.count) {
        built.follows_steps(state, tree.nodes, root, count)
      }
    } by {
      left_steps_are_followed(built, tree.nodes, root, count, state, depth.count)
    }
  }
}

spec fn Difference.describes_steps(
  self,
  state: State,
  nodes: [Node],
  at: Size,
  count: Size,
) -> Bool {
  if state >= @left_states.size or state >= @right_states.size { return false }
  is_whole = @left_states[state] < @left.whole_count
  is_at(@left.index.rules, nodes, at, count, @left_states[state])
    and @right.has_just(@right_states[state].set.ids, is_whole, nodes, at, count)
}

proof fn steps_mean_what_they_say(
  built: Difference,
  nodes: [Node],
  at: Size,
  count: Size,
  state: State,
  depth: Int,
) {
  require built.is_valid() and built.left.is_stepwise and built.left.leads(built.right)
  require is_at_within(built.rules, nodes, at, count, state, depth)
  claim built.describes_steps(state, nodes, at, count)
  decreases max(depth, 0)

  spec added = last_step(built.rules, nodes, at, count, state, depth)
  if source_of(added) is :node(node) {
    steps_mean_what_they_say(built, nodes, at, count, node, depth - 1)
  }

  if source_of(added) is :child(node, child_state) {
    spec child = nodes[at].children[count - 1]
    steps_mean_what_they_say(built, nodes, at, count - 1, node, depth - 1)
    steps_mean_what_they_say(built, nodes, child, width(nodes, child), child_state, depth - 1)
  }

  if built.left.index.rules.first_where(rule => built.follows_left(added, rule)) is some(rule) {
    prove is_step(rule, built.left.whole_count) and not is_skip(rule)
    step_is_taken(built.left.index.rules, nodes, at, count, rule)
    spec move = Move { symbol: added.symbol, children: added.children, sets: built.right_states }
    step_is_exact(built.right, move, built.right_states[state].set.ids, nodes, at, count)
  }
}

spec fn Difference.follows_steps(
  self,
  left_state: State,
  nodes: [Node],
  at: Size,
  count: Size,
) -> Bool {
  any state in 0..@left_states.size {
    @left_states[state] == left_state and is_at(@rules, nodes, at, count, state)
  }
}

// Picks a new state that the node is at, and that has this left state.
spec fn Difference.state_over(
  self,
  left_state: State,
  nodes: [Node],
  at: Size,
  count: Size,
) -> State {
  opaque

  require @follows_steps(left_state, nodes, at, count)
  claim @left_states.get(result) == left_state and is_at(@rules, nodes, at, count, result)

  states = range_list(0, @left_states.size)
  states.first_where(
    state => @left_states[state] == left_state and is_at(@rules, nodes, at, count, state)
  ) else 0
}

proof fn left_steps_are_followed(
  built: Difference,
  nodes: [Node],
  at: Size,
  count: Size,
  state: State,
  depth: Int,
) {
  require built.has_rules_below(built.left_states.size) and built.left.is_stepwise
  require is_at_within(built.left.index.rules, nodes, at, count, state, depth)
  claim built.follows_steps(state, nodes, at, count)
  decreases max(depth, 0)

  spec rule = last_step(built.left.index.rules, nodes, at, count, state, depth)
  if source_of(rule) is :child(node, child_state) {
    spec child = nodes[at].children[count - 1]
    left_steps_are_followed(built, nodes, at, count - 1, node, depth - 1)
    left_steps_are_followed(built, nodes, child, width(nodes, child), child_state, depth - 1)
    spec first = built.state_over(node, nodes, at, count - 1)
    spec second = built.state_over(child_state, nodes, child, width(nodes, child))
    left_step_is_followed(built, nodes, at, count, rule, Transition {
      ..rule,
      children: [first, second],
    })
  } else if source_of(rule) is :node(node) {
    left_steps_are_followed(built, nodes, at, count, node, depth - 1)
    spec first = built.state_over(node, nodes, at, count)
    left_step_is_followed(built, nodes, at, count, rule, Transition { ..rule, children: [first] })
  } else {
    left_step_is_followed(built, nodes, at, count, rule, rule)
  }
}

proof fn left_step_is_followed(
  built: Difference,
  nodes: [Node],
  at: Size,
  count: Size,
  rule: Transition,
  chosen: Transition,
) {
  require built.has_rules_below(built.left_states.size) and built.left.index.rules.has(rule)
  require lies_over(chosen.children, rule, built.left_states) and chosen.symbol == rule.symbol
  require comes_from(built.rules, nodes, at, count, source_of(chosen))
  claim built.follows_steps(rule.state, nodes, at, count)

  stepwise.source_is_followed(built.rules, nodes, at, count, source_of(chosen))
}
