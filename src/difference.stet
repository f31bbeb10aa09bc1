// Difference and complement, by the subset construction. Each state of the result is a state that
// the left automaton gives some tree, with the set of all that the right one gives it.

part of automaton

type Difference {
  left: read Machine,
  right: read Machine,
  max_states: Size,
  max_rules: Size,
  subsets: Subsets,

  // Each new state, by its left state and the number of its right states.
  numbers: Map<(State, Size), State> = Map(),
  left_states: List<State> = [],
  right_states: List<Subset> = [],
  rules: List<Transition> = [],
}

// Returns the trees made of these symbols that aren't in this set. The limits are as in
// `difference`.
pub fn Automaton.complement(
  self,
  alphabet: [Symbol],
  max_states: Size,
  max_rules: Size,
) -> Automaton fails OverBudget {
  claim if succeeds {
    every tree: Tree {
      result.has(tree) == (is_made_of(alphabet, tree.nodes, tree.nodes.size - 1) and not @has(tree))
    }
  }

  claim if succeeds {
    result.names.size <= max_states and result.transitions().size <= max_rules
  }

  claim if fails OverBudget(over) { over.is_one_of(max_states, max_rules) }
  claim if fails { Difference.add_rule failed _ }

  Automaton.all_trees(alphabet).difference(self, max_states, max_rules)
}

// Returns the trees that are in this set and not in `other`, whatever symbols either of them uses.
//
// The result may need exponentially many states, and even with two states, a symbol with n children
// may need 2^n rules. So this fails if the result would have more of either than its limit.
pub fn Automaton.difference(self, other: Automaton, max_states: Size, max_rules: Size) -> Automaton
    fails OverBudget {
  claim if succeeds {
    every tree: Tree { result.has(tree) == (@has(tree) and not other.has(tree)) }
  }

  claim if succeeds {
    result.names.size <= max_states and result.transitions().size <= max_rules
  }

  claim if fails OverBudget(over) { over.is_one_of(max_states, max_rules) }

  // It only runs out by reaching a limit, as the claims of `add_rule` say.
  claim if fails { Difference.add_rule failed _ }

  subtract(@trimmed(), other.trimmed(), max_states, max_rules)
}

fn subtract(left: Automaton, right: Automaton, max_states: Size, max_rules: Size) -> Automaton
    fails OverBudget {
  // Useless states would only use up the budget.
  proved require left.has_no_useless_state() and right.has_no_useless_state()
  claim if succeeds {
    every tree: Tree { result.has(tree) == (left.has(tree) and not right.has(tree)) }
  }

  claim if succeeds {
    result.names.size <= max_states and result.transitions().size <= max_rules
  }

  claim if fails OverBudget(over) { over.is_one_of(max_states, max_rules) }

  proof machine_has_its_trees(left)
  proof machine_has_its_trees(right)  // So the machines' difference is the sets'.
  if are_plain(left, right) {
    return left.machine.minus(right.machine, max_states, max_rules)
  }

  left.leading().minus(right.following(), max_states, max_rules)
}

fn Machine.minus(self, right: Machine, max_states: Size, max_rules: Size) -> Automaton
    fails OverBudget {
  proved require @leads(right)
  claim if succeeds {
    every tree: Tree { result.has(tree) == (@has(tree) and not right.has(tree)) }
  }

  claim if succeeds {
    result.names.size <= max_states and result.transitions().size <= max_rules
  }

  claim if fails OverBudget(over) { over.is_one_of(max_states, max_rules) }

  subsets = Subsets(right.index, right.accepting)
  var built = Difference { left: self, right, max_states, max_rules, subsets }
  built.add_leaves()
  built.add_parents()

  var accepting = List<State>()
  for state, left_state in built.left_states {
    invariant every done: State {
      accepting.has(done) == (done < state and built.is_accepting(done))
    }

    if @accepting.has(left_state) and not built.subsets.accepts_any(built.right_states[state]) {
      accepting.push(state)
    }
  }

  accepting_states = IdSet.of(accepting)
  prove every tree: Tree {
    run_accepts(built.rules, @is_stepwise, accepting_states.ids, tree)
      == (@has(tree) and not right.has(tree))
  } by {
    difference_is_exact(built, accepting_states.ids, tree)
  }

  combined(built.left_states.size, built.rules, accepting_states, @is_stepwise)
}

fn Difference.add_leaves(edit self) fails OverBudget {
  proved require @is_valid()
  claim if succeeds { @is_grown_from(old self) and @has_rules_below(0) }
  claim if fails OverBudget(over) { over.is_one_of(old @max_states, old @max_rules) }

  rules = @left.index.rules
  for number, rule in rules {
    invariant every done in rules[..number] {
      if done.children.size == 0 { @has_rule(done, []) }
    }

    if rule.children.is_empty() { @add_rule(rule, []) }
  }
}

// Takes each new state in turn, and adds the rules that have it and earlier states as children.
fn Difference.add_parents(edit self) fails OverBudget {
  proved require @is_valid() and @has_rules_below(0)
  claim if succeeds {
    @is_grown_from(old self) and @has_rules_below(@left_states.size)
  }

  claim if fails OverBudget(over) { over.is_one_of(old @max_states, old @max_rules) }

  places = places_as_child(@left)

  // For each left state, the new states with it that have had their turn.
  var taken = List.filled(@left.state_count, List<State>()), newest: State = 0

  // For each left rule, the child that last had no state to choose from.
  var stuck_at = List.filled(@left.index.rules.size, Size(0))
  while @left_states.get(newest) is some(left_state) {
    invariant @is_grown_from(old self) and @has_rules_below(newest)
    invariant taken.size == @left.state_count and are_grouped(taken, @left_states, newest)
    invariant are_positions(stuck_at, @left.index.rules)
    decreases @max_states - newest

    taken[left_state].push(newest)
    @add_parents_of(newest, places[left_state], taken, edit stuck_at)
    newest += 1
  }
}

// Returns, for each state, the rules that have it as a child, and at which position.
fn places_as_child(machine: Machine) -> List<List<(Size, Size)>> {
  claim result.size == machine.state_count
  claim every state in 0..result.size { are_places_of(result[state], state, machine.index.rules) }

  rules = machine.index.rules
  var places = List.filled(machine.state_count, List<(Size, Size)>())
  for number, rule in rules {
    invariant every state in 0..places.size { are_places_of(places[state], state, rules[..number]) }

    spec before = places
    for position, child in rule.children {
      invariant every state in 0..places.size, a: Size, i: Size {
        places[state].has((a, i))
          == (before[state].has((a, i))
            or (a == number and i < position and rule.children[i] == state))
      }

      places[child].push((number, position))
    }
  }

  places
}

fn Difference.add_parents_of(
  edit self,
  newest: State,
  places: [(Size, Size)],
  taken: [List<State>],
  edit stuck_at: List<Size>,
) fails OverBudget {
  proved require @is_valid() and @has_rules_below(newest) and newest < @left_states.size
  proved require are_places_of(places, @left_states[newest], @left.index.rules)
  proved require taken.size == @left.state_count and ends_with_newest(taken, @left_states, newest)
  proved require are_positions(stuck_at, @left.index.rules)
  claim if succeeds { are_positions(stuck_at, @left.index.rules) }
  claim if succeeds { @is_grown_from(old self) and @has_rules_below(newest + 1) }
  claim if fails OverBudget(over) { over.is_one_of(old @max_states, old @max_rules) }

  for (number, position) in places {
    rule = @left.index.rules[number]
    match stuck_child(rule, position, taken, stuck_at[number]) {
      some(child) => stuck_at[number] = child
      none => @add_combinations(rule, choices_at(rule, position, newest, @left_states, taken))
    }
  }

  proof places_cover_rules(self, old self, places, newest)
}

// Returns a child that has no state to choose from. A rule with n children is tried at n positions
// before it may make anything, so this goes on from the child that held it up the last time.
fn stuck_child(rule: Transition, position: Size, taken: [List<State>], start: Size) -> Size? {
  proved require start <= rule.children.size and can_be_first(rule, position, taken)
  claim if result is some(i) {
    i < rule.children.size and child_choices(rule, i, position, taken).is_empty()
  }

  claim if result is none {
    every i in 0..rule.children.size { not child_choices(rule, i, position, taken).is_empty() }
  }

  for i in start..rule.children.size {
    if child_choices(rule, i, position, taken).is_empty() { return i }
  }

  for i in 0..start {
    if child_choices(rule, i, position, taken).is_empty() { return i }
  }

  none
}

// Returns the states that each child may have if `position` is the first to have the newest one. So
// no rule is made twice.
fn choices_at(
  rule: Transition,
  position: Size,
  newest: State,
  left_states: [State],
  taken: [List<State>],
) -> List<[State]> {
  from taken
  proved require ends_with_newest(taken, left_states, newest)
  proved require position < rule.children.size and rule.children[position] == left_states[newest]
  proved require are_below(rule.children, taken.size)
  claim are_choices_for(result, rule, left_states)
  claim every i, states in result { states == child_choices(rule, i, position, taken) }
  claim every children: List<State> {
    if lies_over(children, rule, left_states) and is_first_newest(children, position, newest) {
      is_choice(children, result)
    }
  }

  List.filled_by(rule.children.size, i => child_choices(rule, i, position, taken))
}

fn child_choices(rule: Transition, i: Size, position: Size, taken: [List<State>]) -> [State] {
  from taken
  proved require i < rule.children.size and can_be_first(rule, position, taken)

  states = taken[rule.children[i]]
  if rule.children[i] != rule.children[position] or i > position { return states[..] }
  if i < position { states[..states.size - 1] } else { states[states.size - 1..] }
}

// Adds a rule for every way to pick a child from each list, by counting like an odometer.
fn Difference.add_combinations(edit self, rule: Transition, choices: [[State]]) fails OverBudget {
  proved require @is_valid()
    and @left.index.rules.has(rule)
    and are_choices_for(choices, rule, @left_states)
  proved require every states in choices { not states.is_empty() }
  claim if succeeds { @is_grown_from(old self) }
  claim if succeeds {
    every children: List<State> {
      if is_choice(children, choices) { @has_rule(rule, children) }
    }
  }

  claim if fails OverBudget(over) { over.is_one_of(old @max_states, old @max_rules) }

  var picks = List.filled(choices.size, Size(0))
  loop {
    invariant every children: List<State> {
      if is_choice(children, choices) {
        @has_rule(rule, children) or is_to_come(children, choices, picks)
      }
    }

    decreases @max_rules - @rules.size

    picked = List.filled_by(choices.size, i => choices[i][picks[i]])
    @add_rule(rule, picked)
    if not turn_wheels(edit picks, choices) { return }
  }
}

// Moves on to the next combination, or returns false if this was the last.
fn turn_wheels(edit picks: List<Size>, choices: [[State]]) -> Bool {
  proved require are_picks(picks, choices)
  claim are_picks(picks, choices)
  claim every children: List<State> {
    if is_choice(children, choices) and is_to_come(children, choices, old picks) {
      is_picked_from(children, choices, old picks, 0)
        or (result and is_to_come(children, choices, picks))
    }
  }

  var wheel: Size = 0
  while wheel < picks.size and picks[wheel] == choices[wheel].size - 1 {
    invariant every children: List<State> {
      if is_choice(children, choices)
          and is_to_come(children, choices, old picks)
          and is_picked_from(children, choices, old picks, wheel) {
        is_picked_from(children, choices, old picks, 0)
      }
    }

    picks[wheel] = 0
    wheel += 1
  }

  if wheel == picks.size { return false }
  picks[wheel] += 1
  true
}

// Adds the rule that follows one of the left automaton's, for children that have these new states.
fn Difference.add_rule(edit self, rule: Transition, children: [State]) fails OverBudget {
  proved require @is_valid()
    and @left.index.rules.has(rule)
    and lies_over(children, rule, @left_states)
  claim if succeeds { @is_grown_from(old self) and @has_rule(rule, children) }
  claim if fails OverBudget(over) { over.is_one_of(old @max_states, old @max_rules) }
  claim if succeeds { @rules.size == (old @rules).size + 1 }
  claim if fails :states(limit) { @left_states.size == limit }
  claim if fails :rules(limit) { @rules.size == limit }

  right_states = @subsets.node_states(rule.symbol, children, @right_states)
  state = @number_of(rule.state, right_states)
  if @rules.size == @max_rules { fail :rules(@max_rules) }
  added = Transition { symbol: rule.symbol, children, state }
  prove @follows_left(added, rule) and @follows_right(added)
  @rules.push(added)
}

fn Difference.number_of(edit self, left_state: State, right_states: Subset) -> State
    fails OverBudget {
  proved require @is_valid() and left_state < @left.state_count
  proved require is_stored(right_states, @subsets.numbering.stored)
  claim if succeeds { @is_grown_from(old self) and result < @left_states.size }
  claim if succeeds {
    @left_states[result] == left_state and @right_states[result] == right_states
  }

  claim fails
    == ((old @left_states).size == old @max_states
      and not (old @numbers).has((left_state, right_states.number)))

  key = (left_state, right_states.number)
  if @numbers.get(key) is some(state) { return state }
  if @left_states.size == @max_states { fail :states(@max_states) }
  @numbers[key] = @left_states.size
  @left_states.push(left_state)
  @right_states.push(right_states)
  @left_states.size - 1
}
