// Difference and complement, by the subset construction. Each state of the result is a state that
// the left automaton gives some tree, with the set of all that the right one gives it.

part of automaton

type Difference {
  right: read Automaton,
  max_states: Size,
  max_rules: Size,
  numbers: Map<(State, List<State>), State> = Map(),
  left_states: List<State> = [],
  right_states: List<IdSet> = [],
  index: RuleIndex = RuleIndex.new(),
}

// Returns the trees made of these symbols that aren't in this set. The limits are as in
// `difference`.
pub fn Automaton.complement(
  self,
  alphabet: [Symbol],
  max_states: Size,
  max_rules: Size,
) -> Automaton fails OverBudget {
  Automaton.all_trees(alphabet).difference(self, max_states, max_rules)
}

// Returns the trees that are in this set and not in `other`, whatever symbols either of them uses.
//
// The result may need exponentially many states, and even with two states, a symbol with n children
// may need 2^n rules. So this fails if the result would have more of either than its limit.
pub fn Automaton.difference(self, other: Automaton, max_states: Size, max_rules: Size) -> Automaton
    fails OverBudget {
  // Useless states would only use up the budget.
  (left, right) = (@trimmed(), other.trimmed())
  var built = Difference { right, max_states, max_rules }
  built.add_every_rule(left)

  var accepting = List<State>()
  for state, left_state in built.left_states {
    if left.accepting.has(left_state) and not right.accepting.has_any(built.right_states[state]) {
      accepting.push(state)
    }
  }

  names = fresh_names(built.left_states.size)
  Automaton { names, index: built.index, accepting: IdSet.of(accepting) }
}

// Takes each new state in turn, and adds the rules that have it and earlier states as children.
fn Difference.add_every_rule(edit self, left: Automaton) fails OverBudget {
  // For each left state, the rules that have it as a child, and where.
  var places = List.filled(left.names.size, List<(Size, Size)>())
  for number, rule in left.index.rules {
    for position, child in rule.children { places[child].push((number, position)) }
    if rule.children.is_empty() { @add_rule(rule, []) }
  }

  // For each left state, the new states with it that have had their turn.
  var taken = List.filled(left.names.size, List<State>()), newest: State = 0
  while @left_states.get(newest) is some(left_state) {
    taken[left_state].push(newest)
    for (number, position) in places[left_state] {
      rule = left.index.rules[number]

      // `position` is the first child that's the newest state, so no rule is made twice.
      choices = List.filled_by(rule.children.size, i => {
        states = taken[rule.children[i]]
        if rule.children[i] != left_state or i > position { return states[..] }
        if i < position { states[..states.size - 1] } else { states[states.size - 1..] }
      })

      each_combination(choices, children => @add_rule(rule, children))
    }

    newest += 1
  }
}

// Adds the rule that follows one of the left automaton's, for children that have these new states.
fn Difference.add_rule(edit self, rule: Transition, children: [State]) fails OverBudget {
  right_states = @right.index.node_states(rule.symbol, children, @right_states)
  state = @numbers.get_or_insert((rule.state, right_states.ids), @left_states.size)
  if state == @left_states.size {
    if state == @max_states { fail :states(@max_states) }
    @left_states.push(rule.state)
    @right_states.push(right_states)
  }

  if @index.rules.size == @max_rules { fail :rules(@max_rules) }
  @index.add(Transition { symbol: rule.symbol, children, state })
}

// Visits every way to pick one state from each list, by counting like an odometer.
fn each_combination<E>(choices: [[State]], visit: fn([State]) fails E) fails E {
  if choices.any(states => states.is_empty()) { return }
  var picks = List.filled(choices.size, 0)
  loop {
    visit(List.filled_by(choices.size, i => choices[i][picks[i]]))

    var wheel = 0
    while wheel < picks.size and picks[wheel] == choices[wheel].size - 1 {
      picks[wheel] = 0
      wheel += 1
    }

    if wheel == picks.size { return }
    picks[wheel] += 1
  }
}
