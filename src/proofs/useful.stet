// Why the states that trimming marks are just the useful ones, and are still useful afterward. Each
// lemma is an induction on the number of rules that lead to a state.

part of automaton

proof fn more_height_is_enough(rules: [Transition], low: Int, high: Int) {
  require low <= high
  claim every state: State {
    if has_a_tree_within(rules, state, low) { has_a_tree_within(rules, state, high) }
  }

  decreases max(low, 0)

  if low > 0 { more_height_is_enough(rules, low - 1, high - 1) }
}

proof fn one_height_fits_all(rules: [Transition], states: [State]) {
  require have_trees(rules, states)
  claim any height: Steps {
    height.count >= 0 and every state in states { has_a_tree_within(rules, state, height.count) }
  }

  decreases states.size

  if states.last() is some(last) {
    spec rest = states[..states.size - 1]
    one_height_fits_all(rules, rest)
    prove every low: Steps, high: Steps, state: State {
      if low.count <= high.count and has_a_tree_within(rules, state, low.count) {
        has_a_tree_within(rules, state, high.count)
      }
    } by {
      more_height_is_enough(rules, low.count, high.count)
    }
  }
}

proof fn rule_inhabits_its_state(rules: [Transition], rule: Transition) {
  require rules.has(rule) and have_trees(rules, rule.children)
  claim has_a_tree(rules, rule.state)

  one_height_fits_all(rules, rule.children)
  prove every height: Steps {
    if height.count >= 0
        and (every child in rule.children { has_a_tree_within(rules, child, height.count) }) {
      has_a_tree(rules, rule.state)
    }
  } by {
    prove has_a_tree_within(rules, rule.state, Steps { count: height.count + 1 }.count)
  }
}

proof fn rule_uses_its_children(set: Automaton, rule: Transition) {
  require set.transitions().has(rule) and have_trees(set.transitions(), rule.children)
  require set.is_useful(rule.state)
  claim every child in rule.children { set.is_useful(child) }

  prove every child in rule.children, depth: Steps {
    if is_useful_within(set.transitions(), set.accepting.ids, rule.state, depth.count) {
      set.is_useful(child)
    }
  } by {
    prove is_useful_within(
      set.transitions(),
      set.accepting.ids,
      child,
      Steps { count: depth.count + 1 }.count,
    )
  }
}

proof fn inhabited_states_are_marked(rules: [Transition], marks: [Bool], height: Int) {
  require is_closed_upward(marks, rules)
  claim every state: State {
    if has_a_tree_within(rules, state, height) { is_marked(state, marks) }
  }

  decreases max(height, 0)

  if height > 0 { inhabited_states_are_marked(rules, marks, height - 1) }
}

spec fn marks_inhabited(marks: [Bool], rules: [Transition]) -> Bool {
  every state: State { is_marked(state, marks) == has_a_tree(rules, state) }
}

spec fn marks_useful(marks: [Bool], set: Automaton) -> Bool {
  every state: State { is_marked(state, marks) == set.is_useful(state) }
}

proof fn useful_states_are_marked(set: Automaton, is_inhabited: [Bool], marks: [Bool], depth: Int) {
  require marks_inhabited(is_inhabited, set.transitions())
  require is_closed_downward(marks, set.transitions(), is_inhabited)
  require every state in set.accepting.ids {
    if is_marked(state, is_inhabited) { is_marked(state, marks) }
  }

  claim every state: State {
    if is_useful_within(set.transitions(), set.accepting.ids, state, depth) {
      is_marked(state, marks)
    }
  }

  decreases max(depth, 0)

  if depth > 0 {
    useful_states_are_marked(set, is_inhabited, marks, depth - 1)
  }
}

// Whether `smaller` has the useful rules and accepting states of `whole`, renumbered.
spec fn is_useful_part(
  smaller: Automaton,
  whole: Automaton,
  is_useful: [Bool],
  renumbered: [State],
) -> Bool {
  renumbered.size == is_useful.size
    and marks_useful(is_useful, whole)
    and has_useful_rules(smaller.transitions(), whole.transitions(), is_useful, renumbered)
    and every state in whole.accepting.ids {
      if is_marked(state, is_useful) { smaller.accepting.ids.has(renumbered[state]) }
    }
}

proof fn kept_states_stay_inhabited(
  smaller: Automaton,
  whole: Automaton,
  is_useful: [Bool],
  renumbered: [State],
  height: Int,
) {
  require is_useful_part(smaller, whole, is_useful, renumbered)
  claim every state: State {
    if is_marked(state, is_useful) and has_a_tree_within(whole.transitions(), state, height) {
      has_a_tree_within(smaller.transitions(), renumbered[state], height)
    }
  }

  decreases max(height, 0)

  if height > 0 {
    kept_states_stay_inhabited(smaller, whole, is_useful, renumbered, height - 1)
  }

  prove every rule in whole.transitions() {
    if is_marked(rule.state, is_useful)
        and (every child in rule.children {
          has_a_tree_within(whole.transitions(), child, Steps { count: height - 1 }.count)
        }) {
      are_marked(rule.children, is_useful)
    }
  } by {
    rule_uses_its_children(whole, rule)
  }
}

proof fn kept_states_stay_useful(
  smaller: Automaton,
  whole: Automaton,
  is_useful: [Bool],
  renumbered: [State],
  depth: Int,
) {
  require is_useful_part(smaller, whole, is_useful, renumbered)
  claim every state: State {
    if is_useful_within(
      whole.transitions(),
      whole.accepting.ids,
      state,
      Steps { count: depth }.count,
    ) {
      is_marked(state, is_useful)
        and is_useful_within(smaller.transitions(), smaller.accepting.ids, renumbered[state], depth)
    }
  }

  decreases max(depth, 0)

  if depth > 0 {
    kept_states_stay_useful(smaller, whole, is_useful, renumbered, depth - 1)
  }

  prove every state: State, height: Steps {
    if is_marked(state, is_useful) and has_a_tree_within(whole.transitions(), state, height.count) {
      has_a_tree(smaller.transitions(), renumbered[state])
    }
  } by {
    kept_states_stay_inhabited(smaller, whole, is_useful, renumbered, height.count)
  }

  prove every rule in whole.transitions() {
    if have_trees(whole.transitions(), rule.children)
        and is_useful_within(whole.transitions(), whole.accepting.ids, rule.state, depth - 1) {
      every child in rule.children {
        is_marked(child, is_useful)
          and is_useful_within(
            smaller.transitions(),
            smaller.accepting.ids,
            renumbered[child],
            depth,
          )
      }
    }
  } by {
    rule_uses_its_children(whole, rule)
    prove are_marked(rule.children, is_useful)
    prove any image in smaller.transitions() {
      mirrors(rule, image, (from, to) => becomes(from, to, is_useful, renumbered))
        and have_trees(smaller.transitions(), image.children)
    }
  }
}
