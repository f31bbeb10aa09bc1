// Why the states that trimming flags are just the useful ones, and are still useful afterward. Each
// lemma is an induction on the number of rules that lead to a state.

part of automaton

proof fn more_height_is_enough(rules: [Transition], low: Int, high: Int) {
  require low <= high
  claim every state: State {
    if has_a_tree_within(rules, state, low) { has_a_tree_within(rules, state, high) }
  }

  decreases max(low, 0)

  if low > 0 { more_height_is_enough(rules, low - 1, high - 1) }
}

proof fn one_height_fits_all(rules: [Transition], states: [State]) {
  require have_trees(rules, states)
  claim any height: Depth {
    height.count >= 0 and every state in states { has_a_tree_within(rules, state, height.count) }
  }

  decreases states.size

  if states.last() is some(last) {
    spec rest = states[..states.size - 1]
    one_height_fits_all(rules, rest)
    prove every low: Depth, high: Depth, state: State {
      if low.count <= high.count and has_a_tree_within(rules, state, low.count) {
        has_a_tree_within(rules, state, high.count)
      }
    } by {
      more_height_is_enough(rules, low.count, high.count)
    }
  }
}

proof fn rule_inhabits_its_state(rules: [Transition], rule: Transition) {
  require rules.has(rule) and have_trees(rules, needed_by(rule))
  claim has_a_tree(rules, rule.state)

  one_height_fits_all(rules, needed_by(rule))
  prove every height: Depth {
    if height.count >= 0
        and (every child in needed_by(rule) { has_a_tree_within(rules, child, height.count) }) {
      has_a_tree(rules, rule.state)
    }
  } by {
    prove has_a_tree_within(rules, rule.state, Depth { count: height.count + 1 }.count)
  }
}

proof fn rule_uses_its_children(set: Automaton, rule: Transition) {
  spec rules = set.transitions()

  require rules.has(rule) and have_trees(rules, needed_by(rule))
  require set.is_useful(rule.state)

  claim every state: State {
    if mentions(rule, state) and has_a_tree(rules, state) { set.is_useful(state) }
  }

  prove every state: State, depth: Depth {
    if mentions(rule, state)
        and has_a_tree(rules, state)
        and is_useful_within(rules, set.accepting.ids, rule.state, depth.count) {
      set.is_useful(state)
    }
  } by {
    prove is_useful_within(rules, set.accepting.ids, state, Depth { count: depth.count + 1 }.count)
  }
}

proof fn inhabited_states_are_flagged(rules: [Transition], flags: [Bool], height: Int) {
  require is_closed_upward(flags, rules)
  claim every state: State {
    if has_a_tree_within(rules, state, height) { is_flagged(state, flags) }
  }

  decreases max(height, 0)

  if height > 0 { inhabited_states_are_flagged(rules, flags, height - 1) }
}

spec fn flags_inhabited(flags: [Bool], rules: [Transition]) -> Bool {
  every state: State { is_flagged(state, flags) == has_a_tree(rules, state) }
}

spec fn flags_useful(flags: [Bool], set: Automaton) -> Bool {
  every state: State { is_flagged(state, flags) == set.is_useful(state) }
}

proof fn useful_states_are_flagged(
  set: Automaton,
  is_inhabited: [Bool],
  flags: [Bool],
  depth: Int,
) {
  require flags_inhabited(is_inhabited, set.transitions())
  require is_closed_downward(flags, set.transitions(), is_inhabited)
  require every state in set.accepting.ids {
    if is_flagged(state, is_inhabited) { is_flagged(state, flags) }
  }

  claim every state: State {
    if is_useful_within(set.transitions(), set.accepting.ids, state, depth) {
      is_flagged(state, flags)
    }
  }

  decreases max(depth, 0)

  if depth > 0 {
    useful_states_are_flagged(set, is_inhabited, flags, depth - 1)
  }
}

// Whether `smaller` has the useful rules and accepting states of `whole`, renumbered.
spec fn is_useful_part(smaller: Automaton, whole: Automaton, plan: Trimming) -> Bool {
  plan.trims(whole.transitions(), smaller.transitions())
    and flags_inhabited(plan.is_inhabited, whole.transitions())
    and flags_useful(plan.is_useful, whole)
    and every state in whole.accepting.ids {
      if is_flagged(state, plan.is_useful) { smaller.accepting.ids.has(plan.renumbered[state]) }
    }
}

proof fn kept_states_stay_inhabited(
  plan: Trimming,
  rules: [Transition],
  kept: [Transition],
  height: Int,
) {
  require plan.trims(rules, kept)
  claim every state: State {
    if is_flagged(state, plan.is_useful) and has_a_tree_within(rules, state, height) {
      has_a_tree_within(kept, plan.renumbered[state], height)
    }
  }

  decreases max(height, 0)

  if height <= 0 { return }
  kept_states_stay_inhabited(plan, rules, kept, height - 1)
  inhabited_states_are_flagged(rules, plan.is_inhabited, height - 1)
  prove every rule in rules {
    if is_flagged(rule.state, plan.is_useful)
        and (every state in needed_by(rule) { has_a_tree_within(rules, state, height - 1) }) {
      has_a_tree_within(kept, plan.renumbered[rule.state], height)
    }
  } by {
    if kept.first_where(image => plan.turns_into(rule, image)) is some(image) {
      trimmed_rule_has_states(rule, image, plan.is_inhabited, plan.renumbered)
      prove every state in needed_by(image) { has_a_tree_within(kept, state, height - 1) }
    }
  }
}

proof fn kept_states_stay_useful(smaller: Automaton, whole: Automaton, plan: Trimming, depth: Int) {
  spec rules = whole.transitions()
  spec kept = smaller.transitions()

  require is_useful_part(smaller, whole, plan)

  claim every state: State {
    if is_useful_within(rules, whole.accepting.ids, state, Depth { count: depth }.count) {
      is_flagged(state, plan.is_useful)
        and is_useful_within(kept, smaller.accepting.ids, plan.renumbered[state], depth)
    }
  }

  decreases max(depth, 0)

  if depth <= 0 { return }
  kept_states_stay_useful(smaller, whole, plan, depth - 1)
  prove every state: State, height: Depth {
    if is_flagged(state, plan.is_useful) and has_a_tree_within(rules, state, height.count) {
      has_a_tree(kept, plan.renumbered[state])
    }
  } by {
    kept_states_stay_inhabited(plan, rules, kept, height.count)
  }

  prove every rule in rules, state: State {
    if mentions(rule, state)
        and has_a_tree(rules, state)
        and have_trees(rules, needed_by(rule))
        and is_useful_within(rules, whole.accepting.ids, rule.state, depth - 1) {
      is_flagged(state, plan.is_useful)
        and is_useful_within(kept, smaller.accepting.ids, plan.renumbered[state], depth)
    }
  } by {
    prove plan.keeps(rule) and is_used_by(rule, state, plan.is_inhabited)
    if kept.first_where(image => plan.turns_into(rule, image)) is some(image) {
      trimmed_rule_has_states(rule, image, plan.is_inhabited, plan.renumbered)
      prove have_trees(kept, needed_by(image))
    }
  }
}
