part of automaton

spec fn is_marked(state: State, marks: [Bool]) -> Bool { state < marks.size and marks[state] }

spec fn are_marked(states: [State], marks: [Bool]) -> Bool {
  every state in states { is_marked(state, marks) }
}

spec fn has_all_marks(marks: [Bool], others: [Bool]) -> Bool {
  every state in 0..others.size {
    if others[state] { is_marked(state, marks) }
  }
}

spec fn is_closed_under(marks: [Bool], edges: [List<State>], roots: [State]) -> Bool {
  are_marked(roots, marks) and every state, targets in edges {
    if is_marked(state, marks) { are_marked(targets, marks) }
  }
}

spec fn is_closed_upward(is_inhabited: [Bool], rules: [Transition]) -> Bool {
  every rule in rules {
    if are_marked(rule.children, is_inhabited) { is_marked(rule.state, is_inhabited) }
  }
}

spec fn is_closed_downward(is_useful: [Bool], rules: [Transition], is_inhabited: [Bool]) -> Bool {
  every rule in rules {
    if is_marked(rule.state, is_useful) and are_marked(rule.children, is_inhabited) {
      are_marked(rule.children, is_useful)
    }
  }
}

spec fn is_one_to_one(renumbered: [State], is_useful: [Bool]) -> Bool {
  every a in 0..renumbered.size, b in 0..renumbered.size {
    if is_marked(a, is_useful) and is_marked(b, is_useful) and renumbered[a] == renumbered[b] {
      a == b
    }
  }
}

spec fn becomes(from: State, to: State, is_useful: [Bool], renumbered: [State]) -> Bool {
  is_marked(from, is_useful) and from < renumbered.size and renumbered[from] == to
}

// Whether `kept` has the rules whose states are all useful, renumbered, and no others.
spec fn has_useful_rules(
  kept: [Transition],
  rules: [Transition],
  is_useful: [Bool],
  renumbered: [State],
) -> Bool {
  (every image in kept {
    any rule in rules {
      mirrors(rule, image, (from, to) => becomes(from, to, is_useful, renumbered))
    }
  })
    and every rule in rules {
      if is_marked(rule.state, is_useful) and are_marked(rule.children, is_useful) {
        any image in kept {
          mirrors(rule, image, (from, to) => becomes(from, to, is_useful, renumbered))
        }
      }
    }
}

proof fn trimming_is_exact(
  smaller: Automaton,
  whole: Automaton,
  is_inhabited: [Bool],
  is_useful: [Bool],
  renumbered: [State],
  tree: Tree,
) {
  require renumbered.size == is_useful.size and is_one_to_one(renumbered, is_useful)
  require is_closed_upward(is_inhabited, whole.transitions())
  require is_closed_downward(is_useful, whole.transitions(), is_inhabited)
  require has_useful_rules(smaller.transitions(), whole.transitions(), is_useful, renumbered)
  require every from in whole.accepting.ids {
    if is_marked(from, is_inhabited) {
      any to in smaller.accepting.ids { becomes(from, to, is_useful, renumbered) }
    }
  }

  require every to in smaller.accepting.ids {
    any from in whole.accepting.ids { becomes(from, to, is_useful, renumbered) }
  }

  claim smaller.has(tree) == whole.has(tree)

  spec root = tree.nodes.size - 1
  simulation_keeps_runs(
    whole.transitions(),
    smaller.transitions(),
    (to, from) => becomes(from, to, is_useful, renumbered),
    tree.nodes,
    root,
  )
  useful_runs_are_kept(
    smaller.transitions(),
    whole.transitions(),
    is_inhabited,
    is_useful,
    renumbered,
    tree.nodes,
    root,
  )
}

proof fn useful_runs_are_kept(
  kept: [Transition],
  rules: [Transition],
  is_inhabited: [Bool],
  is_useful: [Bool],
  renumbered: [State],
  nodes: [Node],
  at: Size,
) {
  require renumbered.size == is_useful.size
  require is_closed_upward(is_inhabited, rules)
    and is_closed_downward(is_useful, rules, is_inhabited)
  require has_useful_rules(kept, rules, is_useful, renumbered)
  claim every state: State {
    if can_have(rules, nodes, at, state) {
      is_marked(state, is_inhabited)
        and if is_marked(state, is_useful) { can_have(kept, nodes, at, renumbered[state]) }
    }
  }

  decreases at

  prove every child in 0..at {
    every state: State {
      if can_have(rules, nodes, child, state) {
        is_marked(state, is_inhabited)
          and if is_marked(state, is_useful) { can_have(kept, nodes, child, renumbered[state]) }
      }
    }
  } by {
    useful_runs_are_kept(kept, rules, is_inhabited, is_useful, renumbered, nodes, child)
  }
}
