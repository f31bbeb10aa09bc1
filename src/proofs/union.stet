part of automaton

spec fn is_side_by_side(
  both: [Transition],
  left: [Transition],
  right: [Transition],
  offset: Size,
) -> Bool {
  both.size == left.size + right.size
    and (every i, rule in left { both[i] == rule })
    and every i, rule in right {
      mirrors(rule, both[left.size + i], (from, to) => to == from + offset)
    }
}

proof fn union_is_exact(either: Automaton, left: Automaton, right: Automaton, tree: Tree) {
  require is_side_by_side(either.index.rules, left.index.rules, right.index.rules, left.names.size)
  require every state: State {
    either.accepting.ids.has(state)
      == (left.accepting.ids.has(state)
        or any from in right.accepting.ids { state == from + left.names.size })
  }

  require every from in right.accepting.ids {
    any state in either.accepting.ids { state == from + left.names.size }
  }

  claim either.has(tree) == (left.has(tree) or right.has(tree))

  spec both = either.index.rules
  spec offset = left.names.size
  spec root = tree.nodes.size - 1

  simulation_keeps_runs(both, left.index.rules, (from, to) => to == from, tree.nodes, root)
  simulation_keeps_runs(
    both,
    right.index.rules,
    (from, to) => to == from + offset,
    tree.nodes,
    root,
  )
  simulation_keeps_runs(
    left.index.rules,
    both,
    (from, to) => to == from and to < offset,
    tree.nodes,
    root,
  )
  simulation_keeps_runs(
    right.index.rules,
    both,
    (from, to) => from == to + offset,
    tree.nodes,
    root,
  )
}
