part of automaton

spec fn is_side_by_side(
  both: [Transition],
  left: [Transition],
  right: [Transition],
  offset: Size,
) -> Bool {
  both.size == left.size + right.size
    and (every i, rule in left { both[i] == rule })
    and every i, rule in right {
      mirrors(rule, both[left.size + i], (from, to) => to == from + offset)
    }
}

proof fn union_is_exact(either: Automaton, left: Automaton, right: Automaton, tree: Tree) {
  require is_side_by_side(
    either.transitions(),
    left.transitions(),
    right.transitions(),
    left.names.size,
  )
  require every state: State {
    either.accepting.ids.has(state)
      == (left.accepting.ids.has(state)
        or any from in right.accepting.ids { state == from + left.names.size })
  }

  require every from in right.accepting.ids {
    any state in either.accepting.ids { state == from + left.names.size }
  }

  claim either.has(tree) == (left.has(tree) or right.has(tree))

  spec both = either.transitions()
  spec offset = left.names.size
  spec root = tree.nodes.size - 1

  simulation_keeps_runs(both, left.transitions(), (from, to) => to == from, tree.nodes, root)
  simulation_keeps_runs(
    both,
    right.transitions(),
    (from, to) => to == from + offset,
    tree.nodes,
    root,
  )
  simulation_keeps_runs(
    left.transitions(),
    both,
    (from, to) => to == from and to < offset,
    tree.nodes,
    root,
  )
  simulation_keeps_runs(
    right.transitions(),
    both,
    (from, to) => from == to + offset,
    tree.nodes,
    root,
  )
}
