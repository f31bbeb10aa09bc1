part of automaton

// Returns the trees that are in either set. It has the states and rules of both, side by side.
pub fn Automaton.union(self, other: Automaton) -> Automaton {
  claim every tree: Tree { result.has(tree) == (@has(tree) or other.has(tree)) }

  offset = @names.size
  var rules = copy @transitions()
  for done, rule in other.transitions() {
    invariant is_side_by_side(rules, @transitions(), other.transitions()[..done], offset)

    rules.push(Transition {
      ..rule,
      children: shifted(rule.children, offset),
      state: rule.state + offset,
      extends: rule.extends.map(extended => State(extended + offset)),
    })
  }

  accepting = IdSet.of(@accepting.ids + shifted(other.accepting.ids, offset))
  either = Automaton.of(fresh_names(offset + other.names.size), rules, accepting)
  prove every tree: Tree { either.has(tree) == (@has(tree) or other.has(tree)) } by {
    union_is_exact(either, self, other, tree)
  }

  either
}

fn shifted(states: [State], offset: Size) -> List<State> {
  proved require every state in states { state + offset <= Size.largest() }

  states.map(state => State(state + offset))
}
