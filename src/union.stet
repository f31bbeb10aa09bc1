part of automaton

// Returns the trees that are in either set. It has the states and rules of both, side by side.
pub fn Automaton.union(self, other: Automaton) -> Automaton {
  claim every tree: Tree { result.has(tree) == (@has(tree) or other.has(tree)) }

  offset = @names.size
  var rules = copy @transitions()
  for done, rule in other.transitions() {
    invariant is_side_by_side(rules, @transitions(), other.transitions()[..done], offset)

    children = shifted(rule.children, offset)
    rules.push(Transition { symbol: rule.symbol, children, state: rule.state + offset })
  }

  accepting = IdSet.of(@accepting.ids + shifted(other.accepting.ids, offset))
  either = Automaton.of(fresh_names(offset + other.names.size), rules, accepting)
  prove every tree: Tree { either.has(tree) == (@has(tree) or other.has(tree)) } by {
    union_is_exact(either, self, other, tree)
  }

  either
}

fn shifted(states: [State], offset: Size) -> List<State> {
  proved require every state in states { state + offset <= Size.largest() }

  states.map(state => State(state + offset))
}
