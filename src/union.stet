part of automaton

// Returns the trees that are in either set. It has the states and rules of both, side by side.
pub fn Automaton.union(self, other: Automaton) -> Automaton {
  offset = @names.size
  var index = copy @index
  for rule in other.index.rules {
    children = shifted(rule.children, offset)
    index.add(Transition { symbol: rule.symbol, children, state: rule.state + offset })
  }

  accepting = IdSet.of(@accepting.ids + shifted(other.accepting.ids, offset))
  Automaton { names: fresh_names(offset + other.names.size), index, accepting }
}

fn shifted(states: [State], offset: Size) -> List<State> {
  states.map(state => State(state + offset))
}
