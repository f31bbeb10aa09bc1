part of automaton

// Returns the trees that are in either set. It has the states and rules of both, side by side.
pub fn Automaton.union(self, other: Automaton) -> Automaton {
  claim every tree: Tree { result.has(tree) == (@has(tree) or other.has(tree)) }

  offset = @names.size
  var rules = copy @transitions()
  for done, rule in other.transitions() {
    invariant is_side_by_side(rules, @transitions(), other.transitions()[..done], offset)

    rules.push(Transition {
      ..rule,
      children: shifted(rule.children, offset),
      state: rule.state + offset,
      extends: rule.extends.map(extended => State(extended + offset)),
    })
  }

  accepting = IdSet.of(@accepting.ids + shifted(other.accepting.ids, offset))
  either = Automaton.of(union_names(@names, other.names), rules, accepting)
  prove every tree: Tree { either.has(tree) == (@has(tree) or other.has(tree)) } by {
    union_is_exact(either, self, other, tree)
  }

  either
}

fn shifted(states: [State], offset: Size) -> List<State> {
  proved require every state in states { state + offset <= Size.largest() }

  states.map(state => State(state + offset))
}

// Returns the names of both sets' states, with a number after each name that both of them use.
fn union_names(left: [Text], right: [Text]) -> List<Text> {
  var in_right = Map<Str, State>()
  in_right.reserve(right.size)
  for state, name in right { in_right[name] = state }

  // Only a name with a dot can be the same as a new one, and it's faster to leave the rest out.
  var taken = Set<Str>()
  add_dotted(edit taken, left)
  add_dotted(edit taken, right)

  var names = left + right
  for state, name in left {
    twin = in_right.get(name) else continue
    var number = 0
    names[state] = next_free_name(name, edit number, taken)
    names[left.size + twin] = next_free_name(name, edit number, taken)
  }

  names
}

fn add_dotted(edit taken: Set<Str>, names: [Text]) {
  from names

  for name in names {
    if name.has('.') { taken.add(name) }
  }
}

// Returns `name` with a dot and the next number that makes a name which isn't taken.
fn next_free_name(name: Str, edit number: Int, taken: Set<Str>) -> Text {
  loop {
    number += 1
    candidate = "{name}.{number}"
    if not taken.has(candidate) { return candidate }
  }
}
