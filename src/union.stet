part of automaton

// Returns the trees that are in either set. It has the states and rules of both, side by side.
// A state keeps its name, and gets a dot and a number after it if both sets use that name.
pub fn Automaton.union(self, other: Automaton) -> Automaton {
  claim every tree: Tree { result.has(tree) == (@has(tree) or other.has(tree)) }
  claim keeps_names(result.names, @names, other.names)
  claim numbers_shared_names(result.names, @names, other.names)

  // Those two find a state by its position, and this says that its rules are at that position too.
  claim is_side_by_side(result.transitions(), @transitions(), other.transitions(), @names.size)

  offset = @names.size
  var rules = copy @transitions()
  for done, rule in other.transitions() {
    invariant is_side_by_side(rules, @transitions(), other.transitions()[..done], offset)

    rules.push(Transition {
      ..rule,
      children: shifted(rule.children, offset),
      state: rule.state + offset,
      extends: rule.extends.map(extended => State(extended + offset)),
    })
  }

  accepting = IdSet.of(@accepting.ids + shifted(other.accepting.ids, offset))
  either = Automaton.of(union_names(@names, other.names), rules, accepting)
  prove every tree: Tree { either.has(tree) == (@has(tree) or other.has(tree)) } by {
    union_is_exact(either, self, other, tree)
  }

  either
}

fn shifted(states: [State], offset: Size) -> List<State> {
  proved require every state in states { state + offset <= Size.largest() }

  states.map(state => State(state + offset))
}

// Returns the names of both sets' states, with a number after each name that both of them use.
fn union_names(left: [Text], right: [Text]) -> List<Text> {
  proved require are_distinct(left) and are_distinct(right)
  claim keeps_names(result, left, right) and numbers_shared_names(result, left, right)
  claim are_distinct(result)

  var in_right = Map<Str, State>()
  in_right.reserve(right.size)
  for state, name in right {
    invariant are_positions_in(in_right, right, state)

    in_right[name] = state
  }

  // Only a name with a dot can be the same as a new one, and it's faster to leave the rest out.
  var taken = Set<Str>()
  add_dotted(edit taken, left)
  add_dotted(edit taken, right)

  var names = left + right
  for state, name in left {
    invariant is_renamed_up_to(names, left, right, state)

    twin = in_right.get(name) else continue
    var number = 0
    names[state] = next_free_name(name, edit number, taken)
    names[left.size + twin] = next_free_name(name, edit number, taken)
  }

  names
}

fn add_dotted(edit taken: Set<Str>, names: [Text]) {
  from names
  claim every name: Text {
    taken.has(name) == ((old taken).has(name) or (names.has(name) and name.has('.')))
  }

  for name in names {
    if name.has('.') { taken.add(name) }
  }
}

// Returns `name` with a dot and the next number that makes a name which isn't taken.
fn next_free_name(name: Str, edit number: Int, taken: Set<Str>) -> Text {
  proved require 0 <= number <= taken.size + 1
  claim old number < number <= old number + taken.size + 1
  claim result == with_number(name, number) and not taken.has(result)

  spec start = number
  loop {
    invariant are_taken(name, start, number, taken.keys())
    decreases start + taken.size - number

    number += 1
    candidate = "{name}.{number}"
    if not taken.has(candidate) { return candidate }
    proof few_numbers_are_taken(name, start, number, taken.keys())
  }
}
