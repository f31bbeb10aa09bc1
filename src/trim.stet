// A state is useless if it's in no run that accepts a tree: either no tree can have it, or it never
// leads to an accepting root.

part of automaton

// Returns the states that `trimmed` removes. In rules that were written by hand, one is often a
// misspelling.
pub fn Automaton.useless_states(self) -> List<Text> {
  is_useful = @useful()
  var useless = List<Text>()
  for state, name in @names {
    if not is_useful[state] { useless.push(name) }
  }

  useless
}

// Returns the same set, without its useless states or the rules that mention them. The other states
// keep their names.
pub fn Automaton.trimmed(self) -> Automaton {
  is_useful = @useful()
  var names = List<Text>(), renumbered = List<State>()
  for state, name in @names {
    renumbered.push(names.size)
    if is_useful[state] { names.push(name) }
  }

  var index = RuleIndex.new()
  for rule in @index.rules {
    if is_useful[rule.state] and rule.children.all(child => is_useful[child]) {
      children = rule.children.map(child => renumbered[child])
      index.add(Transition { symbol: rule.symbol, children, state: renumbered[rule.state] })
    }
  }

  accepting = @accepting.ids.filter(state => is_useful[state]).map(state => renumbered[state])
  Automaton { names, index, accepting: IdSet.of(accepting) }
}

// Says of each state whether it's useful, by working down from the accepting ones.
fn Automaton.useful(self) -> List<Bool> {
  is_inhabited = inhabited(@index.rules, @names.size)

  // For each state, the children of the rules that can give it to a tree.
  var below = List.filled(@names.size, List<State>())
  for rule in @index.rules {
    if rule.children.all(child => is_inhabited[child]) { below[rule.state].extend(rule.children) }
  }

  reachable(below, @accepting.ids.filter(state => is_inhabited[state]))
}

fn reachable(edges: [List<State>], roots: [State]) -> List<Bool> {
  var is_reached = List.filled(edges.size, false), pending = copy roots
  while pending.pop() is some(state) {
    if not is_reached[state] {
      is_reached[state] = true
      pending.extend(edges[state])
    }
  }

  is_reached
}

// Says of each state whether some tree can have it. A rule waits at its first child that isn't
// known to be inhabited, and goes on from there when it is, so this takes linear time.
fn inhabited(rules: [Transition], state_count: Size) -> List<Bool> {
  var is_inhabited = List.filled(state_count, false)
  var passed = List.filled(rules.size, Size(0))
  var waiting = List.filled(state_count, List<Size>())
  var pending = List.filled_by(rules.size, number => Size(number))
  while pending.pop() is some(number) {
    rule = rules[number]
    if rule.children.get(passed[number]) is some(child) {
      if is_inhabited[child] {
        passed[number] += 1
        pending.push(number)
      } else {
        waiting[child].push(number)
      }
    } else if not is_inhabited[rule.state] {
      is_inhabited[rule.state] = true
      pending.extend(waiting[rule.state])
    }
  }

  is_inhabited
}
