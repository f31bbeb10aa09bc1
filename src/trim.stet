// A state is useless if it's in no run that accepts a tree: either no tree can have it, or it never
// leads to an accepting root.

part of automaton

// Returns the states that `trimmed` removes. In rules that were written by hand, one is often a
// misspelling.
pub fn Automaton.useless_states(self) -> List<Text> {
  is_useful = @useful(inhabited(@index.rules, @names.size))
  var useless = List<Text>()
  for state, name in @names {
    if not is_useful[state] { useless.push(name) }
  }

  useless
}

// Returns the same set, without its useless states or the rules that mention them. The other states
// keep their names.
pub fn Automaton.trimmed(self) -> Automaton {
  claim every tree: Tree { result.has(tree) == @has(tree) }

  is_inhabited = inhabited(@index.rules, @names.size)
  is_useful = @useful(is_inhabited)
  var names = List<Text>(), renumbered = List<State>()
  for state, name in @names {
    invariant renumbered.size == state
    invariant every earlier in 0..state {
      if is_useful[earlier] { renumbered[earlier] < names.size }
    }

    invariant is_one_to_one(renumbered, is_useful)
    invariant are_distinct(names) and every kept in names { @names[..state].has(kept) }

    renumbered.push(names.size)
    if is_useful[state] { names.push(name) }
  }

  var index = RuleIndex.new()
  for done, rule in @index.rules {
    invariant has_useful_rules(index.rules, @index.rules[..done], is_useful, renumbered)

    if is_useful[rule.state] and rule.children.all(child => is_useful[child]) {
      children = rule.children.map(child => renumbered[child])
      index.add(Transition { symbol: rule.symbol, children, state: renumbered[rule.state] })
    }
  }

  accepting = @accepting.ids.filter(state => is_useful[state]).map(state => renumbered[state])
  prove every from in @accepting.ids {
    if is_marked(from, is_inhabited) { is_useful[from] and accepting.has(renumbered[from]) }
  }

  prove every to in accepting {
    any from in @accepting.ids { becomes(from, to, is_useful, renumbered) }
  }

  smaller = Automaton { names, index, accepting: IdSet.of(accepting) }
  prove every from in @accepting.ids {
    if is_marked(from, is_inhabited) {
      any to in smaller.accepting.ids { becomes(from, to, is_useful, renumbered) }
    }
  }

  prove every to in smaller.accepting.ids {
    any from in @accepting.ids { becomes(from, to, is_useful, renumbered) }
  }

  prove has_useful_rules(smaller.index.rules, @index.rules, is_useful, renumbered)
  prove every tree: Tree { smaller.has(tree) == @has(tree) } by {
    trimming_is_exact(smaller, self, is_inhabited, is_useful, renumbered, tree)
  }

  smaller
}

// Says of each state whether it's useful, by working down from the accepting ones.
fn Automaton.useful(self, is_inhabited: [Bool]) -> List<Bool> {
  proved require is_inhabited.size == @names.size
  claim result.size == @names.size
  claim every state in @accepting.ids {
    if is_inhabited[state] { result[state] }
  }

  claim is_closed_downward(result, @index.rules, is_inhabited)

  // For each state, the children of the rules that can give it to a tree.
  var below = List.filled(@names.size, List<State>())
  for done, rule in @index.rules {
    invariant below.size == @names.size
    invariant every earlier in @index.rules[..done] {
      if are_marked(earlier.children, is_inhabited) {
        every child in earlier.children { below[earlier.state].has(child) }
      }
    }

    if rule.children.all(child => is_inhabited[child]) { below[rule.state].extend(rule.children) }
  }

  reachable(below, @accepting.ids.filter(state => is_inhabited[state]))
}

fn reachable(edges: [List<State>], roots: [State]) -> List<Bool> {
  claim result.size == edges.size and are_marked(roots, result)
  claim every state, targets in edges {
    if result[state] { are_marked(targets, result) }
  }

  var is_reached = List.filled(edges.size, false), pending = copy roots
  while pending.pop() is some(state) {
    invariant every root in roots { is_marked(root, is_reached) or pending.has(root) }
    invariant every from, targets in edges {
      if is_reached[from] {
        every to in targets { is_marked(to, is_reached) or pending.has(to) }
      }
    }

    if not is_reached[state] {
      is_reached[state] = true
      pending.extend(edges[state])
    }
  }

  is_reached
}

// Says of each state whether some tree can have it. A rule waits at its first child that isn't
// known to be inhabited, and goes on from there when it is, so this takes linear time.
fn inhabited(rules: [Transition], state_count: Size) -> List<Bool> {
  claim result.size == state_count and is_closed_upward(result, rules)

  var is_inhabited = List.filled(state_count, false)
  var passed = List.filled(rules.size, Size(0))
  var waiting = List.filled(state_count, List<Size>())
  var pending = List.filled_by(rules.size, number => Size(number))
  while pending.pop() is some(number) {
    invariant every i in 0..rules.size {
      is_marked(rules[i].state, is_inhabited)
        or pending.has(i)
        or (passed[i] < rules[i].children.size
          and rules[i].children[passed[i]] < state_count
          and not is_inhabited[rules[i].children[passed[i]]]
          and waiting[rules[i].children[passed[i]]].has(i))
    }

    rule = rules[number]
    if rule.children.get(passed[number]) is some(child) {
      if is_inhabited[child] {
        passed[number] += 1
        pending.push(number)
      } else {
        waiting[child].push(number)
      }
    } else if not is_inhabited[rule.state] {
      is_inhabited[rule.state] = true
      pending.extend(waiting[rule.state])
    }
  }

  is_inhabited
}
