part of automaton

// Returns the trees that are in both sets. Each of its states is a pair of theirs, and it has only
// the pairs that some tree can have.
pub fn Automaton.intersection(self, other: Automaton) -> Automaton {
  var numbers = Map<(State, State), State>(), index = RuleIndex.new()
  for (left_number, right_number) in rules_that_meet(self, other) {
    left = @index.rules[left_number]
    right = other.index.rules[right_number]
    var children = List<State>()
    for i, child in left.children { children.push(numbers[(child, right.children[i])]) }
    state = numbers.get_or_insert((left.state, right.state), numbers.size)
    index.add(Transition { symbol: left.symbol, children, state })
  }

  var accepting = List<State>()
  for (left, right), state in numbers {
    if @accepting.has(left) and other.accepting.has(right) { accepting.push(state) }
  }

  Automaton { names: fresh_names(numbers.size), index, accepting: IdSet.of(accepting) }
}

// Returns the pairs of rules that can apply to the same node of some tree, children before parents.
//
// This walks both indexes in step. A pair of prefixes meets a pair of states once, when the later
// of the two is found, so the time depends on what's found and not on how many pairs there could
// be.
fn rules_that_meet(left: Automaton, right: Automaton) -> List<(Size, Size)> {
  left_continued = left.index.continued_by(left.names.size)
  right_continued = right.index.continued_by(right.names.size)
  var prefix_pairs = Pairs(left.index.prefixes.size, right.index.prefixes.size)
  var state_pairs = Pairs(left.names.size, right.names.size)

  var pending = List<(PrefixId, PrefixId)>(), found = List<(Size, Size)>()
  for symbol, left_start in left.index.starts {
    if right.index.starts.get(symbol) is some(right_start) {
      pending.push((left_start, right_start))
    }
  }

  while pending.pop() is some((left_at, right_at)) {
    left_prefix = left.index.prefixes[left_at]
    right_prefix = right.index.prefixes[right_at]
    if not left_prefix.next.is_empty() {
      prefix_pairs.add(left_at, right_at)
      pending.append(state_pairs.follow(left_prefix.next, right_prefix.next))
    }

    for left_rule in left_prefix.complete_rules {
      for right_rule in right_prefix.complete_rules {
        found.push((left_rule, right_rule))
        left_state = left.index.rules[left_rule].state
        right_state = right.index.rules[right_rule].state
        if state_pairs.add(left_state, right_state) {
          pending.append(
            prefix_pairs.follow(left_continued[left_state], right_continued[right_state])
          )
        }
      }
    }
  }

  found
}
