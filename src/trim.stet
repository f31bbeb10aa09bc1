// A state is useless if it's in no run that accepts a tree: either no tree can have it, or it never
// leads to an accepting root.

part of automaton

spec fn Automaton.is_useful(self, state: State) -> Bool {
  any depth: Depth {
    is_useful_within(@transitions(), @accepting.ids, state, depth.count)
  }
}

pub spec fn Automaton.has_no_useless_state(self) -> Bool {
  every state in 0..@names.size { @is_useful(state) }
}

// Returns the states that `trimmed` removes. In rules that were written by hand, one is often a
// misspelling.
pub fn Automaton.useless_states(self) -> List<Text> {
  claim every name: Text {
    result.has(name)
      == any state in 0..@names.size { @names[state] == name and not @is_useful(state) }
  }

  is_useful = @useful(inhabited(@transitions(), @names.size))
  var useless = List<Text>()
  for state, name in @names {
    if not is_useful[state] { useless.push(name) }
  }

  useless
}

// Returns the same set, without its useless states or the rules that need them. A `*` or `?` child
// whose state no tree can have is dropped from its rule. The other states keep their names.
pub fn Automaton.trimmed(self) -> Automaton {
  claim every tree: Tree { result.has(tree) == @has(tree) }
  claim result.has_no_useless_state()
  claim every name: Text {
    result.names.has(name)
      == any state in 0..@names.size { @names[state] == name and @is_useful(state) }
  }

  is_inhabited = inhabited(@transitions(), @names.size)
  is_useful = @useful(is_inhabited)
  var names = List<Text>(), renumbered = List<State>()
  for state, name in @names {
    invariant renumbered.size == state
    invariant every earlier in 0..state {
      if is_useful[earlier] { renumbered[earlier] < names.size }
    }

    invariant is_one_to_one(renumbered, is_useful)
    invariant are_distinct(names)

    invariant every to in 0..names.size {
      any from in 0..state { becomes(from, to, is_useful, renumbered) }
    }

    invariant every kept: Text {
      names.has(kept) == any from in 0..state { @names[from] == kept and is_useful[from] }
    }

    renumbered.push(names.size)
    if is_useful[state] { names.push(name) }
  }

  spec plan = Trimming { is_inhabited, is_useful, renumbered }
  var kept = List<Transition>()
  kept.reserve(@transitions().size)
  for done, rule in @transitions() {
    invariant plan.has_useful_rules(kept, @transitions()[..done])
      and has_states_below(kept, names.size)

    if is_useful[rule.state] and can_apply(rule, is_inhabited) {
      shorter = trimmed_rule(rule, is_inhabited, renumbered)
      proof trimmed_rule_has_states(rule, shorter, is_inhabited, renumbered)
      kept.push(shorter)
    }
  }

  // Rules that lose children may turn out the same.
  if @machine.is_stepwise { kept = Set.of(kept).into_list() }

  accepting = @accepting.ids.filter(state => is_useful[state]).map(state => renumbered[state])
  prove every from in @accepting.ids {
    if is_flagged(from, is_inhabited) { is_useful[from] and accepting.has(renumbered[from]) }
  }

  prove every to in accepting {
    any from in @accepting.ids { becomes(from, to, is_useful, renumbered) }
  }

  smaller = Automaton.of(names, kept, IdSet.of(accepting))
  prove every from in @accepting.ids {
    if is_flagged(from, is_inhabited) {
      any to in smaller.accepting.ids { becomes(from, to, is_useful, renumbered) }
    }
  }

  prove every to in smaller.accepting.ids {
    any from in @accepting.ids { becomes(from, to, is_useful, renumbered) }
  }

  prove plan.trims(@transitions(), smaller.transitions())
  prove every tree: Tree { smaller.has(tree) == @has(tree) } by {
    trimming_is_exact(smaller, self, plan, tree)
  }

  prove every from in 0..@names.size, depth: Depth {
    if is_useful_within(@transitions(), @accepting.ids, from, depth.count) {
      smaller.is_useful(renumbered[from])
    }
  } by {
    kept_states_stay_useful(smaller, self, plan, depth.count)
  }

  smaller
}

fn can_apply(rule: Transition, is_inhabited: [Bool]) -> Bool {
  proved require has_states_below([rule], is_inhabited.size)
  claim result == are_flagged(needed_by(rule), is_inhabited)

  for position in 0..rule.children.size + 1 {
    if rule.needed_at(position) is some(state) and not is_inhabited[state] { return false }
  }

  true
}

fn trimmed_rule(rule: Transition, is_inhabited: [Bool], renumbered: [State]) -> Transition {
  proved require has_states_below([rule], is_inhabited.size)
    and renumbered.size == is_inhabited.size
  claim is_trimmed(rule, result, is_inhabited, renumbered)

  var children = List<State>(), marks = List<Mark>()
  children.reserve(rule.children.size)
  for i, child in rule.children {
    invariant children.size == kept_before(rule, i, is_inhabited)
    invariant marks.size == if rule.marks.is_empty() { 0 } else { children.size }
    invariant has_kept_children(children, marks, rule, i, is_inhabited, renumbered)

    if is_inhabited[child] {
      children.push(renumbered[child])
      if not rule.marks.is_empty() { marks.push(mark_at(rule.marks, i)) }
    }
  }

  Transition {
    symbol: rule.symbol,
    marks: tidied(marks, children.size),
    children,
    state: renumbered[rule.state],
    extends: rule.extends.map(extended => renumbered[extended]),
  }
}

// Says of each state whether it's useful, by working down from the accepting ones.
fn Automaton.useful(self, is_inhabited: [Bool]) -> List<Bool> {
  proved require is_inhabited.size == @names.size and flags_inhabited(is_inhabited, @transitions())
  claim result.size == @names.size and flags_useful(result, self)
  claim every state in @accepting.ids {
    if is_inhabited[state] { result[state] }
  }

  claim is_closed_downward(result, @transitions(), is_inhabited)

  // For each state, the states used by the rules that can give it to a tree.
  var below = List.filled(@names.size, List<State>())
  for done, rule in @transitions() {
    invariant below.size == @names.size
      and every children in below { are_below(children, @names.size) }
    invariant every earlier in @transitions()[..done] {
      if are_flagged(needed_by(earlier), is_inhabited) {
        every state: State {
          if is_used_by(earlier, state, is_inhabited) { below[earlier.state].has(state) }
        }
      }
    }

    invariant every state, children in below {
      if @is_useful(state) {
        every child in children { child < @names.size and @is_useful(child) }
      }
    }

    prove if @is_useful(rule.state) and are_flagged(needed_by(rule), is_inhabited) {
      every state: State {
        if is_used_by(rule, state, is_inhabited) { @is_useful(state) }
      }
    } by {
      rule_uses_its_children(self, rule)
    }

    if can_apply(rule, is_inhabited) { add_used_states(edit below[rule.state], rule, is_inhabited) }
  }

  roots = @accepting.ids.filter(state => is_inhabited[state])
  is_useful = reachable(below, roots)

  // The useful states include the roots and all that's below them, so no others were reached.
  spec exact = range_list(0, @names.size).map(state => @is_useful(state))
  prove every root in roots {
    is_useful_within(@transitions(), @accepting.ids, root, Depth { count: 1 }.count)
  }

  prove is_closed_under(exact, below, roots)
  prove every state: State, depth: Depth {
    if is_useful_within(@transitions(), @accepting.ids, state, depth.count) {
      is_flagged(state, is_useful)
    }
  } by {
    useful_states_are_flagged(self, is_inhabited, is_useful, depth.count)
  }

  is_useful
}

fn add_used_states(edit used: List<State>, rule: Transition, is_inhabited: [Bool]) {
  proved require has_states_below([rule], is_inhabited.size)
  claim every state: State {
    used.has(state) == ((old used).has(state) or is_used_by(rule, state, is_inhabited))
  }

  for child in rule.children {
    if is_inhabited[child] { used.push(child) }
  }

  if rule.extends is some(extended) and is_inhabited[extended] { used.push(extended) }
}

// Says of each state whether some tree can have it. A rule waits at the first state that it needs
// and that isn't known to be inhabited, and goes on when it is, so this takes linear time.
fn inhabited(rules: [Transition], state_count: Size) -> List<Bool> {
  proved require has_states_below(rules, state_count)
  claim result.size == state_count and is_closed_upward(result, rules)
  claim flags_inhabited(result, rules)

  var is_inhabited = List.filled(state_count, false)
  var passed = List.filled(rules.size, Size(0))
  var waiting = List.filled(state_count, List<Size>())
  var pending = List.filled_by(rules.size, number => Size(number))
  spec var to_pass: [Int] = rules.map(rule => Int(rule.children.size) + 1)
  while pending.pop() is some(number) {
    invariant to_pass.size == rules.size and every i, count in to_pass {
      count >= 0 and count == rules[i].children.size + 1 - passed[i]
    }

    invariant are_below(pending, rules.size)
      and every numbers in waiting { are_below(numbers, rules.size) }
    invariant every i in 0..rules.size {
      is_flagged(rules[i].state, is_inhabited)
        or pending.has(i)
        or (passed[i] <= rules[i].children.size
          and rules[i].needed_at(passed[i]) is some(needed)
          and needed < state_count
          and not is_inhabited[needed]
          and waiting[needed].has(i))
    }

    invariant every state in 0..state_count {
      if is_inhabited[state] { has_a_tree(rules, state) }
    }

    invariant every i in 0..rules.size {
      every n in 0..passed[i] {
        if rules[i].needed_at(n) is some(needed) { has_a_tree(rules, needed) }
      }
    }

    decreases (is_inhabited.count(flag => not flag), to_pass.sum(), pending.size)

    rule = rules[number]
    if passed[number] <= rule.children.size {
      if rule.needed_at(passed[number]) is some(needed) and not is_inhabited[needed] {
        waiting[needed].push(number)
      } else {
        passed[number] += 1
        spec to_pass = to_pass.with_item_at(number, to_pass[number] - 1)
        pending.push(number)
      }
    } else if not is_inhabited[rule.state] {
      proof rule_inhabits_its_state(rules, rule)
      is_inhabited[rule.state] = true
      pending.extend(waiting[rule.state])
    }
  }

  prove every state: State, height: Depth {
    if has_a_tree_within(rules, state, height.count) { is_flagged(state, is_inhabited) }
  } by {
    inhabited_states_are_flagged(rules, is_inhabited, height.count)
  }

  is_inhabited
}
