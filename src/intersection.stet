part of automaton

// Walks two indexes in step, to find the pairs of rules that can apply to the same node of a tree.
//
// A pair of prefixes meets a pair of states once, when the later of the two is found, so the time
// depends on what's found and not on how many pairs there could be.
type Product {
  left: read RuleIndex,
  right: read RuleIndex,
  left_continued: List<Map<PrefixId, PrefixId>>,
  right_continued: List<Map<PrefixId, PrefixId>>,
  reached: List<(PrefixId, PrefixId)>,

  // The pairs in `reached` that have had their turn, and that need another child.
  open: Pairs,
  states: Pairs,
  met: Meetings,
}

// What will be the result's rules and states, which is all that counts against its budget.
type Meetings {
  max_states: Size,
  max_rules: Size,

  // Pairs of rules, children before parents, and the new state that each pair gives.
  rules: List<(Size, Size)> = [],
  gives: List<State> = [],

  // The new state for each pair of states.
  numbers: Map<(State, State), State> = Map(),
}
  claim @numbers.size <= @max_states and @rules.size <= @max_rules
  claim is_numbering(@numbers)

// Returns the trees that are in both sets. Each of its states is a pair of theirs, and it has only
// the pairs that some tree can have.
//
// The result may be as large as the product of the two sets. So this fails if it would have more
// states or rules than its limit.
pub fn Automaton.intersection(
  self,
  other: Automaton,
  max_states: Size,
  max_rules: Size,
) -> Automaton fails OverBudget {
  claim if succeeds {
    every tree: Tree { result.has(tree) == (@has(tree) and other.has(tree)) }
  }

  claim if succeeds {
    result.names.size <= max_states and result.transitions().size <= max_rules
  }

  claim if fails OverBudget(over) { over.is_one_of(max_states, max_rules) }

  // It only runs out by reaching a limit, as the claims of `Meetings.add` say.
  claim if fails { Meetings.add failed _ }

  // Trimming builds a set again, which can take as long as the intersection does.
  if @useless_states().is_empty() and other.useless_states().is_empty() {
    return @paired_with(other, max_states, max_rules)
  }

  @trimmed().paired_with(other.trimmed(), max_states, max_rules)
}

fn Automaton.paired_with(self, other: Automaton, max_states: Size, max_rules: Size) -> Automaton
    fails OverBudget {
  // Useless states would only use up the budget.
  proved require @has_no_useless_state() and other.has_no_useless_state()
  claim if succeeds {
    every tree: Tree { result.has(tree) == (@has(tree) and other.has(tree)) }
  }

  claim if succeeds {
    result.names.size <= max_states and result.transitions().size <= max_rules
  }

  claim if fails OverBudget(over) { over.is_one_of(max_states, max_rules) }

  proof machine_has_its_trees(self)
  proof machine_has_its_trees(other)  // So the machines' intersection is the sets'.
  if are_plain(self, other) { return @machine.times(other.machine, max_states, max_rules) }
  @taking_turns().times(other.following(), max_states, max_rules)
}

fn Machine.times(self, other: Machine, max_states: Size, max_rules: Size) -> Automaton
    fails OverBudget {
  proved require @can_pair_with(other)
  claim if succeeds {
    every tree: Tree { result.has(tree) == (@has(tree) and other.has(tree)) }
  }

  claim if succeeds {
    result.names.size <= max_states and result.transitions().size <= max_rules
  }

  claim if fails OverBudget(over) { over.is_one_of(max_states, max_rules) }

  met = rules_that_meet(self, other, max_states, max_rules)
  meetings = met.rules
  numbers = met.numbers
  var rules = List<Transition>()
  for done, (left_number, right_number) in meetings {
    invariant has_paired_rules(rules, meetings[..done], @index.rules, other.index.rules, numbers)

    left = @index.rules[left_number]
    right = other.index.rules[right_number]
    prove can_meet(meetings[..done], @index.rules, other.index.rules, left_number, right_number)
    prove every i, child in left.children { numbers.has((child, right.children[i])) }
    children =
      List.filled_by(left.children.size, i => numbers[(left.children[i], right.children[i])])
    rules.push(Transition { symbol: left.symbol, children, state: met.gives[done] })
  }

  accepting = accepting_pairs(numbers, @accepting, other.accepting)
  spec both = Pairing { rules, meetings, left: self, right: other, numbers }
  prove both.has_rules()
  prove every tree: Tree {
    run_accepts(rules, @is_stepwise, accepting.ids, tree) == (@has(tree) and other.has(tree))
  } by {
    intersection_is_exact(both, accepting.ids, tree)
  }

  prove every i, rule in rules {
    is_paired(rule, @index.rules[meetings[i].0], other.index.rules[meetings[i].1], numbers)
  }

  combined(numbers.size, rules, accepting, @is_stepwise)
}

fn accepting_pairs(numbers: Map<(State, State), State>, left: IdSet, right: IdSet) -> IdSet {
  proved require is_numbering(numbers)
  claim are_accepting_pairs(result.ids, numbers, left.ids, right.ids)
    and are_below(result.ids, numbers.size)

  var accepting = List<State>()
  for (left_state, right_state), state in numbers {
    invariant every pair, number in numbers {
      accepting.has(number)
        == (not _rest.has(pair) and left.ids.has(pair.0) and right.ids.has(pair.1))
    }

    invariant every listed in accepting {
      any _, number in numbers { number == listed }
    }

    if left.has(left_state) and right.has(right_state) { accepting.push(state) }
  }

  IdSet.of(accepting)
}

// Returns the pairs of rules that can apply to the same node of some tree.
fn rules_that_meet(left: Machine, right: Machine, max_states: Size, max_rules: Size) -> Meetings
    fails OverBudget {
  claim if succeeds {
    have_same_symbols(result.rules, left.index.rules, right.index.rules)
  }

  claim if succeeds {
    are_bottom_up(result.rules, left.index.rules, right.index.rules)
  }

  claim if succeeds {
    is_every_meeting(result.rules, left.index.rules, right.index.rules)
  }

  claim if succeeds { result.has_numbers_for(left.index.rules, right.index.rules) }
  claim if succeeds {
    result.max_states == max_states and result.max_rules == max_rules
  }

  claim if fails OverBudget(over) { over.is_one_of(max_states, max_rules) }

  var product = Product {
    left: left.index,
    right: right.index,
    left_continued: left.index.continued_by(left.state_count),
    right_continued: right.index.continued_by(right.state_count),
    reached: shared_starts(left.index, right.index),
    open: Pairs(left.index.prefixes.size, right.index.prefixes.size),
    states: Pairs(left.state_count, right.state_count),
    met: Meetings { max_states, max_rules },
  }

  var turn: Size = 0, looked_at: Size = 0
  while product.reached.get(turn) is some((left_at, right_at)) {
    invariant every i in 0..turn {
      product.has_visited(product.reached[i].0, product.reached[i].1)
    }

    decreases (product.missing(), product.reached.size - turn)

    // Looking ahead only when the walk has doubled keeps the cost of that in step with the walk's.
    queue = product.reached[turn..]
    if queue.size > min(max_states, max_rules) and product.reached.size > 2 * looked_at {
      product.look_ahead(queue)
      looked_at = product.reached.size
    }

    product.visit(left_at, right_at)
    turn += 1
  }

  proof product_is_complete(product)
  product.met
}

fn shared_starts(left: RuleIndex, right: RuleIndex) -> List<(PrefixId, PrefixId)> {
  claim has_shared_starts(result, left, right)
  claim every pair in result { are_alike(left, right, pair.0, pair.1) }
  claim every pair in result {
    left.prefixes[pair.0].path.size == 0 and right.prefixes[pair.1].path.size == 0
  }

  var pairs = List<(PrefixId, PrefixId)>()
  for symbol, left_start in left.starts {
    if right.starts.get(symbol) is some(right_start) { pairs.push((left_start, right_start)) }
  }

  pairs
}

fn Product.visit(edit self, left_at: PrefixId, right_at: PrefixId) fails OverBudget {
  proved require @is_valid() and are_alike(@left, @right, left_at, right_at)
  proved require @has_room() and @is_bottom_up() and @reached.has((left_at, right_at))
  claim if succeeds {
    @has_room() and @is_bottom_up() and @is_no_further_from_end(old self)
  }

  claim if succeeds {
    @is_valid() and @is_grown_from(old self) and @has_visited(left_at, right_at)
  }

  claim if fails OverBudget(over) { over.is_one_of(old @met.max_states, old @met.max_rules) }

  if not @left.prefixes[left_at].next.is_empty() { @add_open(left_at, right_at) }
  left_rules = @left.prefixes[left_at].complete_rules
  right_rules = @right.prefixes[right_at].complete_rules
  for left_rule in left_rules {
    for right_rule in right_rules { @add_rules(left_rule, right_rule) }
  }
}

fn Product.add_open(edit self, left_at: PrefixId, right_at: PrefixId) {
  proved require @is_valid() and are_alike(@left, @right, left_at, right_at)
  proved require @has_room() and @is_bottom_up() and @reached.has((left_at, right_at))
  claim @has_room() and @is_bottom_up() and @is_no_further_from_end(old self)
  claim @is_valid() and @is_grown_from(old self) and @open.has(left_at, right_at)

  if not @open.add(left_at, right_at) { return }
  @reached.append(@states.follow(@left.prefixes[left_at].next, @right.prefixes[right_at].next))
}

fn Product.add_rules(edit self, left_rule: Size, right_rule: Size) fails OverBudget {
  proved require @is_valid() and has_same_symbol(left_rule, right_rule, @left.rules, @right.rules)
  proved require @has_room() and @is_bottom_up()
  proved require can_meet(@met.rules, @left.rules, @right.rules, left_rule, right_rule)
  claim if succeeds {
    @has_room() and @is_bottom_up() and @is_no_further_from_end(old self)
  }

  claim if succeeds {
    @is_valid() and @is_grown_from(old self) and @met.rules.has((left_rule, right_rule))
  }

  claim if fails OverBudget(over) { over.is_one_of(old @met.max_states, old @met.max_rules) }

  left_state = @left.rules[left_rule].state
  right_state = @right.rules[right_rule].state
  @met.add((left_rule, right_rule), (left_state, right_state))
  if @states.add(left_state, right_state) {
    next = @open.follow(@left_continued[left_state], @right_continued[right_state])
    proof reverse_links_are_right(@left, @left_continued, left_state)
    proof reverse_links_are_right(@right, @right_continued, right_state)
    prove every a: PrefixId, b: PrefixId {
      if @open.has(a, b) { are_paired(@left, @right, a, b, @states) }
    }

    prove every a: PrefixId, b: PrefixId {
      if @open.has(a, b)
          and @left.prefixes[a].next.get(left_state) is some(next_a)
          and @right.prefixes[b].next.get(right_state) is some(next_b) {
        next.has((next_a, next_b))
      }
    }

    @reached.append(next)
  }
}

// Fails if the queue is found to lead past the budget.
//
// The walk is breadth first, which sets the order of the result's rules and states. But its queue
// could fill the memory before any rule in it is counted. So this goes depth first, which soon gets
// to whole rules, and counts them in a copy. It takes as many steps as the walk has pairs.
fn Product.look_ahead(self, queue: [(PrefixId, PrefixId)]) fails OverBudget {
  proved require @has_room() and every pair in queue { are_alike(@left, @right, pair.0, pair.1) }
  claim if fails OverBudget(over) { over.is_one_of(@met.max_states, @met.max_rules) }

  var met = copy @met, pending = queue.reversed()
  for _ in 0..@reached.size {
    invariant every pair in pending { are_alike(@left, @right, pair.0, pair.1) }

    (left_at, right_at) = pending.pop() else return
    left = @left.prefixes[left_at]
    right = @right.prefixes[right_at]
    pending.append(@states.follow(left.next, right.next))
    for a in left.complete_rules {
      for b in right.complete_rules {
        met.add((a, b), (@left.rules[a].state, @right.rules[b].state))
      }
    }
  }
}

// Adds a pair of rules, which gives this pair of states.
fn Meetings.add(edit self, rules: (Size, Size), states: (State, State)) fails OverBudget {
  claim if fails OverBudget(over) { over.is_one_of(old @max_states, old @max_rules) }
  claim if fails :states(limit) { @numbers.size == limit and not @numbers.has(states) }
  claim if fails :rules(limit) { @rules.size == limit }

  if @numbers.size == @max_states and not @numbers.has(states) { fail :states(@max_states) }
  if @rules.size == @max_rules { fail :rules(@max_rules) }
  @rules.push(rules)
  @gives.push(@numbers.get_or_insert(states, @numbers.size))
}
