// An automaton's rules, arranged so that a node's children can be read one at a time.
//
// The rules for each symbol make a trie. Each place in it is a *prefix*, which stands for the
// symbol and the states of its first few children. A child's state leads to the next prefix, and
// the one after the last child lists the rules that apply to the node.

import ./id_set { IdSet, are_below }
import ./numbering { Subset }
import ./skips { Skips }
import ./symbol { Symbol }
import ./transition { State, Transition, has_states_below, symbol_of }

pub type PrefixId = Size

pub type Prefix {
  pub readonly next: Map<State, PrefixId> = Map(),
  pub readonly complete_rules: List<Size> = [],

  // What the prefix stands for.
  pub readonly symbol: ProofOnly<Symbol>,
  pub readonly path: ProofOnly<List<State>>,
}

pub fn Prefix.is_whole(self) -> Bool { not @complete_rules.is_empty() }

pub type RuleIndex {
  pub readonly rules: List<Transition> = [],
  pub readonly starts: Map<Symbol, PrefixId> = Map(),
  pub readonly prefixes: List<Prefix> = [],

  // A node has the states of the rules that apply to it, and all that these lead to.
  pub readonly skips: Skips,

  // For each rule, the prefix that it's at before each child, and after the last.
  pub readonly trails: ProofOnly<List<List<PrefixId>>> = proof_only([]),
}
  claim starts_are_right(@starts, @prefixes)
  claim every symbol, _ in @starts {
    any rule in @rules { symbol_of(rule) == symbol }
  }
  claim links_are_right(@prefixes)
  claim has_only_links_for(@prefixes, @rules)
  claim ends_are_right(@prefixes, @rules)
  claim @trails.size == @rules.size
  claim every number, rule in @rules { is_filed(rule, number, @trails[number], @starts, @prefixes) }

pub spec fn has_only_links_for(prefixes: [Prefix], rules: [Transition]) -> Bool {
  every prefix in prefixes {
    every state, _ in prefix.next {
      any rule in rules { rule.children.has(state) }
    }
  }
}

pub spec fn starts_are_right(starts: Map<Symbol, PrefixId>, prefixes: [Prefix]) -> Bool {
  every symbol, at in starts {
    at < prefixes.size and prefixes[at].symbol == symbol and prefixes[at].path.size == 0
  }
}

pub spec fn links_are_right(prefixes: [Prefix]) -> Bool {
  every prefix in prefixes {
    every state, next in prefix.next {
      next < prefixes.size
        and prefixes[next].symbol == prefix.symbol
        and prefixes[next].path == prefix.path + [state]
    }
  }
}

pub spec fn ends_are_right(prefixes: [Prefix], rules: [Transition]) -> Bool {
  every prefix in prefixes {
    every number in prefix.complete_rules {
      number < rules.size
        and symbol_of(rules[number]) == prefix.symbol
        and rules[number].children == prefix.path
    }
  }
}

// Whether the trail follows the rule through the trie, to a prefix that lists it.
pub spec fn is_filed(
  rule: Transition,
  number: Int,
  trail: [PrefixId],
  starts: Map<Symbol, PrefixId>,
  prefixes: [Prefix],
) -> Bool {
  is_trail(trail, rule.children, prefixes)
    and starts.get(symbol_of(rule)) == trail[0]
    and any listed in prefixes[trail[rule.children.size]].complete_rules { listed == number }
}

pub spec fn is_trail(trail: [PrefixId], path: [State], prefixes: [Prefix]) -> Bool {
  trail.size == path.size + 1
    and (every at in trail { at < prefixes.size })
    and every i, state in path { prefixes[trail[i]].next.get(state) == trail[i + 1] }
}

pub fn RuleIndex.new(take rules: List<Transition>, take skips: Skips) -> RuleIndex {
  claim result.rules == old rules and identical(result.skips, old skips)

  var index = RuleIndex { skips }
  index.rules.reserve(rules.size)
  for rule in take rules { index.add(rule) }

  index
}

fn RuleIndex.add(edit self, take rule: Transition) {
  claim @rules == old @rules + [old rule]

  symbol = symbol_of(rule)
  start = copy @starts.get_or_insert(symbol, @prefixes.size)
  if start == @prefixes.size {
    @prefixes.push(Prefix { symbol: proof_only(symbol), path: proof_only([]) })
  }

  spec started = @prefixes
  spec var trail: [PrefixId] = [start]
  var at = start
  for i, child in rule.children {
    invariant links_are_right(@prefixes) and is_grown_from(@prefixes, started)
    invariant has_only_links_for(@prefixes, @rules + [rule])
    invariant is_trail(trail, rule.children[..i], @prefixes)
      and trail[0] == start
      and trail[i] == at
    invariant @prefixes[at].symbol == symbol and @prefixes[at].path == rule.children[..i]

    at = next_or_new(edit @prefixes, at, child)
    spec trail = trail + [at]
  }

  @prefixes[at].complete_rules.push(@rules.size)
  @rules.push(rule)
  @trails = proof_only(@trails + [trail])
}

fn next_or_new(edit prefixes: List<Prefix>, at: PrefixId, child: State) -> PrefixId {
  proved require at < prefixes.size and links_are_right(prefixes)
  claim links_are_right(prefixes) and is_grown_from(prefixes, old prefixes)
  claim prefixes[at].next.get(child) == result
  claim every from, prefix in prefixes {
    every state, _ in prefix.next {
      state == child or (from < (old prefixes).size and (old prefixes)[from].next.has(state))
    }
  }

  if prefixes[at].next.get(child) is some(next) { return next }
  prefixes[at].next[child] = prefixes.size
  prefixes.push(Prefix {
    symbol: prefixes[at].symbol,
    path: proof_only(prefixes[at].path + [child]),
  })

  prefixes.size - 1
}

// Whether the only changes are new links, and new prefixes that list no rules.
spec fn is_grown_from(prefixes: [Prefix], earlier: [Prefix]) -> Bool {
  prefixes.size >= earlier.size
    and (every at in earlier.size..prefixes.size { prefixes[at].complete_rules.size == 0 })
    and every at, prefix in earlier {
      prefixes[at].symbol == prefix.symbol
        and prefixes[at].path == prefix.path
        and prefixes[at].complete_rules == prefix.complete_rules
        and every state, next in prefix.next { prefixes[at].next.get(state) == next }
    }
}

// Returns the prefixes that a node is at before any of its children, of which there's at most one.
pub fn RuleIndex.start(self, symbol: Symbol) -> IdSet {
  claim every at: PrefixId { result.ids.has(at) == (@starts.get(symbol) == at) }

  IdSet.of(if @starts.get(symbol) is some(start) { [start] } else { [] })
}

// Returns the prefixes that follow these, when the next child has these states.
internal fn RuleIndex.advance(self, prefixes: IdSet, child: IdSet) -> IdSet {
  proved require are_below(prefixes.ids, @prefixes.size)
  claim are_below(result.ids, @prefixes.size)
  claim every next: PrefixId {
    result.ids.has(next) == @leads_to(prefixes.ids, child.ids, next)
  }

  var reached = List<PrefixId>()
  for at in prefixes.ids { child.look_up_in(@prefixes[at].next, edit reached) }

  IdSet.of(reached)
}

pub spec fn RuleIndex.leads_to(self, prefixes: [PrefixId], child: [State], next: PrefixId) -> Bool {
  any at in prefixes {
    at < @prefixes.size and any state in child { @prefixes[at].next.get(state) == next }
  }
}

pub fn RuleIndex.takes(self, at: PrefixId, state: State) -> Bool {
  at < @prefixes.size and @prefixes[at].next.has(state)
}

// Returns those of the prefixes that can take a child with these states.
internal fn RuleIndex.prefixes_taking(self, prefixes: IdSet, child: IdSet) -> IdSet {
  claim every at in prefixes.ids {
    result.ids.has(at) == any state in child.ids { @takes(at, state) }
  }

  IdSet.of(
    prefixes.ids.filter(at => @prefixes.get(at) is some(prefix) and child.has_key_of(prefix.next))
  )
}

// Returns the states of a node that's at these prefixes after its last child.
internal fn RuleIndex.finish(self, prefixes: IdSet) -> IdSet {
  proved require are_below(prefixes.ids, @prefixes.size)
  claim every state: State { result.ids.has(state) == @ends_with(prefixes.ids, state) }

  var states = List<State>()
  for at in prefixes.ids {
    states.append(@prefixes[at].complete_rules.map(number => @rules[number].state))
  }

  prove every state: State {
    states.has(state) == any at in prefixes.ids {
      any number in @prefixes[at].complete_rules { @rules[number].state == state }
    }
  }

  prove every at in prefixes.ids {
    every number in @prefixes[at].complete_rules { states.has(@rules[number].state) }
  }

  @skips.follow(states)
}

pub spec fn RuleIndex.ends_with(self, prefixes: [PrefixId], state: State) -> Bool {
  any at in prefixes {
    at < @prefixes.size
      and any number in @prefixes[at].complete_rules { @skips.lead(@rules[number].state, state) }
  }
}

// Returns the states of a node. Each of `children` is the position in `sets` of a child's states.
internal fn RuleIndex.node_states(self, symbol: Str, children: [Size], sets: [Subset]) -> IdSet {
  proved require are_below(children, sets.size)
  claim @are_node_states(result.ids, symbol, children, sets)

  var prefixes = @start(Symbol { name: symbol, arity: children.size })
  for i, child in children {
    invariant @are_prefixes_after(prefixes.ids, i, symbol, children, sets)

    prefixes = @advance(prefixes, sets[child].set.value)
  }

  @finish(prefixes)
}

// Whether a node can be at each of these prefixes after its first `count` children, and every rule
// that applies to it goes through one of them.
pub spec fn RuleIndex.are_prefixes_after(
  self,
  prefixes: [PrefixId],
  count: Size,
  symbol: Str,
  children: [Size],
  sets: [Subset],
) -> Bool {
  count <= children.size
    and (every at in prefixes {
      at < @prefixes.size
        and @prefixes[at].symbol == Symbol { name: symbol, arity: children.size }
        and fits(@prefixes[at].path, children[..count], sets)
    })
    and every number, rule in @rules {
      if applies(rule, symbol, children, sets) { prefixes.has(@trails[number][count]) }
    }
}

pub spec fn RuleIndex.are_node_states(
  self,
  states: [State],
  symbol: Str,
  children: [Size],
  sets: [Subset],
) -> Bool {
  @are_only_node_states(states, symbol, children, sets)
    and @has_all_node_states(states, symbol, children, sets)
}

pub spec fn RuleIndex.are_only_node_states(
  self,
  states: [State],
  symbol: Str,
  children: [Size],
  sets: [Subset],
) -> Bool {
  every state in states {
    any rule in @rules {
      @skips.lead(rule.state, state) and applies(rule, symbol, children, sets)
    }
  }
}

pub spec fn RuleIndex.has_all_node_states(
  self,
  states: [State],
  symbol: Str,
  children: [Size],
  sets: [Subset],
) -> Bool {
  every rule in @rules {
    if applies(rule, symbol, children, sets) {
      states.has(rule.state) and every state: State {
        if @skips.lead(rule.state, state) { states.has(state) }
      }
    }
  }
}

pub spec fn applies(rule: Transition, symbol: Str, children: [Size], sets: [Subset]) -> Bool {
  rule.symbol == symbol and fits(rule.children, children, sets)
}

// Whether each of the states is one that the child in its position has.
pub spec fn fits(states: [State], children: [Size], sets: [Subset]) -> Bool {
  states.size == children.size
    and every i, child in children { child < sets.size and sets[child].set.ids.has(states[i]) }
}

// Returns, for each state, the prefixes that it continues, each with the prefix that it leads to.
internal fn RuleIndex.continued_by(self, state_count: Size) -> List<Map<PrefixId, PrefixId>> {
  proved require has_states_below(@rules, state_count)
  claim result.size == state_count and is_reverse_of(result, @prefixes)

  var continued = List.filled(state_count, Map<PrefixId, PrefixId>())
  for at, prefix in @prefixes {
    invariant continued.size == state_count and is_reverse_of(continued, @prefixes[..at])

    spec before = continued
    for state, next in prefix.next {
      invariant continued.size == state_count
      invariant every child in 0..state_count {
        every from: PrefixId {
          continued[child].get(from)
            == if from == at and not _rest.has(child) {
              prefix.next.get(child)
            } else {
              before[child].get(from)
            }
        }
      }

      continued[state][at] = next
    }
  }

  continued
}

pub spec fn is_reverse_of(continued: [Map<PrefixId, PrefixId>], prefixes: [Prefix]) -> Bool {
  every state in 0..continued.size {
    every at: PrefixId {
      continued[state].get(at)
        == if at < prefixes.size { prefixes[at].next.get(state) } else { none }
    }
  }
}

pub proof fn reverse_links_are_right(
  index: RuleIndex,
  continued: [Map<PrefixId, PrefixId>],
  state: State,
) {
  require is_reverse_of(continued, index.prefixes) and state < continued.size
  claim every at, next in continued[state] {
    at < index.prefixes.size
      and next < index.prefixes.size
      and index.prefixes[next].symbol == index.prefixes[at].symbol
      and index.prefixes[next].path == index.prefixes[at].path + [state]
  }
}
