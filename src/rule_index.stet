// An automaton's rules, arranged so that a node's children can be read one at a time.
//
// The rules for each symbol make a trie. Each place in it is a *prefix*, which stands for the
// symbol and the states of its first few children. A child's state leads to the next prefix, and
// the one after the last child lists the rules that apply to the node.

import ./id_set { IdSet }

pub type State = Size
pub type PrefixId = Size

// A name and a number of children. `f(x)` and `f(x, y)` have different symbols.
pub data Symbol { name: Text, arity: Size }

// A rule whose states are numbered.
pub data Transition { symbol: Text, children: List<State>, state: State }

pub type Prefix {
  pub readonly next: Map<State, PrefixId> = Map(),
  pub readonly complete_rules: List<Size> = [],
}

pub type RuleIndex {
  pub readonly rules: List<Transition> = [],
  pub readonly starts: Map<Symbol, PrefixId> = Map(),
  pub readonly prefixes: List<Prefix> = [],
}

pub fn RuleIndex.new() -> RuleIndex { RuleIndex {} }

pub fn RuleIndex.add(edit self, take rule: Transition) {
  var at = @start_or_new(Symbol { name: rule.symbol, arity: rule.children.size })
  for child in rule.children { at = @next_or_new(at, child) }
  @prefixes[at].complete_rules.push(@rules.size)
  @rules.push(rule)
}

fn RuleIndex.start_or_new(edit self, symbol: Symbol) -> PrefixId {
  if @starts.get(symbol) is some(start) { return start }
  @starts[symbol] = @prefixes.size
  @prefixes.push(Prefix {})
  @prefixes.size - 1
}

fn RuleIndex.next_or_new(edit self, at: PrefixId, child: State) -> PrefixId {
  if @prefixes[at].next.get(child) is some(next) { return next }
  @prefixes[at].next[child] = @prefixes.size
  @prefixes.push(Prefix {})
  @prefixes.size - 1
}

// Returns the prefixes that a node is at before any of its children, of which there's at most one.
pub fn RuleIndex.start(self, symbol: Symbol) -> IdSet {
  IdSet.of(if @starts.get(symbol) is some(start) { [start] } else { [] })
}

// Returns the prefixes that follow these, when the next child has these states.
pub fn RuleIndex.advance(self, prefixes: IdSet, child: IdSet) -> IdSet {
  var reached = List<PrefixId>()
  for at in prefixes.ids { child.look_up_in(@prefixes[at].next, edit reached) }
  IdSet.of(reached)
}

// Returns the states of a node that's at these prefixes after its last child.
pub fn RuleIndex.finish(self, prefixes: IdSet) -> IdSet {
  var states = List<State>()
  for at in prefixes.ids {
    for number in @prefixes[at].complete_rules { states.push(@rules[number].state) }
  }

  IdSet.of(states)
}

// Returns the states of a node. Each of `children` is the position in `sets` of a child's states.
pub fn RuleIndex.node_states(self, symbol: Str, children: [Size], sets: [IdSet]) -> IdSet {
  var prefixes = @start(Symbol { name: symbol, arity: children.size })
  for child in children { prefixes = @advance(prefixes, sets[child]) }
  @finish(prefixes)
}

// Returns, for each state, the prefixes that it continues, each with the prefix that it leads to.
pub fn RuleIndex.continued_by(self, state_count: Size) -> List<Map<PrefixId, PrefixId>> {
  var continued = List.filled(state_count, Map<PrefixId, PrefixId>())
  for at, prefix in @prefixes {
    for state, next in prefix.next { continued[state][at] = next }
  }

  continued
}
