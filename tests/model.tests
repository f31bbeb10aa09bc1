// A slow, plain account of sets of trees, written from SPEC.md. It calls nothing of the package,
// except to hand it a tree or some rules.

import random
import tree_automata { Automaton, Rule, Tree }

pub data Term { symbol: Text, children: List<Term> }
pub data Grammar { rules: List<Rule>, accepting: List<Text> }

// `f` has two arities on purpose.
pub const symbols: List<(Text, Size)> = [("a", 0), ("b", 0), ("f", 1), ("f", 2), ("g", 3)]

pub fn Term.tree(self) -> Tree { Tree(@symbol, @children.map(child => child.tree())) }

pub fn Grammar.automaton(self) -> Automaton { Automaton(@rules, @accepting) }

pub fn Grammar.accepts(self, term: Term) -> Bool { @accepting.any(state => @can_give(term, state)) }

pub fn Grammar.can_give(self, term: Term, state: Str) -> Bool {
  @rules.any(rule => {
    if rule.state != state or rule.symbol != term.symbol { return false }
    if rule.children.size != term.children.size { return false }
    for i, child in term.children {
      if not @can_give(child, rule.children[i]) { return false }
    }

    true
  })
}

// Every grammar names its states alike, so that combining two has to keep them apart.
pub fn random_grammar(edit rng: random.Rng) -> Grammar {
  states = ["p", "q", "r", "s"][..1 + rng.below(4)].map(name => Text(name))
  var rules = List<Rule>()
  for _ in 0..rng.below(4 + 5 * states.size) {
    (symbol, arity) = symbols[rng.below(symbols.size)]
    children = List.filled_by(arity, _ => states[rng.below(states.size)])
    rules.push(Rule { symbol, children, state: states[rng.below(states.size)] })
  }

  Grammar { rules, accepting: states.filter(_ => rng.below(5) < 3) }
}

// Returns every term of at most this many nodes, smallest first.
pub fn terms_up_to(nodes: Size) -> List<Term> {
  var terms = List<Term>()
  for count in 1..=nodes { terms.append(terms_of(count)) }
  terms
}

fn terms_of(nodes: Int) -> List<Term> {
  symbols.flat_map(((symbol, arity)) => {
    forests(arity, nodes - 1).map(children => Term { symbol, children })
  })
}

// Returns every list of `count` terms that have this many nodes in all.
fn forests(count: Int, nodes: Int) -> List<List<Term>> {
  if count == 0 {
    return if nodes == 0 { [[]] } else { [] }
  }

  var found = List<List<Term>>()
  for first_nodes in 1..=nodes {
    for rest in forests(count - 1, nodes - first_nodes) {
      for first in terms_of(first_nodes) { found.push([first] + rest) }
    }
  }

  found
}

expect terms_up_to(4).size == 2 + 2 + 6 + 22

// Returns the states that some tree can have, by trying every rule until nothing changes.
fn Grammar.inhabited(self) -> Set<Text> {
  var found = Set<Text>()
  for _ in 0..=@rules.size {
    for rule in @rules {
      if rule.children.all(child => found.has(child)) { found.add(rule.state) }
    }
  }

  found
}

// Returns the states that some node has in a run that accepts a tree.
pub fn Grammar.useful(self) -> Set<Text> {
  inhabited = @inhabited()
  var found = Set.of(@accepting).intersection(inhabited)
  for _ in 0..=@rules.size {
    for rule in @rules {
      if found.has(rule.state) and rule.children.all(child => inhabited.has(child)) {
        found.extend(rule.children)
      }
    }
  }

  found
}

pub fn Grammar.trimmed(self) -> Grammar {
  useful = @useful()
  Grammar {
    rules: @rules.filter(rule => (rule.children + [rule.state]).all(state => useful.has(state))),
    accepting: @accepting.filter(state => useful.has(state)),
  }
}

// The states that each of two grammars can give a tree, which is all that they can tell about it.
data Kind { left: List<Text>, right: List<Text> }

// Returns each kind of tree that `left` gives a state, with the fewest nodes that it can have. It
// puts each symbol above every choice of children until nothing improves.
fn kinds_of_tree(left: Grammar, right: Grammar) -> Map<Kind, Int> {
  var fewest = Map<Kind, Int>()
  loop {
    known = fewest
    for (symbol, arity) in symbols {
      for children in tuples(known.keys(), arity) {
        kind = Kind {
          left: left.states_above(symbol, children.map(child => child.left)),
          right: right.states_above(symbol, children.map(child => child.right)),
        }

        nodes = 1 + children.sum(child => known[child])
        if not kind.left.is_empty() { fewest[kind] = min(nodes, fewest.get(kind) else nodes) }
      }
    }

    if fewest == known { return fewest }
  }
}

// Counts the pairs of one state that `left` gives a tree, and all the states that `right` gives it.
pub fn difference_states(left: Grammar, right: Grammar) -> Size {
  kinds = kinds_of_tree(left, right).keys()
  Set.of(kinds.flat_map(kind => kind.left.map(state => (state, kind.right)))).size
}

// Counts the pairs of states that some tree can have, and the pairs of rules that can apply to the
// same node.
pub fn intersection_size(left: Grammar, right: Grammar) -> (Size, Size) {
  var states = Set<(Text, Text)>(), rules = Set<(Rule, Rule)>()
  loop {
    known = rules.size
    for first in left.rules {
      for second in right.rules {
        if first.symbol != second.symbol or first.children.size != second.children.size { continue }
        var fits = true
        for i, child in first.children { fits = fits and states.has((child, second.children[i])) }
        if fits {
          states.add((first.state, second.state))
          rules.add((first, second))
        }
      }
    }

    if rules.size == known { return (states.size, rules.size) }
  }
}

// Returns the fewest nodes in a tree that `left` accepts and `right` rejects, or none if there's no
// such tree of any size.
pub fn smallest_outside(left: Grammar, right: Grammar) -> Int? {
  fewest = kinds_of_tree(left, right)
  outside = fewest.keys().filter(kind => {
    kind.left.any(state => left.accepting.has(state))
      and not kind.right.any(state => right.accepting.has(state))
  })

  outside.map(kind => fewest[kind]).min()
}

fn Grammar.states_above(self, symbol: Str, children: [List<Text>]) -> List<Text> {
  var states = List<Text>()
  for rule in @rules {
    if rule.symbol != symbol or rule.children.size != children.size { continue }
    var fits = true
    for i, child in rule.children { fits = fits and children[i].has(child) }
    if fits { states.push_unique(rule.state) }
  }

  states.sorted()
}

fn tuples(kinds: [Kind], count: Int) -> List<List<Kind>> {
  if count == 0 { return [[]] }
  tuples(kinds, count - 1).flat_map(rest => kinds.map(kind => rest + [kind]))
}

pub fn Term.of(tree: Tree) -> Term {
  Term { symbol: tree.symbol(), children: tree.children().map(child => Term.of(child)) }
}

pub fn Term.node_count(self) -> Int { 1 + @children.sum(child => child.node_count()) }

// Returns two grammars. The second is often the first with a few changes, since two unrelated ones
// nearly always differ on a tiny tree.
pub fn random_pair(edit rng: random.Rng) -> (Grammar, Grammar) {
  left = random_grammar(edit rng)
  unrelated = random_grammar(edit rng)
  if rng.below(4) == 0 { return (left, unrelated) }
  kept = left.rules.filter(rule => rule.children.is_empty() or rng.below(5) > 0)
  (left, Grammar { rules: kept + unrelated.rules.first_items(2), accepting: left.accepting })
}

// Returns the fewest nodes in a tree that's accepted. It's quicker than `smallest_outside`, since
// it only needs a count for each state.
pub fn Grammar.fewest_nodes(self) -> Int? {
  var fewest = Map<Text, Int>()
  loop {
    known = fewest
    for rule in @rules {
      if not rule.children.all(child => known.has(child)) { continue }
      nodes = 1 + rule.children.sum(child => known[child])
      fewest[rule.state] = min(nodes, fewest.get(rule.state) else nodes)
    }

    if fewest == known {
      return @accepting.filter_map(state => fewest.get(state)).min()
    }
  }
}

// Returns a grammar whose smallest tree has close rivals of other shapes. Only state 0 has leaves,
// and each later state has several rules over earlier ones.
pub fn layered_grammar(edit rng: random.Rng) -> Grammar {
  var rules: List<Rule> = [Rule { symbol: "a", state: "0" }, Rule { symbol: "b", state: "0" }]
  top = 4 + rng.below(6)
  for state in 1..=top {
    for (symbol, arity) in symbols {
      if arity == 0 or (arity > 1 and rng.below(3) == 0) { continue }

      // A rule with more children takes smaller ones, so that any of the rules may be the best.
      children = List.filled_by(arity, _ => "{max((state - 1) / arity - rng.below(3) / 2, 0)}")
      rules.push(Rule { symbol, children, state: "{state}" })
    }
  }

  rng.shuffle(edit rules)
  Grammar { rules, accepting: ["{top}"] }
}
