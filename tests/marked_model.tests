// A slow, plain account of marks and extensions, written from the words that ask for them. It
// writes out the plain rules that they stand for, and leaves the rest to model.tests.

import random
import tree_automata { Mark, Rule }
import ./model { Grammar, Term }

pub const statements = """
  x -> expr
  f -> name
  call(name, expr*) -> expr
  return(expr?) -> stmt
  block(stmt+) -> stmt
  accept [stmt]
  """

pub const any_order = "a -> p  b -> p  f(p*) -> s  accept [s]"

// Those of the same lists that have a letter twice in a row.
pub const doubled =
  "a -> p  b -> p  a -> x  b -> y  f(p*, x, x, p*) -> s  f(p*, y, y, p*) -> s  accept [s]"

// Returns the plain rules of at most `longest` children that a grammar's rules stand for.
pub fn written_out(grammar: Grammar, longest: Size) -> Grammar {
  var plain = Set<Rule>(), done = 0
  for rule in grammar.rules {
    if not rule.extends { plain.extend(continuations(rule.symbol, [], rule, longest)) }
  }

  while done < plain.size {
    start = copy plain.key_at(done)
    for rule in grammar.rules {
      if rule.extends and rule.symbol == start.state {
        plain.extend(continuations(start.symbol, start.children, rule, longest))
      }
    }

    done += 1
  }

  Grammar { rules: plain.keys(), accepting: grammar.accepting }
}

// Returns the plain rules that have these first children, and then those that `rule` allows.
fn continuations(symbol: Str, first: [Text], rule: Rule, longest: Size) -> List<Rule> {
  var lists: List<List<Text>> = [first]
  for i, child in rule.children {
    (fewest, most) = match rule.marks.get(i) else :one {
      :one => (1, 1)
      :optional => (0, 1)
      :any_number => (0, Int(longest))
      :one_or_more => (1, Int(longest))
    }

    var longer = List<List<Text>>()
    for list in lists {
      for count in fewest..=min(most, longest - list.size) {
        longer.push(list + List.filled(count, child))
      }
    }

    lists = longer
  }

  lists.map(children => Rule { symbol, children, state: rule.state })
}

// One has the name of a step that the package uses inside, on purpose.
pub const names: List<Text> = ["a", "end"]

// The most children that a node of `small_terms` has.
pub const widest = 4

// Returns every term of those names that has at most five nodes, smallest first.
pub fn small_terms() -> List<Term> { [1, 2, 3, 4, 5].flat_map(nodes => terms_of(nodes)) }

fn terms_of(nodes: Int) -> List<Term> {
  names.flat_map(symbol => forests(nodes - 1).map(children => Term { symbol, children }))
}

fn forests(nodes: Int) -> List<List<Term>> {
  if nodes == 0 { return [[]] }
  var found = List<List<Term>>()
  for first_nodes in 1..=nodes {
    for rest in forests(nodes - first_nodes) {
      for first in terms_of(first_nodes) { found.push([first] + rest) }
    }
  }

  found
}

expect small_terms().size == 2 + 4 + 16 + 80 + 448

// Some of these have only plain rules, and some have extensions.
pub fn random_grammar(edit rng: random.Rng) -> Grammar {
  states = ["p", "q", "r", "s"][..1 + rng.below(4)].map(name => Text(name))
  (has_marks, has_extensions) = (rng.below(5) > 0, rng.below(3) == 0)
  rules = List.filled_by(1 + rng.below(3 + 2 * states.size), _ => {
    children = List.filled_by(rng.below(4), _ => states[rng.below(states.size)])
    marks = children.map(_ => if has_marks { Mark.all[rng.below(4)] } else { Mark.one })
    extends = has_extensions and rng.below(3) == 0
    Rule {
      symbol: if extends { states[rng.below(states.size)] } else { names[rng.below(names.size)] },
      children,
      state: states[rng.below(states.size)],
      marks: if marks.all(mark => mark == :one) { [] } else { marks },
      extends,
    }
  })

  Grammar { rules, accepting: states.filter(state => state == "p" or rng.below(4) == 0) }
}

// The second is often the first with a few changes, since two unrelated grammars nearly always
// differ on a tiny tree.
pub fn random_pair(edit rng: random.Rng) -> (Grammar, Grammar) {
  (left, unrelated) = (random_grammar(edit rng), random_grammar(edit rng))
  if rng.below(3) == 0 { return (left, unrelated) }
  var rules = left.rules + unrelated.rules.first_items(1)
  for edit rule in rules {
    for edit mark in rule.marks {
      if rng.below(4) == 0 { mark = Mark.all[rng.below(4)] }
    }
  }

  (left, Grammar { rules, accepting: left.accepting })
}

// With this seed, `random_pair` gives two small sets whose difference has 119,000 rules.
pub const large_difference_seed: u64 = 16212103289405242885
