import random
import tree_automata { Automaton, Rule, Tree }
import ./helpers { listing_of }
import ./marked_model
import ./model { Grammar }

fn returns() -> Automaton {
  Automaton.parse("x -> expr  neg(expr) -> expr  return(expr?) -> stmt  accept [stmt]")
}

fn rows() -> Automaton {
  Automaton.parse("one -> num  list(num*) -> row  accept [row]")
}

fn prints() -> Automaton {
  Automaton.parse("y -> expr  print(expr+) -> line  accept [line]")
}

test "a name that only one set uses is kept" {
  either = returns().union(rows())
  expect either.states() == ["expr", "stmt", "num", "row"]
  expect "{either}" == """
    x -> expr
    neg(expr) -> expr
    return(expr?) -> stmt
    one -> num
    list(num*) -> row
    accept [stmt, row]
    """
  expect "{returns().union(Automaton.parse("accept []"))}" == "{returns()}"
}

test "a name that both sets use gets a number, which is lower for the first set" {
  either = returns().union(prints())
  expect "{either}" == """
    x -> expr.1
    neg(expr.1) -> expr.1
    return(expr.1?) -> stmt
    y -> expr.2
    print(expr.2+) -> line
    accept [stmt, line]
    """
  expect either.accepts(Tree.parse(each("return(neg(x))", "print(y, y)")))
  expect not either.accepts(Tree.parse("return(y)"))
  expect either.node_states(Tree.parse("return(y)")) == [["expr.2"], []]
  expect "{prints().union(returns())}".starts_with("y -> expr.1\n")
}

test "a set's union with itself has each state and rule twice" {
  twice = returns().union(returns())
  expect twice.rules().size == 6
  expect twice.states() == ["expr.1", "stmt.1", "expr.2", "stmt.2"]
  expect twice.node_states(Tree.parse("return(x)"))[1] == ["stmt.1", "stmt.2"]
}

test "useless states are named like any others, and trimming keeps the names" {
  misspelled = "y -> value  show(value) -> line  print(vlaue) -> line  accept [line, stmt]"
  either = returns().union(Automaton.parse(misspelled))
  expect either.useless_states() == ["vlaue", "stmt.2"]
  expect either.trimmed().states() == ["expr", "stmt.1", "value", "line"]
}

test "a number goes inside quotes and after an @, but never on a symbol" {
  maps = Automaton.parse(`map -> "a b"  k -> key  @"a b"(key) -> "a b"  accept ["a b"]`)
  keys = Automaton.parse(`key -> "a b"  accept ["a b"]`)
  expect "{maps.union(keys)}" == """
    map -> "a b.1"
    k -> key
    @"a b.1"(key) -> "a b.1"
    key -> "a b.2"
    accept ["a b.1", "a b.2"]
    """
}

test "names that came from another operation are kept too" {
  expect returns().union(prints()).union(rows()).states()
    == ["expr.1", "stmt", "expr.2", "line", "num", "row"]

  leaf = Automaton.parse("a -> p  accept [p]")
  both = leaf.intersection(leaf, 1, 1)
  expect both.states() == ["q0"]
  expect both.union(rows()).states() == ["q0", "num", "row"]
}

fn names_in_union(left: [Text], right: [Text]) -> List<Text> {
  Automaton([], left).union(Automaton([], right)).states()
}

test "a number is skipped if either set already uses the name that it would make" {
  expect names_in_union(["e", "e.1"], ["e"]) == ["e.2", "e.1", "e.3"]
  expect names_in_union(["e"], ["e.2", "e", "e.3"]) == ["e.1", "e.2", "e.4", "e.3"]
  expect names_in_union(["e", "e.1"], ["e.1", "e"]) == ["e.2", "e.1.1", "e.1.2", "e.3"]
  expect names_in_union(["e", "e.01"], ["e", "e."]) == ["e.1", "e.01", "e.2", "e."]
  expect names_in_union(["", ".1"], [""]) == [".2", ".1", ".3"]
}

test "each of many sets that are joined in turn keeps a state of its own" {
  var joined = Automaton.parse("accept []")
  for n in 0..5 {
    joined = joined.union(Automaton.parse("x{n} -> e  accept [e]"))
  }

  expect joined.states() == ["e.1", "e.2", "e.3", "e.4", "e"]
}

fn renamed(grammar: Grammar, name_of: fn(Text) -> Text) -> Grammar {
  rules = grammar.rules.map(rule => Rule {
    ..rule,
    symbol: if rule.extends { name_of(rule.symbol) } else { rule.symbol },
    children: rule.children.map(child => name_of(child)),
    state: name_of(rule.state),
  })

  Grammar { rules, accepting: grammar.accepting.map(state => name_of(state)) }
}

// Returns a set whose names need quotes, are also symbols, or look like those that a union makes.
fn awkward_set(edit rng: random.Rng) -> Automaton {
  var names: List<Text> = ["a", "a.1", "a.2", "a.3", "a.1.1", "", ".1", "é \""]
  rng.shuffle(edit names)
  renamed(marked_model.random_grammar(edit rng), state => names[state[0] - 'p']).automaton()
}

// A slow account of what a state of the first set (side 0) or the second (side 1) is called.
fn expected_name(name: Text, side: Size, left: [Text], right: [Text]) -> Text {
  if not (left.has(name) and right.has(name)) { return name }
  used = left + right
  List.filled_by(used.size + 2, n => "{name}.{n + 1}").filter(made => not used.has(made))[side]
}

test "a union lists both sets in order under their new names, and reads back" (seed: u64) {
  var rng = random.new(seed)
  var sets = List.filled_by(3, _ => awkward_set(edit rng))
  for _ in 0..5 {
    (left, right) = (sets[rng.below(sets.size)], sets[rng.below(sets.size)])
    var expected = Grammar { rules: [], accepting: [] }, states = List<Text>()
    for side, set in [left, right] {
      names = Map.of(
        set.states(),
        name => (name, expected_name(name, side, left.states(), right.states())),
      )
      part = renamed(listing_of(set), name => names[name])
      expected.rules.extend(part.rules)
      expected.accepting.extend(part.accepting)
      states.append(names.values())
    }

    either = left.union(right)
    expect either.states() == states and Set.of(states).size == states.size
    expect listing_of(either) == expected
    expect Automaton.parse("{either}").rules() == expected.rules
    sets.push(either)
  }
}
