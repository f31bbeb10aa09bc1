// From symbols to the set of all their trees, and from a set to its symbols.

part of automaton

// Returns the set of every tree that's made of these symbols.
pub fn Automaton.all_trees(alphabet: [Symbol]) -> Automaton {
  claim every tree: Tree {
    result.has(tree) == is_made_of(alphabet, tree.nodes, tree.nodes.size - 1)
  }

  rules = Set.of(alphabet).keys().map(symbol => rule_for(symbol))
  Automaton.of(["any"], rules, IdSet.of([0]))
}

// Returns the rule that gives state 0 to a node with this symbol, if all its children have it.
fn rule_for(symbol: Symbol) -> Transition {
  var children = List.filled(symbol.arity, State(0)), marks = List<Mark>()
  if symbol.or_more {
    children.push(0)
    marks = List.filled(symbol.arity, Mark.one)
    marks.push(:any_number)
  }

  Transition { symbol: symbol.name, children, state: 0, marks }
}

// Returns each symbol that the rules use. A rule that allows any number of children, or whose state
// another rule extends, has one with `or_more`.
pub fn Automaton.symbols(self) -> List<Symbol> {
  claim if not @machine.is_stepwise {
    every symbol: Symbol {
      result.has(symbol) == any rule in @transitions() { symbol_of(rule) == symbol }
    }
  }

  if not @machine.is_stepwise { return @machine.index.starts.keys() }
  extended = IdSet.of(@written.filter_map(rule => rule.extends))
  var symbols = Set<Symbol>()
  for rule in @written {
    if rule.extends is none { symbols.extend(symbols_of(rule, extended.has(rule.state))) }
  }

  symbols.into_list()
}

fn symbols_of(rule: Transition, is_extended: Bool) -> List<Symbol> {
  var fewest: Size = 0, or_more = is_extended
  for i in 0..rule.children.size {
    if not mark_at(rule.marks, i).may_be_absent { fewest += 1 }
    if mark_at(rule.marks, i).may_repeat { or_more = true }
  }

  if or_more {
    return [Symbol { name: rule.symbol, arity: fewest, or_more }]
  }

  var symbols = List<Symbol>()
  for arity in fewest..rule.children.size + 1 { symbols.push(Symbol { name: rule.symbol, arity }) }
  symbols
}
