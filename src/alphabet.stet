// From symbols to the set of all their trees, and from a set to its symbols.

part of automaton

// Returns the set of every tree that's made of these symbols.
pub fn Automaton.all_trees(alphabet: [Symbol]) -> Automaton {
  claim every tree: Tree {
    result.has(tree) == is_made_of(alphabet, tree.nodes, tree.nodes.size - 1)
  }

  symbols = Set.of(alphabet).keys()
  rules = symbols.map(symbol => rule_for(symbol))
  prove every tree: Tree, at: Size {
    can_get(rules, tree.nodes, at, width(tree.nodes, at), 0) == is_made_of(alphabet, tree.nodes, at)
  } by {
    one_state_takes_all(rules, alphabet, tree.nodes, at)
  }

  Automaton.of(["any"], rules, IdSet.of([0]))
}

// Returns the rule that gives state 0 to a node with this symbol, if all its children have it.
fn rule_for(symbol: Symbol) -> Transition {
  claim is_rule_for(result, symbol)

  var children = List.filled(symbol.arity, State(0)), marks = List<Mark>()
  if symbol.or_more {
    children.push(0)
    marks = List.filled(symbol.arity, Mark.one)
    marks.push(:any_number)
  }

  Transition { symbol: symbol.name, children, state: 0, marks }
}

// Returns each symbol that the rules use. A rule that allows any number of children, or whose state
// another rule extends, has one with `or_more`.
pub fn Automaton.symbols(self) -> List<Symbol> {
  claim are_symbols_of(result, @transitions())
  claim every tree: Tree {
    if @has(tree) { is_made_of(result, tree.nodes, tree.nodes.size - 1) }
  }

  symbols = if @machine.is_stepwise {
    all_symbols_of(@written)
  } else {
    @machine.index.starts.keys()
  }

  prove every tree: Tree {
    if @has(tree) { is_made_of(symbols, tree.nodes, tree.nodes.size - 1) }
  } by {
    own_symbols_cover(symbols, @transitions())
    covered_trees_are_made_of(symbols, @transitions(), tree.nodes, tree.nodes.size - 1)
  }

  symbols
}

spec fn are_symbols_of(symbols: [Symbol], rules: [Transition]) -> Bool {
  every symbol: Symbol {
    symbols.has(symbol) == any rule in rules {
      is_symbol_of(symbol, rule, is_extended_in(rules, rule.state))
    }
  }
}

spec fn is_symbol_of(symbol: Symbol, rule: Transition, is_extended: Bool) -> Bool {
  claim if rule.is_plain() and not is_extended { result == (symbol == symbol_of(rule)) }

  size = rule.children.size
  rule.extends is none
    and symbol.name == rule.symbol
    and if is_extended or has_list(rule.marks, size) {
      symbol.or_more and symbol.arity == fewest_children(rule.marks, size)
    } else {
      not symbol.or_more and fewest_children(rule.marks, size) <= symbol.arity <= size
    }
}

fn all_symbols_of(rules: [Transition]) -> List<Symbol> {
  claim are_symbols_of(result, rules)

  extended = IdSet.of(rules.filter_map(rule => rule.extends))
  var symbols = Set<Symbol>()
  for done, rule in rules {
    invariant every symbol: Symbol {
      symbols.has(symbol) == any earlier in rules[..done] {
        is_symbol_of(symbol, earlier, is_extended_in(rules, earlier.state))
      }
    }

    prove extended.ids.has(rule.state) == is_extended_in(rules, rule.state)
    symbols.extend(symbols_of(rule, extended.has(rule.state)))
  }

  symbols.into_list()
}

fn symbols_of(rule: Transition, is_extended: Bool) -> List<Symbol> {
  claim every symbol: Symbol {
    result.has(symbol) == is_symbol_of(symbol, rule, is_extended)
  }

  if rule.extends is not none { return [] }
  var fewest: Size = 0, or_more = is_extended
  for i in 0..rule.children.size {
    invariant fewest == fewest_children(rule.marks, i)
      and or_more == (is_extended or has_list(rule.marks, i))

    if not mark_at(rule.marks, i).may_be_absent { fewest += 1 }
    if mark_at(rule.marks, i).may_repeat { or_more = true }
  }

  if or_more {
    return [Symbol { name: rule.symbol, arity: fewest, or_more }]
  }

  var symbols = List<Symbol>()
  for arity in fewest..rule.children.size + 1 {
    invariant every symbol: Symbol {
      symbols.has(symbol)
        == (symbol.name == rule.symbol and not symbol.or_more and fewest <= symbol.arity < arity)
    }

    symbols.push(Symbol { name: rule.symbol, arity })
  }

  symbols
}
