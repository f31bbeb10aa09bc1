// What rules mean. The claims about sets of trees all rest on these definitions.

part proofs/meaning

import ./automaton { Rule }
import ./depth { Depth }
import ./mark { mark_at }
import ./symbol { Symbol }
import ./transition { State, Transition }
import ./tree { Node, Tree, is_same_tree }

// Whether a caller's rules can give the root one of the accepting states.
pub spec fn is_accepted(rules: [Rule], accepting: [Text], tree: Tree) -> Bool {
  root = tree.nodes.size - 1
  any state in accepting, depth: Depth {
    gives_within(rules, tree.nodes, root, width(tree.nodes, root), state, depth.count)
  }
}

// The number of children of the node at a position.
pub spec fn width(nodes: [Node], at: Size) -> Size {
  if at < nodes.size { nodes[at].children.size } else { 0 }
}

// The children of a plain rule, for an `any` to range over. There may be as many as a node can
// have.
pub data Row { states: List<Text> }

// Whether a caller's rules, nested no deeper than `depth`, could give this state to the node at
// a position if it had only its first `count` children.
pub spec fn gives_within(
  rules: [Rule],
  nodes: [Node],
  at: Size,
  count: Size,
  state: Text,
  depth: Int,
) -> Bool {
  decreases (max(depth, 0), 0)

  depth > 0 and any rule in rules, row: Row {
    rule.state == state
      and stands_for(rule, rule.children.size, row.states)
      and fits_within(rules, nodes, at, count, rule, row.states, depth - 1)
  }
}

// Whether the first `position` children of a rule stand for this list of unmarked ones.
pub spec fn stands_for(rule: Rule, position: Size, states: [Text]) -> Bool {
  decreases position + states.size

  if position == 0 or position > rule.children.size { return position == 0 and states.size == 0 }
  mark = mark_at(rule.marks, position - 1)
  if mark.may_be_absent and stands_for(rule, position - 1, states) { return true }
  if states.size == 0 or states[states.size - 1] != rule.children[position - 1] { return false }
  rest = states[..states.size - 1]
  stands_for(rule, position - 1, rest) or (mark.may_repeat and stands_for(rule, position, rest))
}

// Whether the rule would apply to that node if it had these unmarked children.
pub spec fn fits_within(
  rules: [Rule],
  nodes: [Node],
  at: Size,
  count: Size,
  rule: Rule,
  states: [Text],
  depth: Int,
) -> Bool {
  decreases (max(depth, 0), 1 + states.size)

  if at >= nodes.size or count > width(nodes, at) { return false }
  if states.size == 0 {
    return if rule.extends {
      gives_within(rules, nodes, at, count, rule.symbol, depth)
    } else {
      count == 0 and rule.symbol == nodes[at].symbol
    }
  }

  if count == 0 { return false }
  child = nodes[at].children[count - 1]
  child < at
    and gives_within(rules, nodes, child, width(nodes, child), states[states.size - 1], depth)
    and fits_within(rules, nodes, at, count - 1, rule, states[..states.size - 1], depth)
}

// The same for numbered states, at any depth. proofs/names.stet shows that they agree.
pub spec fn can_get(
  rules: [Transition],
  nodes: [Node],
  at: Size,
  count: Size,
  state: State,
) -> Bool {
  opaque

  any depth: Depth { gets_within(rules, nodes, at, count, state, depth.count) }
}

pub spec fn gets_within(
  rules: [Transition],
  nodes: [Node],
  at: Size,
  count: Size,
  state: State,
  depth: Int,
) -> Bool {
  decreases max(depth, 0)

  depth > 0 and any rule in rules {
    rule.state == state
      and matches_within(rules, nodes, at, count, rule, rule.children.size, depth - 1)
  }
}

// Whether a node's first `count` children can be divided among a rule's first `position`.
pub spec fn matches_within(
  rules: [Transition],
  nodes: [Node],
  at: Size,
  count: Size,
  rule: Transition,
  position: Size,
  depth: Int,
) -> Bool {
  decreases max(depth, 0)

  if depth <= 0 or at >= nodes.size or count > width(nodes, at) { return false }
  if position > rule.children.size { return false }
  if position == 0 {
    return if rule.extends is some(extended) {
      gets_within(rules, nodes, at, count, extended, depth - 1)
    } else {
      count == 0 and rule.symbol == nodes[at].symbol
    }
  }

  mark = mark_at(rule.marks, position - 1)
  if mark.may_be_absent and matches_within(rules, nodes, at, count, rule, position - 1, depth - 1) {
    return true
  }

  if count == 0 { return false }
  child = nodes[at].children[count - 1]
  child < at
    and gets_within(
      rules,
      nodes,
      child,
      width(nodes, child),
      rule.children[position - 1],
      depth - 1,
    )
    and (matches_within(rules, nodes, at, count - 1, rule, position - 1, depth - 1)
      or (mark.may_repeat
        and matches_within(rules, nodes, at, count - 1, rule, position, depth - 1)))
}

// What that comes to for a whole node, if the rules are all plain.
pub spec fn can_have(rules: [Transition], nodes: [Node], at: Size, state: State) -> Bool {
  decreases at

  at < nodes.size and any rule in rules {
    rule.state == state
      and rule.symbol == nodes[at].symbol
      and rule.children.size == nodes[at].children.size
      and every i, child in nodes[at].children {
        child < at and can_have(rules, nodes, child, rule.children[i])
      }
  }
}

// Whether the node at a position, and every node below it, has one of these symbols.
pub spec fn is_made_of(alphabet: [Symbol], nodes: [Node], at: Size) -> Bool {
  decreases at

  at < nodes.size
    and allows(alphabet, nodes[at].symbol, nodes[at].children.size)
    and every child in nodes[at].children { child < at and is_made_of(alphabet, nodes, child) }
}

pub spec fn allows(alphabet: [Symbol], name: Text, count: Size) -> Bool {
  any symbol in alphabet {
    symbol.name == name and (symbol.arity == count or (symbol.or_more and symbol.arity < count))
  }
}

// The states that a rule can't apply without.
pub spec fn needed_by(rule: Transition) -> [State] {
  opaque

  claim every state in result {
    any position in 0..rule.children.size + 1 { rule.needed_at(position) == state }
  }

  claim every position in 0..rule.children.size + 1 {
    if rule.needed_at(position) is some(state) { result.has(state) }
  }

  range_list(0, rule.children.size + 1)
    .filter(i => rule.needed_at(i) is not none)
    .map(i => rule.needed_at(i) else 0)
}

// Trimming calls `needed_at` too, so this says what it has to mean without it.
pub proof fn only_required_states_are_needed(rule: Transition, state: State) {
  claim needed_by(rule).has(state)
    == (rule.extends == state or any i, child in rule.children {
      child == state and mark_at(rule.marks, i) is :one | :one_or_more
    })
}

pub spec fn mentions(rule: Transition, state: State) -> Bool {
  rule.children.has(state) or rule.extends == state
}

// Whether some tree can have this state.
pub spec fn has_a_tree(rules: [Transition], state: State) -> Bool {
  any height: Depth { has_a_tree_within(rules, state, height.count) }
}

pub spec fn have_trees(rules: [Transition], states: [State]) -> Bool {
  every state in states { has_a_tree(rules, state) }
}

pub spec fn has_a_tree_within(rules: [Transition], state: State, height: Int) -> Bool {
  decreases max(height, 0)

  height > 0 and any rule in rules {
    rule.state == state
      and every child in needed_by(rule) { has_a_tree_within(rules, child, height - 1) }
  }
}

// Whether an accepted tree can have this state in its top `depth` levels.
pub spec fn is_useful_within(
  rules: [Transition],
  accepting: [State],
  state: State,
  depth: Int,
) -> Bool {
  decreases max(depth, 0)

  if depth <= 0 { return false }
  (accepting.has(state) and has_a_tree(rules, state)) or any rule in rules {
    mentions(rule, state)
      and has_a_tree(rules, state)
      and have_trees(rules, needed_by(rule))
      and is_useful_within(rules, accepting, rule.state, depth - 1)
  }
}
