// What rules mean. The claims about sets of trees all rest on these definitions.

import ./automaton { Rule }
import ./rule_index { State, Symbol, Transition }
import ./tree { Node, Tree, is_same_tree }

// Whether a caller's rules can give the root one of the accepting states.
pub spec fn is_accepted(rules: [Rule], accepting: [Text], tree: Tree) -> Bool {
  any state in accepting { can_give(rules, tree.nodes, tree.nodes.size - 1, state) }
}

// Whether a caller's rules can give this state to the node at a position.
pub spec fn can_give(rules: [Rule], nodes: [Node], at: Size, state: Text) -> Bool {
  decreases at

  at < nodes.size and any rule in rules {
    rule.state == state
      and rule.symbol == nodes[at].symbol
      and rule.children.size == nodes[at].children.size
      and every i, child in nodes[at].children {
        child < at and can_give(rules, nodes, child, rule.children[i])
      }
  }
}

// The same for numbered states, which the operations work on.
pub spec fn can_have(rules: [Transition], nodes: [Node], at: Size, state: State) -> Bool {
  decreases at

  at < nodes.size and any rule in rules {
    rule.state == state
      and rule.symbol == nodes[at].symbol
      and rule.children.size == nodes[at].children.size
      and every i, child in nodes[at].children {
        child < at and can_have(rules, nodes, child, rule.children[i])
      }
  }
}

// Whether the node at a position, and every node below it, has one of these symbols.
pub spec fn is_made_of(alphabet: [Symbol], nodes: [Node], at: Size) -> Bool {
  decreases at

  at < nodes.size
    and (any symbol in alphabet {
      symbol.name == nodes[at].symbol and symbol.arity == nodes[at].children.size
    })
    and every child in nodes[at].children { child < at and is_made_of(alphabet, nodes, child) }
}

// A number with no upper limit, for an `any` to range over.
pub spec data Steps { count: Int }

// Whether some tree can have this state.
pub spec fn has_a_tree(rules: [Transition], state: State) -> Bool {
  any height: Steps { has_a_tree_within(rules, state, height.count) }
}

pub spec fn have_trees(rules: [Transition], states: [State]) -> Bool {
  every state in states { has_a_tree(rules, state) }
}

pub spec fn has_a_tree_within(rules: [Transition], state: State, height: Int) -> Bool {
  decreases max(height, 0)

  height > 0 and any rule in rules {
    rule.state == state
      and every child in rule.children { has_a_tree_within(rules, child, height - 1) }
  }
}

// Whether an accepted tree can have this state in its top `depth` levels.
pub spec fn is_useful_within(
  rules: [Transition],
  accepting: [State],
  state: State,
  depth: Int,
) -> Bool {
  decreases max(depth, 0)

  if depth <= 0 { return false }
  (accepting.has(state) and has_a_tree(rules, state)) or any rule in rules {
    rule.children.has(state)
      and have_trees(rules, rule.children)
      and is_useful_within(rules, accepting, rule.state, depth - 1)
  }
}

// Whether `image` is `rule` with each state replaced by one that it's related to.
pub spec fn mirrors(
  rule: Transition,
  image: Transition,
  related: fn(State, State) -> Bool,
) -> Bool {
  image.symbol == rule.symbol
    and image.children.size == rule.children.size
    and related(rule.state, image.state)
    and every i, child in rule.children { related(child, image.children[i]) }
}

// Whether `images` can copy whatever `rules` do, in related states.
pub spec fn simulates(
  images: [Transition],
  rules: [Transition],
  related: fn(State, State) -> Bool,
) -> Bool {
  every rule in rules {
    every state: State {
      if related(rule.state, state) {
        any image in images { image.state == state and mirrors(rule, image, related) }
      }
    }
  }
}

pub proof fn simulation_keeps_runs(
  images: [Transition],
  rules: [Transition],
  related: fn(State, State) -> Bool,
  nodes: [Node],
  at: Size,
) {
  require simulates(images, rules, related)
  claim every state: State, image: State {
    if related(state, image) and can_have(rules, nodes, at, state) {
      can_have(images, nodes, at, image)
    }
  }

  decreases at

  prove every child in 0..at {
    every state: State, image: State {
      if related(state, image) and can_have(rules, nodes, child, state) {
        can_have(images, nodes, child, image)
      }
    }
  } by {
    simulation_keeps_runs(images, rules, related, nodes, child)
  }
}

// How a tree's nodes are listed makes no difference to its states.
pub proof fn same_trees_have_same_states(
  rules: [Transition],
  a: [Node],
  i: Size,
  b: [Node],
  j: Size,
) {
  require is_same_tree(a, i, b, j)
  claim every state: State { can_have(rules, a, i, state) == can_have(rules, b, j, state) }
  decreases i

  prove every n, child in a[i].children {
    every state: State {
      can_have(rules, a, child, state) == can_have(rules, b, b[j].children[n], state)
    }
  } by {
    same_trees_have_same_states(rules, a, child, b, b[j].children[n])
  }
}
