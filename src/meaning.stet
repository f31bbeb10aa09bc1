// What rules mean. The claims about sets of trees all rest on this definition.

import ./rule_index { State, Transition }
import ./tree { Node }

// Whether the rules can give this state to the node at a position.
pub spec fn can_have(rules: [Transition], nodes: [Node], at: Size, state: State) -> Bool {
  decreases at

  at < nodes.size and any rule in rules {
    rule.state == state
      and rule.symbol == nodes[at].symbol
      and rule.children.size == nodes[at].children.size
      and every i, child in nodes[at].children {
        child < at and can_have(rules, nodes, child, rule.children[i])
      }
  }
}
