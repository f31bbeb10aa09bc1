// Rules as the package works with them, with a number for each state.

import ./id_set { are_below }
import ./mark { Mark, mark_at }
import ./symbol { Symbol }

pub type State = Size

// A rule whose states are numbered. One that extends a state has an empty symbol.
pub data Transition {
  symbol: Text,
  children: List<State>,
  state: State,
  marks: List<Mark> = [],
  extends: State? = none,
}

pub fn Transition.is_plain(self) -> Bool { @marks.is_empty() and @extends is none }

// Returns the state that the rule can't do without at a position. The one that it extends counts as
// coming after its children.
pub fn Transition.needed_at(self, position: Size) -> State? {
  child = @children.get(position) else return @extends
  if mark_at(@marks, position).may_be_absent { none } else { child }
}

pub fn symbol_of(rule: Transition) -> Symbol {
  Symbol { name: rule.symbol, arity: rule.children.size }
}

pub spec fn has_states_below(rules: [Transition], count: Int) -> Bool {
  every rule in rules {
    rule.state < count
      and are_below(rule.children, count)
      and if rule.extends is some(state) { state < count }
  }
}
