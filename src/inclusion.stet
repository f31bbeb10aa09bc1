part of automaton

pub type Inclusion = holds | counterexample(Tree)

// Says whether `other` accepts every tree that this set does. If not, the counterexample has the
// fewest nodes of any.
//
// The search may need exponentially many states, so it fails rather than find more than
// `max_states`. Running out is a failure and not a third case, so that no test of the result can
// mistake it for one of the other two.
pub fn Automaton.check_inclusion(self, other: Automaton, max_states: Size) -> Inclusion
    fails OverBudget {
  // Useless states would only use up the budget.
  (left, right) = (@trimmed(), other.trimmed())
  var search = Search(left, right, max_states)
  found = search.run() else return :holds
  if not @accepts(found) or other.accepts(found) {
    panic("the search found a false counterexample")
  }

  :counterexample(found)
}
