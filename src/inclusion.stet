part of automaton

pub type Inclusion = holds | counterexample(Tree)

// Says whether `other` accepts every tree that this set does. If not, the counterexample has the
// fewest nodes of any.
//
// The search may need exponentially many states, so it fails rather than find more than
// `max_states`. Running out is a failure and not a third case, so that no test of the result can
// mistake it for one of the other two.
pub fn Automaton.check_inclusion(self, other: Automaton, max_states: Size) -> Inclusion
    fails OverBudget {
  claim if succeeds and result is :counterexample(found) { @has(found) and not other.has(found) }
  claim if succeeds and result is :counterexample(found) {
    every tree: Tree {
      if @has(tree) and not other.has(tree) { found.size() <= tree.size() }
    }
  }

  claim if succeeds and result is :holds {
    every tree: Tree {
      if @has(tree) { other.has(tree) }
    }
  }

  // The search has the caller's limit, which it keeps to, as the claims of `Search.run` say.
  claim before Search.run(search) { search.frontier.max_states == max_states }

  // It only runs out by reaching the limit, as the claims of `Frontier.offer` say.
  claim if fails OverBudget(over) { over == :states(max_states) }
  claim if fails { Frontier.offer failed _ }

  found = smallest_outside(@trimmed(), other.trimmed(), max_states) else return :holds
  :counterexample(found)
}
