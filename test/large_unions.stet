// Times unions in which many states have to be given new names.

import tree_automata { Automaton }
import ./patterns { repeated }
import ./timing { tight_limits, timed }

// One number, with a state for each number up to it.
fn counting(prefix: Str, length: Size) -> Automaton {
  rules = repeated("s({prefix}%) -> {prefix}^", length)
  Automaton.parse("z -> {prefix}0  accept [{prefix}{length}]  {rules}")
}

fn many_shared_names(length: Size) {
  set = counting("n", length)
  timed("shared names: union", () => {
    twice = set.union(set)
    twice.states().size == 2 * length + 2
      and twice.accepting_states() == ["n{length}.1", "n{length}.2"]
  }, tight_limits)

  // Here `n` has to skip every number up to the length.
  leaf = Automaton.parse("x -> n  accept [n]")
  crowded = counting("n.", length).union(leaf)
  timed("taken numbers: union", () => {
    crowded.union(crowded).accepting_states()
      == ["n.{length}.1", "n.{length + 1}", "n.{length}.2", "n.{length + 2}"]
  }, tight_limits)
}

fn main() { many_shared_names(100_000) }
