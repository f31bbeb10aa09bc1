// The states that a node has just by having others, with no more children. See stepwise.stet.

import ./id_set { IdSet }
import ./meaning { Steps }
import ./rule_index { State }

pub type Skips { targets: Map<State, List<State>> = Map() }

pub fn Skips.is_empty(self) -> Bool { @targets.is_empty() }

pub spec fn Skips.has(self, from: State, to: State) -> Bool {
  @targets.get(from) is some(states) and states.has(to)
}

// Whether any number of skips, which may be none, lead from one state to the other.
pub spec fn Skips.lead(self, from: State, to: State) -> Bool {
  from == to or (not @is_empty() and any steps: Steps { @lead_within(from, to, steps.count) })
}

pub spec fn Skips.lead_within(self, from: State, to: State, steps: Int) -> Bool {
  decreases max(steps, 0)

  from == to
    or (steps > 0 and any last: State { @has(last, to) and @lead_within(from, last, steps - 1) })
}

pub fn Skips.new() -> Skips {
  claim result.is_empty()

  Skips {}
}

pub fn Skips.add(edit self, from: State, to: State) {
  claim every a: State, b: State {
    @has(a, b) == ((old self).has(a, b) or (a == from and b == to))
  }

  @targets.get_or_insert(from, []).push(to)
}

// Returns these states, and all that they lead to.
pub fn Skips.follow(self, take states: List<State>) -> IdSet {
  claim every to: State {
    result.ids.has(to) == any from in old states { @lead(from, to) }
  }

  if @is_empty() { return IdSet.of(states) }
  var found = Set.of(states), done: Size = 0
  while done < found.size {
    decreases Size.largest() - done

    if @targets.get(found.key_at(done)) is some(targets) { found.extend(targets) }
    done += 1
  }

  IdSet.of(found.into_list())
}
