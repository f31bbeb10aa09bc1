// The states that a node has just by having others, with no more children. See stepwise.stet.

import ./depth { Depth }
import ./id_set { IdSet }
import ./transition { State }

pub type Skips { targets: Map<State, List<State>> = Map() }

pub fn Skips.is_empty(self) -> Bool { @targets.is_empty() }

pub spec fn Skips.has(self, from: State, to: State) -> Bool {
  @targets.get(from) is some(states) and states.has(to)
}

// Whether any number of skips, which may be none, lead from one state to the other.
pub spec fn Skips.lead(self, from: State, to: State) -> Bool {
  from == to or (not @is_empty() and any depth: Depth { @lead_within(from, to, depth.count) })
}

pub spec fn Skips.lead_within(self, from: State, to: State, depth: Int) -> Bool {
  decreases max(depth, 0)

  from == to
    or (depth > 0 and any last: State { @has(last, to) and @lead_within(from, last, depth - 1) })
}

pub fn Skips.new() -> Skips {
  claim result.is_empty()

  Skips {}
}

pub fn Skips.add(edit self, from: State, to: State) {
  claim every a: State, b: State {
    @has(a, b) == ((old self).has(a, b) or (a == from and b == to))
  }

  @targets.get_or_insert(from, []).push(to)
}

// Returns these states, and all that they lead to.
pub fn Skips.follow(self, take states: List<State>) -> IdSet {
  claim every to: State {
    result.ids.has(to) == any from in old states { @lead(from, to) }
  }

  if @is_empty() { return IdSet.of(states) }
  var found = Set.of(states), done: Size = 0
  while done < found.size {
    invariant done <= found.size and every from in states { found.has(from) }
    invariant every to in found {
      any from in states { @lead(from, to) }
    }

    invariant every i in 0..done, to: State {
      if @has(found.key_at(i), to) { found.has(to) }
    }

    decreases Size.largest() - done

    prove every from in states, to: State {
      if @lead(from, found.key_at(done)) and @has(found.key_at(done), to) { @lead(from, to) }
    } by {
      one_more_skip_leads(self, from, found.key_at(done), to)
    }

    if @targets.get(found.key_at(done)) is some(targets) { found.extend(targets) }
    done += 1
  }

  prove every from in states, to: State, depth: Depth {
    if @lead_within(from, to, depth.count) { found.has(to) }
  } by {
    skips_stay_within(self, state => found.has(state), from, depth.count)
  }

  IdSet.of(found.into_list())
}

pub proof fn one_more_skip_leads(skips: Skips, from: State, last: State, to: State) {
  require skips.lead(from, last) and skips.has(last, to)
  claim skips.lead(from, to)

  prove every depth: Depth {
    if skips.lead_within(from, last, depth.count) { skips.lead(from, to) }
  } by {
    prove skips.lead_within(from, to, Depth { count: max(depth.count, 0) + 1 }.count)
  }
}

pub proof fn skips_stay_within(skips: Skips, holds: fn(State) -> Bool, from: State, depth: Int) {
  require holds(from)
  require every a: State, b: State {
    if holds(a) and skips.has(a, b) { holds(b) }
  }

  claim every to: State {
    if skips.lead_within(from, to, depth) { holds(to) }
  }

  decreases max(depth, 0)

  if depth > 0 { skips_stay_within(skips, holds, from, depth - 1) }
}
