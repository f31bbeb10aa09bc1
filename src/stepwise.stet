// Rules with marks or extensions, rewritten as plain rules that each take one step through a node.
//
// The set's own states are for whole trees. The states after those are *partial*, and are for a
// node that may get more children. `f(p*, q*) -> s` becomes these steps, where 1 and 2 are partial:
//
//     f -> 1   child(1, p) -> 1   skip(1) -> 2   child(2, q) -> 2   end(2) -> s
//
// A tree's symbols have no children here, so they can't be mistaken for the names of steps.

part proofs/draft, proofs/steps, proofs/turns

import ./depth { Depth }
import ./id_set { IdSet, are_below }
import ./mark { Mark, mark_at }
import ./meaning {
  are_all_plain, can_get, can_match, gets_within, last_child_gets, last_rule, match_before,
  match_gives_state, match_skips, match_starts, match_takes_child, matches_within, width,
}
import ./transition { State, Transition, has_states_below }
import ./tree { Node, Tree, is_same_tree }

pub const child_step = "child"
pub const skip_step = "skip"
pub const wait_step = "wait"
pub const end_step = "end"

pub type Stepwise {
  pub readonly whole_count: Size,
  pub readonly state_count: Size,
  pub readonly rules: List<Transition>,
}
  claim @whole_count <= @state_count and has_states_below(@rules, @state_count)
  claim are_steps(@rules, @whole_count)

// What a step starts from: a bare symbol, a node's state, or a node's state and its next child's.
pub type Source = symbol(Text) | node(State) | child(State, State)

// The steps so far, as the sources of each state. The whole states come first, and then a partial
// twin of each, for its rules to end in and for extensions to go on from.
type Draft {
  whole_count: Size,
  sources: List<List<Source>>,

  // Rules that begin alike share their partial states, by what each was made from.
  plain: Map<Source, State> = Map(),
  marked: Map<(Source, State, Mark), State> = Map(),
  trails: ProofOnly<List<Trail>> = proof_only([]),
}

// A state that's no rule's child needn't be given to whole trees unless it's `wanted`, and would
// tell apart trees that no rule can.
internal fn Stepwise.new(rules: [Transition], whole_count: Size, wanted: [State]) -> Stepwise {
  proved require has_states_below(rules, whole_count) and are_below(wanted, whole_count)
  proved require whole_count <= Size.max_items()
  claim result.whole_count == whole_count and result.is_alone()
  claim every state in wanted, tree: Tree, at: Size {
    result.gives(tree, at, state) == can_get(rules, tree.nodes, at, width(tree.nodes, at), state)
  }

  extended = IdSet.of(rules.filter_map(rule => rule.extends))
  var draft = Draft { whole_count, sources: List.filled(2 * whole_count, List<Source>()) }
  for done, rule in rules {
    // Each rule leaves one trail, which is what ties the steps to the rules.
    invariant draft.has_trails_for(rules[..done], extended.ids)

    draft.add_rule(rule, extended.has(rule.state))
  }

  used = IdSet.of(rules.flat_map(rule => rule.children) + wanted)
  for done, state in used.ids {
    invariant every earlier in used.ids[..done] { draft.can_end(earlier) }

    draft.end_twin(state)
  }

  steps = Stepwise { whole_count, state_count: draft.sources.size, rules: draft.steps() }
  spec whole = Rewriting { rules, extended: extended.ids, draft, steps: steps.rules }
  prove every rule in rules {
    every child in rule.children { used.ids.has(child) }
  }

  prove whole.is_valid()
  prove every state in wanted, tree: Tree, at: Size {
    steps.gives(tree, at, state) == can_get(rules, tree.nodes, at, width(tree.nodes, at), state)
  } by {
    rewriting_is_exact(whole, tree.nodes, at, width(tree.nodes, at), state)
  }

  steps
}

fn Draft.add_rule(edit self, rule: Transition, is_extended: Bool) {
  proved require @is_valid() and has_states_below([rule], @whole_count)
  claim @is_valid() and @whole_count == old @whole_count
  claim (old @trails).is_prefix_of(@trails) and @trails.size == (old @trails).size + 1
  claim @trails[@trails.size - 1].rule == rule
    and @trails[@trails.size - 1].is_extended == is_extended

  var source = first_source(rule, @whole_count)
  spec var passed: [Source] = [source]
  for i, child in rule.children {
    invariant passed.size == i + 1 and passed[i] == source and @is_path(rule, passed)

    source = @source_after(source, child, mark_at(rule.marks, i))
    spec passed = passed + [source]
  }

  @finish(source, rule.state, is_extended, proof_only(Trail { rule, sources: passed, is_extended }))
}

fn first_source(rule: Transition, whole_count: Size) -> Source {
  proved require if rule.extends is some(state) { whole_count + state <= Size.largest() }

  if rule.extends is some(state) { :node(whole_count + state) } else { :symbol(rule.symbol) }
}

fn Draft.source_after(edit self, source: Source, child: State, mark: Mark) -> Source {
  proved require @is_valid() and @knows(source) and child < @whole_count
  claim @is_grown_from(old self) and @knows(result) and @is_after(result, source, child, mark)

  if mark == :one {
    :child(@state_of(source), child)
  } else {
    :node(@state_after(source, child, mark))
  }
}

// Gives a rule's state to the nodes that come from its last source. They go by way of its twin, so
// that it doesn't matter which rule they took, unless that would only add a skip.
fn Draft.finish(
  edit self,
  source: Source,
  state: State,
  is_extended: Bool,
  trail: ProofOnly<Trail>,
) {
  proved require @is_valid() and @knows(source) and state < @whole_count
  proved require @is_trail(trail)
    and trail.ends_with(state, source)
    and trail.is_extended == is_extended
  claim @is_valid() and @whole_count == old @whole_count and @trails == old @trails + [trail]

  target = if source is :node(_) and not is_extended { state } else { @whole_count + state }
  @sources[target].push(source)

  @trails = proof_only(@trails + [trail])
}

fn Draft.end_twin(edit self, state: State) {
  proved require @is_valid() and state < @whole_count
  claim @is_valid() and @whole_count == old @whole_count and @trails == old @trails
  claim every other: State {
    if other == state or (old self).can_end(other) { @can_end(other) }
  }

  twin = @whole_count + state
  if not @sources[twin].is_empty() { @sources[state].push(:node(twin)) }
}

// Returns a partial state for just the nodes that come from this source.
fn Draft.state_of(edit self, source: Source) -> State {
  proved require @is_valid() and @knows(source)
  claim @is_grown_from(old self) and @stands_for(result, source)
  claim @whole_count <= result < @sources.size

  if source is :node(state) { return state }
  state = copy @plain.get_or_insert(source, @sources.size)
  if state == @sources.size { @sources.push([source]) }
  state
}

// Returns a partial state for the nodes that come from this source, and then have a marked child.
fn Draft.state_after(edit self, source: Source, child: State, mark: Mark) -> State {
  proved require @is_valid() and @knows(source) and child < @whole_count and mark != :one
  claim @is_grown_from(old self) and @is_after_mark(result, source, child, mark)

  key = (source, child, mark)
  if @marked.get(key) is some(known) { return known }

  before = if mark == :any_number { @sources.size } else { @state_of(source) }
  state = @sources.size
  fewest = if mark.may_be_absent { source } else { Source.child(before, child) }
  @sources.push([fewest, :child(if mark.may_repeat { state } else { before }, child)])
  @marked[key] = state
  state
}

fn Draft.steps(self) -> List<Transition> {
  proved require @is_valid()
  claim has_states_below(result, @sources.size) and are_steps(result, @whole_count)
  claim never_wait(result) and are_steps_for(result, @sources)

  var steps = List<Transition>()
  for state, sources in @sources {
    for source in sources { steps.push(step(source, state, state < @whole_count)) }
  }

  steps
}

fn step(source: Source, state: State, is_whole: Bool) -> Transition {
  match source {
    :symbol(symbol) => Transition { symbol, children: [], state }
    :node(node) => unary(if is_whole { end_step } else { skip_step }, node, state)
    :child(node, child) => Transition { symbol: child_step, children: [node, child], state }
  }
}

// Two sets take their steps through a node together, but each skips by itself. So the one that
// leads calls its skips `wait`, and the one that follows stays where it is for those.
internal fn Stepwise.leading(self) -> Stepwise {
  claim result.is_like(self) and never_skip(result.rules)

  rules =
    @rules.map(rule => if is_skip(rule) { Transition { ..rule, symbol: wait_step } } else { rule })
  renamed = Stepwise { ..self, rules }
  proof same_steps_are_alike(renamed, self)
  renamed
}

internal fn Stepwise.following(self) -> Stepwise {
  proved require @is_alone()
  claim result.is_like(self) and can_follow(result.rules, @whole_count)

  var waits = List<Transition>()
  states = IdSet.of(@rules.map(rule => rule.state))
  for done, state in states.ids {
    invariant every rule in waits {
      rule.is_plain()
        and is_wait(rule)
        and stays(rule)
        and @whole_count <= rule.state < @state_count
    }

    invariant every earlier in states.ids[..done] {
      earlier < @whole_count or waits_in(waits, earlier)
    }

    if state >= @whole_count { waits.push(unary(wait_step, state, state)) }
  }

  waiting = Stepwise { ..self, rules: @rules + waits }
  prove every rule in @rules { states.ids.has(rule.state) }
  proof same_steps_are_alike(waiting, self)
  waiting
}

// The same as `leading`, but this also stays where it is while the other set skips.
//
// It only does so once its own skips are over, or an intersection would have a state for each order
// that they can come in, and those would multiply with each further intersection. So a state that
// has skips gets a twin, where a node first arrives, and which has them instead.
internal fn Stepwise.taking_turns(self) -> Stepwise {
  proved require @is_alone()
  claim result.is_like(self) and can_take_turns(result.rules)

  can_skip = @states_before(skips: true)
  arrivals = List.filled_by(@state_count, state => {
    State(if can_skip[state] { @state_count + state } else { state })
  })

  can_step = @states_before(skips: false)
  var added = List<Transition>()
  for state, arrival in arrivals {
    invariant every rule in added { @is_added(rule, arrivals) }
    invariant every done in 0..state {
      if can_step[done] { lets_other_skip(added, done, arrivals[done]) }
    }

    if not can_step[state] { continue }
    if arrival != state { added.push(unary(wait_step, arrival, state)) }
    added.push(unary(skip_step, state, state))
  }

  rules = @rules.map(rule => arriving(rule, arrivals)) + added
  proof turns_are_steps(self, rules, arrivals)
  turns = Stepwise { whole_count: @whole_count, state_count: 2 * @state_count, rules }
  proof turns_are_alike(turns, self, arrivals)
  turns
}

// Says of each state whether a skip goes on from it, or else whether another step does.
fn Stepwise.states_before(self, skips: Bool) -> List<Bool> {
  claim result.size == @state_count
  claim every state in 0..@whole_count { not result[state] }
  claim every rule in @rules {
    if rule.children.size > 0 and is_skip(rule) == skips { result[rule.children[0]] }
  }

  var found = List.filled(@state_count, false)
  for rule in @rules {
    if rule.children.first() is some(from) and is_skip(rule) == skips { found[from] = true }
  }

  found
}

fn arriving(rule: Transition, arrivals: [State]) -> Transition {
  proved require rule.state < arrivals.size and are_below(rule.children, arrivals.size)
  claim is_arriving(result, rule, arrivals)

  if is_skip(rule) {
    return unary(wait_step, arrivals[rule.children[0]], arrivals[rule.state])
  }

  Transition { ..rule, state: arrivals[rule.state] }
}

pub fn is_skip(rule: Transition) -> Bool { rule.children.size == 1 and rule.symbol == skip_step }

fn unary(symbol: Str, from: State, to: State) -> Transition {
  Transition { symbol, children: [from], state: to }
}

// Returns the leaf or the extension that means what a step does.
pub fn as_listed(rule: Transition) -> Transition {
  claim if rule.is_plain() and rule.children.size <= 2 { is_listed_as(rule, result) }

  extended = rule.children.first() else return rule
  Transition { symbol: "", children: rule.children[1..], state: rule.state, extends: extended }
}
