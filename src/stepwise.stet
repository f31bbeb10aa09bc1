// Rules with marks or extensions, rewritten as plain rules that each take one step through a node.
//
// The set's own states are for whole trees. The states after those are *partial*, and are for a
// node that may get more children. `f(p*, q*) -> s` becomes these steps, where 1 and 2 are partial:
//
//     f -> 1   child(1, p) -> 1   skip(1) -> 2   child(2, q) -> 2   end(2) -> s
//
// A tree's symbols have no children here, so they can't be mistaken for the names of steps.

import ./id_set { IdSet }
import ./mark { Mark, mark_at }
import ./rule_index { State, Transition, are_below, has_states_below }

pub const child_step = "child"
pub const skip_step = "skip"
pub const wait_step = "wait"
pub const end_step = "end"

pub data Stepwise { whole_count: Size, state_count: Size, rules: List<Transition> }

// What a step starts from: a bare symbol, a node's state, or a node's state and its next child's.
pub type Source = symbol(Text) | node(State) | child(State, State)

// The steps so far, as the sources of each state. The whole states come first, and then a partial
// twin of each, for extensions to go on from.
type Draft {
  whole_count: Size,
  sources: List<List<Source>>,

  // Rules that begin alike share their partial states, by what each was made from.
  plain: Map<Source, State> = Map(),
  marked: Map<(Source, State, Mark), State> = Map(),
}

// A state that's only extended isn't given to whole trees unless it's `wanted`, since it would tell
// apart trees that no rule can.
internal fn Stepwise.new(rules: [Transition], whole_count: Size, wanted: [State]) -> Stepwise {
  proved require has_states_below(rules, whole_count) and are_below(wanted, whole_count)
  proved require whole_count <= Size.max_items()

  extended = IdSet.of(rules.filter_map(rule => rule.extends))
  var draft = Draft { whole_count, sources: List.filled(2 * whole_count, List<Source>()) }
  for rule in rules { draft.add_rule(rule, extended.has(rule.state)) }
  for state in IdSet.of(rules.flat_map(rule => rule.children) + wanted).ids {
    if extended.has(state) { draft.sources[state].push(:node(whole_count + state)) }
  }

  Stepwise { whole_count, state_count: draft.sources.size, rules: draft.steps() }
}

fn Draft.add_rule(edit self, rule: Transition, is_extended: Bool) {
  var source = if rule.extends is some(state) {
    Source.node(@whole_count + state)
  } else {
    Source.symbol(rule.symbol)
  }

  for i, child in rule.children {
    source = match mark_at(rule.marks, i) {
      :one => :child(@state_of(source), child)
      else => :node(@state_after(source, child, mark_at(rule.marks, i)))
    }
  }

  if is_extended { return @sources[@whole_count + rule.state].push(source) }
  last = @state_of(source)
  @sources[rule.state].push(:node(last))
}

// Returns a partial state for just the nodes that come from this source.
fn Draft.state_of(edit self, source: Source) -> State {
  if source is :node(state) { return state }
  state = copy @plain.get_or_insert(source, @sources.size)
  if state == @sources.size { @sources.push([source]) }
  state
}

// Returns a partial state for the nodes that come from this source, and then have a marked child.
fn Draft.state_after(edit self, source: Source, child: State, mark: Mark) -> State {
  key = (source, child, mark)
  if @marked.get(key) is some(known) { return known }

  before = if mark == :any_number { @sources.size } else { @state_of(source) }
  state = @sources.size
  fewest = if mark.may_be_absent { source } else { Source.child(before, child) }
  @sources.push([fewest, :child(if mark.may_repeat { state } else { before }, child)])
  @marked[key] = state
  state
}

fn Draft.steps(self) -> List<Transition> {
  var steps = List<Transition>()
  for state, sources in @sources {
    for source in sources { steps.push(step(source, state, state < @whole_count)) }
  }

  steps
}

fn step(source: Source, state: State, is_whole: Bool) -> Transition {
  match source {
    :symbol(symbol) => Transition { symbol, children: [], state }
    :node(node) => unary(if is_whole { end_step } else { skip_step }, node, state)
    :child(node, child) => Transition { symbol: child_step, children: [node, child], state }
  }
}

// Two sets take their steps through a node together, but each skips by itself. So the one that
// leads calls its skips `wait`, and the one that follows stays where it is for those.
pub fn Stepwise.leading(self) -> Stepwise {
  rules =
    @rules.map(rule => if is_skip(rule) { Transition { ..rule, symbol: wait_step } } else { rule })
  Stepwise { ..self, rules }
}

pub fn Stepwise.following(self) -> Stepwise {
  partial = IdSet.of(@rules.map(rule => rule.state)).ids.filter(state => state >= @whole_count)
  Stepwise { ..self, rules: @rules + partial.map(state => unary(wait_step, state, state)) }
}

// The same as `leading`, but this also stays where it is while the other set skips.
//
// It only does so once its own skips are over, or an intersection would have a state for each order
// that they can come in, and those would multiply with each further intersection. So a state that
// has skips gets a twin, where a node first arrives, and which has them instead.
pub fn Stepwise.taking_turns(self) -> Stepwise {
  var can_skip = List.filled(@state_count, false), can_step = List.filled(@state_count, false)
  for rule in @rules {
    from = rule.children.first() else continue
    if is_skip(rule) { can_skip[from] = true } else { can_step[from] = true }
  }

  arrivals = List.filled_by(
    @state_count,
    state => State(if can_skip[state] { @state_count + state } else { state }),
  )
  var rules = @rules.map(rule => arriving(rule, arrivals))
  for state, arrival in arrivals {
    if not can_step[state] { continue }
    if arrival != state { rules.push(unary(wait_step, arrival, state)) }
    rules.push(unary(skip_step, state, state))
  }

  Stepwise { whole_count: @whole_count, state_count: 2 * @state_count, rules }
}

fn arriving(rule: Transition, arrivals: [State]) -> Transition {
  if is_skip(rule) {
    return unary(wait_step, arrivals[rule.children[0]], arrivals[rule.state])
  }

  Transition { ..rule, state: arrivals[rule.state] }
}

pub fn is_skip(rule: Transition) -> Bool { rule.children.size == 1 and rule.symbol == skip_step }

fn unary(symbol: Str, from: State, to: State) -> Transition {
  Transition { symbol, children: [from], state: to }
}

// Returns the leaf or the extension that means what a step does.
pub fn as_listed(rule: Transition) -> Transition {
  extended = rule.children.first() else return rule
  Transition { symbol: "", children: rule.children[1..], state: rule.state, extends: extended }
}
