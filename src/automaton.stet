// A set of trees, as a bottom-up tree automaton that may be nondeterministic.

part alphabet
part automaton_text
part difference
part example
part found_tree
part frontier
part inclusion
part intersection
part machine
part search
part trim
part union
part proofs/alphabet, proofs/difference, proofs/found_tree, proofs/frontier, proofs/intersection
part proofs/machine, proofs/names, proofs/search, proofs/trim, proofs/union, proofs/union_names
part proofs/useful

import big
import scan { ParseError }
import ./candidates { Candidate, Kept, Origin, Spot }
import ./depth { Depth }
import ./flags { are_flagged, is_flagged }
import ./graph { is_closed_under, reachable }
import ./id_set { IdSet, are_below }
import ./joins { Joins, are_linked, can_skip }
import ./mark { Mark, are_same_marks, are_tidy, mark_at, tidied }
import ./meaning {
  Row, allows, are_all_plain, can_get, can_have, can_match, fits_within, gets_within, gives_within,
  has_a_tree, has_a_tree_within, have_trees, is_accepted, is_made_of, is_useful_within, last_rule,
  match_before, match_gives_state, match_skips, match_starts, match_takes_child, matches_within,
  mentions, mirrors, needed_by, plain_rules_mean_the_same, same_trees_have_same_states,
  simulation_keeps_runs, stands_for, width,
}
import ./numbering { Subset, are_stored, is_stored }
import ./pairs { Pairs }
import ./rule_index { PrefixId, RuleIndex, applies, is_reverse_of, reverse_links_are_right }
import ./skips { Skips, one_more_skip_leads, skips_stay_within }
import ./stepwise {
  Stepwise, are_listed_as, are_steps, can_follow, can_take_turns, child_step, comes_from,
  comes_within, end_step, is_at, is_at_within, is_end, is_skip, is_step, is_wait, last_step,
  listing_is_exact, never_skip, same_trees_take_same_steps, skips_in, source_of, stays,
  step_is_taken, waits_in, waits_stay,
}
import ./subsets { Reached, Subsets }
import ./symbol { Symbol }
import ./syntax { Tokens }
import ./transition { State, Transition, has_states_below, symbol_of }
import ./tree {
  Node, Tree, are_children_first, part_is_no_larger, same_trees_are_as_large, size_adds_up, size_at,
  size_with, total_size,
}

// A node with this symbol, whose children can have these states, can have this state.
pub data Rule {
  symbol: Text,
  children: List<Text> = [],
  state: Text,

  // The mark of each child. A child past the end of this list is unmarked.
  marks: List<Mark> = [],

  // If this is true, `symbol` names a state. The rule applies to a node that could have that state
  // without its last few children, which are the ones that `children` describes.
  extends: Bool = false,
}

// A state is a position in `names`.
pub type Automaton {
  names: List<Text>,
  accepting: IdSet,
  machine: Machine,

  // The rules that it lists, if its machine has steps in place of them.
  written: List<Transition> = [],
}
  claim has_states_below(
    if @machine.is_stepwise { @written } else { @machine.index.rules },
    @names.size,
  ) and are_below(@accepting.ids, @names.size)
  claim @machine.accepting == @accepting
  claim if @machine.is_stepwise {
    @machine.runs(@written, @names.size) and waits_stay(@machine.index.rules)
  }
  // No two states have the same name, or the set's rules would be listed with them merged.
  claim are_distinct(@names)

spec fn are_distinct(names: [Text]) -> Bool {
  every a in 0..names.size, b in 0..names.size {
    if names[a] == names[b] { a == b }
  }
}

// The work stopped at this limit, so the answer isn't known.
pub type OverBudget = states(Size) | rules(Size)

pub spec fn OverBudget.is_one_of(self, max_states: Size?, max_rules: Size?) -> Bool {
  match self {
    :states(limit) => max_states == limit
    :rules(limit) => max_rules == limit
  }
}

OverBudget is Shown {
  fn text(self) -> Text {
    match self {
      :states(limit) => "no answer within max_states, which is {limit}"
      :rules(limit) => "no answer within max_rules, which is {limit}"
    }
  }
}

// Returns the set of the trees whose root can have one of the accepting states.
pub fn Automaton.new(rules: [Rule], accepting: [Text]) -> Automaton {
  claim every tree: Tree { result.has(tree) == is_accepted(rules, accepting, tree) }
  claim result.is_made_from(rules, accepting)
  claim every rule in result.transitions() { are_tidy(rule.marks, rule.children.size) }

  var numbers = Map<Text, State>(), distinct = Set<Transition>()
  for done, rule in rules {
    invariant is_in_order(numbers)
      and are_same_rules(rules[..done], distinct.keys(), names_in(numbers))
    invariant every kept in distinct.keys() { are_tidy(kept.marks, kept.children.size) }

    distinct.put(numbered_rule(edit numbers, rule))
  }

  accepting_states = IdSet.of(all_numbered(edit numbers, accepting))
  set = Automaton.of(numbers.keys(), distinct.into_list(), accepting_states)
  prove set.names == names_in(numbers)
  prove set.is_made_from(rules, accepting)
  prove every tree: Tree { set.has(tree) == is_accepted(rules, accepting, tree) } by {
    naming_is_exact(set, rules, accepting, tree)
  }

  set
}

fn Automaton.of(
  take names: List<Text>,
  take rules: List<Transition>,
  take accepting: IdSet,
) -> Automaton {
  proved require are_distinct(names)
  proved require has_states_below(rules, names.size) and are_below(accepting.ids, names.size)
  claim result.names == old names and result.transitions() == old rules
  claim result.accepting == old accepting

  if rules.all(rule => rule.is_plain()) {
    return Automaton { machine: Machine(names.size, rules, accepting), names, accepting }
  }

  // `node_states` reports every state, so all are wanted.
  states = List.filled_by(names.size, state => State(state))
  steps = Stepwise(rules, names.size, states)
  machine = Machine.of_steps(steps, accepting)
  Automaton { machine, names, accepting, written: rules }
}

// Returns the rules that it lists.
fn Automaton.transitions(self) -> [Transition] {
  if @machine.is_stepwise { @written } else { @machine.index.rules }
}

fn numbered(edit numbers: Map<Text, State>, name: Str) -> State {
  proved require is_in_order(numbers)
  claim is_in_order(numbers) and names_in(old numbers).is_prefix_of(names_in(numbers))
  claim result < numbers.size and names_in(numbers)[result] == name

  numbers.get_or_insert(name, numbers.size)
}

fn all_numbered(edit numbers: Map<Text, State>, names: [Text]) -> List<State> {
  proved require is_in_order(numbers)
  claim is_in_order(numbers) and names_in(old numbers).is_prefix_of(names_in(numbers))
  claim are_names_of(names, result, names_in(numbers))

  var states = List<State>()
  for name in names { states.push(numbered(edit numbers, name)) }

  states
}

fn numbered_rule(edit numbers: Map<Text, State>, rule: Rule) -> Transition {
  proved require is_in_order(numbers)
  claim is_in_order(numbers) and names_in(old numbers).is_prefix_of(names_in(numbers))
  claim spells(rule, result, names_in(numbers)) and are_tidy(result.marks, rule.children.size)

  extends: State? = if rule.extends { numbered(edit numbers, rule.symbol) } else { none }
  children = all_numbered(edit numbers, rule.children)
  state = numbered(edit numbers, rule.state)
  marks = tidied(rule.marks, children.size)
  Transition {
    symbol: if rule.extends { "" } else { rule.symbol },
    children,
    state,
    marks,
    extends,
  }
}

// Returns the name of every state.
pub fn Automaton.states(self) -> List<Text> {
  claim result == @names and are_distinct(result)

  @names
}

pub fn Automaton.accepting_states(self) -> List<Text> { @names_of(@accepting.ids) }

// Returns each distinct rule, in the order that they were given.
pub fn Automaton.rules(self) -> List<Rule> {
  claim result.size == @transitions().size
  claim every i, transition in @transitions() {
    spells(result[i], transition, @names) and result[i].marks == transition.marks
  }

  @transitions().map(rule => {
    Rule {
      symbol: if rule.extends is some(extended) { @names[extended] } else { rule.symbol },
      children: @names_of(rule.children),
      state: @names[rule.state],
      marks: rule.marks,
      extends: rule.extends is not none,
    }
  })
}

fn Automaton.names_of(self, states: [State]) -> List<Text> {
  proved require are_below(states, @names.size)
  claim are_names_of(result, states, @names)

  states.map(state => @names[state])
}

// However a set was made, the rules and accepting states that it lists describe just its trees.
pub proof fn listed_rules_are_exact(set: Automaton, tree: Tree) {
  claim set.has(tree) == is_accepted(set.rules(), set.accepting_states(), tree)

  naming_is_exact(set, set.rules(), set.accepting_states(), tree)
}

// A set lists the rules and accepting states that it was given, and no others. Only the `:one`s
// at the end of a list of marks, or marks that have no child, may differ.
pub proof fn given_rules_are_listed(rules: [Rule], accepting: [Text], rule: Rule, state: Text) {
  claim Automaton(rules, accepting).rules().has(rule)
    == (are_tidy(rule.marks, rule.children.size) and any given in rules {
      rule == Rule { ..given, marks: rule.marks }
        and are_same_marks(rule.marks, given.marks, rule.children.size)
    })

  claim Automaton(rules, accepting).accepting_states().has(state) == accepting.has(state)
}

// Whether the tree is in the set: the rules can give its root an accepting state.
pub spec fn Automaton.has(self, tree: Tree) -> Bool {
  any state in @accepting.ids {
    can_get(
      @transitions(),
      tree.nodes,
      tree.nodes.size - 1,
      width(tree.nodes, tree.nodes.size - 1),
      state,
    )
  }
}

pub fn Automaton.accepts(self, tree: Tree) -> Bool {
  claim result == @has(tree)

  proof machine_is_exact(self, tree)
  @accepting.has_any(@machine.run(tree)[tree.nodes.size - 1].set.value)
}

// Returns the states that each of `tree.nodes` can have. A rejected tree goes wrong at the first
// node that has none, or else at the root.
pub fn Automaton.node_states(self, tree: Tree) -> List<List<Text>> {
  claim result.size == tree.nodes.size
  claim every listed in result {
    every name in listed { @names.has(name) }
  }

  claim every at in 0..result.size, state in 0..@names.size {
    result[at].has(@names[state])
      == can_get(@transitions(), tree.nodes, at, width(tree.nodes, at), state)
  }

  sets = @machine.run(tree)
  proof found_states_have_names(self, sets, tree)
  sets.map(states => @names_of(states.set.ids))
}

// Returns the set whose rules two machines have made. If they're steps, each is listed as one rule.
fn combined(
  state_count: Size,
  take rules: List<Transition>,
  take accepting: IdSet,
  is_stepwise: Bool,
) -> Automaton {
  proved require has_states_below(rules, state_count) and are_below(accepting.ids, state_count)
  proved require every rule in rules {
    rule.is_plain() and if is_stepwise { rule.children.size <= 2 }
  }

  claim result.names.size == state_count and result.transitions().size == (old rules).size
  claim every tree: Tree {
    result.has(tree) == run_accepts(old rules, is_stepwise, (old accepting).ids, tree)
  }

  if is_stepwise { rules = rules.map(rule => stepwise.as_listed(rule)) }
  set = Automaton.of(fresh_names(state_count), rules, accepting)
  prove every tree: Tree {
    set.has(tree) == run_accepts(old rules, is_stepwise, set.accepting.ids, tree)
  } by {
    combined_set_is_exact(set, old rules, is_stepwise, tree)
  }

  set
}

// Names states that each stand for several. Names made from theirs would grow with each operation.
fn fresh_names(count: Size) -> List<Text> {
  claim result.size == count and are_distinct(result)

  List.filled_by(count, state => "q{state}")
}
