// A compiler's author asks whether the code generator can take all that the desugaring pass
// produces.

import tree_automata { Automaton }

const budget = 10_000

const desugared = """
  name -> expr
  number -> expr
  add(expr, expr) -> expr
  call(expr) -> expr
  assign(expr) -> statement
  then(statement, statement) -> statement
  while(expr, statement) -> statement
  for(range, statement) -> statement  # Left over from before `for` was desugared.
  accept [statement]
  """

// A call can be anywhere but in a loop's condition.
const generator = """
  name -> simple
  number -> simple
  add(simple, simple) -> simple
  name -> expr
  number -> expr
  add(expr, expr) -> expr
  call(expr) -> expr
  assign(expr) -> statement
  then(statement, statement) -> statement
  while(simple, statement) -> statement
  accept [statement]
  """

// Every tree with no call in it.
const without_calls = """
  name -> any
  number -> any
  add(any, any) -> any
  assign(any) -> any
  then(any, any) -> any
  while(any, any) -> any
  accept [any]
  """

fn report(title: Str, produced: Automaton, accepted: Automaton, max_states: Size) {
  inclusion = produced.check_inclusion(accepted, max_states) catch e {
    return Console.print("{title}: unknown, {e}")
  }

  match inclusion {
    :holds => Console.print("{title}: all are accepted")
    :counterexample(tree) => Console.print("{title}: the generator rejects {tree}")
  }
}

fn main() {
  produced = Automaton.parse(desugared)
  accepted = Automaton.parse(generator)
  Console.print("Useless states: {produced.useless_states().join(", ")}")
  if produced.smallest_example() is some(tree) { Console.print("Smallest program: {tree}") }

  call_free = produced.intersection(Automaton.parse(without_calls), budget, budget)
  report("All programs", produced, accepted, budget)
  report("Programs with no calls", call_free, accepted, budget)
  report("All programs, on a tiny budget", produced, accepted, 3)
}
