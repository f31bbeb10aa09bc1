// Sets of trees, described by rules that give a node a state from its symbol and its children's
// states.

pub module

// No rules, tree or text that a caller passes in can crash or hang their program.
must not panic
must terminate

import scan
import ./src/automaton
import ./src/mark
import ./src/symbol
import ./src/tree

pub type Automaton = automaton.Automaton
pub type Rule = automaton.Rule
pub type Mark = mark.Mark
pub type Symbol = symbol.Symbol
pub type Inclusion = automaton.Inclusion
pub type OverBudget = automaton.OverBudget

pub type Tree = tree.Tree
pub type Node = tree.Node
pub type BadNodes = tree.BadNodes
pub type ParseError = scan.ParseError
