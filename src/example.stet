part of automaton

// Returns a tree with the fewest nodes, or none if the set is empty.
//
// This takes no budget. Its search visits each rule once, but the tree is then run through
// `accepts`, which can take gigabytes if thousands of its subtrees each have thousands of states.
pub fn Automaton.smallest_example(self) -> Tree? {
  claim if result is some(example) { @has(example) }
  claim if result is some(example) {
    every tree: Tree {
      if @has(tree) { example.size() <= tree.size() }
    }
  }

  claim if result is none {
    every tree: Tree { not @has(tree) }
  }

  nothing = Automaton.of([], [], IdSet.of([]))
  smallest_outside(self, nothing, none) catch _ { panic("a search with no budget can't exceed it") }
}
