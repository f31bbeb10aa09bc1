import big
import random
import tree_automata { Node, Tree }
import ./model { Term }

test "a tree gives back its symbol and children" {
  product = Tree("mul", [Tree.leaf("x"), Tree.leaf("y")])
  sum = Tree("add", [product, Tree.leaf("x")])
  expect sum.symbol() == "add"
  expect sum.children() == [product, Tree.leaf("x")]
  expect sum.node_count() == big.Nat.from_u64(5)
}

test "trees are equal however their nodes were listed" {
  (x, y) = (Tree.leaf("x"), Tree.leaf("y"))
  listed = Tree.of_nodes([
    Node { symbol: "y" },
    Node { symbol: "unused" },
    Node { symbol: "x" },
    Node { symbol: "x" },
    Node { symbol: "f", children: [2, 0, 3] },
  ])

  expect listed == Tree("f", [x, y, x])
  expect listed != Tree("f", [x, x, y])
  expect listed.nodes.size == 3
}

test "nodes that don't make a tree are refused" {
  expect Tree.of_nodes([]) fails :empty
  expect Tree.of_nodes([
    Node { symbol: "x" },
    Node { symbol: "f", children: [0, each(1, 2)] },
  ]) fails :child_not_earlier(1)
}

test "a count can be larger than an Int" {
  var tree = Tree.leaf("x")
  for _ in 0..100 { tree = Tree("f", [tree, tree]) }
  expect tree.nodes.size == 101
  expect "{tree.node_count()}" == "2535301200456458802993406410751"
}

// Lists a term's nodes with nothing shared, and with each node's children in a random order.
fn add_nodes(term: Term, edit nodes: List<Node>, edit rng: random.Rng) -> Size {
  var order = List.filled_by(term.children.size, i => i)
  var children = List.filled(term.children.size, Size(0))
  rng.shuffle(edit order)
  for i in order {
    children[i] = add_nodes(term.children[i], edit nodes, edit rng)
  }

  nodes.push(Node { symbol: term.symbol, children })
  nodes.size - 1
}

test "a tree has one list of nodes however it's built, with no subtree twice" (seed: u64) {
  var rng = random.new(seed), terms = model.terms_up_to(3)
  for _ in 0..8 {
    children = List.filled_by(1 + rng.below(3), _ => terms[terms.size - 1 - rng.below(6)])
    term = Term { symbol: "f", children }
    var nodes = List<Node>()
    _ = add_nodes(term, edit nodes, edit rng)
    tree = Tree.of_nodes(nodes)
    expect tree == term.tree() and Term.of(tree) == term
    expect Set.of(tree.nodes).size == tree.nodes.size
    terms.push(term)
  }
}
