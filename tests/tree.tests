import big
import tree_automata { Node, Tree }

test "a tree gives back its symbol and children" {
  product = Tree("mul", [Tree.leaf("x"), Tree.leaf("y")])
  sum = Tree("add", [product, Tree.leaf("x")])
  expect sum.symbol() == "add"
  expect sum.children() == [product, Tree.leaf("x")]
  expect sum.node_count() == big.Nat.from_u64(5)
}

test "trees are equal however their nodes were listed" {
  (x, y) = (Tree.leaf("x"), Tree.leaf("y"))
  listed = Tree.of_nodes([
    Node { symbol: "y" },
    Node { symbol: "unused" },
    Node { symbol: "x" },
    Node { symbol: "x" },
    Node { symbol: "f", children: [2, 0, 3] },
  ])

  expect listed == Tree("f", [x, y, x])
  expect listed != Tree("f", [x, x, y])
  expect listed.nodes.size == 3
}

test "nodes that don't make a tree are refused" {
  expect Tree.of_nodes([]) fails :empty
  expect Tree.of_nodes([
    Node { symbol: "x" },
    Node { symbol: "f", children: [0, each(1, 2)] },
  ]) fails :child_not_earlier(1)
}

test "a count can be larger than an Int" {
  var tree = Tree.leaf("x")
  for _ in 0..100 { tree = Tree("f", [tree, tree]) }
  expect tree.nodes.size == 101
  expect "{tree.node_count()}" == "2535301200456458802993406410751"
}
