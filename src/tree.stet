// Trees, stored as flat lists in which equal subtrees are shared.
//
// A hundred rules can describe a set whose smallest tree has 2^100 nodes, and a list of statements
// can be a million levels deep. So nothing here recurses, or visits a shared subtree twice.

part tree_text
part proofs/tree

import big
import scan { ParseError }
import ./syntax { Tokens }

// Each child is the position of an earlier node in the same list.
pub data Node { symbol: Text, children: List<Size> = [] }

// `nodes` has each distinct subtree once, in the order in which a walk from left to right finishes
// them, so the root is last and equal trees have equal lists.
pub type Tree { pub readonly nodes: List<Node> }
  claim @nodes.size > 0 and are_children_first(@nodes)

pub Tree is Equal

pub type BadNodes = empty | child_not_earlier(Size)

BadNodes is Shown {
  fn text(self) -> Text {
    match self {
      :empty => "a tree needs at least one node"
      :child_not_earlier(at) => "node {at} has a child that doesn't come before it"
    }
  }
}

// Whether two nodes, each in its own list, have the same symbol and the same trees as children.
pub spec fn is_same_tree(a: [Node], i: Size, b: [Node], j: Size) -> Bool {
  decreases i

  i < a.size
    and j < b.size
    and a[i].symbol == b[j].symbol
    and a[i].children.size == b[j].children.size
    and every n, child in a[i].children {
      child < i and b[j].children[n] < j and is_same_tree(a, child, b, b[j].children[n])
    }
}

// The number of nodes in the tree below a position, with a shared subtree counted each time.
pub spec fn size_at(nodes: [Node], at: Size) -> Int {
  if at < nodes.size { size_with(nodes, at, nodes[at].children.size) } else { 1 }
}

// The same, if that node had only its first `count` children.
pub spec fn size_with(nodes: [Node], at: Size, count: Size) -> Int {
  claim result >= 1
  decreases (at, count)

  if at >= nodes.size or count == 0 or count > nodes[at].children.size { return 1 }
  child = nodes[at].children[count - 1]
  size_with(nodes, at, count - 1)
    + if child < at { size_with(nodes, child, nodes[child].children.size) } else { 0 }
}

pub spec fn Tree.size(self) -> Int { size_at(@nodes, @nodes.size - 1) }

pub spec fn are_children_first(nodes: [Node]) -> Bool {
  every at, node in nodes {
    every child in node.children { child < at }
  }
}

fn first_out_of_order(nodes: [Node]) -> Size? {
  claim (result is none) == are_children_first(nodes)

  for at, node in nodes {
    if node.children.any(child => child >= at) { return at }
  }

  none
}

pub fn Tree.leaf(symbol: Str) -> Tree {
  claim result.nodes == [Node { symbol }]

  Tree { nodes: [Node { symbol }] }
}

// Whether the root has this symbol, and these trees as its children.
pub spec fn Tree.is_built_from(self, symbol: Str, children: [Tree]) -> Bool {
  root = @nodes[@nodes.size - 1]
  root.symbol == symbol and root.children.size == children.size and every i, child in children {
    is_same_tree(child.nodes, child.nodes.size - 1, @nodes, root.children[i])
  }
}

// Puts a new root above copies of the children. To build a large tree, use `of_nodes`.
pub fn Tree.new(symbol: Str, children: [Tree]) -> Tree {
  claim result.is_built_from(symbol, children)

  var nodes = List<Node>(), roots = List<Size>()
  for child in children {
    append_tree(edit nodes, child)
    roots.push(nodes.size - 1)
  }

  nodes.push(Node { symbol, children: roots })
  tree = subtree(nodes, nodes.size - 1)
  spec moved = tree.nodes[tree.nodes.size - 1].children
  prove every i, child in children {
    is_same_tree(child.nodes, child.nodes.size - 1, tree.nodes, moved[i])
  } by {
    spec root = nodes[nodes.size - 1].children[i]
    shifted_tree_is_same(child.nodes, child.nodes.size - 1, nodes, root)
    sameness_is_transitive(child.nodes, child.nodes.size - 1, nodes, root, tree.nodes, moved[i])
  }

  tree
}

fn append_tree(edit nodes: List<Node>, tree: Tree) {
  proved require are_children_first(nodes)
  claim are_children_first(nodes) and (old nodes).is_prefix_of(nodes)
  claim nodes.size == (old nodes).size + tree.nodes.size
  claim are_shifted(tree.nodes, (old nodes).size, nodes)

  offset = nodes.size
  for node in tree.nodes {
    nodes.push(Node { symbol: node.symbol, children: node.children.map(at => Size(at + offset)) })
  }
}

// Returns the tree whose root is the last node. Several nodes may have the same child.
pub fn Tree.of_nodes(nodes: [Node]) -> Tree fails BadNodes {
  claim succeeds == (nodes.size > 0 and are_children_first(nodes))
  claim if succeeds {
    is_same_tree(nodes, nodes.size - 1, result.nodes, result.nodes.size - 1)
  }

  if nodes.is_empty() { fail :empty }
  if first_out_of_order(nodes) is some(at) { fail :child_not_earlier(at) }
  subtree(nodes, nodes.size - 1)
}

// Returns the tree below `root`, in the one form that a Tree has.
internal fn subtree(nodes: [Node], root: Size) -> Tree {
  proved require root < nodes.size and are_children_first(nodes)
  claim is_same_tree(nodes, root, result.nodes, result.nodes.size - 1)

  var distinct = Map<Node, Size>(), moved_to = Map<Size, Size>()

  // Each entry is a node and how many of its children have been visited.
  var path: List<(Size, Size)> = [(root, 0)]
  spec var newest = root
  while path.pop() is some((at, visited)) {
    invariant is_in_order(distinct) and are_moved(nodes, moved_to, nodes_in(distinct))
    invariant is_open_path(path, nodes, root, moved_to)

    // The last copy's parent is still to be moved, and will be new too. So the root ends up last.
    invariant distinct.size == 0
      or (moved_to.get(newest) is some(last)
        and last == distinct.size - 1
        and (newest == root or any step in path { nodes[step.0].children.has(newest) }))

    decreases path.sum(step => steps_left(nodes, step.0, step.1))

    node = nodes[at]
    if node.children.get(visited) is some(child) {
      path.push((at, visited + 1))
      if not moved_to.has(child) { path.push((child, 0)) }
    } else {
      moved = Node { symbol: node.symbol, children: node.children.map(child => moved_to[child]) }
      moved_to[at] = distinct.get_or_insert(moved, distinct.size)
      spec newest = if moved_to[at] == distinct.size - 1 { at } else { newest }
    }
  }

  proof moved_tree_is_same(nodes, moved_to, distinct.keys(), root)
  Tree { nodes: distinct.keys() }
}

// Returns the root's symbol.
pub fn Tree.symbol(self) -> Str { @nodes[@nodes.size - 1].symbol }

// Returns copies of the root's children. To walk a large tree, read `nodes`.
pub fn Tree.children(self) -> List<Tree> {
  claim result.size == @nodes[@nodes.size - 1].children.size
  claim every i, child in @nodes[@nodes.size - 1].children {
    is_same_tree(@nodes, child, result[i].nodes, result[i].nodes.size - 1)
  }

  @nodes[@nodes.size - 1].children.map(child => subtree(@nodes, child))
}

// Counts the nodes, with a repeated subtree counted each time that it appears.
pub fn Tree.node_count(self) -> big.Nat {
  claim result.value() == @size()

  var counts = List<big.Nat>()
  for at, node in @nodes {
    invariant counts.size == at
      and every done in 0..at { counts[done].value() == size_at(@nodes, done) }

    var count = big.Nat.from_u64(1)
    for i, child in node.children {
      invariant count.value() == size_with(@nodes, at, i)

      count = count.add(counts[child])
    }

    counts.push(count)
  }

  counts[counts.size - 1]
}
