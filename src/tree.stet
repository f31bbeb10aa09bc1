// Trees, stored as flat lists in which equal subtrees are shared.
//
// A hundred rules can describe a set whose smallest tree has 2^100 nodes, and a list of statements
// can be a million levels deep. So nothing here recurses, or visits a shared subtree twice.

part tree_text

import big
import scan { ParseError, Scanner }
import ./syntax

// Each child is the position of an earlier node in the same list.
pub data Node { symbol: Text, children: List<Size> = [] }

// `nodes` has each distinct subtree once, in the order in which a walk from left to right finishes
// them, so the root is last and equal trees have equal lists.
pub type Tree { pub readonly nodes: List<Node> } where nodes.size > 0 and has_children_first(nodes)

pub Tree is Equal

pub type BadNodes = empty | child_not_earlier(Size)

BadNodes is Shown {
  fn text(self) -> Text {
    match self {
      :empty => "a tree needs at least one node"
      :child_not_earlier(at) => "node {at} has a child that doesn't come before it"
    }
  }
}

fn has_children_first(nodes: [Node]) -> Bool {
  claim result == every at, node in nodes {
    every child in node.children { child < at }
  }

  first_out_of_order(nodes) is none
}

fn first_out_of_order(nodes: [Node]) -> Size? {
  for at, node in nodes {
    if node.children.any(child => child >= at) { return at }
  }

  none
}

pub fn Tree.leaf(symbol: Str) -> Tree { Tree { nodes: [Node { symbol }] } }

// Puts a new root above copies of the children. To build a large tree, use `of_nodes`.
pub fn Tree.new(symbol: Str, children: [Tree]) -> Tree {
  var nodes = List<Node>(), roots = List<Size>()
  for child in children {
    offset = nodes.size
    for node in child.nodes {
      nodes.push(Node { symbol: node.symbol, children: node.children.map(at => Size(at + offset)) })
    }

    roots.push(nodes.size - 1)
  }

  nodes.push(Node { symbol, children: roots })
  subtree(nodes, nodes.size - 1)
}

// Returns the tree whose root is the last node. Several nodes may have the same child.
pub fn Tree.of_nodes(nodes: [Node]) -> Tree fails BadNodes {
  if nodes.is_empty() { fail :empty }
  if first_out_of_order(nodes) is some(at) { fail :child_not_earlier(at) }
  subtree(nodes, nodes.size - 1)
}

// Returns the tree below `root`, in the one form that a Tree has.
pub fn subtree(nodes: [Node], root: Size) -> Tree {
  require root < nodes.size and has_children_first(nodes)

  var distinct = Map<Node, Size>(), moved_to = Map<Size, Size>()

  // Each entry is a node and how many of its children have been visited.
  var path: List<(Size, Size)> = [(root, 0)]
  while path.pop() is some((at, visited)) {
    node = nodes[at]
    if node.children.get(visited) is some(child) {
      path.push((at, visited + 1))
      if not moved_to.has(child) { path.push((child, 0)) }
    } else {
      moved = Node { symbol: node.symbol, children: node.children.map(child => moved_to[child]) }
      moved_to[at] = distinct.get_or_insert(moved, distinct.size)
    }
  }

  Tree { nodes: distinct.keys() }
}

// Returns the root's symbol.
pub fn Tree.symbol(self) -> Str { @nodes[@nodes.size - 1].symbol }

// Returns copies of the root's children. To walk a large tree, read `nodes`.
pub fn Tree.children(self) -> List<Tree> {
  @nodes[@nodes.size - 1].children.map(child => subtree(@nodes, child))
}

// Counts the nodes, with a repeated subtree counted each time that it appears.
pub fn Tree.node_count(self) -> big.Nat {
  var counts = List<big.Nat>()
  for node in @nodes {
    var count = big.Nat.from_u64(1)
    for child in node.children { count = count.add(counts[child]) }
    counts.push(count)
  }

  counts[counts.size - 1]
}
