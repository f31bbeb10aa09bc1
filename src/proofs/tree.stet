// Why `subtree` returns the tree that it was asked for: each node that it has moved has the same
// symbol as its copy, and its children were moved to the copy's children.

part of tree

spec fn nodes_in(distinct: Map<Node, Size>) -> [Node] {
  distinct.entry_list().map(entry => entry.key)
}

// Whether each node maps to its position among the keys, and comes after its children.
spec fn is_in_order(distinct: Map<Node, Size>) -> Bool {
  every at, entry in distinct.entry_list() {
    entry.value == at and every child in entry.key.children { child < at }
  }
}

spec fn are_moved(nodes: [Node], moved_to: Map<Size, Size>, copies: [Node]) -> Bool {
  every from, to in moved_to {
    from < nodes.size
      and to < copies.size
      and copies[to].symbol == nodes[from].symbol
      and copies[to].children.size == nodes[from].children.size
      and every i, child in nodes[from].children { moved_to.get(child) == copies[to].children[i] }
  }
}

// Whether the path leads down from the root through nodes that haven't been moved, and each other
// child that was visited has been.
spec fn is_open_path(
  path: [(Size, Size)],
  nodes: [Node],
  root: Size,
  moved_to: Map<Size, Size>,
) -> Bool {
  (if path.size == 0 { moved_to.has(root) } else { path[0].0 == root })
    and (every step in path {
      step.0 < nodes.size and step.1 <= nodes[step.0].children.size and not moved_to.has(step.0)
    })
    and (every low in 0..path.size, high in 0..low { path[low].0 < path[high].0 })
    and (every low in 1..path.size { nodes[path[low - 1].0].children.has(path[low].0) })
    and every depth, step in path {
      every i in 0..step.1 {
        moved_to.has(nodes[step.0].children[i])
          or (depth + 1 < path.size and path[depth + 1].0 == nodes[step.0].children[i])
      }
    }
}

proof fn moved_tree_is_same(nodes: [Node], moved_to: Map<Size, Size>, copies: [Node], at: Size) {
  require are_children_first(nodes) and are_children_first(copies)
  require are_moved(nodes, moved_to, copies)
  claim if moved_to.get(at) is some(to) { is_same_tree(nodes, at, copies, to) }
  decreases at

  prove every child in 0..at {
    if moved_to.get(child) is some(to) { is_same_tree(nodes, child, copies, to) }
  } by {
    moved_tree_is_same(nodes, moved_to, copies, child)
  }
}

// Whether `copies` has all of `nodes`, from `offset` on.
spec fn are_shifted(nodes: [Node], offset: Int, copies: [Node]) -> Bool {
  0 <= offset and offset + nodes.size <= copies.size and every at, node in nodes {
    copies[at + offset].symbol == node.symbol
      and copies[at + offset].children.size == node.children.size
      and every i, child in node.children { copies[at + offset].children[i] == child + offset }
  }
}

proof fn shifted_tree_is_same(nodes: [Node], at: Size, copies: [Node], to: Size) {
  require are_children_first(nodes) and are_shifted(nodes, to - at, copies) and at < nodes.size
  claim is_same_tree(nodes, at, copies, to)
  decreases at

  prove every i, child in nodes[at].children {
    is_same_tree(nodes, child, copies, copies[to].children[i])
  } by {
    shifted_tree_is_same(nodes, child, copies, copies[to].children[i])
  }
}

proof fn sameness_is_transitive(a: [Node], i: Size, b: [Node], j: Size, c: [Node], k: Size) {
  require is_same_tree(a, i, b, j) and is_same_tree(b, j, c, k)
  claim is_same_tree(a, i, c, k)
  decreases i

  prove every n, child in a[i].children { is_same_tree(a, child, c, c[k].children[n]) } by {
    sameness_is_transitive(a, child, b, b[j].children[n], c, c[k].children[n])
  }
}

pub proof fn same_trees_are_as_large(a: [Node], i: Size, b: [Node], j: Size) {
  require is_same_tree(a, i, b, j)
  claim size_at(a, i) == size_at(b, j)
  decreases i

  prove every n, child in a[i].children { size_at(a, child) == size_at(b, b[j].children[n]) } by {
    same_trees_are_as_large(a, child, b, b[j].children[n])
  }
}

pub spec fn total_size(nodes: [Node], roots: [Size]) -> Int {
  roots.sum(root => size_at(nodes, root))
}

pub proof fn size_adds_up(nodes: [Node], at: Size) {
  claim if at < nodes.size and (every child in nodes[at].children { child < at }) {
    size_at(nodes, at) == 1 + total_size(nodes, nodes[at].children)
  }
}

pub proof fn part_is_no_larger(nodes: [Node], at: Size, count: Size) {
  require at < nodes.size and count <= nodes[at].children.size
  claim size_with(nodes, at, count) <= size_at(nodes, at)
  decreases nodes[at].children.size - count

  if count < nodes[at].children.size { part_is_no_larger(nodes, at, count + 1) }
}

// The most steps that a walk still takes at a node and below it, after visiting some children.
spec fn steps_left(nodes: [Node], at: Size, visited: Size) -> Int {
  claim result >= 1

  if at >= nodes.size or visited > nodes[at].children.size { return 1 }
  proof part_is_no_larger(nodes, at, visited)
  2 * (size_at(nodes, at) - size_with(nodes, at, visited)) + 1
}
