// Rebuilds the tree that a search has found, from how each of its candidates was made.

part of automaton

// Builds the tree that a kept candidate stands for.
fn Search.tree_at(self, root: Size) -> Tree {
  proved require @progress().has_sound_kept() and root < @kept.candidates.size
  proved require @is_counterexample(@kept.candidates[root]) and @left.leads(@right)
  claim @left.has(result) and not @right.has(result)
  claim result.size() == @kept.candidates[root].size()

  // A node keeps its candidate's position, and those that aren't whole trees are never reached.
  var nodes = List.filled_by(@kept.candidates.size, at => {
    if @kept.candidates[at].spot is :state(_) { @node_at(at) } else { Node { symbol: "" } }
  })

  spec kept = Found { left: @left, right: @right, kept: @kept.candidates, nodes }
  proof candidates_are_derived(kept, @progress())
  if @left.is_stepwise { nodes = built_by(nodes, root) }
  proof found_tree_is_true(kept, nodes, root)

  found = tree.subtree(nodes, root)
  spec last = found.nodes.size - 1
  proof same_trees_run_alike(@left, nodes, root, found.nodes, last)
  proof same_trees_run_alike(@right, nodes, root, found.nodes, last)
  proof same_trees_are_as_large(nodes, root, found.nodes, last)
  found
}

fn Search.node_at(self, position: Size) -> Node {
  spec kept = @kept.candidates

  proved require @progress().has_sound_kept() and position < kept.size
  claim result.symbol.bytes == symbol_at(kept, position)
  claim result.children == children_at(kept, position)

  var children = List<Size>(), at = position
  loop {
    invariant at < kept.size
    invariant symbol_at(kept, at) == symbol_at(kept, position)
    invariant children_at(kept, at) + children.reversed() == children_at(kept, position)
    decreases at

    match @kept.candidates[at].origin {
      :symbol(symbol) => return Node { symbol, children: children.reversed() }
      :child_added(node, child) => {
        children.push(child)
        at = node
      }
    }
  }
}

// Returns the nodes that some steps build, each in the position of the step that ends it. Those
// that aren't below `root` are left blank, since many of them may share one long list of children.
fn built_by(steps: [Node], root: Size) -> List<Node> {
  proved require root < steps.size and are_children_first(steps)
  claim result.size == steps.size and are_children_first(result)
  claim any is_used: List<Bool> {
    is_flagged(root, is_used) and are_built_by(result, steps, is_used)
  }

  is_used = reachable(steps.map(step => step.children), [root])
  List.filled_by(steps.size, at => {
    if is_used[at] and steps[at].symbol == end_step {
      node_after(steps, at)
    } else {
      Node { symbol: "" }
    }
  })
}

fn node_after(steps: [Node], last: Size) -> Node {
  proved require last < steps.size and are_children_first(steps)
  claim is_node_after(result, steps, last) and are_below(result.children, last)

  var children = List<Size>(), at = last
  while not steps[at].children.is_empty() {
    invariant at <= last
      and are_below(children, last)
      and first_step(steps, at) == first_step(steps, last)
    invariant children_after(steps, at) + children.reversed() == children_after(steps, last)
    decreases at

    if steps[at].children.get(1) is some(child) { children.push(child) }
    at = steps[at].children[0]
  }

  Node { symbol: steps[at].symbol, children: children.reversed() }
}
