// Trees as text, such as `add(x, neg(x))`. `$1=` before a subtree labels it, and a later `$1`
// repeats it.

part of tree

// A repeated subtree with more nodes than this is written once, with a label. That keeps a small
// tree easy to read, and the text of any tree in proportion to the memory that it takes.
const longest_repeat = 32

// A node whose children are still being read.
type OpenNode { label: Text?, node: Node }

type TreeReader {
  nodes: List<Node> = [],
  open: List<OpenNode> = [],

  // Each label so far, with its subtree's position once that's finished.
  labeled: Map<Text, Size?> = Map(),
}

// Whether every position that it holds is that of a finished node.
spec fn TreeReader.is_valid(self) -> Bool {
  are_children_first(@nodes)
    and (every opened in @open { @has_children_of(opened) })
    and every _, subtree_at in @labeled {
      if subtree_at is some(at) { at < @nodes.size }
    }
}

spec fn TreeReader.has_children_of(self, opened: OpenNode) -> Bool {
  every child in opened.node.children { child < @nodes.size }
}

pub fn Tree.parse(text: Str) -> Tree fails ParseError {
  var input = Tokens(text), reader = TreeReader {}
  loop {
    decreases input.remaining()

    var finished = reader.start_subtree(edit input) else continue
    loop {
      decreases input.remaining()

      var parent = reader.open.pop() else {
        input.finish()
        return subtree(reader.nodes, finished)
      }

      parent.node.children.push(finished)
      if input.eat(",") {
        reader.open.push(parent)
        break
      }

      if not input.eat(")") {
        fail input.error("expected a comma or a closing parenthesis")
      }

      finished = reader.finish(parent)
    }
  }
}

// Reads a leaf or a repeat and returns its position, or opens a node and returns none.
fn TreeReader.start_subtree(edit self, edit input: Tokens) -> Size? fails ParseError {
  proved require @is_valid()
  claim if succeeds { input.remaining() < (old input).remaining() }
  claim if succeeds {
    @is_valid() and if result is some(at) { at < @nodes.size }
  }

  var label: Text? = none
  if input.eat("$") {
    start = input.offset() - 1
    number = input.eat_attached_digits()
    if number.is_empty() { fail input.error("expected a label's number") }
    if not input.eat("=") {
      if @labeled.get(number) is some(some(at)) { return at }
      fail input.error_at(start, "no earlier subtree is ${number}")
    }

    if @labeled.has(number) {
      fail input.error_at(start, "two subtrees are labeled ${number}")
    }

    @labeled[number] = none
    label = number
  }

  opened = OpenNode { label, node: Node { symbol: input.read_name("a symbol") } }
  if not input.eat("(") or input.eat(")") { return @finish(opened) }

  @open.push(opened)
  none
}

fn TreeReader.finish(edit self, take opened: OpenNode) -> Size {
  proved require @is_valid() and @has_children_of(opened)
  claim @is_valid() and result < @nodes.size

  if opened.label is some(label) { @labeled[label] = @nodes.size }
  @nodes.push(opened.node)
  @nodes.size - 1
}

pub Tree is Shown {
  fn text(self) -> Text {
    needs_label = large_repeats(@nodes)
    var out = "", labels = Map<Size, Size>()

    // Each entry is a node and how many of its children have been written.
    var path: List<(Size, Size)> = [(@nodes.size - 1, 0)]
    while path.pop() is some((at, written)) {
      decreases path.sum(step => steps_left(@nodes, step.0, step.1))

      if written == 0 {
        if labels.get(at) is some(label) {
          out.add("${label}")
          continue
        }

        if needs_label[at] { out.add("${labels.get_or_insert(at, labels.size + 1)}=") }
        out.add(syntax.spelled(@nodes[at].symbol))
      }

      if @nodes[at].children.get(written) is some(child) {
        out.add(if written == 0 { "(" } else { ", " })
        path.push((at, written + 1))
        path.push((child, 0))
      } else if written > 0 {
        out.add(")")
      }
    }

    out
  }
}

// Says of each node whether it's a child more than once, and too large to write out again.
fn large_repeats(nodes: [Node]) -> List<Bool> {
  proved require are_children_first(nodes)

  var parents = List.filled(nodes.size, 0), counts = List<Int>()
  for done, node in nodes {
    invariant counts.size == done and every count in counts { 1 <= count <= longest_repeat + 1 }

    // Each count stops once it's past its limit, since a full count may not fit in an Int.
    for child in node.children { parents[child] = min(parents[child], 1) + 1 }
    counts.push(min(1 + node.children.sum(child => counts[child]), longest_repeat + 1))
  }

  List.filled_by(nodes.size, at => parents[at] > 1 and counts[at] > longest_repeat)
}
