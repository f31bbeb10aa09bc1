import big
import tree_automata { Node, ParseError, Tree }

fn refusal(text: Str) -> Text {
  _ = Tree.parse(text) catch e { return "{e.line}:{e.column} {e.message}" }
  "accepted"
}

test "a tree is read with any spacing and comments, and written in one way" {
  tree = Tree.parse(" add( x() ,  # the left side\n neg(1.5)) ")
  expect tree == Tree("add", [Tree.leaf("x"), Tree("neg", [Tree.leaf("1.5")])])
  expect "{tree}" == "add(x, neg(1.5))"
}

test "other symbols are quoted" {
  tree = Tree("+", [Tree.leaf(""), Tree.leaf(`a "b" \ # λ`)])
  expect "{tree}" == `"+"("", "a \"b\" \\ # λ")`
  expect Tree.parse("{tree}") == tree
}

test "a mistake is reported with its place" {
  expect refusal("") == "1:1 expected a symbol"
  expect refusal("f(x,)") == "1:5 expected a symbol"
  expect refusal("f(x\n y)") == "2:2 expected a comma or a closing parenthesis"
  expect refusal("f(x))").starts_with("1:5 ")
  expect refusal(`f("x)`) == "1:3 this quote is never closed"
  expect refusal(`"\n"`) == "1:2 only a quote or a backslash can follow a backslash"
  expect refusal("f($)") == "1:4 expected a label's number"
  expect refusal("$1=f($1)") == "1:6 no earlier subtree is $1"
  expect refusal("f($1=x, $1=y)") == "1:9 two subtrees are labeled $1"
}

test "a repeated label is reported where the later one starts" {
  expect refusal("f($1=a, $1=g(b, c))") == "1:9 two subtrees are labeled $1"
  expect refusal("f($1=a,\n$1=g(b, c))") == "2:1 two subtrees are labeled $1"
  expect refusal("$1=f($1=a)") == "1:6 two subtrees are labeled $1"
}

test "a repeat is written out up to 32 nodes, and labeled above that" {
  short = "s(".repeat(31) + "z" + ")".repeat(31)
  expect "{Tree.parse("f($7={short}, $7)")}" == "f({short}, {short})"
  expect "{Tree.parse("f(s({short}), s({short}))")}" == "f($1=s({short}), $1)"
}

test "a tree of 2^101 nodes has a short text" {
  var tree = Tree.leaf("x")
  for _ in 0..100 { tree = Tree("f", [tree, tree]) }
  expect "{tree}".size < 2_000
  expect Tree.parse("{tree}") == tree
}

test "a very deep tree is read and written" {
  text = "s(".repeat(100_000) + "z" + ")".repeat(100_000)
  tree = Tree.parse(text)
  expect tree.node_count() == big.Nat.from_u64(100_001)
  expect "{tree}" == text
}

test "any tree reads back" (leaf: Text, parents: List<(Text, List<u8>)>) {
  var nodes: List<Node> = [Node { symbol: leaf }]
  for (symbol, picks) in parents {
    nodes.push(Node { symbol, children: picks.map(pick => Size(Int(pick) % nodes.size)) })
  }

  tree = Tree.of_nodes(nodes)
  expect Tree.parse("{tree}") == tree
}

type Token = Int where 0 <= it < 10

test "any text is refused, or is a tree that reads back" (tokens: List<Token>) {
  spellings = ["f", "f(", ")", ",", "$1", "$2", "=", "\"", "\\", "#é\n"]
  tree = Tree.parse(tokens.map(token => spellings[token]).join("")) catch ParseError(_) { return }
  expect Tree.parse("{tree}") == tree
}
