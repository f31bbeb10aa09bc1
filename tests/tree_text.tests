import big
import random
import tree_automata { Node, ParseError, Tree }
import ./helpers { refusal }

test "a tree is read with any spacing and comments, and written in one way" {
  tree = Tree.parse(" add( x() ,  # the left side\n neg(1.5)) ")
  expect tree == Tree("add", [Tree.leaf("x"), Tree("neg", [Tree.leaf("1.5")])])
  expect "{tree}" == "add(x, neg(1.5))"
}

test "other symbols are quoted" {
  tree = Tree("+", [Tree.leaf(""), Tree.leaf(`a "b" \ # λ`)])
  expect "{tree}" == `"+"("", "a \"b\" \\ # λ")`
  expect Tree.parse("{tree}") == tree
}

test "a mistake is reported with its place" {
  expect refusal(Tree.parse, "") == "1:1 expected a symbol"
  expect refusal(Tree.parse, "f(x,)") == "1:5 expected a symbol"
  expect refusal(Tree.parse, "f(x\n y)") == "2:2 expected a comma or a closing parenthesis"
  expect refusal(Tree.parse, "f(x))").starts_with("1:5 ")
  expect refusal(Tree.parse, `f("x)`) == "1:3 this quote is never closed"
  expect refusal(Tree.parse, `"\n"`) == "1:2 only a quote or a backslash can follow a backslash"
  expect refusal(Tree.parse, each("f($)", "f($ 1=x)", "f($#\n1=x)"))
    == "1:4 expected a label's number"
  expect refusal(Tree.parse, "$1=f($1)") == "1:6 no earlier subtree is $1"
  expect refusal(Tree.parse, "f($1=x, $1=y)") == "1:9 two subtrees are labeled $1"
}

test "a byte order mark before a tree is refused" {
  expect refusal(Tree.parse, "\u{FEFF}a") == "1:1 expected a symbol"
}

test "a repeated label is reported where the later one starts" {
  expect refusal(Tree.parse, "f($1=a, $1=g(b, c))") == "1:9 two subtrees are labeled $1"
  expect refusal(Tree.parse, "f($1=a,\n$1=g(b, c))") == "2:1 two subtrees are labeled $1"
  expect refusal(Tree.parse, "$1=f($1=a)") == "1:6 two subtrees are labeled $1"
}

// Writes a tree with labels at random, and notes what a reader should say of the first wrong one.
type Draft {
  text: Text = "",
  started: List<Int> = [],
  finished: List<Int> = [],
  mistake: Text? = none,
}

fn Draft.add_subtree(edit self, edit rng: random.Rng, depth: Int) {
  @text.add(["", " ", "\n", " # $1=é\n  "][rng.below(4)])
  label = rng.below(12)
  if rng.below(12) == 0 {
    if not @finished.has(label) { @note("no earlier subtree is ${label}") }
    return @text.add("${label}")
  }

  is_labeled = rng.below(3) > 0
  if is_labeled {
    if @started.has(label) { @note("two subtrees are labeled ${label}") }
    @started.push(label)
    @text.add("${label}{["=", " =\n"][rng.below(2)]}")
  }

  @text.add(["f", `"λ"`][rng.below(2)])
  arity = if depth == 0 { 0 } else { rng.below(4) }
  for i in 0..arity {
    @text.add(if i == 0 { "(" } else { "," })
    @add_subtree(edit rng, depth - 1)
  }

  if arity > 0 { @text.add(")") }
  if is_labeled { @finished.push(label) }
}

fn Draft.note(edit self, message: Str) {
  lines = @text.split('\n').list()
  column = lines[lines.size - 1].char_count() + 1
  if @mistake is none { @mistake = "{lines.size}:{column} {message}" }
}

test "the first wrong label in any tree is reported where it starts" (seed: u64) {
  var rng = random.new(seed), draft = Draft {}
  draft.add_subtree(edit rng, 3)
  expect refusal(Tree.parse, draft.text) == (draft.mistake else "accepted")
}

test "a repeat is written out up to 32 nodes, and labeled above that" {
  short = "s(".repeat(31) + "z" + ")".repeat(31)
  expect "{Tree.parse("f($7={short}, $7)")}" == "f({short}, {short})"
  expect "{Tree.parse("f(s({short}), s({short}))")}" == "f($1=s({short}), $1)"
}

test "a tree of 2^101 nodes has a short text" {
  var tree = Tree.leaf("x")
  for _ in 0..100 { tree = Tree("f", [tree, tree]) }
  expect "{tree}".size < 2_000
  expect Tree.parse("{tree}") == tree
}

test "a very deep tree is read and written" {
  text = "s(".repeat(100_000) + "z" + ")".repeat(100_000)
  tree = Tree.parse(text)
  expect tree.node_count() == big.Nat.from_u64(100_001)
  expect "{tree}" == text
}

test "any tree reads back" (leaf: Text, parents: List<(Text, List<u8>)>) {
  var nodes: List<Node> = [Node { symbol: leaf }]
  for (symbol, picks) in parents {
    nodes.push(Node { symbol, children: picks.map(pick => Size(Int(pick) % nodes.size)) })
  }

  tree = Tree.of_nodes(nodes)
  expect Tree.parse("{tree}") == tree
}

type Token = Int where 0 <= it < 10

test "any text is refused, or is a tree that reads back" (tokens: List<Token>) {
  spellings = ["f", "f(", ")", ",", "$1", "$2", "=", "\"", "\\", "#é\n"]
  tree = Tree.parse(tokens.map(token => spellings[token]).join("")) catch ParseError(_) { return }
  expect Tree.parse("{tree}") == tree
}
