// A plain reader of SGF's grammar, for tests. It shares no code with sgf.stet, so that a slip there
// can't hide itself. It takes one byte at a time, and recurses.

pub data Property { name: Text, values: List<List<u8>> }

// `parent` is the index of an earlier node of the same tree.
pub data Node { parent: Size?, properties: List<Property> }

pub data Tree { nodes: List<Node> }

pub data Malformed { at: Size }

pub fn Node.values(self, name: Str) -> List<List<u8>> {
  @properties.filter(property => property.name == name).flat_map(property => property.values)
}

type Reader { input: [u8], at: Size = 0 }

fn Reader.next(edit self) -> u8 {
  byte = @input.get(@at) else fail Malformed { at: @at }
  @at += 1
  byte
}

fn Reader.peek(edit self) -> u8? {
  while @input.get(@at) is some(' ' | 9..=13) { @at += 1 }
  @input.get(@at)
}

fn Reader.demand(edit self, byte: u8) {
  if @peek() != byte { fail Malformed { at: @at } }
  @at += 1
}

fn Reader.value(edit self) -> List<u8> {
  @demand('[')
  var value = List<u8>()
  loop {
    byte = @next()
    if byte == ']' { return value }
    value.push(byte)
    if byte == '\\' { value.push(@next()) }
  }
}

fn Reader.property(edit self) -> Property {
  var name = ""
  while @input.get(@at) is some(letter) and letter.is_letter() {
    if letter <= 'Z' { name.push(letter) }
    @at += 1
  }

  if name.is_empty() { fail Malformed { at: @at } }
  var values: List<List<u8>> = [@value()]
  while @peek() == '[' { values.push(@value()) }
  Property { name, values }
}

fn Reader.node(edit self, parent: Size?) -> Node {
  @demand(';')
  var properties = List<Property>()
  while @peek() is some(byte) and byte.is_letter() { properties.push(@property()) }
  Node { parent, properties }
}

fn Reader.variation(edit self, edit nodes: List<Node>, parent: Size?) {
  @demand('(')
  nodes.push(@node(parent))
  while @peek() == ';' { nodes.push(@node(nodes.size - 1)) }
  last = nodes.size - 1
  while @peek() == '(' { @variation(edit nodes, last) }
  @demand(')')
}

// Returns each tree's nodes in the order that they're written. Values keep their escapes.
pub fn read_trees(input: [u8]) -> List<Tree> {
  var reader = Reader { input }, trees = List<Tree>()
  while trees.is_empty() or reader.peek() is not none {
    var nodes = List<Node>()
    reader.variation(edit nodes, none)
    trees.push(Tree { nodes })
  }

  trees
}

test "each node has its parent, and each value its escapes" {
  [first, second] = read_trees(`(;;(;;)(;(;)(;))) (; Comment [a\]\\] [(]C[])`) else panic("two")
  expect first.nodes.map(node => node.parent) == [none, 0, 1, 2, 1, 4, 4]
  expect second.nodes[0].values("C").join("|") == `a\]\\|(|`.bytes
}

test "what the grammar doesn't allow is malformed" {
  expect read_trees(
    each("", "()", "(;", "(;))", "(;(;);)", "(;B)", "(;b[])", `(;C[\])`, "(;)x")
  ) fails Malformed { .. }
}
