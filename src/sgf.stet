// Reads SGF's syntax: trees, nodes and properties. What the properties mean is left to game.stet.
import ./sgf_text

// Why a record can't be merged, and the byte of its file at which that shows.
pub data Problem { offset: Size, message: Text }

// The values are borrowed from the input, and still have their escapes.
pub data Property { name: Text, values: List<[u8]>, offset: Size }

pub data Node { properties: List<Property> }

// Where a side variation leaves an earlier line of its tree: after `node_count` of that line's
// nodes.
pub data Fork { line: Size, node_count: Size }

// A run of nodes that takes the first variation wherever there's a choice. It's never empty.
pub data Line { fork: Fork?, nodes: List<Node> }

// The first line is the main line, and is the only one with no fork. Some servers put each move in
// parentheses of its own, so trees are kept flat, and nothing that reads one has to recurse.
pub data Tree { lines: List<Line>, offset: Size }

const whitespace = ascii_set_where(byte => byte is ' ' | 9..=13)
const letters = ascii_set_where(byte => byte is 'A'..='Z' | 'a'..='z')
const byte_order_mark: [u8; 3] = [0xef, 0xbb, 0xbf]

type Parser { input: [u8], at: Size = 0 }

// Returns the next byte that isn't whitespace, and stops in front of it.
fn Parser.peek(edit self) -> u8? {
  @at = @input.skip(@at, whitespace)
  @input.get(@at)
}

fn Parser.eat(edit self, byte: u8) -> Bool {
  if @peek() != byte { return false }
  @at += 1
  true
}

fn Parser.expected(self, what: Str) -> Problem {
  ending = if @at == @input.size { ", but the file ends" } else { "" }
  Problem { offset: @at, message: "expected {what}{ending}" }
}

fn Parser.read_property(edit self) -> Property {
  offset = @at
  @at = @input.skip(offset, letters)

  // Before version 4, names could be spelled out, as in AddBlack, and only the capitals counted.
  name = @input[offset..@at].filter(letter => letter is 'A'..='Z').utf8_lossy()
  if name.is_empty() {
    fail Problem { offset, message: "a property's name has to be in capitals" }
  }

  var values = List<[u8]>()
  while @eat('[') {
    size = sgf_text.find_closing_bracket(@input[@at..])
      else fail Problem { offset, message: "the value of {name} has no closing ]" }
    values.push(@input[@at..@at + size])
    @at += size + 1
  }

  if values.is_empty() { fail Problem { offset, message: "expected [ after {name}" } }
  Property { name, values, offset }
}

fn Parser.read_nodes(edit self) -> List<Node> {
  var nodes = List<Node>()
  while @eat(';') {
    var properties = List<Property>()
    while @peek() is some(byte) and letters.has(byte) { properties.push(@read_property()) }
    nodes.push(Node { properties })
  }

  if nodes.is_empty() { fail @expected("; after (") }
  nodes
}

fn Parser.read_tree(edit self) -> Tree {
  if not @eat('(') { fail @expected("( to start a game") }
  var tree = Tree { offset: @at - 1, lines: [Line { fork: none, nodes: @read_nodes() }] }

  // For each open parenthesis, this has the place where its variations begin.
  var forks: List<Fork> = [Fork { line: 0, node_count: tree.lines[0].nodes.size }]
  var is_first_variation = true
  while forks.last() is some(fork) {
    if @eat(')') {
      _ = forks.pop()
      is_first_variation = false
    } else if @eat('(') {
      if not is_first_variation { tree.lines.push(Line { fork, nodes: [] }) }
      line = tree.lines.size - 1
      tree.lines[line].nodes.append(@read_nodes())
      forks.push(Fork { line, node_count: tree.lines[line].nodes.size })
      is_first_variation = true
    } else {
      fail @expected(if is_first_variation { "a property, ;, ( or )" } else { "( or )" })
    }
  }

  tree
}

// Returns the one or more trees in a file. Text around them is refused and not skipped, since it
// may be the rest of a damaged game.
pub fn parse(input: [u8]) -> List<Tree> {
  var parser = Parser { input }, trees = List<Tree>()
  loop {
    // Files that were joined together may each have brought one of these.
    if input[parser.at..].starts_with(byte_order_mark) { parser.at += byte_order_mark.size }
    trees.push(parser.read_tree())
    if parser.peek() is none { return trees }
  }
}
