fn Node.outline(self) -> Text {
  ";"
    + @properties
      .map(property => {
        property.name + property.values.map(value => "<{value.utf8_lossy()}>").join("")
      })
      .join("")
}

fn Line.outline(self) -> Text {
  start = if @fork is some(fork) { "{fork.line}.{fork.node_count}" } else { "main" }
  start + @nodes.map(node => node.outline()).join("")
}

fn outline(input: [u8]) -> Text {
  trees = parse(input) catch problem { return "{problem.offset}: {problem.message}" }
  trees.map(tree => tree.lines.map(line => line.outline()).join(" ")).join(" | ")
}

test "nodes, properties and values are read, whatever the spacing" {
  expect outline("(;SZ[9]AB[aa][bb];B[])") == "main;SZ<9>AB<aa><bb>;B<>"
  expect outline(" (\r\n; AddBlack [aa]\n\t[bb] ; )\n") == "main;AB<aa><bb>;"
}

test "a value keeps its escapes, and may hold SGF's punctuation" {
  expect outline(`(;C[a [1d\]: (;B[aa\]) \\]N[x])`) == `main;C<a [1d\]: (;B[aa\]) \\>N<x>`
}

test "the first variation continues its line, and the others fork from it" {
  expect outline("(;A[](;B[](;C[])(;D[];E[](;F[])(;G[])))(;H[])(;I[]))")
    == "main;A<>;B<>;C<> 0.2;D<>;E<>;F<> 1.2;G<> 0.1;H<> 0.1;I<>"
}

test "a file may have several games, and byte order marks" {
  file = concat([byte_order_mark, "(;A[])\n"])
  expect outline(file + file) == "main;A<> | main;A<>"
}

test "nesting has no limit" {
  text = "(;B[aa]".repeat(50_000) + ")".repeat(50_000)
  expect parse(text)[0].lines[0].nodes.size == 50_000
}

test "damaged syntax is refused where it shows" {
  expect outline("") == "0: expected ( to start a game, but the file ends"
  expect outline("hello (;)") == "0: expected ( to start a game"
  expect outline("(;))") == "3: expected ( to start a game"
  expect outline("()") == "1: expected ; after ("
  expect outline("(;B[aa]") == "7: expected a property, ;, ( or ), but the file ends"
  expect outline("(;(;);B[aa])") == "5: expected ( or )"
  expect outline(`(;C[a\])`) == "2: the value of C has no closing ]"
  expect outline("(;B;)") == "2: expected [ after B"
  expect outline("(;C[a [1d] says])") == "11: a property's name has to be in capitals"
}
