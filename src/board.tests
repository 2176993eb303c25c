fn turned_names(name: Str, size: BoardSize) -> Text {
  point = parse_point(name, size) else panic("the test names a point on the board")
  all_turns.map(turn => point.turned(turn).name(size)).sorted().join(" ")
}

test "a point has eight images, on odd and even boards" {
  expect turned_names("qd", 19) == "cd cp dc dq pc pq qd qp"
  expect turned_names("ab", 4) == "ab ac ba bd ca cd db dc"
  expect turned_names("aA", 52) == "AZ Aa ZA Zz aA az zZ za"
  expect turned_names("jj", 19) == "jj jj jj jj jj jj jj jj"
}

test "every point's name reads back" {
  for size in 1..=52 {
    for column in letters.bytes[..size] {
      for row in letters.bytes[..size] {
        expect parse_point([column, row], size)?.name(size) == "{Char(column)}{Char(row)}"
      }
    }
  }
}

test "a name that's off the board or misspelled is refused" {
  expect parse_point(each("ja", "aj", "Aa", "a", "aaa", "", "a1", "é"), 9) is none
  expect parse_points(each("aa:jj", "aa:", ":aa", "aa:bb:cc"), 9) is none
}

test "a rectangle stands for each point in it" {
  points = parse_points(each("ab:bd", "bd:ab", "ad:bb"), 9) else []
  expect points.map(point => point.name(9)).sorted().join(" ") == "ab ac ad bb bc bd"
}
