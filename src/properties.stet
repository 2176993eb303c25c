// Finds a record's properties, and reads the kinds of values that several of them share.
import ./board { BoardSize, Point }
import ./sgf { Problem }

fn find_first(nodes: [sgf.Node], is_wanted: fn(sgf.Property) -> Bool) -> read sgf.Property? {
  for node in nodes {
    if node.properties.first_where(property => is_wanted(property)) is some(found) { return found }
  }

  none
}

// Finds a fact about the whole game. Those are usually in the root, but some may come later.
pub fn find_property(tree: sgf.Tree, name: Str) -> read sgf.Property? {
  find_first(tree.lines[0].nodes, property => property.name == name)
}

fn first_text(property: sgf.Property) -> [u8]? {
  property.values.first_where(value => not value.is_empty())
}

// Finds the first value of that name that's filled in, since an empty text is as good as none.
pub fn find_text(nodes: [sgf.Node], name: Str) -> [u8]? {
  first_text(try find_first(nodes, each => each.name == name and first_text(each) is not none))
}

pub fn refusal(property: sgf.Property, value: [u8], reason: Str) -> Problem {
  Problem { offset: property.offset, message: "{property.name}[{value.utf8_lossy()}] {reason}" }
}

pub fn off_board(property: sgf.Property, value: [u8], size: BoardSize) -> Problem {
  refusal(property, value, "isn't on a {size}x{size} board")
}

// Returns the values of a list of stones or marks. An empty list is written as one blank value.
pub fn listed_values(property: sgf.Property) -> List<[u8]> {
  property.values.filter(value => not value.trim().is_empty())
}

// Returns the points that the node's properties of this name list, sorted and without repeats.
pub fn read_points(node: sgf.Node, name: Str, size: BoardSize) -> List<Point> {
  var points = List<Point>()
  for property in node.properties {
    if property.name != name { continue }
    for value in listed_values(property) {
      points.append(
        board.parse_points(value.trim(), size) else fail off_board(property, value, size)
      )
    }
  }

  points.sort()
  points.dedup()
  points
}
