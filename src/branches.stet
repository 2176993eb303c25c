// Gives a number to each position, so that the same steps always lead to the same number.
import ./steps { Step }

// The empty board. Other positions are numbered in the order that they're first reached.
pub const root: Size = 0

pub data Branch { step: Step, position: Size }

pub type Branches { next: Map<(Size, Step), Size> = Map() }

pub fn Branches.new() -> Branches { Branches {} }

pub fn Branches.position_count(self) -> Size { @next.size + 1 }

// Returns the position after a step, which is added if it's new.
fn Branches.advance(edit self, from: Size, step: Step) -> Size {
  if @next.get((from, step)) is some(known) { return known }
  position = @position_count()
  @next[(from, step)] = position
  position
}

// Returns `start`, and then the position after each step.
pub fn Branches.follow(edit self, start: Size, steps: [Step]) -> List<Size> {
  require start < @position_count()

  var visited: List<Size> = [start]
  for index, step in steps { visited.push(@advance(visited[index], step)) }
  visited
}

// Lists the branches that leave each position, in the order that they were added.
pub fn Branches.by_position(self) -> List<List<Branch>> {
  var leaving = List.filled(@position_count(), List<Branch>())
  for (from, step), position in @next { leaving[from].push(Branch { step, position }) }
  leaving
}

test "lines share positions until they differ, and never join again" {
  var branches = Branches.new()
  expect branches.follow(root, [:pass(:black), :pass(:white)]) == [0, 1, 2]
  expect branches.follow(root, [:pass(:black), :pass(:black)]) == [0, 1, 3]
  expect branches.follow(root, [:pass(:white), :pass(:black)]) == [0, 4, 5]
  expect branches.follow(1, [:pass(:white)]) == [1, 2]
  expect branches.by_position().map(leaving => leaving.map(branch => branch.position))
    == [[1, 4], [2, 3], [], [], [5], []]
}
