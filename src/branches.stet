// Gives a number to each position, so that the same steps always lead to the same number.
import ./steps { Step, move_count }

// The empty board. Other positions are numbered in the order that they're first reached.
pub const root: Size = 0

// The step is borrowed, since writing a tree lists every branch twice.
pub data Branch { step: read Step, position: Size }

pub type Branches {
  next: Map<(Size, Step), Size> = Map(),
  // The steps to each position.
  pub readonly paths: ProofOnly<List<List<Step>>> = proof_only([[]]),
  // The position before each one.
  pub readonly parents: List<Size> = [root],
  // How many of the steps to each position are moves.
  pub readonly depths: List<Size> = [0],
}
  claim @paths.size == @next.size + 1 and @parents.size == @paths.size
  claim @depths.size == @paths.size
    and every position, path in @paths { @depths[position] == move_count(path) }
  claim @paths[root].size == 0
  // No two positions are reached by the same steps.
  claim every a in 0..@paths.size {
    every b in 0..a { @paths[a] != @paths[b] }
  }
  // The branches are just those that the paths take.
  claim every (from, step), position in @next {
    from < position < @paths.size and @paths[position] == @paths[from] + [step]
  }
  claim every position in 1..@paths.size {
    @paths[position].last() is some(step) and @next.get((@parents[position], step)) == position
  }

pub fn Branches.new() -> Branches { Branches {} }

pub fn Branches.position_count(self) -> Size { @next.size + 1 }

// Returns the position after a step, which is added if it's new.
fn Branches.advance(edit self, from: Size, step: Step) -> Size {
  require from < @position_count()

  claim result < @paths.size and @paths[result] == (old @paths)[from] + [step]
  claim (old @paths).is_prefix_of(@paths)
  claim every position in (old @paths).size..@paths.size { position == result }

  if @next.get((from, step)) is some(known) { return known }
  position = @position_count()
  @next[(from, step)] = position
  @paths = proof_only(@paths + [@paths[from] + [step]])
  @parents.push(from)
  @depths.push(@depths[from] + if step.is_move() { 1 } else { 0 })
  position
}

// Returns `start`, and then the position after each step.
pub fn Branches.follow(edit self, start: Size, steps: [Step]) -> List<Size> {
  require start < @position_count()

  claim result.size == steps.size + 1
  claim every count in 0..result.size {
    result[count] < @paths.size and @paths[result[count]] == (old @paths)[start] + steps[..count]
  }

  claim (old @paths).is_prefix_of(@paths)
  claim every position in (old @paths).size..@paths.size {
    @paths[position].is_prefix_of((old @paths)[start] + steps)
  }

  var visited: List<Size> = [start]
  for index, step in steps { visited.push(@advance(visited[index], step)) }

  visited
}

// Whether the line to `later` goes through `earlier`, which may be the same position.
pub spec fn Branches.is_on_way(self, earlier: Int, later: Int) -> Bool {
  0 <= earlier < @paths.size
    and 0 <= later < @paths.size
    and @paths[earlier].is_prefix_of(@paths[later])
}

// A position that's added is never on the way to one that was there already.
pub proof fn way_has_lower_numbers(known: Branches, later: Size) {
  require later < known.paths.size
  decreases later

  claim every earlier in 0..known.paths.size {
    if known.is_on_way(earlier, later) { earlier <= later }
  }

  if later > root { way_has_lower_numbers(known, known.parents[later]) }
}

pub spec fn Branches.leads(self, from: Size, branch: Branch) -> Bool {
  from < branch.position < @paths.size and @paths[branch.position] == @paths[from] + [branch.step]
}

// Lists the branches that leave each position, in the order that they were added.
pub fn Branches.by_position(self) -> List<List<Branch>> {
  claim result.size == @paths.size
  claim every from, listed in result {
    every branch in listed { @leads(from, branch) }
  }

  // Each position is listed once, under the one before it.
  claim every from, listed in result {
    every position in 1..@paths.size {
      listed.count(each => each.position == position)
        == if @parents[position] == from { 1 } else { 0 }
    }
  }

  var leaving = List.filled(@position_count(), List<Branch>())
  for (from, step), position in @next {
    invariant leaving.size == @paths.size
    invariant every at, listed in leaving {
      every branch in listed { @leads(at, branch) }
    }

    invariant every at, listed in leaving {
      every reached in 1..@paths.size {
        listed.count(each => each.position == reached)
          == if @parents[reached] == at
              and @paths[reached].last() is some(last)
              and not _rest.has((at, last)) {
                1
              } else {
                0
              }
      }
    }

    prove @paths[position].last() == step
    prove @paths[@parents[position]] == @paths[from]
    prove @parents[position] == from
    leaving[from].push(Branch { step, position })
  }

  leaving
}

test "lines share positions until they differ, and never join again" {
  var branches = Branches.new()
  expect branches.follow(root, [:pass(:black), :pass(:white)]) == [0, 1, 2]
  expect branches.follow(root, [:pass(:black), :pass(:black)]) == [0, 1, 3]
  expect branches.follow(root, [:pass(:white), :pass(:black)]) == [0, 4, 5]
  expect branches.follow(1, [:pass(:white)]) == [1, 2]
  expect branches.by_position().map(leaving => leaving.map(branch => branch.position))
    == [[1, 4], [2, 3], [], [], [5], []]
}

test "a pass adds to a position's depth, and a setup doesn't" {
  setup = Step.set_up(steps.Setup { black: [], white: [], cleared: [] })
  var branches = Branches.new()
  expect branches.follow(root, [setup, :pass(:white), setup]) == [0, 1, 2, 3]
  expect branches.follow(2, [:pass(:black)]) == [2, 4]
  expect branches.depths == [0, 0, 1, 1, 2] and branches.parents == [0, 0, 1, 2, 2]
}
