import random

fn piece(start: Int, end: Int, owner: Int = 0) -> Piece {
  Piece { start: i32(start), end: i32(end), owner: Slot(owner) }
}

// Has ten bytes at every hundredth offset, each owned by its number.
fn Forest.striped(edit self, numbers: [Int]) -> Tree {
  var tree = @plant([], label: 7)
  for number in numbers {
    @clear_bookmarks(Slot(number))
    (start, spot) = @hold(edit tree, piece(100 * number, 100 * number + 10, number))
    expect start == 100 * number
    @set_bookmark(Slot(number), number % 2, spot)
  }

  tree
}

fn Forest.is_empty(self) -> Bool {
  @leaves.vacant.size == @leaves.nodes.size and @branches.vacant.size == @branches.nodes.size
}

test "a tall tree finds every piece, and frees every node as they're released" {
  var forest = Forest.new(), rng = random.new(1), numbers = List.filled_by(40_000, number => number)
  var tree = forest.striped(numbers)
  expect tree.height == 3
  rng.shuffle(edit numbers)
  for done, number in numbers {
    expect forest.hold(edit tree, piece(100 * number + 9, 100 * number + 10)) fails Taken { owner }
      and owner == number
    spot = forest.bookmark(Slot(number), number % 2)
    expect forest.find(tree, i32(100 * number + 10)) == (i32(100 * number), spot)
    label = forest.release(spot) else continue
    rest = forest.prune(tree, spot)
    expect label == 7 and (rest is none) == (done == numbers.size - 1)
    if rest is some(smaller) { tree = copy smaller }
  }

  expect forest.is_empty()
}

test "a range that crosses from one leaf to another is held a piece at a time" {
  var forest = Forest.new()
  var tree = forest.striped(List.filled_by(33, number => number))
  expect forest.release(forest.find(tree, 1610).1) is none
  expect forest.hold(edit tree, piece(1550, 1650)).0 == 1600
  expect forest.hold(edit tree, piece(1550, 1600)).0 == 1550
  expect forest.find(tree, 1650).0 == 1600 and forest.find(tree, 1600).0 == 1550
}

test "a range is cut at the start of any leaf, even the first of a branch" {
  var forest = Forest.new()
  var tree = forest.striped(List.filled_by(2000, number => number))
  expect tree.height == 2

  // Leaves that are filled in order are left with 16 pieces each.
  for number in 16..1950 by 16 {
    edge = 100 * number
    expect forest.release(forest.find(tree, i32(edge + 10)).1) is none
    across = piece(edge - 1, edge + 5)
    expect not forest.hold_pair([tree, tree], [across, piece(20, 30)])
    expect forest.hold(edit tree, across).0 == edge
  }
}

test "of several pieces in the way, the last one's owner is named" {
  var forest = Forest.new()
  var tree = forest.striped([3, 1, 4, 2])
  expect forest.hold(edit tree, piece(0, 400)) fails Taken { owner: 3 }
}
