import random { Rng }

const largest = 1 << 24

fn tile_of(rectangle: Rectangle, owner: Int) -> Tile {
  Tile { bounds: Bounds.of(rectangle), owner: Slot(owner) }
}

fn share_a_texel(a: Rectangle, b: Rectangle) -> Bool {
  max(a.x, b.x) < min(a.x + a.width, b.x + b.width)
    and max(a.y, b.y) < min(a.y + a.height, b.y + b.height)
}

// Squares, strips and single texels, in the 128 x 128 texels from `corner` on.
fn random_rectangle(edit rng: Rng, corner: Int) -> Rectangle {
  width = rng.between(1, 1 << rng.below(7))
  height = rng.between(1, 1 << rng.below(7))
  x = corner + rng.between(0, 128 - width)
  y = corner + rng.between(0, 128 - height)
  Rectangle { x, y, width, height }
}

fn TileTree.depth(self) -> Int {
  if self is :fork(fork) { 1 + max(fork.low.depth(), fork.high.depth()) } else { 0 }
}

test "a tree finds a tile in the way just when a search of them all does" (seed: u32) {
  corner = each(0, largest / 2 - 64, largest - 128)
  var rng = random.new(seed)
  var held: List<(Rectangle, Int)> = [(random_rectangle(edit rng, corner), 0)]
  var tree = TileTree.leaf(tile_of(held[0].0, 0))
  for step in 1..400 {
    if held.size > 1 and rng.chance(0.25) {
      (rectangle, owner) = held.swap_remove(rng.below(held.size))
      expect not tree.remove(tile_of(rectangle, owner))
    }

    wanted = random_rectangle(edit rng, corner)
    in_the_way = held.filter(((other, _)) => share_a_texel(wanted, other))
    if tree.find(Bounds.of(wanted)) is some(found) {
      expect in_the_way.any(((other, owner)) => found == tile_of(other, owner))
    } else {
      expect in_the_way == []
      tree.add(tile_of(wanted, step))
      held.push((wanted, step))
    }
  }

  for index, (rectangle, owner) in held {
    expect tree.remove(tile_of(rectangle, owner)) == (index == held.size - 1)
  }
}

test "a grid of tiles makes a balanced tree, whatever their order" {
  var tiles = List.filled_by(4096, number => {
    tile_of(Rectangle { x: number % 64 * 16, y: number / 64 * 16, width: 16, height: 16 }, number)
  })

  var rng = random.new(1)
  if each(false, true) { rng.shuffle(edit tiles) }
  var tree = TileTree.leaf(tiles[0])
  for tile in tiles[1..] { tree.add(tile) }
  expect tree.depth() == 12
}
