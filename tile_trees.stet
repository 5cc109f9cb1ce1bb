// The rectangles of one image that are on their way, in a tree that finds any that's in another's
// way.
//
// It's a crit-bit tree, whose key is the bits of a rectangle's four edges, interleaved. So its
// shape doesn't depend on the order of the calls, it's never more than 96 forks deep, and a fork's
// rectangles are alike in both place and shape. A search skips each fork whose bounds it misses.

import ./assets { Rectangle }
import ./slab { Slot }

// The first and last texels in each direction.
pub data Bounds { left: u32, top: u32, right: u32, bottom: u32 }

pub data Tile { bounds: Bounds, owner: Slot }

// It's never empty.
pub type TileTree = leaf(Tile) | fork(Box<Fork>)

// The keys below a fork agree in every bit above `bit`, which is 0 in `low` and 1 in `high`.
pub type Fork { bounds: Bounds, bit: Int, low: TileTree, high: TileTree }
  claim encloses(@bounds, @low.bounds()) and encloses(@bounds, @high.bounds())

// The rectangle has to lie inside an image.
pub fn Bounds.of(rectangle: Rectangle) -> Bounds {
  Bounds {
    left: u32(rectangle.x),
    top: u32(rectangle.y),
    right: u32(rectangle.x + rectangle.width - 1),
    bottom: u32(rectangle.y + rectangle.height - 1),
  }
}

// Returns one of the tiles that share a texel with `wanted`.
pub fn TileTree.find(self, wanted: Bounds) -> Tile? {
  claim if result is some(found) {
    count(self, found) > 0 and not are_apart(found.bounds, wanted)
  } else {
    every tile: Tile { count(self, tile) == 0 or are_apart(tile.bounds, wanted) }
  }

  if not @bounds().overlaps(wanted) { return none }
  match self {
    :leaf(tile) => tile
    :fork(fork) => fork.low.find(wanted) else fork.high.find(wanted)
  }
}

// No tile in the tree may have the same bounds.
pub fn TileTree.add(edit self, tile: Tile) {
  claim every other: Tile {
    count(self, other) == count(old self, other) + Int(other == tile)
  }

  claim encloses((old self).bounds().union(tile.bounds), @bounds())

  // A fork's bounds are made of its tiles' edges, so they have the bits that those agree in.
  bit = @bounds().highest_difference(tile.bounds)
  if edit self is :fork(fork) and bit <= fork.bit {
    if tile.bounds.has_bit(fork.bit) { fork.high.add(tile) } else { fork.low.add(tile) }
    fork.bounds = fork.bounds.union(tile.bounds)
    return
  }

  bounds = @bounds().union(tile.bounds)
  others = replace(edit self, :leaf(tile))
  self = :fork(
    Box.of(
      if tile.bounds.has_bit(bit) {
        Fork { bounds, bit, low: others, high: :leaf(tile) }
      } else {
        Fork { bounds, bit, low: :leaf(tile), high: others }
      }
    )
  )
}

// The tile has to be in the tree. If it's the only one, this returns true, and the caller has to
// drop the tree.
pub fn TileTree.remove(edit self, tile: Tile) -> Bool {
  claim result == (old self is :leaf(_))
  claim every other: Tile {
    count(old self, other) == Int(other == tile) + if result { 0 } else { count(self, other) }
  }

  match edit self {
    :leaf(only) => {
      if only != tile { panic("a tile that's held is where its bits lead") }
      true
    }
    :fork(fork) => {
      is_high = tile.bounds.has_bit(fork.bit)
      is_gone = if is_high { fork.high.remove(tile) } else { fork.low.remove(tile) }
      if is_gone {
        edit rest = if is_high { fork.low } else { fork.high }
        self = replace(edit rest, :leaf(tile))
      } else {
        fork.bounds = fork.low.bounds().union(fork.high.bounds())
      }

      false
    }
  }
}

inline fn TileTree.bounds(self) -> Bounds {
  match self {
    :leaf(tile) => tile.bounds
    :fork(fork) => fork.bounds
  }
}

inline fn Bounds.overlaps(self, other: Bounds) -> Bool {
  @left <= other.right and other.left <= @right and @top <= other.bottom and other.top <= @bottom
}

inline fn Bounds.union(self, other: Bounds) -> Bounds {
  Bounds {
    left: min(@left, other.left),
    top: min(@top, other.top),
    right: max(@right, other.right),
    bottom: max(@bottom, other.bottom),
  }
}

// Bit `n` of the key is bit `n / 4` of edge `n % 4`.
inline fn Bounds.edges(self) -> [u32; 4] { [@left, @top, @right, @bottom] }

inline fn Bounds.has_bit(self, bit: Int) -> Bool { (@edges()[bit % 4] >> (bit / 4)) & 1 == 1 }

// The highest bit in which the keys differ, which is negative if they're the same.
inline fn Bounds.highest_difference(self, other: Bounds) -> Int {
  var highest = -1
  for edge in 0..4 {
    highest = max(highest, ((@edges()[edge] ^ other.edges()[edge]).bit_width() - 1) * 4 + edge)
  }

  highest
}

// How many times the tile is in the tree.
spec fn count(tree: TileTree, tile: Tile) -> Int {
  claim result >= 0 and (result == 0 or encloses(tree.bounds(), tile.bounds))

  match tree {
    :leaf(only) => Int(only == tile)
    :fork(fork) => count(fork.low, tile) + count(fork.high, tile)
  }
}

spec fn encloses(outer: Bounds, inner: Bounds) -> Bool {
  outer.left <= inner.left
    and outer.top <= inner.top
    and inner.right <= outer.right
    and inner.bottom <= outer.bottom
}

spec fn are_apart(a: Bounds, b: Bounds) -> Bool {
  a.right < b.left or b.right < a.left or a.bottom < b.top or b.bottom < a.top
}
