// Which asset is on its way to each place on the card. No two may share a byte, since deadlines can
// reorder their copies, and one could then be announced with the other's bytes in its place.

import ./assets { BufferRange, Image, Part, Rectangle, Region, Surface }
import ./range_trees { Forest, Piece, Spot, Taken, Tree, no_spot, offset_limit }
import ./slab { Hash, Slab, Slot, hash_of }
import ./tile_trees { Bounds, Tile, TileTree }

// A buffer is divided into windows of `offset_limit` bytes. Only those with held bytes are stored.
data WindowKey { buffer: Int, base: Int }
type Window { key: WindowKey, pieces: Pieces }

// A mesh often has buffers to itself, which then aren't worth a tree. Unused pieces end at 0.
type Pieces = few([Piece; 4]) | many(Tree)

const unused_piece = Piece { start: 0, end: 0, owner: 0 }

// A whole image is one tile. Rectangles that keep the rules share a block just when they share a
// texel, so tiles are measured in texels.
type HeldImage { image: Image, tiles: TileTree }

pub type Destinations {
  surfaces: Map<Surface, HeldImage> = Map(),
  windows: Slab<Window> = Slab.new(),
  forest: Forest,
}

// It has room for `expected` meshes at first.
pub fn Destinations.new(expected: Size = 0) -> Destinations {
  Destinations { forest: Forest.new(expected) }
}

// Holds the places of all the parts for `owner`, or else of none of them. No region may have a
// fault.
pub simd fn Destinations.hold(edit self, parts: [Part], owner: Slot) fails Taken {
  @forest.clear_bookmarks(owner)
  if parts is [:range(vertices), :range(indices)] and @hold_pair(vertices, indices, owner) {
    return
  }

  @hold_in_turn(parts, owner)
}

// A quick way for most meshes. If it returns false, it has changed nothing.
inline fn Destinations.hold_pair(
  edit self,
  first: BufferRange,
  second: BufferRange,
  owner: Slot,
) -> Bool {
  (first_tree, first_piece) = @as_one_piece(first, owner) else return false
  (second_tree, second_piece) = @as_one_piece(second, owner) else return false
  @forest.hold_pair([first_tree, second_tree], [first_piece, second_piece])
}

inline fn Destinations.as_one_piece(self, range: BufferRange, owner: Slot) -> (Tree, Piece)? {
  key = WindowKey.of(range.buffer, range.offset)
  start = range.offset - key.base
  if range.size == 0 or start + range.size > offset_limit { return none }
  :many(tree) = @windows.at(try @find_window(key)).pieces else return none
  (tree, Piece { start: i32(start), end: i32(start + range.size), owner })
}

simd fn Destinations.hold_in_turn(edit self, parts: [Part], owner: Slot) fails Taken {
  for index, part in parts {
    {
      match part {
        :image(image) => @hold_tile(image, image.rectangle(), owner)
        :region(region) => @hold_tile(region.image, region.rectangle, owner)
        :range(range) => {
          spot = @hold_range(range, owner)
          @forest.set_bookmark(owner, index, spot)
        }
      }
    } catch taken {
      @release(parts[..index], owner)
      fail taken
    }
  }
}

// The parts have to be the ones that `owner` holds. A mesh's needn't even be read.
pub inline fn Destinations.release(edit self, parts: [Part], owner: Slot) {
  for index in 0..parts.size {
    spot = @forest.bookmark(owner, index)
    if spot != no_spot { @release_spot(spot) } else { @release_part(parts[index], owner) }
  }
}

pub inline fn Destinations.prefetch(self, owner: Slot) { @forest.prefetch_bookmarks(owner) }

fn Destinations.hold_tile(edit self, image: Image, rectangle: Rectangle, owner: Slot) fails Taken {
  tile = Tile { bounds: Bounds.of(rectangle), owner }
  edit held = @surfaces.get(image.surface) else {
    @surfaces[image.surface] = HeldImage { image, tiles: :leaf(tile) }
    return
  }

  // An image of another format or size would replace all of the one that's there.
  wanted = if image == held.image { tile.bounds } else { Bounds.of(held.image.rectangle()) }
  if held.tiles.find(wanted) is some(other) { fail Taken { owner: other.owner } }
  held.tiles.add(tile)
}

// Returns the range's spot, if it's one piece of a tree. This works down from the range's end, so
// it fails with the owner of the last byte that's taken.
inline fn Destinations.hold_range(edit self, range: BufferRange, owner: Slot) -> Spot fails Taken {
  range_end = range.offset + range.size
  var end = range_end
  while end > range.offset {
    key = WindowKey.of(range.buffer, end - 1)
    wanted = Piece { start: i32(max(range.offset - key.base, 0)), end: i32(end - key.base), owner }
    (start, spot) = @hold_piece(key, wanted) catch taken {
      @release_range(range.buffer, end, range_end)
      fail taken
    }

    if end == range_end and key.base + start == range.offset { return spot }
    end = key.base + start
  }

  no_spot
}

// Holds some of the top of `wanted`, and returns that piece's start and spot.
inline fn Destinations.hold_piece(edit self, key: WindowKey, wanted: Piece) -> (i32, Spot)
    fails Taken {
  slot = @find_window(key) else @open_window(key)
  if edit @windows.at(slot).pieces is :many(tree) { return @forest.hold(edit tree, wanted) }
  @hold_among_few(slot, wanted)
  (wanted.start, no_spot)
}

fn Destinations.open_window(edit self, key: WindowKey) -> Slot {
  @windows.add(key.hash(), Window { key, pieces: :few([unused_piece; 4]) })
}

fn Destinations.hold_among_few(edit self, slot: Slot, wanted: Piece) fails Taken {
  edit window = @windows.at(slot)
  :few(held) = window.pieces else panic("the caller saw that there's no tree")
  var pieces = held, last = unused_piece
  for piece in pieces {
    if piece.start < wanted.end and piece.end > last.end { last = piece }
  }

  if last.end > wanted.start { fail Taken { owner: last.owner } }
  if pieces.find(unused_piece) is some(unused) {
    pieces[unused] = wanted
    window.pieces = :few(pieces)
  } else {
    window.pieces = :many(@forest.plant(pieces[..] + [wanted], label: slot))
  }
}

fn Destinations.release_part(edit self, part: Part, owner: Slot) {
  match part {
    :image(image) => @surfaces.swap_remove(image.surface)
    :region(Region { image, rectangle, .. }) => {
      was_last = @surfaces[image.surface].tiles.remove(Tile { bounds: Bounds.of(rectangle), owner })
      if was_last { @surfaces.swap_remove(image.surface) }
    }
    :range(range) => @release_range(range.buffer, range.offset, range.offset + range.size)
  }
}

fn Destinations.release_range(edit self, buffer: Int, start: Int, range_end: Int) {
  var end = range_end
  while end > start {
    key = WindowKey.of(buffer, end - 1)
    end = key.base + @release_piece(key, i32(end - key.base))
  }
}

// Releases the piece that ends at `end`, and returns where it started.
fn Destinations.release_piece(edit self, key: WindowKey, end: i32) -> i32 {
  slot = @find_window(key) else panic("a range that's held has a window")
  match edit @windows.at(slot).pieces {
    :many(tree) => {
      (start, spot) = @forest.find(tree, end)
      @release_spot(spot)
      start
    }
    :few(pieces) => {
      at = pieces.find_where(piece => piece.end == end) else panic("the piece is held")
      start = replace(edit pieces[at], unused_piece).start
      if pieces.all(piece => piece.end == 0) { @close_window(slot) }
      start
    }
  }
}

inline fn Destinations.release_spot(edit self, spot: Spot) {
  if @forest.release(spot) is some(slot) { @prune(slot, spot) }
}

fn Destinations.prune(edit self, slot: Slot, spot: Spot) {
  :many(tree) = @windows.at(slot).pieces else panic("a tree's label is its window's slot")
  if @forest.prune(tree, spot) is some(rest) {
    @windows.at(slot).pieces = :many(rest)
  } else {
    @close_window(slot)
  }
}

fn Destinations.close_window(edit self, slot: Slot) {
  _ = @windows.remove(@windows.at(slot).key.hash(), slot)
}

inline fn Destinations.find_window(self, key: WindowKey) -> Slot? {
  @windows.find(key.hash(), window => window.key == key)
}

inline fn WindowKey.of(buffer: Int, offset: Int) -> WindowKey {
  WindowKey { buffer, base: offset & ~(offset_limit - 1) }
}

inline fn WindowKey.hash(self) -> Hash { hash_of(@buffer +% @base *% 0x2545_f491) }
