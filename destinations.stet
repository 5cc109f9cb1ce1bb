// Which asset is on its way to each place on the card. No two may share a byte, since deadlines can
// reorder their copies, and one could then be announced with the other's bytes in its place.

import ./assets { BufferRange, Part, Surface }
import ./range_trees { Forest, Piece, Taken, Tree, offset_limit }
import ./slab { Hash, Slab, Slot, hash_of }

// A buffer is divided into windows of `offset_limit` bytes. Only those with held bytes are stored.
data WindowKey { buffer: Int, base: Int }
type Window { key: WindowKey, pieces: Pieces }

// A mesh often has buffers to itself, which then aren't worth a tree. Unused pieces end at 0.
type Pieces = few([Piece; 4]) | many(Tree)

const unused_piece = Piece { start: 0, end: 0, owner: 0 }

pub type Destinations {
  surfaces: Map<Surface, Slot> = Map(),
  windows: Slab<Window> = Slab.new(),
  forest: Forest = Forest.new(),
}

pub fn Destinations.new() -> Destinations { Destinations {} }

// Holds the places of all the parts for `owner`, or else of none of them.
pub simd fn Destinations.hold(edit self, parts: [Part], owner: Slot) fails Taken {
  for index, part in parts {
    match part {
      :image(image) => @hold_surface(image.surface, owner)
      :range(range) => @hold_range(range, owner)
    } catch taken {
      @release(parts[..index])
      fail taken
    }
  }
}

// The parts have to be ones that are held.
pub simd fn Destinations.release(edit self, parts: [Part]) {
  for part in parts {
    match part {
      :image(image) => @surfaces.swap_remove(image.surface)
      :range(range) => @release_range(range.buffer, range.offset, range.offset + range.size)
    }
  }
}

fn Destinations.hold_surface(edit self, surface: Surface, owner: Slot) fails Taken {
  if @surfaces.get(surface) is some(other) { fail Taken { owner: other } }
  @surfaces[surface] = owner
}

// This works down from the range's end, so it fails with the owner of the last byte that's taken.
inline fn Destinations.hold_range(edit self, range: BufferRange, owner: Slot) fails Taken {
  var end = range.offset + range.size
  while end > range.offset {
    key = WindowKey.of(range.buffer, end - 1)
    wanted = Piece { start: i32(max(range.offset - key.base, 0)), end: i32(end - key.base), owner }
    start = @hold_piece(key, wanted) catch taken {
      @release([
        :range(BufferRange { ..range, offset: end, size: range.offset + range.size - end }),
      ])
      fail taken
    }

    end = key.base + start
  }
}

// Holds some of the top of `wanted`, and returns where that starts.
inline fn Destinations.hold_piece(edit self, key: WindowKey, wanted: Piece) -> i32 fails Taken {
  slot = @find_window(key) else @open_window(key)
  if edit @windows.at(slot).pieces is :many(tree) { return @forest.hold(edit tree, wanted) }
  @hold_among_few(slot, wanted)
  wanted.start
}

fn Destinations.open_window(edit self, key: WindowKey) -> Slot {
  @windows.add(key.hash(), Window { key, pieces: :few([unused_piece; 4]) })
}

fn Destinations.hold_among_few(edit self, slot: Slot, wanted: Piece) fails Taken {
  edit window = @windows.at(slot)
  :few(held) = window.pieces else panic("the caller saw that there's no tree")
  var pieces = held, last = unused_piece
  for piece in pieces {
    if piece.start < wanted.end and piece.end > last.end { last = piece }
  }

  if last.end > wanted.start { fail Taken { owner: last.owner } }
  if pieces.find(unused_piece) is some(unused) {
    pieces[unused] = wanted
    window.pieces = :few(pieces)
  } else {
    window.pieces = :many(@forest.plant(pieces[..] + [wanted]))
  }
}

inline fn Destinations.release_range(edit self, buffer: Int, start: Int, range_end: Int) {
  var end = range_end
  while end > start {
    key = WindowKey.of(buffer, end - 1)
    end = key.base + @release_piece(key, i32(end - key.base))
  }
}

// Releases the piece that ends at `end`, and returns where it started.
inline fn Destinations.release_piece(edit self, key: WindowKey, end: i32) -> i32 {
  slot = @find_window(key) else panic("a range that's held has a window")
  match edit @windows.at(slot).pieces {
    :many(tree) => {
      (start, rest) = @forest.release(tree, end)
      if rest is some(smaller) { tree = smaller } else { @close_window(key, slot) }
      start
    }
    :few(pieces) => {
      at = pieces.find_where(piece => piece.end == end) else panic("the piece is held")
      start = replace(edit pieces[at], unused_piece).start
      if pieces.all(piece => piece.end == 0) { @close_window(key, slot) }
      start
    }
  }
}

fn Destinations.close_window(edit self, key: WindowKey, slot: Slot) {
  _ = @windows.remove(key.hash(), slot)
}

inline fn Destinations.find_window(self, key: WindowKey) -> Slot? {
  @windows.find(key.hash(), window => window.key == key)
}

inline fn WindowKey.of(buffer: Int, offset: Int) -> WindowKey {
  WindowKey { buffer, base: offset & ~(offset_limit - 1) }
}

inline fn WindowKey.hash(self) -> Hash { hash_of(@buffer +% @base *% 0x2545_f491) }
