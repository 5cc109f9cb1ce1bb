// The destinations in a sorted map, to compare the real ones with.

import sorted { SortedMap }
import ../assets { BufferRange, Part, Surface }

type HeldRange { end: Int, owner: Int }

pub type PlainDestinations {
  surfaces: Map<Surface, Int> = Map(),

  // By buffer and offset. Empty ranges are left out.
  ranges: SortedMap<(Int, Int), HeldRange> = SortedMap.new(),
}

pub fn PlainDestinations.new() -> PlainDestinations { PlainDestinations {} }

// Holds the places of all the parts for `owner`, or else returns an owner that's in the way.
pub fn PlainDestinations.hold(edit self, parts: [Part], owner: Int) -> Int? {
  for index, part in parts {
    if @owner_of(part) is some(other) {
      @release(parts[..index])
      return other
    }

    match part {
      :image(image) => @surfaces[image.surface] = owner
      :region(_) => panic("regions are compared with the plain streamer")
      :range(range) => if range.size > 0 {
        _ = @ranges.put((range.buffer, range.offset), HeldRange { end: end_of(range), owner })
      }
    }
  }

  none
}

// The parts have to be ones that are held.
pub fn PlainDestinations.release(edit self, parts: [Part]) {
  for part in parts {
    match part {
      :image(image) => @surfaces.swap_remove(image.surface)
      :region(_) => panic("no region is held")
      :range(range) => if range.size > 0 { _ = @ranges.remove((range.buffer, range.offset)) }
    }
  }
}

fn PlainDestinations.owner_of(self, part: Part) -> Int? {
  match part {
    :image(image) => try @surfaces.get(image.surface)
    :region(_) => none
    :range(range) => {
      if range.size == 0 { return none }

      // Held ranges don't overlap, so of those that start before this one ends, the last reaches
      // furthest.
      var before = @ranges.iter().less_than((range.buffer, end_of(range))).descending()
      last = try before.next()
      if last.key.0 == range.buffer and last.value.end > range.offset {
        last.value.owner
      } else {
        none
      }
    }
  }
}

fn end_of(range: BufferRange) -> Int { range.offset + range.size }
