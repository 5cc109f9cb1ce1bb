// The destinations in a sorted map, to compare the real ones with.

import sorted { SortedMap }
import ../assets { BufferRange, Part }
import ./plain { collide }

type HeldRange { end: Int, owner: Int }

pub type PlainDestinations {
  // Images and regions, each with its owner.
  image_parts: List<(Part, Int)> = [],

  // By buffer and offset. Empty ranges are left out.
  ranges: SortedMap<(Int, Int), HeldRange> = SortedMap.new(),
}

pub fn PlainDestinations.new() -> PlainDestinations { PlainDestinations {} }

// Holds the places of all the parts for `owner`, or else returns the owners that may be named as
// in the way.
pub fn PlainDestinations.hold(edit self, parts: [Part], owner: Int) -> List<Int> {
  for index, part in parts {
    others = @owners_of(part)
    if not others.is_empty() {
      @release(parts[..index])
      return others
    }

    match part {
      :image(_) | :region(_) => @image_parts.push((part, owner))
      :range(range) => if range.size > 0 {
        _ = @ranges.put((range.buffer, range.offset), HeldRange { end: end_of(range), owner })
      }
    }
  }

  []
}

// The parts have to be ones that are held.
pub fn PlainDestinations.release(edit self, parts: [Part]) {
  for part in parts {
    match part {
      :image(_) | :region(_) => @image_parts.retain(((held, _)) => held != part)
      :range(range) => if range.size > 0 { _ = @ranges.remove((range.buffer, range.offset)) }
    }
  }
}

fn PlainDestinations.owners_of(self, part: Part) -> List<Int> {
  match part {
    :image(_) | :region(_) =>
      @image_parts.filter(((held, _)) => collide(part, held)).map(((_, owner)) => owner)
    :range(range) => {
      if range.size == 0 { return [] }

      // Held ranges don't overlap, so of those that start before this one ends, the last reaches
      // furthest.
      var before = @ranges.iter().less_than((range.buffer, end_of(range))).descending()
      last = before.next() else return []
      if last.key.0 == range.buffer and last.value.end > range.offset {
        [last.value.owner]
      } else {
        []
      }
    }
  }
}

fn end_of(range: BufferRange) -> Int { range.offset + range.size }
