// Finds the slot with the largest row that's left to stage, without visiting every slot.
//
// Each group of slots has a bound on its rows' pitches. Staging and canceling leave it alone, so it
// may be too high, and a search brings down the ones that it has to look behind.

import ./slab { Slot }

const group_size = 64

pub type PitchBounds { groups: List<Size> = [] }

pub fn PitchBounds.new() -> PitchBounds { PitchBounds {} }

// The slot now has rows with pitches up to this one.
pub inline fn PitchBounds.raise(edit self, slot: Slot, pitch: Size) {
  // Any allowance will do for a buffer, so meshes cost nothing here.
  if pitch <= 1 { return }
  group = Int(slot) / group_size
  @groups.grow_to(group + 1, 0)
  @groups[group] = max(@groups[group], pitch)
}

// The slot with the largest pitch, if that's over the allowance. No slot's pitch may have gone up
// without `raise`.
pub fn PitchBounds.largest_over(
  edit self,
  allowance: Size,
  pitch_of: pure fn(Slot) -> Size,
) -> Slot? {
  require allowance >= 1

  var found: Slot? = none, largest = allowance
  for group in 0..@groups.size {
    if @groups[group] <= largest { continue }
    slot = largest_in(group, pitch_of)
    pitch = pitch_of(slot)
    @groups[group] = pitch
    if pitch > largest {
      found = slot
      largest = pitch
    }
  }

  found
}

fn largest_in(group: Size, pitch_of: pure fn(Slot) -> Size) -> Slot {
  first = group * group_size
  var found = Slot(first), largest = 0
  for slot in first..first + group_size {
    pitch = pitch_of(Slot(slot))
    if pitch > largest {
      found = Slot(slot)
      largest = pitch
    }
  }

  found
}
