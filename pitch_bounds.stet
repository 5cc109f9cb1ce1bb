// Finds the largest row that's left to stage, without visiting every job.
//
// Each group of slots has a bound on its rows' pitches. Staging and canceling leave it alone, so it
// may be too high, and a search brings down the ones that it has to look behind.

part of staging

const group_size = 64

type PitchBounds { groups: List<Size> = [] }

// The slot now has rows with pitches up to this one.
inline fn PitchBounds.raise(edit self, slot: Slot, pitch: Size) {
  claim @covers(slot, pitch) and every other: Slot {
    every covered: Int {
      if (old self).covers(other, covered) { @covers(other, covered) }
    }
  }

  // Any allowance will do for a buffer, so meshes cost nothing here.
  if pitch <= 1 { return }
  group = Int(slot) / group_size
  @groups.grow_to(group + 1, 0)
  @groups[group] = max(@groups[group], pitch)
}

// The largest row that isn't staged, if it's over the allowance.
fn PitchBounds.largest_over(
  edit self,
  allowance: Size,
  jobs: Slab<Job>,
  alignments: Alignments,
) -> WaitingRow? {
  require allowance >= 1

  spec was_right = (old self).covers_all(jobs, alignments)
  claim if result is some(row) { row.pitch > allowance and row.is_in(jobs, alignments) }
  claim if was_right {
    @covers_all(jobs, alignments)
      and has_no_row_over(result?.pitch else allowance, jobs, alignments)
  }

  var found: WaitingRow? = none
  for group in 0..@groups.size {
    invariant every done in 0..group { @groups[done] <= (found?.pitch else allowance) }

    to_beat = found?.pitch else allowance
    if @groups[group] <= to_beat { continue }
    largest = largest_in(group, jobs, alignments)
    @groups[group] = largest?.pitch else 0
    if @groups[group] > to_beat { found = largest }
  }

  found
}

// The largest row that a group's jobs have left to stage.
fn largest_in(group: Size, jobs: Slab<Job>, alignments: Alignments) -> WaitingRow? {
  claim if result is some(row) { row.is_in(jobs, alignments) }
  claim every slot: Slot {
    every pitch: Int {
      if Int(slot) / group_size == group and waits_with(pitch, jobs, slot, alignments) {
        pitch <= (result?.pitch else 0)
      }
    }
  }

  first = group * group_size
  var found: WaitingRow? = none
  for slot in first..first + group_size {
    job = jobs.get(Slot(slot)) else continue
    if job.state is :in_flight(_) { continue }
    pitch = job.upload.largest_pitch_left(alignments)
    if pitch > (found?.pitch else 0) { found = WaitingRow { id: job.upload.asset.id, pitch } }
  }

  found
}

// A search wouldn't overlook a row with this pitch in the slot.
spec fn PitchBounds.covers(self, slot: Slot, pitch: Int) -> Bool {
  pitch <= 1 or (@groups.get(Int(slot) / group_size) is some(bound) and pitch <= bound)
}

spec fn PitchBounds.covers_all(self, jobs: Slab<Job>, alignments: Alignments) -> Bool {
  every slot: Slot {
    every pitch: Int {
      if waits_with(pitch, jobs, slot, alignments) { @covers(slot, pitch) }
    }
  }
}
