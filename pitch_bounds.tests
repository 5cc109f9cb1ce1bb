import random

test "a search finds the largest pitch, as slots are filled and their rows are staged" (seed: u32) {
  var rng = random.new(seed), bounds = PitchBounds.new()
  var pitches = List.filled(5 * group_size + 1, Size(0))
  for _ in 0..200 {
    slot = rng.below(pitches.size)
    pitches[slot] = rng.below(100)
    bounds.raise(Slot(slot), pitches[slot])
    for edit pitch in pitches {
      if pitch > 0 and rng.chance(0.1) { pitch = rng.below(pitch) }
    }

    allowance = rng.between(1, 100)
    found = bounds.largest_over(allowance, other => pitches.get(other) else 0)
    expect found.map(other => pitches[other]) == pitches.filter(pitch => pitch > allowance).max()
  }
}
