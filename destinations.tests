import random { Rng }
import ./assets { Image, r8 }
import ./tests/plain_destinations { PlainDestinations }

// Ranges are within `spread` bytes of the edge between two windows, or of the largest offset.
fn random_part(edit rng: Rng, spread: Int) -> Part {
  if rng.chance(0.05) {
    return :image(Image {
      surface: Surface { texture: rng.below(50) },
      format: r8,
      width: 1,
      height: 1,
    })
  }

  size = if rng.chance(0.001) { 3 * offset_limit } else { rng.below(1 << rng.below(8)) }
  first = if rng.chance(0.9) { offset_limit - spread / 2 } else { Size.largest() - spread - size }
  :range(BufferRange { buffer: rng.below(2) - 1, offset: first + rng.below(spread), size })
}

// Fills and drains the destinations by turns, so that nodes are split, freed and used again.
fn play(seed: u32, spread: Int, step_count: Int) {
  var rng = random.new(seed), real = Destinations.new(), plain = PlainDestinations.new()
  var held = List<(List<Part>, Slot)>()
  for step in 0..step_count {
    is_filling = step * 4 / step_count % 2 == 0
    if held.is_empty() or rng.chance(if is_filling { 0.9 } else { 0.3 }) {
      parts = List.filled_by(rng.between(1, 3), _ => random_part(edit rng, spread))
      in_the_way = plain.hold(parts, step)
      real.hold(parts, Slot(step)) catch taken {
        expect in_the_way == Int(taken.owner)
        continue
      }

      expect in_the_way is none
      held.push((parts, Slot(step)))
    } else {
      (parts, owner) = held.swap_remove(rng.below(held.size))
      real.release(parts, owner)
      plain.release(parts)
    }
  }

  for (parts, owner) in held { real.release(parts, owner) }
  expect real.windows.size() == 0 and real.surfaces.is_empty()
}

test "the destinations name the same owners as a sorted map" (seed: u32) {
  play(seed, each(40, 5000), 600)
}

test "they still do with thousands of ranges" { play(each(1, 2), 200_000, 40_000) }
