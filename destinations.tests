import random { Rng }
import ./assets { Format, r8 }
import ./tests/plain_destinations { PlainDestinations }

// Ranges are within `spread` bytes of the edge between two windows, or of the largest offset.
fn random_part(edit rng: Rng, spread: Int) -> Part {
  if rng.chance(0.05) {
    return :image(Image {
      surface: Surface { texture: rng.below(50) },
      format: r8,
      width: 1,
      height: 1,
    })
  }

  size = if rng.chance(0.001) { 3 * offset_limit } else { rng.below(1 << rng.below(8)) }
  first = if rng.chance(0.9) { offset_limit - spread / 2 } else { Size.largest() - spread - size }
  :range(BufferRange { buffer: rng.below(2) - 1, offset: first + rng.below(spread), size })
}

// A surface is now and then given another size or format, and its last blocks are partial.
fn random_region(edit rng: Rng) -> Part {
  format = Format { block_size: if rng.chance(0.02) { 2 } else { 1 }, block_width: 2 }
  surface = Surface { texture: rng.below(3) }
  image = Image { surface, format, width: 15, height: if rng.chance(0.02) { 9 } else { 8 } }
  if rng.chance(0.02) { return :image(image) }
  (x, y) = (rng.below(8) * 2, rng.below(8))
  width = min(rng.between(1, 3) * 2, 15 - x)
  :region(Region {
    image,
    rectangle: Rectangle { x, y, width, height: min(rng.between(1, 3), 8 - y) },
  })
}

fn bytes_at(buffer: Int, offset: Size, size: Size = 1) -> Part {
  :range(BufferRange { buffer, offset, size })
}

// A piece that's stored in the wrong leaf or window would leave one of its ends free.
fn expect_ends_held(edit real: Destinations, parts: [Part], owner: Slot) {
  for part in parts {
    :range(range) = part else continue
    if range.size == 0 { continue }
    for offset in [range.offset, range.offset + range.size - 1] {
      byte = BufferRange { ..range, offset, size: 1 }
      expect real.hold([:range(byte)], owner + 1) fails Taken { owner: other } and other == owner
    }
  }
}

// Fills and drains the destinations by turns, so that nodes are split, freed and used again.
fn play(seed: u32, step_count: Int, draw_part: fn(edit Rng) -> Part) {
  var rng = random.new(seed), real = Destinations.new(), plain = PlainDestinations.new()
  var held = List<(List<Part>, Slot)>()
  for step in 0..step_count {
    is_filling = step * 4 / step_count % 2 == 0
    if held.is_empty() or rng.chance(if is_filling { 0.9 } else { 0.3 }) {
      parts = List.filled_by(rng.between(1, 3), _ => draw_part(edit rng))
      in_the_way = plain.hold(parts, step)
      real.hold(parts, Slot(step)) catch taken {
        expect in_the_way.has(Int(taken.owner))
        continue
      }

      expect in_the_way == []
      expect_ends_held(edit real, parts, Slot(step))
      held.push((parts, Slot(step)))
    } else {
      (parts, owner) = held.swap_remove(rng.below(held.size))
      real.release(parts, owner)
      plain.release(parts)
    }
  }

  for (parts, owner) in held { real.release(parts, owner) }
  expect real.windows.size() == 0 and real.surfaces.is_empty()
}

test "the destinations name the same owners as a sorted map" (seed: u32) {
  spread = each(40, 5000)
  play(seed, 600, (edit rng) => random_part(edit rng, spread))
}

test "they still do with thousands of ranges" {
  play(each(1, 2), 40_000, (edit rng) => random_part(edit rng, 200_000))
}

test "they name an owner that's in a region's way, just when there is one" (seed: u32) {
  play(seed, 300, random_region)
}

test "a mesh that ends just past the edge of a window is held in both" {
  var real = Destinations.new()
  for owner in 0..5 {
    real.hold([bytes_at(0, owner), bytes_at(1, owner)], Slot(owner))
  }

  mesh = [bytes_at(0, offset_limit - 3, size: 3 + each(0, 1, 2)), bytes_at(1, 9)]
  real.hold(mesh, 5)
  expect_ends_held(edit real, mesh, 5)
}

test "windows whose keys have the same hash are kept apart" {
  (first, second) = each(
    (WindowKey.of(0, 0), WindowKey.of(0x144c_bc89, 0)),
    (WindowKey.of(0, 108_937 * offset_limit), WindowKey.of(0, 137_684 * offset_limit)),
  )
  expect first.hash() == second.hash()

  var real = Destinations.new()
  real.hold([bytes_at(first.buffer, first.base)], 0)
  expect real.hold([bytes_at(second.buffer, second.base)], 1) succeeds
}
