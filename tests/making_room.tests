// Makes room on a card that a streamer is using, as its images change their shapes.

import ../assets { BufferRange, Image, Part, Region, Surface, r8, rgba8 }
import ../card { Card, UnfinishedCopy }
import ./engine { Engine, allowing, image_copies }
import ./samples { asset_of, blob, image_of, region, square, tile }

const wider = image_of(rgba8, 128, 64)
const first_place = region(square, 16, 16, at: (0, 0))
const second_place = region(square, 16, 16, at: (16, 0))

fn engine_with_a_tile() -> Engine {
  var engine = Engine.new(allowing(1 << 20))
  engine.add(tile(1, first_place))
  _ = engine.stage(0)
  expect engine.collect() == [1]
  engine
}

// The streamer accepts the second tile with the wrong image, since the first has been announced.
fn engine_with_a_corrected_tile(wrong: Image = wider) -> Engine {
  var engine = engine_with_a_tile()
  expect engine.add(tile(2, Region { ..second_place, image: wrong })) fails :other_image(
    square.surface
  )
  expect engine.card.holds(tile(1, first_place))
  expect engine.streamer.cancel(2) is not none
  engine.add(tile(2, second_place))
  _ = engine.stage(1)
  expect engine.collect() == [2]
  engine
}

fn Engine.holds_both_tiles(self) -> Bool {
  @card.holds(tile(1, first_place)) and @card.holds(tile(2, second_place))
}

test "a tile that misstates its atlas doesn't wipe it, and can be added again" {
  expect engine_with_a_corrected_tile(each(wider, image_of(r8, 64, 64))).holds_both_tiles()
}

test "an atlas is reshaped by making room for the whole new image" {
  var engine = engine_with_a_corrected_tile()
  engine.card.create([:image(wider)])
  expect engine.card.contents(:image(wider)) == List.filled(128 * 64 * 4, u8(0))
  expect engine.card.create([:region(region(wider, 16, 16, at: (112, 0)))]) succeeds
}

test "no room is made for any part if one is refused" {
  var engine = engine_with_a_corrected_tile()
  range = Part.range(BufferRange { buffer: 1, size: 100 })
  whole = Part.image(Image { ..square, surface: Surface { texture: 2 } })
  wrong = Part.region(Region { ..first_place, image: wider })
  expect engine.card.create([range, whole, wrong]) fails :other_image(square.surface)
  expect engine.card.contents(range) is none and engine.card.contents(whole) is none
  expect engine.holds_both_tiles()
}

test "each part is judged as if those before it had been made" {
  var card = Card.new(1 << 20)
  of_wider = Part.region(Region { ..second_place, image: wider })
  expect card.create([:region(first_place), of_wider]) fails :other_image(square.surface)
  expect card.contents(:image(square)) is none and card.contents(:image(wider)) is none
  expect card.create([:region(first_place), :image(wider), of_wider]) succeeds
  expect card.create([:image(square), of_wider]) fails :other_image(square.surface)
  expect card.contents(:image(wider)) is not none
}

const larger = image_of(rgba8, 128, 128)

test "a canceled image isn't replaced while a copy to it is unfinished" {
  var engine = Engine.new()
  engine.add(asset_of(1, [:image(square)]))
  _ = engine.stage(0)
  _ = engine.streamer.cancel(1)
  replacement = asset_of(2, [:image(larger)])
  copying = UnfinishedCopy { surface: square.surface, fence: 1 }
  expect engine.add(replacement) fails :still_copying(copying)
  expect engine.collect() == []

  // The streamer still has the asset, and none of it has been staged.
  engine.card.create(replacement.parts)
  _ = engine.stage(1)
  expect engine.collect() == [2] and engine.card.holds(replacement)
}

test "an image can be replaced as soon as the last byte has been copied to it" {
  var engine = Engine.new(allowing(8192))
  range = blob(2, 100, buffer: 1)
  engine.add(asset_of(1, [:image(square)]))
  engine.add(range)
  expect image_copies(engine.stage(0)) is [(1, _)]
    and image_copies(engine.stage(1)) is [(2, _)]
    and image_copies(engine.stage(2)) == []
  expect engine.streamer.cancel(1)?.fence == 2
  expect engine.card.create([:image(square)]) succeeds

  replacement = asset_of(3, [:image(larger)])
  copying = UnfinishedCopy { surface: square.surface, fence: 2 }
  for bandwidth in [16_383, 1] {
    expect engine.card.create(replacement.parts) fails :still_copying(copying)
    engine.card.run(engine.streamer.memory(), bandwidth)
  }

  expect engine.card.create(replacement.parts) succeeds
  expect engine.card.completed == 2
  engine.add(replacement)
  for frame in 3..11 { _ = engine.stage(frame) }
  expect engine.collect() == [2, 3]
  expect engine.card.holds(replacement) and engine.card.holds(range)
}

test "a region and its whole new image are refused for whichever comes first" {
  var engine = Engine.new(allowing(1 << 20))
  engine.add(asset_of(1, [:image(square)]))
  expect image_copies(engine.stage(0)) is [(1, _)]
  _ = engine.streamer.cancel(1)
  (corner, whole) = (Part.region(region(larger, 16, 16, at: (0, 0))), Part.image(larger))
  copying = UnfinishedCopy { surface: square.surface, fence: 1 }
  expect engine.card.create([corner, whole]) fails :other_image(square.surface)
  expect engine.card.create([whole, corner]) fails :still_copying(copying)

  expect engine.collect() == []
  expect engine.card.create([corner, whole]) fails :other_image(square.surface)
  expect engine.card.create([whole, corner]) succeeds
}
