// Uploads rectangles of images through a streamer to a card.

import random
import ../assets {
  Asset, BufferRange, Image, Part, Picture, Rectangle, RectangleFault, Region, Surface, bc1, bc7,
  r8, rgba8,
}
import ../card { Card }
import ../commands { ImageCopy }
import ../staging { Refusal }
import ./engine { Engine, allowing, image_copies }
import ./samples { asset_of, image_of, region, square, tile }

test "a tile of an atlas takes one command, and changes nothing around it" {
  var engine = Engine.new()
  image = image_of(bc7, 4096, 4096)
  place = region(image, 128, 128, at: (256, 512))
  asset = tile(1, place, size: 16_384)
  engine.add(asset)
  rows = ImageCopy {
    image,
    rectangle: place.rectangle,
    first_row: 128,
    row_count: 32,
    ring_offset: 0,
    row_pitch: 512,
  }

  expect image_copies(engine.stage(0)) == [(1, rows)]
  expect not engine.card.holds(asset)
  expect engine.collect() == [1] and engine.card.holds(asset)

  var expected = List.filled(16 << 20, u8(0))
  for row in 0..32 {
    expected[(128 + row) * 16_384..][1024..1536].copy_from(asset.bytes.value[row * 512..][..512])
  }

  expect engine.card.contents(:image(image)) == expected
  expect engine.card.contents(:region(place)) == asset.bytes.value
}

const ten_by_ten = image_of(bc1, 10, 10)

test "a region is split by rows, and its commands stop at the image's edge" {
  var engine = Engine.new(allowing(256))
  asset = tile(1, region(ten_by_ten, 6, 6, at: (4, 4)), size: 32)
  engine.add(asset)
  top = ImageCopy {
    image: ten_by_ten,
    rectangle: Rectangle { x: 4, y: 4, width: 6, height: 4 },
    first_row: 1,
    row_count: 1,
    ring_offset: 0,
    row_pitch: 256,
  }

  rectangle = Rectangle { x: 4, y: 8, width: 6, height: 2 }
  expect image_copies(engine.stage(0)) == [(1, top)]
  expect image_copies(engine.stage(1))
    == [(2, ImageCopy { ..top, rectangle, first_row: 2, ring_offset: 512 })]
  engine.card.run(engine.streamer.memory(), 512)
  expect engine.streamer.collect(1) == []
  expect engine.streamer.collect(2) == [asset] and engine.card.holds(asset)
}

fn refusal_in_ten_by_ten(width: Int, height: Int, at: (Int, Int), size: Size) -> Refusal? {
  var engine = Engine.new()
  engine.add(tile(1, region(ten_by_ten, width, height, at), size)) catch Refusal(refusal) {
    return refusal
  }

  none
}

test refusal_in_ten_by_ten {
  4, 4, (2, 0), 8                             => :bad_rectangle(:corner_in_block)
  6, 4, (0, 0), 16                            => :bad_rectangle(:partial_blocks)
  4, 4, (8, 8), 8                             => :bad_rectangle(:outside_image)
  2, 2, (8, 8), 7                             => :wrong_size
  2, 2, (8, 8), 8                             => none
  0, 4, (0, 0), 0                             => :bad_rectangle(:empty)
  4, -4, (0, 4), 8                            => :bad_rectangle(:empty)
  4, 4, (-4, 0), 8                            => :bad_rectangle(:outside_image)
  Int.max_value(), Int.max_value(), (4, 4), 8 => :bad_rectangle(:outside_image)
}

test "a region that breaks the rules has a size of 0, and goes on to be refused" {
  atlas = image_of(bc7, 8192, 8192)
  expect region(atlas, 128, 128, at: (256, 512)).size() == 16_384

  picture = Picture { width: 256, height: 128, x: -4, y: 0 }
  place = each(
    region(atlas, -4, 128, at: (256, 512)),
    region(atlas, 128, -4, at: (256, 512)),
    region(atlas, 128, 128, at: (2, 0)),
    region(atlas, 1 << 24, 1 << 24, at: (0, 0)),
    region(atlas, 1 << 40, 1 << 40, at: (0, 0)),
    Region { ..region(atlas, 128, 128, at: (0, 0)), cut_from: picture },
  )
  expect place.size() == 0 and Part.region(place).size() == 0

  var engine = Engine.new(allowing(1 << 20))
  expect engine.add(tile(1, place)) fails :bad_rectangle(_)
}

test "the refusal of a rectangle says what's wrong with it" {
  expect "{Refusal.bad_rectangle(:outside_image)}" == "the rectangle doesn't lie inside the image"
}

test "regions overlap only if they share a block, or disagree about the image" {
  var engine = Engine.new()
  first = region(square, 16, 16, at: (16, 16))
  engine.add(tile(1, first))
  in_the_way: List<Part> = [
    :region(region(square, 1, 1, at: (31, 31))),
    :region(region(square, 64, 1, at: (0, 20))),
    :image(square),
    :region(region(image_of(rgba8, 32, 32), 1, 1, at: (0, 0))),
    :region(region(image_of(bc1, 64, 64), 4, 4, at: (0, 0))),
    :image(image_of(rgba8, 1, 1)),
  ]

  for part in in_the_way { expect engine.add(asset_of(2, [part])) fails :overlaps(1) }

  engine.add(tile(2, region(square, 16, 16, at: (32, 16))))
  engine.add(tile(3, region(square, 16, 16, at: (16, 32))))
  next_layer = Image { ..square, surface: Surface { texture: 1, layer: 1 } }
  engine.add(tile(4, Region { ..first, image: next_layer }))

  corner = region(square, 2, 2, at: (0, 0))
  both = asset_of(5, [:region(corner), :region(region(square, 2, 2, at: (1, 1)))])
  expect engine.add(both) fails :overlaps(5)
  expect engine.add(tile(5, corner)) succeeds
}

test "a whole image takes all of its blocks, and has to wait for the last region" {
  var engine = Engine.new()
  engine.add(asset_of(1, [:image(square)]))
  corner = tile(2, region(square, 1, 1, at: (63, 63)))
  expect engine.add(corner) fails :overlaps(1)
  _ = engine.streamer.cancel(1)
  engine.add(corner)
  engine.add(tile(3, region(square, 1, 1, at: (0, 0))))
  _ = engine.streamer.cancel(2)
  whole = asset_of(4, [:image(each(square, ten_by_ten))])
  expect engine.add(whole) fails :overlaps(3)
  _ = engine.stage(0)
  expect engine.collect() == [3]
  expect engine.add(whole) succeeds
}

test "a region's rows are only as wide as its rectangle" {
  var engine = Engine.new(allowing(1024))
  wide = image_of(rgba8, 4096, 4)
  expect engine.add(asset_of(1, [:image(wide)])) fails :row_too_large(16_384)
  expect engine.add(tile(1, region(wide, 257, 4, at: (0, 0)))) fails :row_too_large(1280)
  engine.add(tile(1, region(wide, 256, 4, at: (0, 0))))
  for frame in 0..4 {
    expect image_copies(engine.stage(frame)) is [(_, rows)]
      and rows.row_count == 1
      and rows.ring_offset == frame * 1024
  }
}

test "canceling a region frees its rectangle and no other" {
  var engine = Engine.new(allowing(512))
  left = region(square, 8, 4, at: (0, 0))
  right = region(square, 8, 2, at: (8, 0))
  engine.add(tile(1, left))
  expect image_copies(engine.stage(0)) is [(1, rows)]
    and rows.rectangle == Rectangle { ..left.rectangle, height: 2 }
  engine.add(tile(2, right), :frame(1))
  expect image_copies(engine.stage(1)) is [(2, rows)]
    and rows.rectangle == right.rectangle
    and rows.ring_offset == 512
  expect engine.streamer.cancel(1)?.fence == 1
  expect engine.add(tile(3, right)) fails :overlaps(2)
  engine.add(tile(3, left))
  expect image_copies(engine.stage(2)) is [(3, _)] and image_copies(engine.stage(3)) is [(4, _)]
  expect engine.collect() == [2, 3] and engine.card.completed == 4
  expect engine.card.holds(tile(2, right)) and engine.card.holds(tile(3, left))
}

test "the last cancel's fence doesn't cover the other rectangles of a shared image" {
  var engine = Engine.new(allowing(256))
  engine.add(tile(1, region(square, 8, 8, at: (0, 0))))
  engine.add(tile(2, region(square, 8, 8, at: (8, 0))))
  expect image_copies(engine.stage(0)) is [(1, _)]
  expect engine.streamer.cancel(1)?.fence == 1
  expect engine.streamer.cancel(2)?.fence == 0
}

test "an asset may mix regions with images and ranges" {
  var engine = Engine.new()
  asset = asset_of(1, [
    :range(BufferRange { buffer: 1, size: 5 }),
    :region(region(square, 3, 2, at: (1, 1))),
    :image(Image { ..ten_by_ten, surface: Surface { texture: 2 } }),
    :region(region(square, 3, 2, at: (4, 1))),
  ])

  engine.add(asset)
  _ = engine.stage(0)
  expect engine.collect() == [1] and engine.card.holds(asset)
}

test "the card has no contents for a region that has a fault, or whose image isn't there" {
  var card = Card.new(16)
  card.create([:region(region(ten_by_ten, 4, 4, at: (0, 0)))])
  expect card.contents(:image(ten_by_ten)) == List.filled(72, u8(0))
  place = each(
    region(square, 1, 1, at: (0, 0)),
    region(ten_by_ten, 4, 4, at: (8, 0)),
    region(ten_by_ten, -4, 4, at: (4, 0)),
  )
  expect card.contents(:region(place)) is none and not card.holds(tile(1, place, size: 8))
}

test "only a rectangle's blocks are cut from its picture, and the image keeps the rest" {
  var engine = Engine.new()
  image = image_of(r8, 8, 2)
  engine.add(Asset.texture(1, List.filled(16, u8(255)), image))
  _ = engine.stage(0)
  expect engine.collect() == [1]

  place = region(image, 2, 2, at: (5, 0))
  picture = Picture { width: 4, height: 3, x: 1, y: 1 }
  asset = Asset {
    id: 2,
    bytes: Frozen.of(List.filled_by(12, at => u8(at))),
    parts: [:region(Region { ..place, cut_from: picture })],
  }

  outside = Region { ..place, cut_from: Picture { ..picture, x: 3 } }
  expect engine.add(Asset { ..asset, parts: [:region(outside)] }) fails :bad_rectangle(
    :outside_picture
  )
  expect engine.add(asset_of(2, asset.parts, size: 4)) fails :wrong_size
  engine.add(asset)
  _ = engine.stage(1)
  ring = engine.streamer.memory()
  expect (ring[0], ring[1], ring[256], ring[257]) == (5, 6, 9, 10)
  expect not engine.card.holds(asset)
  expect engine.collect() == [2] and engine.card.holds(asset)
  expected: List<u8> = [255, 255, 255, 255, 255, 5, 6, 255, 255, 255, 255, 255, 255, 9, 10, 255]
  expect engine.card.contents(:image(image)) == expected
}

// The rectangle is the 2 x 2 texels in the last block of a compressed image.
fn fault_when_cut_from(width: Int, height: Int, x: Int, y: Int) -> RectangleFault? {
  Region {
    ..region(ten_by_ten, 2, 2, at: (8, 8)),
    cut_from: Picture { width, height, x, y },
  }.fault()
}

test fault_when_cut_from {
  2, 2, 0, 0                 => none
  6, 16, 4, 8                => none
  5, 16, 4, 8                => :outside_picture
  16, 9, 4, 8                => :outside_picture
  16, 16, -4, 0              => :outside_picture
  16, 16, 0, Int.max_value() => :outside_picture
  16, 16, 2, 0               => :picture_corner_in_block
  16, 16, 0, 2               => :picture_corner_in_block
}

test "rows that are cut from a picture needn't have padding, and the next part follows the picture" {
  var engine = Engine.new(allowing(each(256, 4096)))
  picture = Picture { width: 100, height: 5, x: 3, y: 1 }
  place = Region { ..region(square, 64, 3, at: (0, 7)), cut_from: picture }
  range = BufferRange { buffer: 1, size: 9 }
  asset = asset_of(1, [:region(place), :range(range)])
  engine.add(asset)
  for frame in 0..4 { _ = engine.stage(frame) }
  expect engine.collect() == [1]

  bytes = asset.bytes.value
  expect engine.card.contents(:region(place))
    == concat([bytes[412..668], bytes[812..1068], bytes[1212..1468]])
  expect engine.card.contents(:range(range)) == bytes[2000..]
}

test "65,536 tiles that share a picture all arrive, in whatever order they're added" {
  set_time_limit(120s)
  var engine = Engine.new(), rng = random.new(1)
  image = image_of(r8, 4096, 4096)
  bytes = Frozen.of(rng.bytes(image.size()))
  var ids = List.filled_by(65_536, id => id)
  rng.shuffle(edit ids)
  for id in ids {
    (x, y) = (id % 256 * 16, id / 256 * 16)
    place = Region {
      ..region(image, 16, 16, at: (x, y)),
      cut_from: Picture { width: 4096, height: 4096, x, y },
    }

    engine.add(Asset { id, bytes, parts: [:region(place)] })
  }

  // Each frame has room for 16 tiles, whose rows are padded to 256 bytes.
  var announced = List<Int>()
  for frame in 0..4096 {
    _ = engine.stage(frame)
    announced.append(engine.collect())
  }

  expect announced == ids and engine.streamer.is_idle()
  expect engine.card.contents(:image(image)) == bytes.value
}
