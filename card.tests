// Tests the card by itself. tests/making_room.tests has most of the cases for `create`.

import ./assets { Rectangle, bc1, r8 }

const image = Image { surface: Surface { texture: 1 }, format: r8, width: 3, height: 3 }
const range = BufferRange { buffer: 1, offset: 2, size: 4 }

const last_rows = ImageCopy {
  image,
  rectangle: Rectangle { x: 0, y: 1, width: 3, height: 2 },
  first_row: 1,
  row_count: 2,
  ring_offset: 8,
  row_pitch: 4,
}

const whole_range = BufferCopy { range, ring_offset: 2 }
const ring: [u8] = "..WXYZ..abc.def.".bytes

fn small_card() -> Card {
  var card = Card.new(16, Alignments { row_pitch: 4, image_offset: 8, buffer_offset: 2 })
  card.create([:image(image), :range(range)])
  card
}

test "a batch is copied without its padding, and signaled after its last byte" {
  bandwidth = each(1, 2, 3, 4, 6, 12)
  var card = small_card()
  card.submit(Batch { fence: 1, commands: [:copy_image(last_rows), :copy_buffer(whole_range)] })
  for _ in 0..12 / bandwidth {
    expect card.completed == 0
    card.run(ring, bandwidth)
  }

  expect card.completed == 1
  expect card.contents(:image(image)) == concat([[0, 0, 0], "abcdef"])[..]
  expect card.contents(:range(range)) == "WXYZ".bytes
}

test "space that's reused too soon reaches the card" {
  var card = small_card()
  card.submit(Batch { fence: 1, commands: [:copy_buffer(whole_range)] })
  card.run(ring, 2)
  card.run("!".repeat(16), 2)
  expect card.contents(:range(range)) == "WX!!".bytes
}

test "a batch that's skipped or repeated is noticed" {
  var card = small_card()
  card.submit(Batch { fence: 1, commands: [] })
  expect card.submit(Batch { fence: each(1, 3), commands: [] }) fails :wrong_fence(2)
  expect "{CardFault.wrong_fence(2)}" == "the next batch should have fence 2"
}

fn fault(command: Command) -> CardFault? {
  var card = small_card()
  card.submit(Batch { fence: 1, commands: [:copy_buffer(whole_range), command] }) catch e {
    if not card.queue.is_empty() { panic("part of a refused batch was queued") }
    return e
  }

  none
}

test fault {
  :copy_image(last_rows)                                 => none
  :copy_image(ImageCopy { ..last_rows, ring_offset: 4 }) => :misaligned(1)
  :copy_image(ImageCopy { ..last_rows, row_pitch: 3 })   => :misaligned(1)
  :copy_image(ImageCopy { ..last_rows, row_pitch: 0 })   => :misaligned(1)
  :copy_image(ImageCopy { ..last_rows, row_pitch: 8 })   => :outside_ring(1)
  :copy_image(ImageCopy { ..last_rows, row_count: 1 << 56, row_pitch: 1 << 56 }) => :outside_ring(1)
  :copy_image(ImageCopy { ..last_rows, first_row: 2 })   => :bad_destination(1)
  :copy_image(ImageCopy { ..last_rows, row_count: 1 })   => :bad_destination(1)
  :copy_image(ImageCopy { ..last_rows, image: Image { ..image, width: 4 } }) => :bad_destination(1)
  :copy_image(ImageCopy { ..last_rows, image: Image { ..image, width: 2 } }) => :bad_rectangle(1)
  :copy_buffer(BufferCopy { range, ring_offset: 1 })     => :misaligned(1)
  :copy_buffer(BufferCopy { range, ring_offset: 14 })    => :outside_ring(1)
  :copy_buffer(BufferCopy { ..whole_range, range: BufferRange { ..range, size: 5 } }) => :bad_destination(1)
}

test "a command writes its rectangle and nothing else" {
  var card = small_card()
  rectangle = Rectangle { x: 1, y: 1, width: 1, height: 2 }
  card.submit(Batch { fence: 1, commands: [:copy_image(ImageCopy { ..last_rows, rectangle })] })
  bandwidth = each(1, 8)
  while card.completed == 0 { card.run(ring, bandwidth) }
  expect card.contents(:image(image)) == "\0\0\0\0a\0\0d\0".bytes
}

test "a command whose rectangle breaks the rules is refused" {
  compressed = Image { ..image, format: bc1, width: 10, height: 10 }
  var card = Card.new(256)
  card.create([:image(compressed)])
  good = ImageCopy {
    image: compressed,
    rectangle: Rectangle { x: 4, y: 8, width: 6, height: 2 },
    first_row: 2,
    row_count: 1,
    ring_offset: 0,
    row_pitch: 256,
  }

  rectangle = each(
    Rectangle { ..good.rectangle, width: 0 },
    Rectangle { ..good.rectangle, width: 5 },
    Rectangle { ..good.rectangle, width: 8 },
    Rectangle { ..good.rectangle, height: 4 },
    Rectangle { ..good.rectangle, x: 2, width: 4 },
    Rectangle { ..good.rectangle, x: -4, width: 4 },
  )
  bad = ImageCopy { ..good, rectangle }
  expect card.submit(Batch { fence: 1, commands: [:copy_image(bad)] }) fails :bad_rectangle(0)
  expect card.submit(Batch { fence: 1, commands: [:copy_image(good)] }) succeeds
}

test "a buffer that grows keeps its bytes" {
  var card = small_card()
  card.submit(Batch { fence: 1, commands: [:copy_buffer(whole_range)] })
  card.run(ring, 4)
  card.create([
    :range(BufferRange { buffer: 1, size: 99 }),
    :range(BufferRange { buffer: 1, size: 1 }),
  ])
  expect card.contents(:range(range)) == "WXYZ".bytes
}

test "the card holds an asset only once its last byte is there" {
  var card = small_card()
  asset = Asset { id: 1, bytes: Frozen.of(copy "WXYZ".bytes), parts: [:range(range)] }
  card.submit(Batch { fence: 1, commands: [:copy_buffer(whole_range)] })
  card.run(ring, 3)
  expect not card.holds(asset)
  card.run(ring, 1)
  expect card.holds(asset) and not Card.new(16).holds(asset)
  expect not card.holds(Asset { ..asset, bytes: Frozen.of(copy "WXYZ!".bytes) })
}

test "a refusal to make room says why" {
  surface = Surface { texture: 7, level: 1, layer: 2 }
  expect "{RoomRefusal.other_image(surface)}"
    == "texture 7, level 1, layer 2 has an image of another format or size"
  expect "{RoomRefusal.still_copying(UnfinishedCopy { surface, fence: 3 })}"
    == "texture 7, level 1, layer 2 has a copy to it that's unfinished, so wait for fence 3"
}

test "a copy is unfinished until its padding is read, though its batch may have more to do" {
  var card = small_card()
  card.submit(Batch { fence: 1, commands: [:copy_image(last_rows), :copy_buffer(whole_range)] })
  taller = Part.image(Image { ..image, height: 4 })
  card.run(ring, 7)
  expect card.create([taller]) fails :still_copying(UnfinishedCopy { fence: 1, .. })
  card.run(ring, 1)
  expect card.create([taller]) succeeds
  expect card.completed == 0
}
