import ./assets { BufferRange, Format, Image, Part, Rectangle, Surface, bc1, r8, rgba8 }
import ./card { Card }
import ./commands { BufferCopy, Command, ImageCopy }
import ./tests/engine { Engine, Summary, allowing, summaries }
import ./tests/samples { asset_of, blob, image_of, noise, region }

const kib = 1 << 10
const mib = 1 << 20
const small = Alignments { row_pitch: 4, image_offset: 8, buffer_offset: 2 }

fn streamer_of(ring_size: Size, frame_allowance: Size, reserve: Size = 0) -> Streamer {
  Streamer.new(Options { ring_size, frame_allowance, reserve, alignments: small })
}

fn gray_image(id: Int, width: Int, height: Int) -> Image {
  Image { surface: Surface { texture: id }, format: r8, width, height }
}

fn gray(id: Int, width: Int, height: Int) -> Asset {
  Asset.texture(id, noise(id, width * height), gray_image(id, width, height))
}

// The texture or buffer that each command of this frame's batches goes to, and the command's size.
fn Streamer.staged(edit self, frame: Size) -> List<(Int, Int)> {
  var commands = List<Command>()
  while @stage(frame) is some(batch) { commands.extend(batch.commands) }
  commands.map(command => match command {
    :copy_image(rows) => (rows.image.surface.texture, command.size())
    :copy_buffer(bytes) => (bytes.range.buffer, command.size())
  })
}

// A range's buffer, its offset in the ring, and its size.
type BlobCopy = (Int, Int, Int)

// The fence of each of this frame's batches, and what it copies. Only blobs may have been added.
fn Streamer.batches(edit self, frame: Size) -> List<(Int, List<BlobCopy>)> {
  var batches = List<(Int, List<BlobCopy>)>()
  while @stage(frame) is some(batch) {
    batches.push((Int(batch.fence), batch.commands.map(blob_copy)))
  }

  batches
}

fn blob_copy(command: Command) -> BlobCopy {
  :copy_buffer(bytes) = command else panic("a blob has no images")
  (bytes.range.buffer, bytes.ring_offset, bytes.range.size)
}

fn Streamer.ready(edit self, fence: Int) -> List<Int> {
  @collect(Fence(fence)).map(asset => asset.id)
}

test "a big image is divided across frames, by whole padded rows" {
  var streamer = streamer_of(64, frame_allowance: 14)
  streamer.add(gray(1, 3, 5), :background)
  top = ImageCopy {
    image: gray_image(1, 3, 5),
    rectangle: Rectangle { x: 0, y: 0, width: 3, height: 3 },
    first_row: 0,
    row_count: 3,
    ring_offset: 0,
    row_pitch: 4,
  }

  rectangle = Rectangle { x: 0, y: 3, width: 3, height: 2 }
  bottom = ImageCopy { ..top, rectangle, first_row: 3, row_count: 2, ring_offset: 16 }
  expect streamer.stage(0) == Batch { fence: 1, commands: [:copy_image(top)] }
  expect streamer.stage(1) == Batch { fence: 2, commands: [:copy_image(bottom)] }
  expect streamer.stage(2) is none
}

test "a command's rectangle stops at the image's edge, though its last blocks don't" {
  var streamer = streamer_of(72, frame_allowance: 48)
  image = Image { ..gray_image(1, 10, 10), format: bc1 }
  streamer.add(Asset.texture(1, noise(1, 72), image), :background)
  for frame, (y, height) in [(0, 8), (8, 2)] {
    expect streamer.stage(frame) is some(batch)
      and batch.commands is [:copy_image(rows)]
      and rows.rectangle == Rectangle { x: 0, y, width: 10, height }
  }
}

test "a buffer is split at any byte" {
  var streamer = streamer_of(64, frame_allowance: 5)
  streamer.add(blob(1, 7, offset: 100), :background)
  _ = streamer.stage(0)
  rest = BufferCopy { range: BufferRange { buffer: 1, offset: 105, size: 2 }, ring_offset: 6 }
  expect streamer.stage(1) == Batch { fence: 2, commands: [:copy_buffer(rest)] }
}

// Each has 5 bytes of vertices and then 3 of indices, in a buffer of its own.
fn engine_with_two_meshes(frame_allowance: Size) -> Engine {
  var engine = Engine.new(allowing(frame_allowance))
  for id in 1..=2 {
    vertices = BufferRange { buffer: id, size: 5 }
    indices = BufferRange { buffer: id, offset: 5, size: 3 }
    engine.add(Asset.mesh(id, noise(id, 8), vertices, indices))
  }

  engine
}

test "the gaps between a mesh's ranges don't count against the allowance" {
  var engine = engine_with_two_meshes(16)
  expect engine.streamer.batches(0) == [(1, [(1, 0, 5), (1, 8, 3), (2, 12, 5), (2, 20, 3)])]
}

test "a mesh that's a byte over the allowance is finished in the next frame" {
  var engine = engine_with_two_meshes(15)
  expect summaries(engine.stage(0)) == [
    Summary { fence: 1, id: 1, first: 0, count: 5, at: 0 },
    Summary { fence: 1, id: 1, first: 5, count: 3, at: 8 },
    Summary { fence: 1, id: 2, first: 0, count: 5, at: 12 },
    Summary { fence: 1, id: 2, first: 5, count: 2, at: 20 },
  ]

  expect summaries(engine.stage(1)) == [Summary { fence: 2, id: 2, first: 7, count: 1, at: 24 }]
  expect engine.collect(1) == [1]
  expect engine.collect(2) == [2]
}

test "an asset is announced once, when the fence of its last batch passes" {
  var streamer = streamer_of(64, frame_allowance: 8)
  streamer.add(blob(1, 12), :background)
  expect streamer.staged(0) == [(1, 8)]
  expect streamer.staged(1) == [(1, 4)]
  expect streamer.ready(1) == [] and not streamer.is_idle()
  expect streamer.ready(2) == [1] and streamer.is_idle()
  expect streamer.ready(2) == [] and streamer.ready(1) == []
}

test "a full ring waits for the card" {
  var streamer = streamer_of(16, frame_allowance: 12)
  streamer.add(blob(1, 99), :background)
  expect streamer.staged(0) == [(1, 12)]
  expect streamer.staged(1) == [(1, 4)]
  expect streamer.staged(2) == []
  _ = streamer.ready(1)
  expect streamer.staged(3) == [(1, 12)]
}

test "calls in one frame share its allowance, and none of it is carried over" {
  var streamer = streamer_of(64, frame_allowance: 10)
  streamer.add(blob(1, 4), :background)
  expect streamer.staged(5) == [(1, 4)]
  streamer.add(blob(2, 99), :background)
  expect streamer.staged(5) == [(2, 6)]
  expect streamer.staged(5) == []
  expect streamer.stage(4) fails FrameWentBack { frame: 4, latest: 5 }
  expect streamer.staged(50) == [(2, 10)]
}

test "a frame stops at its limit on commands, though bytes are left" {
  var streamer =
    Streamer.new(Options { ring_size: 64, frame_allowance: 64, frame_commands: 2, reserve: 0 })
  for id in 1..=3 { streamer.add(blob(id, 4), :background) }
  expect streamer.staged(0) == [(1, 4), (2, 4)]
  expect streamer.staged(0) == []
  expect streamer.staged(1) == [(3, 4)]
}

test "a fence that was never given out frees and announces nothing" {
  var streamer = streamer_of(8, frame_allowance: 8)
  streamer.add(blob(1, 8), :background)
  streamer.add(blob(2, 8), :background)
  _ = streamer.stage(0)
  expect streamer.ready(each(-1, 2, Int.max_value())) fails UnknownFence { .. }
  expect streamer.staged(1) == []
  expect streamer.ready(1) == [1]
}

test "an asset with no bytes is announced" {
  var streamer = streamer_of(8, frame_allowance: 8)
  streamer.add(Asset { ..blob(1, 0), parts: each([], blob(1, 0).parts) }, :background)
  expect streamer.stage(0) == Batch { fence: 1, commands: [] }
  expect streamer.ready(1) == [1]
}

test "an asset with too few or too many bytes is refused" {
  var streamer = streamer_of(64, frame_allowance: 64)
  asset = Asset.texture(1, noise(1, each(0, 16, 19, 21)), gray_image(1, 4, 4), level_count: 2)
  expect streamer.add(asset, :background) fails :wrong_size
  expect streamer.is_idle()
}

test "a row that could never be staged is refused" {
  var streamer = each(
    streamer_of(64, frame_allowance: 15),
    streamer_of(15, frame_allowance: 64),
    streamer_of(64, frame_allowance: 64, reserve: 49),
  )
  expect streamer.add(gray(1, 13, 1), :background) fails :row_too_large(16)
  streamer.add(gray(1, 12, 1), :background)
  expect streamer.staged(0) == [(1, 12)]
}

test "an asset is refused for the first of its parts that has a fault" {
  var streamer = Streamer.new(allowing(1024))
  wide = Part.image(image_of(rgba8, 512, 1))
  other = Image { ..image_of(rgba8, 8, 8), surface: Surface { texture: 2 } }
  empty = Part.region(region(other, 0, 4, at: (0, 0)))
  expect streamer.add(asset_of(1, [wide, empty], 2048), :background) fails :row_too_large(2048)
  expect streamer.add(asset_of(1, [empty, wide], 2048), :background) fails :bad_rectangle(:empty)
  expect streamer.is_idle()
}

test "mip levels and a mesh reach a slow card through a ring that's smaller than they are" {
  options = Options { ring_size: 3000, frame_allowance: 1100, reserve: 500 }
  var streamer = Streamer.new(options), card = Card.new(options.ring_size)
  plain = Image { surface: Surface { texture: 1 }, format: rgba8, width: 70, height: 9 }
  compressed = Image { surface: Surface { texture: 2 }, format: bc1, width: 18, height: 18 }
  vertices = BufferRange { buffer: 1, size: 4001 }
  indices = BufferRange { buffer: 1, offset: 4001, size: 66 }
  scenery = [
    Asset.texture(1, noise(1, 2520 + 560 + 136), plain, level_count: 3),
    Asset.texture(2, noise(2, 200 + 72 + 8 + 8 + 8), compressed, level_count: 5),
    Asset.mesh(3, noise(3, 4067), vertices, indices),
  ]

  for asset in scenery {
    streamer.add(asset, :background)
    card.create(asset.parts)
  }

  var announced = List<Int>()
  for frame in 0..30 {
    while streamer.stage(frame) is some(batch) { card.submit(batch) }
    card.run(streamer.memory(), 700)
    for asset in streamer.collect(card.completed) {
      expect card.holds(asset)
      announced.push(asset.id)
    }
  }

  expect announced == [1, 2, 3]
}

test "the earliest deadline goes first, ties go in the order added, and the background goes last" {
  var streamer = streamer_of(64, frame_allowance: 64)
  streamer.add(blob(1, 2), :background)
  streamer.add(blob(2, 2), :frame(Size.largest()))
  streamer.add(blob(4, 2), :frame(10))
  streamer.add(blob(3, 2), :frame(10))
  streamer.add(blob(5, 2), :frame(0))
  expect streamer.staged(10).map(((id, _)) => id) == [5, 4, 3, 2, 1]
}

test "data for this frame interrupts a background image, which then carries on" {
  var streamer = streamer_of(64, frame_allowance: 12)
  streamer.add(gray(1, 4, 6), :background)
  expect streamer.staged(0) == [(1, 12)]
  streamer.add(blob(2, 8), :frame(1))
  expect streamer.staged(1) == [(2, 8), (1, 4)]
  expect streamer.ready(2) == [2]
  expect streamer.staged(2) == [(1, 8)]
}

test "data for this frame is announced without waiting for the background that's staged with it" {
  var streamer = streamer_of(64, frame_allowance: 64), card = Card.new(64, small)
  card.create(blob(1, 40).parts + blob(2, 4).parts)
  streamer.add(blob(1, 40), each(Deadline.background, :frame(1)))
  streamer.add(blob(2, 4), :frame(0))
  while streamer.stage(0) is some(batch) { card.submit(batch) }
  card.run(streamer.memory(), 4)
  expect streamer.collect(card.completed) == [blob(2, 4)]
}

test "data for a later frame is announced without waiting for less urgent rows either" {
  options = Options { ring_size: 8 * mib, frame_allowance: 4 * mib, reserve: mib }
  var streamer = Streamer.new(options), card = Card.new(options.ring_size)
  streamer.add(blob(1, kib), :frame(1))
  streamer.add(blob(2, 3 * mib), each(Deadline.background, :frame(100)))
  card.create(blob(1, kib).parts + blob(2, 3 * mib).parts)

  var rehearsal = copy streamer
  expect rehearsal.batches(0) == [(1, [(1, 0, kib)]), (2, [(2, kib, 3 * mib)])]

  var announced = List<List<Int>>()
  for frame in 0..4 {
    while streamer.stage(frame) is some(batch) { card.submit(batch) }
    card.run(streamer.memory(), mib)
    announced.push(streamer.ready(Int(card.completed)))
    expect streamer.missing(frame) == []
  }

  expect announced == [[1], [], [], [2]]
}

const roomy = Options { ring_size: 4096, frame_allowance: 1000, reserve: 0 }

fn streamer_with_mixed_deadlines(options: Options) -> Streamer {
  var streamer = Streamer.new(options)
  deadlines: List<Deadline> = [
    :background,
    :frame(9),
    :frame(5),
    :frame(7),
    :frame(3),
    :frame(7),
    :background,
  ]
  for index, deadline in deadlines { streamer.add(blob(index + 1, 100), deadline) }
  streamer
}

test "all that's due shares a fence, and each later deadline has its own" {
  var streamer = streamer_with_mixed_deadlines(roomy)
  expect streamer.batches(5) == [
    (1, [(5, 0, 100), (3, 100, 100)]),
    (2, [(4, 200, 100), (6, 300, 100)]),
    (3, [(2, 400, 100)]),
    (4, [(1, 500, 100), (7, 600, 100)]),
  ]

  expect streamer.cancel(4)?.fence == 2
  expect streamer.ready(2) == [5, 3, 6]
}

test "an engine that reports only the last fence has the batches' assets announced together" {
  var streamer = streamer_with_mixed_deadlines(roomy)
  expect streamer.batches(5).size == 4
  expect streamer.ready(4) == [5, 3, 4, 6, 2, 1, 7]
}

test "the deadlines' batches share the frame's allowance" {
  var streamer = streamer_with_mixed_deadlines(Options { ..roomy, frame_allowance: 250 })
  expect streamer.batches(5) == [(1, [(5, 0, 100), (3, 100, 100)]), (2, [(4, 200, 50)])]
  expect streamer.batches(6) == [(3, [(4, 252, 50), (6, 304, 100)]), (4, [(2, 404, 100)])]
}

test "the deadlines' batches share the frame's limit on commands" {
  var streamer = streamer_with_mixed_deadlines(Options { ..roomy, frame_commands: 3 })
  expect streamer.batches(5) == [(1, [(5, 0, 100), (3, 100, 100)]), (2, [(4, 200, 100)])]
}

test "the batches that aren't due leave the reserve free between them" {
  var streamer = Streamer.new(Options { ring_size: 1000, frame_allowance: 1000, reserve: 400 })
  streamer.add(blob(1, 400), :frame(3))
  streamer.add(blob(2, 400), :frame(4))
  expect streamer.batches(0) == [(1, [(1, 0, 400)]), (2, [(2, 400, 200)])]
  expect streamer.batches(4) == [(3, [(2, 600, 200)])]
}

test "an asset with no bytes doesn't share a fence with a later deadline" {
  var streamer = Streamer.new(roomy)
  streamer.add(Asset { ..blob(1, 0), parts: [] }, :frame(3))
  streamer.add(blob(2, 100), :frame(4))
  expect streamer.batches(0) == [(1, []), (2, [(2, 0, 100)])]
  expect streamer.ready(1) == [1]
}

test "the last frame and the background are different deadlines, even for an asset with no bytes" {
  var streamer = Streamer.new(roomy)
  streamer.add(blob(1, 0), :background)
  streamer.add(blob(2, 100), :frame(Size.largest()))
  expect streamer.batches(each(0, Size.largest())) == [(1, [(2, 0, 100)]), (2, [])]
}

test "an asset's batch goes by the deadline that it has when it's staged" {
  var streamer = Streamer.new(roomy)
  for id in 1..=3 { streamer.add(blob(id, 100), :background) }
  expect streamer.reschedule(3, :frame(8))
  expect streamer.batches(0) == [(1, [(3, 0, 100)]), (2, [(1, 100, 100), (2, 200, 100)])]
  expect streamer.reschedule(1, :frame(1))
  expect streamer.batches(1) == []
  expect streamer.ready(1) == [3]
  expect streamer.ready(2) == [1, 2]
}

test "the background doesn't take room that an urgent row is waiting for" {
  var streamer = streamer_of(16, frame_allowance: 16)
  streamer.add(blob(1, 8), :background)
  _ = streamer.stage(0)
  streamer.add(gray(2, 12, 1), :frame(1))
  streamer.add(blob(3, 2), :background)
  expect streamer.staged(1) == []
  _ = streamer.ready(1)
  expect streamer.staged(2) == [(2, 12), (3, 2)]
}

// The frame in which a background image with one row is announced, though 4 bytes are due in each
// of the first 100. The card is a frame behind.
fn arrival_behind_deadlines(ring_size: Size, frame_allowance: Size, row_size: Size) -> Int {
  var streamer = streamer_of(ring_size, frame_allowance)
  streamer.add(gray(1, row_size, 1), :background)
  for frame in 0..200 {
    if frame < 100 { streamer.add(blob(frame + 2, 4), :frame(frame)) }
    completed = Int(streamer.last_fence)
    _ = streamer.staged(frame)
    if streamer.ready(completed).has(1) { return frame }
  }

  panic("it never arrived")
}

// Deadlines hold the row up only while they leave it too little of the allowance, or of the ring.
test arrival_behind_deadlines {
  64, 16, 12 => 1
  64, 16, 16 => 101
  64, 64, 56 => 1
  64, 64, 60 => 102
}

test "what's added after a frame's limits are spent waits, even if it's due, unless it's empty" {
  var streamer = Streamer.new(
    each(Options { ..roomy, frame_allowance: 100 }, Options { ..roomy, frame_commands: 1 })
  )
  streamer.add(blob(1, 100), :background)
  expect streamer.batches(0) == [(1, [(1, 0, 100)])]
  streamer.add(blob(2, 0), :frame(0))
  streamer.add(blob(3, 100), :frame(0))
  expect streamer.batches(0) == [(2, [])]
  expect streamer.ready(2) == [1, 2] and streamer.missing(0) == [3]
  expect streamer.batches(1) == [(3, [(3, 0, 100)])]
}

test "an id is in use until its asset is announced" {
  var streamer = streamer_of(64, frame_allowance: 64)
  streamer.add(blob(1, 2), :background)
  _ = streamer.stage(0)
  expect streamer.add(blob(1, 2, buffer: 9), :background) fails :id_in_use
  expect streamer.ready(1) == [1]
  expect streamer.add(blob(1, 2, buffer: 9), :background) succeeds
}

test "an id that's in use is refused before anything else is, and holds nothing afterward" {
  var streamer = streamer_of(64, frame_allowance: 64)
  streamer.add(blob(1, 2), :background)
  again = each(blob(1, 2), blob(1, 2, buffer: 9), Asset { ..blob(1, 2), parts: [] })
  expect streamer.add(again, :background) fails :id_in_use
  expect streamer.add(blob(9, 2), :background) succeeds
}

test "ids and deadlines that have the same hash are kept apart" {
  twin = 0x144c_bc89
  expect hash_of(twin) == hash_of(0)

  var streamer = streamer_of(64, frame_allowance: 64)
  streamer.add(blob(twin, 2, buffer: 1), :frame(twin))
  expect streamer.cancel(0) is none
  streamer.add(blob(0, 2, buffer: 2), :frame(0))
  expect streamer.staged(0) == [(2, 2), (1, 2)]
  expect streamer.ready(2) == [0, twin]
}

test "while the card is stalled, the reserve is kept for assets whose deadline has come" {
  var streamer = streamer_of(32, frame_allowance: 32, reserve: 8)
  streamer.add(blob(1, 99), :background)
  expect streamer.staged(0) == [(1, 24)]
  streamer.add(blob(2, 8), :frame(2))
  expect streamer.staged(1) == []
  expect streamer.staged(each(2, 3)) == [(2, 8)]
}

// How many frames late 1 KiB is, if it's asked for in `asked_in` and needed at once. The background
// never runs out, and the card copies half of the allowance.
fn lateness(reserve: Size, asked_in: Size) -> Int {
  options = Options { ring_size: 8 * mib, frame_allowance: mib, reserve }
  var streamer = Streamer.new(options), card = Card.new(options.ring_size)
  backlog = blob(1, 32 * mib)
  streamer.add(backlog, :background)
  card.create(backlog.parts + blob(2, kib).parts)
  for frame in 0..40 {
    if frame == asked_in { streamer.add(blob(2, kib), :frame(frame)) }
    while streamer.stage(frame) is some(batch) { card.submit(batch) }
    card.run(streamer.memory(), mib / 2)
    if streamer.ready(Int(card.completed)) == [2] { return frame - asked_in }
  }

  panic("it never arrived")
}

// The card takes two frames for each background batch, and is halfway through one in an odd frame.
test lateness {
  mib, 20           => 12
  mib, 21           => 13
  7 * mib, 20       => 0
  7 * mib, 21       => 1
  7 * mib + kib, 20 => 0
  7 * mib + kib, 21 => 0
}

test "a surface takes one asset at a time, until that one is announced" {
  var streamer = streamer_of(64, frame_allowance: 64)
  streamer.add(gray(1, 2, 2), :background)
  newer = Asset { ..gray(1, 4, 4), id: 2 }
  expect streamer.add(newer, :frame(0)) fails :overlaps(1)
  _ = streamer.stage(0)
  expect streamer.add(newer, :frame(0)) fails :overlaps(1)
  _ = streamer.ready(1)
  expect streamer.add(newer, :frame(0)) succeeds
}

test "other levels and layers of the same texture are other places" {
  var streamer = streamer_of(64, frame_allowance: 64)
  streamer.add(gray(1, 2, 2), :background)
  surface = each(Surface { texture: 1, level: 1 }, Surface { texture: 1, layer: 1 })
  other = Asset.texture(2, noise(2, 4), Image { ..gray_image(1, 2, 2), surface })
  expect streamer.add(other, :background) succeeds
}

fn refusal_beside_10_to_20(buffer: Int, offset: Size, size: Size) -> Refusal? {
  var streamer = streamer_of(64, frame_allowance: 64)
  streamer.add(blob(1, 10, buffer: 5, offset: 10), :background)
  streamer.add(blob(2, size, buffer, offset), :background) catch refusal { return refusal }
  none
}

test refusal_beside_10_to_20 {
  5, 0, 10  => none
  5, 0, 11  => :overlaps(1)
  5, 19, 1  => :overlaps(1)
  5, 20, 1  => none
  5, 0, 30  => :overlaps(1)
  5, 15, 0  => none
  4, 10, 10 => none
  6, 10, 10 => none
}

test "an asset whose own parts overlap is refused, and holds nothing afterward" {
  var streamer = streamer_of(64, frame_allowance: 64)
  vertices = BufferRange { buffer: 1, size: 8 }
  indices = BufferRange { buffer: 1, offset: 6, size: 4 }
  expect streamer.add(Asset.mesh(7, noise(7, 12), vertices, indices), :background) fails :overlaps(
    7
  )
  expect streamer.add(blob(1, 12), :background) succeeds
}

test "a rescheduled asset moves up the queue, and doesn't start again" {
  var streamer = streamer_of(64, frame_allowance: 8)
  streamer.add(blob(1, 12), :background)
  expect streamer.staged(0) == [(1, 8)]
  streamer.add(blob(2, 99), :frame(9))
  expect streamer.reschedule(1, :frame(1))
  expect streamer.staged(1) == [(1, 4), (2, 4)]
  expect streamer.ready(2) == [1]
  expect not streamer.reschedule(1, :background)
}

test "a large overdue asset holds up a later frame's data, unless it's rescheduled" {
  (is_rescheduled, expected) = each((false, [(3, 1), (4, 2)]), (true, [(1, 2), (4, 1)]))
  var engine = Engine.new(allowing(1024)), arrivals = List<(Int, Int)>()
  engine.add(blob(1, 4096), :frame(0))
  engine.add(blob(2, 64), :frame(1))
  for frame in 0..6 {
    _ = engine.stage(frame)
    for id in engine.collect() { arrivals.push((frame, id)) }
    if is_rescheduled and frame == 0 { expect engine.streamer.reschedule(1, :background) }
  }

  expect arrivals == expected
}

test "an asset that's rescheduled goes ahead of those with that deadline that were added after it" {
  var streamer = Streamer.new(allowing(mib))
  streamer.add(blob(1, 8), :background)
  streamer.add(blob(2, 8), :frame(5))
  expect streamer.reschedule(1, :frame(5))
  expect streamer.missing(5) == [1, 2]
  expect streamer.batches(0) == [(1, [(1, 0, 8), (2, 8, 8)])]
}

test "assets that are due are missing until they're announced" {
  var streamer = streamer_of(64, frame_allowance: 8)
  streamer.add(blob(1, 4), :background)
  _ = streamer.stage(0)
  streamer.add(blob(2, 12), :frame(1))
  streamer.add(blob(3, 4), :frame(2))
  _ = streamer.stage(1)
  expect streamer.missing(0) == [] and streamer.missing(1) == [2]
  expect streamer.reschedule(1, :frame(2))
  expect streamer.missing(2) == [1, 2, 3]
  expect streamer.staged(2) == [(2, 4), (3, 4)]
  _ = streamer.ready(2)
  expect streamer.missing(2) == [2, 3]
  _ = streamer.ready(3)
  expect streamer.missing(2) == []
}

test "an asset in flight is missing by its latest deadline, after earlier batches have arrived" {
  var streamer = streamer_of(64, frame_allowance: 4)
  for id in 1..=5 { streamer.add(blob(id, 2), :background) }
  for frame in 0..3 { _ = streamer.stage(frame) }
  expect streamer.ready(1) == [1, 2]
  expect streamer.reschedule(5, :frame(3)) and streamer.reschedule(4, :frame(7))
  expect streamer.missing(3) == [5] and streamer.missing(Size.largest()) == [4, 5]
  expect streamer.reschedule(5, :background) and streamer.cancel(4) is not none
  expect streamer.missing(Size.largest()) == [] and streamer.ready(3) == [3, 5]
}

test "a canceled asset stops, but keeps its space until its fence passes" {
  var streamer = streamer_of(8, frame_allowance: 8)
  streamer.add(blob(1, 20), :background)
  streamer.add(blob(2, 8), :background)
  streamer.add(blob(3, 8), :background)
  _ = streamer.stage(0)
  expect streamer.cancel(1) == Canceled { asset: blob(1, 20), fence: 1 }
  expect streamer.cancel(2) == Canceled { asset: blob(2, 8), fence: 0 }
  expect streamer.cancel(1) is none
  expect streamer.staged(1) == []
  expect streamer.ready(1) == []
  expect streamer.staged(2) == [(3, 8)]
}

test "the card has nothing to finish for a canceled asset with no bytes" {
  var streamer = streamer_of(8, frame_allowance: 8)
  streamer.add(blob(1, 0), :background)
  streamer.add(blob(2, 1), :background)
  _ = streamer.stage(0)
  expect streamer.cancel(1)?.fence == 0 and streamer.cancel(2)?.fence == 1
}

test "a canceled asset's fence doesn't announce a new one with the same id and place" {
  var streamer = streamer_of(64, frame_allowance: 8)
  streamer.add(blob(1, 8), :frame(0))
  _ = streamer.stage(0)
  _ = streamer.cancel(1)
  streamer.add(blob(1, 8), :frame(1))
  expect streamer.missing(1) == [1]
  _ = streamer.stage(1)
  expect streamer.ready(1) == []
  expect streamer.ready(2) == [1]
}

test "an asset that's canceled, added and canceled again isn't safe to destroy any sooner" {
  var streamer = streamer_of(64, frame_allowance: 64)
  asset = each(gray(1, 4, 4), blob(1, 8))
  streamer.add(asset, :background)
  _ = streamer.stage(0)
  expect streamer.cancel(1)?.fence == 1

  // The card still has the first attempt's rows to copy.
  streamer.add(asset, :background)
  expect streamer.cancel(1)?.fence == 1
}

test "a cancel's fence covers only the assets that were canceled before that one was added" {
  var streamer = Streamer.new(allowing(mib))
  streamer.add(blob(1, 8), :background)
  expect streamer.batches(0) == [(1, [(1, 0, 8)])]
  streamer.add(blob(2, 8), :background)
  expect streamer.cancel(1)?.fence == 1
  streamer.add(blob(3, 8), :background)
  expect streamer.cancel(2)?.fence == 0
  expect streamer.cancel(3)?.fence == 1
}

test "a frame that goes back, and a fence that was never given out, say what's wrong" {
  var streamer = Streamer.new(allowing(mib))
  streamer.add(blob(1, 8), :background)
  expect streamer.stage(5)?.fence == 1
  expect streamer.stage(4) fails FrameWentBack(went_back)
    and "{went_back}" == "frame 4 can't be staged after frame 5"
  expect streamer.collect(2) fails UnknownFence(unknown)
    and "{unknown}" == "no batch has been given fence 2"
}

test "a refusal names the options that limit a row" {
  expect "{Refusal.row_too_large(512)}"
    == "a padded row of 512 bytes is over frame_allowance, or ring_size less the reserve"
}

test "the largest image, offset and frame don't overflow" {
  var streamer = streamer_of(64, frame_allowance: Size.largest())
  huge = Image { ..gray_image(1, 1 << 24, 1 << 24), format: Format { block_size: 255 } }
  expect streamer.add(Asset.texture(1, [], huge), :background) fails :row_too_large(0xff00_0000)
  expect streamer.add(
    Asset.texture(1, [], Image { ..huge, width: 1, format: r8 }),
    :background,
  ) fails :wrong_size
  streamer.add(blob(2, 100, offset: Size.largest() - 100), :frame(Size.largest()))
  expect streamer.staged(Size.largest()) == [(2, 64)]
  _ = streamer.ready(1)
  expect streamer.staged(Size.largest()) == [(2, 36)]
}

test "a range can't end past the largest offset" {
  var streamer = streamer_of(64, frame_allowance: 64)
  expect streamer.add(
    blob(2, 100, offset: Size.largest() - each(0, 99)),
    :background,
  ) fails :offset_too_large
}
