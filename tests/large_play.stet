// Plays random sessions with rings of up to 2 MiB and any alignments, so that batches are shared
// among the cores, and rows are longer than a core's window. The plain streamer is too slow for
// those, so this checks the rules by the commands, the ring and the card, and panics if one breaks.

import random { Rng }
import ../assets { Asset, BufferRange, Format, Image, Part, Picture, Rectangle, Region, Surface }
import ../card { Card }
import ../commands { Alignments, Batch, Command, Fence }
import ../staging { Deadline, Options, Streamer }

const kib = 1 << 10

// What a command's part of the ring held when the card was given it.
type Snapshot { fence: Fence, offset: Int, bytes: List<u8> }

// `fence` is that of the last batch with any of the asset's bytes, or with those of an asset that
// was canceled before it was added.
type Promise { asset: Asset, deadline: Deadline, bytes_left: Int, fence: Fence }

// How often the sessions have met the cases that they're here for.
pub data Tally {
  announced: Int = 0,
  shared_batches: Int = 0,
  shared_batches_that_wrap: Int = 0,
  long_padded_rows: Int = 0,
  cut_regions: Int = 0,
  changed_limits: Int = 0,
  refused_limits: Int = 0,
}

// An asset's texture and buffer have its id for their number, which is never used again.
type Session {
  rng: Rng,
  streamer: Streamer,
  card: Card,
  noise: List<u8>,
  tally: Tally,
  has_regions: Bool,
  changes_limits: Bool,
  frame: Int = 0,
  spent: Int = 0,
  next_id: Int = 0,
  canceled_fence: Fence = 0,
  snapshots: List<Snapshot> = [],
  promises: Map<Int, Promise> = Map(),
}

// Returns the tally with this session added.
pub fn play(
  seed: u32,
  frame_count: Int,
  tally: Tally = Tally {},
  has_regions: Bool = false,
  changes_limits: Bool = false,
) -> Tally {
  var session = Session.new(seed, tally, has_regions, changes_limits)
  for _ in 0..frame_count { session.play_frame() }
  session.finish()
  session.tally
}

fn Session.new(seed: u32, tally: Tally, has_regions: Bool, changes_limits: Bool) -> Session {
  var rng = random.new(seed)
  ring_size = rng.between(400 * kib, 2048 * kib)
  options = Options {
    ring_size,
    frame_allowance: rng.between(300 * kib, 1200 * kib),
    reserve: rng.below(ring_size / 4),
    alignments: Alignments {
      row_pitch: 1 << rng.below(13),
      image_offset: 1 << rng.below(18),
      buffer_offset: 1 << rng.below(10),
    },
  }

  card = Card.new(ring_size, options.alignments)
  noise = rng.bytes(100_003)
  Session { rng, streamer: Streamer.new(options), card, noise, tally, has_regions, changes_limits }
}

fn Session.play_frame(edit self) {
  // Any row that's made here fits in this much.
  if @changes_limits { @streamer.set_limits(300 * kib, Size.largest()) }
  for _ in 0..@rng.below(4) { @add(@random_parts()) }
  if @rng.chance(0.3) {
    for _ in 0..100 { @add(@random_ranges(2, largest: 4 * kib)) }
  }

  id = @next_id - 1 - @rng.below(5)
  if @rng.chance(0.3) { @reschedule(id) } else if @rng.chance(0.2) { @cancel(id) }
  if @changes_limits { @change_limits() }
  @stage()
  @run_card(@rng.below(@streamer.options.ring_size))
}

// With a card that keeps up, every frame stages something until all the assets are announced.
fn Session.finish(edit self) {
  @run_card(Size.largest())
  while not @promises.is_empty() {
    @stage()
    check(@spent > 0, "an idle ring took nothing")
    @run_card(Size.largest())
  }

  check(@streamer.is_idle(), "an asset is left over")
}

fn Session.add(edit self, take parts: List<Part>) {
  // Each asset starts somewhere else in the noise, so that misplaced bytes are noticed.
  size = parts.sum(part => part.size())
  var bytes = copy @noise[@rng.below(@noise.size)..].first_items(size)
  while bytes.size < size { bytes.extend(@noise.first_items(size - bytes.size)) }

  asset = Asset { id: @next_id, bytes: Frozen.of(bytes), parts }
  deadline = @random_deadline()
  @streamer.add(asset, deadline)
  @card.create(asset.parts)
  bytes_left = asset.parts.sum(bytes_to_send)
  @promises[asset.id] = Promise { asset, deadline, bytes_left, fence: @canceled_fence }
  @next_id += 1
}

fn Session.reschedule(edit self, id: Int) {
  deadline = @random_deadline()
  check(@streamer.reschedule(id, deadline) == @promises.has(id), "reschedule's answer is wrong")
  if edit @promises.get(id) is some(promise) { promise.deadline = deadline }
}

fn Session.cancel(edit self, id: Int) {
  fence = @promises.swap_remove(id)?.fence
  check(@streamer.cancel(id)?.fence == fence, "cancel's fence is wrong")
  @canceled_fence = max(@canceled_fence, fence else 0)
}

fn Session.change_limits(edit self) {
  allowance = @rng.between(1, (4096 * kib) >> @rng.below(10))
  largest = @promises.values().map(promise => @largest_pitch_left(promise)).max() else 0
  @streamer.set_limits(allowance, Size.largest()) catch refusal {
    :row_too_large(row) = refusal else panic("neither limit is 0")
    check(allowance < largest and row.pitch == largest, "a change was wrongly refused")
    check(@largest_pitch_left(@promises[row.id]) == largest, "a refusal named the wrong asset")
    @tally.refused_limits += 1
    return
  }

  check(largest <= allowance, "a change left a row that can't be staged")
  @tally.changed_limits += 1
}

// Parts are staged in order, so the bytes that are left are those of the last ones.
fn Session.largest_pitch_left(self, promise: Promise) -> Int {
  unit = @streamer.options.alignments.row_pitch
  var largest = 0, left = promise.bytes_left
  for _, part in reverse promise.asset.parts {
    if left <= 0 { break }
    left -= bytes_to_send(part)
    largest = max(largest, match part {
      :image(image) => image.row_size().round_up(unit)
      :region(region) => region.row_size().round_up(unit)
      :range(_) => 1
    })
  }

  largest
}

fn Session.stage(edit self) {
  @frame += 1
  @spent = 0
  while @streamer.stage(@frame) is some(batch) {
    // The card refuses a command that isn't aligned.
    @card.submit(batch)
    @spent += batch.size()
    for command in batch.commands { @note(command, batch.fence) }
    @check_order(batch)
    @count(batch)
  }

  check(@spent <= @streamer.options.frame_allowance, "a frame went over its allowance")
  held = @snapshots.map(held => (held.offset, held.offset + held.bytes.size)).sorted()
  for index in 1..held.size {
    check(held[index - 1].1 <= held[index].0, "commands share bytes")
  }
}

fn Session.note(edit self, command: Command, fence: Fence) {
  offset = command.ring_offset()
  bytes = copy @streamer.memory()[offset..][..command.size()]
  @snapshots.push(Snapshot { fence, offset, bytes })

  edit promise = @promises[owner_of(command)]
  promise.fence = fence
  promise.bytes_left -= match command {
    :copy_image(rows) => rows.row_count * rows.row_size()
    :copy_buffer(piece) => piece.range.size
  }
}

// Background rows don't share a fence with this frame's data, or go while any of that is left. Nor
// do two deadlines share a fence before they've come.
fn Session.check_order(self, batch: Batch) {
  are_due = batch.commands.map(command => @is_due(@promises[owner_of(command)]))
  has_due_rows = @promises.any((_, promise) => @is_due(promise) and promise.bytes_left > 0)
  check(not are_due.has(false) or not (are_due.has(true) or has_due_rows), "background went first")

  deadlines = Set.of(batch.commands.map(command => @promises[owner_of(command)].deadline))
  check(not are_due.has(false) or deadlines.size == 1, "deadlines share a fence")
}

fn Session.count(edit self, batch: Batch) {
  laps =
    batch.commands.chunks_by(command => command.ring_offset() < batch.commands[0].ring_offset())
  if laps.any(lap => lap.sum(command => command.size()) >= 256 * kib) {
    @tally.shared_batches += 1
    if laps.size > 1 { @tally.shared_batches_that_wrap += 1 }
  }

  @tally.long_padded_rows += batch.commands.count(command => {
    command is :copy_image(rows) and 64 * kib < rows.row_size() < rows.row_pitch
  })
}

fn Session.run_card(edit self, bandwidth: Size) {
  for held in @snapshots {
    now = @streamer.memory()[held.offset..][..held.bytes.size]
    check(now == held.bytes[..], "space was reused before its fence")
  }

  @card.run(@streamer.memory(), bandwidth)
  @snapshots.retain(held => held.fence > @card.completed)
  for asset in @streamer.collect(@card.completed) {
    promise = @promises.swap_remove(asset.id) else panic("an asset wasn't expected")
    check(@has_arrived(promise) and @card.holds(promise.asset), "an asset was announced too soon")
    @tally.announced += 1
  }

  check(not @promises.any((_, promise) => @has_arrived(promise)), "an asset wasn't announced")
}

fn Session.has_arrived(self, promise: Promise) -> Bool {
  promise.bytes_left == 0 and promise.fence <= @card.completed
}

fn Session.is_due(self, promise: Promise) -> Bool {
  promise.deadline is :frame(due) and due <= @frame
}

fn Session.random_deadline(edit self) -> Deadline {
  if @rng.chance(0.4) { :background } else { :frame(@frame + @rng.below(5)) }
}

fn Session.random_parts(edit self) -> List<Part> {
  ranges = @random_ranges(@rng.below(3), largest: 400 * kib)
  if not ranges.is_empty() and @rng.chance(0.7) { return ranges }
  images = List.filled_by(@rng.between(1, 2), level => @random_image(level))
  if @rng.chance(0.5) { ranges + images } else { images + ranges }
}

fn Session.random_ranges(edit self, count: Int, largest: Int) -> List<Part> {
  var parts = List<Part>(), end = 0
  for _ in 0..count {
    size = @rng.between(1, largest >> @rng.below(4))
    range = BufferRange { buffer: @next_id, offset: end + @rng.below(9), size }
    parts.push(:range(range))
    end = range.offset + size
  }

  parts
}

fn Session.random_image(edit self, level: Int) -> Part {
  format = Format { block_size: @rng.between(1, 16), block_height: @rng.between(1, 4) }
  row_size = @rng.between(16, (256 * kib) >> (@rng.below(4) * @rng.below(5)))
  image = Image {
    surface: Surface { texture: @next_id, level },
    format,
    width: row_size / format.block_size,
    height: @rng.between(1, min(600 * kib / row_size, 300)),
  }

  if @has_regions { :region(@random_region(image)) } else { :image(image) }
}

// A rectangle of this shape, in the corner of a larger image. Most are cut from a picture.
fn Session.random_region(edit self, shape: Image) -> Region {
  Image { width, height, format, .. } = shape
  rectangle = Rectangle { x: @rng.below(99), y: @rng.below(3) * format.block_height, width, height }
  image = Image { ..shape, width: rectangle.x + width, height: rectangle.y + height }
  if @rng.chance(0.2) { return Region { image, rectangle } }
  (x, y) = (@rng.below(99), @rng.below(3) * format.block_height)
  picture = Picture { width: x + width + @rng.below(99), height: y + height + @rng.below(3), x, y }
  @tally.cut_regions += 1
  Region { image, rectangle, cut_from: picture }
}

fn bytes_to_send(part: Part) -> Int {
  if part is :region(region) { region.row_size() * region.row_count() } else { part.size() }
}

fn owner_of(command: Command) -> Int {
  match command {
    :copy_image(rows) => rows.image.surface.texture
    :copy_buffer(bytes) => bytes.range.buffer
  }
}

fn check(holds: Bool, problem: Str) {
  if not holds { panic("{problem}") }
}

// A test's parallel loops run on one core, so test/large_sessions.sh builds this too.
fn main() {
  var tally = Tally {}
  for seed in 0..300 {
    Log.line("seed {seed}")
    tally = play(u32(seed), 40, tally)
  }

  check(tally.shared_batches_that_wrap >= 300, "too few shared batches wrapped")
  check(tally.long_padded_rows >= 300, "too few rows were long")
  for seed in 300..400 {
    Log.line("seed {seed}, with regions")
    tally = play(u32(seed), 40, tally, has_regions: true)
  }

  check(tally.cut_regions >= 1000, "too few regions were cut from a picture")
  for seed in 400..500 {
    Log.line("seed {seed}, with changing limits")
    tally = play(u32(seed), 40, tally, has_regions: seed % 2 == 0, changes_limits: true)
  }

  check(min(tally.changed_limits, tally.refused_limits) >= 500, "too few changes, or refusals")
  Console.print("{tally}")
}
