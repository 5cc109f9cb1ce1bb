// Plays random sessions on a streamer, a card and the plain streamer. Besides comparing the two
// streamers, it checks the rules by what the card is given and ends up holding.

import random { Rng }
import ../assets { Asset, BufferRange, Format, Image, Part, Picture, Rectangle, Region, Surface }
import ../card { Card }
import ../commands { Alignments, Batch, Command, Fence }
import ../staging { Deadline, Options, Streamer }
import ./plain { PlainStreamer, blocks_of, collide, region_of }

// What a command's part of the ring held when the card was given it, and the part that it's for.
type Snapshot { fence: Fence, command: Command, part: Part, bytes: List<u8> }
type Promise { asset: Asset, deadline: Deadline }

// A crowded session has many small meshes on their way at once. A fickle one keeps canceling assets
// and adding others. An eager one stages until there's nothing more, so its frames have many
// batches. One that's in fours does what README.md asks of a card that needs multiples of 4.
type Kind = ordinary | crowded | fickle | eager | in_fours

fn Kind.unit(self) -> Int {
  if self == :in_fours { 4 } else { 1 }
}

type Session {
  rng: Rng,
  streamer: Streamer,
  plain: PlainStreamer,
  card: Card,
  kind: Kind,
  has_regions: Bool,
  changes_limits: Bool,
  frame: Int = 0,

  // The options when the frame was first staged.
  began_with: Options? = none,
  spent: Int = 0,
  command_count: Int = 0,
  snapshots: List<Snapshot> = [],
  promises: Map<Int, Promise> = Map(),
  announced_count: Int = 0,
  refused_for_a_row: Int = 0,
}

fn Session.new(seed: u32, kind: Kind, has_regions: Bool, changes_limits: Bool) -> Session {
  var rng = random.new(seed)
  ring_size = rng.between(1, 160)
  unit = kind.unit()
  options = Options {
    ring_size: ring_size.round_up(unit),
    frame_allowance: rng.between(1, 100).round_up(unit),
    reserve: rng.below(ring_size) / rng.between(1, 8) / unit * unit,
    alignments: Alignments {
      row_pitch: max(1 << rng.below(5), unit),
      image_offset: 1 << rng.below(6),
      buffer_offset: 1 << rng.below(4),
    },
    frame_commands: if rng.chance(0.3) { rng.between(1, 4) } else { Size.largest() },
  }

  card = Card.new(options.ring_size, options.alignments)
  Session {
    rng,
    streamer: Streamer.new(options),
    plain: PlainStreamer.new(options),
    card,
    kind,
    has_regions,
    changes_limits,
  }
}

// Few ids and places are used, so that they often collide.
fn Session.step(edit self) {
  if @kind == :crowded and @rng.chance(0.01) {
    for id in 0..80 { @add(id) }
  }

  id = @rng.below(if @kind == :crowded { 80 } else { 8 })
  if @kind == :fickle {
    @cancel(id)
    @add(id)
  }

  while @changes_limits and @rng.chance(0.3) { @set_limits() }
  match @rng.below(12) {
    0..=2 => @add(id)
    3 => @reschedule(id)
    4 => if @rng.chance(0.5) { @cancel(id) }
    5 => @stage()
    6 | 7 => {
      @next_frame()
      @stage()
    }
    8 | 9 => @run_card(@rng.below(90))
    10 => @collect(@card.completed)
    else => @collect(Fence(@rng.between(0, Int(@card.completed))))
  }

  expect @streamer.missing(@frame) == @plain.missing(@frame)
  expect @streamer.is_idle() == @promises.is_empty()

  // Space is never reused before its fence has passed.
  @snapshots.retain(snapshot => snapshot.fence > @card.completed)
  for snapshot in @snapshots { expect @bytes_of(snapshot.command) == snapshot.bytes[..] }
}

fn Session.add(edit self, id: Int) {
  parts = if @kind == :crowded {
    List.filled_by(2, _ => small_range(edit @rng))
  } else {
    List.filled_by(@rng.below(4), _ => if @has_regions and @rng.chance(0.8) {
      :region(random_region(edit @rng))
    } else {
      random_part(edit @rng, @kind.unit())
    })
  }

  size = parts.sum(part => part.size()) + if @rng.chance(0.05) { @rng.between(-1, 1) } else { 0 }
  asset = Asset { id, bytes: Frozen.of(@rng.bytes(max(size, 0))), parts }
  deadline = @random_deadline()
  reasons = @plain.add(asset, deadline)
  @streamer.add(asset, deadline) catch refusal {
    expect reasons.has(refusal)
    return
  }

  expect reasons == []
  @card.create(parts)
  @promises[id] = Promise { asset, deadline }
}

fn Session.reschedule(edit self, id: Int) {
  deadline = @random_deadline()
  expect @streamer.reschedule(id, deadline) == @plain.reschedule(id, deadline)
  if edit @promises.get(id) is some(promise) { promise.deadline = deadline }
}

fn Session.cancel(edit self, id: Int) {
  answer = @streamer.cancel(id)
  expect answer == @plain.cancel(id)
  @promises.swap_remove(id)
  if answer is some(canceled) { expect not @writes_after(canceled.fence, canceled.asset) }
}

// The allowance is often about as large as a row, and sometimes larger than the ring.
fn Session.set_limits(edit self) {
  frame_allowance = @rng.below(200 >> @rng.below(5)).round_up(@kind.unit())
  frame_commands = if @rng.chance(0.3) { @rng.below(5) } else { Size.largest() }
  before = @streamer.options
  reasons = @plain.set_limits(frame_allowance, frame_commands)
  @streamer.set_limits(frame_allowance, frame_commands) catch refusal {
    expect reasons.has(refusal) and @streamer.options == before
    if refusal is :row_too_large(_) { @refused_for_a_row += 1 }
    return
  }

  expect reasons == []
  expect @streamer.options == Options { ..before, frame_allowance, frame_commands }
}

fn Session.next_frame(edit self) {
  @frame += 1
  @began_with = none
  @spent = 0
  @command_count = 0
}

fn Session.stage(edit self) {
  if @began_with is none { @began_with = @streamer.options }
  loop {
    staged = @streamer.stage(@frame)
    expect staged == @plain.stage(@frame)
    @submit(staged else return)
    if @kind != :eager { return }
  }
}

fn Session.submit(edit self, batch: Batch) {
  options = @began_with else panic("the frame has been staged")

  // The card refuses a command that isn't aligned.
  @card.submit(batch)
  @spent += batch.size()
  @command_count += batch.commands.size
  expect @spent <= options.frame_allowance and @command_count <= options.frame_commands

  // Background rows don't share a fence with this frame's data, or go while any of that is left.
  deadlines = batch.commands.map(command => @owner_of(command).0)
  are_due = deadlines.map(deadline => deadline is :frame(due) and due <= @frame)
  expect not are_due.has(false) or (not are_due.has(true) and not @plain.has_due_rows(@frame))

  // Nor do two deadlines share a fence before they've come.
  expect not are_due.has(false) or deadlines.all(deadline => deadline == deadlines[0])

  for command in batch.commands {
    expect is_in_multiples(command, @kind.unit())
    (_, part) = @owner_of(command)
    @snapshots.push(Snapshot { fence: batch.fence, command, part, bytes: copy @bytes_of(command) })
  }

  // Rows that aren't due leave the reserve free, so this is the most that due data can wait behind.
  queued = @snapshots.sum(held => if held.fence > @card.completed { held.bytes.size } else { 0 })
  expect not are_due.has(false) or queued <= options.ring_size - options.reserve
}

// The only blocks that change are those of the parts that the card has commands for.
fn Session.run_card(edit self, bandwidth: Size) {
  queued = @snapshots.filter(held => held.fence > @card.completed and held.part is not :range(_))
  regions = queued.map(held => region_of(held.part))
  before = regions.map(region => (region.image, @image_bytes(region.image)))
  @card.run(@streamer.memory(), bandwidth)
  for (image, bytes) in before {
    var allowed = Set<(Int, Int)>()
    for region in regions {
      if region.image == image { allowed.add_all(blocks_of(region)) }
    }

    for at, byte in @image_bytes(image) {
      block = (at % image.row_size() / image.format.block_size, at / image.row_size())
      expect byte == bytes[at] or allowed.has(block)
    }
  }
}

fn Session.image_bytes(self, image: Image) -> List<u8> {
  @card.contents(:image(image)) else panic("the image was created when its asset was added")
}

// Each block of the asset's rectangles holds the matching block of its source. This looks at the
// whole image, so as not to trust the card's idea of a region.
fn Session.has_blocks_of(self, asset: Asset) -> Bool {
  var start = 0
  for part in asset.parts {
    source = asset.bytes.value[start..][..part.size()]
    start += source.size
    :region(region) = part else continue
    Region { image, rectangle, cut_from } = region
    picture = cut_from else Picture { width: rectangle.width, height: rectangle.height, x: 0, y: 0 }
    stored = @image_bytes(image)
    for y in 0..rectangle.height {
      for x in 0..rectangle.width {
        arrived = block_at(stored, image.format, image.width, rectangle.x + x, rectangle.y + y)
        sent = block_at(source, image.format, picture.width, picture.x + x, picture.y + y)
        if arrived != sent { return false }
      }
    }
  }

  true
}

fn block_at(bytes: [u8], format: Format, width: Int, x: Int, y: Int) -> [u8] {
  number = y / format.block_height * width.ceil_div(format.block_width) + x / format.block_width
  bytes[number * format.block_size..][..format.block_size]
}

fn Session.collect(edit self, completed: Fence) {
  ready = @streamer.collect(completed)
  expect ready == @plain.collect(completed)
  for asset in ready {
    expect @promises.swap_remove(asset.id)?.asset == asset
    expect @card.holds(asset) and @has_blocks_of(asset) and not @writes_after(completed, asset)
    @announced_count += 1
  }
}

// With a card that keeps up, every frame after the first stages a byte, or an asset that has none,
// until all the assets are announced.
fn Session.finish(edit self) {
  for _ in 0..@promises.values().sum(promise => max(promise.asset.bytes.size, 1)) + 1 {
    if @promises.is_empty() { break }
    @next_frame()
    @stage()
    @run_card(Size.largest())
    @collect(@card.completed)
  }

  expect @promises.is_empty() and @streamer.is_idle()
}

fn Session.bytes_of(self, command: Command) -> [u8] {
  @streamer.memory()[command.ring_offset()..][..command.size()]
}

// Whether the card has a command still to run, for any asset, that writes to one of this one's
// places after `fence`.
fn Session.writes_after(self, fence: Fence, asset: Asset) -> Bool {
  @snapshots.any(snapshot => {
    snapshot.fence > fence and asset.parts.any(part => collide(part, target_of(snapshot.command)))
  })
}

fn is_in_multiples(command: Command, unit: Int) -> Bool {
  offset = if command is :copy_buffer(bytes) { bytes.range.offset } else { 0 }
  offset % unit == 0 and command.ring_offset() % unit == 0 and command.size() % unit == 0
}

fn target_of(command: Command) -> Part {
  match command {
    :copy_image(rows) => :region(Region { image: rows.image, rectangle: rows.rectangle })
    :copy_buffer(bytes) => :range(bytes.range)
  }
}

// The part that the command is for, and its asset's deadline.
fn Session.owner_of(self, command: Command) -> (Deadline, Part) {
  owners = @promises.values().flat_map(promise => {
    promise.asset.parts.filter(part => goes_to(command, part)).map(part => (promise.deadline, part))
  })

  [owner] = owners else panic("a command belongs to exactly one part")
  owner
}

fn goes_to(command: Command, part: Part) -> Bool {
  match (command, part) {
    (:copy_image(rows), :image(image)) => rows.image == image
    (:copy_image(rows), :region(region)) => rows.image == region.image
      and blocks_of(region).has_all(blocks_of(region_of(target_of(command))))
    (:copy_buffer(bytes), :range(range)) => bytes.range.buffer == range.buffer
      and range.offset <= bytes.range.offset
      and bytes.range.offset + bytes.range.size <= range.offset + range.size
    else => false
  }
}

fn Session.random_deadline(edit self) -> Deadline {
  if @rng.chance(0.4) { :background } else { :frame(max(@frame + @rng.between(-2, 5), 0)) }
}

fn small_range(edit rng: Rng) -> Part {
  :range(BufferRange { buffer: rng.below(2), offset: rng.below(1500), size: rng.below(8) })
}

fn random_part(edit rng: Rng, unit: Int) -> Part {
  if rng.chance(0.5) {
    return :range(BufferRange {
      buffer: rng.below(3),
      offset: rng.below(120).round_up(unit),
      size: rng.below(50).round_up(unit),
    })
  }

  :image(image_at(Surface { texture: rng.below(12), level: rng.below(2), layer: rng.below(2) }))
}

// They're crowded into a few images, and now and then one breaks a rule.
fn random_region(edit rng: Rng) -> Region {
  image = image_at(Surface { texture: rng.below(3) })
  Format { block_width, block_height, .. } = image.format
  (x, width) = random_stretch(edit rng, image.width, block_width)
  (y, height) = random_stretch(edit rng, image.height, block_height)
  rectangle = Rectangle { x, y, width, height }
  if rng.chance(0.5) { return Region { image, rectangle } }
  (left, top) = (rng.below(3) * block_width, rng.below(3) * block_height)
  picture = Picture {
    width: max(left + width + rng.below(4), 1),
    height: max(top + height + rng.below(4), 1),
    x: left + slip(edit rng),
    y: top + slip(edit rng),
  }

  Region { image, rectangle, cut_from: picture }
}

// The start and size of a few blocks, in texels.
fn random_stretch(edit rng: Rng, limit: Int, block: Int) -> (Int, Int) {
  start = rng.below(limit) / block * block
  size = min(rng.between(1, 4) * block, limit - start)
  (start + slip(edit rng), size + slip(edit rng))
}

fn slip(edit rng: Rng) -> Int {
  if rng.chance(0.03) { rng.between(-1, 1) } else { 0 }
}

// A surface keeps its shape, as it would on a real card.
fn image_at(surface: Surface) -> Image {
  var shape = random.new(surface.texture * 4 + surface.level * 2 + surface.layer)
  format = Format {
    block_size: shape.between(1, 4),
    block_width: shape.between(1, 4),
    block_height: shape.between(1, 3),
  }

  Image { surface, format, width: shape.between(1, 9), height: shape.between(1, 12) }
}

fn play(
  seed: u32,
  step_count: Int,
  kind: Kind = :ordinary,
  has_regions: Bool = false,
  changes_limits: Bool = false,
) -> Session {
  var session = Session.new(seed, kind, has_regions, changes_limits)
  for _ in 0..step_count { session.step() }
  session.finish()
  session
}

test "a random session keeps the rules, and agrees with the plain streamer" (seed: u32) {
  expect play(seed, 200).streamer.is_idle()
}

test "a session can end with empty assets that each need a batch of their own" {
  expect play(551_484_370, 200).streamer.is_idle()
}

test "long sessions keep the rules, and do get assets through" {
  expect [u32(1), 2, 3, 4].sum(seed => play(seed, 3000).announced_count) > 400
}

test "so do sessions that are crowded with meshes" {
  expect List.filled_by(12, seed => play(u32(seed), 400, :crowded).announced_count).sum() > 1000
}

test "so do sessions that keep canceling assets that the card has rows of" (seed: u32) {
  expect play(seed, 200, :fickle).streamer.is_idle()
}

test "so do sessions whose frames have many batches" (seed: u32) {
  expect play(seed, 200, :eager).streamer.is_idle()
}

test "options and ranges in multiples of 4 give pieces in multiples of 4" (seed: u32) {
  expect play(seed, 200, :in_fours).streamer.is_idle()
}

test "sessions with regions keep the rules, and agree with the plain streamer" (seed: u32) {
  kind = each(Kind.ordinary, :fickle, :eager)
  expect play(seed, 200, kind, has_regions: true).streamer.is_idle()
}

test "long sessions with regions do get assets through" {
  expect [u32(1), 2, 3, 4].sum(seed => play(seed, 3000, has_regions: true).announced_count) > 400
}

test "sessions that change their limits keep the rules, and agree with the plain streamer" (
  seed: u32,
) {
  kind = each(Kind.ordinary, :fickle, :eager, :in_fours)
  has_regions = kind != :in_fours and seed % 2 == 0
  expect play(seed, 200, kind, has_regions, changes_limits: true).streamer.is_idle()
}

test "long sessions that change their limits get assets through, and are refused for waiting rows" {
  sessions = [u32(1), 2, 3, 4].map(seed => play(seed, 3000, changes_limits: true))
  expect sessions.sum(session => session.announced_count) > 400
  expect sessions.sum(session => session.refused_for_a_row) > 100
}
