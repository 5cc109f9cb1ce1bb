// A slow, plain streamer to compare the real one with. It keeps a fence for each byte of the ring,
// places one row at a time, and calls none of the package's code.

import ../assets { Asset, BufferRange, Part, Rectangle, RectangleFault, Region }
import ../commands { Batch, BufferCopy, Command, Fence, ImageCopy }
import ../staging { Canceled, Deadline, LimitsRefusal, Options, Refusal, WaitingRow }

type Row { part: Part, index: Int, size: Int, pitch: Int, alignment: Int }

// `written_at` starts after the rows of every canceled asset, and `ready_at` is set once no rows
// are left.
type Job {
  asset: Asset,
  deadline: Deadline,
  rows: List<Row>,
  written_at: Fence,
  ready_at: Fence? = none,
}

pub type PlainStreamer {
  options: Options,
  holders: List<Fence?>,
  head: Int = 0,

  // In the order that they were added.
  jobs: List<Job> = [],
  staged_ids: List<Int> = [],

  // By frame, the options that it began with, and what it has used.
  began_with: Map<Int, Options> = Map(),
  spent: Map<Int, Int> = Map(),
  command_counts: Map<Int, Int> = Map(),
  fence: Fence = 0,

  // What `cancel` has returned so far.
  canceled_fences: List<Fence> = [],
}

pub fn PlainStreamer.new(options: Options) -> PlainStreamer {
  PlainStreamer { options, holders: List.filled_by(options.ring_size, _ => none) }
}

// Returns every reason that there is to refuse the asset, and adds it if there's none.
pub fn PlainStreamer.add(edit self, asset: Asset, deadline: Deadline) -> List<Refusal> {
  var reasons = asset.parts.flat_map(faults_of).map(fault => Refusal.bad_rectangle(fault))
  parts = asset.parts.filter(part => faults_of(part).is_empty())
  rows = parts.flat_map(part => @rows_of(part))
  if @find(asset.id) is not none { reasons.push(:id_in_use) }
  if parts.sum(size_of) != asset.bytes.size { reasons.push(:wrong_size) }
  for row in rows {
    if row.pitch > @options.frame_allowance or row.pitch + @options.reserve > @options.ring_size {
      reasons.push(:row_too_large(row.pitch))
    }
  }

  for index, part in asset.parts {
    if asset.parts[..index].any(other => collide(part, other)) { reasons.push(:overlaps(asset.id)) }
    for job in @jobs {
      if job.asset.parts.any(other => collide(part, other)) {
        reasons.push(:overlaps(job.asset.id))
      }
    }
  }

  written_at = @canceled_fences.max() else 0
  if reasons.is_empty() { @jobs.push(Job { asset, deadline, rows, written_at }) }
  reasons
}

pub fn PlainStreamer.reschedule(edit self, id: Int, deadline: Deadline) -> Bool {
  index = @find(id) else return false
  @jobs[index].deadline = deadline
  true
}

pub fn PlainStreamer.cancel(edit self, id: Int) -> Canceled? {
  job = try @remove(id)
  @canceled_fences.push(job.written_at)
  Canceled { asset: job.asset, fence: job.written_at }
}

// Returns the refusals that would be right, and sets the limits if there are none.
pub fn PlainStreamer.set_limits(edit self, allowance: Int, commands: Int) -> List<LimitsRefusal> {
  if allowance == 0 { return [:no_allowance] }
  if commands == 0 { return [:no_commands] }
  rows =
    @jobs.flat_map(job => job.rows.map(row => WaitingRow { id: job.asset.id, pitch: row.pitch }))
  if rows.map(row => row.pitch).max() is some(largest) and largest > allowance {
    return rows.filter(row => row.pitch == largest).map(row => LimitsRefusal.row_too_large(row))
  }

  @options = Options { ..@options, frame_allowance: allowance, frame_commands: commands }
  []
}

pub fn PlainStreamer.stage(edit self, frame: Int) -> Batch? {
  if not @began_with.has(frame) { @began_with[frame] = @options }
  var batch = Batch { fence: @fence + 1, commands: [] }
  staged_before = @staged_ids.size
  waiting = @waiting()
  due = waiting.filter(index => is_due(@jobs[index], frame))
  soonest = waiting.filter(index => @jobs[index].deadline == @jobs[waiting[0]].deadline)
  for index in if due.is_empty() { soonest } else { due } {
    if not @stage_job(index, frame, edit batch) { break }
    @jobs[index].ready_at = batch.fence
    @staged_ids.push(@jobs[index].asset.id)
  }

  if batch.commands.is_empty() and @staged_ids.size == staged_before { return none }
  @fence = batch.fence
  batch
}

pub fn PlainStreamer.collect(edit self, completed: Fence) -> List<Asset> {
  for edit holder in @holders {
    if holder is some(fence) and fence <= completed { holder = none }
  }

  arrived = @staged_ids.filter(id => @job(id).ready_at is some(fence) and fence <= completed)
  arrived.filter_map(id => @remove(id)?.asset)
}

pub fn PlainStreamer.missing(self, frame: Int) -> List<Int> {
  ids = @staged_ids + @waiting().map(index => @jobs[index].asset.id)
  ids.filter(id => is_due(@job(id), frame))
}

// Whether an asset that's due by `frame` has rows that aren't staged.
pub fn PlainStreamer.has_due_rows(self, frame: Int) -> Bool {
  @jobs.any(job => is_due(job, frame) and not job.rows.is_empty())
}

fn PlainStreamer.stage_job(edit self, index: Int, frame: Int, edit batch: Batch) -> Bool {
  keep_free = if is_due(@jobs[index], frame) { 0 } else { @options.reserve }
  limits = @began_with[frame]
  var has_command = false
  while @jobs[index].rows.first() is some(row) {
    if @spent.get_or_insert(frame, 0) + row.pitch > limits.frame_allowance { return false }
    if @holders.all(holder => holder is none) { @head = 0 }

    var offset = @head
    if has_command and row.index > 0 and @fits(offset, row.pitch, keep_free) {
      add_row(edit batch.commands[batch.commands.size - 1])
    } else {
      if @command_counts.get(frame) == limits.frame_commands { return false }
      while offset % row.alignment != 0 { offset += 1 }
      if not @fits(offset, row.pitch, keep_free) { offset = 0 }
      if not @fits(offset, row.pitch, keep_free) { return false }
      batch.commands.push(command_for(row, offset))
      @command_counts.increment(frame)
      has_command = true
    }

    for at in offset..offset + row.pitch { @holders[at] = batch.fence }
    @head = offset + row.pitch
    @spent.get_or_insert(frame, 0) += row.pitch
    @jobs[index].written_at = batch.fence
    @jobs[index].rows.remove(0)
  }

  true
}

// Whether the ring is free all the way round from the head, through the row, and `keep_free` more.
fn PlainStreamer.fits(self, offset: Int, pitch: Int, keep_free: Int) -> Bool {
  size = @holders.size
  skipped = if offset >= @head { offset - @head } else { size - @head + offset }
  if offset + pitch > size or pitch + keep_free > size { return false }
  for step in 0..skipped + pitch + keep_free {
    if @holders[(@head + step) % size] is not none { return false }
  }

  true
}

// The positions of the jobs that aren't wholly staged, most urgent first.
fn PlainStreamer.waiting(self) -> List<Int> {
  indexes =
    List.filled_by(@jobs.size, index => index).filter(index => @jobs[index].ready_at is none)
  indexes.sorted_by(index => match @jobs[index].deadline {
    :frame(frame) => (0, Int(frame))
    :background => (1, 0)
  })
}

fn PlainStreamer.rows_of(self, part: Part) -> List<Row> {
  rules = @options.alignments
  if part is :range(range) {
    return List.filled_by(range.size, index => Row {
      part,
      index,
      size: 1,
      pitch: 1,
      alignment: rules.buffer_offset,
    })
  }

  Region { image, rectangle, .. } = region_of(part)
  size = blocks_in(rectangle.width, image.format.block_width) * image.format.block_size
  var pitch = 0
  while pitch < size { pitch += rules.row_pitch }
  List.filled_by(blocks_in(rectangle.height, image.format.block_height), index => Row {
    part,
    index,
    size,
    pitch,
    alignment: rules.image_offset,
  })
}

fn size_of(part: Part) -> Int {
  if part is :range(range) { return range.size }
  Region { image, rectangle, cut_from } = region_of(part)
  blocks_in(cut_from?.width else rectangle.width, image.format.block_width)
    * blocks_in(cut_from?.height else rectangle.height, image.format.block_height)
    * image.format.block_size
}

fn blocks_in(texels: Int, block_extent: Int) -> Int {
  var count = 0
  while count * block_extent < texels { count += 1 }
  count
}

// A whole image counts as a region that has all of it.
pub fn region_of(part: Part) -> Region {
  match part {
    :image(image) => Region {
      image,
      rectangle: Rectangle { x: 0, y: 0, width: image.width, height: image.height },
    }
    :region(region) => region
    :range(_) => panic("a range has no image")
  }
}

// Every rule that the part's rectangle breaks.
fn faults_of(part: Part) -> List<RectangleFault> {
  :region(Region { image, rectangle, cut_from }) = part else return []
  var faults = List<RectangleFault>()
  for (start, size, limit, block) in [
    (rectangle.x, rectangle.width, image.width, image.format.block_width),
    (rectangle.y, rectangle.height, image.height, image.format.block_height),
  ] {
    if size < 1 { faults.push(:empty) }
    if start < 0 or start + size > limit { faults.push(:outside_image) }
    if start % block != 0 { faults.push(:corner_in_block) }
    if size % block != 0 and start + size != limit { faults.push(:partial_blocks) }
  }

  picture = cut_from else return faults
  for (start, size, limit, block) in [
    (picture.x, rectangle.width, picture.width, image.format.block_width),
    (picture.y, rectangle.height, picture.height, image.format.block_height),
  ] {
    if start < 0 or start + size > limit { faults.push(:outside_picture) }
    if start % block != 0 { faults.push(:picture_corner_in_block) }
  }

  faults
}

// The column and row of each block that has any of the region's texels.
pub fn blocks_of(region: Region) -> Set<(Int, Int)> {
  Region { image, rectangle, .. } = region
  var blocks = Set<(Int, Int)>()
  for y in rectangle.y..rectangle.y + rectangle.height {
    for x in rectangle.x..rectangle.x + rectangle.width {
      blocks.add((x / image.format.block_width, y / image.format.block_height))
    }
  }

  blocks
}

fn PlainStreamer.remove(edit self, id: Int) -> Job? {
  @staged_ids.retain(other => other != id)
  @jobs.remove(try @find(id))
}

fn PlainStreamer.find(self, id: Int) -> Int? { @jobs.find_where(job => job.asset.id == id) }

fn PlainStreamer.job(self, id: Int) -> read Job { @jobs[@find(id) else panic("no such job")] }

fn is_due(job: Job, frame: Int) -> Bool { job.deadline is :frame(due) and due <= frame }

pub fn collide(a: Part, b: Part) -> Bool {
  match (a, b) {
    (:range(x), :range(y)) =>
      x.buffer == y.buffer and max(x.offset, y.offset) < min(x.offset + x.size, y.offset + y.size)
    (:range(_), _) | (_, :range(_)) => false
    else => {
      (x, y) = (region_of(a), region_of(b))
      x.image.surface == y.image.surface
        and (x.image != y.image or blocks_of(x).has_any(blocks_of(y)))
    }
  }
}

fn command_for(row: Row, ring_offset: Int) -> Command {
  match row.part {
    :image(_) | :region(_) => {
      Region { image, rectangle, .. } = region_of(row.part)
      y = rectangle.y + row.index * image.format.block_height
      var rows = ImageCopy {
        image,
        rectangle: Rectangle { ..rectangle, y, height: 0 },
        first_row: y / image.format.block_height,
        row_count: 0,
        ring_offset,
        row_pitch: row.pitch,
      }

      add_image_row(edit rows)
      :copy_image(rows)
    }
    :range(whole) => {
      range = BufferRange { buffer: whole.buffer, offset: whole.offset + row.index, size: 1 }
      :copy_buffer(BufferCopy { range, ring_offset })
    }
  }
}

fn add_row(edit command: Command) {
  if edit command is :copy_image(rows) { add_image_row(edit rows) }
  if edit command is :copy_buffer(bytes) { bytes.range.size += 1 }
}

fn add_image_row(edit rows: ImageCopy) {
  rows.row_count += 1
  for _ in 0..rows.image.format.block_height {
    if rows.rectangle.y + rows.rectangle.height < rows.image.height { rows.rectangle.height += 1 }
  }
}
