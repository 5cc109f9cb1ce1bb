// Checks README's sum for the reserve, by staging due data in a ring that the background has
// filled.

import random { Rng }
import ../assets { BufferRange, Format, Image, Part, Rectangle, Region, Surface, rgba8 }
import ../commands { Alignments, Fence }
import ../staging { Deadline, Options, Streamer }
import ./samples { asset_of, blob }

const mib = 1 << 20

// The size of each of a part's padded rows, and how many it has. A range's rows are its bytes.
fn rows_of(part: Part, alignments: Alignments) -> (Int, Int) {
  match part {
    :image(image) => (image.row_size().round_up(alignments.row_pitch), image.row_count())
    :region(region) => (region.row_size().round_up(alignments.row_pitch), region.row_count())
    :range(range) => (1, range.size)
  }
}

fn padded_size(parts: [Part], alignments: Alignments) -> Int {
  parts.map(part => rows_of(part, alignments)).sum(((pitch, count)) => pitch * count)
}

// What README.md says to reserve for a frame whose due data has these parts.
fn advised_reserve(parts: [Part], alignments: Alignments) -> Int {
  largest_row = parts.map(part => rows_of(part, alignments).0).max() else 0
  gaps = parts.sum(part => if part is :range(_) {
    alignments.buffer_offset
  } else {
    alignments.image_offset
  })

  padded_size(parts, alignments) + gaps + largest_row
}

fn small_images() -> List<Part> {
  List.filled_by(100, texture => {
    :image(Image { surface: Surface { texture }, format: rgba8, width: 64, height: 1 })
  })
}

fn small_images_staged(reserve: Size) -> Int {
  var streamer = Streamer.new(Options { ring_size: mib, frame_allowance: 2 * mib, reserve })
  streamer.add(blob(100, 2 * mib, buffer: 1), :background)
  expect streamer.stage(0)?.size() == mib - reserve
  for id, part in small_images() { streamer.add(asset_of(id, [part]), :frame(1)) }

  var count = 0
  while streamer.stage(1) is some(batch) {
    count += batch.commands.count(command => command is :copy_image(_))
  }

  count
}

test small_images_staged {
  26_628 => 52
  77_056 => 100
}

test "the reserve that README.md advises has room for 100 small images" {
  expect advised_reserve(small_images(), Alignments {}) == 77_056
  expect small_images_staged(advised_reserve(small_images(), Alignments {})) == 100
}

// Sizes are of many magnitudes, so that a frame may be mostly gaps, or mostly one row.
fn random_size(edit rng: Rng, limit: Int) -> Int { rng.between(1, max(limit >> rng.below(8), 1)) }

// Each part has a place to itself. No row is over 2 KiB.
fn random_part(edit rng: Rng, place: Int) -> Part {
  if rng.chance(0.4) {
    return :range(BufferRange { buffer: place, size: random_size(edit rng, 999) })
  }

  format = Format { block_size: rng.between(1, 8), block_height: rng.between(1, 4) }
  (width, height) = (random_size(edit rng, 256), random_size(edit rng, 12))
  image = Image { surface: Surface { texture: place }, format, width, height }
  if rng.chance(0.7) { return :image(image) }
  rectangle = Rectangle { ..image.rectangle(), x: 9 }
  :region(Region { image: Image { ..image, width: width + 9 }, rectangle })
}

// `collected` is the last fence that the streamer has been given, and `staged` the last it gave.
type Session { rng: Rng, streamer: Streamer, frame: Int = 0, staged: Int = 0, collected: Int = 0 }

// Stages what fits of an asset that isn't due. Its rows keep their space when it's canceled.
fn Session.stage_early(edit self, part: Part) {
  deadline: Deadline = if @rng.chance(0.7) { :background } else { :frame(@frame + 1) }
  @streamer.add(asset_of(-1, [part]), deadline)
  while @streamer.stage(@frame) is not none { @staged += 1 }
  _ = @streamer.cancel(-1)
}

fn Session.collect_some(edit self, at_least: Int = 0) {
  @collected = max(at_least, min(@collected + @rng.below(4), @staged))
  _ = @streamer.collect(Fence(@collected))
}

fn Session.fill(edit self, size: Size) { @stage_early(:range(BufferRange { buffer: -1, size })) }

// The parts are divided among assets that are due now or overdue, and one batch has to take them
// all.
fn Session.stage_due(edit self, parts: [Part]) {
  @frame += 1
  for index, group in parts.chunks(@rng.between(1, 3)).list() {
    @streamer.add(asset_of(@frame * 100 + index, group), :frame(@frame - @rng.below(2)))
  }

  batch = @streamer.stage(@frame)
  expect batch?.size() == padded_size(parts, @streamer.options.alignments)
  expect batch is some(staged) and staged.commands.size <= parts.size + 1
  @staged += 1
}

// Up to four frames have due data in the ring at once. They come round again and again, wherever
// the background has left the free space.
fn play(seed: u32) {
  var rng = random.new(seed)
  alignments = if rng.chance(0.2) {
    Alignments {}
  } else {
    Alignments {
      row_pitch: 1 << rng.below(9),
      image_offset: 1 << rng.below(11),
      buffer_offset: 1 << rng.below(8),
    }
  }

  frames = List.filled_by(random_size(edit rng, 4), frame => {
    List.filled_by(random_size(edit rng, 40), index => random_part(edit rng, frame * 100 + index))
  })

  reserve = frames.sum(parts => advised_reserve(parts, alignments))
  ring_size = reserve + 2048 + random_size(edit rng, 2 * reserve)
  options = Options { ring_size, frame_allowance: Size.largest(), reserve, alignments }
  var session = Session { rng, streamer: Streamer.new(options) }
  for _ in 0..30 {
    for _ in 0..session.rng.below(6) {
      session.fill(session.rng.between(1, ring_size))
      session.stage_early(random_part(edit session.rng, -1))
      session.collect_some()
    }

    for parts in frames {
      if session.rng.chance(0.9) { session.fill(ring_size) }
      session.stage_due(parts)
      if session.rng.chance(0.2) { session.collect_some() }
    }

    last_due = session.staged
    session.fill(session.rng.between(1, ring_size))
    session.collect_some(at_least: last_due)
  }
}

test "the advised reserve has room for any frames' due data, however full the ring is" (seed: u32) {
  expect play(seed) succeeds
}
