// Changes a streamer's limits during play.

import random
import ../assets { Asset, Image, Surface, rgba8 }
import ../commands { Alignments, Batch, Fence }
import ../staging { FrameWentBack, LimitsRefusal, Options, Streamer, WaitingRow }
import ./engine { Engine, Summary, allowing, summaries }
import ./samples { asset_of, blob, region, tile }

const usual = allowing(1024)
const no_limit = Size.largest()

fn Engine.allow(edit self, allowance: Size) { @streamer.set_limits(allowance, no_limit) }

// Each command's texture or buffer.
fn ids(batches: [Batch]) -> List<Int> { summaries(batches).map(summary => summary.id) }

// Each command's number of rows or bytes.
fn counts(batches: [Batch]) -> List<Int> { summaries(batches).map(summary => summary.count) }

// An RGBA8 texture with a level for each of these widths.
fn levels(id: Int, widths: [Int], height: Int = 2) -> Asset {
  asset_of(id, List.filled_by(widths.size, level => {
    :image(Image {
      surface: Surface { texture: id, level },
      format: rgba8,
      width: widths[level],
      height,
    })
  }))
}

fn image(id: Int, width: Int, height: Int) -> Asset { levels(id, [width], height) }

test "an image carries on from its next row when the allowance goes up or down" {
  var engine = Engine.new(usual)
  engine.add(image(1, 64, 16))
  expect summaries(engine.stage(0)) == [Summary { fence: 1, id: 1, first: 0, count: 4, at: 0 }]
  engine.allow(2048)
  expect summaries(engine.stage(1)) == [Summary { fence: 2, id: 1, first: 4, count: 8, at: 1024 }]
  engine.allow(512)
  expect summaries(engine.stage(2)) == [Summary { fence: 3, id: 1, first: 12, count: 2, at: 3072 }]
  expect summaries(engine.stage(3)) == [Summary { fence: 4, id: 1, first: 14, count: 2, at: 3584 }]
  expect engine.collect(3) == []
  expect engine.collect(4) == [1]
}

test "a frame keeps the allowance that it began with, though the options show the new one" {
  (allowance, count) = each((4096, 1576), (100, 100))
  var engine = Engine.new(usual)
  engine.add(blob(1, 600))
  expect summaries(engine.stage(0)) == [Summary { fence: 1, id: 1, first: 0, count: 600, at: 0 }]
  engine.allow(allowance)
  expect engine.streamer.options == Options { ..usual, frame_allowance: allowance }
  engine.add(blob(2, 2000))
  expect summaries(engine.stage(0)) == [Summary { fence: 2, id: 2, first: 0, count: 424, at: 600 }]
  expect summaries(engine.stage(1)) == [Summary { fence: 3, id: 2, first: 424, count, at: 1024 }]
}

test "the last change before the first frame counts" {
  var engine = Engine.new(usual)
  engine.allow(2048)
  engine.allow(256)
  engine.add(blob(1, 1000))
  expect counts(engine.stage(0)) == [256]
}

test "a frame begins when it's first staged, even if that gives no batch" {
  var engine = Engine.new(usual)
  expect engine.stage(0) == []
  engine.allow(256)
  engine.add(blob(1, 1000))
  expect counts(engine.stage(0)) == [1000]
}

test "a frame that goes back doesn't begin, or renew the limits of the latest" {
  var engine = Engine.new(usual)
  engine.add(blob(1, 5000))
  _ = engine.stage(5)
  engine.allow(2048)
  expect engine.stage(4) fails FrameWentBack { frame: 4, latest: 5 }
  expect engine.stage(5) == []
  expect counts(engine.stage(9)) == [2048]
}

test "the limit on commands goes down and up, from the next frame" {
  var engine = Engine.new(Options { ..usual, frame_commands: 2 })
  for id in 1..=5 { engine.add(blob(id, 8)) }
  expect ids(engine.stage(0)) == [1, 2]
  engine.streamer.set_limits(1024, 1)
  expect ids(engine.stage(1)) == [3]
  engine.streamer.set_limits(1024, 10)
  expect engine.streamer.options.frame_commands == 10 and engine.stage(1) == []
  expect ids(engine.stage(2)) == [4, 5]
}

test "an asset is judged by the new allowance at once" {
  var engine = Engine.new(usual)
  wide = image(1, 512, 2)
  expect engine.streamer.add(wide, :background) fails :row_too_large(2048)
  expect engine.stage(0) == []
  engine.allow(2048)
  engine.add(wide)
  expect engine.stage(0) == []
  expect summaries(engine.stage(1)) == [Summary { fence: 1, id: 1, first: 0, count: 1, at: 0 }]
  expect summaries(engine.stage(2)) == [Summary { fence: 2, id: 1, first: 1, count: 1, at: 2048 }]
  expect engine.collect(2) == [1]
  engine.allow(1024)
  expect engine.streamer.add(wide, :background) fails :row_too_large(2048)
}

test "a limit of 0 is refused, and the other one isn't set either" {
  var engine = Engine.new(usual)
  engine.add(blob(1, 5000))
  expect engine.streamer.set_limits(0, each(5, 0)) fails :no_allowance
  expect engine.streamer.set_limits(4096, 0) fails :no_commands
  expect engine.streamer.options == usual
  expect counts(engine.stage(0)) == [1024]
}

test "an allowance that's larger than the ring leaves the reserve free" {
  var engine = Engine.new(Options { ring_size: 4096, frame_allowance: 1024, reserve: 1024 })
  engine.allow(each(1 << 30, no_limit))
  engine.add(blob(1, 10_000))
  expect counts(engine.stage(0)) == [3072]
  engine.add(blob(2, 1024), :frame(1))
  expect summaries(engine.stage(1))
    == [Summary { fence: 2, id: 2, first: 0, count: 1024, at: 3072 }]
  expect engine.streamer.add(image(3, 1024, 1), :background) fails :row_too_large(4096)
}

test "an allowance below a waiting row is refused, and names the largest, with its padding" {
  var engine = Engine.new(usual)
  for asset in [blob(1, 8), image(2, 65, 1), levels(3, [1, 129]), image(4, 1, 1)] {
    engine.add(asset)
  }

  expect engine.streamer.set_limits(each(1, 511, 767), 5) fails :row_too_large(WaitingRow {
    id: 3,
    pitch: 768,
  })

  expect engine.streamer.options == usual
  expect engine.allow(768) succeeds
}

test "only the rows that aren't staged yet keep the allowance up" {
  var engine = Engine.new(usual)
  engine.add(levels(1, [256, 128]))
  _ = engine.stage(0)
  expect engine.allow(512) fails :row_too_large(WaitingRow { id: 1, pitch: 1024 })
  _ = engine.stage(1)
  expect engine.allow(511) fails :row_too_large(WaitingRow { id: 1, pitch: 512 })
  engine.allow(512)
  expect summaries(engine.stage(2)).size == 1 and summaries(engine.stage(3)).size == 1
  engine.allow(1)
  expect engine.collect(4) == [1]
}

test "a row that was accepted under a raised allowance keeps it up, until it's canceled" {
  var engine = Engine.new(usual)
  engine.allow(2048)
  engine.add(image(1, 512, 2))
  expect engine.allow(1024) fails :row_too_large(WaitingRow { id: 1, pitch: 2048 })
  _ = engine.streamer.cancel(1)
  engine.add(blob(2, 8))
  expect engine.allow(1) succeeds
}

test "a waiting row is found wherever it is in a long backlog" {
  var engine = Engine.new(usual)
  wide_id = each(0, 63, 64, 127, 128, 199)
  for id in 0..200 {
    engine.add(image(id, if id == wide_id { 256 } else { 64 }, 1))
  }

  expect engine.allow(255) fails :row_too_large(WaitingRow { id: wide_id, pitch: 1024 })
  _ = engine.streamer.cancel(wide_id)
  expect engine.allow(255) fails :row_too_large(WaitingRow { pitch: 256, .. })
  engine.add(image(wide_id, 128, 1))
  expect engine.allow(256) fails :row_too_large(WaitingRow { id: wide_id, pitch: 512 })
}

test "the largest waiting row is found, as assets come and go in a long backlog" (seed: u32) {
  var rng = random.new(seed), pitches = Map<Int, Int>()
  var streamer = Streamer.new(Options {
    ring_size: 256,
    frame_allowance: 100,
    reserve: 0,
    alignments: Alignments { row_pitch: 4 },
  })

  for step in 0..400 {
    if step >= 200 {
      // This mostly takes the largest, so that another has to be found.
      id = if rng.chance(0.7) {
        pitches.keys().max_by(key => pitches[key]) else 0
      } else {
        rng.below(step)
      }

      expect (streamer.cancel(id) is none) == (pitches.swap_remove(id) is none)
    }

    if step < 200 or rng.chance(0.3) {
      streamer.set_limits(200, no_limit)
      pitches[step] = 4 * rng.between(1, 50)
      streamer.add(image(step, pitches[step] / 4, 1), :background)
    }

    allowance = rng.between(1, 200)
    largest = pitches.values().max() else 0
    streamer.set_limits(allowance, no_limit) catch refusal {
      expect refusal is :row_too_large(row) and row.pitch == largest == pitches[row.id]
      expect allowance < largest
      continue
    }

    expect largest <= allowance
  }
}

test "a region needs only the allowance for its own rows" {
  var engine = Engine.new(usual)
  atlas = Image { surface: Surface { texture: 1 }, format: rgba8, width: 4096, height: 4 }
  engine.add(tile(1, region(atlas, 64, 2, at: (64, 0))))
  expect engine.allow(255) fails :row_too_large(WaitingRow { id: 1, pitch: 256 })
  expect engine.allow(256) succeeds
}

test "a refused change says why" {
  expect "{LimitsRefusal.no_allowance}" == "frame_allowance has to be at least 1"
  expect "{LimitsRefusal.no_commands}" == "frame_commands has to be at least 1"
  expect "{LimitsRefusal.row_too_large(WaitingRow { id: 7, pitch: 512 })}"
    == "asset 7 still has a padded row of 512 bytes to stage, which is over the new allowance"
}

// What README.md says to allow once a row has been refused.
fn advised_allowance(row: WaitingRow, urgent_bytes: Size) -> Size { row.pitch + urgent_bytes }

const wide_row = WaitingRow { id: 1, pitch: 16_384 }

// The frames that announce a wide image and the range behind it, when 64 bytes are due in each of
// 200 frames. It's none if neither has a byte staged.
fn arrivals_beside_due_data(allowance: Size) -> List<Int>? {
  var engine = Engine.new(Options { ring_size: 8 << 20, frame_allowance: 1 << 20, reserve: 0 })
  engine.add(image(1, 4096, 64))
  engine.add(blob(2, 100))
  expect engine.allow(8192) fails :row_too_large(row) and row == wide_row
  engine.allow(allowance)

  var staged_ids = List<Int>(), arrivals = List<Int>()
  for frame in 0..200 {
    engine.add(blob(3, 64), :frame(frame))
    staged_ids.append(ids(engine.stage(frame)))
    for id in engine.collect() {
      if id != 3 { arrivals.push(frame) }
    }
  }

  if staged_ids.all(id => id == 3) { none } else { arrivals }
}

test arrivals_beside_due_data {
  16_384 => none
  16_447 => none
  16_448 => [63, 64]
}

test "the allowance that README.md advises lets the background through beside due data" {
  expect arrivals_beside_due_data(advised_allowance(wide_row, 64)) == [63, 64]
}

test "the advised allowance gives the background a row in every frame, whatever goes first" (
  seed: u32,
) {
  var rng = random.new(seed), engine = Engine.new(Options { ..usual, frame_allowance: 1 << 16 })
  widths = List.filled_by(rng.between(1, 3), _ => rng.between(1, 2000))
  engine.add(levels(1, widths, height: 4))

  // Each frame has the same images and ranges, which are due or have a later deadline.
  var urgent = List<Asset>(), urgent_bytes = 0
  for id in 2..rng.between(2, 6) {
    (width, height) = (rng.between(1, 300), rng.between(1, 4))
    is_image = rng.chance(0.5)
    urgent.push(if is_image { image(id, width, height) } else { blob(id, width) })
    urgent_bytes += if is_image { (4 * width).round_up(256) * height } else { width }
  }

  row = WaitingRow { id: 1, pitch: (4 * (widths.max() else 0)).round_up(256) }
  expect engine.allow(1) fails :row_too_large(refused) and refused == row
  engine.allow(advised_allowance(row, urgent_bytes))
  for frame in 0..4 * widths.size {
    for asset in urgent { engine.add(asset, :frame(frame + rng.below(3))) }
    expect ids(engine.stage(frame)).has(1)
    _ = engine.collect()
    if engine.streamer.is_idle() { break }
  }

  expect engine.streamer.is_idle()
}

test "a lower allowance stays refused for as long as wider rows keep being added" {
  var engine = Engine.new(usual)
  engine.add(image(0, 256, 1))
  for frame in 0..100 {
    engine.add(image(frame + 1, 256, 1))
    _ = engine.stage(frame)
    expect engine.allow(512) fails :row_too_large(WaitingRow { pitch: 1024, .. })
    expect engine.collect(Fence(frame + 1)) == [frame]
  }

  _ = engine.stage(100)
  expect engine.allow(512) succeeds
}
