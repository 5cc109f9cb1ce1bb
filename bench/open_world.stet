// Times the streamer's calls over 3,000 frames of open-world play, in which a zone is added every
// 60 frames. It prints a digest of every answer, so that two builds can be compared, and logs the
// times. With the argument `check`, it also checks each asset's bytes on the card.

import random { Rng }
import ../assets { Asset, BufferRange, Image, Part, Surface, bc7, rgba8 }
import ../card { Card }
import ../commands { Batch, Fence }
import ../staging { Canceled, Deadline, Options, Streamer }

const mib = 1 << 20
const options = Options { ring_size: 64 * mib, frame_allowance: 8 * mib, reserve: 8 * mib }
const bandwidth = 7 * mib
const frame_count = 3000
const frames_per_zone = 60
const texture_count = 100
const mesh_count = 20_000
const urgent_count = 20

// Each zone gets a stretch of the buffers, which is used again after this many zones, when its
// assets have long since arrived.
const stretch_count = 2
const stretch_size = 128 * mib

// The assets that every zone has, under other ids and in other places, and some small meshes.
type Stock { scenery: List<Asset>, small_meshes: List<Asset> }

fn Stock.new(edit rng: Rng) -> Stock {
  var scenery = List.filled_by(texture_count, number => random_texture(edit rng, number))
  for _ in 0..mesh_count { scenery.push(random_mesh(edit rng, 8192)) }
  Stock { scenery, small_meshes: List.filled_by(1000, _ => random_mesh(edit rng, 2048)) }
}

fn random_texture(edit rng: Rng, number: Int) -> Asset {
  surface = Surface { texture: number }
  side = 256 << (number % 4)
  base = if number % 5 == 0 {
    Image { surface, format: rgba8, width: rng.below(750) * 2 + 1, height: rng.between(1, 1500) }
  } else {
    Image { surface, format: bc7, width: side, height: side }
  }

  level_count = u64(max(base.width, base.height)).bit_width()
  size = Asset.texture(0, [], base, level_count).parts.sum(part => part.size())
  Asset.texture(0, rng.bytes(size), base, level_count)
}

fn random_mesh(edit rng: Rng, largest: Size) -> Asset {
  quarter = rng.between(512 / 16, largest / 16) * 4
  vertices = BufferRange { buffer: 0, size: 3 * quarter }
  Asset.mesh(0, rng.bytes(4 * quarter), vertices, BufferRange { buffer: 1, size: quarter })
}

type World {
  rng: Rng,
  next_id: Int = 0,

  // The next free offset in the vertex buffer and in the index buffer.
  offsets: [Int; 2] = [0, 0],
  first_texture: Int = 0,

  // Ids to reschedule and cancel. Those that are no longer on their way are dropped when drawn.
  candidates: List<Int> = [],
  is_on_its_way: List<Bool> = [],
}

// Returns an asset with the same bytes, a new id and places of its own.
fn World.place(edit self, model: Asset) -> Asset {
  var parts = List<Part>()
  parts.reserve_exact(model.parts.size)
  for part in model.parts {
    match part {
      :image(image) => {
        surface = Surface { ..image.surface, texture: @first_texture + image.surface.texture }
        parts.push(:image(Image { ..image, surface }))
      }
      :region(_) => panic("the stock has no regions")
      :range(range) => {
        parts.push(:range(BufferRange { ..range, offset: @offsets[range.buffer] }))
        @offsets[range.buffer] += range.size
      }
    }
  }

  @candidates.push(@next_id)
  @is_on_its_way.push(true)
  @next_id += 1
  Asset { id: @next_id - 1, bytes: model.bytes, parts }
}

fn World.new_zone(edit self, stock: Stock, frame: Int) -> List<(Asset, Deadline)> {
  stretch = frame / frames_per_zone % stretch_count
  @offsets = [stretch * stretch_size, stretch * stretch_size]
  @first_texture = stretch * texture_count
  var zone = stock.scenery.map(model => (@place(model), @random_deadline(frame)))
  @rng.shuffle(edit zone)
  zone
}

fn World.random_deadline(edit self, frame: Int) -> Deadline {
  if @rng.chance(0.5) { :background } else { :frame(frame + @rng.between(10, 120)) }
}

fn World.pick(edit self, count: Int) -> List<Int> {
  var ids = List<Int>()
  while ids.size < count and not @candidates.is_empty() {
    at = @rng.below(@candidates.size)
    id = @candidates[at]
    if @is_on_its_way[id] { ids.push(id) } else { @candidates.swap_remove(at) }
  }

  ids
}

type Call = add | reschedule | cancel | stage | collect | missing

// Microseconds spent in the streamer.
type Times { by_call: [Int; 6] = [0; 6], by_frame: List<Int> = [] }

fn Times.measure<E>(edit self, call: Call, work: fn() fails E) fails E {
  start = Clock.monotonic()
  work()
  elapsed = (Clock.monotonic() - start).micros()
  @by_call[Int(call)] += elapsed
  @by_frame[@by_frame.size - 1] += elapsed
}

fn Times.report(self) {
  frames = @by_frame.sorted()
  calls = Call.all.map(call => "{call.name} {@by_call[Int(call)] / 1000}")
  Log.line("in all: {frames.sum() / 1000} ms, by call: {calls.join(", ")}")
  zone_frames = @by_frame.chunks(frames_per_zone).map(zone => zone[0]).sorted()
  Log.line("a typical frame: {frames[frames.size / 2]} us")
  Log.line("a typical frame that adds a zone: {zone_frames[zone_frames.size / 2]} us")
  worst = @by_frame.find_max_by(time => time) else panic("frames were played")
  Log.line("the first frame: {@by_frame[0]} us")
  Log.line("the worst frame, number {worst}: {@by_frame[worst]} us")
}

type Digest { value: u64 = 0 }

fn Digest.add(edit self, number: Int) {
  @value = (@value.rotate_left(23) ^ u64.wrap(number)) *% 0x9e37_79b9_7f4a_7c15
}

fn Digest.add_batch(edit self, batch: Batch) {
  @add(Int(batch.fence))
  for command in batch.commands {
    @add(command.ring_offset())
    @add(command.size())
    @add(match command {
      :copy_image(rows) => rows.image.surface.texture + (rows.first_row << 32)
      :copy_buffer(bytes) => bytes.range.offset
    })
  }
}

fn main() {
  checks_bytes = Env.args().any(arg => arg == "check")
  var rng = random.new(1)
  stock = Stock.new(edit rng)
  var world = World { rng }, streamer = Streamer.new(options), card = Card.new(options.ring_size)
  var times = Times {}, digest = Digest {}, announced = 0, bytes = 0

  // The streamer sees each of the card's fences two frames late.
  var reports = Deque.of([Fence(0), Fence(0)])
  for frame in 0..frame_count {
    times.by_frame.push(0)
    var arrivals = if frame % frames_per_zone == 0 { world.new_zone(stock, frame) } else { [] }
    for _ in 0..urgent_count {
      model = stock.small_meshes[world.rng.below(stock.small_meshes.size)]
      arrivals.push((world.place(model), :frame(frame)))
    }

    for (asset, _) in arrivals { card.create(asset.parts) }
    times.measure(:add, () => {
      while arrivals.pop() is some((asset, deadline)) { streamer.add(asset, deadline) }
    })

    changes = world.pick(30).map(id => (id, world.random_deadline(frame)))
    times.measure(:reschedule, () => {
      for (id, deadline) in changes { digest.add(Int(streamer.reschedule(id, deadline))) }
    })

    unwanted = world.pick(15)
    var canceled = List<Canceled>(), batches = List<Batch>()
    times.measure(:cancel, () => { canceled = unwanted.filter_map(id => streamer.cancel(id)) })
    times.measure(:stage, () => {
      while streamer.stage(frame) is some(batch) { batches.push(batch) }
    })

    for batch in batches {
      card.submit(batch)
      digest.add_batch(batch)
    }

    card.run(streamer.memory(), bandwidth)
    reports.push_back(card.completed)
    seen = reports.pop_front() else panic("a report was just added")
    var ready = List<Asset>(), missing = List<Int>()
    times.measure(:collect, () => { ready = streamer.collect(seen) })
    times.measure(:missing, () => { missing = streamer.missing(frame) })

    for dropped in canceled {
      world.is_on_its_way[dropped.asset.id] = false
      digest.add(Int(dropped.fence))
    }

    for asset in ready {
      if checks_bytes and not card.holds(asset) { panic("an asset was announced too soon") }
      if not world.is_on_its_way[asset.id] { panic("an asset was announced that wasn't expected") }
      world.is_on_its_way[asset.id] = false
      digest.add(asset.id)
      announced += 1
      bytes += asset.bytes.size
    }

    for id in missing { digest.add(id) }
  }

  Console.print("{announced} assets and {bytes / mib} MiB arrived, with digest {digest.value}")
  times.report()
}
