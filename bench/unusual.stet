// Times loads that are unlike open-world play, to show that the streamer isn't fitted to that one.

import ../assets { Asset, BufferRange, Image, Surface, r8 }
import ../commands { Fence }
import ../staging { Deadline, Options, Streamer }

const mib = 1 << 20
const large = Options { ring_size: 64 * mib, frame_allowance: 8 * mib, reserve: 8 * mib }
const count = 100_000

fn blobs(size: Size, place: fn(Int) -> BufferRange) -> List<Asset> {
  bytes = Frozen.of(List.filled(size, u8(7)))
  List.filled_by(count, id => Asset { id, bytes, parts: [:range(place(id))] })
}

fn packed(size: Size) -> List<Asset> {
  blobs(size, id => BufferRange { buffer: 0, offset: id * size, size })
}

// Visits each number below `count` once, in no particular order.
fn scrambled(number: Int) -> Int { number * 48_271 % count }

// Stages everything for a card that finishes each batch at once.
fn drain(edit streamer: Streamer) {
  var frame = 0, fence = Fence(0)
  while not streamer.is_idle() {
    while streamer.stage(frame) is some(batch) { fence = batch.fence }
    _ = streamer.collect(fence)
    frame += 1
  }
}

fn time<E>(name: Str, times: Int, work: fn() fails E) fails E {
  start = Clock.monotonic()
  work()
  Console.print("{name}: {(Clock.monotonic() - start).micros() * 1000 / times} ns each")
}

fn stream(name: Str, scenery: [Asset], deadline_of: fn(Int) -> Deadline) {
  var streamer = Streamer.new(large)
  time(name, scenery.size, () => {
    for number, asset in scenery { streamer.add(asset, deadline_of(number)) }
    drain(edit streamer)
  })
}

fn main() {
  stream("single bytes, in order", packed(1), _ => :background)
  stream("a deadline for each", packed(64), number => :frame(scrambled(number)))
  stream(
    "a buffer for each",
    blobs(64, id => BufferRange { buffer: id, size: 64 }),
    _ => :background,
  )
  stream(
    "three to a buffer",
    blobs(64, id => BufferRange { buffer: id / 3, offset: id % 3 * 64, size: 64 }),
    _ => :background,
  )
  stream(
    "far apart in one buffer",
    blobs(64, id => BufferRange { buffer: 0, offset: scrambled(id) << 36, size: 64 }),
    _ => :background,
  )
  stream(
    "ids whose hashes bunch up",
    packed(64).map(asset => Asset { ..asset, id: asset.id * 46_368 }),
    _ => :background,
  )

  column = Frozen.of(List.filled(3 * 64, u8(7)))
  images = List.filled_by(count, id => {
    image = Image { surface: Surface { texture: id }, format: r8, width: 3, height: 64 }
    Asset { id, bytes: column, parts: [:image(image)] }
  })

  stream("images that are 3 bytes wide", images, _ => :background)

  var stalled = Streamer.new(large)
  for asset in packed(64) { stalled.add(asset, :background) }
  time("rescheduling everything, over and over", 10 * count, () => {
    for round in 0..10 {
      for number in 0..count {
        _ = stalled.reschedule(scrambled(number), :frame(round + number % 7))
      }
    }
  })

  few = packed(64)
  var quiet = Streamer.new(large)
  time("one asset a frame", count, () => {
    for frame, asset in few {
      quiet.add(asset, :frame(frame))
      while quiet.stage(frame) is some(batch) { _ = quiet.collect(batch.fence) }
    }
  })

  time("a new small streamer for one asset", count, () => {
    for asset in few {
      var streamer = Streamer.new(Options { ring_size: 256, frame_allowance: 256, reserve: 0 })
      streamer.add(asset, :background)
      drain(edit streamer)
    }
  })
}
