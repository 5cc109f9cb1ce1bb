// Times the streamer at a game's sizes, and checks that each asset is on the card when it's
// announced.

import random
import ../assets { Asset, BufferRange, Image, Surface, bc7, rgba8 }
import ../card { Card }
import ../commands { Batch }
import ../staging { Options, Streamer }

const mib = 1 << 20

const options = Options {
  ring_size: 64 * mib,
  frame_allowance: 8 * mib,
  frame_commands: 1000,
  reserve: 8 * mib,
}

// This card is a little slower than the allowance, so the ring fills up and wraps.
const bandwidth = 7 * mib

fn textures(count: Size, shape: Image, level_count: Size) -> List<Asset> {
  size = Asset.texture(0, [], shape, level_count).parts.sum(part => part.size())
  var rng = random.new(1)
  List.filled_by(
    count,
    id => Asset.texture(
      id,
      rng.bytes(size),
      Image { ..shape, surface: Surface { texture: id } },
      level_count,
    ),
  )
}

// They share one vertex buffer and one index buffer, and are in no particular order there.
fn meshes(count: Size) -> List<Asset> {
  var rng = random.new(2), slots = List.filled_by(count, slot => slot)
  rng.shuffle(edit slots)
  slots.map(slot => {
    vertices = BufferRange { buffer: 0, offset: slot * 768, size: 768 }
    indices = BufferRange { buffer: 1, offset: slot * 256, size: 256 }
    Asset.mesh(slot, rng.bytes(1024), vertices, indices)
  })
}

fn stream(name: Str, scenery: [Asset]) {
  var streamer = Streamer.new(options), card = Card.new(options.ring_size), rng = random.new(3)
  for asset in scenery { card.create(asset.parts) }

  start = Clock.monotonic()
  for asset in scenery {
    streamer.add(asset, if rng.chance(0.5) { :background } else { :frame(rng.below(300)) })
  }

  adding = Clock.monotonic() - start

  var frame_times = List<Duration>(), announced = 0
  while not streamer.is_idle() {
    frame_start = Clock.monotonic()
    ready = streamer.collect(card.completed)
    var batches = List<Batch>()
    while streamer.stage(frame_times.size) is some(batch) { batches.push(batch) }
    frame_times.push(Clock.monotonic() - frame_start)

    if not ready.all(asset => card.holds(asset)) { panic("an asset was announced too soon") }
    announced += ready.size
    for batch in batches { card.submit(batch) }
    card.run(streamer.memory(), bandwidth)
  }

  if announced != scenery.size { panic("{announced} of {scenery.size} assets were announced") }
  frame_times.sort()
  Console.print(
    "{name}: {scenery.sum(asset => asset.bytes.size) / mib} MiB in {frame_times.size} frames"
  )
  Console.print("  add: {adding.micros() * 1000 / scenery.size} ns an asset")
  median = frame_times[frame_times.size / 2]
  worst = frame_times[frame_times.size - 1]
  Console.print("  collect and stage: {median.micros()} us a frame, {worst.micros()} us at worst")
}

// For comparison, a frame's bytes are copied on one core, with nothing else to do.
fn time_bare_copy() {
  var rng = random.new(4), ring = List.filled(options.ring_size, u8(1))
  source = rng.bytes(128 * bandwidth)
  start = Clock.monotonic()
  for frame in 0..128 {
    ring[frame % 8 * bandwidth..][..bandwidth].copy_from(source[frame * bandwidth..][..bandwidth])
  }

  elapsed = Clock.monotonic() - start
  if ring[..bandwidth] != source[120 * bandwidth..][..bandwidth] { panic("the copy is wrong") }
  Console.print("a bare copy of {bandwidth / mib} MiB: {elapsed.micros() / 128} us")
}

fn main() {
  surface = Surface { texture: 0 }
  time_bare_copy()
  stream(
    "48 BC7 textures of 4096 x 4096, with mips",
    textures(48, Image { surface, format: bc7, width: 4096, height: 4096 }, 13),
  )
  stream(
    "256 RGBA textures of 1000 x 1000, padded",
    textures(256, Image { surface, format: rgba8, width: 1000, height: 1000 }, 1),
  )
  stream(
    "one RGBA texture of 16384 x 16384",
    textures(1, Image { surface, format: rgba8, width: 16384, height: 16384 }, 1),
  )
  stream("10,000 meshes of 1 KiB", meshes(10_000))
  stream("500,000 meshes of 1 KiB", meshes(500_000))
}
