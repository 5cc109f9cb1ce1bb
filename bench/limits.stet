// Times changing the limits in every frame, behind a long backlog. It panics if a change gets the
// wrong answer, or if they take as long as half a millisecond each.

import ../assets { Asset, BufferRange, Image, Surface, r8 }
import ../staging { Options, Streamer }

const mib = 1 << 20
const backlog = 500_000
const frame_count = 2000

fn image(id: Int, width: Int) -> Asset {
  base = Image { surface: Surface { texture: id }, format: r8, width, height: 1 }
  Asset.texture(id, List.filled(width, u8(7)), base)
}

fn single_range(id: Int) -> Asset {
  range = BufferRange { buffer: 0, offset: id * 256, size: 256 }
  Asset { id, bytes: Frozen.of(List.filled(range.size, u8(7))), parts: [:range(range)] }
}

// Every other asset is an image, with a row of 256 bytes.
fn busy_streamer() -> Streamer {
  var streamer = Streamer.new(Options { ring_size: 64 * mib, frame_allowance: mib, reserve: 0 })
  for id in 0..backlog {
    streamer.add(if id % 2 == 0 { image(id, 256) } else { single_range(id) }, :background)
  }

  streamer
}

fn is_accepted(edit streamer: Streamer, allowance: Size) -> Bool {
  streamer.set_limits(allowance, 1000) catch _ { return false }
  true
}

fn time<E>(name: Str, is_right: fn(Size) -> Bool fails E) fails E {
  start = Clock.monotonic()
  for frame in 0..frame_count {
    if not is_right(frame) { panic("a change got the wrong answer") }
  }

  average = (Clock.monotonic() - start) / frame_count
  Console.print("{name}: {average.micros()} us a frame")
  if average >= 500us { panic("changing the limits is too slow") }
}

fn main() {
  var streamer = busy_streamer()
  time("up and down", frame => is_accepted(edit streamer, 256 << (frame % 20)))
  time("refused for half of the backlog", _ => not is_accepted(edit streamer, 255))

  _ = is_accepted(edit streamer, mib)
  streamer.add(image(backlog, 4096), :background)
  time("refused for its last asset", _ => not is_accepted(edit streamer, 1024))
  _ = streamer.cancel(backlog)

  time("raised for one wide row, and lowered once it's staged", frame => {
    was_raised = is_accepted(edit streamer, 4096)
    streamer.add(image(backlog, 4096), :frame(frame))
    while streamer.stage(frame) is some(batch) { _ = streamer.collect(batch.fence) }
    was_raised and is_accepted(edit streamer, 1024)
  })
}
