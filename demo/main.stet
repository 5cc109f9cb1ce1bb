// A player walks through a level while its scenery streams in.

import ../assets { Asset, BufferRange, Image, Surface, bc7, rgba8 }
import ../card { Card }
import ../commands { Batch, Command }
import ../staging { Deadline, Options, Streamer }

const kib = 1024
const options = Options { ring_size: 1024 * kib, frame_allowance: 384 * kib, reserve: 256 * kib }

// The card is slower than the allowance, so background uploads back up in the ring.
const bandwidth = 288 * kib

table Scenery | id: Int {
  mountains   | 1
  castle      | 2
  forest      | 3
  signpost    | 4
}

// A real engine would read the bytes from its files.
fn load(scenery: Scenery) -> Asset {
  id = scenery.id
  surface = Surface { texture: id }
  match scenery {
    :mountains => {
      base = Image { surface, format: rgba8, width: 1000, height: 500 }
      Asset.texture(id, noise(base.size()), base)
    }
    :forest | :signpost => {
      side = if scenery == :forest { 1024 } else { 256 }
      base = Image { surface, format: bc7, width: side, height: side }
      Asset.texture(id, noise(base.size() + base.next_level().size()), base, level_count: 2)
    }
    :castle => {
      vertices = BufferRange { buffer: 1, size: 300 * kib }
      indices = BufferRange { buffer: 2, size: 60 * kib }
      Asset.mesh(id, noise(vertices.size + indices.size), vertices, indices)
    }
  }
}

fn noise(size: Size) -> List<u8> { List.filled_by(size, at => u8(at % 251)) }

fn request(edit streamer: Streamer, edit card: Card, scenery: Scenery, deadline: Deadline) {
  // The card's places are only touched once the streamer has given them to this asset.
  claim before Card.create(_, _) { Streamer.add returned _ }

  asset = load(scenery)
  streamer.add(asset, deadline)
  card.create(asset.parts) catch refusal {
    _ = streamer.cancel(asset.id)
    fail refusal
  }
}

fn main() {
  var streamer = Streamer.new(options), card = Card.new(options.ring_size, options.alignments)
  request(edit streamer, edit card, :mountains, :background)
  request(edit streamer, edit card, :castle, :background)
  request(edit streamer, edit card, :forest, :background)

  var frame = 0
  while not streamer.is_idle() {
    if frame == 2 {
      Console.print("          The player turns, and needs the signpost at once.")
      request(edit streamer, edit card, :signpost, :frame(frame))
    } else if frame == 3 {
      Console.print("          The player heads for the castle, and will see it in frame 6.")
      _ = streamer.reschedule(Scenery.castle.id, :frame(6))
    }

    while streamer.stage(frame) is some(batch) {
      card.submit(batch)
      report(frame, describe(batch))
    }

    card.run(streamer.memory(), bandwidth)
    for asset in streamer.collect(card.completed) { report(frame, "ready: {name_of(asset.id)}") }
    for id in streamer.missing(frame) { report(frame, "late: {name_of(id)}") }
    frame += 1
  }
}

fn report(frame: Int, event: Str) { Console.print("frame {frame.zero_pad(2)}  {event}") }

fn describe(batch: Batch) -> Text {
  "fence {batch.fence}, {batch.size() / kib} KiB: {batch.commands.map(describe_copy).join(", ")}"
}

fn describe_copy(command: Command) -> Text {
  match command {
    :copy_image(rows) => {
      surface = rows.image.surface
      end = rows.first_row + rows.row_count
      "{name_of(surface.texture)} mip {surface.level} rows {rows.first_row}..{end}"
    }
    :copy_buffer(bytes) => "{bytes.range.size / kib} KiB of buffer {bytes.range.buffer}"
  }
}

fn name_of(id: Int) -> Str {
  (Scenery.all.first_where(scenery => scenery.id == id) else panic("ids come from Scenery")).name
}
