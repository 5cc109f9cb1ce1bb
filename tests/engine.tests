// A streamer and a card that are used together, as a game's engine would use them.

import ../assets { Asset }
import ../card { Card }
import ../commands { Batch, Fence, ImageCopy }
import ../staging { Deadline, Options, Streamer }

pub data Engine { streamer: Streamer, card: Card }

// A ring of 1 MiB, with no reserve and the default alignments.
pub fn allowing(frame_allowance: Size) -> Options {
  Options { ring_size: 1 << 20, frame_allowance, reserve: 0 }
}

pub fn Engine.new(options: Options = allowing(64 << 10)) -> Engine {
  Engine { streamer: Streamer.new(options), card: Card.new(options.ring_size, options.alignments) }
}

// If the card makes no room, the streamer is left with the asset.
pub fn Engine.add(edit self, asset: Asset, deadline: Deadline = :background) {
  @streamer.add(asset, deadline)
  @card.create(asset.parts)
}

// Submits all of the frame's batches to the card, and returns them.
pub fn Engine.stage(edit self, frame: Size) -> List<Batch> {
  var batches = List<Batch>()
  while @streamer.stage(frame) is some(batch) {
    @card.submit(batch)
    batches.push(batch)
  }

  batches
}

// Lets the card finish, and collects up to `fence`, or else everything. Returns the ids that are
// announced, each of which has to be on the card.
pub fn Engine.collect(edit self, fence: Fence? = none) -> List<Int> {
  @card.run(@streamer.memory(), Size.largest())
  ready = @streamer.collect(fence else @card.completed)
  expect ready.all(asset => @card.holds(asset))
  ready.map(asset => asset.id)
}

// A command's fence, its texture or buffer, the rows or bytes that it has, and its ring offset.
pub data Summary { fence: Fence, id: Int, first: Int, count: Int, at: Int }

pub fn summaries(batches: [Batch]) -> List<Summary> {
  batches.flat_map(batch => batch.commands.map(command => {
    (id, first, count) = match command {
      :copy_image(rows) => (rows.image.surface.texture, rows.first_row, rows.row_count)
      :copy_buffer(bytes) => (bytes.range.buffer, bytes.range.offset, bytes.range.size)
    }

    Summary { fence: batch.fence, id, first, count, at: command.ring_offset() }
  }))
}

// Each of the commands to an image, with its fence.
pub fn image_copies(batches: [Batch]) -> List<(Fence, ImageCopy)> {
  batches.flat_map(batch => batch.commands.filter_map(command => {
    if command is :copy_image(rows) { some((batch.fence, rows)) } else { none }
  }))
}
