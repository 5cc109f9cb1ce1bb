// Checks README's sum for the reserve, by staging due data in a ring that the background has
// filled.

import ../assets { Asset, BufferRange, Image, Part, Surface, rgba8 }
import ../commands { Alignments }
import ../staging { Options, Streamer }

const mib = 1 << 20

// The size of each of a part's padded rows, and how many it has. A range's rows are its bytes.
fn rows_of(part: Part, alignments: Alignments) -> (Int, Int) {
  match part {
    :image(image) => (image.row_size().round_up(alignments.row_pitch), image.row_count())
    :region(region) => (region.row_size().round_up(alignments.row_pitch), region.row_count())
    :range(range) => (1, range.size)
  }
}

fn padded_size(parts: [Part], alignments: Alignments) -> Int {
  parts.map(part => rows_of(part, alignments)).sum(((pitch, count)) => pitch * count)
}

// What README.md says to reserve for a frame whose due data has these parts.
fn advised_reserve(parts: [Part], alignments: Alignments) -> Int {
  largest_row = parts.map(part => rows_of(part, alignments).0).max() else 0
  gaps = alignments.row_pitch + alignments.image_offset + alignments.buffer_offset
  padded_size(parts, alignments) + gaps + largest_row
}

fn asset_of(id: Int, parts: [Part]) -> Asset {
  Asset { id, bytes: Frozen.of(List.filled(parts.sum(part => part.size()), u8(1))), parts }
}

fn small_images() -> List<Part> {
  List.filled_by(100, texture => {
    :image(Image { surface: Surface { texture }, format: rgba8, width: 64, height: 1 })
  })
}

fn small_images_staged(reserve: Size) -> Int {
  var streamer = Streamer.new(Options { ring_size: mib, frame_allowance: 2 * mib, reserve })
  streamer.add(asset_of(100, [:range(BufferRange { buffer: 1, size: 2 * mib })]), :background)
  expect streamer.stage(0)?.size() == mib - reserve
  for id, part in small_images() { streamer.add(asset_of(id, [part]), :frame(1)) }

  var count = 0
  while streamer.stage(1) is some(batch) {
    count += batch.commands.count(command => command is :copy_image(_))
  }

  count
}

test small_images_staged {
  26_628 => 52
  77_056 => 100
}

test "the reserve that README.md advises has room for 100 small images" {
  expect small_images_staged(advised_reserve(small_images(), Alignments {})) == 100
}
