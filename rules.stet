// The terms that the streamer's claims are written in. None of this is compiled.

import ./assets { Asset, BlockExtent, Format, Image, Part, Rectangle, Region }
import ./commands { Alignments, Batch, Command, Fence }
import ./ring { Ring, keeps_spans }

// Everything that `before` held for the card is still held, with the same bytes.
pub spec fn keeps_what_was_held(after: Ring, before: Ring) -> Bool {
  after.memory.size == before.memory.size
    and keeps_spans(after.spans.items(), before.spans.items())
    and every span in before.spans {
      every at in span.start..span.end { after.memory[at] == before.memory[at] }
    }
}

// Each command's bytes are held until the batch's fence.
pub spec fn holds_batch(ring: Ring, batch: Batch) -> Bool {
  every command in batch.commands {
    any index in 0..ring.spans.size {
      ring.spans[index].start <= command.ring_offset()
        and ring.spans[index].end >= end_of(command)
        and ring.spans[index].fence == batch.fence
    }
  }
}

// None of the command's bytes are ones that `ring` holds for the card.
pub spec fn is_free_for(ring: Ring, command: Command) -> Bool {
  every span in ring.spans {
    span.end <= command.ring_offset() or end_of(command) <= span.start
  }
}

// No two of the commands share a byte of the ring.
pub spec fn are_apart(commands: [Command]) -> Bool {
  every later in 0..commands.size {
    every earlier in 0..later {
      end_of(commands[earlier]) <= commands[later].ring_offset()
        or end_of(commands[later]) <= commands[earlier].ring_offset()
    }
  }
}

// The spans are in the order of their fences, and none is for a batch after `last`.
pub spec fn has_fences_up_to(ring: Ring, last: Fence) -> Bool {
  every newer in 0..ring.spans.size {
    ring.spans[newer].fence <= last
      and every older in 0..newer { ring.spans[older].fence <= ring.spans[newer].fence }
  }
}

pub spec fn is_aligned(command: Command, alignments: Alignments) -> Bool {
  match command {
    :copy_image(rows) =>
      rows.ring_offset % alignments.image_offset == 0 and rows.row_pitch % alignments.row_pitch == 0
    :copy_buffer(bytes) => bytes.ring_offset % alignments.buffer_offset == 0
  }
}

pub spec fn bytes_in(batch: Batch) -> Int { batch.commands.sum(command => padded_size(command)) }

pub spec fn end_of(command: Command) -> Int { command.ring_offset() + padded_size(command) }

pub spec fn padded_size(command: Command) -> Int {
  match command {
    :copy_image(rows) => rows.row_count * rows.row_pitch
    :copy_buffer(bytes) => bytes.range.size
  }
}

// The command goes to whole rows of the asset's part `index`, and `memory` has those rows' bytes
// where the command says, each at its pitch.
pub spec fn carries(command: Command, memory: [u8], asset: Asset, index: Int) -> Bool {
  opaque
  part = asset.parts.get(index) else return false
  goes_to(command, part) and every offset in 0..padded_size(command) {
    row = first_row(command, part) + offset / pitch_of(command)
    column = offset % pitch_of(command)
    if column < row_size(part) {
      memory.get(command.ring_offset() + offset) is some(byte)
        and asset.bytes.value.get(row_start(asset, index, row) + column) == byte
    }
  }
}

// A batch that `stage` returned, and what the ring held when it did.
pub spec data Sent { batch: Batch, memory: List<u8> }

// One of the batches up to `fence` had a command for this row, and the ring had its bytes.
pub spec fn was_sent(history: [Sent], fence: Fence, asset: Asset, index: Int, row: Int) -> Bool {
  any number in 0..history.size {
    number < Int(fence) and sends(history[number], asset, index, row)
  }
}

pub spec fn sends(sent: Sent, asset: Asset, index: Int, row: Int) -> Bool {
  opaque
  any command in sent.batch.commands {
    names_row(command, asset, index, row) and carries(command, sent.memory, asset, index)
  }
}

pub spec fn names_row(command: Command, asset: Asset, index: Int, row: Int) -> Bool {
  asset.parts.get(index) is some(part) and 0 <= row - first_row(command, part) < rows_in(command)
}

pub spec fn has_row(asset: Asset, index: Int, row: Int) -> Bool {
  asset.parts.get(index) is some(part) and 0 <= row < row_count(part)
}

// The command writes one or more of the part's rows on the card, and nothing else.
pub spec fn goes_to(command: Command, part: Part) -> Bool {
  first = first_row(command, part)
  is_for(command, part)
    and 0 <= first < first + rows_in(command) <= row_count(part)
    and pitch_of(command) >= row_size(part) >= 1
}

// The command goes to the part's buffer, or else to its image, at the texels of the rows that it
// names.
pub spec fn is_for(command: Command, part: Part) -> Bool {
  opaque
  match command {
    :copy_image(rows) => region_of(part) is some(region)
      and rows.image == region.image
      and is_band(rows.rectangle, region, first_row(command, part), rows.row_count)
    :copy_buffer(bytes) => part is :range(range) and range.buffer == bytes.range.buffer
  }
}

// The rectangle has just the region's texels that are in `count` rows of blocks, from its row
// `first`.
spec fn is_band(rectangle: Rectangle, region: Region, first: Int, count: Int) -> Bool {
  whole = region.rectangle
  block_height = region.image.format.block_height
  rectangle.x == whole.x
    and rectangle.width == whole.width
    and rectangle.y == whole.y + first * block_height
    and rectangle.height == min(count * block_height, whole.height - first * block_height)
}

// If the command goes to an image, it writes no texel outside the part's rectangle. Nor does it
// share a block with such a texel, and it has as many rows as its rectangle needs.
pub spec fn stays_inside(command: Command, part: Part) -> Bool {
  opaque
  :copy_image(rows) = command else return true
  region = region_of(part) else return false
  (inner, outer) = (rows.rectangle, region.rectangle)
  block_height = region.image.format.block_height
  rows.image == region.image
    and outer.x <= inner.x
    and outer.y <= inner.y
    and inner.x + inner.width <= outer.x + outer.width
    and inner.y + inner.height <= outer.y + outer.height
    and is_writable(inner, region.image)
    and rows.first_row * block_height == inner.y
    and (rows.row_count - 1) * block_height < inner.height <= rows.row_count * block_height
}

pub proof fn rows_stay_inside(command: Command, part: Part) {
  require goes_to(command, part) and if part is :region(region) { has_valid_rectangle(region) }

  claim stays_inside(command, part)
}

// A whole image counts as a region that has all of it.
pub spec fn region_of(part: Part) -> Region? {
  match part {
    :image(image) => {
      Region {
        image,
        rectangle: Rectangle { x: 0, y: 0, width: image.width, height: image.height },
      }
    }
    :region(region) => region
    :range(_) => none
  }
}

// The region's rectangle can be written to its image, and cut from its picture if it has one.
pub spec fn has_valid_rectangle(region: Region) -> Bool {
  opaque
  format = region.image.format
  is_writable(region.rectangle, region.image)
    and if region.cut_from is some(picture) {
      0 <= picture.x <= picture.width - region.rectangle.width
        and 0 <= picture.y <= picture.height - region.rectangle.height
        and picture.x % format.block_width == 0
        and picture.y % format.block_height == 0
    }
}

pub spec fn is_writable(rectangle: Rectangle, image: Image) -> Bool {
  is_whole_blocks(rectangle.x, rectangle.width, image.width, image.format.block_width)
    and is_whole_blocks(rectangle.y, rectangle.height, image.height, image.format.block_height)
}

// It's inside the image, and starts on a block boundary. It ends on one too, or at the image's
// edge.
spec fn is_whole_blocks(start: Int, size: Int, edge: Int, block: BlockExtent) -> Bool {
  0 <= start < start + size <= edge
    and start % block == 0
    and (size % block == 0 or start + size == edge)
}

// How many blocks it takes to reach across the texels.
spec fn blocks_in(texels: Int, block: BlockExtent) -> Int {
  claim result >= 0

  (max(texels, 0) + block - 1) / block
}

spec fn bytes_across(texels: Int, format: Format) -> Int {
  claim result >= 0

  blocks_in(texels, format.block_width) * format.block_size
}

// A buffer's rows are its bytes.
pub spec fn row_count(part: Part) -> Int {
  match part {
    :image(image) => image.row_count()
    :region(region) => blocks_in(region.rectangle.height, region.image.format.block_height)
    :range(range) => range.size
  }
}

pub spec fn row_size(part: Part) -> Int {
  match part {
    :image(image) => image.row_size()
    :region(region) => bytes_across(region.rectangle.width, region.image.format)
    :range(_) => 1
  }
}

// How far apart the part's rows are in the ring.
pub spec fn row_pitch(part: Part, alignments: Alignments) -> Int {
  opaque
  unit = alignments.row_pitch
  if part is :range(_) { 1 } else { (row_size(part) + unit - 1) / unit * unit }
}

// How far apart the part's rows are in its bytes.
pub spec fn stride(part: Part) -> Int {
  if part is :region(region) and region.cut_from is some(picture) {
    bytes_across(picture.width, region.image.format)
  } else {
    row_size(part)
  }
}

// How many of the part's bytes come before its first row.
pub spec fn corner(part: Part) -> Int {
  :region(region) = part else return 0
  picture = region.cut_from else return 0
  format = region.image.format
  picture.y / format.block_height * stride(part)
    + picture.x / format.block_width * format.block_size
}

// A region that's cut from a picture has all of that picture's bytes.
pub spec fn byte_count(part: Part) -> Int {
  claim result >= 0 and (result > 0 or row_count(part) == 0 or row_size(part) == 0)

  if part is :region(region) and region.cut_from is some(picture) {
    blocks_in(picture.height, region.image.format.block_height) * stride(part)
  } else {
    row_count(part) * row_size(part)
  }
}

// Where a row of the part `index` begins in the asset's bytes.
pub spec fn row_start(asset: Asset, index: Int, row: Int) -> Int {
  part_start(asset, index)
    + if asset.parts.get(index) is some(part) { corner(part) + row * stride(part) } else { 0 }
}

pub spec fn part_start(asset: Asset, index: Int) -> Int {
  decreases index

  if index <= 0 { return 0 }
  before = asset.parts.get(index - 1) else return part_start(asset, index - 1)
  part_start(asset, index - 1) + byte_count(before)
}

pub proof fn parts_are_in_order(asset: Asset, earlier: Int, later: Int) {
  require earlier <= later
  decreases later - earlier

  claim part_start(asset, earlier) <= part_start(asset, later)

  if earlier < later { parts_are_in_order(asset, earlier, later - 1) }
}

// Only a region with no width has rows of no bytes, and `add` refuses it.
pub proof fn rows_have_bytes(asset: Asset) {
  claim every index, part in asset.parts {
    row_count(part) == 0 or row_size(part) == 0 or part_start(asset, asset.parts.size) > 0
  } by {
    parts_are_in_order(asset, 0, index)
  }
}

pub spec fn first_row(command: Command, part: Part) -> Int {
  match command {
    :copy_image(rows) => rows.first_row
      - if part is :region(region) {
        region.rectangle.y / region.image.format.block_height
      } else {
        0
      }
    :copy_buffer(bytes) => bytes.range.offset - if part is :range(range) { range.offset } else { 0 }
  }
}

pub spec fn rows_in(command: Command) -> Int {
  match command {
    :copy_image(rows) => rows.row_count
    :copy_buffer(bytes) => bytes.range.size
  }
}

pub spec fn pitch_of(command: Command) -> Int {
  if command is :copy_image(rows) { rows.row_pitch } else { 1 }
}
