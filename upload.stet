// One asset's way into the ring, part by part and row by row.

import ./assets { Asset, BufferRange, Part }
import ./commands { Alignments, Batch, BufferCopy, Command, Fence, ImageCopy }
import ./ring { Placement, Ring, RowLayout }
import ./rules { bytes_in, holds_batch, is_aligned, keeps_what_was_held }
import ./slab { Slot }
import ./transfers { Transfer, Transfers }

// What a frame may still stage.
pub data Allowance { bytes: Size, commands: Size }

pub type Upload {
  pub readonly asset: Asset,

  // The next row to stage, and where its bytes are in the asset.
  part_index: Size = 0,
  row: Size = 0,
  position: Size = 0,

  // The fence of the last batch that has any of the asset's bytes, or 0 if none has.
  pub readonly last_fence: Fence = 0,
}

pub fn Upload.new(take asset: Asset) -> Upload { Upload { asset } }

// Gives the asset back.
pub fn Upload.into_asset(take self) -> Asset { take @asset }

// Places rows until they run out, or the allowance or the ring's room does, and adds their commands
// to the batch. The caller has to make the transfers. Returns whether every row now has a place.
pub inline fn Upload.place(
  edit self,
  slot: Slot,
  edit ring: Ring,
  edit batch: Batch,
  edit transfers: Transfers,
  edit allowance: Allowance,
  alignments: Alignments,
  keep_free: Size,
) -> Bool {
  proved require holds_batch(ring, batch)
  proved require every command in batch.commands { is_aligned(command, alignments) }

  tested claim keeps_what_was_held(ring, old ring)
  tested claim holds_batch(ring, batch) and batch.fence == old batch.fence
  tested claim every command in batch.commands { is_aligned(command, alignments) }
  tested claim bytes_in(batch) + allowance.bytes == bytes_in(old batch) + old allowance.bytes

  while @asset.parts.get(@part_index) is some(part) {
    decreases (@asset.parts.size - @part_index, allowance.commands)
    invariant keeps_what_was_held(ring, old ring)
    invariant holds_batch(ring, batch) and batch.fence == old batch.fence
    invariant bytes_in(batch) + allowance.bytes == bytes_in(old batch) + old allowance.bytes

    layout = row_layout(part, alignments)
    rows_left = row_count(part) - @row
    if rows_left == 0 {
      @part_index += 1
      @row = 0
      continue
    }

    wanted = layout.rows_within(allowance.bytes, rows_left)
    if wanted == 0 or allowance.commands == 0 { return false }
    placed = ring.place(wanted, layout, keep_free, batch.fence) else return false
    transfers.add(Transfer {
      slot,
      position: @position,
      start: placed.offset,
      end: placed.offset + placed.row_count * layout.pitch,
      row_size: layout.size,
      pitch: layout.pitch,
    })

    batch.commands.push(copy_command(part, @row, placed, layout.pitch))
    allowance.bytes -= placed.row_count * layout.pitch
    allowance.commands -= 1
    @last_fence = batch.fence
    @row += placed.row_count
    @position += placed.row_count * layout.size
  }

  true
}

// A buffer is treated as rows of one byte, so that it can be split anywhere and has no padding.
pub fn row_layout(part: Part, alignments: Alignments) -> RowLayout {
  match part {
    :image(image) => {
      size = image.row_size()
      RowLayout {
        size,
        pitch: size.round_up(alignments.row_pitch),
        alignment: alignments.image_offset,
      }
    }
    :range(_) => RowLayout { size: 1, pitch: 1, alignment: alignments.buffer_offset }
  }
}

fn row_count(part: Part) -> Size {
  match part {
    :image(image) => image.row_count()
    :range(range) => range.size
  }
}

fn copy_command(part: Part, first_row: Size, placed: Placement, row_pitch: Size) -> Command {
  ring_offset = placed.offset
  match part {
    :image(image) => :copy_image(ImageCopy {
      image,
      first_row,
      row_count: placed.row_count,
      ring_offset,
      row_pitch,
    })
    :range(whole) => {
      range = BufferRange { ..whole, offset: whole.offset + first_row, size: placed.row_count }
      :copy_buffer(BufferCopy { range, ring_offset })
    }
  }
}
