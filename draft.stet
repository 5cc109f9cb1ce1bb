// A batch while it's being laid out. Rows get their places in the ring and their commands first,
// and are all copied at the end, so that the cores can share the work.

part layout

import ./assets { Asset, Part }
import ./commands { Alignments, Batch, BufferCopy, Command, Fence }
import ./ring { Ring, Span, aligned, are_laps_of, grew_by }
import ./rows { push_command, row_count, row_layout, source_rows }
import ./rules {
  are_apart, bytes_in, carries, end_of, first_row, goes_to, has_fences_up_to, holds_batch,
  is_aligned, is_free_for, keeps_what_was_held, names_row, pitch_of, row_size, stride,
}
import ./slab { Slot }
import ./transfers { Run, Transfer, Transfers, is_copied }

// How far past its end a batch's list of commands is prefetched. That's room for six more meshes,
// which gives the memory time to arrive.
const commands_ahead = 12

// The most bytes and commands that a frame may stage, or what's left of them.
pub data Limits { bytes: Size, commands: Size }

// It has the streamer's ring and transfers from `begin` until `copy_in`.
pub type Draft {
  pub readonly batch: Batch,
  pub readonly ring: Ring,
  transfers: Transfers,
  pub readonly limits_left: Limits,
  pub readonly alignments: Alignments,

  // Bytes of the ring that the batch may not use.
  pub readonly keep_free: Size,

  // The ring's spans from this one on are the batch's.
  first_span: Size,

  // Only proofs keep these: what each command was made for, and how the draft began.
  pub readonly origins: ProofOnly<List<Origin>> = proof_only([]),
  pub readonly first_ring: ProofOnly<Ring>,
  pub readonly first_limits: ProofOnly<Limits>,
}
  // Each command has new space to itself, and the transfers will copy its bytes there.
  claim if is_next_fence(@batch.fence, @first_ring) {
    is_laid_out(@batch, @ring, @transfers, @alignments)
      and earlier_spans(@ring, @transfers) == @first_ring.spans.items()
      and are_planned(@batch.commands, @origins, @transfers)
  }
  claim @ring.memory == @first_ring.memory and @first_span == @first_ring.spans.size
  // The commands came out of the limits, and left `keep_free` bytes of the ring.
  claim bytes_in(@batch) + @limits_left.bytes == @first_limits.bytes
    and @batch.commands.size + @limits_left.commands == @first_limits.commands
  claim identical(@ring, @first_ring) or @ring.free_size() >= @keep_free

// Takes the ring and the transfers, and leaves empty ones in their place.
pub inline fn Draft.begin(
  fence: Fence,
  edit ring: Ring,
  edit transfers: Transfers,
  limits: Limits,
  alignments: Alignments,
  keep_free: Size,
) -> Draft {
  transfers.clear()
  Draft {
    batch: Batch { fence, commands: [] },
    first_span: ring.spans.size,
    first_ring: proof_only(ring),
    first_limits: proof_only(limits),
    ring: replace(edit ring, Ring.empty()),
    transfers: replace(edit transfers, Transfers.new()),
    limits_left: limits,
    alignments,
    keep_free,
  }
}

// A mesh takes two commands.
pub inline fn Draft.make_room_for_meshes(edit self, count: Size) {
  @batch.commands.reserve(2 * count)
}

// Adds one command for as many rows as fit in one piece, of the `rows_left` from `row` on in the
// asset's part `index`. That part's bytes begin at `part_start`. Returns how many rows it took,
// which may be 0.
pub inline fn Draft.add_rows(
  edit self,
  slot: Slot,
  asset: Asset,
  index: Size,
  part_start: Size,
  row: Size,
  rows_left: Size,
) -> Size {
  require index < asset.parts.size and 1 <= rows_left == row_count(asset.parts[index]) - row

  claim result <= rows_left
  claim if result == 0 {
    identical(self, old self)
      and is_held_up(asset.parts[index], @ring, @limits_left, @alignments, @keep_free)
  } else {
    @origins.last() is some(added)
      and @origins == old @origins + [added]
      and added == Origin { command: added.command, slot, asset, index, part_start }
      and added.first_row() == row
      and added.last_row() == row + result - 1
      and @limits_left.commands < old @limits_left.commands
  }

  part = asset.parts[index]
  layout = row_layout(part, @alignments)
  wanted = layout.rows_within(@limits_left.bytes, rows_left)
  if wanted == 0 or @limits_left.commands == 0 { return 0 }
  placed = @ring.place(wanted, layout, @keep_free, @batch.fence) else return 0
  size = placed.row_count * layout.pitch
  (start, end) = (placed.offset, placed.offset + size)
  (corner, row_stride) = source_rows(part)
  @transfers.add(Transfer {
    slot,
    position: part_start + corner + row * row_stride,
    start,
    end,
    row_size: layout.size,
    stride: row_stride,
    pitch: layout.pitch,
  })

  push_command(edit @batch.commands, part, row, placed, layout.pitch)
  @limits_left.bytes -= size
  @limits_left.commands -= 1

  spec command = @batch.commands[@batch.commands.size - 1]
  spec added = Origin { command, slot, asset, index, part_start }
  proof if is_next_fence(@batch.fence, @first_ring) {
    new_space_comes_next(old self, @ring, start, end)
    stays_laid_out(old self, @batch, @ring, @transfers, [command], start, end)
    stays_planned(old @batch.commands, @origins, old @transfers, @transfers, added)
  }

  @origins = proof_only(@origins + [added])
  placed.row_count
}

// Does what `add_rows` would for both parts, but only for a mesh that fits whole after the batch's
// other bytes, as most do. If it returns false, it has changed nothing.
pub inline fn Draft.add_mesh(edit self, slot: Slot, asset: Asset) -> Bool {
  claim if result {
    asset.parts.size == 2
      and @origins.size == old @origins.size + 2
      and grew_for(@origins, old @origins, slot, asset)
      and @origins[@origins.size - 2].has_all_of(0)
      and @origins[@origins.size - 1].has_all_of(1)
  } else {
    identical(self, old self)
  }

  [:range(first), :range(second)] = asset.parts else return false
  size = first.size + second.size
  if first.size == 0 or second.size == 0 { return false }
  if size > @limits_left.bytes or @limits_left.commands < 2 { return false }
  alignment = @alignments.buffer_offset
  second_offset = aligned(first.size, alignment)
  start =
    @ring.extend(second_offset + second.size, alignment, @keep_free, @batch.fence) else return false
  second_start = start + second_offset
  @batch.commands.prefetch(@batch.commands.size + commands_ahead)
  @batch.commands.prefetch(@batch.commands.size + commands_ahead + 1)
  @batch.commands.push(:copy_buffer(BufferCopy { range: first, ring_offset: start }))
  @batch.commands.push(:copy_buffer(BufferCopy { range: second, ring_offset: second_start }))
  if second_offset == first.size {
    @transfers.add(Transfer.solid(slot, 0, start, size))
  } else {
    @transfers.add(Transfer.solid(slot, 0, start, first.size))
    @transfers.add(Transfer.solid(slot, first.size, second_start, second.size))
  }

  @limits_left.bytes -= size
  @limits_left.commands -= 2

  spec end = second_start + second.size
  spec count = old @batch.commands.size
  spec vertices = Origin { command: @batch.commands[count], slot, asset, index: 0, part_start: 0 }
  spec indices = Origin {
    ..vertices,
    command: @batch.commands[count + 1],
    index: 1,
    part_start: first.size,
  }

  proof if is_next_fence(@batch.fence, @first_ring) {
    new_space_comes_next(old self, @ring, start, end)
    stays_laid_out(
      old self,
      @batch,
      @ring,
      @transfers,
      [vertices.command, indices.command],
      start,
      end,
    )
    stays_planned(old @batch.commands, @origins, old @transfers, @transfers, vertices)
    stays_planned(
      old @batch.commands + [vertices.command],
      @origins + [vertices],
      @transfers,
      @transfers,
      indices,
    )
  }

  @origins = proof_only(@origins + [vertices] + [indices])
  true
}

// Copies the rows into the ring, gives back the ring and the transfers, and returns the batch.
pub inline fn Draft.copy_in(
  take self,
  edit ring: Ring,
  edit transfers: Transfers,
  bytes_of: pure fn(Slot) -> [u8]?,
) -> Batch {
  spec draft = old self
  spec is_next = is_next_fence(draft.batch.fence, draft.first_ring)
  claim result == draft.batch and ring.spans == draft.ring.spans
  claim ring.memory.size == draft.ring.memory.size
  claim if is_next {
    keeps_what_was_held(ring, draft.first_ring)
      and has_fences_up_to(ring, result.fence)
      and (result.commands.size > 0 or ring.spans.items() == draft.first_ring.spans.items())
  }

  claim if is_next {
    holds_batch(ring, result) and are_apart(result.commands) and every command in result.commands {
      is_free_for(draft.first_ring, command) and is_aligned(command, draft.alignments)
    }
  }

  claim if is_next {
    draft.origins.size == result.commands.size and every at, origin in draft.origins {
      origin.command == result.commands[at]
        and if origin.has_right_start() and bytes_of(origin.slot) == origin.asset.bytes.value[..] {
          carries(origin.command, ring.memory, origin.asset, origin.index)
        }
    }
  }

  proof if is_next { layout_is_sound(self) }
  ring = take @ring
  transfers = take @transfers
  ring.fill(@first_span, transfers, bytes_of)
  proof if is_next {
    prove every origin in draft.origins {
      if origin.has_right_start() and bytes_of(origin.slot) == origin.asset.bytes.value[..] {
        carries(origin.command, ring.memory, origin.asset, origin.index)
      }
    } by {
      copying_carries(origin, ring.memory)
    }
  }

  take @batch
}
