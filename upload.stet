// One asset's way into the ring, part by part and row by row.

import ./assets { Asset }
import ./commands { Alignments, Batch, BufferCopy, Fence }
import ./layout { Draft, Origin, is_placed, new_space_comes_next, stays_laid_out, stays_planned }
import ./ring { Ring, aligned }
import ./rows { push_command, row_count, row_layout, source_rows }
import ./rules { has_row }
import ./slab { Slot }
import ./transfers { Transfer, Transfers }

// How far past its end a batch's list of commands is prefetched. That's room for six more meshes,
// which gives the memory time to arrive.
const commands_ahead = 12

// The most bytes and commands that a frame may stage, or what's left of them.
pub data Limits { bytes: Size, commands: Size }

// Most assets are staged in one go, so only one that has been interrupted keeps its progress.
pub type Upload { pub readonly asset: Asset, interrupted: Box<Progress>? = none }
  claim if @interrupted is some(progress) { progress.value.is_within(@asset) }

// The next row to stage, where its part's bytes begin in the asset, and the fence of the rows
// before it.
data Progress { part_index: Size = 0, row: Size = 0, part_start: Size = 0, fence: Fence = 0 }

pub fn Upload.new(take asset: Asset) -> Upload { Upload { asset } }

// Gives the asset back.
pub fn Upload.into_asset(take self) -> Asset { take @asset }

// For an upload that isn't wholly staged, the fence of the last batch that has any of its bytes, or
// 0 if none has.
pub fn Upload.last_fence(self) -> Fence { @interrupted?.value.fence else 0 }

// For an upload that isn't wholly staged, the largest pitch of the rows that are left, or 0 if it
// has no rows.
pub fn Upload.largest_pitch_left(self, alignments: Alignments) -> Size {
  claim result == 0 or @has_row_left(result, alignments)
  claim every pitch: Int {
    if @has_row_left(pitch, alignments) { pitch <= result }
  }

  progress = @interrupted?.value else Progress {}
  var largest: Size = 0
  for index in progress.part_index..@asset.parts.size {
    part = @asset.parts[index]
    next_row = if index == progress.part_index { progress.row } else { 0 }
    if next_row < row_count(part) { largest = max(largest, row_layout(part, alignments).pitch) }
  }

  largest
}

// Places rows until they run out, or the limits or the ring's room do, and adds their commands
// to the batch. The caller has to make the transfers. Returns whether every row now has a place.
pub fn Upload.place(
  edit self,
  slot: Slot,
  edit ring: Ring,
  edit batch: Batch,
  edit transfers: Transfers,
  edit origins: ProofOnly<List<Origin>>,
  edit limits_left: Limits,
  alignments: Alignments,
  keep_free: Size,
) -> Bool {
  spec first_draft = old Draft { batch, ring, transfers, origins, limits_left }
  spec was_sound = first_draft.is_sound(alignments)
  claim if was_sound {
    Draft { batch, ring, transfers, origins, limits_left }.is_sound(alignments)
  }

  claim if was_sound {
    Draft { batch, ring, transfers, origins, limits_left }.follows(first_draft, keep_free)
  }

  claim grew_for(origins, old origins, slot, @asset)
  claim identical(@asset, old @asset)
  claim are_rows_placed(
    @asset,
    (old self).progress(),
    if result { Progress.end_of(@asset) } else { @progress() },
    origins,
    old origins,
    slot,
  )
  claim result
    or @last_fence()
      == if origins.size > old origins.size { batch.fence } else { (old self).last_fence() }
  claim result or @is_held_up(ring, limits_left, alignments, keep_free)

  var progress = @interrupted.take()?.value else Progress {}
  while @asset.parts.get(progress.part_index) is some(part) {
    decreases (@asset.parts.size - progress.part_index, limits_left.commands)
    invariant if was_sound {
      Draft { batch, ring, transfers, origins, limits_left }.is_sound(alignments)
    }

    invariant if was_sound {
      Draft { batch, ring, transfers, origins, limits_left }.follows(first_draft, keep_free)
    }

    invariant progress.is_within(@asset)

    // The new commands are for the rows that `progress` has passed, and no others.
    invariant are_rows_placed(@asset, (old self).progress(), progress, origins, old origins, slot)

    layout = row_layout(part, alignments)
    rows_left = row_count(part) - progress.row
    if rows_left > 0 {
      wanted = layout.rows_within(limits_left.bytes, rows_left)
      if wanted == 0 or limits_left.commands == 0 { break }
      spec before = Draft { batch, ring, transfers, origins, limits_left }
      placed = ring.place(wanted, layout, keep_free, batch.fence) else break
      end = placed.offset + placed.row_count * layout.pitch
      proof if was_sound {
        new_space_comes_next(batch, before.ring, ring, transfers, alignments, placed.offset, end)
      }

      (corner, stride) = source_rows(part)
      transfers.add(Transfer {
        slot,
        position: progress.part_start + corner + progress.row * stride,
        start: placed.offset,
        end,
        row_size: layout.size,
        stride,
        pitch: layout.pitch,
      })

      push_command(edit batch.commands, part, progress.row, placed, layout.pitch)
      spec command = batch.commands[batch.commands.size - 1]
      spec origin = Origin { command, slot, asset: @asset, index: progress.part_index }
      proof if was_sound {
        stays_laid_out(
          before,
          Draft { batch, ring, transfers, origins, limits_left },
          [command],
          alignments,
          placed.offset,
          end,
        )
        stays_planned(before.batch.commands, origins, before.transfers, transfers, origin)
      }

      origins = proof_only(origins + [origin])

      limits_left.bytes -= placed.row_count * layout.pitch
      limits_left.commands -= 1
      progress.fence = batch.fence
      progress.row += placed.row_count
      if placed.row_count < rows_left { continue }
    }

    progress.part_start += part.unchecked_size()
    progress.part_index += 1
    progress.row = 0
  }

  if progress.part_index == @asset.parts.size { return true }
  @interrupted = Box.of(progress)
  false
}

// Does what `place` would, but only for a mesh that fits whole after the batch's other bytes, as
// most do. If it returns false, it has changed nothing.
pub inline fn Upload.place_mesh(
  self,
  slot: Slot,
  edit ring: Ring,
  edit batch: Batch,
  edit transfers: Transfers,
  edit origins: ProofOnly<List<Origin>>,
  edit limits_left: Limits,
  alignments: Alignments,
  keep_free: Size,
) -> Bool {
  spec first_draft = old Draft { batch, ring, transfers, origins, limits_left }
  spec was_sound = first_draft.is_sound(alignments)
  claim if was_sound {
    Draft { batch, ring, transfers, origins, limits_left }.is_sound(alignments)
  }

  claim if was_sound {
    Draft { batch, ring, transfers, origins, limits_left }.follows(first_draft, keep_free)
  }

  claim grew_for(origins, old origins, slot, @asset)
  claim if result {
    are_rows_placed(@asset, @progress(), Progress.end_of(@asset), origins, old origins, slot)
  } else {
    identical(Draft { batch, ring, transfers, origins, limits_left }, first_draft)
  }

  [:range(first), :range(second)] = @asset.parts else return false
  size = first.size + second.size
  if @interrupted is not none or first.size == 0 or second.size == 0 { return false }
  if size > limits_left.bytes or limits_left.commands < 2 { return false }
  stride = aligned(first.size, alignments.buffer_offset)
  spec before = Draft { batch, ring, transfers, origins, limits_left }
  start = ring.extend(stride + second.size, alignments.buffer_offset, keep_free, batch.fence)
    else return false
  spec end = start + stride + second.size
  proof if was_sound {
    new_space_comes_next(batch, before.ring, ring, transfers, alignments, start, end)
  }

  batch.commands.prefetch(batch.commands.size + commands_ahead)
  batch.commands.prefetch(batch.commands.size + commands_ahead + 1)
  batch.commands.push(:copy_buffer(BufferCopy { range: first, ring_offset: start }))
  batch.commands.push(:copy_buffer(BufferCopy { range: second, ring_offset: start + stride }))
  if stride == first.size {
    transfers.add(Transfer.solid(slot, 0, start, size))
  } else {
    transfers.add(Transfer.solid(slot, 0, start, first.size))
    transfers.add(Transfer.solid(slot, first.size, start + stride, second.size))
  }

  spec count = before.batch.commands.size
  spec vertices = Origin { command: batch.commands[count], slot, asset: @asset, index: 0 }
  spec indices = Origin { command: batch.commands[count + 1], slot, asset: @asset, index: 1 }
  proof if was_sound {
    stays_laid_out(
      before,
      Draft { batch, ring, transfers, origins, limits_left },
      [vertices.command, indices.command],
      alignments,
      start,
      end,
    )
    stays_planned(before.batch.commands, origins, before.transfers, transfers, vertices)
    stays_planned(
      before.batch.commands + [vertices.command],
      origins + [vertices],
      transfers,
      transfers,
      indices,
    )
  }

  origins = proof_only(origins + [vertices] + [indices])

  limits_left.bytes -= size
  limits_left.commands -= 2
  true
}

// The next row is over what's left of the limits, or the ring is short of room for it.
pub spec fn Upload.is_held_up(
  self,
  ring: Ring,
  limits_left: Limits,
  alignments: Alignments,
  keep_free: Int,
) -> Bool {
  progress = @interrupted?.value else return false
  part = @asset.parts.get(progress.part_index) else return false
  pitch = rules.row_pitch(part, alignments)
  alignment = if part is :range(_) { alignments.buffer_offset } else { alignments.image_offset }
  progress.row < rules.row_count(part)
    and (pitch > limits_left.bytes
      or limits_left.commands == 0
      or not ring.has_room(pitch, alignment, keep_free))
}

// For an upload that isn't wholly staged, whether this row is.
pub spec fn Upload.has_staged(self, index: Int, row: Int) -> Bool {
  @progress().is_past(index, row)
}

// For an upload that isn't wholly staged, whether a row with this pitch is left.
pub spec fn Upload.has_row_left(self, pitch: Int, alignments: Alignments) -> Bool {
  any index in 0..@asset.parts.size {
    @is_unfinished(index) and rules.row_pitch(@asset.parts[index], alignments) == pitch
  }
}

// The pitch of the next row to stage, for an upload that has been interrupted.
pub spec fn Upload.next_pitch(self, alignments: Alignments) -> Int? {
  claim if result is some(pitch) { @has_row_left(pitch, alignments) }

  progress = try @interrupted?.value
  part = try @asset.parts.get(progress.part_index)
  if progress.row < rules.row_count(part) { rules.row_pitch(part, alignments) } else { none }
}

// The part has a last row, which isn't staged.
spec fn Upload.is_unfinished(self, index: Int) -> Bool {
  part = @asset.parts.get(index) else return false
  rules.row_count(part) > 0 and not @has_staged(index, rules.row_count(part) - 1)
}

spec fn Upload.progress(self) -> Progress { @interrupted?.value else Progress {} }

spec fn Progress.end_of(asset: Asset) -> Progress { Progress { part_index: asset.parts.size } }

spec fn Progress.is_past(self, index: Int, row: Int) -> Bool {
  index < @part_index or (index == @part_index and row < @row)
}

// The commands that were added to `before` are for exactly the rows between `from` and `to`.
spec fn are_rows_placed(
  asset: Asset,
  from: Progress,
  to: Progress,
  origins: [Origin],
  before: [Origin],
  slot: Slot,
) -> Bool {
  not from.is_past(to.part_index, to.row)
    and (every index: Int {
      every row: Int {
        if has_row(asset, index, row) and to.is_past(index, row) and not from.is_past(index, row) {
          origins.size > before.size and is_placed(origins, slot, index, row)
        }
      }
    })
    and every at in before.size..origins.size {
      not from.is_past(origins[at].index, origins[at].first_row())
        and to.is_past(origins[at].index, origins[at].last_row())
    }
}

spec fn Progress.is_within(self, asset: Asset) -> Bool {
  @part_index <= asset.parts.size
    and (@part_index < asset.parts.size or @row == 0)
    and @part_start == rules.part_start(asset, @part_index)
    and if asset.parts.get(@part_index) is some(part) { @row <= rules.row_count(part) }
}

// `after` is `before` and then some commands for this asset.
pub spec fn grew_for(after: [Origin], before: [Origin], slot: Slot, asset: Asset) -> Bool {
  after.size >= before.size and every at, origin in after {
    if at < before.size {
      origin == before[at]
    } else {
      origin.slot == slot and origin.asset == asset
    }
  }
}
