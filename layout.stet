// What holds of a batch while it's being laid out, and the lemmas that carry that from one command
// to the next. None of this is compiled.

import ./assets { Asset }
import ./commands { Alignments, Batch, Command, Fence }
import ./ring { Ring, Span, are_laps_of, grew_by }
import ./rules {
  are_apart, bytes_in, carries, end_of, first_row, goes_to, has_fences_up_to, holds_batch,
  is_aligned, is_free_for, names_row, pitch_of, row_size, row_start, stride,
}
import ./slab { Slot }
import ./transfers { Run, Transfers, is_copied }
import ./upload { Limits }

// All that changes as commands are added to a batch.
pub spec data Draft {
  batch: Batch,
  ring: Ring,
  transfers: Transfers,
  origins: List<Origin>,
  limits_left: Limits,
}

pub spec fn Draft.is_sound(self, alignments: Alignments) -> Bool {
  is_laid_out(@batch, @ring, @transfers, alignments)
    and are_planned(@batch.commands, @origins, @transfers)
}

// The commands that were added since `before` came out of the limits, left earlier batches
// alone, and left `keep_free` bytes of the ring.
pub spec fn Draft.follows(self, before: Draft, keep_free: Int) -> Bool {
  @batch.fence == before.batch.fence
    and @ring.memory == before.ring.memory
    and earlier_spans(@ring, @transfers) == earlier_spans(before.ring, before.transfers)
    and bytes_in(@batch) + @limits_left.bytes == bytes_in(before.batch) + before.limits_left.bytes
    and @batch.commands.size + @limits_left.commands
      == before.batch.commands.size + before.limits_left.commands
    and @limits_left.bytes <= before.limits_left.bytes
    and @limits_left.commands <= before.limits_left.commands
    and (identical(@ring, before.ring) or @ring.free_size() >= keep_free)
}

// A command, and the part of an asset that it was made for.
pub spec data Origin { command: Command, slot: Slot, asset: Asset, index: Int }

// The bytes that have to be copied into the ring for the command.
pub spec fn Origin.run(self) -> Run? {
  part = try @asset.parts.get(@index)
  if not goes_to(@command, part) { return none }
  Run {
    slot: @slot,
    position: row_start(@asset, @index, first_row(@command, part)),
    start: @command.ring_offset(),
    end: end_of(@command),
    row_size: row_size(part),
    stride: stride(part),
    pitch: pitch_of(@command),
  }
}

// One of the commands is for this row of the asset in `slot`.
pub spec fn is_placed(origins: [Origin], slot: Slot, index: Int, row: Int) -> Bool {
  any at in 0..origins.size { origins[at].has(slot, index, row) }
}

pub spec fn Origin.first_row(self) -> Int {
  if @asset.parts.get(@index) is some(part) { first_row(@command, part) } else { 0 }
}

pub spec fn Origin.last_row(self) -> Int { @first_row() + rules.rows_in(@command) - 1 }

pub spec fn Origin.has(self, slot: Slot, index: Int, row: Int) -> Bool {
  @slot == slot and @index == index and names_row(@command, @asset, index, row)
}

pub spec fn is_laid_out(
  batch: Batch,
  ring: Ring,
  transfers: Transfers,
  alignments: Alignments,
) -> Bool {
  opaque
  holds_batch(ring, batch)
    and are_apart(batch.commands)
    and (every command in batch.commands { is_aligned(command, alignments) })
    and (transfers.lap_count() == 0) == (batch.commands.size == 0)
    and are_in_step(ring, transfers, batch.fence)
}

// The newest spans are the batch's, and are the ones that the transfers take up.
spec fn are_in_step(ring: Ring, transfers: Transfers, fence: Fence) -> Bool {
  first = ring.spans.size - transfers.lap_count()
  are_laps_of(transfers, ring.spans.items(), first) and every index in 0..ring.spans.size {
    if index < first { ring.spans[index].fence < fence } else { ring.spans[index].fence == fence }
  }
}

// The spans of the batches before this one.
pub spec fn earlier_spans(ring: Ring, transfers: Transfers) -> [Span] {
  opaque
  ring.spans.items()[..max(ring.spans.size - transfers.lap_count(), 0)]
}

// Each command has an origin, and the transfers will copy its bytes.
pub spec fn are_planned(commands: [Command], origins: [Origin], transfers: Transfers) -> Bool {
  opaque
  origins.size == commands.size and every at, origin in origins {
    origin.command == commands[at] and origin.run() is some(run) and transfers.has(run)
  }
}

// What the ring hands out next can go at the end of the transfers.
pub proof fn new_space_comes_next(
  batch: Batch,
  before: Ring,
  after: Ring,
  transfers: Transfers,
  alignments: Alignments,
  start: Int,
  end: Int,
) {
  require is_laid_out(batch, before, transfers, alignments) and start < end
  require grew_by(after.spans.items(), before.spans.items(), start, end, batch.fence)

  claim transfers.can_take(start, end)
  claim after.spans.size == before.spans.size
    or transfers.lap_count() == 0
    or end <= transfers.lap_start(0)
  claim if after.spans.size == before.spans.size {
    transfers.lap_count() > 0 and start >= transfers.lap_end(transfers.lap_count() - 1)
  }
}

// Adding commands that lie in `start..end`, which the ring has just handed out, keeps the layout.
pub proof fn stays_laid_out(
  before: Draft,
  after: Draft,
  added: [Command],
  alignments: Alignments,
  start: Int,
  end: Int,
) {
  require is_laid_out(before.batch, before.ring, before.transfers, alignments) and start < end
  require after.batch.fence == before.batch.fence
    and after.batch.commands == before.batch.commands + added
  require grew_by(
    after.ring.spans.items(),
    before.ring.spans.items(),
    start,
    end,
    before.batch.fence,
  )
  require after.transfers.is_valid() and after.transfers.grew_by(before.transfers, start, end)
  require added.size > 0 and are_apart(added)
  require every command in added {
    start <= command.ring_offset() and end_of(command) <= end and is_aligned(command, alignments)
  }

  claim is_laid_out(after.batch, after.ring, after.transfers, alignments)
  claim earlier_spans(after.ring, after.transfers) == earlier_spans(before.ring, before.transfers)

  new_space_comes_next(
    before.batch, before.ring, after.ring, before.transfers, alignments, start, end,
  )
  unfold is_laid_out(before.batch, before.ring, before.transfers, alignments)
  prove after.ring.spans.size - after.transfers.lap_count()
    == before.ring.spans.size - before.transfers.lap_count()
  prove are_in_step(after.ring, after.transfers, after.batch.fence)
  prove every span in before.ring.spans { span.end <= start or end <= span.start }
  prove every command in before.batch.commands {
    end_of(command) <= start or end <= command.ring_offset()
  }

  prove holds_batch(after.ring, before.batch)
  prove holds_batch(after.ring, after.batch)
  prove are_apart(after.batch.commands)
  unfold is_laid_out(after.batch, after.ring, after.transfers, alignments)
  unfold earlier_spans(after.ring, after.transfers)
  unfold earlier_spans(before.ring, before.transfers)
}

pub proof fn stays_planned(
  commands: [Command],
  origins: [Origin],
  before: Transfers,
  after: Transfers,
  added: Origin,
) {
  require are_planned(commands, origins, before) and after.has_all_of(before)
  require added.run() is some(run) and after.has(run)

  claim are_planned(commands + [added.command], origins + [added], after)
}

// What the finished layout says about the ring, given what it held `before` the batch.
pub proof fn layout_is_sound(
  batch: Batch,
  last: Fence,
  before: Ring,
  ring: Ring,
  transfers: Transfers,
  alignments: Alignments,
) {
  require is_laid_out(batch, ring, transfers, alignments)
  require earlier_spans(ring, transfers) == before.spans.items()
  require has_fences_up_to(before, last) and batch.fence == last + 1

  claim holds_batch(ring, batch) and are_apart(batch.commands)
  claim every command in batch.commands {
    is_free_for(before, command)
      and is_aligned(command, alignments)
      and end_of(command) <= ring.memory.size
  }

  claim are_laps_of(transfers, ring.spans.items(), before.spans.size)
  claim every index in 0..before.spans.size { ring.spans[index] == before.spans[index] }
  claim has_fences_up_to(ring, batch.fence)
  claim if batch.commands.size == 0 { ring.spans.items() == before.spans.items() }
}

pub proof fn copying_carries(origin: Origin, memory: [u8]) {
  require origin.run() is some(run)
    and run.end <= memory.size
    and is_copied(run, origin.asset.bytes.value, 0, memory)

  claim carries(origin.command, memory, origin.asset, origin.index)

  if origin.run() is some(run) and origin.asset.parts.get(origin.index) is some(part) {
    first = first_row(origin.command, part)
    prove every offset in 0..run.end - run.start {
      if offset % run.pitch < run.row_size {
        run.source_of(run.start + offset)
          == row_start(origin.asset, origin.index, first + offset / run.pitch) + offset % run.pitch
      }
    }
  }
}
