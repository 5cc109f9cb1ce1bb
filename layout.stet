// The terms that a draft's claims are written in, and the lemmas that carry them from one command
// to the next. None of this is compiled.

part of draft

// Every span of the ring is for a batch before this fence's.
pub spec fn is_next_fence(fence: Fence, ring: Ring) -> Bool {
  fence > 0 and has_fences_up_to(ring, fence - 1)
}

// What `Draft.begin` settled is the same in both.
pub spec fn Draft.began_as(self, other: Draft) -> Bool {
  @batch.fence == other.batch.fence
    and @alignments == other.alignments
    and @keep_free == other.keep_free
    and @first_limits == other.first_limits
    and identical(@first_ring, other.first_ring)
}

// A row of the part is over what's left of the limits, or the ring is short of room for it.
pub spec fn is_held_up(
  part: Part,
  ring: Ring,
  limits_left: Limits,
  alignments: Alignments,
  keep_free: Int,
) -> Bool {
  pitch = rules.row_pitch(part, alignments)
  alignment = if part is :range(_) { alignments.buffer_offset } else { alignments.image_offset }
  pitch > limits_left.bytes
    or limits_left.commands == 0
    or not ring.has_room(pitch, alignment, keep_free)
}

// A command, the part of an asset that it was made for, and where the draft was told that the
// part's bytes begin.
pub spec data Origin { command: Command, slot: Slot, asset: Asset, index: Int, part_start: Int }

pub spec fn Origin.has_right_start(self) -> Bool { @part_start == rules.part_start(@asset, @index) }

// The command has every row of the asset's part `index`.
pub spec fn Origin.has_all_of(self, index: Int) -> Bool {
  @index == index
    and @asset.parts.get(index) is some(part)
    and @first_row() == 0
    and @last_row() == rules.row_count(part) - 1
    and @last_row() >= 0
}

// `after` is `before` and then some commands for this asset.
pub spec fn grew_for(after: [Origin], before: [Origin], slot: Slot, asset: Asset) -> Bool {
  after.size >= before.size and every at, origin in after {
    if at < before.size {
      origin == before[at]
    } else {
      origin.slot == slot and origin.asset == asset and origin.has_right_start()
    }
  }
}

// The bytes that have to be copied into the ring for the command.
spec fn Origin.run(self) -> Run? {
  part = try @asset.parts.get(@index)
  if not goes_to(@command, part) { return none }
  Run {
    slot: @slot,
    position: @part_start + rules.corner(part) + first_row(@command, part) * stride(part),
    start: @command.ring_offset(),
    end: end_of(@command),
    row_size: row_size(part),
    stride: stride(part),
    pitch: pitch_of(@command),
  }
}

// One of the commands is for this row of the asset in `slot`.
pub spec fn is_placed(origins: [Origin], slot: Slot, index: Int, row: Int) -> Bool {
  any at in 0..origins.size { origins[at].has(slot, index, row) }
}

pub spec fn Origin.first_row(self) -> Int {
  if @asset.parts.get(@index) is some(part) { first_row(@command, part) } else { 0 }
}

pub spec fn Origin.last_row(self) -> Int { @first_row() + rules.rows_in(@command) - 1 }

pub spec fn Origin.has(self, slot: Slot, index: Int, row: Int) -> Bool {
  @slot == slot and @index == index and names_row(@command, @asset, index, row)
}

spec fn is_laid_out(
  batch: Batch,
  ring: Ring,
  transfers: Transfers,
  alignments: Alignments,
) -> Bool {
  opaque
  holds_batch(ring, batch)
    and are_apart(batch.commands)
    and (every command in batch.commands { is_aligned(command, alignments) })
    and (transfers.lap_count() == 0) == (batch.commands.size == 0)
    and are_in_step(ring, transfers, batch.fence)
}

// The newest spans are the batch's, and are the ones that the transfers take up.
spec fn are_in_step(ring: Ring, transfers: Transfers, fence: Fence) -> Bool {
  first = ring.spans.size - transfers.lap_count()
  are_laps_of(transfers, ring.spans.items(), first) and every index in 0..ring.spans.size {
    if index < first { ring.spans[index].fence < fence } else { ring.spans[index].fence == fence }
  }
}

// The spans of the batches before this one.
spec fn earlier_spans(ring: Ring, transfers: Transfers) -> [Span] {
  opaque
  ring.spans.items()[..max(ring.spans.size - transfers.lap_count(), 0)]
}

// Each command has an origin, and the transfers will copy its bytes.
spec fn are_planned(commands: [Command], origins: [Origin], transfers: Transfers) -> Bool {
  opaque
  origins.size == commands.size and every at, origin in origins {
    origin.command == commands[at] and origin.run() is some(run) and transfers.has(run)
  }
}

// What the ring hands out next can go at the end of the transfers.
proof fn new_space_comes_next(before: Draft, ring: Ring, start: Int, end: Int) {
  require is_laid_out(before.batch, before.ring, before.transfers, before.alignments)
    and start < end
  require grew_by(ring.spans.items(), before.ring.spans.items(), start, end, before.batch.fence)

  spec transfers = before.transfers
  claim transfers.can_take(start, end)
  claim ring.spans.size == before.ring.spans.size
    or transfers.lap_count() == 0
    or end <= transfers.lap_start(0)
  claim if ring.spans.size == before.ring.spans.size {
    transfers.lap_count() > 0 and start >= transfers.lap_end(transfers.lap_count() - 1)
  }
}

// Adding commands that lie in `start..end`, which the ring has just handed out, keeps the layout.
proof fn stays_laid_out(
  before: Draft,
  batch: Batch,
  ring: Ring,
  transfers: Transfers,
  added: [Command],
  start: Int,
  end: Int,
) {
  require is_laid_out(before.batch, before.ring, before.transfers, before.alignments)
    and start < end
  require batch.fence == before.batch.fence and batch.commands == before.batch.commands + added
  require grew_by(ring.spans.items(), before.ring.spans.items(), start, end, batch.fence)
  require transfers.is_valid() and transfers.grew_by(before.transfers, start, end)
  require added.size > 0 and are_apart(added)
  require every command in added {
    start <= command.ring_offset()
      and end_of(command) <= end
      and is_aligned(command, before.alignments)
  }

  claim is_laid_out(batch, ring, transfers, before.alignments)
  claim earlier_spans(ring, transfers) == earlier_spans(before.ring, before.transfers)

  new_space_comes_next(before, ring, start, end)
  prove ring.spans.size - transfers.lap_count()
    == before.ring.spans.size - before.transfers.lap_count()
  prove are_in_step(ring, transfers, batch.fence)

  // No span had the new space, so no earlier command has it either.
  prove every command in before.batch.commands {
    end_of(command) <= start or end <= command.ring_offset()
  }

  prove holds_batch(ring, before.batch)
  prove holds_batch(ring, batch)
}

proof fn stays_planned(
  commands: [Command],
  origins: [Origin],
  before: Transfers,
  after: Transfers,
  added: Origin,
) {
  require are_planned(commands, origins, before) and after.has_all_of(before)
  require added.run() is some(run) and after.has(run)

  claim are_planned(commands + [added.command], origins + [added], after)
}

// What the finished layout says about the ring, given what it held before the batch.
proof fn layout_is_sound(draft: Draft) {
  require is_next_fence(draft.batch.fence, draft.first_ring)

  spec batch = draft.batch
  spec ring = draft.ring
  spec before = draft.first_ring
  claim holds_batch(ring, batch) and are_apart(batch.commands)
  claim every command in batch.commands {
    is_free_for(before, command)
      and is_aligned(command, draft.alignments)
      and end_of(command) <= ring.memory.size
  }

  claim are_laps_of(draft.transfers, ring.spans.items(), before.spans.size)
  claim every index in 0..before.spans.size { ring.spans[index] == before.spans[index] }
  claim has_fences_up_to(ring, batch.fence)
  claim if batch.commands.size == 0 { ring.spans.items() == before.spans.items() }
}

proof fn copying_carries(origin: Origin, memory: [u8]) {
  require origin.has_right_start()
    and origin.run() is some(run)
    and run.end <= memory.size
    and is_copied(run, origin.asset.bytes.value, 0, memory)

  claim carries(origin.command, memory, origin.asset, origin.index)

  if origin.run() is some(run) and origin.asset.parts.get(origin.index) is some(part) {
    first = first_row(origin.command, part)
    prove every offset in 0..run.end - run.start {
      if offset % run.pitch < run.row_size {
        run.source_of(run.start + offset)
          == rules.row_start(origin.asset, origin.index, first + offset / run.pitch)
            + offset % run.pitch
      }
    }
  }
}
