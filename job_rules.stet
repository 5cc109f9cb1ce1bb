// The terms for jobs that the streamer's claims are written in. None of this is compiled.

part of staging

spec fn asset_in(jobs: Slab<Job>, slot: Slot) -> Asset? { jobs.item(slot)?.upload.asset }

// The frame that needs the job in this slot, if it's waiting to be staged.
spec fn due_in(jobs: Slab<Job>, slot: Slot) -> Int? {
  if jobs.item(slot)?.state is some(:waiting(priority)) { priority.due } else { none }
}

// The seat of the job in this slot, if it's wholly staged.
spec fn seat_in(jobs: Slab<Job>, slot: Slot) -> Seat? {
  if jobs.item(slot)?.state is some(:in_flight(seat)) { seat } else { none }
}

spec fn Job.has_staged(self, index: Int, row: Int) -> Bool {
  @state is :in_flight(_) or @upload.has_staged(index, row)
}

// No later batch has any of the job's rows.
spec fn Job.fence(self) -> Fence {
  if @state is :in_flight(seat) { seat.fence } else { @upload.last_fence() }
}

spec fn are_queued(jobs: Slab<Job>, waiting: Queue) -> Bool {
  every slot: Slot {
    (if due_in(jobs, slot) is some(due) { waiting.count(slot, due) == 1 }) and every due: Int {
      if waiting.count(slot, due) > 0 { due_in(jobs, slot) == due }
    }
  }
}

spec fn are_seated(jobs: Slab<Job>, in_flight: Flights) -> Bool {
  every slot: Slot {
    every seat: Seat {
      (seat_in(jobs, slot) == seat) == (in_flight.slot_at(seat) == slot)
    }
  }
}

// Each of the asset's rows could be staged in the background.
spec fn fits(asset: Asset, options: Options) -> Bool {
  fits_ring(asset, options) and every part in asset.parts {
    rules.row_pitch(part, options.alignments) <= options.frame_allowance
  }
}

// The asset's regions have valid rectangles, it has exactly its parts' bytes, and each row fits
// beside the reserve.
spec fn fits_ring(asset: Asset, options: Options) -> Bool {
  asset.bytes.size == part_start(asset, asset.parts.size) and every part in asset.parts {
    pitch = rules.row_pitch(part, options.alignments)
    (if part is :region(region) { has_valid_rectangle(region) })
      and pitch + options.reserve <= options.ring_size
      and if part is :range(range) { range.offset + range.size <= Size.largest() }
  }
}

// The job in this slot has a row with this pitch that isn't staged.
spec fn waits_with(pitch: Int, jobs: Slab<Job>, slot: Slot, alignments: Alignments) -> Bool {
  jobs.item(slot) is some(job)
    and job.state is :waiting(_)
    and job.upload.has_row_left(pitch, alignments)
}

spec fn has_no_row_over(limit: Int, jobs: Slab<Job>, alignments: Alignments) -> Bool {
  every slot: Slot {
    every pitch: Int {
      if waits_with(pitch, jobs, slot, alignments) { pitch <= limit }
    }
  }
}

spec fn WaitingRow.is_in(self, jobs: Slab<Job>, alignments: Alignments) -> Bool {
  any slot: Slot {
    asset_in(jobs, slot)?.id == @id and waits_with(@pitch, jobs, slot, alignments)
  }
}

// Each row that isn't staged is within the allowance, and `set_limits` would find it.
spec fn are_rows_allowed(jobs: Slab<Job>, options: Options, bounds: PitchBounds) -> Bool {
  has_no_row_over(options.frame_allowance, jobs, options.alignments)
    and bounds.covers_all(jobs, options.alignments)
}

// The limits that a frame began with, and its batches so far.
spec data FrameRecord {
  limits: Limits = Limits { bytes: 0, commands: 0 },
  batches: List<Batch> = [],
}

spec fn FrameRecord.and_then(self, batch: Batch) -> FrameRecord {
  FrameRecord { ..self, batches: @batches + [batch] }
}

spec fn FrameRecord.leaves(self, left: Limits) -> Bool {
  @batches.sum(batch => bytes_in(batch)) + left.bytes == @limits.bytes
    and @batches.sum(batch => batch.commands.size) + left.commands == @limits.commands
}

// The job was waiting, and none that's more urgent still is. If any job was due, this one was.
spec fn went_in_turn(slot: Slot, before: Slab<Job>, after: Slab<Job>, frame: Int) -> Bool {
  due_in(before, slot) is some(due)
    and is_most_urgent(due, after)
    and (due <= frame) == has_due_job(before, frame)
}

// The deadline that the job was waiting with, if it has changed at all between `before` and
// `after`, as it does when it gets rows or a seat in a batch.
spec fn due_if_staged(slot: Slot, before: Slab<Job>, after: Slab<Job>) -> Int? {
  if identical(after.item(slot), before.item(slot)) { none } else { due_in(before, slot) }
}

spec fn is_most_urgent(due: Int, jobs: Slab<Job>) -> Bool {
  every slot: Slot {
    if due_in(jobs, slot) is some(other) { due <= other }
  }
}

spec fn has_due_job(jobs: Slab<Job>, frame: Int) -> Bool {
  any slot: Slot { due_in(jobs, slot) is some(due) and due <= frame }
}

// No job that's still waiting is due, or has the earliest deadline that there was `before`.
spec fn has_only_later_jobs(before: Slab<Job>, after: Slab<Job>, frame: Int) -> Bool {
  every slot: Slot {
    if due_in(after, slot) is some(due) { due > frame and not is_most_urgent(due, before) }
  }
}

spec fn has_waiting_job(jobs: Slab<Job>) -> Bool {
  any slot: Slot { due_in(jobs, slot) is not none }
}

// The job is one of the most urgent, and its next row doesn't fit.
spec fn Streamer.is_held_up_at(self, slot: Slot, frame: Int) -> Bool {
  job = @jobs.item(slot) else return false
  due = due_in(@jobs, slot) else return false
  keep_free = if due <= frame { 0 } else { @options.reserve }
  is_most_urgent(due, @jobs)
    and job.upload.is_held_up(@ring, @limits_left, @options.alignments, keep_free)
}

// The command carries rows of the job in this slot, which were staged between `before` and `after`,
// and writes nothing outside their part.
spec fn has_new_rows(
  command: Command,
  memory: [u8],
  slot: Slot,
  before: Slab<Job>,
  after: Slab<Job>,
) -> Bool {
  asset_in(before, slot) is some(asset) and any index in 0..asset.parts.size {
    carries(command, memory, asset, index)
      and rules.stays_inside(command, asset.parts[index])
      and is_new(
        Origin { command, slot, asset, index, part_start: part_start(asset, index) },
        before,
        after,
      )
  }
}

spec fn is_new(origin: Origin, before: Slab<Job>, after: Slab<Job>) -> Bool {
  before.item(origin.slot) is some(was)
    and after.item(origin.slot) is some(job)
    and was.upload.asset == origin.asset
    and job.has_just_staged(was, origin)
}

spec fn Job.has_just_staged(self, was: Job, origin: Origin) -> Bool {
  not was.has_staged(origin.index, origin.first_row())
    and @has_staged(origin.index, origin.last_row())
}

spec fn keeps_its_rows(slot: Slot, before: Slab<Job>, after: Slab<Job>) -> Bool {
  was = before.item(slot) else return after.item(slot) is none
  after.item(slot) is some(job) and job.keeps_rows_of(was)
}

spec fn Job.keeps_rows_of(self, was: Job) -> Bool {
  @upload.asset == was.upload.asset
    and @inherited_fence == was.inherited_fence
    and (@state == was.state or (was.state is :waiting(_) and @state is :in_flight(_)))
    and every index: Int {
      every row: Int {
        if was.has_staged(index, row) { @has_staged(index, row) }
      }
    }
}

// Each row that a job counts as staged was sent in a batch up to the job's fence.
spec fn are_sent(jobs: Slab<Job>, history: [Sent]) -> Bool {
  every slot: Slot {
    if jobs.item(slot) is some(job) { job.is_sent(history) }
  }
}

spec fn Job.is_sent(self, history: [Sent]) -> Bool {
  Int(@fence()) <= history.size and @was_sent_by(@fence(), history)
}

spec fn Job.was_sent_by(self, fence: Fence, history: [Sent]) -> Bool {
  every index: Int {
    every row: Int {
      if has_row(@upload.asset, index, row) and @has_staged(index, row) {
        was_sent(history, fence, @upload.asset, index, row)
      }
    }
  }
}

spec fn has_arrived(asset: Asset, history: [Sent], completed: Fence) -> Bool {
  asset.bytes.size == part_start(asset, asset.parts.size) and every index: Int {
    every row: Int {
      if has_row(asset, index, row) { was_sent(history, completed, asset, index, row) }
    }
  }
}

// Whether the job is wholly staged, in batches up to `fence`.
spec fn is_staged_by(jobs: Slab<Job>, slot: Slot, fence: Fence) -> Bool {
  seat_in(jobs, slot) is some(seat) and seat.fence <= fence
}

// The jobs that were wholly staged by `fence` have gone, and no other has changed. `ready` has each
// of their assets once, and nothing else.
spec fn are_announced(ready: [Asset], after: Slab<Job>, before: Slab<Job>, fence: Fence) -> Bool {
  ready.size == before.size() - after.size()
    and (every slot: Slot {
      if is_staged_by(before, slot, fence) {
        after.item(slot) is none and asset_in(before, slot) is some(asset) and ready.has(asset)
      } else {
        identical(after.item(slot), before.item(slot))
      }
    })
    and every asset in ready {
      any slot: Slot {
        is_staged_by(before, slot, fence) and asset_in(before, slot) == asset
      }
    }
}
