// What holds of the jobs partway through `stage` and `collect`, and the lemmas that carry it to the
// end. None of this is compiled.

part of staging

// The turn is that of the jobs that are due, if there are any, or else of the earliest deadline.
spec fn Turn.is_next(self, jobs: Slab<Job>, frame: Int, reserve: Int) -> Bool {
  @is_due == has_due_job(jobs, frame)
    and (any slot: Slot { due_in(jobs, slot) is some(due) and due <= @latest_due })
    and if @is_due {
      @latest_due == frame and @keep_free == 0
    } else {
      @latest_due > frame and is_most_urgent(@latest_due, jobs) and @keep_free == reserve
    }
}

// Only jobs whose turn it is have changed since `before`, and only by having rows added to the
// draft.
spec fn have_had_turn(
  before: Slab<Job>,
  after: Slab<Job>,
  draft: Draft,
  flights: [Flight],
  turn: Turn,
) -> Bool {
  (every slot: Slot { keeps_its_rows(slot, before, after) })
    and are_advanced(before, after, draft.origins, draft.batch.fence)
    and are_seated_in(flights, draft.batch.fence, before, after)
    and (every origin in draft.origins {
      origin.has_right_start() and is_new(origin, before, after)
    })
    and (every origin in draft.origins {
      due_in(before, origin.slot) is some(due)
        and due <= turn.latest_due
        and is_most_urgent(due, after)
    })
    and every slot: Slot {
      if due_if_staged(slot, before, after) is some(due) { due <= turn.latest_due }
    }
}

// The jobs that have stopped waiting since `before` are just those of the flights, and each has its
// flight's seat in the batch with this fence.
spec fn are_seated_in(
  flights: [Flight],
  fence: Fence,
  before: Slab<Job>,
  after: Slab<Job>,
) -> Bool {
  every slot: Slot {
    every seat: Seat {
      (due_in(before, slot) is not none and seat_in(after, slot) == seat)
        == (seat.fence == fence and slot_in(flights, seat.position) == slot)
    }
  }
}

spec fn are_untouched_if_waiting(before: Slab<Job>, after: Slab<Job>) -> Bool {
  every slot: Slot {
    due_in(after, slot) is none or identical(after.item(slot), before.item(slot))
  }
}

// No job whose turn it is still waits, or else the most urgent one's next row doesn't fit.
spec fn is_turn_over(jobs: Slab<Job>, draft: Draft, turn: Turn) -> Bool {
  (every slot: Slot {
    if due_in(jobs, slot) is some(due) { due > turn.latest_due }
  })
    or any slot: Slot {
      jobs.item(slot) is some(job)
        and due_in(jobs, slot) is some(due)
        and due <= turn.latest_due
        and is_most_urgent(due, jobs)
        and job.upload.is_held_up(draft.ring, draft.limits_left, draft.alignments, draft.keep_free)
    }
}

// Whether one of the first `count` flights is this slot's.
spec fn has_slot(flights: [Flight], count: Int, slot: Slot) -> Bool {
  any position in 0..count { slot_in(flights, position) == slot }
}

// The rows that have been staged since `before` have commands in the batch with this fence.
spec fn are_advanced(before: Slab<Job>, after: Slab<Job>, origins: [Origin], fence: Fence) -> Bool {
  opaque
  every slot: Slot {
    if after.item(slot) is some(job) {
      before.item(slot) is some(was) and job.is_advanced(was, slot, origins, fence)
    }
  }
}

spec fn Job.is_advanced(self, was: Job, slot: Slot, origins: [Origin], fence: Fence) -> Bool {
  opaque
  @upload.asset == was.upload.asset
    and (@fence() == was.fence()
      or (@fence() == fence and (origins.size > 0 or @state is :in_flight(_))))
    and every index: Int {
      every row: Int {
        if has_row(@upload.asset, index, row)
            and @has_staged(index, row)
            and not was.has_staged(index, row) {
          @fence() == fence and is_placed(origins, slot, index, row)
        }
      }
    }
}

proof fn stay_advanced(
  first: Slab<Job>,
  before: Slab<Job>,
  after: Slab<Job>,
  slot: Slot,
  earlier: [Origin],
  origins: [Origin],
  fence: Fence,
) {
  require are_advanced(first, before, earlier, fence) and after.differs_only_at(before, slot)
  require first.item(slot) is some(was)
    and after.item(slot) is some(job)
    and job.is_advanced(was, slot, origins, fence)
    and grew_for(origins, earlier, slot, was.upload.asset)

  claim are_advanced(first, after, origins, fence)
}

proof fn rows_stay_allowed(
  before: Slab<Job>,
  after: Slab<Job>,
  options: Options,
  bounds: PitchBounds,
) {
  require are_rows_allowed(before, options, bounds)
  require every slot: Slot { keeps_its_rows(slot, before, after) }

  claim are_rows_allowed(after, options, bounds)
}

// With all of a frame's limits and an idle ring, any waiting job's next row fits.
proof fn fresh_start_holds_nothing_up(
  jobs: Slab<Job>,
  options: Options,
  bounds: PitchBounds,
  ring: Ring,
  limits_left: Limits,
) {
  require are_rows_allowed(jobs, options, bounds) and ring.memory.size == options.ring_size
  require every slot: Slot {
    if asset_in(jobs, slot) is some(asset) { fits_ring(asset, options) }
  }

  claim if ring.spans.size == 0 and limits_left == options.limits() {
    every slot: Slot {
      if jobs.item(slot) is some(job) and job.state is :waiting(_) {
        not job.upload.is_held_up(ring, limits_left, options.alignments, options.reserve)
          and not job.upload.is_held_up(ring, limits_left, options.alignments, 0)
      }
    }
  }

  prove every slot: Slot {
    if jobs.item(slot) is some(job) and job.state is :waiting(_) {
      job.upload.next_pitch(options.alignments) is none
        or (job.upload.next_pitch(options.alignments) is some(pitch)
          and waits_with(pitch, jobs, slot, options.alignments)
          and pitch + options.reserve <= options.ring_size)
    }
  }
}

// A turn ends with all of its jobs staged, or with the most urgent one held up. `ring` is the
// draft's, once the rows have been copied.
proof fn turn_ends_for_a_reason(
  before: Slab<Job>,
  after: Slab<Job>,
  draft: Draft,
  flights: [Flight],
  turn: Turn,
  frame: Int,
  options: Options,
  ring: Ring,
) {
  require turn.is_next(before, frame, options.reserve) and is_turn_over(after, draft, turn)
  require have_had_turn(before, after, draft, flights, turn)
  require draft.keep_free == turn.keep_free and draft.alignments == options.alignments
  require ring.spans == draft.ring.spans and ring.memory.size == draft.ring.memory.size

  claim (flights.size > 0 and has_only_later_jobs(before, after, frame)) or any slot: Slot {
    after.item(slot) is some(job)
      and due_in(after, slot) is some(due)
      and is_most_urgent(due, after)
      and job.upload.is_held_up(
        ring,
        draft.limits_left,
        options.alignments,
        if due <= frame { 0 } else { options.reserve },
      )
  }

  prove if flights.size == 0 {
    every slot: Slot { due_in(after, slot) == due_in(before, slot) }
  }
}

proof fn have_new_rows(
  commands: [Command],
  memory: [u8],
  origins: [Origin],
  before: Slab<Job>,
  after: Slab<Job>,
  frame: Int,
  options: Options,
) {
  require every slot: Slot {
    if asset_in(before, slot) is some(asset) { fits_ring(asset, options) }
  }

  require origins.size == commands.size and every at, origin in origins {
    origin.command == commands[at] and carries(origin.command, memory, origin.asset, origin.index)
  }

  require every origin in origins { is_new(origin, before, after) }
  require every origin in origins { went_in_turn(origin.slot, before, after, frame) }

  claim every command in commands {
    any slot: Slot {
      has_new_rows(command, memory, slot, before, after)
        and went_in_turn(slot, before, after, frame)
    }
  }

  prove every at, command in commands {
    has_new_rows(command, memory, origins[at].slot, before, after)
  } by {
    rules.rows_stay_inside(command, origins[at].asset.parts[origins[at].index])
  }
}

proof fn are_now_sent(
  before: Slab<Job>,
  after: Slab<Job>,
  origins: [Origin],
  history: [Sent],
  sent: Sent,
) {
  require are_sent(before, history) and are_advanced(before, after, origins, sent.batch.fence)
  require Int(sent.batch.fence) == history.size + 1
  require origins.size == sent.batch.commands.size and every at, origin in origins {
    origin.command == sent.batch.commands[at]
      and asset_in(before, origin.slot) == origin.asset
      and carries(origin.command, sent.memory, origin.asset, origin.index)
  }

  claim are_sent(after, history + [sent])

  unfold are_advanced(before, after, origins, sent.batch.fence)
}

// A batch that has no commands and no flights has staged nothing.
proof fn stay_sent(
  before: Slab<Job>,
  after: Slab<Job>,
  origins: [Origin],
  flights: [Flight],
  fence: Fence,
  history: [Sent],
) {
  require are_sent(before, history) and are_advanced(before, after, origins, fence)
  require are_seated_in(flights, fence, before, after)
  require every slot: Slot { keeps_its_rows(slot, before, after) }

  claim if origins.size == 0 and flights.size == 0 { are_sent(after, history) }
}
