// The steps by which `stage` makes a batch.

part of staging

// `UsualBatch` loses one part in this many with each batch. A frame may have dozens of small
// batches, and they mustn't make it forget the large one.
const usual_batch_decay = 64

// About the most assets that a recent batch has had, which the next one makes room for.
type UsualBatch { size: Int = 0 }

// Whose turn it is. A batch takes the jobs with deadlines up to `latest_due`, and leaves
// `keep_free` bytes of the ring.
data Turn { is_due: Bool, latest_due: Int, keep_free: Size }

// Renews the limits, unless the frame has begun already.
inline fn Streamer.begin_frame(edit self, frame: Size) fails FrameWentBack {
  if @frame is some(latest) and frame < latest { fail FrameWentBack { frame, latest } }
  if @frame == frame { return }
  @frame = frame
  @limits_left = @options.limits()
  @frame_record = proof_only(FrameRecord { limits: @limits_left })
}

// All the jobs that are due share a batch, and may use the reserve. If none is, the batch has only
// the earliest deadline, so that its assets needn't wait for less urgent rows to be announced.
// Returns none if no job is waiting.
inline fn next_turn(edit waiting: Queue, jobs: Slab<Job>, frame: Size, reserve: Size) -> Turn? {
  claim waiting.size == old waiting.size and waiting.has_the_same_slots(old waiting)
  claim if are_queued(jobs, old waiting) {
    if result is some(turn) {
      turn.is_next(jobs, frame, reserve)
    } else {
      not has_waiting_job(jobs)
    }
  }

  earliest = jobs.at(try waiting.first()).due()
  if earliest <= frame {
    Turn { is_due: true, latest_due: frame, keep_free: 0 }
  } else {
    Turn { is_due: false, latest_due: earliest, keep_free: reserve }
  }
}

// Adds the rows of the jobs whose turn it is to the draft, most urgent first, until one doesn't
// fit. Returns the flights of the jobs that are now wholly staged, which have left the queue.
inline fn lay_out(
  edit draft: Draft,
  edit jobs: Slab<Job>,
  edit waiting: Queue,
  turn: Turn,
  usual: UsualBatch,
) -> List<Flight> {
  spec is_ready = are_queued(old jobs, old waiting) and old draft.origins.size == 0
  claim waiting.size + result.size == old waiting.size and draft.began_as(old draft)
  claim if is_ready {
    are_queued(jobs, waiting) and have_had_turn(old jobs, jobs, draft, result, turn)
  }

  claim if is_ready { is_turn_over(jobs, draft, turn) }

  var flights = usual.make_room(edit draft, waiting, turn)
  var prefetched = 1  // The first job has just been read, to settle the turn.
  while waiting.first() is some(slot) {
    decreases waiting.size
    invariant if is_ready {
      are_queued(jobs, waiting) and are_untouched_if_waiting(old jobs, jobs)
    }

    invariant if is_ready { have_had_turn(old jobs, jobs, draft, flights, turn) }

    prefetch_to_stage(edit prefetched, waiting, jobs)
    spec (jobs_before, origins_before) = (jobs, draft.origins)
    edit job = jobs.at(slot)
    flight = Flight { id: job.upload.asset.id, due: job.due(), slot }
    prove if is_ready {
      due_in(jobs_before, slot) == flight.due and is_most_urgent(flight.due, jobs_before)
    }

    if flight.due > turn.latest_due { break }
    is_staged = job.place(edit draft, slot, flights.size)
    proof if is_ready {
      stay_advanced(
        old jobs,
        jobs_before,
        jobs,
        slot,
        origins_before,
        draft.origins,
        draft.batch.fence,
      )
    }

    // A less urgent asset might fit in what's left, but would take room that this one is waiting
    // for.
    if not is_staged { break }
    waiting.pop()
    flights.push(flight)
  }

  flights
}

// Places as many of the job's rows as fit. If that's all of them, it takes the seat at `position`
// in the batch, and returns true.
inline fn Job.place(edit self, edit draft: Draft, slot: Slot, position: Int) -> Bool {
  require @state is :waiting(_)

  claim grew_for(draft.origins, old draft.origins, slot, @upload.asset)
    and @upload.asset == old @upload.asset
  claim @is_advanced(old self, slot, draft.origins, draft.batch.fence) and @keeps_rows_of(old self)
  claim every at in old draft.origins.size..draft.origins.size {
    @has_just_staged(old self, draft.origins[at])
  }

  claim if result {
    @state == :in_flight(Seat { fence: draft.batch.fence, position })
  } else {
    @state == old @state
      and @upload.is_held_up(draft.ring, draft.limits_left, draft.alignments, draft.keep_free)
  }

  is_staged = @upload.place(edit draft, slot)
  if is_staged {
    @state = :in_flight(Seat { fence: draft.batch.fence, position })
  }

  is_staged
}

fn bytes_of(jobs: Slab<Job>, slot: Slot) -> [u8]? {
  (try jobs.get(slot)).upload.asset.bytes.value[..]
}

// Makes room for the commands that the batch is likely to have, and returns an empty list with room
// for its flights. Due jobs may have several deadlines, which the queue doesn't count together, so
// their batch is left to grow.
inline fn UsualBatch.make_room(
  self,
  edit draft: Draft,
  waiting: Queue,
  turn: Turn,
) -> List<Flight> {
  var flights = List<Flight>()
  if turn.is_due { return flights }
  expected = min(@size, waiting.soonest_count())
  flights.reserve(expected)
  draft.make_room_for_meshes(expected)
  flights
}

inline fn UsualBatch.note(edit self, size: Size) {
  @size = max(size, @size - @size.ceil_div(usual_batch_decay))
}

fn Options.limits(self) -> Limits {
  claim result.bytes == @frame_allowance and result.commands == @frame_commands

  Limits { bytes: @frame_allowance, commands: @frame_commands }
}
