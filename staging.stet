// Streams textures and meshes to a graphics card through one staging ring.
//
// Add assets at any time. In each frame, give the card the batches that `stage` returns until it
// has no more, and pass the last fence that the card has reported to `collect`, which announces the
// assets that are ready.

pub module

part jobs, admission, batching, prefetching, pitch_bounds, job_rules, job_lemmas

import ./assets { Asset, RectangleFault }
import ./commands { Alignments, Batch, Command, Fence }
import ./destinations { Destinations }
import ./draft { Draft, Limits, Origin, grew_for, is_placed }
import ./flights { Flight, Flights, Seat, slot_in }
import ./queue { Queue }
import ./ring { Ring }
import ./rows { row_layout }
import ./rules {
  Sent, are_apart, bytes_in, carries, has_fences_up_to, has_row, has_valid_rectangle, holds_batch,
  is_aligned, is_free_for, keeps_what_was_held, part_start, was_sent,
}
import ./slab { Slab, Slot, hash_of }
import ./transfers { Transfers }
import ./upload { Upload }

pub data Options {
  ring_size: Size,

  // The most bytes to stage in one frame, counting the rows' padding.
  frame_allowance: Size,

  // The most commands to emit in one frame. Thousands of tiny assets fit in the allowance, but take
  // far longer than their bytes suggest.
  frame_commands: Size = Size.largest(),

  // Bytes of the ring that only an asset whose deadline has come may use. Without them, background
  // uploads to a slow card would fill the ring, and a frame's own data would have to wait.
  reserve: Size,
  alignments: Alignments = Alignments {},
} where reserve < ring_size and frame_allowance >= 1 and frame_commands >= 1

// The frame that needs an asset, or `background` if none does yet.
pub type Deadline = frame(Size) | background

// Why an asset wasn't added. `overlaps` has the id of an unannounced asset that goes to some of the
// same bytes, which is the asset's own if two of its parts do.
pub type Refusal =
  | id_in_use
  | wrong_size
  | row_too_large(Size)
  | offset_too_large
  | overlaps(Int)
  | bad_rectangle(RectangleFault)

Refusal is Shown {
  fn text(self) -> Text {
    match self {
      :id_in_use => "an asset with this id is still on its way"
      :overlaps(id) => "asset {id} is already on its way to the same place"
      :offset_too_large => "a buffer range ends past the largest offset that a command can have"
      :wrong_size => "the asset doesn't have exactly the bytes that its parts need"
      :bad_rectangle(fault) => "{fault}"
      :row_too_large(pitch) => {
        "a padded row of {pitch} bytes is over frame_allowance, or ring_size less the reserve"
      }
    }
  }
}

// Why the limits weren't changed. `row_too_large` has the largest row that isn't staged yet, so its
// pitch is the least allowance that would be accepted. To get the row staged, allow for a frame's
// more urgent data as well.
pub type LimitsRefusal = no_allowance | no_commands | row_too_large(WaitingRow)

// A padded row of the asset with this id.
pub data WaitingRow { id: Int, pitch: Size }

LimitsRefusal is Shown {
  fn text(self) -> Text {
    match self {
      :no_allowance => "frame_allowance has to be at least 1"
      :no_commands => "frame_commands has to be at least 1"
      :row_too_large(WaitingRow { id, pitch }) => {
        "asset {id} still has a padded row of {pitch} bytes to stage, which is over the new allowance"
      }
    }
  }
}

pub data FrameWentBack { frame: Size, latest: Size }

FrameWentBack is Shown {
  fn text(self) -> Text { "frame {@frame} can't be staged after frame {@latest}" }
}

pub data UnknownFence { fence: Fence }

UnknownFence is Shown {
  fn text(self) -> Text { "no batch has been given fence {@fence}" }
}

// The card may still write to a canceled asset's destinations until `fence` passes, so don't
// destroy or replace them before then. That includes rows of earlier assets that were canceled.
pub data Canceled { asset: Asset, fence: Fence }

// A new streamer has room for a ring full of assets of this size, and grows if it needs more.
const small_mesh_size = 3 << 10

pub type Streamer {
  pub readonly options: Options,
  ring: Ring,
  destinations: Destinations,
  jobs: Slab<Job>,
  waiting: Queue = Queue.new(),
  in_flight: Flights = Flights.new(),
  pitch_bounds: PitchBounds = PitchBounds {},
  usual_batch: UsualBatch = UsualBatch {},

  // Only `stage` uses this, and keeps it so as not to allocate it again.
  transfers: Transfers = Transfers.new(),
  next_serial: Int = 0,
  last_fence: Fence = 0,

  // No later batch has rows of an asset that has been canceled.
  canceled_fence: Fence = 0,

  // The latest frame to have begun, and what's left of the limits that it began with.
  frame: Size? = none,
  limits_left: Limits = Limits { bytes: 0, commands: 0 },

  // Every batch so far, which only proofs keep.
  history: ProofOnly<List<Sent>> = proof_only([]),
  frame_record: ProofOnly<FrameRecord> = proof_only(FrameRecord {}),
}
  // A frame's batches together keep within the limits that it began with.
  claim @frame_record.leaves(@limits_left)
  claim @ring.memory.size == @options.ring_size and has_fences_up_to(@ring, @last_fence)
  // No job is lost: each is in the queue once, or has one seat in a batch.
  claim are_queued(@jobs, @waiting) and are_seated(@jobs, @in_flight)
  claim every slot: Slot {
    if asset_in(@jobs, slot) is some(asset) { fits_ring(asset, @options) }
  }
  // No row waits that a new frame's allowance is too small for.
  claim are_rows_allowed(@jobs, @options, @pitch_bounds)
  claim @canceled_fence <= @last_fence and every slot: Slot {
    if @jobs.item(slot) is some(job) { job.inherited_fence <= @last_fence }
  }
  claim @history.size == Int(@last_fence) and are_sent(@jobs, @history)
  claim 0 <= @in_flight.landed and @in_flight.last_fence() == Int(@last_fence)
  claim every pub method except [set_limits] { @options == old @options }
  // Only `collect` gives up space that the card may be reading.
  claim every pub method except [collect] { keeps_what_was_held(@ring, old @ring) }
  // Only `stage` touches the frame's limits or gives out fences.
  claim every pub method except [stage] {
    @frame == old @frame
      and @limits_left == old @limits_left
      and @last_fence == old @last_fence
      and @history == old @history
      and @frame_record == old @frame_record
  }

pub fn Streamer.new(options: Options) -> Streamer {
  claim result.options == options and result.is_idle() and result.ring.spans.size == 0
  claim result.frame is none

  // The first frames would stutter if they had to make room for their assets.
  expected = options.ring_size / small_mesh_size
  Streamer {
    options,
    ring: Ring.new(options.ring_size),
    destinations: Destinations.new(expected),
    jobs: Slab.new(expected),
  }
}

// The ring's bytes, which the commands' offsets refer to.
pub fn Streamer.memory(self) -> [u8] {
  claim result == @ring.memory

  @ring.memory
}

// Whether every asset that was added has been announced or canceled.
pub fn Streamer.is_idle(self) -> Bool {
  claim result == every slot: Slot { @jobs.item(slot) is none }

  @jobs.size() == 0
}

// Queues an asset, and copies none of it yet. A refusal changes nothing.
pub fn Streamer.add(edit self, take asset: Asset, deadline: Deadline) fails Refusal {
  spec added = (old @jobs).next_slot()
  claim if fails { identical(@jobs, old @jobs) }
  claim if succeeds { fits(asset, @options) }
  claim if fails and fits(asset, @options) { fails :id_in_use or fails :overlaps(_) }
  claim if succeeds {
    (old @jobs).item(added) is none
      and @jobs.differs_only_at(old @jobs, added)
      and asset_in(@jobs, added) == asset
      and due_in(@jobs, added) == deadline.due()
  }

  id = asset.id
  @prefetch_to_add(asset)

  // The id is the first reason to refuse, but it's checked last, when its entry has been fetched.
  slot = @jobs.next_slot()
  largest_pitch = @check_and_hold(asset, slot) catch refusal {
    fail if @slot_of(id) is none { refusal } else { :id_in_use }
  }

  if @slot_of(id) is not none {
    @destinations.release(asset.parts, slot)
    fail :id_in_use
  }

  priority = Priority { due: deadline.due(), serial: @next_serial }
  _ = @jobs.add(hash_of(id), Job {
    upload: Upload.new(asset),
    state: :waiting(priority),
    inherited_fence: @canceled_fence,
  })

  @waiting.push(slot, priority.due, priority.serial)
  @pitch_bounds.raise(slot, largest_pitch)
  @next_serial += 1
}

// Changes an asset's deadline, as when background scenery comes into view. Rows that are already
// staged stay so. Returns false if no asset with this id is on its way.
pub fn Streamer.reschedule(edit self, id: Int, deadline: Deadline) -> Bool {
  claim result == ((old self).slot_of(id) is not none)
  claim every slot: Slot {
    is_moved = (old self).slot_of(id) == slot and due_in(old @jobs, slot) is not none
    identical(@jobs.item(slot)?.upload, (old @jobs).item(slot)?.upload)
      and seat_in(@jobs, slot) == seat_in(old @jobs, slot)
      and due_in(@jobs, slot) == if is_moved { deadline.due() } else { due_in(old @jobs, slot) }
  }

  slot = @slot_of(id) else return false
  match edit @jobs.at(slot).state {
    :waiting(priority) => {
      priority.due = deadline.due()
      @waiting.remove(slot)
      @waiting.push(slot, priority.due, priority.serial)
    }
    :in_flight(seat) => @in_flight.reschedule(seat, deadline.due())
  }

  true
}

// Drops an asset, which then is never announced. Its rows that are already staged keep their space
// and are still copied. Returns none if no asset with this id is on its way.
pub fn Streamer.cancel(edit self, id: Int) -> Canceled? {
  claim if (old self).slot_of(id) is some(slot) {
    result is some(canceled)
      and canceled.asset.id == id
      and asset_in(old @jobs, slot) == canceled.asset
      and @jobs.item(slot) is none
      and @jobs.differs_only_at(old @jobs, slot)
  } else {
    result is none and identical(self, old self)
  }

  // The fence is one that the card will reach, and covers every row that was staged.
  claim if result is some(canceled) { canceled.fence <= @last_fence }
  claim if result is some(canceled) and (old self).slot_of(id) is some(slot) {
    (old @jobs).item(slot) is some(job) and job.was_sent_by(canceled.fence, @history)
  }

  slot = try @slot_of(id)
  job = @jobs.at(slot)
  own_fence = match job.state {
    :waiting(_) => {
      @waiting.remove(slot)
      job.upload.last_fence()
    }
    :in_flight(seat) => {
      @in_flight.cancel(seat)
      proof rules.rows_have_bytes(job.upload.asset)
      if job.upload.asset.bytes.size > 0 { seat.fence } else { 0 }
    }
  }

  @canceled_fence = max(@canceled_fence, own_fence)
  fence = max(own_fence, job.inherited_fence)
  Canceled { asset: remove_job(edit @jobs, edit @destinations, id, slot), fence }
}

// Sets the limits of the frames that haven't begun, and the allowance that `add` goes by. A frame
// begins the first time that it's staged. A refusal changes nothing.
pub fn Streamer.set_limits(edit self, frame_allowance: Size, frame_commands: Size)
    fails LimitsRefusal {
  // Nothing else changes, so assets keep their deadlines, their order and their staged rows. The
  // bounds only guide the search.
  spec wanted = Options { ..old @options, frame_allowance, frame_commands }
  claim identical(self, Streamer { ..old self, options: @options, pitch_bounds: @pitch_bounds })
  claim @options == if succeeds { wanted } else { old @options }

  // It's refused only for a limit of 0, or for the largest waiting row if that's over the
  // allowance.
  claim (fails :no_allowance) == (frame_allowance == 0)
  claim (fails :no_commands) == (frame_allowance > 0 and frame_commands == 0)
  claim if fails :row_too_large(row) {
    row.pitch > frame_allowance
      and has_no_row_over(row.pitch, @jobs, @options.alignments)
      and row.is_in(@jobs, @options.alignments)
  }

  if frame_allowance == 0 { fail :no_allowance }
  if frame_commands == 0 { fail :no_commands }

  // Such a row could never be staged, and would hold up everything behind it.
  if @pitch_bounds.largest_over(frame_allowance, @jobs, @options.alignments) is some(row) {
    fail :row_too_large(row)
  }

  @options = Options { ..@options, frame_allowance, frame_commands }
}

// Copies waiting assets into the ring, earliest deadline first, and returns their batch for the
// card. Call it until it returns none, since the assets that are due get a batch of their own, and
// so does each later deadline. Calls for the same frame share its limits, so add the assets that
// a frame needs before its first call.
pub fn Streamer.stage(edit self, frame: Size) -> Batch? fails FrameWentBack {
  claim fails == (old @frame is some(latest) and frame < latest)
  claim if fails { identical(self, old self) } else { @frame == frame }

  // The batch comes out of the frame's limits, and gets the next fence.
  claim if succeeds {
    available = if old @frame != frame { @options.limits() } else { old @limits_left }
    if result is some(staged) {
      bytes_in(staged) + @limits_left.bytes == available.bytes
        and staged.commands.size + @limits_left.commands == available.commands
        and staged.fence == @last_fence
        and @last_fence == old @last_fence + 1
    } else {
      @limits_left == available and @last_fence == old @last_fence
    }
  }

  claim if succeeds and result is some(staged) {
    @history == old @history + [Sent { batch: staged, memory: @ring.memory }]
  } else {
    @history == old @history
  }

  // A new frame begins with the limits that are in the options, and then keeps them.
  claim if succeeds {
    so_far = if old @frame != frame {
      FrameRecord { limits: @options.limits() }
    } else {
      old @frame_record
    }

    @frame_record == if result is some(staged) { so_far.and_then(staged) } else { so_far }
  }

  // No asset is dropped, or loses the rows that it had staged. Nor is one put off to another
  // deadline or fence.
  claim every slot: Slot { keeps_its_rows(slot, old @jobs, @jobs) }

  // Each batch uses up a command or a waiting asset, so a frame has only so many batches.
  claim @waiting.size <= old @waiting.size
  claim if succeeds and result is some(staged) {
    staged.commands.size > 0 or @waiting.size < old @waiting.size
  }

  // Each command has bytes of the ring to itself, which were free and are now held for the card.
  claim if succeeds and result is some(staged) {
    holds_batch(@ring, staged) and are_apart(staged.commands) and every command in staged.commands {
      is_free_for(old @ring, command) and is_aligned(command, @options.alignments)
    }
  }

  // The ring has the bytes of the rows that each command names, which no batch has had before, and
  // the command stays inside their part. Their asset was waiting, and none with an earlier deadline
  // still is. If any was due, it was.
  claim if succeeds and result is some(staged) {
    every command in staged.commands {
      any slot: Slot {
        has_new_rows(command, @ring.memory, slot, old @jobs, @jobs)
          and went_in_turn(slot, old @jobs, @jobs, frame)
      }
    }
  }

  // No asset has to wait for the rows of one with a later deadline, unless both are due.
  claim every slot: Slot {
    every other: Slot {
      if due_if_staged(slot, old @jobs, @jobs) is some(due)
          and due_if_staged(other, old @jobs, @jobs) is some(later)
          and due < later {
        later <= frame
      }
    }
  }

  // Nor does any asset join an earlier batch.
  claim every slot: Slot {
    if seat_in(@jobs, slot) is some(seat) and seat.fence <= old @last_fence {
      seat_in(old @jobs, slot) == seat
    }
  }

  // Only assets that are due use the reserve.
  claim if succeeds and not has_due_job(old @jobs, frame) {
    @ring.spans.items() == (old @ring).spans.items() or @ring.free_size() >= @options.reserve
  }

  // It stops only when it has staged all that's waiting, or all that may share the batch, or when
  // the next row doesn't fit. In a new frame and an idle ring, that row does.
  claim if succeeds {
    not has_waiting_job(@jobs)
      or (result is not none and has_only_later_jobs(old @jobs, @jobs, frame))
      or any slot: Slot { @is_held_up_at(slot, frame) }
  }

  claim if succeeds and old @frame != frame and (old @ring).spans.size == 0 {
    result is not none or not has_waiting_job(old @jobs)
  }

  @begin_frame(frame)

  // Lay out the batch.
  turn = try next_turn(edit @waiting, @jobs, frame, @options.reserve)
  var draft = Draft.begin(
    @last_fence + 1,
    edit @ring,
    edit @transfers,
    @limits_left,
    @options.alignments,
    turn.keep_free,
  )
  flights = lay_out(edit draft, edit @jobs, edit @waiting, turn, @usual_batch)
  @limits_left = draft.limits_left

  // Copy it.
  spec laid_out = draft
  batch = draft.copy_in(edit @ring, edit @transfers, slot => bytes_of(@jobs, slot))

  // These only carry what the two steps claim over to the claims above.
  spec (origins, sent) = (laid_out.origins, Sent { batch, memory: @ring.memory })
  proof rows_stay_allowed(old @jobs, @jobs, @options, @pitch_bounds)
  proof fresh_start_holds_nothing_up(@jobs, @options, @pitch_bounds, @ring, @limits_left)
  proof turn_ends_for_a_reason(old @jobs, @jobs, laid_out, flights, turn, frame, @options, @ring)
  proof have_new_rows(batch.commands, @ring.memory, origins, old @jobs, @jobs, frame, @options)
  proof are_now_sent(old @jobs, @jobs, origins, @history, sent)
  proof stay_sent(old @jobs, @jobs, origins, flights, batch.fence, @history)

  // Record it. An asset with no bytes has no commands, but still needs a fence to be announced by.
  if batch.commands.is_empty() and flights.is_empty() { return none }
  @usual_batch.note(flights.size)
  @in_flight.push(flights)
  @last_fence = batch.fence
  @history = proof_only(@history + [sent])
  @frame_record = proof_only(@frame_record.and_then(batch))
  batch
}

// Takes the last fence that the card has reported. It frees the space of the batches up to that
// one, and returns the assets that are now ready to use, in the order that they arrived.
pub fn Streamer.collect(edit self, completed: Fence) -> List<Asset> fails UnknownFence {
  claim fails == (completed < 0 or completed > old @last_fence)
  claim if fails { identical(self, old self) }
  claim @ring.memory == old @ring.memory
  claim every span in old @ring.spans { span.fence <= completed or @ring.spans.has(span) }
  claim if succeeds {
    every span in @ring.spans { span.fence > completed }
  }

  claim if succeeds { are_announced(result, @jobs, old @jobs, completed) }

  // Every row of an announced asset was sent, with its bytes, in a batch that the card has
  // finished.
  claim if succeeds {
    every asset in result { has_arrived(asset, @history, completed) }
  }

  // A card that has crashed may report a huge number. Believing it would announce assets that never
  // arrived.
  if not 0 <= completed <= @last_fence { fail UnknownFence { fence: completed } }
  @ring.release(completed)
  prove every index in 0..@ring.spans.size {
    @ring.spans[index] == (old @ring).spans[index + old @ring.spans.size - @ring.spans.size]
  }

  var ready = List<Asset>()
  while @in_flight.land(completed) is some(flights) {
    decreases Int(completed) - Int(@in_flight.landed)
    invariant old @in_flight.landed <= @in_flight.landed <= max(completed, old @in_flight.landed)
    invariant @in_flight.last_fence() == Int(@last_fence)
    invariant are_announced(ready, @jobs, old @jobs, @in_flight.landed)

    prove every position in 0..flights.size {
      if slot_in(flights, position) is some(slot) {
        seat_in(@jobs, slot) == Seat { fence: @in_flight.landed, position }
      }
    }

    prove every slot: Slot {
      has_slot(flights, flights.size, slot) == (seat_in(@jobs, slot)?.fence == @in_flight.landed)
    }

    announce(flights, edit @jobs, edit @destinations, edit ready)
  }

  ready
}

// The ids of the assets that are due by `frame` and haven't been announced, in the order that
// they'll arrive, so that the engine can draw something else in their place.
pub fn Streamer.missing(self, frame: Size) -> List<Int> {
  var ids = @in_flight.due_by(frame)
  for slot in @waiting.due_by(frame) { ids.push(@jobs.at(slot).upload.asset.id) }
  ids
}
