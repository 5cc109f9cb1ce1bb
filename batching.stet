// The steps by which `stage` makes a batch.

part of staging

// Whose turn it is. A batch takes the jobs with deadlines up to `latest_due`, and leaves
// `keep_free` bytes of the ring.
data Turn { is_due: Bool, latest_due: Int, keep_free: Size }

// All the jobs that are due share a batch, and may use the reserve. If none is, the batch has only
// the `soonest` deadline, so that its assets needn't wait for less urgent rows to be announced.
inline fn Turn.of(soonest: Int, frame: Size, options: Options) -> Turn {
  if soonest <= frame {
    Turn { is_due: true, latest_due: frame, keep_free: 0 }
  } else {
    Turn { is_due: false, latest_due: soonest, keep_free: options.reserve }
  }
}

fn Options.limits(self) -> Limits {
  claim result.bytes == @frame_allowance and result.commands == @frame_commands

  Limits { bytes: @frame_allowance, commands: @frame_commands }
}

// Places as many of the job's rows as fit. If that's all of them, it takes the seat at `position`
// in the batch, and returns true.
inline fn Job.place(edit self, edit draft: Draft, slot: Slot, position: Int) -> Bool {
  require @state is :waiting(_)

  claim grew_for(draft.origins, old draft.origins, slot, @upload.asset)
    and @upload.asset == old @upload.asset
  claim @is_advanced(old self, slot, draft.origins, draft.batch.fence) and @keeps_rows_of(old self)
  claim every at in old draft.origins.size..draft.origins.size {
    @has_just_staged(old self, draft.origins[at])
  }

  claim if result {
    @state == :in_flight(Seat { fence: draft.batch.fence, position })
  } else {
    @state == old @state
      and @upload.is_held_up(draft.ring, draft.limits_left, draft.alignments, draft.keep_free)
  }

  is_staged = @upload.place(edit draft, slot)
  if is_staged {
    @state = :in_flight(Seat { fence: draft.batch.fence, position })
  }

  is_staged
}

fn bytes_of(jobs: Slab<Job>, slot: Slot) -> [u8]? {
  (try jobs.get(slot)).upload.asset.bytes.value[..]
}
