// The steps by which `stage` makes a batch.

part of staging

// Whose turn it is. A batch takes the jobs with deadlines up to `latest_due`, and leaves
// `keep_free` bytes of the ring.
data Turn { is_due: Bool, latest_due: Int, keep_free: Size }

// All the jobs that are due share a batch, and may use the reserve. If none is, the batch has only
// the `soonest` deadline, so that its assets needn't wait for less urgent rows to be announced.
inline fn Turn.of(soonest: Int, frame: Size, options: Options) -> Turn {
  if soonest <= frame {
    Turn { is_due: true, latest_due: frame, keep_free: 0 }
  } else {
    Turn { is_due: false, latest_due: soonest, keep_free: options.reserve }
  }
}

fn Options.limits(self) -> Limits {
  claim result.bytes == @frame_allowance and result.commands == @frame_commands

  Limits { bytes: @frame_allowance, commands: @frame_commands }
}

// Places as many of the job's rows as fit. If that's all of them, it takes the seat at `position`
// in the batch, and returns true.
inline fn Job.place(
  edit self,
  slot: Slot,
  position: Int,
  edit ring: Ring,
  edit batch: Batch,
  edit transfers: Transfers,
  edit origins: ProofOnly<List<Origin>>,
  edit limits_left: Limits,
  alignments: Alignments,
  keep_free: Size,
) -> Bool {
  require @state is :waiting(_)

  spec first_draft = old Draft { batch, ring, transfers, origins, limits_left }
  spec was_sound = first_draft.is_sound(alignments)
  claim if was_sound {
    Draft { batch, ring, transfers, origins, limits_left }.is_sound(alignments)
  }

  claim if was_sound {
    Draft { batch, ring, transfers, origins, limits_left }.follows(first_draft, keep_free)
  }

  claim grew_for(origins, old origins, slot, @upload.asset) and @upload.asset == old @upload.asset
  claim @is_advanced(old self, slot, origins, batch.fence) and @keeps_rows_of(old self)
  claim every at in old origins.size..origins.size { @has_just_staged(old self, origins[at]) }
  claim if result {
    @state == :in_flight(Seat { fence: batch.fence, position })
  } else {
    @state == old @state and @upload.is_held_up(ring, limits_left, alignments, keep_free)
  }

  is_staged = @upload.place_mesh(
    slot,
    edit ring,
    edit batch,
    edit transfers,
    edit origins,
    edit limits_left,
    alignments,
    keep_free,
  )
    or @upload.place(
      slot,
      edit ring,
      edit batch,
      edit transfers,
      edit origins,
      edit limits_left,
      alignments,
      keep_free,
    )
  if is_staged { @state = :in_flight(Seat { fence: batch.fence, position }) }
  is_staged
}

// Copies a batch's rows into the spans from `first` on.
inline fn copy_in(
  edit ring: Ring,
  first: Size,
  transfers: Transfers,
  jobs: Slab<Job>,
  commands: ProofOnly<List<Command>>,
  origins: ProofOnly<List<Origin>>,
) {
  spec is_planned = are_laps_of(transfers, (old ring).spans.items(), first)
    and are_planned(commands, origins, transfers)
    and (every command in commands { end_of(command) <= (old ring).memory.size })
    and every origin in origins { asset_in(jobs, origin.slot) == origin.asset }

  claim ring.spans == old ring.spans and ring.memory.size == old ring.memory.size
  claim every index in 0..min(first, ring.spans.size) {
    every at in ring.spans[index].start..ring.spans[index].end {
      ring.memory[at] == (old ring.memory)[at]
    }
  }

  claim if is_planned {
    origins.size == commands.size and every at, origin in origins {
      origin.command == commands[at]
        and carries(origin.command, ring.memory, origin.asset, origin.index)
    }
  }

  ring.fill(first, transfers, slot => bytes_of(jobs, slot))
  proof if is_planned {
    prove every origin in origins {
      carries(origin.command, ring.memory, origin.asset, origin.index)
    } by {
      copying_carries(origin, ring.memory)
    }
  }
}

fn bytes_of(jobs: Slab<Job>, slot: Slot) -> [u8]? {
  (try jobs.get(slot)).upload.asset.bytes.value[..]
}
