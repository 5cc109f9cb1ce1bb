// What the streamer keeps for each asset, from when it's added until it's announced or canceled.

part of staging

// An asset that hasn't been announced. Until `inherited_fence` passes, the card may be writing rows
// of a canceled asset to the same places.
type Job { upload: Upload, state: State, inherited_fence: Fence }

// A job is in the streamer's `waiting` until it's wholly staged, and then in its `in_flight`.
type State = waiting(Priority) | in_flight(Seat)

// The least goes first. `serial` counts the assets that were added before this one.
data Priority { due: Int, serial: Int }

// The frame that needs a job that's waiting.
inline fn Job.due(self) -> Int {
  :waiting(priority) = @state else panic("the queue has only waiting jobs")
  priority.due
}

// The background is due after every frame.
fn Deadline.due(self) -> Int {
  claim every frame: Size { (result <= frame) == (self is :frame(due) and due <= frame) }

  if self is :frame(frame) { frame } else { Int.max_value() }
}

inline fn Streamer.slot_of(self, id: Int) -> Slot? {
  @jobs.find(hash_of(id), job => job.upload.asset.id == id)
}

// Removes the jobs of a batch that has arrived, and adds their assets to `ready`.
inline fn announce(
  flights: [Flight],
  edit jobs: Slab<Job>,
  edit destinations: Destinations,
  edit ready: List<Asset>,
) {
  claim jobs.size() + ready.size == (old jobs).size() + old ready.size
  claim every slot: Slot {
    if has_slot(flights, flights.size, slot) {
      jobs.item(slot) is none and asset_in(old jobs, slot) is some(asset) and ready.has(asset)
    } else {
      identical(jobs.item(slot), (old jobs).item(slot))
    }
  }

  claim every asset in old ready { ready.has(asset) }
  claim every asset in ready {
    (old ready).has(asset) or any slot: Slot {
      has_slot(flights, flights.size, slot) and asset_in(old jobs, slot) == asset
    }
  }

  ready.reserve(flights.size)
  for index, flight in flights {
    invariant every slot: Slot {
      if has_slot(flights, index, slot) {
        jobs.item(slot) is none and asset_in(old jobs, slot) is some(asset) and ready.has(asset)
      } else {
        identical(jobs.item(slot), (old jobs).item(slot))
      }
    }

    invariant every asset in ready {
      (old ready).has(asset) or any slot: Slot {
        has_slot(flights, index, slot) and asset_in(old jobs, slot) == asset
      }
    }

    prefetch_to_announce(flights, index, jobs, destinations)
    if flight.slot is some(slot) {
      ready.push(remove_job(edit jobs, edit destinations, flight.id, slot))
    }
  }
}

inline fn remove_job(
  edit jobs: Slab<Job>,
  edit destinations: Destinations,
  id: Int,
  slot: Slot,
) -> Asset {
  claim asset_in(old jobs, slot) == result and jobs.size() == (old jobs).size() - 1
  claim jobs.item(slot) is none and jobs.differs_only_at(old jobs, slot)

  job = jobs.remove(hash_of(id), slot)
  destinations.release(job.upload.asset.parts, slot)
  job.upload.into_asset()
}
