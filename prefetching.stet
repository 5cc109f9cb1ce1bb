// A frame's copying drives everything else out of the cache, so most of the time that isn't spent
// copying would be spent waiting for memory. These ask for it early, and change nothing.

part of staging

// `add` prefetches the slot that it will use this many calls later, and `collect` the job that it
// will announce this many assets later. Announcing is the quicker, so it has to look further to
// give the memory time to arrive.
const adds_ahead = 4
const flights_ahead = 12

inline fn Streamer.prefetch_to_add(self, asset: Asset) {
  prefetch_parts(asset)
  if @jobs.upcoming_slot(adds_ahead) is some(slot) {
    @jobs.prefetch_item(slot)
    @waiting.prefetch(slot)
    @destinations.prefetch(slot)
  }

  @jobs.prefetch_entry(hash_of(asset.id))
}

// Call this before each job is staged. `prefetched` counts the jobs that it has already asked for.
inline fn prefetch_to_stage(edit prefetched: Int, waiting: Queue, jobs: Slab<Job>) {
  if prefetched <= 0 { prefetched = prefetch_waiting(waiting, jobs) }
  prefetched -= 1
}

// Returns how many jobs to stage before calling it again.
fn prefetch_waiting(waiting: Queue, jobs: Slab<Job>) -> Int {
  _ = waiting.look_ahead(slot => {
    jobs.prefetch_item(slot)
    waiting.prefetch(slot)
  })

  waiting.look_ahead(slot => if jobs.get(slot) is some(job) { prefetch_parts(job.upload.asset) })
}

// The flight at `index` is the one that's about to be announced.
inline fn prefetch_to_announce(
  flights: [Flight],
  index: Int,
  jobs: Slab<Job>,
  destinations: Destinations,
) {
  later = flights.get(index + flights_ahead) else return
  slot = later.slot else return
  jobs.prefetch_entry(hash_of(later.id))
  jobs.prefetch_item(slot)
  destinations.prefetch(slot)
}

inline fn prefetch_parts(asset: Asset) {
  asset.parts.prefetch(0)
  asset.parts.prefetch(1)
}
