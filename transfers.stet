// Copies a batch's bytes into the ring, once all of its rows have their places.

import ./cold_copy { copy_bytes }
import ./slab { Slot }

// How far past its end the list of transfers is prefetched as it grows. A mesh mostly adds one, so
// this gives the memory several meshes' time to arrive.
const transfers_ahead = 8

// Rows of the asset in `slot`, from byte `position` on, that go to `start..end` in the ring.
// They're `stride` apart in the asset and `pitch` apart in the ring. If both are `row_size`, the
// rows have no gaps and are copied as one.
pub data Transfer {
  slot: Slot,
  position: Size,
  start: Size,
  end: Size,
  row_size: Size,
  stride: Size,
  pitch: Size,
}

// In the order that they were placed, which is that of the ring, apart from one wrap at most.
pub type Transfers { list: List<Transfer> = [], wrap: Size? = none }

pub inline fn Transfer.solid(slot: Slot, position: Size, start: Size, size: Size) -> Transfer {
  Transfer { slot, position, start, end: start + size, row_size: 1, stride: 1, pitch: 1 }
}

pub fn Transfers.new() -> Transfers { Transfers {} }

pub fn Transfers.clear(edit self) {
  claim @is_valid() and @lap_count() == 0

  @list.clear()
  @wrap = none
}

// A transfer that carries straight on from the last one is joined to it.
pub inline fn Transfers.add(edit self, transfer: Transfer) {
  spec comes_next = is_well_formed(transfer) and (old self).can_take(transfer.start, transfer.end)
  claim if comes_next {
    @is_valid() and @grew_by(old self, transfer.start, transfer.end)
  }

  claim if comes_next {
    @has_all_of(old self) and every run: Run {
      if covers(Run.of(transfer), run) { @has(run) }
    }
  }

  if edit @list.last() is some(last) {
    if last.slot == transfer.slot
        and last.end == transfer.start
        and last.end - last.start == transfer.position - last.position
        and last.is_solid()
        and transfer.is_solid() {
      last.end = transfer.end
      return
    }

    if transfer.start < last.end { @wrap = @list.size }
  }

  @list.prefetch(@list.size + transfers_ahead)
  @list.push(transfer)
}

// Fills in `window`, which is the ring from `start` on, and doesn't run past where the batch wraps.
// The padding is left as it was, since the card never reads it.
pub fn Transfers.write(self, start: Int, edit window: [u8], bytes_of: pure fn(Slot) -> [u8]?) {
  claim if @is_in_one_lap(start, start + window.size) {
    every run: Run {
      if @has(run) { is_copied(run, bytes_of(run.slot) else [], start, window) }
    }
  }

  transfers = @within(start, start + window.size)

  // Finding an asset's bytes misses the cache, and in a loop of their own those misses overlap.
  sources = transfers.map(transfer => {
    bytes = bytes_of(transfer.slot) else panic("a transfer's slot has an asset")
    bytes[transfer.position..]
  })

  copy_all(transfers, sources, start, edit window)
}

simd fn copy_all(transfers: [Transfer], sources: [[u8]], start: Int, edit window: [u8]) {
  require sources.size == transfers.size

  claim if are_in_order(transfers) {
    every index, transfer in transfers {
      is_copied(Run { ..Run.of(transfer), position: 0 }, sources[index], start, window)
    }
  }

  for index, transfer in transfers {
    source = sources[index]
    if transfer.is_solid() {
      copy_solid(transfer, source, start, edit window, sources.get(index + 1) else source[..0])
    } else {
      copy_rows(transfer, source, start, edit window)
    }
  }
}

inline fn copy_solid(transfer: Transfer, source: [u8], start: Int, edit window: [u8], next: [u8]) {
  require transfer.is_solid()

  claim is_copied(Run { ..Run.of(transfer), position: 0 }, source, start, window)
  claim agree_before(window, old window, transfer.start - start)

  from = max(start, transfer.start)
  to = min(start + window.size, transfer.end)
  bytes = source[from - transfer.start..to - transfer.start]
  copy_bytes(bytes, edit window[from - start..to - start], next)
}

inline fn copy_rows(transfer: Transfer, source: [u8], start: Int, edit window: [u8]) {
  require 1 <= transfer.row_size <= transfer.pitch

  spec run = Run { ..Run.of(transfer), position: 0 }
  claim is_copied(run, source, start, window)
  claim agree_before(window, old window, transfer.start - start)

  from = max(start, transfer.start)
  to = min(start + window.size, transfer.end)
  first_row = (from - transfer.start) / transfer.pitch
  for row in first_row..(to - transfer.start).ceil_div(transfer.pitch) {
    invariant is_copied(
      Run { ..run, end: min(run.end, run.start + row * run.pitch) },
      source,
      start,
      window,
    )

    row_start = transfer.start + row * transfer.pitch
    left = max(from, row_start)
    right = min(to, row_start + transfer.row_size)
    if left >= right { continue }
    rest = source[row * transfer.stride + left - row_start..]

    // The source may end before another row would begin.
    next = source[min((row + 1) * transfer.stride, source.size)..]
    copy_bytes(rest[..right - left], edit window[left - start..right - start], next)
  }
}

fn Transfers.within(self, start: Int, end: Int) -> [Transfer] {
  claim if @is_valid() { are_in_order(result) }
  claim if @is_in_one_lap(start, end) {
    every transfer in @list {
      transfer.end <= start or end <= transfer.start or result.has(transfer)
    }
  }

  wrap = @wrap else @list.size
  lap = if start >= @list[0].start { @list[..wrap] } else { @list[wrap..] }
  rest = lap[lap.partition_point(transfer => transfer.end <= start)..]
  rest[..rest.find_where(transfer => transfer.start >= end) else rest.size]
}

inline fn Transfer.is_solid(self) -> Bool { @row_size == @pitch and @row_size == @stride }

// The claims above are written in these terms, which are never compiled.

// A transfer or a piece of one, as proofs see it.
pub spec data Run {
  slot: Slot,
  position: Int,
  start: Int,
  end: Int,
  row_size: Int,
  stride: Int,
  pitch: Int,
}

pub spec fn Run.of(transfer: Transfer) -> Run {
  Run {
    slot: transfer.slot,
    position: transfer.position,
    start: transfer.start,
    end: transfer.end,
    row_size: transfer.row_size,
    stride: transfer.stride,
    pitch: transfer.pitch,
  }
}

spec fn Run.is_solid(self) -> Bool { @row_size == @pitch and @row_size == @stride }

// The position in the asset of the byte that goes to `at`, or none if that's padding.
pub spec fn Run.source_of(self, at: Int) -> Int? {
  offset = at - @start
  if @is_solid() { return @position + offset }
  if @pitch <= 0 or offset % @pitch >= @row_size { return none }
  @position + offset / @pitch * @stride + offset % @pitch
}

// As much of the run as lies in `window`, which is the ring from `start` on, has its bytes.
pub spec fn is_copied(run: Run, source: [u8], start: Int, window: [u8]) -> Bool {
  every at in 0..window.size {
    if run.start <= start + at < run.end and run.source_of(start + at) is some(position) {
      0 <= position < source.size and window[at] == source[position]
    }
  }
}

pub spec fn Transfers.is_valid(self) -> Bool {
  opaque
  (if @wrap is some(wrap) { 0 < wrap < @list.size })
    and (every transfer in @list { is_well_formed(transfer) })
    and every later in 0..@list.size {
      every earlier in 0..later {
        if @wrap is some(wrap) and earlier < wrap <= later {
          @list[later].end <= @list[0].start
        } else {
          @list[earlier].end <= @list[later].start
        }
      }
    }
}

// Whether making the transfers copies this run.
pub spec fn Transfers.has(self, run: Run) -> Bool {
  opaque
  any index in 0..@list.size { covers(Run.of(@list[index]), run) }
}

pub spec fn Transfers.has_all_of(self, before: Transfers) -> Bool {
  every run: Run {
    if before.has(run) { @has(run) }
  }
}

spec fn covers(whole: Run, piece: Run) -> Bool {
  whole == piece
    or (whole.slot == piece.slot
      and whole.is_solid()
      and piece.is_solid()
      and whole.start <= piece.start
      and piece.end <= whole.end
      and piece.position - whole.position == piece.start - whole.start)
}

// The transfers take up a stretch of the ring in each lap, and have two laps once they've wrapped.
pub spec fn Transfers.lap_count(self) -> Int {
  if @list.size == 0 { 0 } else if @wrap is none { 1 } else { 2 }
}

pub spec fn Transfers.lap_start(self, lap: Int) -> Int {
  @list.get(if lap == 0 { 0 } else { @wrap else 0 })?.start else 0
}

pub spec fn Transfers.lap_end(self, lap: Int) -> Int {
  @list.get((if lap == 0 { @wrap else @list.size } else { @list.size }) - 1)?.end else 0
}

pub spec fn Transfers.is_in_one_lap(self, start: Int, end: Int) -> Bool {
  @is_valid() and (start >= @lap_start(0) or end <= @lap_start(0))
}

// Whether `start..end` comes next in the ring, and stops short of where the transfers began.
pub spec fn Transfers.can_take(self, start: Int, end: Int) -> Bool {
  if not @is_valid() { return false }
  is_further_on = start >= @lap_end(@lap_count() - 1)
  has_wrapped = end <= @lap_start(0)
  if @lap_count() == 2 { is_further_on and has_wrapped } else { is_further_on or has_wrapped }
}

// The newest lap has grown to `end`, or else `start..end` has begun another.
pub spec fn Transfers.grew_by(self, before: Transfers, start: Int, end: Int) -> Bool {
  count = before.lap_count()
  is_new_lap = count == 0 or start < before.lap_end(count - 1)
  @lap_count() == count + (if is_new_lap { 1 } else { 0 })
    and @lap_end(@lap_count() - 1) == end
    and @lap_start(@lap_count() - 1)
      == (if is_new_lap { start } else { before.lap_start(count - 1) })
    and if @lap_count() == 2 {
      @lap_start(0) == before.lap_start(0) and @lap_end(0) == before.lap_end(0)
    }
}

spec fn is_well_formed(transfer: Transfer) -> Bool {
  transfer.start < transfer.end and 1 <= transfer.row_size <= transfer.pitch
}

spec fn are_in_order(transfers: [Transfer]) -> Bool {
  (every transfer in transfers { is_well_formed(transfer) }) and every later in 0..transfers.size {
    every earlier in 0..later { transfers[earlier].end <= transfers[later].start }
  }
}

spec fn agree_before(a: [u8], b: [u8], end: Int) -> Bool {
  a.size == b.size and every at in 0..a.size {
    if at < end { a[at] == b[at] }
  }
}
