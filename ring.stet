// The staging memory, and the record of which parts of it the card may still read.

import ./slab { Slot }
import ./transfers { Run, Transfers, is_copied }

// A batch's number, which the card reports when it has finished that batch and all earlier ones.
// The first batch gets 1, so 0 means that none has finished.
pub type Fence = distinct Int

pub type Alignment = Int where 1 <= it <= 1 << 32 and it.is_power_of_two()

// How rows of `size` bytes are laid out: the first at a multiple of `alignment`, and each of the
// others `pitch` bytes after the one before.
pub data RowLayout { size: Size, pitch: Size, alignment: Alignment } where 1 <= size <= pitch

const window_size = 64 << 10

// Waking other cores isn't worth it for less than this.
const least_shared = 256 << 10

pub data Placement { offset: Size, row_count: Size }

// Bytes that the card may read until `fence` passes. `lap` flips each time the ring wraps. A batch
// has one span, or two if it wraps.
pub data Span { start: Size, end: Size, lap: Bool, fence: Fence }

pub type Ring { pub readonly memory: List<u8>, pub readonly spans: Deque<Span> }
  claim every span in @spans { span.start < span.end <= @memory.size }
  claim every newer in 0..@spans.size {
    every older in 0..newer { follows(@spans[newer], @spans[older]) }
  }

// A newer span is after an older one, or else has wrapped and hasn't caught up with it.
spec fn follows(newer: Span, older: Span) -> Bool {
  if newer.lap == older.lap { older.end <= newer.start } else { newer.end <= older.start }
}

// Nothing that the card may still read has been given up.
pub spec fn keeps_spans(after: [Span], before: [Span]) -> Bool {
  after.size >= before.size and every index in 0..before.size {
    after[index].start == before[index].start
      and after[index].end >= before[index].end
      and after[index].fence == before[index].fence
  }
}

// None of `start..end` was held before, and now all of it is, until `fence`.
spec fn is_newly_held(after: [Span], before: [Span], start: Int, end: Int, fence: Fence) -> Bool {
  (every span in before { span.end <= start or end <= span.start })
    and after.last() is some(newest)
    and newest.start <= start
    and newest.end == end
    and newest.fence == fence
}

// The spans from `first` on are the stretches of the ring that the transfers take up.
pub spec fn are_laps_of(transfers: Transfers, spans: [Span], first: Int) -> Bool {
  transfers.is_valid()
    and first >= 0
    and spans.size == first + transfers.lap_count()
    and (every index in first..spans.size {
      spans[index].start == transfers.lap_start(index - first)
        and spans[index].end == transfers.lap_end(index - first)
    })
    and (transfers.lap_count() < 2 or spans[first].lap != spans[first + 1].lap)
}

// The newest span has grown to `end`, or else `start..end` is a span of its own, because it's the
// first with its fence or has wrapped.
pub spec fn grew_by(after: [Span], before: [Span], start: Int, end: Int, fence: Fence) -> Bool {
  newest = after.last() else return false
  is_new = after.size == before.size + 1
  (is_new or after.size == before.size)
    and (every index in 0..after.size - 1 { after[index] == before[index] })
    and newest.end == end
    and newest.fence == fence
    and if before.last() is some(last) and last.fence == fence {
      if is_new {
        newest.start == start and newest.lap != last.lap
      } else {
        newest.start == last.start and newest.lap == last.lap and last.end <= start
      }
    } else {
      is_new and newest.start == start
    }
}

// An idle ring takes any row that's small enough, so no upload waits forever. In a busy one, the
// free space may be in two pieces, and up to an alignment of it may be skipped.
pub spec fn Ring.has_room(self, pitch: Int, alignment: Int, keep_free: Int) -> Bool {
  if @spans.size == 0 { return pitch + keep_free <= @memory.size }
  @free_size() >= keep_free + 2 * pitch + alignment
}

pub fn Ring.new(size: Size) -> Ring {
  claim result.memory.size == size and result.spans.size == 0

  // Zeros could be mapped lazily, which would leave the page faults to the first frames.
  var memory = List.filled(size, u8(0))
  share_out(edit memory, (_, edit window) => window.fill(0xcd))
  Ring { memory, spans: Deque() }
}

// A ring of no bytes, which allocates nothing.
pub inline fn Ring.empty() -> Ring { Ring { memory: [], spans: Deque() } }

// Finds room for as many of `wanted` rows as fit in one piece, and holds it until `fence` passes.
// It leaves at least `keep_free` bytes free, and returns none if no row fits.
pub inline fn Ring.place(
  edit self,
  wanted: Size,
  layout: RowLayout,
  keep_free: Size,
  fence: Fence,
) -> Placement? {
  require wanted >= 1

  claim @memory == old @memory
  claim if result is none { identical(self, old self) }
  claim keeps_spans(@spans.items(), old @spans.items())
  claim if result is some(placed) {
    end = placed.offset + placed.row_count * layout.pitch
    is_newly_held(@spans.items(), old @spans.items(), placed.offset, end, fence)
      and grew_by(@spans.items(), old @spans.items(), placed.offset, end, fence)
  }

  claim if result is some(placed) {
    placed.offset % layout.alignment == 0
      and 1 <= placed.row_count <= wanted
      and @free_size() >= keep_free
  }

  claim if (old self).has_room(layout.pitch, layout.alignment, keep_free) { result is not none }

  gap = try @find_gap(layout, keep_free)
  row_count = layout.rows_within(gap.end - gap.start, wanted)
  end = gap.start + row_count * layout.pitch
  if edit @spans.last() is some(newest) and newest.fence == fence and newest.lap == gap.lap {
    newest.end = end
  } else {
    @spans.push_back(Span { start: gap.start, end, lap: gap.lap, fence })
  }

  Placement { offset: gap.start, row_count }
}

// Holds `size` more bytes straight after the batch's others, if they all fit there, and returns
// their offset. That's where `place` would put them too.
pub inline fn Ring.extend(
  edit self,
  size: Size,
  alignment: Alignment,
  keep_free: Size,
  fence: Fence,
) -> Size? {
  claim @memory == old @memory
  claim if result is none { identical(self, old self) }
  claim keeps_spans(@spans.items(), old @spans.items())
  claim if result is some(offset) {
    offset % alignment == 0
      and is_newly_held(@spans.items(), old @spans.items(), offset, offset + size, fence)
      and grew_by(@spans.items(), old @spans.items(), offset, offset + size, fence)
      and @spans.size == old @spans.size
      and @free_size() >= keep_free
  }

  oldest = try @spans.first()
  edit newest = @spans[@spans.size - 1]
  start = aligned(newest.end, alignment)
  limit = oldest.start - keep_free
  end = if newest.lap == oldest.lap { @memory.size + min(limit, 0) } else { limit }
  if newest.fence != fence or start + size > end { return none }
  newest.end = start + size
  start
}

pub inline fn aligned(offset: Size, alignment: Alignment) -> Int {
  (offset + alignment - 1) & ~(alignment - 1)
}

// Makes the transfers, which have to lie in the spans from `first` on.
pub fn Ring.fill(edit self, first: Size, transfers: Transfers, bytes_of: pure fn(Slot) -> [u8]?) {
  claim @spans == old @spans and @memory.size == old @memory.size

  // Nothing that the card may still read is written over.
  claim every index in 0..min(first, @spans.size) {
    every at in @spans[index].start..@spans[index].end { @memory[at] == (old @memory)[at] }
  }

  claim if are_laps_of(transfers, @spans.items(), first) {
    every run: Run {
      if transfers.has(run) { is_copied(run, bytes_of(run.slot) else [], 0, @memory) }
    }
  }

  for index in first..@spans.size {
    invariant if are_laps_of(transfers, @spans.items(), first) {
      every run: Run {
        every done in first..index {
          if transfers.has(run)
              and @spans[done].start <= run.start
              and run.end <= @spans[done].end {
            is_copied(run, bytes_of(run.slot) else [], 0, @memory)
          }
        }
      }
    }

    span = @spans[index]
    fill_span(span.start, edit @memory[span.start..span.end], transfers, bytes_of)
  }
}

inline fn fill_span(
  start: Size,
  edit bytes: [u8],
  transfers: Transfers,
  bytes_of: pure fn(Slot) -> [u8]?,
) {
  claim if transfers.is_in_one_lap(start, start + bytes.size) {
    every run: Run {
      if transfers.has(run) { is_copied(run, bytes_of(run.slot) else [], start, bytes) }
    }
  }

  share_out(edit bytes, (at, edit window) => {
    invariant if transfers.is_in_one_lap(start, start + bytes.size) {
      every run: Run {
        if transfers.has(run) {
          is_copied(
            Run { ..run, end: min(run.end, start + at) },
            bytes_of(run.slot) else [],
            start,
            bytes,
          )
        }
      }
    }

    transfers.write(start + at, edit window, bytes_of)
  })
}

// One core can't keep the memory busy, so many bytes are divided into windows for all the cores.
inline fn share_out(edit bytes: [u8], write: pure fn(Int, edit [u8])) {
  if bytes.size < least_shared {
    write(0, edit bytes)
  } else {
    bytes.parallel_chunks(window_size, write)
  }
}

// How many rows fit in `room`, up to `wanted`. Mostly they all do, which takes no division.
pub inline fn RowLayout.rows_within(self, room: Size, wanted: Size) -> Size {
  if i128(wanted) * @pitch <= room { wanted } else { room / @pitch }
}

// Frees the space of the batches up to `completed`.
pub fn Ring.release(edit self, completed: Fence) {
  claim @memory == old @memory
  claim @spans.size <= old @spans.size

  // Only the oldest spans go, and only if their fences have passed.
  claim @spans.items() == (old @spans).items()[old @spans.size - @spans.size..]
  claim every index in 0..old @spans.size - @spans.size { (old @spans)[index].fence <= completed }
  claim if @spans.first() is some(oldest) { oldest.fence > completed }

  while @spans.first() is some(oldest) and oldest.fence <= completed {
    decreases @spans.size

    @release_oldest()
  }
}

fn Ring.release_oldest(edit self) {
  require @spans.size > 0

  @spans.pop_front()
  prove every index in 0..@spans.size { @spans[index] == (old @spans)[index + 1] }
}

// The bytes from the end of the newest span round to the start of the oldest.
pub fn Ring.free_size(self) -> Int {
  oldest = @spans.first() else return @memory.size
  newest = @spans[@spans.size - 1]
  oldest.start - newest.end + if newest.lap == oldest.lap { @memory.size } else { 0 }
}

data Gap { start: Int, end: Int, lap: Bool }

// Returns the next free space that's aligned and holds at least a row.
inline fn Ring.find_gap(self, layout: RowLayout, keep_free: Size) -> Gap? {
  // An idle ring starts again at 0, so that all of it is in one piece.
  oldest = @spans.first()
    else return Gap { start: 0, end: @memory.size - keep_free, lap: false }.if_it_holds(layout)

  newest = @spans[@spans.size - 1]
  start = aligned(newest.end, layout.alignment)
  limit = oldest.start - keep_free
  if newest.lap != oldest.lap {
    return Gap { start, end: limit, lap: newest.lap }.if_it_holds(layout)
  }

  Gap { start, end: @memory.size + min(limit, 0), lap: newest.lap }.if_it_holds(layout)
    else Gap { start: 0, end: limit, lap: not newest.lap }.if_it_holds(layout)
}

fn Gap.if_it_holds(self, layout: RowLayout) -> Gap? {
  if @start + layout.pitch <= @end { self } else { none }
}
