// Copies bytes when neither side is in the cache. Prefetching both sides makes that about a quarter
// quicker than `copy_from`.

const line = 64

// How far ahead of the copy its bytes are prefetched.
const ahead = 1024

// The processor fetches more at once from several pages than from one, so a long run is divided
// into streams that take turns.
const long_run = 16 << 10
const stream_count = 8
const turn = 2 * line

// Call it from a `simd` function. `next` is what will be copied next, and is only prefetched.
pub inline fn copy_bytes(source: [u8], edit target: [u8], next: [u8]) {
  require target.size == source.size

  claim target == source

  if source.size < line {
    target.copy_from(source)
    return
  }

  var at = if source.size >= long_run { copy_streams(source, edit target) } else { 0 }
  while at + ahead + line <= source.size {
    source.prefetch(at + ahead)
    target.prefetch(at + ahead)
    copy_line(source, edit target, at)
    at += line
  }

  tail = at
  while at + line <= source.size {
    invariant agree(source, target, 0, at)

    next.prefetch(at - tail)
    target.prefetch(at + ahead)
    copy_line(source, edit target, at)
    at += line
  }

  // This may overlap the line before it.
  copy_line(source, edit target, source.size - line)
}

// Returns how many bytes it copied, which is all but a few turns' worth.
inline fn copy_streams(source: [u8], edit target: [u8]) -> Size {
  require target.size == source.size

  claim result <= source.size and agree(source, target, 0, result)

  stream_size = source.size / (stream_count * turn) * turn
  for round in 0..stream_size / turn {
    // Every stream has had the same number of turns.
    invariant streams_agree(source, target, stream_size, round * turn)

    for stream in 0..stream_count {
      copy_turn(source, edit target, stream * stream_size + round * turn)
    }
  }

  stream_size * stream_count
}

inline fn copy_turn(source: [u8], edit target: [u8], start: Size) {
  require target.size == source.size

  claim is_copied_at(source, target, old target, start, start + turn)

  for offset in 0..turn by line {
    at = start + offset
    source.prefetch(at + 2 * turn)
    target.prefetch(at + 2 * turn)
    copy_line(source, edit target, at)
  }
}

inline fn copy_line(source: [u8], edit target: [u8], at: Size) {
  require at + line <= source.size, target.size == source.size

  claim is_copied_at(source, target, old target, at, at + line)

  var bytes = [u8(0); line]
  for k in 0..line { bytes[k] = source[at + k] }
  for k in 0..line { target[at + k] = bytes[k] }
}

spec fn agree(source: [u8], target: [u8], start: Int, end: Int) -> Bool {
  source.size == target.size and every at in 0..target.size {
    if start <= at < end { target[at] == source[at] }
  }
}

spec fn streams_agree(source: [u8], target: [u8], stream_size: Int, done: Int) -> Bool {
  every stream in 0..stream_count {
    agree(source, target, stream * stream_size, stream * stream_size + done)
  }
}

// `after` has the source's bytes at `start..end`, and is otherwise as it was before.
spec fn is_copied_at(source: [u8], after: [u8], before: [u8], start: Int, end: Int) -> Bool {
  after.size == source.size and before.size == source.size and every at in 0..after.size {
    after[at] == if start <= at < end { source[at] } else { before[at] }
  }
}
