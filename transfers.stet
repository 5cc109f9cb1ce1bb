// Copies a batch's bytes into the ring, once all of its rows have their places.

import ./slab { Slot }

// How far ahead of a copy its bytes are prefetched.
const ahead = 2048

// Rows of the asset in `slot`, from byte `position` on, that go to `start..end` in the ring. If
// `row_size` is `pitch`, they have no padding and are copied as one.
pub data Transfer {
  slot: Slot,
  position: Size,
  start: Size,
  end: Size,
  row_size: Size,
  pitch: Size,
}

// In the order that they were placed, which is that of the ring, apart from one wrap at most.
pub type Transfers { list: List<Transfer> = [], wrap: Size? = none }

pub fn Transfers.new() -> Transfers { Transfers {} }

pub fn Transfers.clear(edit self) {
  @list.clear()
  @wrap = none
}

// An asset's rows have to be added in order.
pub inline fn Transfers.add(edit self, transfer: Transfer) {
  if edit @list.last() is some(last) {
    if last.slot == transfer.slot
        and last.end == transfer.start
        and last.is_solid()
        and transfer.is_solid() {
      last.end = transfer.end
      return
    }

    if transfer.start < last.end { @wrap = @list.size }
  }

  @list.push(transfer)
}

// Fills in `window`, which is the ring from `start` on, and doesn't run past where the batch wraps.
// The padding is left as it was, since the card never reads it.
pub fn Transfers.write(self, start: Int, edit window: [u8], bytes_of: pure fn(Slot) -> [u8]) {
  transfers = @within(start, start + window.size)

  // Finding an asset's bytes misses the cache, and in a loop of their own those misses overlap.
  sources = transfers.map(transfer => bytes_of(transfer.slot)[transfer.position..])
  copy_all(transfers, sources, start, edit window)
}

simd fn copy_all(transfers: [Transfer], sources: [[u8]], start: Int, edit window: [u8]) {
  for index, transfer in transfers {
    source = sources[index]
    from = max(start, transfer.start)
    to = min(start + window.size, transfer.end)
    if transfer.is_solid() {
      next = sources.get(index + 1) else source[..0]
      copy_bytes(
        source[from - transfer.start..to - transfer.start],
        next,
        edit window,
        from - start,
      )
      continue
    }

    first_row = (from - transfer.start) / transfer.pitch
    for row in first_row..(to - transfer.start).ceil_div(transfer.pitch) {
      row_start = transfer.start + row * transfer.pitch
      left = max(from, row_start)
      right = min(to, row_start + transfer.row_size)
      if left >= right { continue }
      rest = source[row * transfer.row_size + left - row_start..]
      copy_bytes(rest[..right - left], rest[right - left..], edit window, left - start)
    }
  }
}

// Neither side is in the cache, so this asks for both well ahead, and for `next` as `source` ends.
inline fn copy_bytes(source: [u8], next: [u8], edit window: [u8], offset: Int) {
  if source.size < 64 {
    window[offset..][..source.size].copy_from(source)
    return
  }

  edit target = window[offset..][..source.size]
  var at = 0
  while at + ahead + 64 <= source.size {
    source.prefetch(at + ahead)
    target.prefetch(at + ahead)
    copy_line(source, edit target, at)
    at += 64
  }

  while at + 64 <= source.size {
    next.prefetch(at + ahead - source.size + 64)
    target.prefetch(at + ahead)
    copy_line(source, edit target, at)
    at += 64
  }

  copy_line(source, edit target, source.size - 64)
}

inline fn copy_line(source: [u8], edit target: [u8], at: Size) {
  require at + 64 <= source.size, target.size == source.size

  var line = [u8(0); 64]
  for k in 0..64 { line[k] = source[at + k] }
  for k in 0..64 { target[at + k] = line[k] }
}

fn Transfers.within(self, start: Int, end: Int) -> [Transfer] {
  wrap = @wrap else @list.size
  lap = if start >= @list[0].start { @list[..wrap] } else { @list[wrap..] }
  lap[
    lap.partition_point(transfer => transfer.end <= start)..lap.partition_point(
      transfer => transfer.start < end
    )
  ]
}

inline fn Transfer.is_solid(self) -> Bool { @row_size == @pitch }
