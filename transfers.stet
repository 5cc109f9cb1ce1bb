// Copies a batch's bytes into the ring, once all of its rows have their places.

import ./cold_copy { copy_bytes }
import ./slab { Slot }

// Rows of the asset in `slot`, from byte `position` on, that go to `start..end` in the ring. If
// `row_size` is `pitch`, they have no padding and are copied as one.
pub data Transfer {
  slot: Slot,
  position: Size,
  start: Size,
  end: Size,
  row_size: Size,
  pitch: Size,
}

// In the order that they were placed, which is that of the ring, apart from one wrap at most.
pub type Transfers { list: List<Transfer> = [], wrap: Size? = none }

pub inline fn Transfer.solid(slot: Slot, position: Size, start: Size, size: Size) -> Transfer {
  Transfer { slot, position, start, end: start + size, row_size: 1, pitch: 1 }
}

pub fn Transfers.new() -> Transfers { Transfers {} }

pub fn Transfers.clear(edit self) {
  @list.clear()
  @wrap = none
}

// An asset's rows have to be added in order.
pub inline fn Transfers.add(edit self, transfer: Transfer) {
  if edit @list.last() is some(last) {
    if last.slot == transfer.slot
        and last.end == transfer.start
        and last.is_solid()
        and transfer.is_solid() {
      last.end = transfer.end
      return
    }

    if transfer.start < last.end { @wrap = @list.size }
  }

  @list.prefetch(@list.size + 8)
  @list.push(transfer)
}

// Fills in `window`, which is the ring from `start` on, and doesn't run past where the batch wraps.
// The padding is left as it was, since the card never reads it.
pub fn Transfers.write(self, start: Int, edit window: [u8], bytes_of: pure fn(Slot) -> [u8]) {
  transfers = @within(start, start + window.size)

  // Finding an asset's bytes misses the cache, and in a loop of their own those misses overlap.
  sources = transfers.map(transfer => bytes_of(transfer.slot)[transfer.position..])
  copy_all(transfers, sources, start, edit window)
}

simd fn copy_all(transfers: [Transfer], sources: [[u8]], start: Int, edit window: [u8]) {
  for index, transfer in transfers {
    source = sources[index]
    from = max(start, transfer.start)
    to = min(start + window.size, transfer.end)
    if transfer.is_solid() {
      bytes = source[from - transfer.start..to - transfer.start]
      next = sources.get(index + 1) else source[..0]
      copy_bytes(bytes, edit window[from - start..to - start], next)
      continue
    }

    first_row = (from - transfer.start) / transfer.pitch
    for row in first_row..(to - transfer.start).ceil_div(transfer.pitch) {
      row_start = transfer.start + row * transfer.pitch
      left = max(from, row_start)
      right = min(to, row_start + transfer.row_size)
      if left >= right { continue }
      rest = source[row * transfer.row_size + left - row_start..]
      copy_bytes(
        rest[..right - left],
        edit window[left - start..right - start],
        rest[right - left..],
      )
    }
  }
}

fn Transfers.within(self, start: Int, end: Int) -> [Transfer] {
  wrap = @wrap else @list.size
  lap = if start >= @list[0].start { @list[..wrap] } else { @list[wrap..] }
  rest = lap[lap.partition_point(transfer => transfer.end <= start)..]
  rest[..rest.find_where(transfer => transfer.start >= end) else rest.size]
}

inline fn Transfer.is_solid(self) -> Bool { @row_size == @pitch }
