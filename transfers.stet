// Copies a batch's bytes into the ring, once all of its rows have their places.

import ./slab { Slot }

// Rows of the asset in `slot`, from byte `position` on, that go to `start..end` in the ring. If
// `row_size` is `pitch`, they have no padding and are copied as one.
pub data Transfer {
  slot: Slot,
  position: Size,
  start: Size,
  end: Size,
  row_size: Size,
  pitch: Size,
}

// In the order that they were placed, which is that of the ring, apart from one wrap at most.
pub type Transfers { list: List<Transfer> = [], wrap: Size? = none }

pub fn Transfers.new() -> Transfers { Transfers {} }

pub fn Transfers.clear(edit self) {
  @list.clear()
  @wrap = none
}

// An asset's rows have to be added in order.
pub inline fn Transfers.add(edit self, transfer: Transfer) {
  if edit @list.last() is some(last) {
    if last.slot == transfer.slot
        and last.end == transfer.start
        and last.is_solid()
        and transfer.is_solid() {
      last.end = transfer.end
      return
    }

    if transfer.start < last.end { @wrap = @list.size }
  }

  @list.push(transfer)
}

// Fills in `window`, which is the ring from `start` on, and doesn't run past where the batch wraps.
// The padding is left as it was, since the card never reads it.
pub fn Transfers.write(self, start: Int, edit window: [u8], bytes_of: pure fn(Slot) -> [u8]) {
  end = start + window.size
  for transfer in @within(start, end) {
    source = bytes_of(transfer.slot)[transfer.position..]
    from = max(start, transfer.start)
    to = min(end, transfer.end)
    if transfer.is_solid() {
      window[from - start..to - start].copy_from(source[from - transfer.start..to - transfer.start])
      continue
    }

    for row in (from - transfer.start) / transfer.pitch
        ..(to - transfer.start).ceil_div(transfer.pitch) {
      row_start = transfer.start + row * transfer.pitch
      left = max(from, row_start)
      right = min(to, row_start + transfer.row_size)
      if left >= right { continue }
      window[left - start..right - start].copy_from(
        source[row * transfer.row_size..][left - row_start..right - row_start]
      )
    }
  }
}

fn Transfers.within(self, start: Int, end: Int) -> [Transfer] {
  wrap = @wrap else @list.size
  lap = if start >= @list[0].start { @list[..wrap] } else { @list[wrap..] }
  lap[
    lap.partition_point(transfer => transfer.end <= start)..lap.partition_point(
      transfer => transfer.start < end
    )
  ]
}

inline fn Transfer.is_solid(self) -> Bool { @row_size == @pitch }
