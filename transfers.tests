import random

const sources: List<Text> = ["abcdefghij", "KLMNOP"]

fn transfer(
  slot: Slot,
  position: Size,
  start: Size,
  end: Size,
  row_size: Size = 1,
  pitch: Size = 1,
  gap: Size = 0,
) -> Transfer {
  Transfer { slot, position, start, end, row_size, stride: row_size + gap, pitch }
}

test "rows are padded, wherever the ring is divided into windows" {
  var transfers = Transfers.new(), ring = List.filled(20, u8('.'))
  transfers.add(transfer(0, 0, 6, 8))
  transfers.add(transfer(0, 2, 8, 10))
  transfers.add(transfer(0, 4, 10, 20, row_size: 3, pitch: 5))
  transfers.add(transfer(1, 1, 0, 2))
  transfers.add(transfer(1, 3, 3, 5))
  expect transfers.list.size == 4

  size = each(1..15)
  for (first, last) in [(6, 20), (0, 5)] {
    for start in first..last by size {
      transfers.write(start, edit ring[start..min(start + size, last)], slot => sources[slot].bytes)
    }
  }

  expect ring.utf8() == "LM.NO.abcdefg..hij.."
}

test "rows that are apart in the asset aren't copied as one, even if they have no padding" {
  var transfers = Transfers.new(), ring = List.filled(8, u8('.'))
  transfers.add(transfer(0, 0, 0, 1))
  transfers.add(transfer(0, 1, 1, 7, row_size: 2, pitch: 2, gap: 1))
  transfers.add(transfer(0, 7, 7, 8))

  size = each(1..9)
  for start in 0..8 by size {
    transfers.write(start, edit ring[start..min(start + size, 8)], slot => sources[slot].bytes)
  }

  expect ring.utf8() == "abcefhih"
}

test "long rows and runs are copied as they would be a byte at a time" (seed: u32) {
  var rng = random.new(seed), transfers = Transfers.new(), plain = List<u8>()
  source = rng.bytes(16_000)
  for slot in 0..6 {
    row_size = rng.between(1, 1 << rng.below(13))
    pitch = row_size + if rng.chance(0.5) { 0 } else { rng.below(100) }
    gap = if rng.chance(0.5) { 0 } else { rng.below(1000) }
    position = rng.below(100)
    start = plain.size
    for row in 0..rng.between(1, 3) {
      for at in 0..pitch {
        plain.push(if at < row_size { source[position + row * (row_size + gap) + at] } else { 0 })
      }
    }

    transfers.add(transfer(Slot(slot), position, start, plain.size, row_size, pitch, gap))
    plain.grow_by(rng.below(3), 0)
  }

  var ring = List.filled(plain.size, u8(0))
  size = rng.between(50, 1 << rng.between(6, 15))
  ring.parallel_chunks(
    size,
    (start, edit window) => transfers.write(start, edit window, _ => source[..]),
  )
  expect ring == plain
}
