const sources: List<Text> = ["abcdefghij", "KLMNOP"]

fn transfer(
  slot: Slot,
  position: Size,
  start: Size,
  end: Size,
  row_size: Size = 1,
  pitch: Size = 1,
) -> Transfer {
  Transfer { slot, position, start, end, row_size, pitch }
}

test "rows are padded, wherever the ring is divided into windows" {
  var transfers = Transfers.new(), ring = List.filled(20, u8('.'))
  transfers.add(transfer(0, 0, 6, 8))
  transfers.add(transfer(0, 2, 8, 10))
  transfers.add(transfer(0, 4, 10, 20, row_size: 3, pitch: 5))
  transfers.add(transfer(1, 1, 0, 2))
  transfers.add(transfer(1, 3, 3, 5))
  expect transfers.list.size == 4

  size = each(1..15)
  for (first, last) in [(6, 20), (0, 5)] {
    for start in first..last by size {
      transfers.write(start, edit ring[start..min(start + size, last)], slot => sources[slot].bytes)
    }
  }

  expect ring.utf8() == "LM.NO.abcdefg..hij.."
}
