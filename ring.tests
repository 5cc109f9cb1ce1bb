import ./transfers { Transfer }

const bytes = RowLayout { size: 1, pitch: 1, alignment: 1 }
const padded = RowLayout { size: 3, pitch: 4, alignment: 8 }

fn Ring.place_bytes(edit self, count: Size, fence: Int, keep_free: Size = 0) -> Placement? {
  @place(count, bytes, keep_free, Fence(fence))
}

test "rows are padded, and start at an aligned offset" {
  var ring = Ring.new(32)
  _ = ring.place_bytes(1, fence: 1)
  expect ring.place(2, padded, 0, Fence(1)) == Placement { offset: 8, row_count: 2 }
  expect ring.free_size() == 16
}

test "a full ring takes nothing until a fence passes" {
  var ring = Ring.new(16)
  expect ring.place_bytes(10, fence: 1) == Placement { offset: 0, row_count: 10 }
  expect ring.place_bytes(10, fence: 2) == Placement { offset: 10, row_count: 6 }
  ring.release(Fence(0))
  expect ring.place_bytes(1, fence: 3) is none
  ring.release(Fence(1))
  expect ring.place_bytes(99, fence: 3) == Placement { offset: 0, row_count: 10 }
  expect ring.free_size() == 0
}

test "a row isn't split at the end of the ring" {
  var ring = Ring.new(19)
  _ = ring.place_bytes(8, fence: 1)
  _ = ring.place_bytes(7, fence: 2)
  ring.release(Fence(1))
  expect ring.place(3, padded, 0, Fence(3)) == Placement { offset: 0, row_count: 2 }
}

test "an idle ring is in one piece again" {
  var ring = Ring.new(16)
  _ = ring.place_bytes(9, fence: 1)
  ring.release(Fence(1))
  expect ring.place_bytes(16, fence: 2) == Placement { offset: 0, row_count: 16 }
}

test "the space to keep free may lie on both sides of the wrap" {
  var ring = Ring.new(16)
  _ = ring.place_bytes(2, fence: 1)
  _ = ring.place_bytes(2, fence: 2)
  ring.release(Fence(1))
  expect ring.place_bytes(99, fence: 3, keep_free: 5) == Placement { offset: 4, row_count: 9 }
  expect ring.place_bytes(1, fence: 3, keep_free: 5) is none
  expect ring.free_size() == 5
}

test "a batch has one span on each side of the wrap, and only those are filled in" {
  var ring = Ring.new(8)
  for fence in [1, 2, 3] { _ = ring.place_bytes(2, fence) }
  ring.release(Fence(1))
  for _ in 0..3 { _ = ring.place_bytes(1, fence: 4) }
  var transfers = Transfers.new()
  transfers.add(Transfer.solid(0, 0, 6, 2))
  transfers.add(Transfer.solid(0, 2, 0, 1))
  ring.fill(2, transfers, _ => "abc".bytes)
  expect ring.spans.size == 4 and ring.memory == ['c', 0xcd, 0xcd, 0xcd, 0xcd, 0xcd, 'a', 'b']
}

test "a large span is filled in a window at a time, each with its own offset" {
  var ring = Ring.new(least_shared + 9)
  _ = ring.place_bytes(3, fence: 1)
  _ = ring.place_bytes(least_shared + 5, fence: 2)
  source = List.filled_by(least_shared + 5, at => u8(at % 251))
  var transfers = Transfers.new()
  transfers.add(Transfer.solid(0, 0, 3, source.size))
  ring.fill(1, transfers, _ => source[..])
  expect ring.memory[3..][..source.size] == source[..]
  expect ring.memory[2] == 0xcd and ring.memory.last() == 0xcd
}

test "a batch is extended only by bytes that all fit straight after it" {
  var ring = Ring.new(16)
  expect ring.extend(1, 4, 0, Fence(1)) is none
  _ = ring.place_bytes(3, fence: 1)
  expect ring.extend(1, 4, 0, Fence(2)) is none
  expect ring.extend(13, 4, 0, Fence(1)) is none and ring.extend(12, 4, 1, Fence(1)) is none
  expect ring.extend(12, 4, 0, Fence(1)) == 4 and ring.free_size() == 0
}
