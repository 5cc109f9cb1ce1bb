import random

test "a copy of any size is exact" {
  var rng = random.new(1)
  size = each(0, line, ahead + line, long_run, long_run + stream_count * turn, 3 * long_run + 500)
    + each(-1, 0, 1)
  source = rng.bytes(max(size, 0))
  var target = List.filled(source.size, u8(0))
  copy_bytes(source, edit target, next: "x")
  expect target == source
}
