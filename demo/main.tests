import system { FakeLog, FakeStdout }

test "the signpost and the castle overtake the mountains, and nothing is late" {
  var stdout = FakeStdout.new()
  code = with Console = edit stdout, Log = FakeLog.new() { main() }
  expect code == 0

  printed = stdout.out.utf8_lossy()
  expect not printed.contains("late:")
  expect printed.lines().filter(line => line.contains("ready:")) == [
    "frame 02  ready: signpost",
    "frame 05  ready: castle",
    "frame 09  ready: mountains",
    "frame 12  ready: forest",
  ]
}

test "a request that's refused doesn't wipe the texture that's on its way to the same place" {
  var streamer = Streamer.new(options), card = Card.new(options.ring_size, options.alignments)
  surface = Surface { texture: Scenery.signpost.id }
  base = Image { surface, format: bc7, width: 16, height: 16 }
  preview = Asset.texture(99, noise(base.size()), base)
  streamer.add(preview, :background)
  card.create(preview.parts)
  while streamer.stage(0) is some(batch) { card.submit(batch) }
  card.run(streamer.memory(), bandwidth)

  expect request(edit streamer, edit card, :signpost, :background) fails :overlaps(99)
  expect streamer.collect(card.completed) == [preview]
  expect card.holds(preview)
}

test "a request that the card has no room for is taken back, and can be made again" {
  var streamer = Streamer.new(options), card = Card.new(options.ring_size, options.alignments)
  surface = Surface { texture: Scenery.signpost.id }
  base = Image { surface, format: bc7, width: 16, height: 16 }
  preview = Asset.texture(99, noise(base.size()), base)
  streamer.add(preview, :background)
  card.create(preview.parts)
  while streamer.stage(0) is some(batch) { card.submit(batch) }
  _ = streamer.cancel(99)

  expect request(edit streamer, edit card, :signpost, :background) fails :still_copying(_)
  expect streamer.is_idle()
  card.run(streamer.memory(), bandwidth)
  expect request(edit streamer, edit card, :signpost, :background) succeeds
}
