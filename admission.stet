// Whether `add` can accept an asset.

part of staging

// Checks that the asset fits, and then holds its places on the card for `slot`, so that no other
// asset can go there. Returns what `check_fit` does. A refusal holds nothing.
inline fn Streamer.check_and_hold(edit self, asset: Asset, slot: Slot) -> Size fails Refusal {
  largest_pitch = check_fit(asset, @options)
  @destinations.hold(asset.parts, slot) catch taken {
    fail :overlaps(
      if taken.owner == slot { asset.id } else { @jobs.at(taken.owner).upload.asset.id }
    )
  }

  largest_pitch
}

// Refuses an asset that could never be staged with these options, because of its rectangles, rows,
// offsets or number of bytes. Returns the largest pitch of its rows.
fn check_fit(asset: Asset, options: Options) -> Size fails Refusal {
  claim succeeds == fits(asset, options)
  claim if succeeds {
    every part in asset.parts { rules.row_pitch(part, options.alignments) <= result }
  }

  pitch_limit = min(options.frame_allowance, options.ring_size - options.reserve)
  var bytes_left = asset.bytes.size, largest_pitch: Size = 0
  for index, part in asset.parts {
    invariant bytes_left == asset.bytes.size - part_start(asset, index) and bytes_left >= 0

    if part is :region(region) and region.fault() is some(fault) { fail :bad_rectangle(fault) }

    // Such a row could never be staged, and would hold up everything behind it.
    pitch = row_layout(part, options.alignments).pitch
    if pitch > pitch_limit { fail :row_too_large(pitch) }
    largest_pitch = max(largest_pitch, pitch)

    if part is :range(range) and range.offset + range.size > Size.largest() {
      fail :offset_too_large
    }

    // Later parts can only need more bytes, so it's right to refuse the asset here.
    proof rules.parts_are_in_order(asset, index + 1, asset.parts.size)
    if part.unchecked_size() > bytes_left { fail :wrong_size }
    bytes_left -= part.unchecked_size()
  }

  if bytes_left > 0 { fail :wrong_size }
  largest_pitch
}
