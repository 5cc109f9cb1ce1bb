// Streams textures and meshes to a graphics card through one staging ring.
//
// Add assets at any time. In each frame, give the card the batch that `stage` returns, and pass the
// last fence that the card has reported to `collect`, which announces the assets that are ready.

pub module

import ./assets { Asset }
import ./commands { Alignments, Batch, Fence }
import ./ring { Ring }
import ./upload { Upload, row_layout }

pub data Options {
  ring_size: Size,

  // The most bytes to stage in one frame, counting the rows' padding.
  frame_allowance: Size,
  alignments: Alignments = Alignments {},
} where ring_size >= 1 and frame_allowance >= 1

// Why an asset wasn't added.
pub type Refusal = wrong_size | row_too_large(Size)

Refusal is Shown {
  fn text(self) -> Text {
    match self {
      :wrong_size => "the asset doesn't have exactly the bytes that its parts need"
      :row_too_large(pitch) => "a padded row of {pitch} bytes is over frame_allowance or ring_size"
    }
  }
}

pub data FrameWentBack { frame: Size, latest: Size }

FrameWentBack is Shown {
  fn text(self) -> Text { "frame {@frame} can't be staged after frame {@latest}" }
}

pub data UnknownFence { fence: Fence }

UnknownFence is Shown {
  fn text(self) -> Text { "no batch has been given fence {@fence}" }
}

// An asset that's wholly staged, and waits for the card to reach `fence`.
type InFlight { asset: Asset, fence: Fence }

pub type Streamer {
  pub readonly options: Options,
  ring: Ring,
  waiting: Deque<Upload> = Deque(),
  in_flight: Deque<InFlight> = Deque(),
  last_fence: Fence = 0,
  frame: Size = 0,
  allowance_left: Size,
}

pub fn Streamer.new(options: Options) -> Streamer {
  Streamer { options, ring: Ring.new(options.ring_size), allowance_left: options.frame_allowance }
}

// The ring's bytes, which the commands' offsets refer to.
pub fn Streamer.memory(self) -> [u8] { @ring.memory }

// Whether every asset that was added has been announced.
pub fn Streamer.is_idle(self) -> Bool { @waiting.is_empty() and @in_flight.is_empty() }

// Queues an asset, and copies none of it yet. A refusal changes nothing.
pub fn Streamer.add(edit self, take asset: Asset) fails Refusal {
  check_fit(asset, @options)
  @waiting.push_back(Upload.new(asset))
}

// Copies this frame's share of the waiting assets into the ring, and returns the batch for the
// card, or none if nothing could be staged. Calls for the same frame share one allowance.
pub fn Streamer.stage(edit self, frame: Size) -> Batch? fails FrameWentBack {
  if frame < @frame { fail FrameWentBack { frame, latest: @frame } }
  if frame > @frame { @allowance_left = @options.frame_allowance }
  @frame = frame

  var batch = Batch { fence: @last_fence + 1, commands: [] }
  in_flight_before = @in_flight.size
  while edit @waiting.first() is some(upload) {
    if not upload.stage(edit @ring, edit batch, edit @allowance_left, @options.alignments) { break }
    @in_flight.push_back(InFlight { asset: @waiting.remove(0).into_asset(), fence: batch.fence })
  }

  // An asset with no bytes has no commands, but still needs a fence to be announced by.
  if batch.commands.is_empty() and @in_flight.size == in_flight_before { return none }
  @last_fence = batch.fence
  batch
}

// Takes the last fence that the card has reported. It frees the space of the batches up to that
// one, and returns the assets that are now ready to use, in the order that they arrived.
pub fn Streamer.collect(edit self, completed: Fence) -> List<Asset> fails UnknownFence {
  // A card that has crashed may report a huge number. Believing it would announce assets that never
  // arrived.
  if not 0 <= completed <= @last_fence { fail UnknownFence { fence: completed } }
  @ring.release(completed)

  var ready = List<Asset>()
  while @in_flight.first() is some(oldest) and oldest.fence <= completed {
    ready.push(@in_flight.remove(0).asset)
  }

  ready
}

fn check_fit(asset: Asset, options: Options) fails Refusal {
  var bytes_left = asset.bytes.size
  for part in asset.parts {
    // Such a row could never be staged, and would hold up everything behind it.
    pitch = row_layout(part, options.alignments).pitch
    if pitch > min(options.frame_allowance, options.ring_size) { fail :row_too_large(pitch) }

    if part.size() > bytes_left { fail :wrong_size }
    bytes_left -= part.size()
  }

  if bytes_left > 0 { fail :wrong_size }
}
