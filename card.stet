// A simulated graphics card. Like a real one, it reads the ring when it runs a command and not when
// it's given one, so space that's reused too soon ends up as wrong bytes on the card.

pub module

import ./assets { Asset, Image, Part, Surface }
import ./commands { Alignments, Batch, BufferCopy, Command, Fence, ImageCopy }

// Why the card refused a batch, with the fence that it expected or the position of the bad command.
pub type CardFault =
  | wrong_fence(Fence)
  | misaligned(Size)
  | outside_ring(Size)
  | bad_destination(Size)
  | bad_rectangle(Size)

CardFault is Shown {
  fn text(self) -> Text {
    match self {
      :wrong_fence(expected) => "the next batch should have fence {expected}"
      :misaligned(command) => "command {command} has a wrong offset or pitch for this card"
      :outside_ring(command) => "command {command} reads past the end of the ring"
      :bad_destination(command) => "command {command} doesn't match anything created on the card"
      :bad_rectangle(command) => "command {command} has a rectangle that breaks the rules"
    }
  }
}

type StoredImage { image: Image, bytes: List<u8> }
type Work = run(Command) | signal(Fence)

pub type Card {
  ring_size: Size,
  alignments: Alignments,
  images: Map<Surface, StoredImage> = Map(),
  buffers: Map<Int, List<u8>> = Map(),
  queue: Deque<Work> = Deque(),

  // How many bytes of the first command in the queue have been transferred.
  progress: Int = 0,
  submitted: Fence = 0,

  // The fence of the last batch that the card has finished.
  pub readonly completed: Fence = 0,
}

pub fn Card.new(ring_size: Size, alignments: Alignments = Alignments {}) -> Card {
  Card { ring_size, alignments }
}

// Makes room for these parts, filled with zeros. A buffer grows as needed and keeps its bytes. An
// image replaces one of another shape, so call this after the streamer has accepted the asset, and
// after the fence of any asset that was canceled there.
pub fn Card.create(edit self, parts: [Part]) {
  for part in parts {
    match part {
      :image(image) => if not @has_image(image) {
        @images[image.surface] = StoredImage { image, bytes: List.filled(image.size(), u8(0)) }
      }
      :range(range) => {
        @buffers.get_or_insert(range.buffer, []).grow_to(range.offset + range.size, 0)
      }
    }
  }
}

// The bytes that a part holds now, without padding, or none if it hasn't been created.
pub fn Card.contents(self, part: Part) -> [u8]? {
  match part {
    :image(image) => if @has_image(image) {
      (try @images.get(image.surface)).bytes[..]
    } else {
      none
    }
    :range(range) => (try @buffers.get(range.buffer)).slice(range.offset, range.offset + range.size)
  }
}

// Whether every byte of the asset is in its place.
pub fn Card.holds(self, asset: Asset) -> Bool {
  var position = 0
  for part in asset.parts {
    stored = @contents(part) else return false
    if asset.bytes.value.slice(position, position + stored.size) != stored { return false }
    position += stored.size
  }

  position == asset.bytes.size
}

// Queues a batch. If anything in it breaks the card's rules, none of it is queued.
pub fn Card.submit(edit self, batch: Batch) fails CardFault {
  if batch.fence != @submitted + 1 { fail :wrong_fence(@submitted + 1) }
  for index, command in batch.commands {
    if command is :copy_image(rows) and rows.image.fault_in(rows.rectangle) is not none {
      fail :bad_rectangle(index)
    }

    if not @is_aligned(command) { fail :misaligned(index) }
    if not @is_in_ring(command) { fail :outside_ring(index) }
    if not @has_destination(command) { fail :bad_destination(index) }
  }

  for command in batch.commands { @queue.push_back(:run(command)) }
  @queue.push_back(:signal(batch.fence))
  @submitted = batch.fence
}

// Lets time pass, in which the card transfers up to `bandwidth` bytes of the ring, counting
// padding. It may stop anywhere, even within a row.
pub fn Card.run(edit self, ring: [u8], bandwidth: Size) {
  require ring.size == @ring_size

  var left = bandwidth
  while @queue.first() is some(work) {
    decreases @queue.size

    match work {
      :signal(fence) => @completed = fence
      :run(command) => {
        reached = min(@progress + left, command.size())
        match command {
          :copy_image(rows) => @copy_to_image(ring, rows, @progress, reached)
          :copy_buffer(bytes) => @copy_to_buffer(ring, bytes, @progress, reached)
        }

        left -= reached - @progress
        @progress = reached
        if reached < command.size() { return }
      }
    }

    @progress = 0
    @queue.pop_front()
  }
}

// Transfers the command's bytes at positions `from..to`, and drops those that are padding.
fn Card.copy_to_image(edit self, ring: [u8], rows: ImageCopy, from: Int, to: Int) {
  edit stored = @images.get(rows.image.surface) else panic("submit checked the destination")
  if stored.image != rows.image { panic("an image was replaced while a copy to it was queued") }
  row_size = rows.row_size()
  corner = rows.image.position_of(rows.rectangle.x, rows.rectangle.y)
  stride = rows.image.row_size()
  for row in from / rows.row_pitch..to.ceil_div(rows.row_pitch) {
    row_start = row * rows.row_pitch
    left = max(from - row_start, 0)
    right = min(to - row_start, row_size)
    if left >= right { continue }
    source = ring[rows.ring_offset + row_start..][left..right]
    stored.bytes[corner + row * stride..][left..right].copy_from(source)
  }
}

fn Card.copy_to_buffer(edit self, ring: [u8], bytes: BufferCopy, from: Int, to: Int) {
  edit stored = @buffers.get(bytes.range.buffer) else panic("submit checked the destination")
  stored[bytes.range.offset..][from..to].copy_from(ring[bytes.ring_offset..][from..to])
}

fn Card.is_aligned(self, command: Command) -> Bool {
  match command {
    :copy_image(rows) => rows.ring_offset % @alignments.image_offset == 0
      and rows.row_pitch % @alignments.row_pitch == 0
      and rows.row_pitch >= rows.row_size()
    :copy_buffer(bytes) => bytes.ring_offset % @alignments.buffer_offset == 0
  }
}

fn Card.is_in_ring(self, command: Command) -> Bool {
  room = @ring_size - command.ring_offset()
  match command {
    :copy_image(rows) => i128(rows.row_count) * rows.row_pitch <= room
    :copy_buffer(bytes) => bytes.range.size <= room
  }
}

fn Card.has_destination(self, command: Command) -> Bool {
  match command {
    :copy_image(rows) => @has_image(rows.image)
      and rows.first_row == rows.rectangle.y / rows.image.format.block_height
      and rows.row_count == rows.image.format.row_count(rows.rectangle.height)
    :copy_buffer(bytes) => @contents(:range(bytes.range)) is not none
  }
}

fn Card.has_image(self, image: Image) -> Bool { @images.get(image.surface)?.image == image }
