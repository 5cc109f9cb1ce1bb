// A simulated graphics card. Like a real one, it reads the ring when it runs a command and not when
// it's given one, so space that's reused too soon ends up as wrong bytes on the card.

pub module

import ./assets { Asset, BufferRange, Image, Part, Region, Surface }
import ./commands { Alignments, Batch, BufferCopy, Command, Fence, ImageCopy }

// Why the card refused a batch, with the fence that it expected or the position of the bad command.
pub type CardFault =
  | wrong_fence(Fence)
  | misaligned(Size)
  | outside_ring(Size)
  | bad_destination(Size)
  | bad_rectangle(Size)

CardFault is Shown {
  fn text(self) -> Text {
    match self {
      :wrong_fence(expected) => "the next batch should have fence {expected}"
      :misaligned(command) => "command {command} has a wrong offset or pitch for this card"
      :outside_ring(command) => "command {command} reads past the end of the ring"
      :bad_destination(command) => "command {command} doesn't match anything created on the card"
      :bad_rectangle(command) => "command {command} has a rectangle that breaks the rules"
    }
  }
}

// Why the card made no room. `other_image` has the surface where a region's image isn't the one
// that's there.
pub type RoomRefusal = other_image(Surface) | still_copying(UnfinishedCopy)

// A surface whose image can't be replaced yet, and the last batch that has a copy to it.
pub data UnfinishedCopy { surface: Surface, fence: Fence }

RoomRefusal is Shown {
  fn text(self) -> Text {
    match self {
      :other_image(surface) => "{name_of(surface)} has an image of another format or size"
      :still_copying(UnfinishedCopy { surface, fence }) => {
        "{name_of(surface)} has a copy to it that's unfinished, so wait for fence {fence}"
      }
    }
  }
}

fn name_of(surface: Surface) -> Text {
  "texture {surface.texture}, level {surface.level}, layer {surface.layer}"
}

// `last_fence` is that of the last batch with a copy to the image.
type StoredImage {
  image: Image,
  bytes: List<u8>,
  unfinished_copies: Int = 0,
  last_fence: Fence = 0,
}

type Work = run(Command) | signal(Fence)

pub type Card {
  ring_size: Size,
  alignments: Alignments,
  images: Map<Surface, StoredImage> = Map(),
  buffers: Map<Int, List<u8>> = Map(),
  queue: Deque<Work> = Deque(),

  // How many bytes of the first command in the queue have been transferred.
  progress: Int = 0,
  submitted: Fence = 0,

  // The fence of the last batch that the card has finished.
  pub readonly completed: Fence = 0,
}
  // An image is never replaced while a copy to it is unfinished.
  claim every work in @queue {
    if work is :run(:copy_image(rows)) { @images.get(rows.image.surface)?.image == rows.image }
  }
  claim every surface, stored in @images {
    stored.unfinished_copies == @queue.count(work => work.is_copy_to(surface))
  }

pub fn Card.new(ring_size: Size, alignments: Alignments = Alignments {}) -> Card {
  Card { ring_size, alignments }
}

// Makes room for these parts, filled with zeros. A buffer grows as needed and keeps its bytes. A
// region gets its whole image if the surface has none, and never replaces one. A whole image
// replaces one of another shape, unless a copy to that is unfinished, so call this after the
// streamer has accepted the asset. A refusal changes nothing, for any part.
pub fn Card.create(edit self, parts: [Part]) fails RoomRefusal {
  claim if fails { identical(self, old self) }

  // An image keeps its shape and its bytes, unless a whole image of another shape is asked for.
  claim every surface, stored in old @images {
    identical(@images.get(surface), some(stored)) or any part in parts {
      part is :image(whole) and whole.surface == surface and whole != stored.image
    }
  }

  // Nor is one with an unfinished copy replaced and then put back in its old shape.
  claim every surface, stored in old @images {
    stored.unfinished_copies == 0 or identical(@images.get(surface), some(stored))
  }

  for surface, image in @images_to_make(parts) { @images[surface] = blank(image) }
  for part in parts {
    :range(range) = part else continue
    @buffers.get_or_insert(range.buffer, []).grow_to(range.offset + range.size, 0)
  }
}

// A copy of the bytes that a part holds now, without padding, or none if there's no such place on
// the card. For a region, they're its rectangle's own rows.
pub fn Card.contents(self, part: Part) -> List<u8>? {
  match part {
    :image(image) => copy (try @image_bytes(image))
    :region(region) => @region_bytes(region)
    :range(range) => copy (try @range_bytes(range))
  }
}

// Whether every byte of the asset is in its place. Of a picture, only the rectangle's are meant.
pub fn Card.holds(self, asset: Asset) -> Bool {
  var position = 0
  for part in asset.parts {
    if part is :region(region) and region.fault() is not none { return false }
    bytes = asset.bytes.value.slice(position, position + part.size()) else return false
    is_there = match part {
      :image(image) => @image_bytes(image) == bytes
      :region(region) =>
        @region_bytes(region) == gather_rows(region, bytes[region.corner()..], region.stride())
      :range(range) => @range_bytes(range) == bytes
    }

    if not is_there { return false }
    position += bytes.size
  }

  position == asset.bytes.size
}

// Queues a batch. If anything in it breaks the card's rules, none of it is queued.
pub fn Card.submit(edit self, batch: Batch) fails CardFault {
  if batch.fence != @submitted + 1 { fail :wrong_fence(@submitted + 1) }
  for index, command in batch.commands {
    if command is :copy_image(rows) and rows.image.fault_in(rows.rectangle) is not none {
      fail :bad_rectangle(index)
    }

    if not @is_aligned(command) { fail :misaligned(index) }
    if not @is_in_ring(command) { fail :outside_ring(index) }
    if not @has_destination(command) { fail :bad_destination(index) }
  }

  for command in batch.commands {
    invariant every other in batch.commands {
      if other is :copy_image(rows) { @images.get(rows.image.surface)?.image == rows.image }
    }

    @queue.push_back(:run(command))
    if command is :copy_image(rows) {
      edit stored = @images[rows.image.surface]
      stored.unfinished_copies += 1
      stored.last_fence = batch.fence
    }
  }

  @queue.push_back(:signal(batch.fence))
  @submitted = batch.fence
}

// Lets time pass, in which the card transfers up to `bandwidth` bytes of the ring, counting
// padding. It may stop anywhere, even within a row.
pub fn Card.run(edit self, ring: [u8], bandwidth: Size) {
  require ring.size == @ring_size

  var left = bandwidth
  while @queue.first() is some(work) {
    decreases @queue.size

    match work {
      :signal(fence) => @completed = fence
      :run(command) => {
        reached = min(@progress + left, command.size())
        match command {
          :copy_image(rows) => @copy_to_image(ring, rows, @progress, reached)
          :copy_buffer(bytes) => @copy_to_buffer(ring, bytes, @progress, reached)
        }

        left -= reached - @progress
        @progress = reached
        if reached < command.size() { return }
        if command is :copy_image(rows) { @images[rows.image.surface].unfinished_copies -= 1 }
      }
    }

    @progress = 0
    @queue.pop_front()
  }
}

// Returns the new image for each surface that needs one. It judges the parts in order, each as if
// those before it had been made.
inline fn Card.images_to_make(self, parts: [Part]) -> Map<Surface, Image> fails RoomRefusal {
  claim if succeeds {
    every surface, stored in @images {
      not result.has(surface) or stored.may_give_way_to(surface, parts)
    }
  }

  var planned = Map<Surface, Image>()
  for part in parts {
    invariant every surface, stored in @images {
      not planned.has(surface) or stored.may_give_way_to(surface, parts)
    }

    image = match part {
      :image(whole) => whole
      :region(region) => region.image
      :range(_) => continue
    }

    surface = image.surface
    present = planned.get(surface) else @images.get(surface)?.image
    if present == image { continue }
    if part is :region(_) and present is not none { fail :other_image(surface) }
    if @images.get(surface) is some(stored) and stored.unfinished_copies > 0 {
      fail :still_copying(UnfinishedCopy { surface, fence: stored.last_fence })
    }

    planned[surface] = image
  }

  planned
}

fn blank(image: Image) -> StoredImage {
  StoredImage { image, bytes: List.filled(image.size(), u8(0)) }
}

fn Card.image_bytes(self, image: Image) -> [u8]? {
  if @has_image(image) { (try @images.get(image.surface)).bytes[..] } else { none }
}

fn Card.region_bytes(self, region: Region) -> List<u8>? {
  Region { image, rectangle, .. } = region
  if region.fault() is not none { return none }
  stored = (try @image_bytes(image))[image.position_of(rectangle.x, rectangle.y)..]
  gather_rows(region, stored, stride: image.row_size())
}

// The region's rows, end to end, from bytes that begin with the first one.
fn gather_rows(region: Region, bytes: [u8], stride: Size) -> List<u8> {
  var rows = List<u8>()
  for row in 0..region.row_count() { rows.extend(bytes[row * stride..][..region.row_size()]) }
  rows
}

fn Card.range_bytes(self, range: BufferRange) -> [u8]? {
  (try @buffers.get(range.buffer)).slice(range.offset, range.offset + range.size)
}

// Transfers the command's bytes at positions `from..to`, and drops those that are padding.
fn Card.copy_to_image(edit self, ring: [u8], rows: ImageCopy, from: Int, to: Int) {
  // By Card's first claim, the surface still has the command's image.
  edit stored = @images.get(rows.image.surface) else panic("submit checked the destination")
  row_size = rows.row_size()
  corner = rows.image.position_of(rows.rectangle.x, rows.rectangle.y)
  stride = rows.image.row_size()
  for row in from / rows.row_pitch..to.ceil_div(rows.row_pitch) {
    row_start = row * rows.row_pitch
    left = max(from - row_start, 0)
    right = min(to - row_start, row_size)
    if left >= right { continue }
    source = ring[rows.ring_offset + row_start..][left..right]
    stored.bytes[corner + row * stride..][left..right].copy_from(source)
  }
}

fn Card.copy_to_buffer(edit self, ring: [u8], bytes: BufferCopy, from: Int, to: Int) {
  edit stored = @buffers.get(bytes.range.buffer) else panic("submit checked the destination")
  stored[bytes.range.offset..][from..to].copy_from(ring[bytes.ring_offset..][from..to])
}

fn Card.is_aligned(self, command: Command) -> Bool {
  match command {
    :copy_image(rows) => rows.ring_offset % @alignments.image_offset == 0
      and rows.row_pitch % @alignments.row_pitch == 0
      and rows.row_pitch >= rows.row_size()
    :copy_buffer(bytes) => bytes.ring_offset % @alignments.buffer_offset == 0
  }
}

fn Card.is_in_ring(self, command: Command) -> Bool {
  room = @ring_size - command.ring_offset()
  match command {
    :copy_image(rows) => i128(rows.row_count) * rows.row_pitch <= room
    :copy_buffer(bytes) => bytes.range.size <= room
  }
}

fn Card.has_destination(self, command: Command) -> Bool {
  match command {
    :copy_image(rows) => @has_image(rows.image)
      and rows.first_row == rows.rectangle.y / rows.image.format.block_height
      and rows.row_count == rows.image.format.row_count(rows.rectangle.height)
    :copy_buffer(bytes) => @range_bytes(bytes.range) is not none
  }
}

fn Card.has_image(self, image: Image) -> Bool { @images.get(image.surface)?.image == image }

spec fn Work.is_copy_to(self, surface: Surface) -> Bool {
  self is :run(:copy_image(rows)) and rows.image.surface == surface
}

// No copy to the image is unfinished, and one of the parts is a whole image of another shape for
// its surface.
spec fn StoredImage.may_give_way_to(self, surface: Surface, parts: [Part]) -> Bool {
  @unfinished_copies == 0 and any part in parts {
    part is :image(whole) and whole.surface == surface and whole != @image
  }
}
