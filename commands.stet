// What passes between a streamer and a card.

pub module

import ./assets { BufferRange, Image, Rectangle }
import ./ring

pub type Alignment = ring.Alignment

pub type Fence = ring.Fence

// The alignments that a card requires in the ring, each a power of two. The defaults for images are
// Direct3D 12's.
pub data Alignments {
  row_pitch: Alignment = 256,
  image_offset: Alignment = 512,
  buffer_offset: Alignment = 4,
}

// Copies rows of blocks into an image. They begin at `ring_offset`, and are `row_pitch` apart.
pub data ImageCopy {
  image: Image,

  // The texels that it writes. They never go past the image's edge, even where the last blocks do.
  rectangle: Rectangle,

  // Which of the image's rows of blocks the rectangle is in.
  first_row: Size,
  row_count: Size,
  ring_offset: Size,
  row_pitch: Size,
}

// Fills a range of a buffer with the bytes at `ring_offset`.
pub data BufferCopy { range: BufferRange, ring_offset: Size }

pub type Command = copy_image(ImageCopy) | copy_buffer(BufferCopy)

// The card has to be given every batch, in order, and reports `fence` when it has run the commands.
pub data Batch { fence: Fence, commands: List<Command> }

// The bytes in each of the command's rows, without padding.
pub fn ImageCopy.row_size(self) -> Size { @image.format.row_size(@rectangle.width) }

pub fn Command.ring_offset(self) -> Size {
  match self {
    :copy_image(rows) => rows.ring_offset
    :copy_buffer(bytes) => bytes.ring_offset
  }
}

// The bytes of the ring that the command takes up, including its rows' padding.
pub fn Command.size(self) -> Int {
  match self {
    :copy_image(rows) => rows.row_count * rows.row_pitch
    :copy_buffer(bytes) => bytes.range.size
  }
}

pub fn Batch.size(self) -> Int { @commands.sum(command => command.size()) }
