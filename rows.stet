// A part's rows: how they lie in its bytes and in the ring, and the commands that copy them.

import ./assets { BufferRange, Image, Part, Rectangle, Region }
import ./commands { Alignments, BufferCopy, Command, ImageCopy }
import ./ring { Placement, RowLayout }
import ./rules

// A buffer is treated as rows of one byte, so that it can be split anywhere and has no padding.
pub inline fn row_layout(part: Part, alignments: Alignments) -> RowLayout {
  claim result.size == rules.row_size(part) and result.pitch < result.size + alignments.row_pitch
  claim result.pitch == rules.row_pitch(part, alignments)
  claim if part is :range(_) {
    result.alignment == alignments.buffer_offset
  } else {
    result.alignment == alignments.image_offset and result.pitch % alignments.row_pitch == 0
  }

  match part {
    :image(image) => padded_rows(image.row_size(), alignments)
    :region(region) => padded_rows(region.row_size(), alignments)
    :range(_) => RowLayout { size: 1, pitch: 1, alignment: alignments.buffer_offset }
  }
}

inline fn padded_rows(size: Size, alignments: Alignments) -> RowLayout {
  RowLayout { size, pitch: size.round_up(alignments.row_pitch), alignment: alignments.image_offset }
}

pub inline fn row_count(part: Part) -> Size {
  claim result == rules.row_count(part)

  match part {
    :image(image) => image.row_count()
    :region(region) => region.row_count()
    :range(range) => range.size
  }
}

// Where the first row is in the part's bytes, and how far apart the rows are.
pub inline fn source_rows(part: Part) -> (Size, Size) {
  claim result.0 == rules.corner(part) and result.1 == rules.stride(part)

  match part {
    :image(image) => (0, image.row_size())
    :region(region) => (region.corner(), region.stride())
    :range(_) => (0, 1)
  }
}

// Each case is pushed by itself, which builds it in place.
pub inline fn push_command(
  edit commands: List<Command>,
  part: Part,
  first_row: Size,
  placed: Placement,
  row_pitch: Size,
) {
  claim commands.last() is some(added)
    and commands == old commands + [added]
    and added.ring_offset() == placed.offset
    and rules.first_row(added, part) == first_row
    and rules.rows_in(added) == placed.row_count
    and rules.is_for(added, part)
    and if added is :copy_image(rows) { rows.row_pitch == row_pitch }

  match part {
    :image(image) => {
      commands.push(:copy_image(copy_of(image, image.rectangle(), first_row, placed, row_pitch)))
    }
    :region(Region { image, rectangle, .. }) => {
      commands.push(:copy_image(copy_of(image, rectangle, first_row, placed, row_pitch)))
    }
    :range(whole) => {
      range = BufferRange { ..whole, offset: whole.offset + first_row, size: placed.row_count }
      commands.push(:copy_buffer(BufferCopy { range, ring_offset: placed.offset }))
    }
  }
}

// The command for the rows of `whole` that were placed, which follow its first `rows_before`.
inline fn copy_of(
  image: Image,
  whole: Rectangle,
  rows_before: Size,
  placed: Placement,
  row_pitch: Size,
) -> ImageCopy {
  block_height = image.format.block_height
  y = whole.y + rows_before * block_height

  // The last row of blocks may reach past the image's edge.
  height = min(placed.row_count * block_height, whole.y + whole.height - y)
  ImageCopy {
    image,
    rectangle: Rectangle { ..whole, y, height },
    first_row: whole.y / block_height + rows_before,
    row_count: placed.row_count,
    ring_offset: placed.offset,
    row_pitch,
  }
}
