// What an asset is: its bytes, and the places on the card where they belong.

pub module

import ./rules

// A width or a height in texels. No card comes near the upper end, which is there so that the size
// of any image fits in a Size.
pub type Extent = Int where 1 <= it <= 1 << 24

pub type BlockExtent = Int where 1 <= it <= 255

// A texture format stores each block of texels in `block_size` bytes. In a format that isn't
// compressed, a block is one texel.
pub data Format {
  block_size: BlockExtent,
  block_width: BlockExtent = 1,
  block_height: BlockExtent = 1,
}

pub const r8: Format = Format { block_size: 1 }
pub const rgba8: Format = Format { block_size: 4 }
pub const rgba16: Format = Format { block_size: 8 }
pub const bc1: Format = Format { block_size: 8, block_width: 4, block_height: 4 }
pub const bc7: Format = Format { block_size: 16, block_width: 4, block_height: 4 }

// One mip level of one layer of a texture. The texture's number is the engine's own.
pub data Surface { texture: Int, level: Size = 0, layer: Size = 0 }

// The whole of a surface. Its bytes are rows of blocks, from the top, with no padding.
pub data Image { surface: Surface, format: Format, width: Extent, height: Extent }

// Texels, counted from the top left. Any numbers will do here, since the streamer and the card
// refuse a rectangle that breaks the rules.
pub data Rectangle { x: Int, y: Int, width: Int, height: Int }

pub type RectangleFault =
  | empty
  | outside_image
  | corner_in_block
  | partial_blocks
  | outside_picture
  | picture_corner_in_block

RectangleFault is Shown {
  fn text(self) -> Text {
    match self {
      :empty => "the rectangle's width or height is less than 1"
      :outside_image => "the rectangle doesn't lie inside the image"
      :corner_in_block => "the rectangle's x or y isn't on a block boundary"
      :partial_blocks => "the rectangle ends partway through a block, short of the image's edge"
      :outside_picture => "the rectangle doesn't lie inside the picture that it's cut from"
      :picture_corner_in_block => "the rectangle's corner in its picture isn't on a block boundary"
    }
  }
}

// A rectangle of an image, such as a tile of an atlas. Its corner is on a block boundary, and it's
// whole blocks wide and high, unless it reaches the image's edge. Its bytes are its own rows of
// blocks, with no padding, unless it's cut from a picture. Then they're the whole picture's.
pub data Region { image: Image, rectangle: Rectangle, cut_from: Picture? = none }

// A picture in the image's format, and the rectangle's corner in it, which is on a block boundary.
// Its bytes are laid out as an image's are.
pub data Picture { width: Extent, height: Extent, x: Int, y: Int }

// Part of a buffer, such as a mesh's vertices. The buffer's number is the engine's own.
pub data BufferRange { buffer: Int, offset: Size = 0, size: Size }

pub type Part = image(Image) | region(Region) | range(BufferRange)

// `bytes` has each part's bytes in turn, and nothing else. It's shared and never copied, so the
// caller can keep the asset, to try it again or to choose when its memory is freed.
pub data Asset { id: Int, bytes: Frozen<List<u8>>, parts: List<Part> }

// A texture with its first `level_count` mip levels, largest first.
pub fn Asset.texture(id: Int, take bytes: List<u8>, base: Image, level_count: Size = 1) -> Asset {
  var parts = List<Part>(), image = base
  for _ in 0..level_count {
    parts.push(:image(image))
    image = image.next_level()
  }

  Asset { id, bytes: Frozen.of(bytes), parts }
}

// A mesh whose bytes are its vertices and then its indices.
pub fn Asset.mesh(
  id: Int,
  take bytes: List<u8>,
  vertices: BufferRange,
  indices: BufferRange,
) -> Asset {
  Asset { id, bytes: Frozen.of(bytes), parts: [:range(vertices), :range(indices)] }
}

// The bytes in a row of blocks that's this many texels wide, without padding.
pub fn Format.row_size(self, width: Size) -> Size {
  claim result % @block_size == 0 and just_covers(result / @block_size, @block_width, width)

  width.ceil_div(@block_width) * @block_size
}

pub fn Format.row_count(self, height: Size) -> Size {
  claim just_covers(result, @block_height, height)

  height.ceil_div(@block_height)
}

// The bytes in a row of blocks, without padding.
pub fn Image.row_size(self) -> Size {
  claim result % @format.block_size == 0
    and just_covers(result / @format.block_size, @format.block_width, @width)

  @format.row_size(@width)
}

pub fn Image.row_count(self) -> Size {
  claim just_covers(result, @format.block_height, @height)

  @format.row_count(@height)
}

pub fn Image.size(self) -> Size { @row_size() * @row_count() }

// All of the image's texels.
pub fn Image.rectangle(self) -> Rectangle {
  Rectangle { x: 0, y: 0, width: @width, height: @height }
}

// Why the rectangle can't be written to this image, or none if it can.
pub fn Image.fault_in(self, rectangle: Rectangle) -> RectangleFault? {
  Rectangle { x, y, width, height } = rectangle
  if width < 1 or height < 1 { return :empty }
  if not rectangle.lies_within(@width, @height) { return :outside_image }
  if not @format.has_corner_at(x, y) { return :corner_in_block }
  if width % @format.block_width != 0 and x + width < @width { return :partial_blocks }
  if height % @format.block_height != 0 and y + height < @height { return :partial_blocks }
  none
}

// The position in the image's bytes of the block that has this texel.
pub fn Image.position_of(self, x: Int, y: Int) -> Size {
  y / @format.block_height * @row_size() + x / @format.block_width * @format.block_size
}

// The mip level below this one.
pub fn Image.next_level(self) -> Image {
  Image {
    surface: Surface { ..@surface, level: @surface.level + 1 },
    format: @format,
    width: max(@width / 2, 1),
    height: max(@height / 2, 1),
  }
}

// Why the region would be refused, or none if it keeps the rules.
pub fn Region.fault(self) -> RectangleFault? {
  claim (result is none) == rules.has_valid_rectangle(self)

  if @image.fault_in(@rectangle) is some(fault) { return fault }
  Picture { width, height, x, y } = try @cut_from
  if not Rectangle { ..@rectangle, x, y }.lies_within(width, height) { return :outside_picture }
  if not @image.format.has_corner_at(x, y) { return :picture_corner_in_block }
  none
}

// The bytes in one of the rectangle's rows of blocks. This and the next three are for a region that
// has no fault, and may panic for one that has.
pub fn Region.row_size(self) -> Size { @image.format.row_size(@rectangle.width) }

pub fn Region.row_count(self) -> Size { @image.format.row_count(@rectangle.height) }

// How far apart the rectangle's rows are in the region's bytes.
pub fn Region.stride(self) -> Size {
  @image.format.row_size(@cut_from?.width else @rectangle.width)
}

// Where the rectangle's first row is in the region's bytes.
pub fn Region.corner(self) -> Size {
  Picture { width, height, x, y } = @cut_from else return 0
  Image { ..@image, width, height }.position_of(x, y)
}

// The bytes that the region takes up in its asset, or 0 if it has a fault.
pub fn Region.size(self) -> Size {
  claim never panics
  claim (result == 0) == not rules.has_valid_rectangle(self)

  if @fault() is none { @unchecked_size() } else { 0 }
}

pub fn Part.size(self) -> Size {
  claim never panics
  claim if self is :region(region) and not rules.has_valid_rectangle(region) {
    result == 0
  } else {
    result == rules.byte_count(self)
  }

  if self is :region(region) { region.size() } else { @unchecked_size() }
}

// The size of a part that has no fault. The streamer has already looked for one, and looking again
// would slow it down for small tiles.
internal fn Part.unchecked_size(self) -> Size {
  claim result == rules.byte_count(self)

  match self {
    :image(image) => image.size()
    :region(region) => region.unchecked_size()
    :range(range) => range.size
  }
}

fn Region.unchecked_size(self) -> Size {
  @stride() * @image.format.row_count(@cut_from?.height else @rectangle.height)
}

fn Format.has_corner_at(self, x: Int, y: Int) -> Bool {
  x % @block_width == 0 and y % @block_height == 0
}

fn Rectangle.lies_within(self, width: Extent, height: Extent) -> Bool {
  @x >= 0 and @y >= 0 and @width <= width - @x and @height <= height - @y
}

// This many blocks reach across the texels, and one fewer wouldn't.
spec fn just_covers(block_count: Int, block_extent: Int, texels: Int) -> Bool {
  (block_count - 1) * block_extent < texels <= block_count * block_extent
}
