// What an asset is: its bytes, and the places on the card where they belong.

pub module

// A width or a height in texels. No card comes near the upper end, which is there so that the size
// of any image fits in a Size.
pub type Extent = Int where 1 <= it <= 1 << 24

pub type BlockExtent = Int where 1 <= it <= 255

// A texture format stores each block of texels in `block_size` bytes. In a format that isn't
// compressed, a block is one texel.
pub data Format {
  block_size: BlockExtent,
  block_width: BlockExtent = 1,
  block_height: BlockExtent = 1,
}

pub const r8: Format = Format { block_size: 1 }
pub const rgba8: Format = Format { block_size: 4 }
pub const rgba16: Format = Format { block_size: 8 }
pub const bc1: Format = Format { block_size: 8, block_width: 4, block_height: 4 }
pub const bc7: Format = Format { block_size: 16, block_width: 4, block_height: 4 }

// One mip level of one layer of a texture. The texture's number is the engine's own.
pub data Surface { texture: Int, level: Size = 0, layer: Size = 0 }

// The whole of a surface. Its bytes are rows of blocks, from the top, with no padding.
pub data Image { surface: Surface, format: Format, width: Extent, height: Extent }

// Part of a buffer, such as a mesh's vertices. The buffer's number is the engine's own.
pub data BufferRange { buffer: Int, offset: Size = 0, size: Size }

pub type Part = image(Image) | range(BufferRange)

// `bytes` has each part's bytes in turn, and nothing else. It's shared and never copied, so the
// caller can keep the asset, to try it again or to choose when its memory is freed.
pub data Asset { id: Int, bytes: Frozen<List<u8>>, parts: List<Part> }

// A texture with its first `level_count` mip levels, largest first.
pub fn Asset.texture(id: Int, take bytes: List<u8>, base: Image, level_count: Size = 1) -> Asset {
  var parts = List<Part>(), image = base
  for _ in 0..level_count {
    parts.push(:image(image))
    image = image.next_level()
  }

  Asset { id, bytes: Frozen.of(bytes), parts }
}

// A mesh whose bytes are its vertices and then its indices.
pub fn Asset.mesh(
  id: Int,
  take bytes: List<u8>,
  vertices: BufferRange,
  indices: BufferRange,
) -> Asset {
  Asset { id, bytes: Frozen.of(bytes), parts: [:range(vertices), :range(indices)] }
}

// The bytes in a row of blocks, without padding.
pub fn Image.row_size(self) -> Size {
  claim result % @format.block_size == 0
    and just_covers(result / @format.block_size, @format.block_width, @width)

  @width.ceil_div(@format.block_width) * @format.block_size
}

pub fn Image.row_count(self) -> Size {
  claim just_covers(result, @format.block_height, @height)

  @height.ceil_div(@format.block_height)
}

pub fn Image.size(self) -> Size { @row_size() * @row_count() }

// The mip level below this one.
pub fn Image.next_level(self) -> Image {
  Image {
    surface: Surface { ..@surface, level: @surface.level + 1 },
    format: @format,
    width: max(@width / 2, 1),
    height: max(@height / 2, 1),
  }
}

pub fn Part.size(self) -> Size {
  match self {
    :image(image) => image.size()
    :range(range) => range.size
  }
}

// This many blocks reach across the texels, and one fewer wouldn't.
spec fn just_covers(block_count: Int, block_extent: Int, texels: Int) -> Bool {
  (block_count - 1) * block_extent < texels <= block_count * block_extent
}
