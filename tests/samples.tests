// The assets and shapes that the tests share.

import random
import ../assets { Asset, BufferRange, Format, Image, Part, Rectangle, Region, Surface, rgba8 }

const stock: List<u8> = random_stock()

fn random_stock() -> List<u8> {
  var rng = random.new(1)
  List.filled_by(10_007, _ => u8(rng.between(1, 255)))
}

// Bytes that are different for each id, so that misplaced ones are noticed. None of them is 0,
// which is what a card starts with.
pub fn noise(id: Int, size: Size) -> List<u8> {
  var bytes = copy stock[(id * 37).floor_mod(stock.size)..].first_items(size)
  while bytes.size < size { bytes.extend(stock.first_items(size - bytes.size)) }
  bytes
}

// It has just the bytes that its parts need, unless it's given another size.
pub fn asset_of(id: Int, parts: [Part], size: Size? = none) -> Asset {
  Asset { id, bytes: Frozen.of(noise(id, size else parts.sum(part => part.size()))), parts }
}

// An asset that fills a range of a buffer, by default one with the same number.
pub fn blob(id: Int, size: Size, buffer: Int? = none, offset: Size = 0) -> Asset {
  asset_of(id, [:range(BufferRange { buffer: buffer else id, offset, size })])
}

pub fn tile(id: Int, place: Region, size: Size? = none) -> Asset {
  asset_of(id, [:region(place)], size)
}

// They all have the same surface.
pub fn image_of(format: Format, width: Int, height: Int) -> Image {
  Image { surface: Surface { texture: 1 }, format, width, height }
}

pub const square: Image = image_of(rgba8, 64, 64)

pub fn region(image: Image, width: Int, height: Int, at: (Int, Int)) -> Region {
  Region { image, rectangle: Rectangle { x: at.0, y: at.1, width, height } }
}
