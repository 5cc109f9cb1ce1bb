fn image(format: Format, width: Extent, height: Extent) -> Image {
  Image { surface: Surface { texture: 7 }, format, width, height }
}

fn rows(format: Format, width: Extent, height: Extent) -> (Int, Int) {
  (image(format, width, height).row_size(), image(format, width, height).row_count())
}

test rows {
  rgba8, 100, 30 => (400, 30)
  rgba16, 3, 1   => (24, 1)
  r8, 1, 1       => (1, 1)
  bc1, 16, 8     => (32, 2)
  bc7, 10, 5     => (48, 2)
  bc7, 1, 1      => (16, 1)
  Format { block_size: 16, block_width: 8, block_height: 5 }, 17, 11 => (48, 3)
}

test "the largest image has a size" {
  expect image(Format { block_size: 255 }, 1 << 24, 1 << 24).size() == 255 << 48
}

test "mip levels halve, round down and stop at one texel" {
  asset = Asset.texture(1, [], image(rgba8, 10, 3), level_count: 4)
  levels = asset.parts.filter_map(part => if part is :image(level) {
    some((level.surface.level, level.width, level.height))
  } else {
    none
  })

  expect levels == [(0, 10, 3), (1, 5, 1), (2, 2, 1), (3, 1, 1)]
}

test "a mesh is its vertices and then its indices" {
  vertices = BufferRange { buffer: 1, size: 36 }
  indices = BufferRange { buffer: 2, offset: 64, size: 6 }
  expect Asset.mesh(1, [], vertices, indices).parts == [:range(vertices), :range(indices)]
}

fn fault_in_10_by_10(x: Int, y: Int, width: Int, height: Int) -> RectangleFault? {
  image(bc1, 10, 10).fault_in(Rectangle { x, y, width, height })
}

test fault_in_10_by_10 {
  0, 0, 10, 10                           => none
  4, 4, 4, 4                             => none
  8, 8, 2, 2                             => none
  0, 0, 0, 4                             => :empty
  0, 0, 4, Int.min_value()               => :empty
  -4, 0, 4, 4                            => :outside_image
  0, Int.min_value(), 4, 4               => :outside_image
  8, 0, 4, 4                             => :outside_image
  0, 8, 4, 3                             => :outside_image
  Int.max_value(), 0, Int.max_value(), 4 => :outside_image
  2, 0, 4, 4                             => :corner_in_block
  0, 6, 4, 4                             => :corner_in_block
  0, 0, 6, 4                             => :partial_blocks
  0, 4, 4, 5                             => :partial_blocks
}
