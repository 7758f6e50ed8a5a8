// The terms that the claims about layouts and addresses are written in. None of this is compiled,
// and its arithmetic is exact.

part of miptile

pub spec fn is_permitted(shape: TileShape, texture: Texture, device: Device) -> Bool {
  bytes = shape.width * shape.height * texture.block.bytes
  device.min_tile_bytes <= bytes <= device.max_tile_bytes
}

pub spec fn has_permitted_shape(texture: Texture, device: Device) -> Bool {
  any shape in device.tile_shapes { is_permitted(shape, texture, device) }
}

// Whether any of these shapes is permitted, and keeps the texture within `max_size`.
spec fn has_fitting_shape(shapes: [TileShape], texture: Texture, device: Device) -> Bool {
  any shape in shapes {
    is_permitted(shape, texture, device) and total_bytes(shape, texture, device) <= max_size
  }
}

// Whether a layout has the one of these shapes that it should.
spec fn is_best_of(
  shapes: [TileShape],
  layout: Layout,
  texture: Texture,
  device: Device,
  preferred: TileShape?,
) -> Bool {
  // It has a permitted shape, and no permitted shape takes less memory.
  is_smallest = shapes.has(layout.tile)
    and takes(layout.tile, layout.size, texture, device)
    and every shape in shapes {
      if is_permitted(shape, texture, device) { layout.size <= total_bytes(shape, texture, device) }
    }

  // Of the shapes that tie, it has the preferred one, or else the earliest.
  wins_tie = layout.tile == preferred or every at, shape in shapes {
    if takes(shape, layout.size, texture, device) {
      shape != preferred and shapes[..at + 1].has(layout.tile)
    }
  }

  is_smallest and wins_tie
}

// Whether a shape is permitted, and gives the texture just this size.
spec fn takes(shape: TileShape, size: Int, texture: Texture, device: Device) -> Bool {
  is_permitted(shape, texture, device) and total_bytes(shape, texture, device) == size
}

// The memory that a texture would take with this shape, however large that is.
pub spec fn total_bytes(shape: TileShape, texture: Texture, device: Device) -> Int {
  used = used_bytes(shape, texture, device, levels_asked(texture))
  padded(padded(used, shape.width * shape.height * texture.block.bytes), device.page_bytes)
}

// Where the first few levels end.
spec fn used_bytes(shape: TileShape, texture: Texture, device: Device, levels: Int) -> Int {
  claim result >= 0

  if levels <= 0 { return 0 }
  end_of_level(shape, texture, device, levels - 1, used_bytes(shape, texture, device, levels - 1))
}

spec fn end_of_level(
  shape: TileShape,
  texture: Texture,
  device: Device,
  level: Int,
  used: Int,
) -> Int {
  claim if used >= 0 { result >= used }

  block = texture.block
  columns = pieces(halved(texture.width, level), block.width)
  rows = pieces(halved(texture.height, level), block.height)
  bytes = plain_bytes(texture, level)
  if bytes <= device.tiny_level_bytes {
    padded(used, device.tail_alignment) + padded(bytes, device.tail_alignment) * texture.layers
  } else {
    used + padded(columns, shape.width) * padded(rows, shape.height) * block.bytes * texture.layers
  }
}

// Whether a layout is for this texture and this device's pages, and has all the right levels.
pub spec fn is_layout_of(layout: Layout, texture: Texture, device: Device) -> Bool {
  layout.texture == texture
    and layout.page_bytes == device.page_bytes
    and layout.levels.size == levels_asked(texture)
    and every number, level in layout.levels {
      used = used_bytes(layout.tile, texture, device, number)
      has_size_of(level, texture, number)
        and is_placed(level, layout.tile, texture, device, number, used)
    }
}

// Whether a level is in the tail just when the device says so, and follows the first `used` bytes
// with no more padding than the device asks for.
spec fn is_placed(
  level: Level,
  shape: TileShape,
  texture: Texture,
  device: Device,
  number: Int,
  used: Int,
) -> Bool {
  level.is_in_tail == (plain_bytes(texture, number) <= device.tiny_level_bytes)
    and level.start == (if level.is_in_tail { padded(used, device.tail_alignment) } else { used })
    and end_of(level, texture) == end_of_level(shape, texture, device, number, used)
}

spec fn uses_tile(level: Level, shape: TileShape) -> Bool {
  if level.is_in_tail {
    level.tile.width == 1 and level.tile.height == 1
  } else {
    level.tile == shape
  }
}

// The bytes in one layer of a level, with no padding.
spec fn plain_bytes(texture: Texture, level: Int) -> Int {
  columns = pieces(halved(texture.width, level), texture.block.width)
  rows = pieces(halved(texture.height, level), texture.block.height)
  columns * rows * texture.block.bytes
}

spec fn has_size_of(level: Level, texture: Texture, number: Int) -> Bool {
  level.width == halved(texture.width, number) and level.height == halved(texture.height, number)
}

// Whether a level's blocks cover its pixels, and each of its layers has room for its tiles.
spec fn is_level_of(level: Level, texture: Texture) -> Bool {
  level.columns == pieces(level.width, texture.block.width)
    and level.rows == pieces(level.height, texture.block.height)
    and level.pitch == padded(level.columns, level.tile.width)
    and padded_blocks(level) * texture.block.bytes <= level.layer_bytes
}

spec fn padded_blocks(level: Level) -> Int { level.pitch * padded(level.rows, level.tile.height) }

spec fn end_of(level: Level, texture: Texture) -> Int {
  level.start + level.layer_bytes * texture.layers
}

spec fn are_in_order(levels: [Level], texture: Texture) -> Bool {
  every later in 0..levels.size {
    every earlier in 0..later { end_of(levels[earlier], texture) <= levels[later].start }
  }
}

pub spec fn levels_asked(texture: Texture) -> Int { texture.levels else full_chain(texture) }

pub spec fn full_chain(texture: Texture) -> Int { chain_length(max(texture.width, texture.height)) }

// How many levels it takes to halve a side down to one pixel.
spec fn chain_length(side: Int) -> Int {
  if side <= 1 { 1 } else { 1 + chain_length(side / 2) }
}

spec fn halved(side: Int, times: Int) -> Int { max(side >> max(times, 0), 1) }

// How many pieces of this size it takes to cover a length.
spec fn pieces(length: Int, size: Int) -> Int {
  if size > 0 { (length + size - 1) / size } else { 0 }
}

spec fn padded(length: Int, step: Int) -> Int {
  claim if length >= 0 and step > 0 { length <= result < length + step }

  pieces(length, step) * step
}

pub spec fn Layout.has_pixel(self, pixel: Pixel) -> Bool {
  0 <= pixel.layer < @texture.layers
    and 0 <= pixel.level < @levels.size
    and 0 <= pixel.x < @levels[pixel.level].width
    and 0 <= pixel.y < @levels[pixel.level].height
}

pub spec fn Layout.are_in_one_block(self, a: Pixel, b: Pixel) -> Bool {
  a.layer == b.layer
    and a.level == b.level
    and a.x / @texture.block.width == b.x / @texture.block.width
    and a.y / @texture.block.height == b.y / @texture.block.height
}

// Where a pixel's block begins.
spec fn Layout.address(self, pixel: Pixel) -> Int {
  level = @levels.get(pixel.level) else return 0
  index = tiled_index(level, pixel.x / @texture.block.width, pixel.y / @texture.block.height)
  level.start + pixel.layer * level.layer_bytes + index * @texture.block.bytes
}

spec fn tiled_index(level: Level, column: Int, row: Int) -> Int {
  TileShape { width, height } = level.tile
  in_band = (column / width * height + row % height) * width + column % width
  row / height * (level.pitch * height) + in_band
}

// These two undo tiled_index.
spec fn column_at(level: Level, index: Int) -> Int {
  TileShape { width, height } = level.tile
  in_band = index % (level.pitch * height)
  in_band / width / height * width + in_band % width
}

spec fn row_at(level: Level, index: Int) -> Int {
  TileShape { width, height } = level.tile
  index / (level.pitch * height) * height + index % (level.pitch * height) / width % height
}

// Whether the offset is in one of this level's blocks.
spec fn is_held_by(level: Level, texture: Texture, offset: Int) -> Bool {
  index = (offset - level.start) % level.layer_bytes / texture.block.bytes
  level.start <= offset < end_of(level, texture)
    and column_at(level, index) < level.columns
    and row_at(level, index) < level.rows
}
