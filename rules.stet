// The terms that the claims are written in. None of this is compiled, and its arithmetic is exact.

part of miptile

pub spec fn is_permitted(shape: TileShape, texture: Texture, device: Device) -> Bool {
  bytes = shape.width * shape.height * texture.block.bytes
  device.min_tile_bytes <= bytes <= device.max_tile_bytes
}

// The memory that a texture would take with this shape, however large that is.
pub spec fn total_bytes(shape: TileShape, texture: Texture, device: Device) -> Int {
  used = used_bytes(shape, texture, device, levels_asked(texture))
  padded(padded(used, shape.width * shape.height * texture.block.bytes), device.page_bytes)
}

// Where the first few levels end.
spec fn used_bytes(shape: TileShape, texture: Texture, device: Device, levels: Int) -> Int {
  claim result >= 0

  if levels <= 0 { return 0 }
  end_of_level(shape, texture, device, levels - 1, used_bytes(shape, texture, device, levels - 1))
}

spec fn end_of_level(
  shape: TileShape,
  texture: Texture,
  device: Device,
  level: Int,
  used: Int,
) -> Int {
  claim if used >= 0 { result >= used }

  block = texture.block
  columns = pieces(halved(texture.width, level), block.width)
  rows = pieces(halved(texture.height, level), block.height)
  plain_bytes = columns * rows * block.bytes
  if plain_bytes <= device.tiny_level_bytes {
    padded(used, device.tail_alignment)
      + padded(plain_bytes, device.tail_alignment) * texture.layers
  } else {
    used + padded(columns, shape.width) * padded(rows, shape.height) * block.bytes * texture.layers
  }
}

pub spec fn levels_asked(texture: Texture) -> Int { texture.levels else full_chain(texture) }

pub spec fn full_chain(texture: Texture) -> Int { max(texture.width, texture.height).bit_width() }

spec fn halved(side: Int, times: Int) -> Int { max(side >> max(times, 0), 1) }

// How many pieces of this size it takes to cover a length.
spec fn pieces(length: Int, size: Int) -> Int {
  if size > 0 { (length + size - 1) / size } else { 0 }
}

spec fn padded(length: Int, step: Int) -> Int {
  claim if length >= 0 and step > 0 { length <= result < length + step }

  pieces(length, step) * step
}

proof fn used_bytes_grow(shape: TileShape, texture: Texture, device: Device, few: Int, many: Int) {
  require few <= many
  claim used_bytes(shape, texture, device, few) <= used_bytes(shape, texture, device, many)
}
