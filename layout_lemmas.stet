// The steps behind the claims about sizes and addresses.

part of miptile

// So once the first levels are too large, the whole texture is.
proof fn used_bytes_grow(shape: TileShape, texture: Texture, device: Device, few: Int, many: Int) {
  require few <= many
  claim used_bytes(shape, texture, device, few) <= used_bytes(shape, texture, device, many)
}

// Each halving takes one bit off a side.
proof fn bits_count_levels(side: Int, bits: Int) {
  require bits >= 1, 1 << (bits - 1) <= side < 1 << bits
  claim chain_length(side) == bits

  if bits > 1 { bits_count_levels(side / 2, bits - 1) }
}

// So once a level is tiny, all those after it are.
proof fn levels_shrink(texture: Texture, earlier: LevelNumber, later: LevelNumber) {
  require earlier <= later
  claim plain_bytes(texture, later) <= plain_bytes(texture, earlier)

  side_shrinks(texture.width, texture.block.width, earlier, later)
  side_shrinks(texture.height, texture.block.height, earlier, later)
}

proof fn side_shrinks(side: Count, block_side: Count, earlier: LevelNumber, later: LevelNumber) {
  require earlier <= later
  claim 0 <= pieces(halved(side, later), block_side) <= pieces(halved(side, earlier), block_side)

  prove side >> later <= side >> earlier
}

// A block's place in its row of tiles is before the end of that row.
proof fn index_is_in_band(level: Level, column: Int, row: Int) {
  require 0 <= column < level.pitch, 0 <= row, level.pitch % level.tile.width == 0

  spec width = level.tile.width
  spec height = level.tile.height
  spec line = column / width * height + row % height
  claim 0 <= line and 0 <= line * width + column % width < level.pitch * height

  prove column / width < level.pitch / width
}

proof fn index_is_in_layer(level: Level, texture: Texture, column: Int, row: Int) {
  require is_level_of(level, texture), 0 <= column < level.columns, 0 <= row < level.rows
  claim 0 <= tiled_index(level, column, row)
  claim (tiled_index(level, column, row) + 1) * texture.block.bytes <= level.layer_bytes

  index_is_in_tiles(level, column, row)
}

proof fn index_is_in_tiles(level: Level, column: Int, row: Int) {
  require 0 <= column < level.pitch, 0 <= row < level.rows, level.pitch % level.tile.width == 0
  claim 0 <= tiled_index(level, column, row) < padded_blocks(level)

  index_is_in_band(level, column, row)
  mul_monotonic(
    row / level.tile.height + 1,
    pieces(level.rows, level.tile.height),
    level.pitch * level.tile.height,
  )
}

// So different blocks of a layer have different indexes.
proof fn index_leads_back(level: Level, column: Int, row: Int) {
  require 0 <= column < level.pitch, 0 <= row, level.pitch % level.tile.width == 0
  claim column_at(level, tiled_index(level, column, row)) == column
  claim row_at(level, tiled_index(level, column, row)) == row

  TileShape { width, height } = level.tile
  line = column / width * height + row % height
  index_is_in_band(level, column, row)
  index_splits(row / height, line * width + column % width, level.pitch * height)
  index_splits(line, column % width, width)
  index_splits(column / width, row % height, height)
}

proof fn address_is_in_layer(layout: Layout, pixel: Pixel) {
  require layout.has_pixel(pixel)

  spec level = layout.levels[pixel.level]
  spec block = layout.texture.block
  spec layer_start = level.start + pixel.layer * level.layer_bytes
  claim 0 <= pixel.x / block.width < level.columns and 0 <= pixel.y / block.height < level.rows
  claim level.pitch % level.tile.width == 0 and level.columns <= level.pitch
  claim level.start <= layer_start <= layout.address(pixel)
  claim layout.address(pixel) + block.bytes
    <= layer_start + level.layer_bytes
    <= end_of(level, layout.texture)

  index_is_in_layer(level, layout.texture, pixel.x / block.width, pixel.y / block.height)
}

// Two blocks are in different levels, or else in different layers, or else have different indexes.
proof fn addresses_are_apart(layout: Layout, a: Pixel, b: Pixel) {
  require layout.has_pixel(a), layout.has_pixel(b)

  spec block = layout.texture.block
  claim if layout.are_in_one_block(a, b) {
    layout.address(a) == layout.address(b)
  } else {
    layout.address(a) + block.bytes <= layout.address(b)
      or layout.address(b) + block.bytes <= layout.address(a)
  }

  address_is_in_layer(layout, a)
  address_is_in_layer(layout, b)
  if a.level == b.level {
    level = layout.levels[a.level]
    if a.layer == b.layer {
      index_leads_back(level, a.x / block.width, a.y / block.height)
      index_leads_back(level, b.x / block.width, b.y / block.height)
      multiples_are_apart(
        tiled_index(level, a.x / block.width, a.y / block.height),
        tiled_index(level, b.x / block.width, b.y / block.height),
        block.bytes,
      )
    } else {
      multiples_are_apart(a.layer, b.layer, level.layer_bytes)
    }
  }
}

proof fn multiples_are_apart(a: Int, b: Int, step: Int) {
  require step >= 0
  claim a == b or a * step + step <= b * step or b * step + step <= a * step
}

// The other direction of index_leads_back.
proof fn position_leads_back(level: Level, index: Int) {
  require index >= 0
  claim column_at(level, index) >= 0 and row_at(level, index) >= 0
  claim tiled_index(level, column_at(level, index), row_at(level, index)) == index

  TileShape { width, height } = level.tile
  in_band = index % (level.pitch * height)
  index_splits(in_band / width / height, in_band % width, width)
  index_splits(index / (level.pitch * height), in_band / width % height, height)
}

proof fn remainder_of_multiple(n: Int, times: Int, step: Int) {
  require n >= 0, times >= 1, step >= 1
  claim n % (times * step) % step == n % step
}

// No byte of a block is taken for padding.
proof fn block_is_held(layout: Layout, pixel: Pixel, byte: Int) {
  require layout.has_pixel(pixel), 0 <= byte < layout.texture.block.bytes
  claim is_held_by(layout.levels[pixel.level], layout.texture, layout.address(pixel) + byte)

  level = layout.levels[pixel.level]
  block = layout.texture.block
  index = tiled_index(level, pixel.x / block.width, pixel.y / block.height)
  address_is_in_layer(layout, pixel)
  index_leads_back(level, pixel.x / block.width, pixel.y / block.height)
  index_splits(index, byte, block.bytes)
  index_splits(pixel.layer, index * block.bytes + byte, level.layer_bytes)
}
