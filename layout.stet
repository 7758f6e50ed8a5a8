// Chooses a tile shape, and gives each level its place in memory.
//
// Levels follow each other from the largest to the smallest, and each has its layers one after
// another. A layer of a tiled level is a grid of whole tiles, in rows, and a tile holds its blocks
// in rows. The tiny levels come last, as plain rows of blocks that share the same few tiles.

part of miptile

// Where everything in one texture goes. It holds no pixels, so the memory is the caller's own.
pub type Layout {
  pub readonly texture: Texture,
  pub readonly tile: TileShape,
  pub readonly page_bytes: PowerOfTwo,
  pub readonly levels: List<Level>,

  // The bytes of memory that the texture needs, which is a whole number of pages.
  pub readonly size: Size,
}
  // The levels follow each other without overlapping, and end inside the memory.
  claim every level in @levels {
    is_level_of(level, @texture) and end_of(level, @texture) <= @size
  }
  claim are_in_order(@levels, @texture)
  claim @size % @page_bytes == 0

  // Addresses use the tile that the layout reports, except in the tail.
  claim every level in @levels { uses_tile(level, @tile) }

pub type Level {
  // These are in pixels.
  pub readonly width: Count,
  pub readonly height: Count,

  // Layer n begins at `start + n * layer_bytes`.
  pub readonly start: Size,
  pub readonly layer_bytes: Count,
  pub readonly is_in_tail: Bool,

  // These are in blocks. The pitch is the columns, rounded up to whole tiles.
  columns: Count,
  rows: Count,
  pitch: Count,

  // Plain rows are the same as tiles of one block, so that's what a level in the tail has, and
  // addresses need no special case for it.
  tile: TileShape,
}

pub type LayoutError = too_many_levels | no_permitted_shape | too_large

LayoutError is Shown {
  fn text(self) -> Text {
    match self {
      :too_many_levels => "the texture has more levels than it takes to get down to one pixel"
      :no_permitted_shape => "the device permits no tile shape for blocks of this size"
      :too_large => "the texture needs more than 2^56 bytes"
    }
  }
}

// Lays a texture out with the permitted tile shape that takes the least memory. If several tie
// and `preferred_tile` is one of them, that's the one. Any other preference is passed over, so read
// the result's `tile` to see which shape it got.
pub fn Layout.new(texture: Texture, device: Device, preferred_tile: TileShape? = none) -> Layout
    fails LayoutError {
  spec has_too_many_levels = levels_asked(texture) > full_chain(texture)
  spec shapes = device.tile_shapes

  claim succeeds == (not has_too_many_levels and has_fitting_shape(shapes, texture, device))

  // A refusal gives the first of the three reasons that applies.
  claim (fails :too_many_levels) == has_too_many_levels
  claim if fails :no_permitted_shape { not has_permitted_shape(texture, device) }
  claim if fails :too_large { has_permitted_shape(texture, device) }

  claim if succeeds { is_best_of(shapes, result, texture, device, preferred_tile) }
  claim if succeeds { is_layout_of(result, texture, device) }
  claim never panics
  claim terminates

  level_count = texture.levels else texture.max_levels()
  if level_count > texture.max_levels() { fail :too_many_levels }
  if not device.has_shape_for(texture.block) { fail :no_permitted_shape }

  var best: Layout? = none
  for at, shape in device.tile_shapes {
    invariant if best is some(layout) {
      is_best_of(shapes[..at], layout, texture, device, preferred_tile)
    } else {
      not has_fitting_shape(shapes[..at], texture, device)
    }

    tile_bytes = device.tile_bytes(shape, texture.block) else continue
    layout = lay_out(texture, level_count, device, shape, tile_bytes) else continue
    if layout.beats(best, preferred_tile) { best = layout }
  }

  best else fail :too_large
}

// The smaller layout wins. In a tie, the earlier one stays unless this one has the preferred shape.
fn Layout.beats(self, earlier: Layout?, preferred_tile: TileShape?) -> Bool {
  rival = earlier else return true
  @size < rival.size or (@size == rival.size and @tile == preferred_tile)
}

// Returns none if the total is more than a Size can hold.
fn lay_out(
  texture: Texture,
  level_count: LevelCount,
  device: Device,
  tile: TileShape,
  tile_bytes: Count,
) -> Layout? {
  proved require level_count == levels_asked(texture)
  proved require tile_bytes == tile.width * tile.height * texture.block.bytes
  claim if result is some(layout) { is_layout_of(layout, texture, device) }
  claim (result is none) == (total_bytes(tile, texture, device) > max_size)
  claim if result is some(layout) {
    layout.tile == tile and layout.size == total_bytes(tile, texture, device)
  }

  var levels = List<Level>(), end: Size = 0
  for number in 0..level_count {
    invariant end == used_bytes(tile, texture, device, number) and levels.size == number
    invariant every level in levels {
      is_level_of(level, texture) and end_of(level, texture) <= end and uses_tile(level, tile)
    }

    proof used_bytes_grow(tile, texture, device, number + 1, level_count)
    level = try place_level(texture, number, device, tile, end)
    end = try Size.of(
      try level.start.checked_add(try level.layer_bytes.checked_mul(texture.layers))
    )
    levels.push(level)
  }

  // The tail takes whole tiles too.
  size = try Size.of(end.round_up(tile_bytes).round_up(device.page_bytes))
  Layout { texture, tile, page_bytes: device.page_bytes, levels, size }
}

// Places a level after the first `used` bytes. Returns none if it's too large.
fn place_level(
  texture: Texture,
  number: LevelNumber,
  device: Device,
  shape: TileShape,
  used: Size,
) -> Level? {
  spec end = end_of_level(shape, texture, device, number, used)

  claim if result is some(level) {
    level.start + level.layer_bytes * texture.layers == end
  } else {
    end > max_size
  }

  claim if result is some(level) {
    level.start >= used and is_level_of(level, texture) and has_size_of(level, texture, number)
  }

  claim if result is some(level) {
    uses_tile(level, shape) and is_placed(level, shape, texture, device, number, used)
  }

  (width, height) = texture.pixels_at(number)
  (columns, rows) = texture.blocks_at(number)
  is_in_tail = device.is_tiny(columns, rows, texture.block)
  tile = if is_in_tail { TileShape { width: 1, height: 1 } } else { shape }
  alignment = if is_in_tail { device.tail_alignment } else { 1 }

  pitch = try Count.of(columns.round_up(tile.width))
  bytes = try volume(pitch, rows.round_up(tile.height), texture.block.bytes)
  layer_bytes = try Count.of(bytes.round_up(alignment))
  start = try Size.of(used.round_up(alignment))
  Level { width, height, start, layer_bytes, is_in_tail, columns, rows, pitch, tile }
}
