// The steps that lead from a rectangle's pixels to an area's bytes.

part of miptile

// Whether an area is the blocks of this rectangle.
spec fn Area.is_of(self, layout: Layout, rect: Rect) -> Bool {
  block = layout.texture.block
  layout.accepts(rect)
    and @level == layout.levels[rect.level]
    and @layer_start == @level.start + rect.layer * @level.layer_bytes
    and @block_bytes == block.bytes
    and @left == pieces(rect.x, block.width)
    and @top == pieces(rect.y, block.height)
    and @right == pieces(rect.x + rect.width, block.width)
    and @bottom == pieces(rect.y + rect.height, block.height)
}

// These two are the size of an area's picture, in bytes across and rows down.
spec fn Area.width(self) -> Int { (@right - @left) * @block_bytes }
spec fn Area.height(self) -> Int { @bottom - @top }

spec fn Area.layer_end(self) -> Int { @layer_start + padded_blocks(@level) * @block_bytes }

proof fn span_in_blocks(start: Int, end: Int, block_side: Count, level_side: Count) {
  require 0 <= start <= end <= level_side
  claim 0 <= pieces(start, block_side) <= pieces(end, block_side) <= pieces(level_side, block_side)
  claim if is_span(start, end, block_side, level_side) {
    pieces(end, block_side) - pieces(start, block_side) == pieces(end - start, block_side)
  }

  // Whole blocks come off the front of a length without changing how it rounds.
  if start % block_side == 0 {
    rest = end - start + block_side - 1
    division_is_unique(start + block_side - 1, block_side, start / block_side, block_side - 1)
    division_is_unique(
      end + block_side - 1,
      block_side,
      start / block_side + rest / block_side,
      rest % block_side,
    )
  }
}

proof fn layer_is_in_memory(layout: Layout, layer: Int, number: Int) {
  require 0 <= layer < layout.texture.layers, 0 <= number < layout.levels.size

  spec level = layout.levels[number]
  claim 0 <= layer * level.layer_bytes
  claim level.start + layer * level.layer_bytes + level.layer_bytes <= layout.size
  claim level.pitch % level.tile.width == 0 and level.columns <= level.pitch
}

proof fn picture_fits_in_layer(area: Area) {
  claim 0 <= area.width() <= area.level.pitch * area.block_bytes <= 1 << 56
  claim 0 <= area.height() * area.width() <= 1 << 56

  prove area.height() <= padded(area.level.rows, area.level.tile.height)
  prove area.height() * (area.right - area.left) <= padded_blocks(area.level)
}

// A byte of an area is named by its place in the picture: x bytes across, and y rows down.
spec fn Area.has(self, x: Int, y: Int) -> Bool { 0 <= x < @width() and 0 <= y < @height() }

spec fn Area.offset_at(self, x: Int, y: Int) -> Int {
  opaque

  index = tiled_index(@level, @left + x / @block_bytes, @top + y)
  @layer_start + index * @block_bytes + x % @block_bytes
}

// A byte's column of blocks is one of the area's just when the byte is in its row.
proof fn byte_is_in_columns(x: Int, block_bytes: Count, first: Int, end: Int) {
  require x >= 0
  claim (first * block_bytes <= x) == (first <= x / block_bytes)
  claim (x < end * block_bytes) == (x / block_bytes < end)

  quotient_bound(x, block_bytes, first)
  quotient_bound(x, block_bytes, end)
}

proof fn offset_is_in_layer(area: Area, x: Int, y: Int) {
  require area.has(x, y)
  claim area.layer_start <= area.offset_at(x, y) < area.layer_end()

  column = area.left + x / area.block_bytes
  byte_is_in_columns(x, area.block_bytes, 0, area.right - area.left)
  index_is_in_tiles(area.level, column, area.top + y)
  mul_monotonic(
    tiled_index(area.level, column, area.top + y) + 1,
    padded_blocks(area.level),
    area.block_bytes,
  )
  mul_nonnegative(tiled_index(area.level, column, area.top + y), area.block_bytes)
}
