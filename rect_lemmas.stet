// The steps that lead from a rectangle's pixels to an area's bytes.

part of miptile

// Whether an area is the blocks of this rectangle.
spec fn Area.is_of(self, layout: Layout, rect: Rect) -> Bool {
  block = layout.texture.block
  layout.accepts(rect)
    and @level == layout.levels[rect.level]
    and @layer_start == @level.start + rect.layer * @level.layer_bytes
    and @block_bytes == block.bytes
    and @left == pieces(rect.x, block.width)
    and @top == pieces(rect.y, block.height)
    and @right == pieces(rect.x + rect.width, block.width)
    and @bottom == pieces(rect.y + rect.height, block.height)
}

// These two are the size of an area's picture, in bytes across and rows down.
spec fn Area.width(self) -> Int { (@right - @left) * @block_bytes }
spec fn Area.height(self) -> Int { @bottom - @top }

spec fn Area.layer_end(self) -> Int { @layer_start + padded_blocks(@level) * @block_bytes }

proof fn span_in_blocks(start: Int, end: Int, block_side: Count, level_side: Count) {
  require 0 <= start <= end <= level_side
  claim 0 <= pieces(start, block_side) <= pieces(end, block_side) <= pieces(level_side, block_side)
  claim if is_span(start, end, block_side, level_side) {
    pieces(end, block_side) - pieces(start, block_side) == pieces(end - start, block_side)
  }

  // Whole blocks come off the front of a length without changing how it rounds.
  if start % block_side == 0 {
    rest = end - start + block_side - 1
    division_is_unique(start + block_side - 1, block_side, start / block_side, block_side - 1)
    division_is_unique(
      end + block_side - 1,
      block_side,
      start / block_side + rest / block_side,
      rest % block_side,
    )
  }
}

proof fn layer_is_in_memory(layout: Layout, layer: Int, number: Int) {
  require 0 <= layer < layout.texture.layers, 0 <= number < layout.levels.size

  spec level = layout.levels[number]
  claim 0 <= layer * level.layer_bytes
  claim level.start + layer * level.layer_bytes + level.layer_bytes <= layout.size
  claim level.pitch % level.tile.width == 0 and level.columns <= level.pitch
}

proof fn picture_fits_in_layer(area: Area) {
  claim 0 <= area.width() <= area.level.pitch * area.block_bytes <= max_size
  claim 0 <= area.height() * area.width() <= max_size

  prove area.height() * (area.right - area.left) <= padded_blocks(area.level)
}

// A byte of an area is named by its place in the picture: x bytes across, and y rows down.
spec fn Area.has(self, x: Int, y: Int) -> Bool { 0 <= x < @width() and 0 <= y < @height() }

spec fn Area.offset_at(self, x: Int, y: Int) -> Int {
  opaque

  index = tiled_index(@level, @left + x / @block_bytes, @top + y)
  @layer_start + index * @block_bytes + x % @block_bytes
}

// These two undo offset_at.
spec fn Area.x_at(self, offset: Int) -> Int {
  opaque

  in_layer = offset - @layer_start
  (column_at(@level, in_layer / @block_bytes) - @left) * @block_bytes + in_layer % @block_bytes
}

spec fn Area.y_at(self, offset: Int) -> Int {
  opaque

  row_at(@level, (offset - @layer_start) / @block_bytes) - @top
}

spec fn Area.holds(self, offset: Int) -> Bool {
  offset >= @layer_start and @has(@x_at(offset), @y_at(offset))
}

// A byte's column of blocks is one of the area's just when the byte is in its row.
proof fn byte_is_in_columns(x: Int, block_bytes: Count, first: Int, end: Int) {
  require x >= 0
  claim (first * block_bytes <= x) == (first <= x / block_bytes)
  claim (x < end * block_bytes) == (x / block_bytes < end)
}

proof fn offset_is_in_layer(area: Area, x: Int, y: Int) {
  require area.has(x, y)
  claim area.layer_start <= area.offset_at(x, y) < area.layer_end()

  column = area.left + x / area.block_bytes
  index_is_in_tiles(area.level, column, area.top + y)
}

proof fn offset_leads_to_place(area: Area, x: Int, y: Int) {
  require area.has(x, y)

  spec offset = area.offset_at(x, y)
  claim area.holds(offset) and area.x_at(offset) == x and area.y_at(offset) == y

  column = area.left + x / area.block_bytes
  offset_is_in_layer(area, x, y)
  byte_is_in_columns(x, area.block_bytes, 0, area.right - area.left)
  index_leads_back(area.level, column, area.top + y)
  index_splits(
    tiled_index(area.level, column, area.top + y),
    x % area.block_bytes,
    area.block_bytes,
  )
}

proof fn place_leads_to_offset(area: Area, offset: Int) {
  require area.holds(offset)
  claim area.offset_at(area.x_at(offset), area.y_at(offset)) == offset

  in_layer = offset - area.layer_start
  column = column_at(area.level, in_layer / area.block_bytes)
  position_leads_back(area.level, in_layer / area.block_bytes)
  division_is_unique(
    area.x_at(offset),
    area.block_bytes,
    column - area.left,
    in_layer % area.block_bytes,
  )
}

// Along one side, a pixel of a rectangle is in one of its area's blocks.
proof fn pixel_in_span(start: Int, end: Int, block_side: Count, level_side: Count, at: Int) {
  require is_span(start, end, block_side, level_side), start <= at < end
  claim at / block_side == pieces(start, block_side) + (at - start) / block_side
  claim 0 <= (at - start) / block_side and at / block_side < pieces(end, block_side)
}

// The other direction: each of those blocks begins with one of the rectangle's pixels.
proof fn block_in_span(start: Int, end: Int, block_side: Count, block: Int) {
  require 0 <= start <= end, pieces(start, block_side) <= block < pieces(end, block_side)
  claim start <= block * block_side < end and block * block_side / block_side == block
}

proof fn pixel_is_in_area(layout: Layout, rect: Rect, area: Area, pixel: Pixel, byte: Int) {
  require area.is_of(layout, rect), rect.has(pixel), 0 <= byte < layout.texture.block.bytes

  spec block = layout.texture.block
  spec x = (pixel.x - rect.x) / block.width * block.bytes + byte
  spec y = (pixel.y - rect.y) / block.height
  claim area.has(x, y) and area.offset_at(x, y) == layout.address(pixel) + byte

  pixel_in_span(rect.x, rect.x + rect.width, block.width, area.level.width, pixel.x)
  pixel_in_span(rect.y, rect.y + rect.height, block.height, area.level.height, pixel.y)
  index_splits((pixel.x - rect.x) / block.width, byte, block.bytes)
  byte_is_in_columns(x, block.bytes, 0, area.right - area.left)
}

proof fn place_is_touched(layout: Layout, rect: Rect, area: Area, x: Int, y: Int) {
  require area.is_of(layout, rect), area.has(x, y)
  claim layout.touches(rect, area.offset_at(x, y))

  block = layout.texture.block
  column = area.left + x / block.bytes
  row = area.top + y
  byte_is_in_columns(x, block.bytes, 0, area.right - area.left)
  block_in_span(rect.x, rect.x + rect.width, block.width, column)
  block_in_span(rect.y, rect.y + rect.height, block.height, row)
  pixel = Pixel {
    x: column * block.width,
    y: row * block.height,
    layer: rect.layer,
    level: rect.level,
  }

  prove rect.has(pixel) and area.offset_at(x, y) - layout.address(pixel) == x % block.bytes
}

// An area holds just the bytes of its rectangle's pixels.
proof fn area_is_rect(layout: Layout, rect: Rect, area: Area, offset: Int) {
  require area.is_of(layout, rect)
  claim area.holds(offset) == layout.touches(rect, offset)

  block = layout.texture.block
  if area.holds(offset) {
    place_leads_to_offset(area, offset)
    place_is_touched(layout, rect, area, area.x_at(offset), area.y_at(offset))
  } else {
    prove every pixel: Pixel {
      not (rect.has(pixel) and 0 <= offset - layout.address(pixel) < block.bytes)
    } by {
      byte = offset - layout.address(pixel)
      if rect.has(pixel) and 0 <= byte < block.bytes {
        pixel_is_in_area(layout, rect, area, pixel, byte)
        offset_leads_to_place(
          area,
          (pixel.x - rect.x) / block.width * block.bytes + byte,
          (pixel.y - rect.y) / block.height,
        )
      }
    }
  }
}

proof fn rect_has_whole_blocks(layout: Layout, rect: Rect, inside: Pixel, other: Pixel) {
  require layout.accepts(rect), rect.has(inside), layout.has_pixel(other)
  claim layout.has_pixel(inside)
  claim if layout.are_in_one_block(inside, other) { rect.has(other) }

  level = layout.levels[rect.level]
  block = layout.texture.block
  span_has_whole_blocks(rect.x, rect.x + rect.width, block.width, level.width, inside.x, other.x)

  // The same goes for rows.
  span_has_whole_blocks(rect.y, rect.y + rect.height, block.height, level.height, inside.y, other.y)
}

proof fn span_has_whole_blocks(
  start: Int,
  end: Int,
  block_side: Count,
  level_side: Count,
  inside: Int,
  other: Int,
) {
  require is_span(start, end, block_side, level_side), start <= inside < end, 0 <= other
  claim if other < level_side and inside / block_side == other / block_side { start <= other < end }
}
