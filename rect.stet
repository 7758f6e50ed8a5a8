// Checks a rectangle, and converts it from pixels to blocks.

part of miptile

// This is in the pixels of that level. Each edge has to be between blocks, or at the level's edge.
pub data Rect { x: Int, y: Int, width: Int, height: Int, layer: Int = 0, level: Int = 0 }

// Returns the rectangle of the same width and height whose top left corner is at a pixel.
pub fn Rect.moved_to(self, corner: Pixel) -> Rect {
  claim result == destination_of(self, corner)

  Rect { ..self, x: corner.x, y: corner.y, layer: corner.layer, level: corner.level }
}

pub type RectError = outside | splits_block

RectError is Shown {
  fn text(self) -> Text {
    match self {
      :outside => "the rectangle isn't inside the texture"
      :splits_block => "an edge of the rectangle cuts through a pixel block"
    }
  }
}

// A rectangle that has been checked, in blocks. It doesn't include the right column or bottom row.
type Area {
  level: read Level,
  layer_start: Size,
  block_bytes: Count,
  left: Size,
  top: Size,
  right: Size,
  bottom: Size,
}
  claim @left <= @right <= @level.pitch and @top <= @bottom <= @level.rows
  claim @level.pitch % @level.tile.width == 0 and @layer_end() <= max_size

// Returns the rectangle that covers one layer of a level.
pub fn Layout.whole(self, layer: Int = 0, level: Int = 0) -> Rect fails RectError {
  claim succeeds == (0 <= layer < @texture.layers and 0 <= level < @levels.size)
  claim succeeds or fails :outside
  claim if succeeds {
    @accepts(result) and every pixel: Pixel {
      result.has(pixel) == (@has_pixel(pixel) and pixel.layer == layer and pixel.level == level)
    }
  }

  claim never panics

  found = @find_level(layer, level) else fail :outside
  Rect { x: 0, y: 0, width: found.width, height: found.height, layer, level }
}

fn Layout.area_of(self, rect: Rect) -> Area fails RectError {
  claim succeeds == @accepts(rect)
  claim if fails error { @has_rect_fault(rect, error) }
  claim if succeeds { result.is_of(self, rect) and result.layer_end() <= @size }
  claim if succeeds {
    result.width() == @picture_row_bytes(rect) and result.height() == @picture_rows(rect)
  }

  claim never panics

  level = @find_level(rect.layer, rect.level) else fail :outside
  if not is_within(rect.x, rect.width, level.width) { fail :outside }
  if not is_within(rect.y, rect.height, level.height) { fail :outside }

  block = @texture.block
  proof layer_is_in_memory(self, rect.layer, rect.level)
  proof span_in_blocks(rect.x, rect.x + rect.width, block.width, level.width)
  proof span_in_blocks(rect.y, rect.y + rect.height, block.height, level.height)
  Area {
    level,
    layer_start: level.start + rect.layer * level.layer_bytes,
    block_bytes: block.bytes,
    left: blocks_before(rect.x, block.width, level.width),
    top: blocks_before(rect.y, block.height, level.height),
    right: blocks_before(rect.x + rect.width, block.width, level.width),
    bottom: blocks_before(rect.y + rect.height, block.height, level.height),
  }
}

fn is_within(start: Int, length: Int, limit: Count) -> Bool {
  0 <= start <= limit and 0 <= length <= limit - start
}

// Converts one edge of a rectangle from pixels to blocks.
fn blocks_before(edge: Size, block_side: Count, level_side: Count) -> Size fails RectError {
  claim succeeds == (edge % block_side == 0 or edge == level_side)
  claim if succeeds { result == pieces(edge, block_side) }

  if edge % block_side != 0 and edge != level_side { fail :splits_block }
  edge.ceil_div(block_side)
}

fn Area.rows(self) -> Size { @bottom - @top }

fn Area.row_bytes(self) -> Size {
  claim result == @width()
  claim never panics

  (@right - @left) * @block_bytes
}

fn Area.is_empty(self) -> Bool { @left == @right or @top == @bottom }
