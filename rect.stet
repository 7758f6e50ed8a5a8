// Checks a rectangle, and cuts it up where it crosses tiles.

part of miptile

// This is in the pixels of that level. Each edge has to be between blocks, or at the level's edge.
pub data Rect { x: Int, y: Int, width: Int, height: Int, layer: Int = 0, level: Int = 0 }

// Returns the rectangle of the same width and height whose top left corner is at a pixel.
pub fn Rect.moved_to(self, corner: Pixel) -> Rect {
  claim result == destination_of(self, corner)

  Rect { ..self, x: corner.x, y: corner.y, layer: corner.layer, level: corner.level }
}

pub type RectError = outside | splits_block

RectError is Shown {
  fn text(self) -> Text {
    match self {
      :outside => "the rectangle isn't inside the texture"
      :splits_block => "an edge of the rectangle cuts through a pixel block"
    }
  }
}

// A rectangle that has been checked, in blocks. It doesn't include the right column or bottom row.
type Area {
  level: read Level,
  layer_start: Size,
  block_bytes: Count,
  left: Size,
  top: Size,
  right: Size,
  bottom: Size,
}
  claim @left <= @right <= @level.pitch and @top <= @bottom <= @level.rows
  claim @level.pitch % @level.tile.width == 0 and @layer_end() <= 1 << 56

// A part of an area whose rows are evenly spaced in memory, `stride` bytes apart.
type Patch {
  offset: Size,
  stride: Size,
  row_bytes: Size,
  rows: Size,

  // How far it is from the area's top left corner.
  bytes_from_left: Size,
  rows_from_top: Size,
}

// Returns the rectangle that covers one layer of a level.
pub fn Layout.whole(self, layer: Int = 0, level: Int = 0) -> Rect fails RectError {
  claim succeeds == (0 <= layer < @texture.layers and 0 <= level < @levels.size)
  claim succeeds or fails :outside
  claim if succeeds {
    @accepts(result) and every pixel: Pixel {
      result.has(pixel) == (@has_pixel(pixel) and pixel.layer == layer and pixel.level == level)
    }
  }

  claim never panics

  found = @find_level(layer, level) else fail :outside
  Rect { x: 0, y: 0, width: found.width, height: found.height, layer, level }
}

fn Layout.area_of(self, rect: Rect) -> Area fails RectError {
  claim succeeds == @accepts(rect)
  claim if fails error { @has_rect_fault(rect, error) }
  claim if succeeds { result.is_of(self, rect) and result.layer_end() <= @size }
  claim if succeeds {
    result.width() == @picture_row_bytes(rect) and result.height() == @picture_rows(rect)
  }

  claim never panics

  level = @find_level(rect.layer, rect.level) else fail :outside
  if not is_within(rect.x, rect.width, level.width) { fail :outside }
  if not is_within(rect.y, rect.height, level.height) { fail :outside }

  block = @texture.block
  proof layer_is_in_memory(self, rect.layer, rect.level)
  proof span_in_blocks(rect.x, rect.x + rect.width, block.width, level.width)
  proof span_in_blocks(rect.y, rect.y + rect.height, block.height, level.height)
  Area {
    level,
    layer_start: level.start + rect.layer * level.layer_bytes,
    block_bytes: block.bytes,
    left: blocks_before(rect.x, block.width, level.width),
    top: blocks_before(rect.y, block.height, level.height),
    right: blocks_before(rect.x + rect.width, block.width, level.width),
    bottom: blocks_before(rect.y + rect.height, block.height, level.height),
  }
}

fn is_within(start: Int, length: Int, limit: Count) -> Bool {
  0 <= start <= limit and 0 <= length <= limit - start
}

// Converts one edge of a rectangle from pixels to blocks.
fn blocks_before(edge: Size, block_side: Count, level_side: Count) -> Size fails RectError {
  claim succeeds == (edge % block_side == 0 or edge == level_side)
  claim if succeeds { result == pieces(edge, block_side) }

  if edge % block_side != 0 and edge != level_side { fail :splits_block }
  edge.ceil_div(block_side)
}

fn Area.rows(self) -> Size { @bottom - @top }

fn Area.row_bytes(self) -> Size {
  claim result == @width()
  claim never panics

  (@right - @left) * @block_bytes
}

fn Area.is_empty(self) -> Bool { @left == @right or @top == @bottom }

// Some of a level's rows, or some of its columns. It doesn't include the end.
type Span { start: Size, end: Size }

// The spans that a range is cut into at each multiple of `step`. None is empty.
type Cuts { at: Size, end: Size, step: PowerOfTwo }

Cuts is Iterator {
  inline fn next(edit self) -> Span? {
    claim @end == old @end and @step == old @step
    claim if result is some(span) {
      span.start == old @at
        and span.end == @at <= @end
        and span.is_uncut(@step)
        and (@at == @end or @at % @step == 0)
    } else {
      @at == old @at >= @end
    }

    if @at >= @end { return none }
    start = @at
    last_before_cut = start | (@step - 1)
    prove last_before_cut == start - (start & (@step - 1)) + @step - 1
    @at = min(last_before_cut + 1, @end)
    Span { start, end: @at }
  }
}

// If tiles are one row high, or only one fits across, the level is really just plain rows.
fn Level.is_plain(self) -> Bool {
  claim result == @has_plain_rows()

  @tile.height == 1 or @tile.width == @pitch
}

// No level is wider or higher than this, so it's a step that cuts nothing.
const uncut = 1 << 56

// Each span of rows and each span of columns make a patch. With the rows as the outer loop, the
// patches go from the lowest offset to the highest.
inline fn Area.row_spans(self) -> Cuts {
  at = if @is_empty() { @bottom } else { @top }
  Cuts { at, end: @bottom, step: if @level.is_plain() { uncut } else { @level.tile.height } }
}

inline fn Area.column_spans(self) -> Cuts {
  Cuts { at: @left, end: @right, step: if @level.is_plain() { uncut } else { @level.tile.width } }
}

inline fn Area.patch(self, rows: Span, columns: Span) -> Patch {
  proved require @has_spans(rows, columns)
  claim @has_patch(result) and result.stride == @level.patch_pitch() * @block_bytes
  claim result.rows_from_top == rows.start - @top and result.rows == rows.end - rows.start
  claim result.bytes_from_left == (columns.start - @left) * @block_bytes
  claim result.bytes_from_left + result.row_bytes == (columns.end - @left) * @block_bytes
  claim never panics

  proof patch_fits(self, rows, columns)
  pitch: Count = if @level.is_plain() { @level.pitch } else { @level.tile.width }
  patch = Patch {
    offset: @layer_start + @level.index_of(columns.start, rows.start) * @block_bytes,
    stride: pitch * @block_bytes,
    row_bytes: (columns.end - columns.start) * @block_bytes,
    rows: rows.end - rows.start,
    bytes_from_left: (columns.start - @left) * @block_bytes,
    rows_from_top: rows.start - @top,
  }

  prove every y in patch.rows_from_top..patch.rows_from_top + patch.rows {
    every x in patch.bytes_from_left..patch.bytes_from_left + patch.row_bytes {
      @offset_at(x, y) == patch.offset_at(x, y)
    }
  } by {
    offset_in_patch(self, rows, columns, x, y)
  }

  patch
}
