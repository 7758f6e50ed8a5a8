// The terms that the claims about rectangles, writes, reads and pages are written in. They go by
// pixels and their addresses, and know nothing of how the code cuts a rectangle up.

part of miptile

pub spec fn Rect.has(self, pixel: Pixel) -> Bool {
  pixel.layer == @layer
    and pixel.level == @level
    and @x <= pixel.x < @x + @width
    and @y <= pixel.y < @y + @height
}

// Whether a rectangle is inside a level, with each edge between blocks or at the level's edge.
pub spec fn Layout.accepts(self, rect: Rect) -> Bool {
  level = @levels.get(rect.level) else return false
  0 <= rect.layer < @texture.layers
    and is_span(rect.x, rect.x + rect.width, @texture.block.width, level.width)
    and is_span(rect.y, rect.y + rect.height, @texture.block.height, level.height)
}

spec fn is_span(start: Int, end: Int, block_side: Count, level_side: Count) -> Bool {
  0 <= start <= end <= level_side
    and (start % block_side == 0 or start == level_side)
    and (end % block_side == 0 or end == level_side)
}

// Whether an error says what's wrong with a rectangle.
pub spec fn Layout.has_rect_fault(self, rect: Rect, error: RectError) -> Bool {
  match error {
    :outside => not @is_inside(rect)
    :splits_block => @is_inside(rect) and not @accepts(rect)
  }
}

spec fn Layout.is_inside(self, rect: Rect) -> Bool {
  level = @levels.get(rect.level) else return false
  0 <= rect.layer < @texture.layers
    and 0 <= rect.x <= rect.x + rect.width <= level.width
    and 0 <= rect.y <= rect.y + rect.height <= level.height
}

// Whether the byte at an offset belongs to the block of any of the rectangle's pixels.
pub spec fn Layout.touches(self, rect: Rect, offset: Int) -> Bool {
  opaque

  any pixel: Pixel {
    rect.has(pixel) and 0 <= offset - @address(pixel) < @texture.block.bytes
  }
}

pub spec fn Layout.touches_page(self, rect: Rect, page: Int) -> Bool {
  opaque

  any offset in page * @page_bytes..(page + 1) * @page_bytes { @touches(rect, offset) }
}

pub spec fn is_rising(pages: [Size]) -> Bool {
  every at in 1..pages.size { pages[at - 1] < pages[at] }
}

// Where a pixel's block begins in the rectangle's picture.
pub spec fn Layout.place_in_picture(self, rect: Rect, pixel: Pixel, stride: Size?) -> Int {
  block = @texture.block
  (pixel.y - rect.y) / block.height * @picture_stride(rect, stride)
    + (pixel.x - rect.x) / block.width * block.bytes
}

// Whether the block of each of the rectangle's pixels has the same bytes in memory and the picture.
pub spec fn Layout.matches(self, memory: [u8], rect: Rect, picture: [u8], stride: Size?) -> Bool {
  opaque

  every pixel: Pixel {
    every byte in 0..@texture.block.bytes {
      if rect.has(pixel) {
        memory.get(@address(pixel) + byte) is some(value)
          and picture.get(@place_in_picture(rect, pixel, stride) + byte) == value
      }
    }
  }
}

pub spec fn Layout.picture_rows(self, rect: Rect) -> Int {
  pieces(rect.height, @texture.block.height)
}

pub spec fn Layout.picture_row_bytes(self, rect: Rect) -> Int {
  pieces(rect.width, @texture.block.width) * @texture.block.bytes
}

pub spec fn Layout.picture_stride(self, rect: Rect, given: Size?) -> Int {
  if given is some(stride) { stride } else { @picture_row_bytes(rect) }
}

// Whether `write` and `read` have to accept a rectangle, with buffers of these sizes. Despite its
// name, which is public, it isn't about direct copies.
pub spec fn Layout.can_copy(
  self,
  rect: Rect,
  memory_size: Int,
  picture_size: Int,
  stride: Size?,
) -> Bool {
  @accepts(rect)
    and memory_size >= @size
    and rows_fit(
      @picture_rows(rect),
      @picture_row_bytes(rect),
      @picture_stride(rect, stride),
      picture_size,
    )
}

// Whether the rectangle is accepted, and what an error calls too short really is.
pub spec fn Layout.has_buffer_fault(
  self,
  rect: Rect,
  memory_size: Int,
  picture_size: Int,
  stride: Size?,
  error: BufferError,
) -> Bool {
  row_bytes = @picture_row_bytes(rect)
  step = @picture_stride(rect, stride)
  @accepts(rect) and match error {
    :short_memory => memory_size < @size
    :short_stride => step < row_bytes
    :short_picture =>
      step >= row_bytes and not rows_fit(@picture_rows(rect), row_bytes, step, picture_size)
  }
}

// Whether rows that begin `stride` bytes apart don't overlap, and end within `size` bytes.
spec fn rows_fit(rows: Int, row_bytes: Int, stride: Int, size: Int) -> Bool {
  row_bytes <= stride and (rows == 0 or row_bytes == 0 or (rows - 1) * stride + row_bytes <= size)
}

// Whether a byte is part of the rectangle's picture, and not between its rows or after them.
pub spec fn Layout.is_in_picture(self, rect: Rect, at: Int, stride: Size?) -> Bool {
  is_in_rows(at, @picture_stride(rect, stride), @picture_rows(rect), @picture_row_bytes(rect))
}

// Whether a position is in one of some rows that begin `stride` bytes apart.
spec fn is_in_rows(at: Int, stride: Int, rows: Int, size: Int) -> Bool {
  at >= 0 and stride >= 1 and at / stride < rows and at % stride < size
}
