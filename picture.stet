// Writes plain pictures to rectangles of tiled memory, and reads them back.
//
// A picture has just the rectangle's blocks, in rows that begin `stride` bytes apart. With no
// stride, there's no gap between rows. Everything is checked first, so a call that fails changes
// nothing.
//
// The buffer that a call reads is marked `take`. That only takes the slice, so the caller keeps its
// bytes. Without it, Stet would silently copy the whole buffer whenever it might overlap the one
// that's edited. With it, such a call doesn't build.

part of miptile

pub type BufferError = short_memory | short_picture | short_stride

BufferError is Shown {
  fn text(self) -> Text {
    match self {
      :short_memory => "the memory is smaller than the layout's size"
      :short_picture => "the picture ends before the rectangle's last row does"
      :short_stride => "the stride is less than the bytes in one of the rectangle's rows"
    }
  }
}

// Returns the size of a rectangle's picture, with no gap between rows.
pub fn Layout.picture_bytes(self, rect: Rect) -> Size fails RectError {
  claim succeeds == @accepts(rect)
  claim if fails error { @has_rect_fault(rect, error) }
  claim if succeeds { result == @picture_rows(rect) * @picture_row_bytes(rect) }
  claim never panics

  area = @area_of(rect)
  proof picture_fits_in_layer(area)
  area.rows() * area.row_bytes()
}

// Writes a picture to a rectangle of the texture.
pub fn Layout.write(self, edit memory: [u8], rect: Rect, take picture: [u8], stride: Size? = none)
    fails RectError | BufferError {
  claim succeeds == @can_copy(rect, memory.size, picture.size, stride)
  claim if fails RectError(error) { @has_rect_fault(rect, error) }
  claim if fails BufferError(error) {
    @has_buffer_fault(rect, memory.size, picture.size, stride, error)
  }

  claim if fails { memory == old memory }
  claim if succeeds { @matches(memory, rect, picture, stride) }
  claim every offset in 0..memory.size {
    @touches(rect, offset) or memory[offset] == (old memory)[offset]
  }

  claim never panics
  claim terminates

  area = @area_of(rect)
  if memory.size < @size { fail BufferError.short_memory }
  picture_stride = area.checked_stride(stride, picture.size)
  for rows in area.row_spans() {
    invariant area.top <= _rest.at <= _rest.end == area.bottom
    invariant area.is_written(
      area.at_row(forward, _rest.at),
      memory,
      old memory,
      picture,
      picture_stride,
    )

    for columns in area.column_spans() {
      invariant area.left <= _rest.at <= _rest.end == area.right
      invariant area.is_written(
        area.at_column(forward, rows, _rest.at),
        memory,
        old memory,
        picture,
        picture_stride,
      )

      patch = area.patch(rows, columns)
      proof patch_is_in_picture(area, patch, picture_stride, picture.size)
      in_picture = patch.in_picture(picture_stride)
      spec before = memory
      copy_patch(edit memory, patch, picture, in_picture)
      proof patch_is_written(area, patch, in_picture, memory, before, old memory, picture)
    }
  }

  proof rect_is_written(self, rect, area, memory, old memory, picture, stride)
}

// Reads a rectangle of the texture into a picture.
pub fn Layout.read(self, take memory: [u8], rect: Rect, edit picture: [u8], stride: Size? = none)
    fails RectError | BufferError {
  claim succeeds == @can_copy(rect, memory.size, picture.size, stride)
  claim if fails RectError(error) { @has_rect_fault(rect, error) }
  claim if fails BufferError(error) {
    @has_buffer_fault(rect, memory.size, picture.size, stride, error)
  }

  claim if fails { picture == old picture }
  claim if succeeds { @matches(memory, rect, picture, stride) }
  claim every at in 0..picture.size {
    @is_in_picture(rect, at, stride) or picture[at] == (old picture)[at]
  }

  claim never panics
  claim terminates

  area = @area_of(rect)
  if memory.size < @size { fail BufferError.short_memory }
  picture_stride = area.checked_stride(stride, picture.size)
  for rows in area.row_spans() {
    invariant area.top <= _rest.at <= _rest.end == area.bottom
    invariant area.is_read(
      area.at_row(forward, _rest.at),
      picture,
      old picture,
      memory,
      picture_stride,
    )

    for columns in area.column_spans() {
      invariant area.left <= _rest.at <= _rest.end == area.right
      invariant area.is_read(
        area.at_column(forward, rows, _rest.at),
        picture,
        old picture,
        memory,
        picture_stride,
      )

      patch = area.patch(rows, columns)
      proof patch_is_in_picture(area, patch, picture_stride, picture.size)
      in_picture = patch.in_picture(picture_stride)
      spec before = picture
      copy_patch(edit picture, in_picture, memory, patch)
      proof patch_is_read(area, in_picture, patch, picture, before, old picture, memory)
    }
  }

  proof rect_is_read(self, rect, area, picture, old picture, memory, stride)
}

// Returns the stride to use, if a picture of this size has room for the area with it.
fn Area.checked_stride(self, given: Size?, picture_size: Size) -> Size fails BufferError {
  spec wanted = given else @width()
  claim succeeds == rows_fit(@height(), @width(), wanted, picture_size)
  claim (fails :short_stride) == (wanted < @width())
  claim never fails :short_memory
  claim if succeeds { result == wanted }
  claim never panics

  stride = given else @row_bytes()
  if stride < @row_bytes() { fail :short_stride }
  if @is_empty() { return stride }

  // The last row needs no gap after it, so a picture can be a corner of a larger one.
  last_row = (@rows() - 1).checked_mul(stride) else fail :short_picture
  if last_row > picture_size - @row_bytes() { fail :short_picture }
  stride
}

// Returns the same part of the area, as it lies in the area's picture.
inline fn Patch.in_picture(self, stride: Size) -> Patch {
  proved require @picture_offset(stride) <= max_size
  claim result.is_picture_of(self) and result.stride == stride

  Patch { ..self, offset: @rows_from_top * stride + @bytes_from_left, stride }
}
