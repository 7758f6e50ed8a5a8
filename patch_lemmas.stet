// The steps that show that a patch's rows are where its area's bytes are, and the terms for what
// moving them leaves.

part of miptile

// This stands in for `is_plain`, since an importer's proofs don't assume that ordinary code returns
// when a spec function calls it.
spec fn Level.has_plain_rows(self) -> Bool { @tile.height == 1 or @tile.width == @pitch }

spec fn Level.row_step(self) -> Count {
  if @has_plain_rows() { uncut } else { @tile.height }
}

spec fn Level.column_step(self) -> Count {
  if @has_plain_rows() { uncut } else { @tile.width }
}

spec fn Level.patch_pitch(self) -> Int {
  if @has_plain_rows() { @pitch } else { @tile.width }
}

// Whether these spans make one of the area's patches.
spec fn Area.has_spans(self, rows: Span, columns: Span) -> Bool {
  @top <= rows.start
    and rows.end <= @bottom
    and rows.is_uncut(@level.row_step())
    and @left <= columns.start
    and columns.end <= @right
    and columns.is_uncut(@level.column_step())
}

// x and y are a place in the area's picture.
spec fn Patch.has(self, x: Int, y: Int) -> Bool {
  @bytes_from_left <= x < @bytes_from_left + @row_bytes
    and @rows_from_top <= y < @rows_from_top + @rows
}

spec fn Patch.offset_at(self, x: Int, y: Int) -> Int {
  @offset + (y - @rows_from_top) * @stride + x - @bytes_from_left
}

spec fn Patch.end(self) -> Int { @offset + (@rows - 1) * @stride + @row_bytes }

// Whether a patch has rows, which don't overlap, and end within `size` bytes.
spec fn Patch.fits_in(self, size: Int) -> Bool {
  1 <= @rows and 1 <= @row_bytes <= @stride and @end() <= size
}

// Where a patch begins in its area's picture.
spec fn Patch.picture_offset(self, stride: Int) -> Int {
  @rows_from_top * stride + @bytes_from_left
}

// Whether two patches are the same part of their own areas.
spec fn Patch.is_like(self, other: Patch) -> Bool {
  @bytes_from_left == other.bytes_from_left
    and @rows_from_top == other.rows_from_top
    and @row_bytes == other.row_bytes
    and @rows == other.rows
}

// Whether this patch is where the other's bytes are in the picture.
spec fn Patch.is_picture_of(self, other: Patch) -> Bool {
  @is_like(other) and @offset == other.picture_offset(@stride)
}

// What a copy of another patch's rows to this one's leaves at an offset.
spec fn Patch.received_byte(
  self,
  before: [u8],
  from: Patch,
  from_buffer: [u8],
  offset: Int,
) -> u8? {
  opaque

  at = offset - @offset
  if not is_in_rows(at, @stride, @rows, @row_bytes) { return before.get(offset) }
  from_buffer.get(from.offset + at / @stride * from.stride + at % @stride)
}

spec fn Patch.has_received(
  self,
  after: [u8],
  before: [u8],
  from: Patch,
  from_buffer: [u8],
) -> Bool {
  after.size == before.size and every offset in 0..after.size {
    after[offset] == @received_byte(before, from, from_buffer, offset)
  }
}

// Whether a patch is a part of the area, and puts each of its bytes where the area does.
spec fn Area.has_patch(self, patch: Patch) -> Bool {
  patch.fits_in(@layer_end())
    and patch.bytes_from_left + patch.row_bytes <= @width()
    and patch.rows_from_top + patch.rows <= @height()
    and @agrees_with(patch)
}

spec fn Area.agrees_with(self, patch: Patch) -> Bool {
  opaque

  every y in patch.rows_from_top..patch.rows_from_top + patch.rows {
    every x in patch.bytes_from_left..patch.bytes_from_left + patch.row_bytes {
      @offset_at(x, y) == patch.offset_at(x, y)
    }
  }
}

proof fn patch_agrees(area: Area, patch: Patch, x: Int, y: Int) {
  require area.has_patch(patch), patch.has(x, y)
  claim area.has(x, y) and area.offset_at(x, y) == patch.offset_at(x, y)
}

// A patch's rows in memory are just the area's bytes that it has.
proof fn rows_in_memory(area: Area, patch: Patch, offset: Int) {
  require area.has_patch(patch)

  spec at = offset - patch.offset
  spec is_in_patch = is_in_rows(at, patch.stride, patch.rows, patch.row_bytes)
  claim is_in_patch == (area.holds(offset) and patch.has(area.x_at(offset), area.y_at(offset)))
  claim if is_in_patch {
    area.x_at(offset) == patch.bytes_from_left + at % patch.stride
      and area.y_at(offset) == patch.rows_from_top + at / patch.stride
  }

  if is_in_patch {
    x = patch.bytes_from_left + at % patch.stride
    y = patch.rows_from_top + at / patch.stride
    offset_leads_to_place(area, x, y)
  } else if area.holds(offset) and patch.has(area.x_at(offset), area.y_at(offset)) {
    (x, y) = (area.x_at(offset), area.y_at(offset))
    place_leads_to_offset(area, offset)
    patch_agrees(area, patch, x, y)
  }
}

proof fn is_in_one_step(span: Span, step: Count, at: Int) {
  require span.is_uncut(step), span.start <= at < span.end
  claim at / step == span.start / step and at % step == span.start % step + at - span.start
}

// Within a patch, indexes go by plain rows.
proof fn index_in_patch(area: Area, rows: Span, columns: Span, column: Int, row: Int) {
  require area.has_spans(rows, columns)
  require columns.start <= column < columns.end, rows.start <= row < rows.end
  claim tiled_index(area.level, column, row)
    == tiled_index(area.level, columns.start, rows.start)
      + (row - rows.start) * area.level.patch_pitch()
      + column
      - columns.start

  if not area.level.has_plain_rows() {
    is_in_one_step(columns, area.level.tile.width, column)
    is_in_one_step(rows, area.level.tile.height, row)
  }
}

proof fn offset_in_patch(area: Area, rows: Span, columns: Span, x: Int, y: Int) {
  require area.has_spans(rows, columns), rows.start <= area.top + y < rows.end
  require (columns.start - area.left) * area.block_bytes
    <= x
    < (columns.end - area.left) * area.block_bytes

  spec bytes = area.block_bytes
  claim area.offset_at(x, y)
    == area.layer_start
      + tiled_index(area.level, columns.start, rows.start) * bytes
      + (area.top + y - rows.start) * (area.level.patch_pitch() * bytes)
      + x
      - (columns.start - area.left) * bytes

  index_in_patch(area, rows, columns, area.left + x / bytes, area.top + y)
}

// So none of a patch's numbers can overflow.
proof fn patch_fits(area: Area, rows: Span, columns: Span) {
  require area.has_spans(rows, columns)

  spec bytes = area.block_bytes
  spec index = tiled_index(area.level, columns.start, rows.start)
  spec stride = area.level.patch_pitch() * bytes
  spec row_bytes = (columns.end - columns.start) * bytes
  claim 0 <= index <= index * bytes and 1 <= row_bytes <= stride <= max_size
  claim 0 <= (columns.start - area.left) * bytes
    and (columns.end - area.left) * bytes <= area.width() <= max_size
  claim 0 <= (rows.end - rows.start - 1) * stride
  claim area.layer_start + index * bytes + (rows.end - rows.start - 1) * stride + row_bytes
    <= area.layer_end()

  picture_fits_in_layer(area)
  prove columns.end - columns.start <= area.level.patch_pitch() <= area.level.pitch
  last = (columns.end - area.left) * bytes - 1
  offset_in_patch(area, rows, columns, last, rows.end - 1 - area.top)
  offset_is_in_layer(area, last, rows.end - 1 - area.top)
}

proof fn patch_is_in_picture(area: Area, patch: Patch, stride: Size, size: Size) {
  require area.has_patch(patch), rows_fit(area.height(), area.width(), stride, size)

  spec start = patch.picture_offset(stride)
  claim 0 <= patch.rows_from_top * stride and start <= size
  claim rows_fit(patch.rows, patch.row_bytes, stride, size - start)
}
