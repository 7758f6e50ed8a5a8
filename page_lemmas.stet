// The steps that show that the listed pages are those touched, in rising order.

part of miptile

// Whether the list can go on at this page, and still rise.
spec fn ends_by(pages: [Size], page: Int) -> Bool {
  pages.size == 0 or pages[pages.size - 1] <= page
}

spec fn Patch.row_start(self, row: Int) -> Int { @offset + row * @stride }

spec fn Patch.row_is_on(self, row: Int, page: Int, page_bytes: Count) -> Bool {
  @row_start(row) / page_bytes <= page <= (@row_start(row) + @row_bytes - 1) / page_bytes
}

// Whether any of a patch's first few rows has a byte on the page.
spec fn Patch.is_on(self, rows: Int, page: Int, page_bytes: Count) -> Bool {
  opaque

  any row in 0..rows { @row_is_on(row, page, page_bytes) }
}

proof fn pages_rise(a: Int, b: Int, page_bytes: Count) {
  require 0 <= a <= b
  claim 0 <= a / page_bytes <= b / page_bytes
}

proof fn next_row_is_on(patch: Patch, row: Size, page: Int, page_bytes: Count) {
  claim patch.is_on(row + 1, page, page_bytes)
    == (patch.is_on(row, page, page_bytes) or patch.row_is_on(row, page, page_bytes))
}

// If no page fits between two rows, then each row begins on the page where the last one ended, or
// on the next.
proof fn close_rows_skip_no_page(patch: Patch, rows: Count, page: Int, page_bytes: Count) {
  require 1 <= patch.row_bytes <= patch.stride < patch.row_bytes + page_bytes
  claim patch.is_on(rows, page, page_bytes)
    == (patch.offset / page_bytes
      <= page
      <= (patch.row_start(rows - 1) + patch.row_bytes - 1) / page_bytes)

  if rows > 1 { close_rows_skip_no_page(patch, rows - 1, page, page_bytes) }
}

// Tiles are stored in rows, so a block in a later tile has a larger index.
proof fn later_tile_has_larger_index(
  level: Level,
  column: Size,
  row: Size,
  later_column: Size,
  later_row: Size,
) {
  spec width = level.tile.width
  spec height = level.tile.height

  require column < level.pitch, later_column < level.pitch, level.pitch % width == 0
  require row / height < later_row / height
    or (row / height == later_row / height and column / width < later_column / width)

  claim tiled_index(level, column, row) < tiled_index(level, later_column, later_row)

  index_is_in_band(level, column, row)
}

// Whether a span goes on as far as it can: to a cut, or to the end of the range.
spec fn Span.is_whole(self, step: Count, end: Int) -> Bool { @end == end or @end % step == 0 }

proof fn is_past_cut(span: Span, step: Count, at: Int) {
  require span.start < span.end <= at, span.end % step == 0
  claim (span.end - 1) / step < at / step
}

// Whatever the walk hasn't reached comes after the last byte of this patch.
proof fn rest_comes_later(area: Area, rows: Span, columns: Span, x: Int, y: Int) {
  require area.has_spans(rows, columns),
    area.has(x, y),
    not area.at_column(forward, rows, columns.end).has(x, y)
  require rows.is_whole(area.level.row_step(), area.bottom),
    columns.is_whole(area.level.column_step(), area.right)

  spec bytes = area.block_bytes
  claim area.offset_at((columns.end - area.left) * bytes - 1, rows.end - 1 - area.top)
    < area.offset_at(x, y)

  level = area.level
  (column, row) = (area.left + x / bytes, area.top + y)
  byte_is_in_columns(x, bytes, columns.end - area.left, area.right - area.left)

  // The byte is in a later row of tiles, or else in a later tile of this row.
  if row >= rows.end {
    is_past_cut(rows, level.tile.height, row)
  } else {
    is_past_cut(columns, level.tile.width, column)
  }

  later_tile_has_larger_index(level, columns.end - 1, rows.end - 1, column, row)
  mul_monotonic(
    tiled_index(level, columns.end - 1, rows.end - 1) + 1,
    tiled_index(level, column, row),
    bytes,
  )
}

// Whether the list has the page of each byte that's done, and can go on to the page of any other.
spec fn Area.is_listed(self, done: Progress, pages: [Size], page_bytes: Count) -> Bool {
  every y in 0..@height() {
    every x in 0..@width() {
      is_page_listed(done.has(x, y), pages, @offset_at(x, y) / page_bytes)
    }
  }
}

spec fn is_page_listed(is_done: Bool, pages: [Size], page: Int) -> Bool {
  if is_done { 0 <= page <= max_size and pages.has(page) } else { ends_by(pages, page) }
}

proof fn patch_can_be_listed(area: Area, patch: Patch, pages: [Size], page_bytes: Count) {
  require area.has_patch(patch), area.is_listed(patch.progress_before(forward), pages, page_bytes)
  claim ends_by(pages, patch.offset / page_bytes)

  patch_agrees(area, patch, patch.bytes_from_left, patch.rows_from_top)
}

proof fn byte_is_on_its_page(area: Area, patch: Patch, x: Int, y: Int, page_bytes: Count) {
  require area.has_patch(patch), patch.has(x, y)
  claim patch.is_on(patch.rows, area.offset_at(x, y) / page_bytes, page_bytes)

  row = y - patch.rows_from_top
  patch_agrees(area, patch, x, y)
  pages_rise(patch.row_start(row), area.offset_at(x, y), page_bytes)
}

proof fn patch_is_listed(
  area: Area,
  rows: Span,
  columns: Span,
  patch: Patch,
  after: [Size],
  before: [Size],
  page_bytes: Count,
) {
  require area.has_spans(rows, columns),
    area.has_patch(patch),
    patch.progress_after(forward) == area.at_column(forward, rows, columns.end)
  require rows.is_whole(area.level.row_step(), area.bottom),
    columns.is_whole(area.level.column_step(), area.right)
  require area.is_listed(patch.progress_before(forward), before, page_bytes)
  require ends_by(after, (patch.end() - 1) / page_bytes)
  require every page: Size {
    after.has(page) == (before.has(page) or patch.is_on(patch.rows, page, page_bytes))
  }

  claim area.is_listed(patch.progress_after(forward), after, page_bytes)

  (last_x, last_y) =
    (patch.bytes_from_left + patch.row_bytes - 1, patch.rows_from_top + patch.rows - 1)
  patch_agrees(area, patch, last_x, last_y)
  offset_is_in_layer(area, last_x, last_y)
  prove every y in 0..area.height() {
    every x in 0..area.width() {
      is_page_listed(
        patch.progress_after(forward).has(x, y),
        after,
        area.offset_at(x, y) / page_bytes,
      )
    }
  } by {
    if patch.has(x, y) {
      byte_is_on_its_page(area, patch, x, y, page_bytes)
    } else if not patch.progress_after(forward).has(x, y) {
      rest_comes_later(area, rows, columns, x, y)
      pages_rise(patch.end() - 1, area.offset_at(x, y), page_bytes)
    }
  }
}

// A row that's on a page has its first byte there, or else the page's first byte.
proof fn page_is_touched(layout: Layout, rect: Rect, area: Area, patch: Patch, page: Size) {
  spec page_bytes = layout.page_bytes

  require area.is_of(layout, rect), area.has_patch(patch)

  claim if patch.is_on(patch.rows, page, page_bytes) { layout.touches_page(rect, page) }

  prove every row in 0..patch.rows {
    if patch.row_is_on(row, page, page_bytes) { layout.touches_page(rect, page) }
  } by {
    start = patch.row_start(row)
    quotient_bound(start, page_bytes, page + 1)
    offset = max(start, page * page_bytes)
    (x, y) = (patch.bytes_from_left + offset - start, patch.rows_from_top + row)
    patch_agrees(area, patch, x, y)
    place_is_touched(layout, rect, area, x, y)
  }
}

proof fn touched_page_is_listed(layout: Layout, rect: Rect, area: Area, pages: [Size], page: Size) {
  spec page_bytes = layout.page_bytes

  require area.is_of(layout, rect), area.is_listed(all_done(), pages, page_bytes)

  claim if layout.touches_page(rect, page) { pages.has(page) }

  prove every offset in page * page_bytes..(page + 1) * page_bytes {
    if layout.touches(rect, offset) { pages.has(page) }
  } by {
    area_is_rect(layout, rect, area, offset)
    place_leads_to_offset(area, offset)
    division_is_unique(offset, page_bytes, page, offset - page * page_bytes)
  }
}
