// Lists the pages of memory that a rectangle touches.

part of miptile

// Returns the pages that hold any of the rectangle's bytes, in rising order and each once. Page n
// begins at offset `n * page_bytes`.
pub fn Layout.pages(self, rect: Rect) -> List<Size> fails RectError {
  claim succeeds == @accepts(rect)
  claim never panics
  claim terminates

  area = @area_of(rect)
  var pages = List<Size>()
  for rows in area.row_spans() {
    for columns in area.column_spans() {
      add_patch_pages(edit pages, area.patch(rows, columns), @page_bytes)
    }
  }

  pages
}

inline fn add_patch_pages(edit pages: List<Size>, patch: Patch, page_bytes: PowerOfTwo) {
  proved require patch.rows >= 1 and 1 <= patch.row_bytes <= patch.stride and patch.end() <= 1 << 56
  claim never panics

  page_shift = page_bytes.trailing_zeros()
  if patch.stride - patch.row_bytes < page_bytes {
    // No page fits between two rows, so the patch touches all from its first to its last.
    end = patch.offset + (patch.rows - 1) * patch.stride + patch.row_bytes
    add_pages(edit pages, patch.offset >> page_shift, (end - 1) >> page_shift)
  } else {
    for row in 0..patch.rows {
      proof mul_monotonic(row, patch.rows - 1, patch.stride)
      start = patch.offset + row * patch.stride
      add_pages(edit pages, start >> page_shift, (start + patch.row_bytes - 1) >> page_shift)
    }
  }
}

// Offsets only rise, so the first of these pages is the only one that may be listed already.
fn add_pages(edit pages: List<Size>, first: Size, last: Size) {
  first_new = if pages.last() == first { first + 1 } else { first }
  for page in first_new..=last { pages.push(page) }
}
