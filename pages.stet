// Lists the pages of memory that a rectangle touches.

part of miptile

// Returns the pages that hold any of the rectangle's bytes, in rising order and each once. Page n
// begins at offset `n * page_bytes`.
pub fn Layout.pages(self, rect: Rect) -> List<Size> fails RectError {
  claim succeeds == @accepts(rect)
  claim if fails error { @has_rect_fault(rect, error) }
  claim if succeeds {
    every page: Size { result.has(page) == @touches_page(rect, page) }
  }

  claim if succeeds { is_rising(result) }
  claim never panics
  claim terminates

  area = @area_of(rect)
  var pages = List<Size>()
  for rows in area.row_spans() {
    invariant area.top <= _rest.at <= _rest.end == area.bottom
    invariant is_rising(pages)
      and area.is_listed(area.at_row(forward, _rest.at), pages, @page_bytes)
    invariant every page: Size {
      if pages.has(page) { @touches_page(rect, page) }
    }

    for columns in area.column_spans() {
      invariant area.left <= _rest.at <= _rest.end == area.right
      invariant is_rising(pages)
        and area.is_listed(area.at_column(forward, rows, _rest.at), pages, @page_bytes)

      patch = area.patch(rows, columns)
      spec before = pages
      proof patch_can_be_listed(area, patch, pages, @page_bytes)
      add_patch_pages(edit pages, patch, @page_bytes)
      proof patch_is_listed(area, rows, columns, patch, pages, before, @page_bytes)
      prove every page: Size {
        if pages.has(page) { @touches_page(rect, page) }
      } by {
        page_is_touched(self, rect, area, patch, page)
      }
    }
  }

  prove every page: Size {
    if @touches_page(rect, page) { pages.has(page) }
  } by {
    touched_page_is_listed(self, rect, area, pages, page)
  }

  pages
}

inline fn add_patch_pages(edit pages: List<Size>, patch: Patch, page_bytes: PowerOfTwo) {
  proved require patch.fits_in(max_size)
  proved require is_rising(pages) and ends_by(pages, patch.offset / page_bytes)
  claim is_rising(pages) and ends_by(pages, (patch.end() - 1) / page_bytes)
  claim every page: Size {
    pages.has(page) == ((old pages).has(page) or patch.is_on(patch.rows, page, page_bytes))
  }

  claim never panics

  page_shift = page_bytes.trailing_zeros()
  if patch.stride - patch.row_bytes < page_bytes {
    // No page fits between two rows, so the patch touches all from its first to its last.
    end = patch.offset + (patch.rows - 1) * patch.stride + patch.row_bytes
    proof pages_rise(patch.offset, end - 1, page_bytes)
    add_pages(edit pages, patch.offset >> page_shift, (end - 1) >> page_shift)
    prove every page: Size {
      pages.has(page) == ((old pages).has(page) or patch.is_on(patch.rows, page, page_bytes))
    } by {
      close_rows_skip_no_page(patch, patch.rows, page, page_bytes)
    }
  } else {
    for row in 0..patch.rows {
      // No listed page comes after the last row's, so the next row's keep the list rising.
      invariant row == 0
        or ends_by(pages, (patch.row_start(row - 1) + patch.row_bytes - 1) / page_bytes)
      invariant every page: Size {
        pages.has(page) == ((old pages).has(page) or patch.is_on(row, page, page_bytes))
      }

      start = patch.offset + row * patch.stride
      proof pages_rise(start, start + patch.row_bytes - 1, page_bytes)
      proof pages_rise(start + patch.row_bytes - 1, patch.row_start(row + 1), page_bytes)
      add_pages(edit pages, start >> page_shift, (start + patch.row_bytes - 1) >> page_shift)
      prove every page: Size {
        pages.has(page) == ((old pages).has(page) or patch.is_on(row + 1, page, page_bytes))
      } by {
        next_row_is_on(patch, row, page, page_bytes)
      }
    }
  }
}

// Offsets only rise, so the first of these pages is the only one that may be listed already.
fn add_pages(edit pages: List<Size>, first: Size, last: Size) {
  proved require first <= last and is_rising(pages) and ends_by(pages, first)
  claim is_rising(pages) and ends_by(pages, last)
  claim every page: Size {
    pages.has(page) == ((old pages).has(page) or first <= page <= last)
  }

  if pages.last() != first { pages.push(first) }

  // There are seldom more than a few. A `for` is compiled to vector code, which is slower for so
  // few.
  var page = first
  while page < last {
    // The pages from `first` to `page` have been added, and no others.
    invariant every other: Size {
      pages.has(other) == ((old pages).has(other) or first <= other <= page)
    }

    decreases last - page

    page += 1
    pages.push(page)
  }
}
