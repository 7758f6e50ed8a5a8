// The steps that show what a direct copy moves, and what it leaves alone.
//
// As in picture_lemmas.stet, the loops say what every byte of the destination's memory is, given
// how much of the area is done.

part of miptile

// Whether two areas have as many rows and columns, of blocks of one size.
spec fn Area.is_like(self, other: Area) -> Bool {
  @block_bytes == other.block_bytes
    and @right - @left == other.right - other.left
    and @bottom - @top == other.bottom - other.top
}

spec fn Area.received_byte(
  self,
  done: Progress,
  before: [u8],
  from: Area,
  from_memory: [u8],
  offset: Int,
) -> u8? {
  (x, y) = (@x_at(offset), @y_at(offset))
  if @holds(offset) and done.has(x, y) {
    from_memory.get(from.offset_at(x, y))
  } else {
    before.get(offset)
  }
}

// Whether `to_memory` has the part of `from` that's done, and is otherwise as it was before.
spec fn Area.has_received(
  self,
  done: Progress,
  to_memory: [u8],
  before: [u8],
  from: Area,
  from_memory: [u8],
) -> Bool {
  to_memory.size == before.size and every offset in 0..to_memory.size {
    to_memory[offset] == @received_byte(done, before, from, from_memory, offset)
  }
}

proof fn areas_are_alike(
  layout: Layout,
  rect: Rect,
  from: Area,
  to_layout: Layout,
  to_rect: Rect,
  to: Area,
) {
  require from.is_of(layout, rect), to.is_of(to_layout, to_rect)
  require layout.texture.block == to_layout.texture.block
  require rect.width == to_rect.width, rect.height == to_rect.height
  claim to.is_like(from)

  block = layout.texture.block
  span_in_blocks(rect.x, rect.x + rect.width, block.width, from.level.width)
  span_in_blocks(rect.y, rect.y + rect.height, block.height, from.level.height)
  span_in_blocks(to_rect.x, to_rect.x + rect.width, block.width, to.level.width)
  span_in_blocks(to_rect.y, to_rect.y + rect.height, block.height, to.level.height)
}

proof fn columns_are_alike(from: Area, to: Area, columns: PairedSpans) {
  require to.is_like(from)
  require columns.from.start - from.left == columns.to.start - to.left
  require columns.from.end - from.left == columns.to.end - to.left
  claim (columns.from.start - from.left) * from.block_bytes
    == (columns.to.start - to.left) * to.block_bytes
  claim (columns.from.end - from.left) * from.block_bytes
    == (columns.to.end - to.left) * to.block_bytes
}

proof fn patch_is_received(
  to: Area,
  to_patch: Patch,
  heading: Heading,
  after: [u8],
  before: [u8],
  first: [u8],
  from: Area,
  from_patch: Patch,
  from_memory: [u8],
) {
  require to.has_patch(to_patch), from.has_patch(from_patch), to_patch.is_like(from_patch)
  require to.has_received(to_patch.progress_before(heading), before, first, from, from_memory)
  require to_patch.has_received(after, before, from_patch, from_memory)
  claim to.has_received(to_patch.progress_after(heading), after, first, from, from_memory)

  prove every offset in 0..after.size {
    after[offset]
      == to.received_byte(to_patch.progress_after(heading), first, from, from_memory, offset)
  } by {
    rows_in_memory(to, to_patch, offset)
    prove after[offset] == to_patch.received_byte(before, from_patch, from_memory, offset)
    if is_in_rows(offset - to_patch.offset, to_patch.stride, to_patch.rows, to_patch.row_bytes) {
      patch_agrees(from, from_patch, to.x_at(offset), to.y_at(offset))
    }
  }
}

proof fn rect_is_received(
  layout: Layout,
  rect: Rect,
  from: Area,
  from_memory: [u8],
  to_layout: Layout,
  to_rect: Rect,
  to: Area,
  to_memory: [u8],
  before: [u8],
) {
  require from.is_of(layout, rect), to.is_of(to_layout, to_rect), to.layer_end() <= to_memory.size
  require layout.texture.block == to_layout.texture.block
  require to.has_received(all_done(), to_memory, before, from, from_memory)
  claim layout.has_same_blocks(from_memory, rect, to_layout, to_memory, to_rect)
  claim every offset in 0..to_memory.size {
    to_layout.touches(to_rect, offset) or to_memory[offset] == before[offset]
  } by {
    area_is_rect(to_layout, to_rect, to, offset)
  }

  block = layout.texture.block
  prove every pixel: Pixel {
    every to_pixel: Pixel {
      every byte in 0..block.bytes {
        if are_matching(rect, pixel, to_rect, to_pixel) {
          from_memory.get(layout.address(pixel) + byte) is some(value)
            and to_memory.get(to_layout.address(to_pixel) + byte) == value
        }
      }
    }
  } by {
    x = (pixel.x - rect.x) / block.width * block.bytes + byte
    y = (pixel.y - rect.y) / block.height
    pixel_is_in_area(layout, rect, from, pixel, byte)
    pixel_is_in_area(to_layout, to_rect, to, to_pixel, byte)
    offset_is_in_layer(to, x, y)
    offset_leads_to_place(to, x, y)
  }
}
