// The steps that show what a write or a read moves, and what it leaves alone.
//
// Its loops say what every byte of the edited buffer is, given how much of the area is done. Each
// patch moves that on, and when all is done it's turned into a statement about pixels.

part of miptile

spec fn Area.written_byte(
  self,
  done: Progress,
  before: [u8],
  picture: [u8],
  stride: Int,
  offset: Int,
) -> u8? {
  (x, y) = (@x_at(offset), @y_at(offset))
  if @holds(offset) and done.has(x, y) { picture.get(y * stride + x) } else { before.get(offset) }
}

// Whether memory has the part of the picture that's done, and is otherwise as it was before.
spec fn Area.is_written(
  self,
  done: Progress,
  memory: [u8],
  before: [u8],
  picture: [u8],
  stride: Int,
) -> Bool {
  memory.size == before.size and every offset in 0..memory.size {
    memory[offset] == @written_byte(done, before, picture, stride, offset)
  }
}

proof fn patch_is_written(
  area: Area,
  to: Patch,
  from: Patch,
  after: [u8],
  before: [u8],
  first: [u8],
  picture: [u8],
) {
  require area.has_patch(to), from.is_picture_of(to), to.has_received(after, before, from, picture)
  require area.is_written(to.progress_before(forward), before, first, picture, from.stride)
  claim area.is_written(to.progress_after(forward), after, first, picture, from.stride)

  prove every offset in 0..after.size {
    after[offset]
      == area.written_byte(to.progress_after(forward), first, picture, from.stride, offset)
  } by {
    rows_in_memory(area, to, offset)
  }
}

// Whether each of an area's bytes is the same in memory and in the picture.
spec fn Area.matches(self, memory: [u8], picture: [u8], stride: Int) -> Bool {
  every y in 0..@height() {
    every x in 0..@width() {
      memory.get(@offset_at(x, y)) is some(value) and picture.get(y * stride + x) == value
    }
  }
}

proof fn pixels_match(
  layout: Layout,
  rect: Rect,
  area: Area,
  memory: [u8],
  picture: [u8],
  stride: Size?,
) {
  require area.is_of(layout, rect),
    area.matches(memory, picture, layout.picture_stride(rect, stride))
  claim layout.matches(memory, rect, picture, stride)

  block = layout.texture.block
  prove every pixel: Pixel {
    every byte in 0..block.bytes {
      if rect.has(pixel) {
        memory.get(layout.address(pixel) + byte) is some(value)
          and picture.get(layout.place_in_picture(rect, pixel, stride) + byte) == value
      }
    }
  } by {
    pixel_is_in_area(layout, rect, area, pixel, byte)
  }
}

proof fn rect_is_written(
  layout: Layout,
  rect: Rect,
  area: Area,
  memory: [u8],
  before: [u8],
  picture: [u8],
  stride: Size?,
) {
  require area.is_of(layout, rect), area.layer_end() <= memory.size
  require area.is_written(all_done(), memory, before, picture, layout.picture_stride(rect, stride))
  claim layout.matches(memory, rect, picture, stride)
  claim every offset in 0..memory.size {
    layout.touches(rect, offset) or memory[offset] == before[offset]
  } by {
    area_is_rect(layout, rect, area, offset)
  }

  prove every y in 0..area.height() {
    every x in 0..area.width() {
      memory.get(area.offset_at(x, y)) is some(value)
        and picture.get(y * layout.picture_stride(rect, stride) + x) == value
    }
  } by {
    offset_is_in_layer(area, x, y)
    offset_leads_to_place(area, x, y)
  }

  pixels_match(layout, rect, area, memory, picture, stride)
}

spec fn Area.read_byte(
  self,
  done: Progress,
  before: [u8],
  memory: [u8],
  stride: Int,
  at: Int,
) -> u8? {
  if is_in_rows(at, stride, @height(), @width()) and done.has(at % stride, at / stride) {
    memory.get(@offset_at(at % stride, at / stride))
  } else {
    before.get(at)
  }
}

// Whether the picture has the part of the area that's done, and is otherwise as it was before.
spec fn Area.is_read(
  self,
  done: Progress,
  picture: [u8],
  before: [u8],
  memory: [u8],
  stride: Int,
) -> Bool {
  picture.size == before.size
    and every at in 0..picture.size { picture[at] == @read_byte(done, before, memory, stride, at) }
}

// A patch's rows in the picture are just the places that it has.
proof fn rows_in_picture(patch: Patch, stride: Count, at: Size) {
  require patch.bytes_from_left + patch.row_bytes <= stride

  spec in_patch = at - patch.picture_offset(stride)
  claim is_in_rows(in_patch, stride, patch.rows, patch.row_bytes)
    == patch.has(at % stride, at / stride)
  claim if patch.has(at % stride, at / stride) {
    at % stride == patch.bytes_from_left + in_patch % stride
      and at / stride == patch.rows_from_top + in_patch / stride
  }
}

proof fn patch_is_read(
  area: Area,
  to: Patch,
  from: Patch,
  after: [u8],
  before: [u8],
  first: [u8],
  memory: [u8],
) {
  require area.has_patch(from), to.is_picture_of(from), to.has_received(after, before, from, memory)
  require area.width() <= to.stride, after.size <= max_size
  require area.is_read(from.progress_before(forward), before, first, memory, to.stride)
  claim area.is_read(from.progress_after(forward), after, first, memory, to.stride)

  prove every at in 0..after.size {
    after[at] == area.read_byte(from.progress_after(forward), first, memory, to.stride, at)
  } by {
    rows_in_picture(from, to.stride, at)
    prove after[at] == to.received_byte(before, from, memory, at)
    in_patch = at - to.offset
    if is_in_rows(in_patch, to.stride, to.rows, to.row_bytes) {
      patch_agrees(area, from, at % to.stride, at / to.stride)
      prove area.offset_at(at % to.stride, at / to.stride)
        == from.offset + in_patch / to.stride * from.stride + in_patch % to.stride
    }
  }
}

proof fn rect_is_read(
  layout: Layout,
  rect: Rect,
  area: Area,
  picture: [u8],
  before: [u8],
  memory: [u8],
  stride: Size?,
) {
  spec step = layout.picture_stride(rect, stride)

  require area.is_of(layout, rect), rows_fit(area.height(), area.width(), step, picture.size)
  require area.is_read(all_done(), picture, before, memory, step)

  claim layout.matches(memory, rect, picture, stride)

  prove every y in 0..area.height() {
    every x in 0..area.width() {
      memory.get(area.offset_at(x, y)) is some(value) and picture.get(y * step + x) == value
    }
  } by {
    index_splits(y, x, step)
    mul_monotonic(y, area.height() - 1, step)
  }

  pixels_match(layout, rect, area, memory, picture, stride)
}
