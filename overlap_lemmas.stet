// The steps that show that a copy within one memory reads each byte before it overwrites it.

part of miptile

spec fn Area.is_in_layer_of(self, other: Area) -> Bool {
  @level == other.level and @layer_start == other.layer_start
}

spec fn Area.is_apart_from(self, other: Area) -> Bool {
  @layer_end() <= other.layer_start or other.layer_end() <= @layer_start
}

// Whether one patch's rows can be copied to another's in a memory of this size. If they're evenly
// spaced in both, then the right order is enough, and otherwise they have to be apart.
spec fn can_move(to: Patch, from: Patch, size: Int) -> Bool {
  to.is_like(from)
    and to.fits_in(size)
    and from.fits_in(size)
    and (to.stride == from.stride or to.end() <= from.offset or from.end() <= to.offset)
}

proof fn layers_are_same_or_apart(layout: Layout, rect: Rect, from: Area, to_rect: Rect, to: Area) {
  require from.is_of(layout, rect), to.is_of(layout, to_rect)
  claim to.is_in_layer_of(from) or to.is_apart_from(from)

  layer_is_in_level(layout, rect, from)
  layer_is_in_level(layout, to_rect, to)
  if rect.level == to_rect.level {
    multiples_are_apart(rect.layer, to_rect.layer, to.level.layer_bytes)
  }
}

proof fn layer_is_in_level(layout: Layout, rect: Rect, area: Area) {
  require area.is_of(layout, rect)
  claim area.level.start <= area.layer_start
  claim area.layer_end()
    <= area.layer_start + area.level.layer_bytes
    <= end_of(area.level, layout.texture)
}

proof fn patch_is_in_layer(area: Area, patch: Patch) {
  require area.has_patch(patch)
  claim area.layer_start <= patch.offset

  offset_is_in_layer(area, patch.bytes_from_left, patch.rows_from_top)
}

// A walk begins on the side that the pixels move toward.
spec fn Area.heading_from(self, from: Area) -> Heading {
  Heading { is_up: @top > from.top, is_left: @left > from.left }
}

// If a byte of the source is in the destination too, then the walk gets there no sooner than it
// reads that byte.
proof fn source_is_ahead(to: Area, to_patch: Patch, from: Area, x: Int, y: Int) {
  require to.is_like(from), to.is_in_layer_of(from) or to.is_apart_from(from)
  require from.has(x, y), to_patch.has(x, y)

  spec offset = from.offset_at(x, y)
  claim not (to.holds(offset)
    and to_patch.progress_before(to.heading_from(from)).has(to.x_at(offset), to.y_at(offset)))

  offset_leads_to_place(from, x, y)
  if to.is_in_layer_of(from) {
    prove to.y_at(offset) == y + from.top - to.top
    prove to.x_at(offset) == x + (from.left - to.left) * to.block_bytes
  } else if to.holds(offset) {
    place_leads_to_offset(to, offset)
    offset_is_in_layer(to, to.x_at(offset), to.y_at(offset))
  }
}

// So a patch's source is still as it was at first.
proof fn source_is_intact(
  to: Area,
  to_patch: Patch,
  after: [u8],
  before: [u8],
  first: [u8],
  from: Area,
  from_patch: Patch,
) {
  spec heading = to.heading_from(from)

  require to.is_like(from), to.is_in_layer_of(from) or to.is_apart_from(from)
  require to.has_patch(to_patch), from.has_patch(from_patch), to_patch.is_like(from_patch)
  require to.has_received(to_patch.progress_before(heading), before, first, from, first)
  require to_patch.has_received(after, before, from_patch, before)

  claim to_patch.has_received(after, before, from_patch, first)

  prove every offset in 0..after.size {
    after[offset] == to_patch.received_byte(before, from_patch, first, offset)
  } by {
    at = offset - to_patch.offset
    if is_in_rows(at, to_patch.stride, to_patch.rows, to_patch.row_bytes) {
      x = to_patch.bytes_from_left + at % to_patch.stride
      y = to_patch.rows_from_top + at / to_patch.stride
      patch_agrees(from, from_patch, x, y)
      source_is_ahead(to, to_patch, from, x, y)
    }
  }
}

// Whether an offset is in one of the first `done` rows that `move_patch` writes.
spec fn is_moved(to: Patch, from: Patch, done: Int, offset: Int) -> Bool {
  if to.offset > from.offset {
    offset >= to.row_start(to.rows - done)
  } else {
    offset < to.row_start(done)
  }
}

spec fn are_rows_moved(to: Patch, from: Patch, done: Int, memory: [u8], first: [u8]) -> Bool {
  memory.size == first.size and every offset in 0..memory.size {
    memory[offset]
      == if is_moved(to, from, done, offset) {
        to.received_byte(first, from, first, offset)
      } else {
        first.get(offset)
      }
  }
}
