// Copies rectangles straight from one tiled place to another.
//
// The two rectangles are cut up alike, wherever either crosses a tile, and copied a patch at a
// time. Everything is checked first, so a call that fails changes nothing.

part of miptile

// A refusal gives the first of these that applies. A copy within one texture has just one memory,
// so it gives `short_memory` in place of the two before that.
pub type CopyError =
  | blocks_differ
  | source(RectError)
  | destination(RectError)
  | short_source_memory
  | short_destination_memory
  | short_memory

CopyError is Shown {
  fn text(self) -> Text {
    match self {
      :blocks_differ => "the two textures' blocks differ in width, height or bytes"
      :source(error) => "in the source, {error}"
      :destination(error) => "in the destination, {error}"
      :short_source_memory => "the source's memory is smaller than its layout's size"
      :short_destination_memory => "the destination's memory is smaller than its layout's size"
      :short_memory => "the memory is smaller than the layout's size"
    }
  }
}

// Copies a rectangle to another texture, where its top left corner goes to `corner`. `take`
// keeps Stet from copying the source's memory, as picture.stet explains.
pub fn Layout.copy_to(
  self,
  take memory: [u8],
  rect: Rect,
  to_layout: Layout,
  edit to_memory: [u8],
  corner: Pixel,
) fails CopyError {
  spec to_rect = destination_of(rect, corner)
  spec refusal = @refusal_to((old memory).size, rect, to_layout, to_memory.size, to_rect)

  claim if fails error { refusal == error } else { refusal is none }
  claim if fails { to_memory == old to_memory }
  claim if succeeds {
    @has_same_blocks(memory, rect, to_layout, to_memory, to_rect)
  }

  claim every offset in 0..to_memory.size {
    to_layout.touches(to_rect, offset) or to_memory[offset] == (old to_memory)[offset]
  }

  claim never panics
  claim terminates
  claim never allocates

  if @texture.block != to_layout.texture.block { fail :blocks_differ }
  from = @area_of(rect) catch error { fail :source(error) }
  to = to_layout.area_of(rect.moved_to(corner)) catch error { fail :destination(error) }
  if memory.size < @size { fail :short_source_memory }
  if to_memory.size < to_layout.size { fail :short_destination_memory }

  proof areas_are_alike(self, rect, from, to_layout, to_rect, to)
  copy_area(edit to_memory, to, memory, from)
  proof rect_is_received(self, rect, from, memory, to_layout, to_rect, to, to_memory, old to_memory)
}

// Copies a rectangle to another place in the same texture, where its top left corner goes to
// `corner`. If the two overlap, it's as if the whole source were read before anything is written.
pub fn Layout.copy_within(self, edit memory: [u8], rect: Rect, corner: Pixel) fails CopyError {
  spec to_rect = destination_of(rect, corner)
  spec refusal = @refusal_within(memory.size, rect, to_rect)

  claim if fails error { refusal == error } else { refusal is none }
  claim if fails { memory == old memory }
  claim if succeeds { @has_same_blocks(old memory, rect, self, memory, to_rect) }
  claim every offset in 0..memory.size {
    @touches(to_rect, offset) or memory[offset] == (old memory)[offset]
  }

  claim never panics
  claim terminates
  claim never allocates

  from = @area_of(rect) catch error { fail :source(error) }
  to = @area_of(rect.moved_to(corner)) catch error { fail :destination(error) }
  if memory.size < @size { fail :short_memory }

  proof areas_are_alike(self, rect, from, self, to_rect, to)
  proof layers_are_same_or_apart(self, rect, from, to_rect, to)
  copy_area(edit memory, to, none, from)
  proof rect_is_received(self, rect, from, old memory, self, to_rect, to, memory, old memory)
}

// Copies one area to another. With no `from_memory`, they're both in `to_memory` and may overlap.
// The walk then begins on the side that the pixels move toward, so it only overwrites what it has
// read already.
inline fn copy_area(edit to_memory: [u8], to: Area, from_memory: [u8]?, from: Area) {
  spec first = old to_memory
  spec from_bytes = from_memory else first

  proved require to.is_like(from)
  proved require to.layer_end() <= to_memory.size and from.layer_end() <= from_bytes.size
  proved require if from_memory is none { to.is_in_layer_of(from) or to.is_apart_from(from) }
  claim to.has_received(all_done(), to_memory, first, from, from_bytes)
  claim never panics
  claim terminates

  heading = if from_memory is none {
    Heading { is_up: to.top > from.top, is_left: to.left > from.left }
  } else {
    forward
  }

  var row_cuts = PairedCuts(from.row_spans(), to.row_spans(), heading.is_up)
  while row_cuts.next() is some(rows) {
    invariant row_cuts.is_rest_of(from.row_spans(), to.row_spans(), heading.is_up)
    invariant to.has_received(
      to.at_row(heading, row_cuts.edge()),
      to_memory,
      first,
      from,
      from_bytes,
    )
    decreases row_cuts.length()

    var column_cuts = PairedCuts(from.column_spans(), to.column_spans(), heading.is_left)
    while column_cuts.next() is some(columns) {
      invariant column_cuts.is_rest_of(from.column_spans(), to.column_spans(), heading.is_left)
      invariant to.has_received(
        to.at_column(heading, rows.to, column_cuts.edge()),
        to_memory,
        first,
        from,
        from_bytes,
      )
      decreases column_cuts.length()

      from_patch = from.patch(rows.from, columns.from)
      to_patch = to.patch(rows.to, columns.to)
      proof columns_are_alike(from, to, columns)
      spec before = to_memory
      if from_memory is some(other) {
        copy_patch(edit to_memory, to_patch, other, from_patch)
      } else {
        proof patch_is_in_layer(from, from_patch)
        proof patch_is_in_layer(to, to_patch)
        move_patch(edit to_memory, to_patch, from_patch)
        proof source_is_intact(to, to_patch, to_memory, before, first, from, from_patch)
      }

      proof patch_is_received(
        to, to_patch, heading, to_memory, before, first, from, from_patch, from_bytes,
      )
    }
  }
}
