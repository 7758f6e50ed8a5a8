// The terms that the claims about direct copies are written in.

part of miptile

// A copy's destination, given its source and the pixel where the top left corner goes.
pub spec fn destination_of(rect: Rect, corner: Pixel) -> Rect {
  Pixel { x, y, layer, level } = corner
  Rect { x, y, width: rect.width, height: rect.height, layer, level }
}

// Whether two pixels are in the same place in their own rectangles.
spec fn are_matching(rect: Rect, pixel: Pixel, to_rect: Rect, to_pixel: Pixel) -> Bool {
  rect.has(pixel)
    and to_rect.has(to_pixel)
    and pixel.x - rect.x == to_pixel.x - to_rect.x
    and pixel.y - rect.y == to_pixel.y - to_rect.y
}

// Whether the block of each pixel of `to_rect` has the same bytes as that of its match in `rect`.
pub spec fn Layout.has_same_blocks(
  self,
  memory: [u8],
  rect: Rect,
  to_layout: Layout,
  to_memory: [u8],
  to_rect: Rect,
) -> Bool {
  opaque

  every pixel: Pixel {
    every to_pixel: Pixel {
      every byte in 0..@texture.block.bytes {
        if are_matching(rect, pixel, to_rect, to_pixel) {
          memory.get(@address(pixel) + byte) is some(value)
            and to_memory.get(to_layout.address(to_pixel) + byte) == value
        }
      }
    }
  }
}

// The error that `copy_to` has to give, or none if it has to succeed.
pub spec fn Layout.refusal_to(
  self,
  memory_size: Int,
  rect: Rect,
  to_layout: Layout,
  to_memory_size: Int,
  to_rect: Rect,
) -> CopyError? {
  if @texture.block != to_layout.texture.block { return :blocks_differ }
  if @rect_fault(rect) is some(error) { return :source(error) }
  if to_layout.rect_fault(to_rect) is some(error) { return :destination(error) }
  if memory_size < @size { return :short_source_memory }
  if to_memory_size < to_layout.size { :short_destination_memory } else { none }
}

// The same for `copy_within`.
pub spec fn Layout.refusal_within(self, memory_size: Int, rect: Rect, to_rect: Rect) -> CopyError? {
  if @rect_fault(rect) is some(error) { return :source(error) }
  if @rect_fault(to_rect) is some(error) { return :destination(error) }
  if memory_size < @size { :short_memory } else { none }
}

spec fn Layout.rect_fault(self, rect: Rect) -> RectError? {
  if not @is_inside(rect) { :outside } else if not @accepts(rect) { :splits_block } else { none }
}
