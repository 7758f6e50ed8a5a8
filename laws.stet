// The rules that compare several calls.

part of miptile

pub proof fn blocks_never_share_a_byte(layout: Layout, a: Pixel, b: Pixel) {
  claim if layout.offset_of(a) is some(at_a) and layout.offset_of(b) is some(at_b) {
    if layout.are_in_one_block(a, b) {
      at_a == at_b
    } else {
      at_a + layout.texture.block.bytes <= at_b or at_b + layout.texture.block.bytes <= at_a
    }
  }

  if layout.has_pixel(a) and layout.has_pixel(b) { addresses_are_apart(layout, a, b) }
}
