// The rules that compare several calls.

part of miptile

pub proof fn blocks_never_share_a_byte(layout: Layout, a: Pixel, b: Pixel) {
  claim if layout.offset_of(a) is some(at_a) and layout.offset_of(b) is some(at_b) {
    if layout.are_in_one_block(a, b) {
      at_a == at_b
    } else {
      at_a + layout.texture.block.bytes <= at_b or at_b + layout.texture.block.bytes <= at_a
    }
  }

  if layout.has_pixel(a) and layout.has_pixel(b) { addresses_are_apart(layout, a, b) }
}

pub proof fn offset_leads_back(layout: Layout, pixel: Pixel, byte: Size) {
  require byte < layout.texture.block.bytes
  claim if layout.offset_of(pixel) is some(offset) {
    layout.locate(offset + byte) is some(found)
      and layout.are_in_one_block(found.pixel, pixel)
      and found.byte == byte
  }

  if layout.has_pixel(pixel) {
    block_is_held(layout, pixel, byte)
    if layout.locate(layout.address(pixel) + byte) is some(found) {
      addresses_are_apart(layout, found.pixel, pixel)
    }
  }
}

pub proof fn location_leads_back(layout: Layout, offset: Int) {
  claim if layout.locate(offset) is some(found) {
    layout.offset_of(found.pixel) == offset - found.byte
  }
}
