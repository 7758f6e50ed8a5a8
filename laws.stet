// The rules that compare several calls.

part of miptile

pub proof fn blocks_never_share_a_byte(layout: Layout, a: Pixel, b: Pixel) {
  claim if layout.offset_of(a) is some(at_a) and layout.offset_of(b) is some(at_b) {
    if layout.are_in_one_block(a, b) {
      at_a == at_b
    } else {
      at_a + layout.texture.block.bytes <= at_b or at_b + layout.texture.block.bytes <= at_a
    }
  }

  if layout.has_pixel(a) and layout.has_pixel(b) { addresses_are_apart(layout, a, b) }
}

pub proof fn offset_leads_back(layout: Layout, pixel: Pixel, byte: Size) {
  require byte < layout.texture.block.bytes
  claim if layout.offset_of(pixel) is some(offset) {
    layout.locate(offset + byte) is some(found)
      and layout.are_in_one_block(found.pixel, pixel)
      and found.byte == byte
  }

  if layout.has_pixel(pixel) {
    block_is_held(layout, pixel, byte)
    if layout.locate(layout.address(pixel) + byte) is some(found) {
      addresses_are_apart(layout, found.pixel, pixel)
    }
  }
}

pub proof fn location_leads_back(layout: Layout, offset: Int) {
  claim if layout.locate(offset) is some(found) {
    layout.offset_of(found.pixel) == offset - found.byte
  }
}

// This is the order of blocks that README.md gives, in terms of what a caller can read of a layout.
pub proof fn blocks_are_in_tiles(layout: Layout, pixel: Pixel) {
  require layout.has_pixel(pixel)

  spec level = layout.levels[pixel.level]
  spec block = layout.texture.block
  spec tile = layout.tile
  spec column = pixel.x / block.width
  spec row = pixel.y / block.height
  spec columns = pieces(level.width, block.width)
  spec tiles_before = row / tile.height * pieces(columns, tile.width) + column / tile.width
  spec blocks_before = if level.is_in_tail {
    row * columns + column
  } else {
    tiles_before * tile.width * tile.height + row % tile.height * tile.width + column % tile.width
  }

  claim layout.offset_of(pixel)
    == level.start + pixel.layer * level.layer_bytes + blocks_before * block.bytes
}

// So no tiled level comes between two tiny ones.
pub proof fn there_is_one_tail(texture: Texture, device: Device, earlier: Size, later: Size) {
  require earlier <= later
  claim if Layout(texture, device) returns layout {
    if later < layout.levels.size and layout.levels[earlier].is_in_tail {
      layout.levels[later].is_in_tail
    }
  }

  if later < levels_asked(texture) <= full_chain(texture) { levels_shrink(texture, earlier, later) }
}

// A preference never costs memory, moves a level into or out of the tail, or changes a refusal.
pub proof fn preference_does_no_harm(texture: Texture, device: Device, shape: TileShape) {
  claim if Layout(texture, device) returns usual {
    Layout(texture, device, shape) returns layout
      and layout.size == usual.size
      and layout.levels.size == usual.levels.size
      and every number, level in layout.levels {
        level.is_in_tail == usual.levels[number].is_in_tail
      }
  }

  claim if Layout(texture, device) fails error {
    Layout(texture, device, shape) fails again and again == error
  }
}

// A texture that doesn't get its preferred shape is laid out as if it had no preference.
pub proof fn unused_preference_is_ignored(texture: Texture, device: Device, shape: TileShape) {
  claim if Layout(texture, device) returns usual and Layout(texture, device, shape) returns layout {
    layout.tile == shape or identical(layout, usual)
  }

  if Layout(texture, device) returns usual and Layout(texture, device, shape) returns layout {
    if layout.tile != shape {
      // Each is the earliest of the smallest.
      a = device.tile_shapes.find(usual.tile) else return
      b = device.tile_shapes.find(layout.tile) else return
      prove device.tile_shapes[..a + 1].has(layout.tile)
      prove device.tile_shapes[..b + 1].has(usual.tile)
      prove layout.tile == usual.tile
      prove every number, level in layout.levels { identical(level, usual.levels[number]) }
    }
  }
}

// A write only changes bytes that its rectangle touches. So even where pixels share a block, it
// can't spoil one that's outside.
pub proof fn other_pixels_are_not_touched(layout: Layout, rect: Rect, pixel: Pixel, byte: Size) {
  require layout.accepts(rect), byte < layout.texture.block.bytes
  claim if layout.offset_of(pixel) is some(offset) {
    layout.touches(rect, offset + byte) == rect.has(pixel)
  }

  if layout.has_pixel(pixel) and not rect.has(pixel) {
    prove every inside: Pixel {
      if rect.has(inside) {
        not (0
          <= layout.address(pixel) + byte - layout.address(inside)
          < layout.texture.block.bytes)
      }
    } by {
      rect_has_whole_blocks(layout, rect, inside, pixel)
      addresses_are_apart(layout, inside, pixel)
    }
  }
}

// Nor can it spoil the padding, or anything that the caller keeps after the texture.
pub proof fn only_blocks_are_touched(layout: Layout, rect: Rect, offset: Int) {
  require layout.accepts(rect), layout.touches(rect, offset)
  claim 0 <= offset < layout.size and layout.locate(offset) is not none

  prove every pixel: Pixel {
    if rect.has(pixel) and 0 <= offset - layout.address(pixel) < layout.texture.block.bytes {
      0 <= offset < layout.size and is_held_by(layout.levels[rect.level], layout.texture, offset)
    }
  } by {
    block_is_held(layout, pixel, offset - layout.address(pixel))
  }
}

// A caller that sends the listed pages to the device leaves no changed byte behind.
pub proof fn no_touched_byte_is_missed(layout: Layout, rect: Rect, offset: Size) {
  require layout.touches(rect, offset)
  claim if layout.pages(rect) returns pages { pages.has(offset / layout.page_bytes) }
}

// And it never reads past the end of the memory.
pub proof fn listed_pages_are_in_memory(layout: Layout, rect: Rect, page: Size) {
  claim if layout.pages(rect) returns pages {
    if pages.has(page) { (page + 1) * layout.page_bytes <= layout.size }
  }

  if layout.accepts(rect) {
    prove every offset in page * layout.page_bytes..(page + 1) * layout.page_bytes {
      if layout.touches(rect, offset) { (page + 1) * layout.page_bytes <= layout.size }
    } by {
      only_blocks_are_touched(layout, rect, offset)
    }
  }
}
