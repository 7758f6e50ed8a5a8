// Lays out a picture for two eyes, and draws a cursor in the right eye's.

import miptile { Block, Layout, Pixel, Rect, Texture, headset }

fn main() {
  texture = Texture { width: 1832, height: 1920, block: Block { bytes: 4 }, layers: 2 }
  layout = Layout(texture, headset)
  Console.print("{layout.size} bytes, in tiles of {layout.tile.width} x {layout.tile.height}")
  for number, level in layout.levels {
    place = if level.is_in_tail { "in the tail" } else { "tiled" }
    Console.print("level {number}: {level.width} x {level.height}, {place} at {level.start}")
  }

  var memory = List.filled(layout.size, u8(0))
  cursor = Rect { x: 500, y: 300, width: 24, height: 24, layer: 1 }
  white = List.filled(layout.picture_bytes(cursor), u8(255))
  layout.write(edit memory, cursor, white)
  Console.print("the cursor is on pages {layout.pages(cursor)}")

  offset = layout.offset_of(Pixel { x: 510, y: 310, layer: 1 }) else panic("it's in the picture")
  Console.print("one of its pixels is at {offset}, and begins with {memory[offset]}")
  if layout.locate(offset + 6) is some(found) {
    Console.print("6 bytes on is byte {found.byte} of pixel ({found.pixel.x}, {found.pixel.y})")
  }
}
