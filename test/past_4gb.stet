// Writes, reads and copies rectangles whose offsets in memory or the picture don't fit in 32 bits.
//
// The buffers are large, but few of their pages are touched, so little of them is ever mapped.

import miptile { Block, Layout, Pixel, Rect, Texture, headset }

import ./support/verify { verify }

const four_gb = 1 << 32

// Writes a rectangle whose pixels all differ, finds each by `offset_of`, and reads them back.
fn check_write_and_read(layout: Layout, rect: Rect, stride: Size) {
  var memory = List.filled(layout.size, u8(0))
  var picture = List.filled((rect.height - 1) * stride + 4 * rect.width, u8(0))
  var read_back = List.filled(picture.size, u8(0))
  for y in 0..rect.height {
    for x in 0..rect.width {
      picture[y * stride + 4 * x..][..4].copy_from([u8(x), u8(y), 1, 2])
    }
  }

  layout.write(edit memory, rect, picture, stride)
  layout.read(memory, rect, edit read_back, stride)

  var pages = List<Size>()
  for y in 0..rect.height {
    for x in 0..rect.width {
      pixel = Pixel { x: rect.x + x, y: rect.y + y, layer: rect.layer, level: rect.level }
      offset = layout.offset_of(pixel) else panic("no offset")
      verify(memory[offset..][..4] == [u8(x), u8(y), 1, 2], "a pixel that was written")
      verify(read_back[y * stride + 4 * x..][..4] == [u8(x), u8(y), 1, 2], "a pixel that was read")
      pages.push_unique(offset / layout.page_bytes)
    }
  }

  verify(layout.pages(rect) == pages.sorted(), "the pages")
}

// Copies a rectangle in from a small texture, scrolls it by a pixel, and copies it out again.
fn check_direct_copies(layout: Layout, rect: Rect) {
  texture = Texture { width: rect.width, height: rect.height, block: layout.texture.block }
  small = Layout(texture, headset)
  picture = List.filled_by(small.picture_bytes(small.whole()), at => u8(1 + at % 251))
  var source = List.filled(small.size, u8(0)), copied_back = List.filled(small.size, u8(0))
  small.write(edit source, small.whole(), picture)

  var memory = List.filled(layout.size, u8(0)), read_back = List.filled(picture.size, u8(0))
  corner = Pixel { x: rect.x, y: rect.y, layer: rect.layer, level: rect.level }
  scrolled = Pixel { ..corner, x: rect.x + 1, y: rect.y + 1 }
  small.copy_to(source, small.whole(), layout, edit memory, corner)
  layout.copy_within(edit memory, rect, scrolled)
  layout.read(memory, rect.moved_to(scrolled), edit read_back)
  verify(read_back == picture, "a rectangle that was copied in and scrolled")
  layout.copy_to(memory, rect.moved_to(scrolled), small, edit copied_back, Pixel { x: 0, y: 0 })
  verify(copied_back == source, "a rectangle that was copied out")
}

// The rectangle crosses tiles in both directions.
fn check_past_4gb(layout: Layout, x: Int, y: Int, layer: Int, level: Int) {
  first = layout.offset_of(Pixel { x, y, layer, level }) else panic("no offset")
  verify(first >= four_gb, "where the rectangle begins")
  rect = Rect { x, y, width: 70, height: 70, layer, level }
  check_write_and_read(layout, rect, 280)
  check_direct_copies(layout, rect)
}

fn main() {
  rgba = Block { bytes: 4 }

  // A layer, a level and the tail that start past 4 GB.
  layered = Layout(Texture { width: 4096, height: 4096, block: rgba, layers: 65 }, headset)
  check_past_4gb(layered, 30, 30, layer: 64, level: 0)
  check_past_4gb(layered, 30, 30, layer: 0, level: 1)
  check_write_and_read(layered, layered.whole(layer: 64, level: 8), 64)

  // Rows that are more than 4 GB into their own layer.
  tall = Layout(Texture { width: 1 << 15, height: 33_000, block: rgba, levels: 1 }, headset)
  check_past_4gb(tall, 30, 32_800, layer: 0, level: 0)

  // The picture's rows from 128 on start past 4 GB. Some are in the middle of a tile.
  small = Layout(Texture { width: 256, height: 256, block: rgba, levels: 1 }, headset)
  check_write_and_read(small, Rect { x: 30, y: 30, width: 70, height: 170 }, 1 << 25)

  // The stride alone is more than 4 GB.
  check_write_and_read(small, Rect { x: 30, y: 0, width: 70, height: 2 }, four_gb + 8)
}
