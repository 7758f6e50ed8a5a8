// Runs every call on textures of real size, in the built package.

import miptile { Block, Device, Layout, Location, Pixel, Rect, Texture, TileShape, headset }

import ./support/verify { verify }

// Never 0, so that a byte that was written can be told from padding.
fn pattern(size: Size, seed: Int) -> List<u8> {
  List.filled_by(size, i => u8(1 + (i + seed) % 251))
}

// Writes every picture before it reads any back, so that an overlap would show.
fn fill_and_read_back(layout: Layout, edit memory: [u8]) {
  var rects = List<Rect>(), total = 0
  for level in 0..layout.levels.size {
    for layer in 0..layout.texture.layers { rects.push(layout.whole(layer, level)) }
  }

  for seed, rect in rects {
    layout.write(edit memory, rect, pattern(layout.picture_bytes(rect), seed))
    total += layout.picture_bytes(rect)
  }

  verify(memory.count(byte => byte != 0) == total, "the number of bytes written")
  for seed, rect in rects {
    var picture = List.filled(layout.picture_bytes(rect), u8(0))
    layout.read(memory, rect, edit picture)
    verify(picture == pattern(picture.size, seed), "a picture that was read back")
  }
}

fn check_addresses(layout: Layout, memory: [u8]) {
  for offset in 0..layout.size by 37 {
    found = layout.locate(offset)
    verify((found is none) == (memory[offset] == 0), "which bytes are padding")
    if found is some(Location { pixel, byte }) {
      verify(layout.offset_of(pixel) == offset - byte, "an offset's round trip")
    }
  }
}

// Updates the middle of the second eye, which is all zeros before.
fn check_update(layout: Layout, edit memory: [u8]) {
  block = layout.texture.block
  rect = Rect {
    x: 5 * block.width,
    y: 3 * block.height,
    width: (layout.texture.width / 2).round_up(block.width),
    height: (layout.texture.height / 2).round_up(block.height),
    layer: 1,
  }

  picture = pattern(layout.picture_bytes(rect), 0)
  layout.write(edit memory, rect, picture)
  verify(memory.count(byte => byte != 0) == picture.size, "the number of bytes updated")
  first = layout.offset_of(Pixel { x: rect.x, y: rect.y, layer: 1 }) else panic("no offset")
  verify(memory[first..first + block.bytes] == picture[..block.bytes], "the first block")

  var changed = List<Size>()
  for page, bytes in memory.chunks(layout.page_bytes) {
    if bytes.any(byte => byte != 0) { changed.push(page) }
  }

  verify(layout.pages(rect) == changed, "the pages")
}

// Returns what a direct copy has to leave in `to_memory`, by way of a picture.
fn read_and_written(
  layout: Layout,
  memory: [u8],
  rect: Rect,
  to_layout: Layout,
  to_memory: [u8],
  corner: Pixel,
) -> List<u8> {
  var picture = List.filled(layout.picture_bytes(rect), u8(0)), after = copy to_memory
  layout.read(memory, rect, edit picture)
  to_layout.write(edit after, rect.moved_to(corner), picture)
  after
}

// Scrolls nearly all of the first eye each way, and copies it to the other and to another texture.
fn check_direct_copies(layout: Layout, edit memory: [u8]) {
  block = layout.texture.block
  rect = Rect {
    x: block.width,
    y: block.height,
    width: (layout.texture.width / block.width - 2) * block.width,
    height: (layout.texture.height / block.height - 2) * block.height,
  }

  for (column, row, layer) in [(0, 1, 0), (2, 1, 0), (1, 0, 0), (1, 2, 0), (0, 2, 0), (1, 1, 1)] {
    corner = Pixel { x: column * block.width, y: row * block.height, layer }
    expected = read_and_written(layout, memory, rect, layout, memory, corner)
    layout.copy_within(edit memory, rect, corner)
    verify(memory == expected, "a copy within the texture")
  }

  device = Device {
    ..headset,
    tile_shapes: [TileShape { width: 128, height: 8 }],
    min_tile_bytes: 0,
  }

  other = Layout(Texture { ..layout.texture, layers: 1 }, device)
  var other_memory = List.filled(other.size, u8(0))
  origin = Pixel { x: 0, y: 0 }
  expected = read_and_written(layout, memory, rect, other, other_memory, origin)
  layout.copy_to(memory, rect, other, edit other_memory, origin)
  verify(other_memory == expected, "a copy to another texture")
}

fn check_every_call(layout: Layout) {
  var memory = List.filled(layout.size, u8(0))
  check_update(layout, edit memory)
  memory.fill(0)
  fill_and_read_back(layout, edit memory)
  check_addresses(layout, memory)
  check_direct_copies(layout, edit memory)
}

fn main() {
  blocks = [
    Block { bytes: 1 },
    Block { bytes: 3 },
    Block { bytes: 4 },
    Block { bytes: 8 },
    Block { width: 6, height: 5, bytes: 16 },
  ]

  for block in blocks {
    check_every_call(Layout(Texture { width: 3661, height: 3199, block, layers: 2 }, headset))
  }

  // Every permitted shape pads this one to the same size.
  texture = Texture { width: 4093, height: 2045, block: Block { bytes: 4 }, layers: 2, levels: 3 }
  for shape in [TileShape { width: 16, height: 64 }, TileShape { width: 128, height: 32 }] {
    layout = Layout(texture, headset, preferred_tile: shape)
    verify(layout.tile == shape, "the preferred shape")
    check_every_call(layout)
  }
}
