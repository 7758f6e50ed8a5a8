import miptile { Block, Device, Layout, Rect, Texture, TileShape, headset }
import random

import ./samples { Sample, sample, sample_rect, two_eyes }

test "the pages are those that hold the rectangle's bytes in the plain version" (seed: u64) {
  var rng = random.new(seed)
  Sample { texture, device, layout, model } = sample(edit rng)
  for _ in 0..6 {
    rect = sample_rect(edit rng, texture)
    var expected = List<Size>()
    for offset, owner in model.owners {
      if owner is some(held) and held.is_in(rect) { expected.push(offset / device.page_bytes) }
    }

    expected.dedup()
    expect layout.pages(rect) == expected
  }
}

test "the pages are those that an update changes" (seed: u64) {
  var rng = random.new(seed)
  Sample { texture, device, layout, .. } = sample(edit rng)
  rect = sample_rect(edit rng, texture)
  var memory = List.filled(layout.size, u8(0)), changed = List<Size>()
  layout.write(edit memory, rect, List.filled(layout.picture_bytes(rect), u8(1)))
  for page, bytes in memory.chunks(device.page_bytes) {
    if bytes.has(1) { changed.push(page) }
  }

  expect layout.pages(rect) == changed
}

// This is one tile, whose rows are each two pages of 16 bytes.
fn pages_of_columns(x: Int, width: Int) -> List<Size> {
  device = Device {
    ..headset,
    page_bytes: 16,
    tile_shapes: [TileShape { width: 32, height: 2 }],
    min_tile_bytes: 0,
    tiny_level_bytes: 0,
  }

  layout = Layout(Texture { width: 32, height: 2, block: Block { bytes: 1 }, levels: 1 }, device)
  layout.pages(Rect { x, y: 0, width, height: 2 })
}

test pages_of_columns {
  0, 16  => [0, 2]
  0, 17  => [0, 1, 2, 3]
  16, 16 => [1, 3]
  15, 2  => [0, 1, 2, 3]
  5, 0   => []
}

test "larger pages round the size up, and a cursor touches fewer of them" {
  layout = Layout(two_eyes, Device { ..headset, page_bytes: 16_384 })
  expect layout.tile == TileShape { width: 16, height: 64 } and layout.size == 37_978_112
  expect layout.pages(Rect { x: 500, y: 300, width: 24, height: 24, layer: 1 }) == [985, 1014]
}

test "a rectangle that can't be updated has no list" {
  block = Block { width: 4, height: 4, bytes: 8 }
  layout = Layout(Texture { width: 8, height: 8, block }, headset)
  expect layout.pages(Rect { x: 4, y: 0, width: 8, height: 4 }) fails :outside
  expect layout.pages(Rect { x: 0, y: 0, width: 2, height: 4 }) fails :splits_block
}

test "the last pixel of the largest texture is on the last page" {
  texture = Texture { width: 1 << 27, height: 1 << 27, block: Block { bytes: 4 }, levels: 1 }
  corner = Rect { x: texture.width - 1, y: texture.height - 1, width: 1, height: 1 }
  expect Layout(texture, headset).pages(corner) == [(1 << 44) - 1]
}

test "a layer or a level that starts past 4 GB has its own pages" {
  texture = Texture { width: 4096, height: 4096, block: Block { bytes: 4 }, layers: 65, levels: 2 }
  layout = Layout(texture, headset)
  corner = Rect { x: 0, y: 0, width: 1, height: 1 }
  expect layout.pages(Rect { ..corner, layer: 64 }) == [64 << 14]
  expect layout.pages(Rect { ..corner, level: 1 }) == [65 << 14]
}

// A walk down all its rows of tiles would end too, so the claims don't rule that out.
test "an empty rectangle is answered at once, however tall it is" {
  texture = Texture { width: 256, height: 1 << 46, block: Block { bytes: 4 }, levels: 1 }
  layout = Layout(texture, headset)
  expect layout.pages(Rect { ..layout.whole(), width: 0 }) == []
}
