import miptile { Block, Layout, Location, Pixel, Texture, TileShape, headset }
import random

import ./model { level_sizes }
import ./samples { Sample, sample }

test "every byte holds what the plain version says" (seed: u64) {
  var rng = random.new(seed)
  Sample { layout, model, .. } = sample(edit rng)
  for offset, owner in model.owners {
    if owner is some(held) {
      pixel = Pixel { x: held.x, y: held.y, layer: held.layer, level: held.level }
      expect layout.locate(offset) == Location { pixel, byte: held.byte }
      expect layout.offset_of(pixel) == offset - held.byte
    } else {
      expect layout.locate(offset) is none
    }
  }
}

// This doesn't use the plain version, so it would notice a mistake that both have.
test "every pixel has a block, and no two blocks share a byte" (seed: u64) {
  var rng = random.new(seed)
  Sample { texture, layout, .. } = sample(edit rng)
  block = texture.block
  var is_used = List.filled(layout.size, false)
  for level, (width, height) in level_sizes(texture) {
    for layer in 0..texture.layers {
      for y in 0..height {
        for x in 0..width {
          offset = layout.offset_of(Pixel { x, y, layer, level }) else panic("no offset")
          corner = Pixel { x: x - x % block.width, y: y - y % block.height, layer, level }
          expect layout.offset_of(corner) == offset
          if corner.x != x or corner.y != y { continue }
          expect not is_used[offset..offset + block.bytes].has(true)
          is_used[offset..offset + block.bytes].fill(true)
        }
      }
    }
  }
}

fn small_layers() -> Layout {
  Layout(
    Texture { width: 90, height: 90, block: Block { bytes: 4 }, layers: 2, levels: 1 },
    headset,
  )
}

fn offset_in_small_layers(x: Int, y: Int, layer: Int, level: Int) -> Size? {
  small_layers().offset_of(Pixel { x, y, layer, level })
}

// Each layer is 3 by 3 tiles of 32 by 32 pixels.
test offset_in_small_layers {
  1, 0, 0, 0  => 4
  0, 1, 0, 0  => 128
  32, 0, 0, 0 => 4096
  0, 32, 0, 0 => 12_288
  0, 0, 1, 0  => 36_864
  90, 0, 0, 0 => none
  0, 90, 0, 0 => none
  -1, 0, 0, 0 => none
  0, -1, 0, 0 => none
  0, 0, 2, 0  => none
  0, 0, -1, 0 => none
  0, 0, 0, 1  => none
  0, 0, 0, -1 => none
}

test "nothing is found outside the memory" {
  layout = small_layers()
  expect layout.locate(each(Int.min_value(), -1, layout.size, Int.max_value())) is none
}

test "a block of 6 by 5 pixels is found in the tail, and the padding after it isn't" {
  block = Block { width: 6, height: 5, bytes: 16 }
  layout = Layout(Texture { width: 100, height: 60, block, layers: 2 }, headset)
  expect layout.tile == TileShape { width: 16, height: 16 } and layout.size == 20_480
  expect layout.levels.find_where(level => level.is_in_tail) == 1
  expect layout.levels[1].start == 16_384

  pixel = Pixel { x: 13, y: 11, layer: 1, level: 2 }
  expect layout.offset_of(pixel) == 18_624
  expect layout.locate(18_639) == Location { pixel: Pixel { ..pixel, x: 12, y: 10 }, byte: 15 }
  expect layout.locate(18_672) is none
}

test "the last pixel of the largest texture has the last bytes" {
  texture = Texture {
    width: 1 << 26,
    height: 1 << 27,
    block: Block { bytes: 4 },
    layers: 2,
    levels: 1,
  }

  layout = Layout(texture, headset)
  pixel = Pixel { x: texture.width - 1, y: texture.height - 1, layer: 1 }
  expect layout.offset_of(pixel) == (1 << 56) - 4
  expect layout.locate((1 << 56) - 1) == Location { pixel, byte: 3 }
}
