import miptile { Block, Device, Layout, Texture, TileShape, headset }
import random

import ./model { level_sizes }
import ./samples { Sample, sample }

const rgba: Block = Block { bytes: 4 }

test "the shape, size and levels are the plain version's" (seed: u64) {
  var rng = random.new(seed)
  Sample { texture, device, layout, model } = sample(edit rng)
  expect layout.tile == model.tile and layout.size == model.owners.size
  expect layout.levels.map(level => (Int(level.width), Int(level.height))) == level_sizes(texture)
  for number, level in layout.levels {
    expect model.owners.find_where(owner => owner?.level == number) == level.start
    expect model.owners.find_where(owner => owner?.level == number and owner?.layer == 1)
      == if texture.layers > 1 { level.start + level.layer_bytes } else { none }

    bytes = model.owners.count(owner => owner?.level == number and owner?.layer == 0)
    expect level.is_in_tail == (bytes <= device.tiny_level_bytes)
  }
}

test "both eyes' tiny levels share one tile" {
  layout = Layout(Texture { width: 64, height: 64, block: rgba, layers: 2, levels: 7 }, headset)
  expect layout.tile == TileShape { width: 32, height: 32 }
  expect layout.levels.map(level => (Int(level.start), level.is_in_tail)) == [
    (0, false),
    (32_768, false),
    (40_960, true),
    (43_008, true),
    (43_520, true),
    (43_648, true),
    (43_776, true),
  ]
  expect layout.size == 11 * 4096
}

fn chosen_shape(width: Int, height: Int) -> (Int, Int) {
  tile = Layout(Texture { width, height, block: rgba, levels: 1 }, headset).tile
  (tile.width, tile.height)
}

// Every shape fits the last of these exactly, so the device's first permitted one is used.
test chosen_shape {
  1000, 10 => (64, 16)
  10, 1000 => (16, 64)
  90, 90   => (32, 32)
  256, 256 => (64, 64)
}

test "a level after the single pixel is refused" {
  expect Layout(Texture { width: 7, height: 2, block: rgba, levels: 3 }, headset) succeeds
  expect Layout(
    Texture { width: 7, height: 2, block: rgba, levels: 4 },
    headset,
  ) fails :too_many_levels
}

test "a texture is refused if the device has no shape for it" {
  expect Layout(
    Texture { width: 8, height: 8, block: Block { bytes: 65 } },
    headset,
  ) fails :no_permitted_shape
  expect Layout(
    Texture { width: 8, height: 8, block: rgba },
    Device { ..headset, tile_shapes: [] },
  ) fails :no_permitted_shape
}

test "the largest texture fits, even though some shapes would overflow" {
  largest = Texture { width: 1 << 50, height: 16, block: rgba, levels: 1 }
  layout = Layout(largest, headset)
  expect layout.size == 1 << 56 and layout.tile == TileShape { width: 64, height: 16 }
  expect Layout(Texture { ..largest, height: 17 }, headset) fails :too_large
  expect Layout(Texture { ..largest, layers: 1 << 56 }, headset) fails :too_large
}
