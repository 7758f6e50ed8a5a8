// A change to `headset` moves the bytes of textures that callers have already laid out, so it
// should never happen by accident. The other tests take its rules as given.

import miptile { Block, Layout, Texture, headset }

import ./samples { two_eyes }

test "the headset has the rules that README.md gives" {
  expect headset.page_bytes == 4096
  expect headset.min_tile_bytes == 4096 and headset.max_tile_bytes == 16_384
  expect headset.tiny_level_bytes == 2048 and headset.tail_alignment == 64

  // The order matters too, since it settles ties.
  expect headset.tile_shapes.map(shape => "{shape.width}x{shape.height}").join(" ")
    == "128x128 128x64 64x64 128x32 32x128 64x32 32x64 32x32 64x16 16x64 32x16 16x32 16x16 32x8 8x32"
}

// Returns the tile's width and height, and the size of the memory, for two eyes of such blocks.
fn tile_and_size(block_width: Int, block_height: Int, bytes: Int) -> (Int, Int, Int) {
  block = Block { width: block_width, height: block_height, bytes }
  layout = Layout(Texture { ..two_eyes, block }, headset)
  (layout.tile.width, layout.tile.height, layout.size)
}

// These were worked out from README.md's rules, without the package.
test tile_and_size {
  1, 1, 1  => (64, 64, 9_670_656)
  1, 1, 2  => (32, 64, 19_152_896)
  1, 1, 3  => (32, 64, 28_737_536)
  1, 1, 4  => (16, 64, 37_965_824)
  1, 1, 8  => (16, 32, 75_677_696)
  1, 1, 16 => (8, 32, 150_523_904)
  1, 1, 64 => (8, 32, 602_128_384)
  4, 4, 8  => (16, 32, 4_898_816)
  4, 4, 16 => (16, 16, 9_670_656)
  6, 5, 16 => (8, 32, 5_177_344)
}
