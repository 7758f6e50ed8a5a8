fn square_tile_bytes(side: PowerOfTwo, block_bytes: Int) -> Size? {
  headset.tile_bytes(TileShape { width: side, height: side }, Block { bytes: block_bytes })
}

test square_tile_bytes {
  32, 3        => none
  32, 4        => 4096
  64, 3        => 12_288
  64, 4        => 16_384
  64, 5        => none
  1 << 56, 256 => none
}

test "the headset has a shape for every block of up to 64 bytes" {
  expect headset.has_shape_for(Block { bytes: each(1..=64) })
}

test "a level is tiny up to the device's limit, whatever its outline" {
  rgba = Block { bytes: 4 }
  expect headset.is_tiny(32, 16, rgba) and headset.is_tiny(512, 1, rgba)
  expect not headset.is_tiny(513, 1, rgba)
  expect not headset.is_tiny(1 << 56, 1 << 56, rgba)
}
