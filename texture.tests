const compressed = Texture { width: 37, height: 5, block: Block { width: 6, height: 4, bytes: 16 } }

test "levels halve, rounding down, until both sides are 1" {
  sizes = List.filled_by(compressed.max_levels(), level => compressed.pixels_at(level))
  expect sizes == [(37, 5), (18, 2), (9, 1), (4, 1), (2, 1), (1, 1)]
}

test "a block that's only partly used still counts" {
  sizes = List.filled_by(compressed.max_levels(), level => compressed.blocks_at(level))
  expect sizes == [(7, 2), (3, 1), (2, 1), (1, 1), (1, 1), (1, 1)]
}

test "only the last level is a single pixel" (texture: Texture) {
  last = texture.max_levels() - 1
  expect texture.pixels_at(last) == (1, 1)
  if last > 0 { expect texture.pixels_at(last - 1) != (1, 1) }
}
