import miptile { Block, Device, Layout, Location, Pixel, Rect, Texture, TileShape, headset }

import ./samples { two_eyes }

const graph: Texture = Texture { width: 512, height: 256, block: Block { bytes: 4 }, levels: 1 }
const tall: TileShape = TileShape { width: 16, height: 64 }
const column: Rect = Rect { x: 100, y: 0, width: 1, height: 256 }
const pixel: Pixel = Pixel { x: 100, y: 70 }

test "with no preference, a graph has square tiles, and a column touches 16 pages" {
  layout = Layout(graph, headset)
  expect layout.tile == TileShape { width: 64, height: 64 } and layout.size == 524_288
  expect layout.pages(column) == [4, 5, 6, 7, 36, 37, 38, 39, 68, 69, 70, 71, 100, 101, 102, 103]
  expect layout.offset_of(pixel) == 149_136
}

test "a graph that prefers tall tiles gets them, and a column touches 4 pages" {
  layout = Layout(graph, headset, preferred_tile: tall)
  expect layout.tile == tall and layout.size == 524_288
  expect layout.pages(column) == [6, 38, 70, 102]
  expect layout.offset_of(pixel) == 156_048
  expect layout.locate(156_050) == Location { pixel, byte: 2 }
}

test "a preference has no effect on the next layout" {
  before = Layout(graph, headset)
  expect Layout(graph, headset, preferred_tile: tall).tile == tall
  expect is_same_layout(Layout(graph, headset), before)
}

test "a panel that prefers wide tiles gets them, and a line touches half as many pages" {
  wide = TileShape { width: 128, height: 32 }
  line = Rect { x: 0, y: 40, width: 512, height: 8 }
  layout = Layout(graph, headset, preferred_tile: wide)
  expect layout.tile == wide and layout.pages(line) == [17, 21, 25, 29]
  expect Layout(graph, headset).pages(line) == [2, 6, 10, 14, 18, 22, 26, 30]
}

test "a direct copy goes from preferred tiles to the usual ones" {
  (layout, to_layout) = (Layout(graph, headset, preferred_tile: tall), Layout(graph, headset))
  var memory = List.filled(layout.size, u8(0)), to_memory = List.filled(to_layout.size, u8(0))
  layout.write(edit memory, Rect { x: 100, y: 70, width: 1, height: 1 }, [1, 2, 3, 4])
  layout.copy_to(memory, layout.whole(), to_layout, edit to_memory, Pixel { x: 0, y: 0 })
  expect to_memory[149_136..149_140] == [1, 2, 3, 4]
  expect to_memory.count(byte => byte != 0) == 4
}

test "a preferred shape is used for every level before the tail" {
  shape = TileShape { width: 32, height: 128 }
  texture = Texture { width: 200, height: 200, block: Block { bytes: 1 } }
  layout = Layout(texture, headset, preferred_tile: shape)
  expect layout.tile == shape and layout.size == 86_016
  expect layout.offset_of(Pixel { x: 199, y: 0 }) == 24_583 and layout.locate(24_584) is none
  expect layout.levels.find_where(level => level.is_in_tail) == 3
  expect layout.levels[3].start == 81_920
}

test "a preferred shape counts blocks, and not pixels" {
  shape = TileShape { width: 8, height: 32 }
  block = Block { width: 4, height: 4, bytes: 16 }
  texture = Texture { width: 256, height: 128, block, levels: 1 }
  layout = Layout(texture, headset, preferred_tile: shape)
  expect layout.tile == shape and layout.size == 32_768
  expect layout.offset_of(Pixel { x: 37, y: 9 }) == 4368
  expect Layout(texture, headset).offset_of(Pixel { x: 37, y: 9 }) == 1168
}

test "preferring the shape that a texture would get anyway changes nothing" {
  layout = Layout(two_eyes, headset, preferred_tile: tall)
  expect layout.tile == tall and layout.size == 37_965_824
  expect is_same_layout(layout, Layout(two_eyes, headset))
}

test "a preference doesn't change why a texture is refused" {
  expect Layout(Texture { ..graph, levels: 11 }, headset, tall) fails :too_many_levels
  expect Layout(Texture { ..graph, layers: 1 << 56 }, headset, tall) fails :too_large
  expect Layout(graph, Device { ..headset, tile_shapes: [] }, tall) fails :no_permitted_shape
}

fn is_same_layout(a: Layout, b: Layout) -> Bool {
  a.tile == b.tile
    and a.size == b.size
    and a.levels.map(level => level.start) == b.levels.map(level => level.start)
}

fn is_passed_over(texture: Texture, shape: TileShape) -> Bool {
  is_same_layout(Layout(texture, headset, preferred_tile: shape), Layout(texture, headset))
}

test "a shape that would take more memory is passed over" {
  expect is_passed_over(Texture { ..graph, height: 200 }, tall)
  expect is_passed_over(Texture { ..graph, levels: none }, tall)

  // Tall tiles would make this one too large.
  expect is_passed_over(Texture { ..graph, width: 1 << 50, height: 16 }, tall)
}

test "a shape that the device doesn't permit is passed over, even if it fits exactly" {
  // The headset lists these, but their tiles of 4-byte pixels are too large and too small.
  expect is_passed_over(graph, TileShape { width: 128, height: 64 })
  expect is_passed_over(graph, TileShape { width: 8, height: 32 })

  // It doesn't list these, though the first one's tile has a size that it permits.
  expect is_passed_over(graph, TileShape { width: 4, height: 256 })
  expect is_passed_over(graph, TileShape { width: 1 << 56, height: 1 << 56 })
}
