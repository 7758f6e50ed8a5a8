import miptile { Block, CopyError, Device, Layout, Pixel, Rect, Texture, TileShape, headset }
import random

import ./samples { Sample, noise, sample, sample_rects, sample_with, two_eyes }

fn corner_of(rect: Rect) -> Pixel {
  Pixel { x: rect.x, y: rect.y, layer: rect.layer, level: rect.level }
}

fn expect_changes_are_listed(layout: Layout, rect: Rect, before: [u8], after: [u8]) {
  pages = layout.pages(rect)
  for offset, byte in after {
    if byte != before[offset] { expect pages.has(offset / layout.page_bytes) }
  }
}

test "a copy to another texture matches the plain version" (seed: u64) {
  var rng = random.new(seed)
  from = sample(edit rng)
  to = sample_with(edit rng, from.texture.block)
  memory = noise(edit rng, from.layout.size + rng.below(3))
  before = noise(edit rng, to.layout.size + rng.below(3))
  for _ in 0..6 {
    (rect, to_rect) = sample_rects(edit rng, from.texture, to.texture)
    var to_memory = copy before
    from.layout.copy_to(memory, rect, to.layout, edit to_memory, corner_of(to_rect))
    expect to_memory == from.model.copied(memory, rect, to.model, before, to_rect)
    expect_changes_are_listed(to.layout, rect.moved_to(corner_of(to_rect)), before, to_memory)
  }
}

// Its pixels differ from their neighbors', so one that goes to the wrong place shows.
fn gradient() -> Layout {
  Layout(Texture { width: 200, height: 200, block: Block { bytes: 1 } }, headset)
}

// Pixel (x, y) of level 0 holds (x + 3y) mod 251, and every other byte is 0.
fn gradient_memory() -> List<u8> {
  layout = gradient()
  var memory = List.filled(layout.size, u8(0))
  picture = List.filled_by(200 * 200, at => u8((at % 200 + 3 * (at / 200)) % 251))
  layout.write(edit memory, layout.whole(), picture)
  memory
}

fn pixel_at(layout: Layout, memory: [u8], x: Int, y: Int) -> u8 {
  memory[layout.offset_of(Pixel { x, y }) else panic("it's in the picture")]
}

test "a copy goes to a texture with another tile shape" {
  other = Layout(Texture { width: 300, height: 100, block: Block { bytes: 1 } }, headset)
  expect gradient().tile == TileShape { width: 128, height: 32 }
  expect other.tile == TileShape { width: 64, height: 64 }

  memory = gradient_memory()
  var other_memory = List.filled(other.size, u8(0))
  rect = Rect { x: 100, y: 20, width: 90, height: 70 }
  gradient().copy_to(memory, rect, other, edit other_memory, Pixel { x: 60, y: 10 })
  expect pixel_at(other, other_memory, 60, 10) == 160
  expect pixel_at(other, other_memory, 149, 79) == 205
  expect pixel_at(other, other_memory, 150, 79) == 0
  expect memory == gradient_memory()
}

// The blocks on the right and at the bottom of level 0 are cut short, to 2 pixels.
fn ragged(block: Block = Block { width: 4, height: 4, bytes: 8 }) -> Layout {
  Layout(Texture { width: 22, height: 22, block, layers: 2 }, headset)
}

// Copies from the ragged texture to another, with each memory this many bytes short. Nothing may
// change if it's refused.
fn refusal(
  rect: Rect,
  other: Layout,
  corner: Pixel,
  short: Size = 0,
  to_short: Size = 0,
) -> CopyError? {
  layout = ragged()
  memory = List.filled(layout.size - short, u8(1))
  var to_memory = List.filled(other.size - to_short, u8(0))
  layout.copy_to(memory, rect, other, edit to_memory, corner) catch error {
    expect not to_memory.has(1)
    return error
  }

  none
}

const origin = Pixel { x: 0, y: 0 }
const one_block = Rect { x: 0, y: 0, width: 4, height: 4 }

test "blocks that differ in any way are refused, before anything else is" {
  block = each(
    Block { bytes: 8 },
    Block { width: 2, height: 4, bytes: 8 },
    Block { width: 4, height: 2, bytes: 8 },
    Block { width: 4, height: 4, bytes: 16 },
  )

  other = ragged(block)
  expect refusal(one_block, other, origin) == :blocks_differ
  expect refusal(Rect { ..one_block, x: 2 }, other, Pixel { ..origin, layer: 2 }) == :blocks_differ
  expect refusal(Rect { ..one_block, width: 0 }, other, origin, 1, 1) == :blocks_differ
}

// Copies one block's worth of pixels along the top of the ragged texture.
fn first_fault(x: Int, to_x: Int, to_layer: Int, short: Size, to_short: Size) -> CopyError? {
  corner = Pixel { x: to_x, y: 0, layer: to_layer }
  refusal(Rect { ..one_block, x }, ragged(), corner, short, to_short)
}

test first_fault {
  0, 0, 0, 0, 0               => none
  2, 0, 2, 0, 0               => :source(:splits_block)
  20, 2, 0, 1, 1              => :source(:outside)
  Int.min_value(), 0, 0, 0, 0 => :source(:outside)
  0, 2, 0, 1, 1               => :destination(:splits_block)
  0, 0, 2, 1, 1               => :destination(:outside)
  0, Int.max_value(), 0, 0, 0 => :destination(:outside)
  0, 0, 0, 1, 1               => :short_source_memory
  0, 0, 0, 1, 0               => :short_source_memory
  0, 0, 0, 0, 1               => :short_destination_memory
}

test "an empty rectangle still needs both memories" {
  empty = Rect { ..one_block, width: 0 }
  expect refusal(empty, ragged(), origin, short: 1) == :short_source_memory
  expect refusal(empty, ragged(), origin, to_short: 1) == :short_destination_memory
}

test "a refusal's text says which side is at fault" {
  expect "{CopyError.source(:outside)}" == "in the source, the rectangle isn't inside the texture"
  expect "{CopyError.destination(:splits_block)}"
    == "in the destination, an edge of the rectangle cuts through a pixel block"
}

test "a copy within a texture matches the plain version" (seed: u64) {
  var rng = random.new(seed)
  Sample { texture, layout, model, .. } = sample(edit rng)
  before = noise(edit rng, layout.size + rng.below(3))
  for _ in 0..6 {
    (rect, to_rect) = sample_rects(edit rng, texture, texture)
    var memory = copy before
    layout.copy_within(edit memory, rect, corner_of(to_rect))
    expect memory == model.copied(before, rect, model, before, to_rect)
    expect_changes_are_listed(layout, rect.moved_to(corner_of(to_rect)), before, memory)
  }
}

// The last two shapes make plain rows.
test "rectangles may overlap in any direction and by any amount, or be the same" {
  (width, height) = each((4, 4), (2, 8), (16, 2), (4, 1))
  shape = TileShape { width, height }
  device = Device {
    ..headset,
    page_bytes: 1,
    tile_shapes: [shape],
    min_tile_bytes: 0,
    tiny_level_bytes: 0,
  }

  texture = Texture { width: 16, height: 16, block: Block { bytes: 2 }, levels: 1 }
  Sample { layout, model, .. } = Sample(texture, device)
  var rng = random.new(1)
  before = noise(edit rng, layout.size)
  for rect in [
    Rect { x: 5, y: 5, width: 6, height: 6 },
    Rect { x: 0, y: 4, width: 16, height: 9 },
  ] {
    for y in 0..=16 - rect.height {
      for x in 0..=16 - rect.width {
        var memory = copy before
        layout.copy_within(edit memory, rect, Pixel { x, y })
        expect memory == model.copied(before, rect, model, before, Rect { ..rect, x, y })
      }
    }
  }
}

test "a cursor is mirrored to the other eye, in the pages that are listed for it" {
  layout = Layout(two_eyes, headset)
  cursor = Rect { x: 500, y: 300, width: 24, height: 24 }
  var before = List.filled(layout.size, u8(0))
  layout.write(edit before, cursor, List.filled(2304, u8(255)))

  corner = Pixel { x: 500, y: 300, layer: 1 }
  var memory = copy before, changed_pages = List<Size>(), changed_bytes = 0
  layout.copy_within(edit memory, cursor, corner)
  for page, bytes in memory.chunks(4096) {
    was = before[page * 4096..][..4096]
    if bytes == was { continue }
    changed_pages.push(page)
    for at, byte in bytes {
      if byte != was[at] { changed_bytes += 1 }
    }
  }

  expect changed_bytes == 2304 and changed_pages == [3941, 3942, 4056, 4057]
  expect layout.pages(cursor.moved_to(corner)) == changed_pages
}

test "a panel scrolls up by a line, and its last line stays as it was" {
  layout = Layout(two_eyes, headset)
  text = Rect { x: 400, y: 216, width: 800, height: 584, layer: 1 }
  var memory = List.filled(layout.size, u8(0))
  layout.write(edit memory, text, List.filled_by(584 * 3200, at => u8(1 + at / 3200 % 250)))

  corner = Pixel { x: 400, y: 200, layer: 1 }
  layout.copy_within(edit memory, text, corner)
  for (y, value) in [(199, 0), (200, 1), (216, 17), (783, 84), (784, 69), (799, 84), (800, 0)] {
    offset = layout.offset_of(Pixel { ..corner, y }) else panic("it's in the picture")
    expect memory[offset..][..4].all(byte => byte == value)
  }

  for level in layout.levels {
    expect memory[level.start..][..level.layer_bytes] == List.filled(level.layer_bytes, u8(0))
  }

  pages = layout.pages(text.moved_to(corner))
  expect pages.size == 500 and pages.first() == 3820 and pages.last() == 4904
}

fn gradient_after_copy(rect: Rect, corner: Pixel) -> List<u8> {
  var memory = gradient_memory()
  gradient().copy_within(edit memory, rect, corner)
  memory
}

fn gradient_pixels(memory: [u8], places: [(Int, Int)]) -> List<u8> {
  places.map(((x, y)) => pixel_at(gradient(), memory, x, y))
}

test "a picture scrolls down and to the right" {
  memory = gradient_after_copy(Rect { x: 0, y: 0, width: 190, height: 195 }, Pixel { x: 10, y: 5 })
  expect gradient_pixels(memory, [(10, 5), (20, 10), (199, 199), (9, 5)]) == [0, 25, 18, 24]
}

test "a picture scrolls down and to the left" {
  memory = gradient_after_copy(Rect { x: 10, y: 0, width: 190, height: 195 }, Pixel { x: 0, y: 5 })
  expect gradient_pixels(memory, [(0, 5), (127, 32), (189, 199), (190, 199)]) == [10, 218, 28, 34]
}

test "a picture scrolls up and to the right" {
  memory = gradient_after_copy(Rect { x: 0, y: 5, width: 199, height: 195 }, Pixel { x: 1, y: 0 })
  expect gradient_pixels(memory, [(1, 0), (128, 31), (199, 194), (199, 195)]) == [15, 235, 42, 31]
}

test "a picture scrolls up and to the left" {
  memory = gradient_after_copy(Rect { x: 10, y: 5, width: 190, height: 195 }, Pixel { x: 0, y: 0 })
  expect gradient_pixels(memory, [(0, 0), (127, 31), (128, 32), (189, 194), (190, 194)])
    == [25, 245, 249, 43, 19]
}

test "a copy goes from tiles to the tail, and leaves its padding alone" {
  expect gradient().levels[3].is_in_tail
  rect = Rect { x: 120, y: 30, width: 25, height: 25 }
  memory = gradient_after_copy(rect, Pixel { ..origin, level: 3 })
  expect memory[81_920] == 210 and memory[82_544] == 55
  expect memory[82_545..82_560].all(byte => byte == 0)
}

fn ragged_memory() -> List<u8> { List.filled_by(ragged().size, at => u8(at % 251)) }

// Returns that memory with the blocks at some offsets copied to others.
fn ragged_memory_with_copies(copies: [(Int, Int)]) -> List<u8> {
  var memory = ragged_memory()
  for (from, to) in copies { memory[to..][..8].copy_from(ragged_memory()[from..][..8]) }
  memory
}

test "a block that an edge cuts short is copied whole, to where an edge cuts it equally short" {
  var memory = ragged_memory()
  rect = Rect { x: 16, y: 16, width: 6, height: 6 }
  ragged().copy_within(edit memory, rect, Pixel { x: 16, y: 16, layer: 1 })
  expect memory == ragged_memory_with_copies([(224, 544), (232, 552), (272, 592), (280, 600)])

  memory = ragged_memory()
  corner_block = Rect { x: 20, y: 20, width: 2, height: 2 }
  ragged().copy_within(edit memory, corner_block, Pixel { ..origin, level: 3 })
  expect memory == ragged_memory_with_copies([(280, 1024)])
}

// Copies within the ragged texture, with its memory this many bytes short. Nothing may change.
fn refusal_within(rect: Rect, corner: Pixel, short: Size = 0) -> CopyError? {
  var memory = ragged_memory()
  ragged().copy_within(edit memory[short..], rect, corner) catch CopyError(error) {
    expect memory == ragged_memory()
    return error
  }

  expect memory == ragged_memory()
  none
}

test "a block that an edge cuts short can't go anywhere else" {
  rect = Rect { x: 16, y: 16, width: 6, height: 6 }
  expect refusal_within(rect, Pixel { ..origin, layer: 1 }) == :destination(:splits_block)
  expect refusal_within(rect, Pixel { x: 20, y: 20, layer: 1 }) == :destination(:outside)
  expect refusal_within(rect, Pixel { x: 20, y: 20 }) == :destination(:outside)
}

test "a copy within a texture blames the source, then the destination, and then the memory" {
  no_layer = Pixel { ..origin, layer: 2 }
  expect refusal_within(Rect { ..one_block, x: 2 }, no_layer, each(0, 1)) == :source(:splits_block)
  expect refusal_within(one_block, no_layer, 1) == :destination(:outside)
  expect refusal_within(one_block, Pixel { x: 4, y: 4 }, 1) == :short_memory
}

test "an empty rectangle is checked like any other, and copies nothing" {
  empty = Rect { x: 8, y: 8, width: 0, height: 4 }
  expect refusal_within(empty, Pixel { x: 22, y: 0 }) is none
  expect refusal_within(empty, Pixel { x: 24, y: 0 }) == :destination(:outside)
  expect refusal_within(empty, Pixel { x: 22, y: 0 }, 1) == :short_memory
}

test "a corner that's far outside is refused" {
  far = each(Int.max_value(), Int.min_value(), -4)
  corner = each(
    Pixel { ..origin, x: far },
    Pixel { ..origin, y: far },
    Pixel { ..origin, layer: far },
    Pixel { ..origin, level: far },
  )

  expect refusal_within(one_block, corner) == :destination(:outside)
  expect refusal_within(one_block.moved_to(corner), origin) == :source(:outside)
}
