import miptile { Block, CopyError, Device, Layout, Pixel, Rect, Texture, TileShape, headset }
import random

import ./model { model_of }
import ./samples { Sample, noise, sample, sample_rects, sample_with }

fn corner_of(rect: Rect) -> Pixel {
  Pixel { x: rect.x, y: rect.y, layer: rect.layer, level: rect.level }
}

fn expect_changes_are_listed(layout: Layout, rect: Rect, before: [u8], after: [u8]) {
  pages = layout.pages(rect)
  for offset, byte in after {
    if byte != before[offset] { expect pages.has(offset / layout.page_bytes) }
  }
}

test "a copy to another texture matches the plain version" (seed: u64) {
  var rng = random.new(seed)
  from = sample(edit rng)
  to = sample_with(edit rng, from.texture.block)
  (layout, to_layout) = (Layout(from.texture, from.device), Layout(to.texture, to.device))
  model = model_of(from.texture, from.device) else panic("a sample has a permitted shape")
  to_model = model_of(to.texture, to.device) else panic("a sample has a permitted shape")
  memory = noise(edit rng, layout.size + rng.below(3))
  before = noise(edit rng, to_layout.size + rng.below(3))
  for _ in 0..6 {
    (rect, to_rect) = sample_rects(edit rng, from.texture, to.texture)
    var to_memory = copy before
    layout.copy_to(memory, rect, to_layout, edit to_memory, corner_of(to_rect))
    expect to_memory == model.copied(memory, rect, to_model, before, to_rect)
    expect_changes_are_listed(to_layout, rect.moved_to(corner_of(to_rect)), before, to_memory)
  }
}

fn texture_a() -> Layout {
  Layout(Texture { width: 200, height: 200, block: Block { bytes: 1 } }, headset)
}

// Pixel (x, y) of level 0 holds (x + 3y) mod 251, and every other byte is 0.
fn memory_a() -> List<u8> {
  layout = texture_a()
  var memory = List.filled(layout.size, u8(0))
  picture = List.filled_by(200 * 200, at => u8((at % 200 + 3 * (at / 200)) % 251))
  layout.write(edit memory, layout.whole(), picture)
  memory
}

fn pixel_at(layout: Layout, memory: [u8], x: Int, y: Int) -> u8 {
  memory[layout.offset_of(Pixel { x, y }) else panic("it's in the picture")]
}

test "a copy goes to a texture with another tile shape" {
  other = Layout(Texture { width: 300, height: 100, block: Block { bytes: 1 } }, headset)
  expect texture_a().tile == TileShape { width: 128, height: 32 }
  expect other.tile == TileShape { width: 64, height: 64 }

  memory = memory_a()
  var other_memory = List.filled(other.size, u8(0))
  rect = Rect { x: 100, y: 20, width: 90, height: 70 }
  texture_a().copy_to(memory, rect, other, edit other_memory, Pixel { x: 60, y: 10 })
  expect pixel_at(other, other_memory, 60, 10) == 160
  expect pixel_at(other, other_memory, 149, 79) == 205
  expect pixel_at(other, other_memory, 150, 79) == 0
  expect memory == memory_a()
}

// The blocks on the right and at the bottom of level 0 are cut short, to 2 pixels.
fn texture_c(block: Block = Block { width: 4, height: 4, bytes: 8 }) -> Layout {
  Layout(Texture { width: 22, height: 22, block, layers: 2 }, headset)
}

// Copies from C to another texture, with each memory this many bytes short. Nothing may change if
// it's refused.
fn refusal(
  rect: Rect,
  other: Layout,
  corner: Pixel,
  short: Size = 0,
  to_short: Size = 0,
) -> CopyError? {
  layout = texture_c()
  memory = List.filled(layout.size - short, u8(1))
  var to_memory = List.filled(other.size - to_short, u8(0))
  layout.copy_to(memory, rect, other, edit to_memory, corner) catch error {
    expect not to_memory.has(1)
    return error
  }

  none
}

const origin = Pixel { x: 0, y: 0 }
const one_block = Rect { x: 0, y: 0, width: 4, height: 4 }

test "blocks that differ in any way are refused, before anything else is" {
  block = each(
    Block { bytes: 8 },
    Block { width: 2, height: 4, bytes: 8 },
    Block { width: 4, height: 2, bytes: 8 },
    Block { width: 4, height: 4, bytes: 16 },
  )

  other = texture_c(block)
  expect refusal(one_block, other, origin) == :blocks_differ
  expect refusal(Rect { ..one_block, x: 2 }, other, Pixel { ..origin, layer: 2 }) == :blocks_differ
  expect refusal(Rect { ..one_block, width: 0 }, other, origin, 1, 1) == :blocks_differ
}

// Copies one block's worth of pixels along the top of C.
fn first_fault(x: Int, to_x: Int, to_layer: Int, short: Size, to_short: Size) -> CopyError? {
  corner = Pixel { x: to_x, y: 0, layer: to_layer }
  refusal(Rect { ..one_block, x }, texture_c(), corner, short, to_short)
}

test first_fault {
  0, 0, 0, 0, 0               => none
  2, 0, 2, 0, 0               => :source(:splits_block)
  20, 2, 0, 1, 1              => :source(:outside)
  Int.min_value(), 0, 0, 0, 0 => :source(:outside)
  0, 2, 0, 1, 1               => :destination(:splits_block)
  0, 0, 2, 1, 1               => :destination(:outside)
  0, Int.max_value(), 0, 0, 0 => :destination(:outside)
  0, 0, 0, 1, 1               => :short_source_memory
  0, 0, 0, 1, 0               => :short_source_memory
  0, 0, 0, 0, 1               => :short_destination_memory
}

test "an empty rectangle still needs both memories" {
  empty = Rect { ..one_block, width: 0 }
  expect refusal(empty, texture_c(), origin, short: 1) == :short_source_memory
  expect refusal(empty, texture_c(), origin, to_short: 1) == :short_destination_memory
}

test "a refusal's text says which side is at fault" {
  expect "{CopyError.source(:outside)}" == "in the source, the rectangle isn't inside the texture"
  expect "{CopyError.destination(:splits_block)}"
    == "in the destination, an edge of the rectangle cuts through a pixel block"
}
