import miptile {
  Block, BufferError, Device, Layout, Pixel, Rect, RectError, Texture, TileShape, headset,
}
import random

import ./samples { Sample, noise, sample, sample_rect }

test "a write and a read move the rectangle's bytes, and change no others" (seed: u64) {
  var rng = random.new(seed)
  Sample { texture, layout, model, .. } = sample(edit rng)
  block = texture.block
  var memory = noise(edit rng, layout.size + rng.below(3))
  for _ in 0..6 {
    rect = sample_rect(edit rng, texture)
    row_bytes = rect.width.ceil_div(block.width) * block.bytes
    rows = rect.height.ceil_div(block.height)
    expect layout.picture_bytes(rect) == rows * row_bytes

    gap = rng.below(2) * rng.below(9)
    stride = row_bytes + gap
    source = noise(edit rng, max(rows * stride - gap, 0) + rng.below(2))
    var target = noise(edit rng, source.size)
    var expected_memory = copy memory, expected_target = copy target
    for offset, owner in model.owners {
      if owner is some(held) and held.is_in(rect) {
        column = (held.x - rect.x) / block.width
        at = (held.y - rect.y) / block.height * stride + column * block.bytes + held.byte
        expected_target[at] = memory[offset]
        expected_memory[offset] = source[at]
      }
    }

    given: Size? = if gap == 0 { none } else { stride }
    layout.read(memory, rect, edit target, given)
    expect target == expected_target
    layout.write(edit memory, rect, source, given)
    expect memory == expected_memory
  }
}

// Level 0 is 3 by 2 blocks, and those on its right and at its bottom hang over the edge.
fn compressed() -> Layout {
  block = Block { width: 4, height: 4, bytes: 8 }
  Layout(Texture { width: 10, height: 7, block, layers: 2 }, headset)
}

fn error_for(x: Int, y: Int, width: Int, height: Int, layer: Int, level: Int) -> RectError? {
  layout = compressed()
  rect = Rect { x, y, width, height, layer, level }
  var memory = List.filled(layout.size, u8(0))
  layout.write(edit memory, rect, [u8(1); 48]) catch RectError(error) {
    expect not memory.has(1)
    return error
  }

  none
}

test error_for {
  0, 0, 10, 7, 1, 0              => none
  8, 4, 2, 3, 0, 0               => none
  0, 0, 1, 1, 0, 3               => none
  10, 7, 0, 0, 0, 0              => none
  0, 0, 12, 7, 0, 0              => :outside
  0, 0, 10, 8, 0, 0              => :outside
  -4, 0, 4, 4, 0, 0              => :outside
  0, -4, 4, 4, 0, 0              => :outside
  4, 0, -4, 4, 0, 0              => :outside
  0, 4, 4, -4, 0, 0              => :outside
  4, 0, Int.max_value(), 4, 0, 0 => :outside
  0, Int.min_value(), 4, 4, 0, 0 => :outside
  0, 0, 4, 4, 2, 0               => :outside
  0, 0, 1, 1, 0, 4               => :outside
  1, 0, 3, 4, 0, 0               => :splits_block
  0, 1, 4, 3, 0, 0               => :splits_block
  0, 0, 9, 4, 0, 0               => :splits_block
  0, 0, 4, 6, 0, 0               => :splits_block
}

test "a buffer that's a byte short is refused, and nothing changes" {
  layout = compressed()
  rect = layout.whole()
  var memory = List.filled(layout.size, u8(0)), picture = List.filled(54, u8(1))
  expect layout.write(edit memory[1..], rect, picture) fails BufferError.short_memory
  expect layout.write(edit memory, rect, picture[..47]) fails BufferError.short_picture
  expect layout.write(edit memory, rect, picture, 31) fails BufferError.short_picture
  expect layout.write(edit memory, rect, picture, 23) fails BufferError.short_stride
  expect layout.read(memory[1..], rect, edit picture) fails BufferError.short_memory
  expect layout.read(memory, rect, edit picture[..47]) fails BufferError.short_picture
  expect layout.read(memory, rect, edit picture, 31) fails BufferError.short_picture
  expect layout.read(memory, rect, edit picture, 23) fails BufferError.short_stride
  expect not memory.has(1) and not picture.has(0)
  expect layout.write(edit memory, rect, picture, 30) succeeds
}

test "a stride whose rows would overflow is refused" {
  layout = Layout(Texture { width: 1, height: 200, block: Block { bytes: 1 } }, headset)
  var memory = List.filled(layout.size, u8(0))
  expect layout.write(edit memory, layout.whole(), [1], 1 << 56) fails BufferError.short_picture
}

test "only a layer and a level that exist have a whole rectangle" {
  expect compressed().whole(1, 1) == Rect { x: 0, y: 0, width: 5, height: 3, layer: 1, level: 1 }
  expect compressed().whole(layer: 2) fails :outside
  expect compressed().whole(level: 4) fails :outside
}

// Some sizes of row have a loop of their own. The widest row in a tile of `headset` has 2048 bytes.
test "rows of every size are written and read whole, and no further" {
  device = Device { ..headset, tile_shapes: [TileShape { width: 4096, height: 4 }] }
  layout = Layout(Texture { width: 4096, height: 5, block: Block { bytes: 1 }, levels: 1 }, device)
  var rng = random.new(1)
  before = noise(edit rng, layout.size)
  source = noise(edit rng, 3 * 2100)
  for width in 1..=2100 {
    rect = Rect { x: 5, y: 1, width, height: 3 }
    picture = source[..3 * width]
    var memory = copy before, expected = copy before, read_back = List.filled(picture.size, u8(0))
    for row in 0..3 {
      expected[(1 + row) * 4096 + 5..][..width].copy_from(picture[row * width..][..width])
    }

    layout.write(edit memory, rect, picture)
    layout.read(memory, rect, edit read_back)
    expect memory == expected and read_back == picture
  }
}

// Writes and reads a rectangle of blocks that are single pixels, and compares each with
// `offset_of`.
fn expect_written_and_read(layout: Layout, rect: Rect) {
  bytes = layout.texture.block.bytes
  var rng = random.new(1)
  picture = noise(edit rng, rect.width * rect.height * bytes)
  var memory = List.filled(layout.size, u8(0))
  var expected = copy memory, read_back = List.filled(picture.size, u8(0))
  for at, block in picture.chunks(bytes) {
    pixel = Pixel { x: rect.x + at % rect.width, y: rect.y + at / rect.width }
    offset = layout.offset_of(pixel) else panic("it's in the picture")
    expected[offset..][..bytes].copy_from(block)
  }

  layout.write(edit memory, rect, picture)
  layout.read(memory, rect, edit read_back)
  expect memory == expected and read_back == picture
}

test "an ordinary texture, whose tiles have rows of 256 bytes, is written and read whole" {
  layout =
    Layout(Texture { width: 256, height: 256, block: Block { bytes: 4 }, levels: 1 }, headset)
  expect layout.tile.width == 64
  expect_written_and_read(layout, layout.whole())
}

test "a write and a read cross tiles of each of the headset's shapes, with any size of block" {
  for shape in headset.tile_shapes {
    for bytes in 1..=64 {
      texture = Texture {
        width: 3 * shape.width,
        height: 2 * shape.height,
        block: Block { bytes },
        levels: 1,
      }

      device = Device { ..headset, tile_shapes: [shape] }
      layout = Layout(texture, device) catch :no_permitted_shape { continue }
      expect_written_and_read(layout, Rect {
        x: 1,
        y: shape.height - 2,
        width: texture.width - 2,
        height: 4,
      })
    }
  }
}

// Writes and then reads the rectangle (x, 0, 8, height) of a texture that takes 16,384 bytes.
// Returns the error that both give, and expects no change unless there are rows to move.
fn first_fault(
  x: Int,
  height: Int,
  memory_size: Size,
  picture_size: Size,
  stride: Size?,
) -> Fault? {
  layout = Layout(Texture { width: 64, height: 64, block: Block { bytes: 4 }, levels: 1 }, headset)
  expect layout.size == 16_384

  rect = Rect { x, y: 0, width: 8, height }
  (zeros, ones) = (List.filled(memory_size, u8(0)), List.filled(picture_size, u8(1)))
  var memory = copy zeros, picture = copy ones
  fault = fault_of(() => layout.write(edit memory, rect, ones, stride))
  expect fault_of(() => layout.read(zeros, rect, edit picture, stride)) == fault

  moved_bytes = if fault is none { 32 * height } else { 0 }
  expect memory.count(byte => byte != 0) == moved_bytes
  expect picture.count(byte => byte != 1) == moved_bytes
  fault
}

type Fault = rect(RectError) | buffer(BufferError)

fn fault_of(call: fn() fails RectError | BufferError) -> Fault? {
  call() catch failure {
    return match failure {
      RectError(error) => :rect(error)
      BufferError(error) => :buffer(error)
    }
  }

  none
}

// The rectangle is blamed first, then the memory, the stride and the picture, even if it's empty.
test first_fault {
  60, 2, 16_383, 10, 31 => :rect(:outside)
  0, 2, 16_383, 10, 31  => :buffer(:short_memory)
  0, 2, 16_384, 10, 31  => :buffer(:short_stride)
  0, 2, 16_384, 10, 32  => :buffer(:short_picture)
  0, 2, 16_384, 64, 32  => none
  0, 0, 16_384, 0, 31   => :buffer(:short_stride)
  0, 0, 16_384, 0, 32   => none
  0, 0, 16_384, 0, none => none
  0, 0, 16_383, 0, none => :buffer(:short_memory)
}
