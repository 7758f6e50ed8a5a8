// Moves small rectangles between buffers of 64 MB, in the ways that README.md shows for a list and
// for one buffer, and in others that have to stay quick.

import miptile { Block, BufferError, CopyError, Layout, Pixel, Rect, RectError, Texture, headset }

import ./support/verify { verify }

const size = 67_108_864
const glyph_bytes = 10_240_000
const pixel = Rect { x: 100, y: 70, width: 1, height: 1 }
const pixel_corner = Pixel { x: 100, y: 70 }

type Image { layout: Layout, memory: List<u8> }

// Calls `step` with each of 10,000 glyphs and its corner. That takes milliseconds, or minutes if
// each call copies a buffer.
fn quickly<E>(step: fn(Rect, Pixel) fails E) fails E {
  start = Clock.monotonic()
  for i in 0..10_000 {
    glyph = Rect { x: i % 256 * 16, y: i / 256 * 16, width: 16, height: 16 }
    step(glyph, Pixel { x: glyph.x, y: glyph.y })
    verify(Clock.monotonic() - start < 1s, "the time for 10,000 calls")
  }
}

// The first is all 1, and the second all 2.
fn two_memories() -> List<List<u8>> { List.filled_by(2, n => List.filled(size, u8(n + 1))) }

// Those two memories, one after the other.
fn one_buffer() -> List<u8> {
  var buffer = List.filled(2 * size, u8(1))
  buffer[size..].fill(2)
  buffer
}

// The source was memory `from` of the two, and the target was the other.
fn verify_glyphs(source: [u8], target: [u8], from: Int) {
  (copied, kept) = (u8(1 + from), u8(2 - from))
  verify(source.count(byte => byte == copied) == size, "the source")
  verify(target.count(byte => byte == copied) == glyph_bytes, "the bytes that changed")
  verify(target.count(byte => byte == kept) == size - glyph_bytes, "the bytes that were kept")
}

// Checks that just four bytes of the one buffer have changed, to the other half's value.
fn verify_pixel(buffer: [u8], at: Size) {
  copied = if at < size { 2 } else { 1 }
  verify(buffer[at..at + 4].all(byte => byte == copied), "the pixel")
  verify(
    buffer[..size].count(byte => byte != 1) + buffer[size..].count(byte => byte != 2) == 4,
    "the other bytes",
  )
}

fn check_list(a: Layout, from: Int, to: Int) {
  var memories = two_memories()
  quickly((glyph, corner) => {
    memories.edit_two(from, to, (source, target) => {
      a.copy_to(source, glyph, a, edit target, corner)
    })
  })

  verify_glyphs(memories[from], memories[to], from)
}

fn check_records(a: Layout, from: Int, to: Int) {
  var images = List.filled_by(2, n => Image { layout: a, memory: List.filled(size, u8(n + 1)) })
  quickly((glyph, corner) => {
    images.edit_two(from, to, (source, target) => {
      source.layout.copy_to(source.memory, glyph, target.layout, edit target.memory, corner)
    })
  })

  verify_glyphs(images[from].memory, images[to].memory, from)
}

fn check_write_in_list(a: Layout, first: Int, second: Int) {
  var buffers = two_memories()
  quickly((glyph, _) => {
    buffers.edit_two(first, second, (memory, picture) => a.write(edit memory, glyph, picture))
  })

  verify_glyphs(buffers[second], buffers[first], second)
}

fn check_read_in_list(a: Layout, first: Int, second: Int) {
  var buffers = two_memories()
  quickly((glyph, _) => {
    buffers.edit_two(first, second, (memory, picture) => a.read(memory, glyph, edit picture))
  })

  verify(buffers[first].all(byte => byte == 1), "the memory that was read")
  verify(buffers[second][..1024].all(byte => byte == 1), "the glyph that was read")
  verify(buffers[second][1024..].all(byte => byte == 2), "the rest of the picture")
}

fn check_separate_variables(a: Layout) {
  var first = List.filled(size, u8(1)), second = List.filled(size, u8(2))
  quickly((glyph, corner) => a.copy_to(first, glyph, a, edit second, corner))
  verify_glyphs(first, second, 0)
}

fn check_constant_numbers(a: Layout) {
  var memories = two_memories()
  quickly((glyph, corner) => a.copy_to(memories[0], glyph, a, edit memories[1], corner))
  verify_glyphs(memories[0], memories[1], 0)
}

fn check_copy_in_buffer(a: Layout) {
  var buffer = one_buffer()
  quickly((_, _) => a.copy_to(buffer[..a.size], pixel, a, edit buffer[a.size..], pixel_corner))
  verify_pixel(buffer, 68_175_504)
}

fn check_read_in_buffer(a: Layout) {
  var buffer = one_buffer()
  quickly((_, _) => a.read(buffer[..a.size], pixel, edit buffer[a.size..]))
  verify_pixel(buffer, 67_108_864)
}

fn check_write_in_buffer(a: Layout) {
  var buffer = one_buffer()
  quickly((_, _) => a.write(edit buffer[..a.size], pixel, buffer[a.size..]))
  verify_pixel(buffer, 68_175_504 - size)
}

// Copies the pixel between memories that begin at these offsets, in either order.
fn copy_between(a: Layout, edit buffer: [u8], from: Size, to: Size) {
  if from < to {
    a.copy_to(buffer[..to][from..], pixel, a, edit buffer[to..], pixel_corner)
  } else {
    a.copy_to(buffer[from..], pixel, a, edit buffer[..from][to..], pixel_corner)
  }
}

fn check_offsets(a: Layout, from: Size, to: Size) {
  var buffer = one_buffer()
  quickly((_, _) => copy_between(a, edit buffer, from, to))
  verify_pixel(buffer, to + 68_175_504 - size)
}

fn verify_refused<E: Equal>(expected: E, call: fn() fails E) {
  call() catch error {
    verify(error == expected, "the error for a short memory")
    return
  }

  panic("a short memory was accepted")
}

fn check_short_in_list(a: Layout, from: Int, to: Int) {
  var memories = two_memories()
  memories[to].truncate(size - 1)
  verify_refused(CopyError.short_destination_memory, () => {
    memories.edit_two(from, to, (source, target) => {
      a.copy_to(source, pixel, a, edit target, pixel_corner)
    })
  })

  verify_refused(BufferError.short_memory, () => {
    memories.edit_two(to, from, (memory, picture) => {
      a.write(edit memory, pixel, picture) catch RectError(_) { panic("it's in the texture") }
    })
  })

  verify(memories[to].all(byte => byte == 2), "a short memory in a list")
  var images = List<Image>()
  for memory in take memories { images.push(Image { layout: a, memory }) }
  verify_refused(CopyError.short_destination_memory, () => {
    images.edit_two(from, to, (source, target) => {
      source.layout.copy_to(source.memory, pixel, target.layout, edit target.memory, pixel_corner)
    })
  })

  verify(images[to].memory.all(byte => byte == 2), "a short memory in a record")
}

fn check_short_in_buffer(a: Layout) {
  var buffer = one_buffer()
  buffer.truncate(2 * size - 1)
  short = CopyError.short_destination_memory
  verify_refused(short, () => {
    a.copy_to(buffer[..a.size], pixel, a, edit buffer[a.size..], pixel_corner)
  })

  verify_refused(short, () => copy_between(a, edit buffer, 0, size))
  verify_refused(short, () => copy_between(a, edit buffer, size - 1, 0))
  verify_refused(BufferError.short_memory, () => {
    a.write(edit buffer[a.size..], pixel, buffer[..a.size]) catch RectError(_) {
      panic("it's in the texture")
    }
  })

  verify(buffer[..size].all(byte => byte == 1), "the first half of a short buffer")
  verify(buffer[size..].all(byte => byte == 2), "the rest of a short buffer")
}

fn main() {
  a = Layout(Texture { width: 4096, height: 4096, block: Block { bytes: 4 }, levels: 1 }, headset)
  verify(a.size == size, "the layout's size")

  // These are 0 and 1, but the compiler can't tell.
  first = Env.args().size
  second = 1 - first
  for (from, to) in [(first, second), (second, first)] {
    check_list(a, from, to)
    check_records(a, from, to)
    check_offsets(a, from * size, to * size)
  }

  check_write_in_list(a, first, second)
  check_read_in_list(a, first, second)
  check_separate_variables(a)
  check_constant_numbers(a)
  check_copy_in_buffer(a)
  check_read_in_buffer(a)
  check_write_in_buffer(a)
  check_short_in_list(a, first, second)
  check_short_in_buffer(a)
}
