// Times each call that takes two buffers, with the buffers apart, in a list and in one allocation.
// They have 64 MB, so a call that copied one would take far too long.
//
// Add a `Way` here if README.md shows a new one. Whether a way builds is for no_hidden_copy.sh.

import miptile { Block, BufferError, CopyError, Layout, Pixel, Rect, Texture, headset }

import ./support/verify { verify }

const size = 67_108_864
const pixel = Rect { x: 100, y: 70, width: 1, height: 1 }

// Where that pixel goes in the edited buffer, and how many of its bytes all the glyphs change.
table Call | pixel_offset: Size | glyph_bytes: Size {
  write    | 1_066_640          | 10_240_000
  read     | 0                  | 1024
  copy_to  | 1_066_640          | 10_240_000
}

// This takes its source just as the package's calls do, so Stet passes the buffers in the same way.
fn Call.make(
  self,
  layout: Layout,
  take source: [u8],
  rect: Rect,
  to_layout: Layout,
  edit target: [u8],
) {
  match self {
    :write => to_layout.write(edit target, rect, source)
    :read => layout.read(source, rect, edit target)
    :copy_to => layout.copy_to(source, rect, to_layout, edit target, Pixel { x: rect.x, y: rect.y })
  }
}

type Way = separate | constant_indexes | list | records | halves | offsets

type Image { layout: Layout, memory: List<u8> }

// Two buffers, of which number 0 begins as all 1 and number 1 as all 2. Only the fields that its
// way uses are filled.
type Pair {
  way: Way,
  first: List<u8> = [],
  second: List<u8> = [],
  list: List<List<u8>> = [],
  images: List<Image> = [],
  joined: List<u8> = [],
  cut: Size = 0,
}

// The buffer whose number is `short` lacks a byte.
fn Pair.new(way: Way, layout: Layout, short: Int? = none) -> Pair {
  first = List.filled(if short == 0 { size - 1 } else { size }, u8(1))
  second = List.filled(if short == 1 { size - 1 } else { size }, u8(2))
  match way {
    :separate => Pair { way, first, second }
    :constant_indexes | :list => Pair { way, list: [first, second] }
    :records => Pair {
      way,
      images: [Image { layout, memory: first }, Image { layout, memory: second }],
    }
    :halves | :offsets => Pair { way, cut: first.size, joined: first + second }
  }
}

fn Pair.buffer(self, number: Int) -> [u8] {
  match @way {
    :separate => if number == 0 { @first } else { @second }
    :constant_indexes | :list => @list[number]
    :records => @images[number].memory
    :halves | :offsets => if number == 0 { @joined[..@cut] } else { @joined[@cut..] }
  }
}

// Reads the buffer whose number is `from`, and edits the other.
fn Pair.make(edit self, call: Call, layout: Layout, from: Int, rect: Rect) {
  to = 1 - from
  cut = @cut
  (from_offset, to_offset) = (from * cut, to * cut)
  match @way {
    :separate if from == 0 => call.make(layout, @first, rect, layout, edit @second)
    :separate => call.make(layout, @second, rect, layout, edit @first)
    :constant_indexes if from == 0 => call.make(layout, @list[0], rect, layout, edit @list[1])
    :constant_indexes => call.make(layout, @list[1], rect, layout, edit @list[0])
    :list => @list.edit_two(from, to, (source, target) => {
      call.make(layout, source, rect, layout, edit target)
    })
    :records => @images.edit_two(from, to, (source, target) => {
      call.make(source.layout, source.memory, rect, target.layout, edit target.memory)
    })
    :halves if from == 0 => call.make(layout, @joined[..cut], rect, layout, edit @joined[cut..])
    :halves => call.make(layout, @joined[cut..], rect, layout, edit @joined[..cut])
    :offsets if from == 0 => call.make(
      layout,
      @joined[..to_offset][from_offset..],
      rect,
      layout,
      edit @joined[to_offset..],
    )
    :offsets => call.make(
      layout,
      @joined[from_offset..],
      rect,
      layout,
      edit @joined[..from_offset][to_offset..],
    )
  }
}

// Checks that this many bytes of the target have the source's value, and that no others changed.
fn Pair.verify_changes(self, from: Int, changed: Size, what: Str) {
  (source, target) = (@buffer(from), @buffer(1 - from))
  (moved, kept) = (u8(1 + from), u8(2 - from))
  verify(source.count(byte => byte == moved) == source.size, "the source, in {what}")
  verify(target.count(byte => byte == moved) == changed, "the bytes that changed, in {what}")
  verify(target.count(byte => byte == kept) == target.size - changed, "the other bytes, in {what}")
}

// Calls `step` with each of 10,000 glyphs. That takes milliseconds, or minutes if each call copies
// a buffer.
fn quickly<E>(what: Str, step: fn(Rect) fails E) fails E {
  timed = "the time for {what}"
  start = Clock.monotonic()
  for i in 0..10_000 {
    step(Rect { x: i % 256 * 16, y: i / 256 * 16, width: 16, height: 16 })
    verify(Clock.monotonic() - start < 1s, timed)
  }
}

// The pixel is inside one of the glyphs, so it doesn't add to their count.
fn check_quick(way: Way, call: Call, layout: Layout, from: Int) {
  what = "{call} from {from} by {way}"
  var pair = Pair(way, layout)
  quickly(what, _ => pair.make(call, layout, from, pixel))
  pair.verify_changes(from, 4, what)
  verify(pair.buffer(1 - from)[call.pixel_offset..][..4].all(byte => byte == 1 + from), what)

  quickly(what, glyph => pair.make(call, layout, from, glyph))
  pair.verify_changes(from, call.glyph_bytes, what)
  if call == :read {
    verify(pair.buffer(1 - from)[..1024].all(byte => byte == 1 + from), what)
  }
}

// The short buffer is the one that's edited, unless that's a picture.
fn check_short(way: Way, call: Call, layout: Layout, from: Int) {
  what = "a short {call} from {from} by {way}"
  var pair = Pair(way, layout, short: if call == :read { from } else { 1 - from })
  pair.make(call, layout, from, pixel) catch failure {
    is_right = match failure {
      CopyError(error) => error == :short_destination_memory
      BufferError(error) => error == :short_memory
      else => false
    }

    verify(is_right, "the error for {what}")
    pair.verify_changes(from, 0, what)
    return
  }

  verify(false, "{what} was accepted")
}

fn main() {
  texture = Texture { width: 4096, height: 4096, block: Block { bytes: 4 }, levels: 1 }
  layout = Layout(texture, headset)
  verify(layout.size == size, "the layout's size")

  // This is 0, but the compiler can't tell.
  first = Env.args().size
  for way in Way.all {
    for call in Call.all {
      for from in [first, 1 - first] {
        check_quick(way, call, layout, from)
        check_short(way, call, layout, from)
      }
    }
  }
}
