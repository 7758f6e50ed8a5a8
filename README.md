# miptile
miptile is a Stet package for display code that keeps its textures in tiled memory. A tile is a small rectangle of pixels that are stored together, so pixels that are close in the picture are close in memory too. The package works out where every pixel goes, updates rectangles where they lie, and lists the pages of memory that an update touches, so that you can send just those to a device.

## Getting started
Add the package to your project with `stet add PATH/TO/THIS/FOLDER gfx/miptile`. Then put this program in src/main.stet, and run it with `stet run src/main.stet`. It draws a cursor in a headset's right eye.

```stet
import gfx/miptile { Block, Layout, Pixel, Rect, Texture, headset }

fn main() {
  // Each eye is a layer, and each pixel has 4 bytes.
  texture = Texture { width: 1832, height: 1920, block: Block { bytes: 4 }, layers: 2 }
  layout = Layout(texture, headset)
  var memory = List.filled(layout.size, u8(0))

  cursor = Rect { x: 500, y: 300, width: 24, height: 24, layer: 1 }
  layout.write(edit memory, cursor, List.filled(layout.picture_bytes(cursor), u8(255)))
  Console.print("{layout.pages(cursor)}")  // [3941, 3942, 4056, 4057]

  offset = layout.offset_of(Pixel { x: 510, y: 310, layer: 1 }) else panic("it's in the picture")
  Console.print("{memory[offset]}")  // 255
}
```

`headset` is an invented device, whose rules decide the layout. A layout holds no pixels. The memory is yours, and can be any `[u8]`. For a longer example, run `stet run demo/main.stet` in this folder.

## The layout
- A **block** is the smallest piece that's stored by itself. It's usually one pixel, but can have any width, height and size, such as `Block { width: 6, height: 5, bytes: 16 }`.
- A texture's **levels**, or mip levels, are its shrinking copies. Each is half as wide and high as the last, rounded down but at least 1, and they go down to 1 by 1 unless you give a count. They're stored from the largest to the smallest.
- A level has its **layers** one after another. A layer is a grid of whole tiles, in rows, and a tile holds its blocks in rows.
- The tiny levels of all the layers come last, as plain rows, in one **tail**. The total is rounded up to whole tiles, and then to whole pages.

The whole texture has one tile shape, which is the one that takes the least memory of those that the device permits.

## The calls
| Call | What it does |
|-|-|
| `Layout(texture, device)` | Lays a texture out. Read the result's `size`, `tile` and `levels`. It fails if there are too many levels, if no shape is permitted, or if it needs over 2^56 bytes, and gives the first of those that applies. |
| `offset_of(pixel)` | Returns the offset of the pixel's block, or none if there's no such pixel. |
| `locate(offset)` | Returns the block's top left pixel and the byte within the block, or none for padding or an offset outside the memory. |
| `write(edit memory, rect, picture, stride)` | Writes a picture to a rectangle. |
| `read(memory, rect, edit picture, stride)` | Reads a rectangle into a picture. |
| `copy_within(edit memory, rect, corner)` | Copies a rectangle to another place in the same texture. |
| `copy_to(memory, rect, to_layout, edit to_memory, corner)` | Copies a rectangle to another texture. |
| `pages(rect)` | Returns the numbers of the pages that hold the rectangle's bytes, in rising order. |
| `whole(layer, level)` | Returns the rectangle that covers one layer of a level. |
| `picture_bytes(rect)` | Returns the size of a rectangle's picture, with no gap between rows. |
| `rect.moved_to(corner)` | Returns the rectangle of the same size at that corner. |

Coordinates count the pixels of their own level. A rectangle is refused unless it's inside that level, with each edge between blocks or at the level's edge. A picture is the rectangle's blocks in plain rows, which begin `stride` bytes apart. Leave the stride out if there's no gap between them.

The package can't check these for you:
- **Check numbers that come from outside.** A width of 0, a negative stride, or a tile's side that isn't a power of two (even in a preferred shape) panics in your own code, as you build the value.
- **Use a memory only with the layout that wrote it.** Layouts with different tiles put the same pixel in different places. Go from one to the other with `copy_to`.
- **Pages are counted from your memory's first byte.** They're only the machine's own pages if it begins on a page boundary, which a `List` needn't.
- **Limit the size of a texture that comes from outside.** `pages` has no limit, and needs 8 bytes for each page that it lists and time for each tile that the rectangle crosses. A whole texture of 4 TB gives a list of 8 GB.

## Direct copies
`copy_within` and `copy_to` move pixels that are already tiled, with no picture in between. `corner` is the pixel where the rectangle's top left corner goes. This program scrolls a panel up by a line of 16 pixels.

```stet
import gfx/miptile { Block, Layout, Pixel, Rect, Texture, headset }

fn main() {
  texture = Texture { width: 1832, height: 1920, block: Block { bytes: 4 }, layers: 2 }
  layout = Layout(texture, headset)
  var memory = List.filled(layout.size, u8(0))

  text = Rect { x: 400, y: 216, width: 800, height: 584, layer: 1 }
  corner = Pixel { x: 400, y: 200, layer: 1 }
  layout.copy_within(edit memory, text, corner)

  to_send = layout.pages(text.moved_to(corner))
  Console.print("{to_send.size} pages, from {to_send[0]}")  // 500 pages, from 3820
}
```

- The two rectangles may overlap, and the result is as if the whole source had been read first. What isn't overwritten keeps its pixels, so the panel's last line is still there.
- A copy can go between any layers and levels, tiled or in the tail. A `Pixel` is in layer 0 and level 0 unless it says otherwise, wherever the source is.
- Two textures may differ in anything but their blocks' width, height and bytes. Nothing is scaled, clipped or converted.
- Each rectangle is checked in its own level, even if it's empty. So a block that a level's edge cuts short can only go where the destination's edge cuts it equally short. All its bytes are copied.

A refusal is a `CopyError`, and is the first of these that applies:

| Error | Meaning |
|-|-|
| `blocks_differ` | The two textures' blocks differ. |
| `source(error)`, and then `destination(error)` | That rectangle is `outside`, or it `splits_block`. |
| `short_source_memory`, and then `short_destination_memory` | That memory of a `copy_to` is smaller than its layout's size. |
| `short_memory` | The one memory of a `copy_within` is too small. |

## Devices and tile shapes
For a device other than `headset`, make a `Device`, or change a rule, as in `Device { ..headset, page_bytes: 16_384 }`.

| Rule | Meaning | `headset` |
|-|-|-|
| `page_bytes` | The size of a page | 4096 |
| `tile_shapes` | Widths and heights in blocks, which are powers of two | 128x128, 128x64, 64x64, 128x32, 32x128, 64x32, 32x64, 32x32, 64x16, 16x64, 32x16, 16x32, 16x16, 32x8, 8x32 |
| `min_tile_bytes`, `max_tile_bytes` | One of those shapes is permitted if its tile has a size in this range | 4096, 16,384 |
| `tiny_level_bytes` | A level goes in the tail if one layer of it has at most this many bytes | 2048 |
| `tail_alignment` | Each picture in the tail starts at a multiple of this, and is padded to one | 64 |

If several permitted shapes tie for the least memory, the device's earliest wins, unless you prefer another of them. A graph that gets one new column each frame wants tall tiles:

```stet
import gfx/miptile { Block, Layout, Rect, Texture, TileShape, headset }

fn main() {
  graph = Texture { width: 512, height: 256, block: Block { bytes: 4 }, levels: 1 }
  layout = Layout(graph, headset, preferred_tile: TileShape { width: 16, height: 64 })

  // With no preference the tiles are 64 by 64, and this column touches 16 pages.
  column = Rect { x: 100, y: 0, width: 1, height: 256 }
  Console.print("{layout.pages(column)}")  // [6, 38, 70, 102]
}
```

**A preference only settles a tie.** A shape that isn't permitted, or would take more memory, is passed over with no error, so read `layout.tile` to see which shape you got. The graph wouldn't get its tall tiles if it were 200 pixels high, or had every level, since they'd need more padding than another shape.

## Buffers that share a list or an allocation
`write`, `read` and `copy_to` each read one buffer and edit another, and Stet has to see that the two are apart. It can for separate variables, separate fields, and constant indexes such as `memories[0]` and `memories[1]`. Otherwise your program doesn't build, and the error is `edit-overlap`. That goes for `memories[from]` with `edit memories[to]`, even if the buffers are small or those variables are just set to 0 and 1. It also goes for all of `buffer` with `edit buffer[n..]`, `lists[i][0]` with `edit lists[j][1]`, entries that a function finds, and buffers that two `if`s choose.

In a list or a Map, take hold of both entries with `edit_two`. In one buffer, cut both parts at the same place, in the call itself. For an `if`, put the call in each branch. These ways cost only what the rectangle costs, and work for all three calls.

```stet
import gfx/miptile { Block, Layout, Pixel, Rect, Texture, headset }

type Image { layout: Layout, memory: List<u8> }

// `edit_two` panics if the numbers are equal.
fn copy_in_list(edit images: [Image], from: Int, to: Int, rect: Rect, corner: Pixel) {
  if from == to {
    images[to].layout.copy_within(edit images[to].memory, rect, corner)
  } else {
    images.edit_two(from, to, (source, target) => {
      source.layout.copy_to(source.memory, rect, target.layout, edit target.memory, corner)
    })
  }
}

// The two memories begin at these offsets, in either order.
fn copy_between(layout: Layout, edit buffer: [u8], from: Int, to: Int, rect: Rect, corner: Pixel) {
  if from < to {
    layout.copy_to(buffer[..to][from..], rect, layout, edit buffer[to..], corner)
  } else {
    layout.copy_to(buffer[from..], rect, layout, edit buffer[..from][to..], corner)
  }
}

fn main() {
  texture = Texture { width: 4096, height: 4096, block: Block { bytes: 4 }, levels: 1 }
  layout = Layout(texture, headset)
  glyph = Rect { x: 0, y: 0, width: 16, height: 16 }
  corner = Pixel { x: 32, y: 0 }

  var images = List.filled_by(2, n => Image { layout, memory: List.filled(layout.size, u8(n + 1)) })
  copy_in_list(edit images, 0, 1, glyph, corner)
  Console.print("{images[1].memory.count(byte => byte == 1)}")  // 1024

  half = layout.size
  var buffer = List.filled(2 * half, u8(1))
  buffer[half..].fill(2)
  copy_between(layout, edit buffer, half, 0, glyph, corner)
  Console.print("{buffer[..half].count(byte => byte == 2)}")  // 1024

  // Here the second half is a picture.
  layout.read(buffer[..half], glyph, edit buffer[half..])
  Console.print("{buffer[half..].count(byte => byte == 1)}")  // 1024
}
```

To ask for a spare copy, write `copy` before the buffer that's read, as in `layout.write(edit buffers[to], glyph, copy buffers[from][..1024])`. That costs as much as you copy, so it suits a small picture.

**Your own code can still copy a whole buffer on the way to the call.** The package can't mend or refuse that, so these all build with no warning. They affect `write`'s picture, and the source memory of `read` and `copy_to`, but not `copy_within`. `stet check --copies` shows where your program makes such copies.

| Your code | What to write instead |
|-|-|
| Names the source first, as in `source = memories[from]` or `source = images[from]`, with or without `var`, and then edits the same list or buffer in the call | Use `edit_two`, or cut the buffer in the call. |
| Passes both buffers through a function of your own, as in `blit(memories[from], edit memories[to])` | Declare its parameter as `take source: [u8]`. Such a call is then refused too, and you still keep the buffer. |
| Passes the records that hold them, as in `images[to].draw(images[from])` | Make that call inside `edit_two`. |
| Gets the source from a function that returns it as a `List<u8>` | Pass the buffer itself, or return a `[u8]`. |

## Speed
These are the best times on one core of a busy server, for the first example's texture. To measure your own, run `stet build bench/main.stet -o tmp/bench`, and then `tmp/bench`.

| Call | Time |
|-|-|
| Writing or reading a whole eye (14 MB) | 1.2 ms or more, where a plain copy takes 1.2 ms |
| Copying a whole eye to the other | 1.0 ms, where reading it and writing it back takes 3.0 ms |
| Scrolling an eye by one pixel | 1.2 to 1.3 ms across, and 0.5 to 0.6 ms down or up |
| Writing 100 by 100 pixels, and listing their pages | 2 µs, and 0.15 µs |
| `offset_of`, and `locate` | 6 ns, and 12 ns |

The times and their ratios vary with the machine and its load. Writing an eye has taken up to 1.85 times as long as a plain copy.

## What's proved
These hold for every texture, device, preferred shape, rectangle and buffer, so long as memory doesn't run out.

- **The layout is the one described above.** That covers the choice of shape and its ties, each level's size and start, the tail, the order of blocks, and when and why a texture is refused.
- **A preference does no harm.** It never changes the size, which levels are in the tail, or whether and why a texture is refused. If it's passed over, the whole layout is the one that no preference gives.
- **No two blocks share a byte.** Every pixel has an offset, and its whole block is inside the memory. `locate` leads back from any byte of a block, and finds nothing anywhere else.
- **A write, a read or a direct copy moves every block of its rectangle to the right place,** even where a copy overlaps itself. It changes no other byte: no other pixel, no padding, no gap between a picture's rows, and nothing after the texture or the picture.
- **A refused call changes nothing.** A direct copy is refused just when an error in its table applies, and gives the first that does. A write or a read is refused just when its rectangle is outside or cuts a block, or else the memory, the stride or the picture is too short.
- **`pages` lists just the pages that hold the rectangle's bytes,** so it has every page that a write or a direct copy to that rectangle changes. They're in rising order, each once, and inside the memory.
- **`whole`, `picture_bytes` and `moved_to` return what the table of calls says.**
- **An error names something that's really wrong.** A write or a read only blames a buffer or the stride if its rectangle is accepted.
- **No call can panic,** and laying out, writing, reading, copying and listing pages always come to an end. So your own program can say `must not panic` and `must terminate`. A direct copy also allocates no memory itself.

The claims are at the top of each public function and in laws.stet, and their terms are in the three files whose names end in _rules.stet.

## What's only tested
The proofs say nothing about speed, and hold for any device. So these are only tested:
- Bytes move in long runs. A row is only cut where its next block is somewhere else in memory, which for a direct copy may be on either side. That rows without gaps are then joined into one run is only timed, as is that a direct copy beats reading and writing back.
- A call's buffers aren't copied on the way in.
- `headset` has the rules in its table.
- A write or a read blames a short memory before a short stride or picture.

The tests also check the proved rules another way, in case a claim has a mistake. They compare the package with a plain version that lists the owner of every byte, on small random textures and devices. They also run it on textures of up to 250 MB and on rectangles that lie past 4 GB, and run this page's programs.
