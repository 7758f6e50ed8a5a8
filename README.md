# miptile
A Stet package that lays out a texture's layers and mip levels (its shrinking copies) in memory tiles. It chooses the tile shape, packs the tiny levels into a shared tail, converts pixels to offsets and back, copies rectangles in, out and from one tiled place to another, and lists the pages that they touch. The memory is yours, and can be any `[u8]`. Pages are counted from its first byte, so they're only the machine's own pages if it begins on a page boundary, which a `List` like the one below needn't.

Add it with `stet add PATH/TO/THIS/FOLDER gfx/miptile`, and then:

```stet
import gfx/miptile { Block, Layout, Pixel, Rect, Texture, headset }

fn main() {
  // Two eyes of 4-byte pixels, with every level down to 1 by 1.
  texture = Texture { width: 1832, height: 1920, block: Block { bytes: 4 }, layers: 2 }
  layout = Layout(texture, headset)
  var memory = List.filled(layout.size, u8(0))

  cursor = Rect { x: 500, y: 300, width: 24, height: 24, layer: 1 }
  layout.write(edit memory, cursor, List.filled(layout.picture_bytes(cursor), u8(255)))
  Console.print("{layout.pages(cursor)}")  // [3941, 3942, 4056, 4057]

  offset = layout.offset_of(Pixel { x: 510, y: 310, layer: 1 }) else panic("it's in the picture")
  Console.print("{memory[offset]}")  // 255
}
```

demo/main.stet is a longer one. Build it with `stet build demo/main.stet -o tmp/demo`, and run `tmp/demo`.

| Call | What it does |
|-|-|
| `Layout(texture, device, preferred_tile)` | Lays a texture out. The preferred tile shape is optional. Read the result's `size`, `tile` and `levels`. It fails if there are too many levels, if no shape is permitted, or if it needs over 2^56 bytes. |
| `offset_of(pixel)` | Returns the offset of the pixel's block, or none if there's no such pixel. |
| `locate(offset)` | Returns the block's top left pixel and the byte within the block, or none for padding or an offset outside the memory. |
| `write(edit memory, rect, picture, stride)` | Copies a picture into a rectangle. |
| `read(memory, rect, edit picture, stride)` | Copies a rectangle out to a picture. |
| `copy_within(edit memory, rect, corner)` | Copies a rectangle to another place in the same texture, which may overlap it. |
| `copy_to(memory, rect, to_layout, edit to_memory, corner)` | Copies a rectangle to another texture. |
| `rect.moved_to(corner)` | Returns the rectangle of the same size at that corner, which is such a copy's destination. |
| `pages(rect)` | Returns the numbers of the pages that hold the rectangle's bytes, in rising order. |
| `whole(layer, level)` | Returns the rectangle that covers one layer of a level. |
| `picture_bytes(rect)` | Returns the size of a rectangle's picture, with no gap between rows. |

Coordinates count the pixels of their own level. A rectangle is refused unless it's inside that level, with each edge between blocks or at the level's edge. A picture is the rectangle's blocks in plain rows, which begin `stride` bytes apart. Leave the stride out if there's no gap between them.

## A preferred tile shape
If you know how a texture will be updated, name the shape that suits it, in blocks. A frame-time graph gets one new column each frame, so it wants tall tiles:

```stet
import gfx/miptile { Block, Layout, Rect, Texture, TileShape, headset }

fn main() {
  graph = Texture { width: 512, height: 256, block: Block { bytes: 4 }, levels: 1 }
  layout = Layout(graph, headset, preferred_tile: TileShape { width: 16, height: 64 })

  // With no preference the tiles are 64 by 64, and this column touches 16 pages.
  column = Rect { x: 100, y: 0, width: 1, height: 256 }
  Console.print("{layout.pages(column)}")  // [6, 38, 70, 102]
}
```

**A preference only settles a tie.** It's used if it's one of the device's shapes, is permitted for the texture's blocks, and takes no more memory than any other permitted shape. Otherwise it's passed over with no error, and the texture is laid out as if you'd given none. Read `layout.tile` to see which shape you got. The graph wouldn't get its tall tiles if it were 200 pixels high, or had every level, since they'd need more padding than another shape.

Two layouts of one texture with different tiles put its pixels in different places. So use a memory only with the layout that wrote it, and go from one to the other with `copy_to`.

## Direct copies
`copy_within` and `copy_to` move pixels that are already tiled, with no picture in between. `corner` is the pixel where the rectangle's top left corner goes, with its layer and level. With the layout and memory above, this scrolls a panel up by a line of 16 pixels:

```stet
  text = Rect { x: 400, y: 216, width: 800, height: 584, layer: 1 }
  corner = Pixel { x: 400, y: 200, layer: 1 }
  layout.copy_within(edit memory, text, corner)
  to_send = layout.pages(text.moved_to(corner))  // These include every page that changed.
```

- The result is as if the whole source had been read before anything was written. The part of the source that isn't overwritten keeps its pixels, so the panel's last line is still there for you to write over.
- A copy can go between any layers and levels, tiled or in the tail. A `Pixel` is in layer 0 and level 0 unless it says otherwise, wherever the source is.
- Two textures may differ in anything but their blocks' width, height and bytes. Nothing is scaled, clipped or converted.
- Each rectangle is checked in its own level, even if it's empty. So a block that a level's edge cuts short can only go where the destination's edge cuts it equally short. All its bytes are copied.

A refusal is a `CopyError`, and is the first of these that applies:

| Error | Meaning |
|-|-|
| `blocks_differ` | The two textures' blocks differ. |
| `source(error)` | The source is `outside`, or it `splits_block`. |
| `destination(error)` | The same, for the destination. |
| `short_source_memory`, and then `short_destination_memory` | That memory of a `copy_to` is smaller than its layout's size. |
| `short_memory` | The one memory of a `copy_within` is. |

## Buffers that share a list or an allocation
`write`, `read` and `copy_to` each read one buffer and edit another, and Stet has to see that the two are apart. It can for separate variables, separate fields, and constant indexes such as `memories[0]` and `memories[1]`. If it can't, your program doesn't build, and the error is `edit-overlap`. That goes for `memories[from]` with `edit memories[to]`, even if those variables are just set to 0 and 1, and for all of `buffer` with `edit buffer[n..]`. The ways below cost only what the rectangle costs.

**In a list,** take hold of both entries with `edit_two`, which a Map has too. It panics if the numbers are equal, so use `copy_within` for that.

```stet
import gfx/miptile { Block, Layout, Pixel, Rect, Texture, headset }

type Image { layout: Layout, memory: List<u8> }

fn copy_glyph(edit images: [Image], from: Int, to: Int, glyph: Rect, corner: Pixel) {
  if from == to {
    images[to].layout.copy_within(edit images[to].memory, glyph, corner)
  } else {
    images.edit_two(from, to, (source, target) => {
      source.layout.copy_to(source.memory, glyph, target.layout, edit target.memory, corner)
    })
  }
}

fn main() {
  texture = Texture { width: 4096, height: 4096, block: Block { bytes: 4 }, levels: 1 }
  layout = Layout(texture, headset)
  glyph = Rect { x: 0, y: 0, width: 16, height: 16 }
  corner = Pixel { x: 32, y: 0 }

  var images = List.filled_by(2, n => Image { layout, memory: List.filled(layout.size, u8(n + 1)) })
  copy_glyph(edit images, 0, 1, glyph, corner)
  Console.print("{images[1].memory.count(byte => byte == 1)}")  // 1024

  // It's the same for a list of plain memories and pictures.
  var buffers = List.filled_by(3, n => List.filled(layout.size, u8(n + 1)))
  buffers.edit_two(0, 1, (source, target) => {
    layout.copy_to(source, glyph, layout, edit target, corner)
  })

  buffers.edit_two(1, 2, (memory, picture) => layout.write(edit memory, glyph, picture))
  buffers.edit_two(0, 2, (memory, picture) => layout.read(memory, glyph, edit picture))
  ones = buffers.map(buffer => buffer.count(byte => byte == 1))
  Console.print("{ones}")  // [67108864, 1024, 1024]
}
```

**In one buffer,** cut both parts at the same place, in the call itself.

```stet
import gfx/miptile { Block, Layout, Pixel, Rect, Texture, headset }

// Copies between two memories that begin at these offsets, in either order.
fn copy_between(layout: Layout, edit buffer: [u8], from: Int, to: Int, rect: Rect, corner: Pixel) {
  if from < to {
    layout.copy_to(buffer[..to][from..], rect, layout, edit buffer[to..], corner)
  } else {
    layout.copy_to(buffer[from..], rect, layout, edit buffer[..from][to..], corner)
  }
}

fn main() {
  texture = Texture { width: 4096, height: 4096, block: Block { bytes: 4 }, levels: 1 }
  layout = Layout(texture, headset)
  half = layout.size
  var buffer = List.filled(2 * half, u8(1))
  buffer[half..].fill(2)

  pixel = Rect { x: 100, y: 70, width: 1, height: 1 }
  layout.copy_to(buffer[..half], pixel, layout, edit buffer[half..], Pixel { x: 100, y: 70 })
  Console.print("{buffer[68_175_504]}")  // 1

  // Here the second half is a picture.
  layout.read(buffer[..half], pixel, edit buffer[half..])
  layout.write(edit buffer[..half], pixel, buffer[half..])
  Console.print("{buffer[half]}")  // 1

  row = Rect { x: 0, y: 1, width: 16, height: 1 }
  copy_between(layout, edit buffer, half, 0, row, Pixel { x: 0, y: 0 })
  Console.print("{buffer[0]}")  // 2
}
```

**To ask for a spare copy,** write `copy` before the buffer that's read, as in `layout.write(edit buffers[to], glyph, copy buffers[from][..1024])`. That costs as much as you copy, so it suits a small picture.

### What can still be slow
The package can't mend or refuse a copy that your own code makes on the way to the call. These all build, and can copy a whole buffer each time with no warning. They affect `write`'s picture, and the source memory of `read` and `copy_to`.

| Your code | What to write instead |
|-|-|
| Names the source first, as in `source = memories[from]` or `source = images[from]`, with or without `var`, and then edits the same list or buffer in the call | Use `edit_two`, or cut the buffer in the call. |
| Passes both buffers through a function of your own, as in `blit(memories[from], edit memories[to])` | Declare its parameter as `take source: [u8]`, as this package does. Such a call is then refused too, and you still keep the buffer. |
| Passes the records that hold them, as in `images[to].draw(images[from])` | Make that call inside `edit_two`. |
| Gets the source from a function that returns it as a `List<u8>` | Pass the buffer itself, or return a `[u8]`. |

`stet check --copies` shows where your program makes such copies. `copy_within` has just one buffer, so it isn't affected.

## The layout
- A **block** can have any width, height and size, such as `Block { width: 6, height: 5, bytes: 16 }`.
- Each **level** is half as wide and high as the last, rounded down but at least 1. Levels are stored from the largest to the smallest, each with its layers one after another.
- A layer is a grid of whole **tiles**, in rows, and a tile holds its blocks in rows.
- The tiny levels of all the layers come last, as plain rows, in one **tail**. The total is rounded up to whole tiles, and then to whole pages.

`headset` is an invented device. For another, make a `Device`, or change a rule, as in `Device { ..headset, page_bytes: 16_384 }`.

| Rule | Meaning | `headset` |
|-|-|-|
| `page_bytes` | The size of a page | 4096 |
| `tile_shapes` | Widths and heights in blocks, which are powers of two. The earliest wins a tie, unless the caller prefers another that ties | 128x128, 128x64, 64x64, 128x32, 32x128, 64x32, 32x64, 32x32, 64x16, 16x64, 32x16, 16x32, 16x16, 32x8, 8x32 |
| `min_tile_bytes`, `max_tile_bytes` | A shape is permitted if its tile has a size in this range | 4096, 16,384 |
| `tiny_level_bytes` | A level goes in the tail if one layer of it has at most this many bytes | 2048 |
| `tail_alignment` | Each picture in the tail starts at a multiple of this, and is padded to one | 64 |

## Speed
A copy goes a tile at a time, row by row, or in a single run where neither side has gaps. A direct copy is cut wherever either rectangle crosses a tile. These are the best times on one core of a busy server, for the texture above:

| Call | Time |
|-|-|
| Writing or reading a whole eye (14 MB) | 1.2 ms or more, where a plain copy takes 1.2 ms |
| Copying a whole eye to the other | 1.0 ms, where reading it and writing it back takes 3.0 ms |
| Scrolling an eye by one pixel across | 1.2 to 1.3 ms |
| Scrolling an eye by one pixel down or up | 0.5 to 0.6 ms |
| Writing 100 by 100 pixels, and listing their pages | 2 µs, and 0.15 µs |
| `offset_of`, and `locate` | 6 ns, and 12 ns |

The times vary with the machine and its load, and so do their ratios. Writing an eye has been measured at from 1.0 to 1.85 times as long as a plain copy. bench/main.stet measures these, and is built as the demo is.

## What's proved
For every texture, device, preferred shape, rectangle and buffer:

**Layout**
- The chosen shape is a permitted one, and no permitted shape would take less memory. If several shapes tie, the preferred one wins if it's among them, and otherwise the earliest in the device's list.
- A texture is refused just when it has too many levels, has no permitted shape, or needs over 2^56 bytes. The error is the first of those that applies.
- A preference never changes the size, which levels are in the tail, or whether and why a texture is refused. If it's passed over, the whole layout is the one that no preference gives.
- Each level has the size and the start that "The layout" gives it. It's in the tail just when it's within the device's limit, and no tiled level comes after one that is.
- Blocks are in the order given there, in tiles of the shape that the layout reports.

**Addresses**
- Every pixel of every layer and level has an offset, and its whole block is inside the memory. No two blocks share a byte.
- Given any byte of a block, `locate` finds that block and that byte. Given padding or an offset outside the memory, it finds none.

**Writing and reading**
- A `write` puts each block of the picture at its pixels' offset, and changes no other byte: no pixel outside the rectangle, no padding, and nothing after the texture.
- A `read` fetches each block of the rectangle, and changes nothing between the picture's rows or after them.
- A `write` or a `read` is refused just when its rectangle is outside the level or cuts a block, or the memory, the picture or the stride is too short. It then changes nothing.
- `whole` covers just the pixels of its layer and level, and `picture_bytes` is the size of a rectangle's blocks.

**Direct copies**
- Afterward, each block of the destination holds all the bytes that the matching block of the source held before, even where they overlap.
- No other byte changes: no pixel outside the destination, no padding, and nothing after the texture.
- A copy is refused just when one of the errors in "Direct copies" applies, and gives the first that does. It then changes nothing.
- Neither `copy_within` nor `copy_to` allocates memory itself.

**Pages**
- `pages` lists a page just when it holds a byte of one of the rectangle's blocks, so it has every page that a `write` or a direct copy to that rectangle changes. They're in rising order, each once, and inside the memory.

**Errors**
- A refusal's error names something that's really wrong. A `write` or a `read` only blames a buffer or the stride if its rectangle is accepted.

No call can panic, and laying out, copying and listing pages always come to an end. So your own program can say `must not panic` and `must terminate`, as the one in test/importer.sh does.

The claims are at the top of each public function and in laws.stet, and their terms are in rules.stet, rect_rules.stet and direct_rules.stet. The files named for lemmas only hold steps, so you needn't read them to know what's proved.

The proofs stop at these:
- They start from values that fit their types. A width of 0, a negative stride, or a tile's side that isn't a power of two (even in a preferred shape) panics in your own code, as you build the value. So check numbers that come from outside first.
- They assume that memory doesn't run out. `pages` needs 8 bytes for each page that it lists, and time for each tile that the rectangle crosses, so limit the size of a texture that comes from outside.
- They count pages from the start of your memory. Nothing checks that it begins on a page boundary, or that it was written with the same layout.
- They say what a call's buffers hold afterward, and nothing about its speed or how long its runs are.

## What's only tested
- That a copy's runs are long: a row is only cut where its next block is somewhere else in memory, which for a direct copy may be on either side. That rows without gaps are then joined into one run is only timed, in bench/main.stet, as is that a direct copy beats reading and writing back.
- That a call's buffers aren't copied on the way in. test/no_hidden_copy.sh tries each call with many ways of holding them, and test/shared_buffers.stet times the quick ways with buffers of 64 MB.
- That `headset` has the rules in the table above. The proofs hold for any device, so they wouldn't notice a change to it.

The tests also check the proved rules another way, in case a claim has a mistake. They compare the package with a plain version that lists the owner of every byte (tests/model.tests), on small random textures, devices and preferences, copy rows of every size up to 2100 bytes, and move rectangles to every place in a small texture. test/large.stet runs the built package on textures of up to 250 MB, and test/past_4gb.stet on rectangles that lie past 4 GB in memory or in the picture.
