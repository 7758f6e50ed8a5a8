# Reviews

## 2027-01-09, at 58fe3d0
**No bug found.**

### What I tried
- An importer's optimized build against a separate model in Python, written for this review: 40,000 layouts and about 1.25 million calls in all, with the same answers and errors. They had the headset and random devices, ties and preferences, sides and blocks of up to 2^56, the largest and smallest Ints as coordinates, empty rectangles, blocks cut short, overlapping copies, and buffers and strides that were a byte short. Bytes were only copied in textures of up to 3 MB.
- README.md's three examples, `stet release` and slow/importer.sh, which all work. bench/main.stet's times are close to those in README.md.
- Changing or forging a `Layout` from an importer, which the compiler refuses.
- Changing a texture's tiles in place, by giving `copy_to` one memory as both of its arguments. The pixel that I followed arrived, but see 1.

### For the owner to decide
None of these breaks a rule, but each could hurt a user. All use the headset. The graph is 512 by 256, with 4-byte pixels and one level.

1. **Should `copy_to` be safe from memories that overlap?** Stet silently copies the whole source argument before such a call. With two textures of 64 MB in one `arena`, copying one pixel by `a.copy_to(arena, rect, b, edit arena[a.size..], corner)` took 26 ms. With `arena[..a.size]` as the source it took under 1 µs. The first is a natural call, since a memory may be longer than it needs to be, and `stet check` gives no warning. README.md said that neither form of copy allocates, and now names this case.
2. **Should a preference be dropped with no error?** These are the open questions in NOTES.md. Preferring 16 by 64, the graph with every level gets 32 by 32, so a column touches 8 pages and not 4, to save 1.2% of the memory. Every level is the default. At 512 by 200 with one level it gets 64 by 16, a wide tile, and a column touches 13 pages and not 4, to save 19%.
3. **Should a value that's out of range be an error, and not a panic?** A width of 0, a preferred shape of 24 by 24 and a negative stride each stopped the caller's program as it built the value. So a preference read from a setting can crash a program, though any other shape that the device lacks is passed over.
4. **Should a memory be tied to its layout?** I wrote 1, 2, 3, 4 to the graph's pixel (100, 70) with 16 by 64 preferred, and read it with no preference. That gave four zeros and no error. A preference never changes the size, so `short_memory` can't catch this.
5. **Should memory that's off a page boundary be allowed for?** With the graph's memory 16 bytes into a buffer, a write to pixel (63, 15) lists page 0, and changes the buffer's bytes from 4108 on, which are in its page 1. A caller that sent the buffer's own pages would miss the update.
6. **Should `pages` have a limit?** For the whole of a texture of 2^20 by 2^20 4-byte pixels, which is laid out at once, it took 10 s and 8 GB.

## 2027-01-09, at 44ee76e
**One bug found, which costs time and memory. I saw no wrong answer.** This review looked where the one above didn't, and that one's six questions still stand.

### The bug
**`copy_to` between two separate memories in one list takes minutes where milliseconds would do.**

- **Input.** A program keeps its textures' memories in a list, and picks two by numbers that it only knows as it runs. It copies 10,000 glyphs of 16 by 16 pixels from one to the other. With `from` as 0 and `to` as 1, both read from the command line:
  ```stet
  texture = Texture { width: 4096, height: 4096, block: Block { bytes: 4 }, levels: 1 }
  atlas = Layout(texture, headset)
  var memories = List.filled_by(2, i => List.filled(atlas.size, u8(i + 1)))
  for i in 0..10_000 {
    glyph = Rect { x: i % 256 * 16, y: i / 256 * 16, width: 16, height: 16 }
    corner = Pixel { x: glyph.x, y: glyph.y }
    atlas.copy_to(memories[from], glyph, atlas, edit memories[to], corner)
  }
  ```
- **The right answer.** It should take a few milliseconds and no spare memory, since it moves 10 MB. README.md says that `copy_to` allocates nothing, and warns only of memories that overlap, which these don't. The same calls inside `memories.edit_two(from, to, …)` took 4 ms, with a peak of 128 MB.
- **What it did.** The importer's release took 185 s, with a peak of 192 MB, which is a whole texture more. It changed the right number of bytes. `stet check` gave no warning, though its `--copies` shows a copy of the source at such a call. A list of records that each hold a layout and a memory is as slow, at 12 ms for one pixel. With the constant indexes 0 and 1, that pixel takes under 1 µs.

### What else I tried
All of this was from an importer, and found nothing wrong.
- Writes, reads, direct copies, scrolls, offsets and pages against a new model that walks the memory in README.md's order, with the tile shape that the layout reports. It had 30,000 textures with sides of up to 300 pixels and 120 with sides of up to 5000, on the headset and random devices, with memory that isn't aligned.
- Other builds. Optimized, development, JavaScript and Wasm builds each passed 1000 such textures, and agreed on offsets past 2^53. Valgrind reported nothing on 60. An ARM build compiles, but I didn't run it.
- NOTES.md's rule 8, against the package as it was before preferences (4e706d7). 200,000 textures with no preference had the same sizes, tiles, levels, sampled offsets and errors, and laying one out is no slower.
- Times with each of the headset's shapes for pixels of 1, 4 and 16 bytes. A whole write or read took at most 2.2 times as long as a plain copy. With a device whose tiles are 1 block wide it took up to 23 times as long. A million tied shapes took 0.35 s to lay out, and 2^40 layers 8 µs.
- One layout used from several threads, a texture and a device saved as JSON and read back with good and bad values, and the wording of each error. A `Layout` can't be forged from JSON.
- `stet release` and `stet prove deps` in the importer, which both pass.

### For the owner to decide
None of these breaks a rule. README.md or NOTES.md names 2 to 4.

1. **Should README.md's warning about overlap cover `read` too?** With a picture kept after the texture in one buffer of 128 MB, reading one pixel by `layout.read(arena, rect, edit arena[layout.size..])` took 28 ms. With `arena[..layout.size]` it took under 1 µs. The compiler refuses the matching `write`.
2. **Should a copy's corner have to name its layer and level?** I left `layer: 1` out of the corner in README.md's scroll. The call succeeded, and put the right eye's panel over 467,200 pixels of the left eye.
3. **Should a picture that's too long need a stride?** I wrote the graph's column (100, 0, 1, 256) from `frame[400..]`, where `frame` is a picture of the whole graph, and forgot the stride. There was no error, and the column got 256 pixels of the frame's top row.
4. **Should a block that's cut short be allowed into the middle of a texture?** With blocks of 4 by 4, `copy_to` refused a whole icon of 30 by 30 at every corner of an atlas of 256 by 256. Asking for 32 by 32 is refused too, as outside the source. A `read` of 30 by 30 and a `write` of 32 by 32 are accepted, so such a copy needs a picture in between.
