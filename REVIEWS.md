# Reviews

## 2027-01-09, at 58fe3d0
**No bug found.**

### What I tried
- An importer's optimized build against a separate model in Python, written for this review: 40,000 layouts and about 1.25 million calls in all, with the same answers and errors. They had the headset and random devices, ties and preferences, sides and blocks of up to 2^56, the largest and smallest Ints as coordinates, empty rectangles, blocks cut short, overlapping copies, and buffers and strides that were a byte short. Bytes were only copied in textures of up to 3 MB.
- README.md's three examples, `stet release` and slow/importer.sh, which all work. bench/main.stet's times are close to those in README.md.
- Changing or forging a `Layout` from an importer, which the compiler refuses.
- Changing a texture's tiles in place, by giving `copy_to` one memory as both of its arguments. The pixel that I followed arrived, but see 1.

### For the owner to decide
None of these breaks a rule, but each could hurt a user. All use the headset. The graph is 512 by 256, with 4-byte pixels and one level.

1. **Should `copy_to` be safe from memories that overlap?** Stet silently copies the whole source argument before such a call. With two textures of 64 MB in one `arena`, copying one pixel by `a.copy_to(arena, rect, b, edit arena[a.size..], corner)` took 26 ms. With `arena[..a.size]` as the source it took under 1 µs. The first is a natural call, since a memory may be longer than it needs to be, and `stet check` gives no warning. README.md said that neither form of copy allocates, and now names this case.
2. **Should a preference be dropped with no error?** These are the open questions in NOTES.md. Preferring 16 by 64, the graph with every level gets 32 by 32, so a column touches 8 pages and not 4, to save 1.2% of the memory. Every level is the default. At 512 by 200 with one level it gets 64 by 16, a wide tile, and a column touches 13 pages and not 4, to save 19%.
3. **Should a value that's out of range be an error, and not a panic?** A width of 0, a preferred shape of 24 by 24 and a negative stride each stopped the caller's program as it built the value. So a preference read from a setting can crash a program, though any other shape that the device lacks is passed over.
4. **Should a memory be tied to its layout?** I wrote 1, 2, 3, 4 to the graph's pixel (100, 70) with 16 by 64 preferred, and read it with no preference. That gave four zeros and no error. A preference never changes the size, so `short_memory` can't catch this.
5. **Should memory that's off a page boundary be allowed for?** With the graph's memory 16 bytes into a buffer, a write to pixel (63, 15) lists page 0, and changes the buffer's bytes from 4108 on, which are in its page 1. A caller that sent the buffer's own pages would miss the update.
6. **Should `pages` have a limit?** For the whole of a texture of 2^20 by 2^20 4-byte pixels, which is laid out at once, it took 10 s and 8 GB.
