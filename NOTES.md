# Notes

## Open questions about the spec
1. Is it right to refuse the few quick calls that the compiler can't tell from slow ones? The ticket on shared buffers asks both that no call is silently slow, and that every quick way still builds. Where those clash, the first wins (rule 9), so these are refused:
   - A small picture in the same list as the memory, picked as the program runs. Its hidden copy is small. `copy buffers[from]` or `edit_two` builds.
   - Calls whose hidden copy only an optimized build would leave out: indexes in local variables that are set to 0 and 1, `lists[i][0]` with `edit lists[j][1]`, entries found by a place function, and two `if`s that swap a front and a back buffer. For those, write the numbers or a `const`, use `edit_two`, or put the call in each branch.

## Rules that must always hold
1. No two pixel blocks share a byte, even at odd sizes or with a preferred tile shape, and every block lies inside the texture's memory.
2. A pixel's offset leads back to that pixel's block, and padding leads to no block, with or without a preference.
3. Updating a rectangle stores all of it and changes nothing outside it. An update that's refused changes nothing at all.
4. The pages listed for a rectangle are exactly those that it touches. So those of a direct copy's destination include every page that the copy changes.
5. The tile shape is one that the device permits, and no permitted shape would take less memory, whatever the caller prefers.
6. After a direct copy, every block of the destination holds what the matching block of the source held before it, even where they overlap.
7. A direct copy changes no byte outside the destination rectangle, padding included, and a refused copy changes nothing.
8. A texture that's laid out with no preference has every byte where it was before preferences were added.
9. A write, a read or a direct copy never silently takes time or spare memory that grows with its buffers and not with its rectangle. A call whose two buffers might overlap doesn't build, unless the caller writes `copy`. The package can't stop a copy that the caller's own code makes on the way to the call, and README.md lists those.

## Other rules
- The tile shape is chosen once for the whole texture, and not for each level.
- A caller may prefer one tile shape for a texture. It's used just when it's one of the device's shapes, is permitted for the texture's blocks, and ties for the least memory. Otherwise the texture is laid out as if there were no preference.
- A preference never changes a texture's size, which levels are in its tail, or whether and why it's refused.
- Every call refuses a rectangle that cuts a block, even one that could safely round it out to whole blocks.
- An empty rectangle is checked like any other: it has to be inside its level and on the block grid, and a copy still needs the whole memory and a stride as long as its row. If it's accepted, it copies nothing and touches no page.
- A list of pages has no limit, so a whole texture of 4 TB gives a list of 8 GB.
- Memory and pictures may be longer than they need to be. The extra bytes are left alone. With no stride, a picture has no gap between rows, however long it is.
- A direct copy goes between any layers and levels, of one texture or of two whose blocks have the same width, height and bytes. Nothing is scaled, clipped or converted.
- A direct copy's two rectangles are each checked in their own level. So a block that a level's edge cuts short can only go where the destination's edge cuts it equally short, and all its bytes are copied.
- A direct copy's error is the first of these that applies: the blocks differ, the source is outside or cuts a block, the destination is outside or cuts a block, the source's memory is short, the destination's memory is short. Within one texture there's just one memory to be short.
- A direct copy goes in long runs, and needs no spare memory that grows with the rectangle.
