# Notes

## Rules that must always hold
1. No two pixel blocks share a byte, even at odd sizes, and every block lies inside the texture's memory.
2. A pixel's offset leads back to that pixel's block, and padding leads to no block.
3. A write or a direct copy stores all of its rectangle, and changes no byte outside it, padding included. One that's refused changes nothing at all.
4. After a direct copy, every block of the destination holds what the matching block of the source held before it, even where they overlap.
5. The pages listed for a rectangle are exactly those that it touches, so they include every page that a write or a direct copy to it changes.
6. The tile shape is one that the device permits, and no permitted shape would take less memory. A caller's preference only settles a tie, so it never changes a texture's size, which levels are in its tail, or whether and why it's refused.
7. A write, a read or a direct copy never silently takes time or spare memory that grows with its buffers and not with its rectangle. So a call whose two buffers might overlap doesn't build unless the caller writes `copy`, even if it would have been quick. The package can't stop a copy that the caller's own code makes on the way to the call.

## Other rules
- An empty rectangle is checked like any other: it has to be inside its level and on the block grid, the memory has to be whole, and a stride has to be as long as its row. If it's accepted, it changes nothing and touches no page.
- Memory and pictures may be longer than they need to be, and the extra bytes are left alone. With no stride, a picture has no gap between rows, however long it is.
