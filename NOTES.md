# Notes

## Open questions about the spec
- **Is the tile shape chosen for each level, or once?** Once for the whole texture, since the spec speaks of "the" shape with the smallest total size.
- **Who shares the tail?** All the tiny levels of all the layers, so a texture has at most one.
- **What are the device's rules?** The spec gives none, so the caller passes them as a `Device`, and `headset` is an invented one.
- **What if a rectangle cuts through a pixel block?** It's refused. Writing the whole block would change pixels outside the rectangle. `read`, `pages` and `picture_bytes` refuse it too, so that all four calls take the same rectangles, though they could safely round it out to whole blocks.
- **Should an empty rectangle always be accepted?** It's checked like any other: it has to be inside its level and on the block grid, and a copy still needs the whole memory and a stride as long as its row. Skipping those checks would spare a caller that clips rectangles, but hide a wrong buffer until a later call.
- **Should `pages` have a limit?** It has none, so a whole texture of 4 TB gives a list of 8 GB. It could return ranges of pages instead, or refuse a list over a size that the caller gives.

## Rules that must always hold
1. No two pixel blocks share a byte, even at odd sizes, and every block lies inside the texture's memory.
2. A pixel's offset leads back to that pixel's block, and padding leads to no block.
3. Updating a rectangle stores all of it and changes nothing outside it. An update that's refused changes nothing at all.
4. The pages listed for a rectangle are exactly those that it touches.
5. The tile shape is one that the device permits, and no permitted shape would take less memory.

## Other rules
- An empty rectangle that's accepted copies nothing and touches no page.
- Memory and pictures may be longer than they need to be. The extra bytes are left alone.
