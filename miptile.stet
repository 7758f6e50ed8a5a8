// Lays out a texture's layers and mip levels in memory tiles.
//
// `Layout(texture, device)` chooses a tile shape and places every level. Its methods then convert
// between pixels and offsets, copy rectangles in, out of and between memories that you own, and
// list the pages that a rectangle touches.

pub module

must not panic

part texture, device, layout, address, rect, walk, rows, copying, direct_copy, pages

// These are only for proofs.
part rules, rect_rules, direct_rules, laws
part lemmas, rect_lemmas, patch_lemmas, walk_lemmas
part copy_lemmas, direct_lemmas, overlap_lemmas, page_lemmas
