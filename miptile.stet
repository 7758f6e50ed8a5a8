// Lays out a texture's layers and mip levels in memory tiles.
//
// `Layout(texture, device)` chooses a tile shape and places every level. Its methods then convert
// between pixels and offsets, write and read rectangles in memories that you own, copy them from
// one tiled place to another, and list the pages that they touch.

pub module

must not panic

part texture, device, layout, address, rect, walk, rows, picture, direct_copy, pages

// These say what's proved, along with the claims of each public function.
part layout_rules, rect_rules, direct_rules, laws

// These are only the steps of the proofs.
part layout_lemmas, rect_lemmas, walk_lemmas, patch_lemmas
part picture_lemmas, direct_lemmas, overlap_lemmas, page_lemmas
