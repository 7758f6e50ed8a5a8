// Lays out a texture's layers and mip levels in memory tiles.

pub module

part texture, device, layout, address, rect, copying, pages, rules, laws, lemmas
