# miptile
Lays out a texture's layers and mip levels in memory tiles. SPEC.md says what it's for.
