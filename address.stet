// Converts between pixels and offsets in memory.

part of miptile

// x and y count the pixels of that level, from its top left corner.
pub data Pixel { x: Int, y: Int, layer: Int = 0, level: Int = 0 }

// One byte of a block. The pixel is the block's top left one.
pub data Location { pixel: Pixel, byte: Int }

// Returns the offset of the block that holds a pixel, or none if there's no such pixel.
pub fn Layout.offset_of(self, pixel: Pixel) -> Size? {
  claim (result is not none) == @has_pixel(pixel)
  claim if result is some(offset) {
    offset == @address(pixel) and offset + @texture.block.bytes <= @size
  }

  claim never panics

  level = try @find_level(pixel.layer, pixel.level)
  if not (0 <= pixel.x < level.width and 0 <= pixel.y < level.height) { return none }

  proof address_is_in_layer(self, pixel)
  block = @texture.block
  index = level.index_of(pixel.x / block.width, pixel.y / block.height)
  level.start + pixel.layer * level.layer_bytes + index * block.bytes
}

// Returns what's stored at an offset, or none if it's padding or outside the texture.
pub fn Layout.locate(self, offset: Int) -> Location? {
  claim if result is some(Location { pixel, byte }) {
    @has_pixel(pixel)
      and 0 <= byte < @texture.block.bytes
      and @address(pixel) + byte == offset
      and pixel.x % @texture.block.width == 0
      and pixel.y % @texture.block.height == 0
  }

  claim (result is not none)
    == any number in 0..@levels.size { is_held_by(@levels[number], @texture, offset) }

  claim never panics

  // The search starts at level 0, which has about three quarters of the bytes.
  number =
    try @levels.find_where(level => offset < level.start + @texture.layers * level.layer_bytes)
  level = @levels[number]
  if offset < level.start { return none }

  block = @texture.block
  in_level = offset - level.start
  in_layer = in_level % level.layer_bytes
  (column, row) = level.block_at(in_layer / block.bytes)
  proof position_leads_back(level, in_layer / block.bytes)
  if column >= level.columns or row >= level.rows { return none }

  layer = in_level / level.layer_bytes
  pixel = Pixel { x: column * block.width, y: row * block.height, layer, level: number }
  Location { pixel, byte: in_layer % block.bytes }
}

// Returns none unless the texture has both that layer and that level.
fn Layout.find_level(self, layer: Int, level: Int) -> read Level? {
  if 0 <= layer < @texture.layers { @levels.get(level) } else { none }
}

// Returns how many blocks come before this one in its layer, counting those that fill tiles out.
inline fn Level.index_of(self, column: Size, row: Size) -> Int {
  proved require tiled_index(self, column, row) <= max_size
  claim result == tiled_index(self, column, row)
  claim never panics

  column_in_tile = column & (@tile.width - 1)
  row_in_tile = row & (@tile.height - 1)
  prove row - row_in_tile == row / @tile.height * @tile.height
  prove column - column_in_tile == column / @tile.width * @tile.width
  prove tiled_index(self, column, row)
    == (row - row_in_tile) * @pitch
      + (column - column_in_tile) * @tile.height
      + row_in_tile * @tile.width
      + column_in_tile
  prove (row - row_in_tile) * @pitch >= 0
    and (column - column_in_tile) * @tile.height >= 0
    and row_in_tile * @tile.width >= 0
  tile_start = (row - row_in_tile) * @pitch + (column - column_in_tile) * @tile.height
  tile_start + row_in_tile * @tile.width + column_in_tile
}

// Returns the column and row that have this index. They may be past the level's edges.
inline fn Level.block_at(self, index: Size) -> (Int, Int) {
  proved require @pitch % @tile.width == 0 and @pitch * @tile.height <= max_size
  claim result.0 == column_at(self, index) and result.1 == row_at(self, index)
  claim never panics

  // A band is one row of tiles, and a line is one row of blocks in a tile.
  band_blocks = @pitch * @tile.height
  line = (index % band_blocks) >> @tile.width.trailing_zeros()
  tile_column = line >> @tile.height.trailing_zeros()
  prove line == index % band_blocks / @tile.width
  prove tile_column == line / @tile.height
  prove band_blocks == @pitch / @tile.width * @tile.height * @tile.width
  proof remainder_of_multiple(index, @pitch / @tile.width * @tile.height, @tile.width)
  column = tile_column * @tile.width + (index & (@tile.width - 1))
  row = index / band_blocks * @tile.height + (line & (@tile.height - 1))
  (column, row)
}
