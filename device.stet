// A device's rules for laying out textures.

part of miptile

pub type PowerOfTwo = Size where it >= 1 and it.is_power_of_two()

// A tile's width and height, in blocks.
pub data TileShape { width: PowerOfTwo, height: PowerOfTwo }

pub data Device {
  page_bytes: PowerOfTwo,

  // When several of these give the same total size, the earliest is used, unless the caller prefers
  // another of them.
  tile_shapes: List<TileShape>,

  // A shape is permitted for a texture if a tile of its blocks has a size in this range.
  min_tile_bytes: Size,
  max_tile_bytes: Size,

  // A level goes in the tail if one layer of it has at most this many bytes.
  tiny_level_bytes: Size,

  // Each picture in the tail starts at a multiple of this many bytes.
  tail_alignment: PowerOfTwo,
}

// An invented device. It prefers large tiles, and then square or wide ones.
pub const headset: Device = Device {
  page_bytes: 4096,
  tile_shapes: [
    TileShape { width: 128, height: 128 },
    TileShape { width: 128, height: 64 },
    TileShape { width: 64, height: 64 },
    TileShape { width: 128, height: 32 },
    TileShape { width: 32, height: 128 },
    TileShape { width: 64, height: 32 },
    TileShape { width: 32, height: 64 },
    TileShape { width: 32, height: 32 },
    TileShape { width: 64, height: 16 },
    TileShape { width: 16, height: 64 },
    TileShape { width: 32, height: 16 },
    TileShape { width: 16, height: 32 },
    TileShape { width: 16, height: 16 },
    TileShape { width: 32, height: 8 },
    TileShape { width: 8, height: 32 },
  ],
  min_tile_bytes: 4096,
  max_tile_bytes: 16_384,
  tiny_level_bytes: 2048,
  tail_alignment: 64,
}

// Returns the size of one tile, or none if the device doesn't permit the shape for such blocks.
fn Device.tile_bytes(self, shape: TileShape, block: Block) -> Size? {
  bytes = try volume(shape.width, shape.height, block.bytes)
  if @min_tile_bytes <= bytes <= @max_tile_bytes { bytes } else { none }
}

fn Device.has_shape_for(self, block: Block) -> Bool {
  @tile_shapes.any(shape => @tile_bytes(shape, block) is not none)
}

// Whether a level with this many columns and rows of blocks belongs in the tail.
fn Device.is_tiny(self, columns: Count, rows: Count, block: Block) -> Bool {
  volume(columns, rows, block.bytes) is some(bytes) and bytes <= @tiny_level_bytes
}

// Returns the bytes in a grid of blocks, or none if that's more than a Size can hold.
fn volume(columns: Int, rows: Int, block_bytes: Int) -> Size? {
  require columns >= 1, rows >= 1, block_bytes >= 1
  claim (result is none) == (columns * rows * block_bytes > max_size)
  claim if result is some(bytes) { bytes == columns * rows * block_bytes and bytes >= 1 }

  blocks = try columns.checked_mul(rows)
  Size.of(try blocks.checked_mul(block_bytes))
}
