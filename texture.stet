// What a texture is, before any device has a say in where its bytes go.

part of miptile

// The largest value of a `Size`, and so the most bytes that a texture can take.
const max_size = 1 << 56

pub type Count = Size where it >= 1

// The smallest piece of a picture that's stored by itself. Plain RGBA is 1 by 1 pixels in 4 bytes,
// and a compressed format might be 6 by 5 pixels in 16.
pub data Block { width: Count = 1, height: Count = 1, bytes: Count }

// The width and height are those of level 0, in pixels. Each further level is half as wide and half
// as high, rounded down but never below 1. With no count of levels, they go on down to 1 by 1.
pub data Texture {
  width: Count,
  height: Count,
  block: Block,
  layers: Count = 1,
  levels: Count? = none,
}

// A side is at most 2^56 pixels, so it can be halved at most 56 times.
pub type LevelCount = Int where 1 <= it <= 57
type LevelNumber = Int where 0 <= it < 57

// Returns the number of levels that it takes to get down to one pixel.
pub fn Texture.max_levels(self) -> LevelCount {
  claim result == full_chain(self)

  side = max(@width, @height)
  proof bits_count_levels(side, side.bit_width())
  side.bit_width()
}

// Returns a level's width and height in pixels.
fn Texture.pixels_at(self, level: LevelNumber) -> (Count, Count) {
  (max(@width >> level, 1), max(@height >> level, 1))
}

// Returns a level's columns and rows of blocks. A block that hangs over the edge still counts.
fn Texture.blocks_at(self, level: LevelNumber) -> (Count, Count) {
  (width, height) = @pixels_at(level)
  (width.ceil_div(@block.width), height.ceil_div(@block.height))
}
