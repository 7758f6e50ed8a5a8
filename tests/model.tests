// A slow, plain version of the layout, which lists what each byte of memory holds. It works out no
// addresses, and calls none of the package's functions.

import miptile { Block, Device, Rect, Texture, TileShape }

// One byte of the block whose top left pixel is at x and y.
pub data Owner { layer: Int, level: Int, x: Int, y: Int, byte: Int }

pub fn Owner.is_in(self, rect: Rect) -> Bool {
  @layer == rect.layer
    and @level == rect.level
    and rect.x <= @x < rect.x + rect.width
    and rect.y <= @y < rect.y + rect.height
}

// Padding has no owner.
pub data Model { tile: TileShape, owners: List<Owner?> }

// Tries every permitted shape. Of the smallest, it keeps the preferred one, or else the first.
pub fn model_of(texture: Texture, device: Device, preferred_tile: TileShape?) -> Model? {
  permitted = device.tile_shapes.filter(shape => {
    bytes = shape.width * shape.height * texture.block.bytes
    device.min_tile_bytes <= bytes <= device.max_tile_bytes
  })

  models = permitted.map(tile => Model { tile, owners: owners_with(texture, device, tile) })
  try models.min_by(model => (model.owners.size, model.tile != preferred_tile))
}

// The width and height of each level, in pixels.
pub fn level_sizes(texture: Texture) -> List<(Int, Int)> {
  var sizes = List<(Int, Int)>(), width: Int = texture.width, height: Int = texture.height
  loop {
    sizes.push((width, height))
    if sizes.size == texture.levels or (width == 1 and height == 1) { return sizes }
    (width, height) = (max(width / 2, 1), max(height / 2, 1))
  }
}

fn owners_with(texture: Texture, device: Device, tile: TileShape) -> List<Owner?> {
  block = texture.block
  var owners = List<Owner?>()
  for level, (width, height) in level_sizes(texture) {
    bytes = width.ceil_div(block.width) * height.ceil_div(block.height) * block.bytes
    is_tiny = bytes <= device.tiny_level_bytes
    for layer in 0..texture.layers {
      if is_tiny { pad(edit owners, device.tail_alignment) }
      for (x, y) in corners(width, height, block, if is_tiny { none } else { tile }) {
        for byte in 0..block.bytes {
          owners.push(
            if x < width and y < height { Owner { layer, level, x, y, byte } } else { none }
          )
        }
      }

      if is_tiny { pad(edit owners, device.tail_alignment) }
    }
  }

  pad(edit owners, tile.width * tile.height * block.bytes)
  pad(edit owners, device.page_bytes)
  owners
}

// The top left pixel of each block in a picture, in the order that they're stored. With tiles, that
// includes the blocks that only fill a tile out.
fn corners(width: Int, height: Int, block: Block, tile: TileShape?) -> List<(Int, Int)> {
  step_x = if tile is some(shape) { shape.width * block.width } else { width }
  step_y = if tile is some(shape) { shape.height * block.height } else { height }
  var found = List<(Int, Int)>()
  for top in 0..height by step_y {
    for left in 0..width by step_x {
      for y in top..top + step_y by block.height {
        for x in left..left + step_x by block.width { found.push((x, y)) }
      }
    }
  }

  found
}

fn pad(edit owners: List<Owner?>, step: Int) {
  while owners.size % step != 0 { owners.push(none) }
}

// What a direct copy leaves in the destination's memory. Each byte that the destination rectangle
// owns comes from the source's byte that's as far from its own rectangle's corner.
pub fn Model.copied(
  self,
  memory: [u8],
  rect: Rect,
  to: Model,
  to_memory: [u8],
  to_rect: Rect,
) -> List<u8> {
  var picture = Map<(Int, Int, Int), u8>()
  for offset, owner in @owners {
    if owner is some(held) and held.is_in(rect) { picture[held.place_in(rect)] = memory[offset] }
  }

  var after = copy to_memory
  for offset, owner in to.owners {
    if owner is some(held) and held.is_in(to_rect) {
      after[offset] = picture.get(held.place_in(to_rect)) else panic("the source has that block")
    }
  }

  after
}

fn Owner.place_in(self, rect: Rect) -> (Int, Int, Int) { (@x - rect.x, @y - rect.y, @byte) }
