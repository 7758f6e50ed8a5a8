// Textures and devices that are small enough to check a byte at a time.

import miptile { Block, Device, Texture, TileShape }
import random

pub data Sample { texture: Texture, device: Device }

// The device permits at least one shape. Tiles may be smaller or larger than pages, and blocks may
// lie across either.
pub fn sample(edit rng: random.Rng) -> Sample {
  block = Block { width: 1 + rng.below(3), height: 1 + rng.below(3), bytes: 1 + rng.below(5) }
  var texture = Texture {
    width: 1 + rng.below(40),
    height: 1 + rng.below(24),
    block,
    layers: 1 + rng.below(3),
  }

  if rng.below(3) == 0 { texture.levels = 1 + rng.below(texture.max_levels()) }

  var shapes = List<TileShape>()
  for _ in 0..1 + rng.below(4) {
    shapes.push(TileShape { width: 1 << rng.below(5), height: 1 << rng.below(4) })
  }

  chosen = shapes[rng.below(shapes.size)]
  permitted_bytes = chosen.width * chosen.height * block.bytes
  device = Device {
    page_bytes: 1 << rng.below(9),
    tile_shapes: shapes,
    min_tile_bytes: permitted_bytes >> rng.below(3),
    max_tile_bytes: permitted_bytes << rng.below(3),
    tiny_level_bytes: rng.below(1 << rng.below(8)),
    tail_alignment: 1 << rng.below(5),
  }

  Sample { texture, device }
}
