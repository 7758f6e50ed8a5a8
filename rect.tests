import random

import ./tests/samples { Sample, sample, sample_rect }

// The claims allow a rectangle to be cut up in any way, even into single blocks.
test "a row is only cut where its next block is somewhere else in memory" (seed: u64) {
  var rng = random.new(seed)
  Sample { texture, device, preferred_tile } = sample(edit rng)
  layout = Layout(texture, device, preferred_tile)
  block = texture.block
  rect = sample_rect(edit rng, texture)
  area = layout.area_of(rect)
  for rows in area.row_spans() {
    for columns in area.column_spans() {
      patch = area.patch(rows, columns)
      next = Pixel {
        x: columns.end * block.width,
        y: rows.start * block.height,
        layer: rect.layer,
        level: rect.level,
      }

      if columns.end < area.right {
        expect layout.offset_of(next) != patch.offset + patch.row_bytes
      }
    }
  }
}

// Returns how many patches a whole level is cut into, with tiles of 32 by 32.
fn patch_count(width: Int, height: Int) -> Int {
  device = Device { ..headset, tile_shapes: [TileShape { width: 32, height: 32 }] }
  layout = Layout(Texture { width, height, block: Block { bytes: 4 } }, device)
  area = layout.area_of(layout.whole())
  area.row_spans().count() * area.column_spans().count()
}

// There's a patch for each tile, unless the level is one tile wide or is in the tail.
test patch_count {
  96, 64  => 6
  33, 33  => 4
  32, 320 => 1
  100, 5  => 1
}
