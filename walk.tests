import random

import ./tests/samples { Sample, sample, sample_rect, sample_rects, sample_with }

// The claims allow a rectangle to be cut up in any way, even into single blocks.
test "a row is only cut where its next block is somewhere else in memory" (seed: u64) {
  var rng = random.new(seed)
  Sample { texture, layout, .. } = sample(edit rng)
  block = texture.block
  rect = sample_rect(edit rng, texture)
  area = layout.area_of(rect)
  for rows in area.row_spans() {
    for columns in area.column_spans() {
      patch = area.patch(rows, columns)
      next = Pixel {
        x: columns.end * block.width,
        y: rows.start * block.height,
        layer: rect.layer,
        level: rect.level,
      }

      if columns.end < area.right {
        expect layout.offset_of(next) != patch.offset + patch.row_bytes
      }
    }
  }
}

// Returns how many patches a whole level is cut into, with tiles of 32 by 32.
fn patch_count(width: Int, height: Int) -> Int {
  device = Device { ..headset, tile_shapes: [TileShape { width: 32, height: 32 }] }
  layout = Layout(Texture { width, height, block: Block { bytes: 4 } }, device)
  area = layout.area_of(layout.whole())
  area.row_spans().count() * area.column_spans().count()
}

// There's a patch for each tile, unless the level is one tile wide or is in the tail.
test patch_count {
  96, 64  => 6
  33, 33  => 4
  32, 320 => 1
  100, 5  => 1
}

// Whether the block in this column comes straight after the one before it, in a rectangle's top
// row.
fn is_joined(layout: Layout, rect: Rect, column: Int) -> Bool {
  block = layout.texture.block
  pixel = Pixel { x: column * block.width, y: rect.y, layer: rect.layer, level: rect.level }
  before = layout.offset_of(Pixel { ..pixel, x: pixel.x - 1 }) else panic("it's in the picture")
  layout.offset_of(pixel) == before + block.bytes
}

// The claims allow a rectangle to be cut up in any way, even into single blocks.
test "a row is only cut where its next block is somewhere else, on either side" (seed: u64) {
  var rng = random.new(seed)
  Sample { texture, layout, .. } = sample(edit rng)
  other = sample_with(edit rng, texture.block)
  (rect, to_rect) = sample_rects(edit rng, texture, other.texture)
  from = layout.area_of(rect)
  to = other.layout.area_of(to_rect)
  if from.is_empty() { return }
  for columns in PairedCuts(from.column_spans(), to.column_spans(), each(false, true)) {
    if columns.from.start > from.left {
      expect not is_joined(layout, rect, columns.from.start)
        or not is_joined(other.layout, to_rect, columns.to.start)
    }
  }
}

// A walk down all its rows of tiles would end too, so the claims don't rule that out.
test "an empty rectangle isn't walked, however tall it is" {
  texture = Texture { width: 256, height: 1 << 46, block: Block { bytes: 4 }, levels: 1 }
  layout = Layout(texture, headset)
  area = layout.area_of(Rect { ..layout.whole(), width: 0 })
  var cuts = PairedCuts(area.row_spans(), area.row_spans(), each(false, true))
  expect cuts.next() is none
}
