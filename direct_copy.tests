import random

import ./tests/samples { Sample, sample, sample_rects, sample_with }

// Whether the block in this column comes straight after the one before it, in a rectangle's top
// row.
fn is_joined(layout: Layout, rect: Rect, column: Int) -> Bool {
  block = layout.texture.block
  pixel = Pixel { x: column * block.width, y: rect.y, layer: rect.layer, level: rect.level }
  before = layout.offset_of(Pixel { ..pixel, x: pixel.x - 1 }) else panic("it's in the picture")
  layout.offset_of(pixel) == before + block.bytes
}

// The claims allow a rectangle to be cut up in any way, even into single blocks.
test "a row is only cut where its next block is somewhere else, on either side" (seed: u64) {
  var rng = random.new(seed)
  Sample { texture, device, preferred_tile } = sample(edit rng)
  other = sample_with(edit rng, texture.block)
  layout = Layout(texture, device, preferred_tile)
  to_layout = Layout(other.texture, other.device, other.preferred_tile)
  (rect, to_rect) = sample_rects(edit rng, texture, other.texture)
  from = layout.area_of(rect)
  to = to_layout.area_of(to_rect)
  if from.is_empty() { return }
  for columns in PairedCuts(from.column_spans(), to.column_spans(), each(false, true)) {
    if columns.from.start > from.left {
      expect not is_joined(layout, rect, columns.from.start)
        or not is_joined(to_layout, to_rect, columns.to.start)
    }
  }
}

// A walk down all its rows of tiles would end too, so the claims don't rule that out.
test "an empty rectangle isn't walked, however tall it is" {
  texture = Texture { width: 256, height: 1 << 46, block: Block { bytes: 4 }, levels: 1 }
  layout = Layout(texture, headset)
  area = layout.area_of(Rect { ..layout.whole(), width: 0 })
  var cuts = PairedCuts(area.row_spans(), area.row_spans(), each(false, true))
  expect cuts.next() is none
}
