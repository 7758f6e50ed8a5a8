// The textures and devices that tests share. The random ones are small enough to check a byte at a
// time.

import miptile { Block, Device, Layout, Rect, Texture, TileShape }
import random

import ./model { Model, level_sizes, model_of }

// README.md's example.
pub const two_eyes: Texture = Texture {
  width: 1832,
  height: 1920,
  block: Block { bytes: 4 },
  layers: 2,
}

// A texture and a device, with what the package and the plain version each make of them.
pub data Sample { texture: Texture, device: Device, layout: Layout, model: Model }

pub fn Sample.new(texture: Texture, device: Device, preferred_tile: TileShape? = none) -> Sample {
  model = model_of(texture, device, preferred_tile) else panic("a sample has a permitted shape")
  Sample { texture, device, layout: Layout(texture, device, preferred_tile), model }
}

// The device permits at least one shape. Tiles may be smaller or larger than pages, and blocks may
// lie across either. There may be no preferred shape, or one that's used, or one that's passed
// over.
pub fn sample(edit rng: random.Rng) -> Sample {
  block = Block { width: 1 + rng.below(3), height: 1 + rng.below(3), bytes: 1 + rng.below(5) }
  sample_with(edit rng, block)
}

pub fn sample_with(edit rng: random.Rng, block: Block) -> Sample {
  var texture = Texture {
    width: 1 + rng.below(40),
    height: 1 + rng.below(24),
    block,
    layers: 1 + rng.below(3),
  }

  if rng.below(3) == 0 { texture.levels = 1 + rng.below(texture.max_levels()) }

  var shapes = List<TileShape>()
  for _ in 0..1 + rng.below(4) { shapes.push(sample_shape(edit rng)) }

  chosen = shapes[rng.below(shapes.size)]
  permitted_bytes = chosen.width * chosen.height * block.bytes
  var device = Device {
    page_bytes: 1 << rng.below(9),
    tile_shapes: shapes,
    min_tile_bytes: permitted_bytes >> rng.below(3),
    max_tile_bytes: permitted_bytes << rng.below(3),
    tiny_level_bytes: rng.below(1 << rng.below(8)),
    tail_alignment: 1 << rng.below(5),
  }

  // Random shapes seldom tie, so a preference would seldom matter without this.
  if rng.below(2) == 0 and rng.choice(tying_shapes(texture, device)) is some(rival) {
    device.tile_shapes.insert(rng.below(shapes.size + 1), rival)
    return Sample(texture, device, rival)
  }

  preferred_tile: TileShape? = match rng.below(3) {
    0 => none
    1 => sample_shape(edit rng)
    else => shapes[rng.below(shapes.size)]
  }

  Sample(texture, device, preferred_tile)
}

// The other shapes that would take as much memory as the device's choice, if it listed them.
fn tying_shapes(texture: Texture, device: Device) -> List<TileShape> {
  usual = Layout(texture, device)
  var found = List<TileShape>()
  for width in [1, 2, 4, 8, 16] {
    for height in [1, 2, 4, 8] {
      shape = TileShape { width, height }
      with_shape = Device { ..device, tile_shapes: [shape] }
      layout = Layout(texture, with_shape) catch :no_permitted_shape { continue }
      if layout.size == usual.size and shape != usual.tile { found.push(shape) }
    }
  }

  found
}

fn sample_shape(edit rng: random.Rng) -> TileShape {
  TileShape { width: 1 << rng.below(5), height: 1 << rng.below(4) }
}

// A rectangle that's inside the texture and on its grid of blocks. It may be empty.
pub fn sample_rect(edit rng: random.Rng, texture: Texture) -> Rect {
  sizes = level_sizes(texture)
  level = if rng.below(2) == 0 { 0 } else { rng.below(sizes.size) }
  (x, width) = span(edit rng, sizes[level].0, texture.block.width)
  (y, height) = span(edit rng, sizes[level].1, texture.block.height)
  Rect { x, y, width, height, layer: rng.below(texture.layers), level }
}

fn span(edit rng: random.Rng, side: Int, block_side: Int) -> (Int, Int) {
  if rng.below(4) == 0 { return (0, side) }
  a = min(rng.below(side + 1).round_up(block_side), side)
  b = rng.below(side + 1).round_down(block_side)
  (min(a, b), (a - b).abs())
}

// Two such rectangles of one width and height, for a copy from one texture to another.
pub fn sample_rects(edit rng: random.Rng, from: Texture, to: Texture) -> (Rect, Rect) {
  loop {
    rect = sample_rect(edit rng, from)
    sizes = level_sizes(to)
    level = if rng.below(2) == 0 { min(rect.level, sizes.size - 1) } else { rng.below(sizes.size) }
    x = start_for(edit rng, rect.width, sizes[level].0, to.block.width) else continue
    y = start_for(edit rng, rect.height, sizes[level].1, to.block.height) else continue
    return (rect, Rect { ..rect, x, y, layer: rng.below(to.layers), level })
  }
}

// Any place where a span of this length has each end between blocks or at the level's edge.
fn start_for(edit rng: random.Rng, length: Int, side: Int, block_side: Int) -> Int? {
  var starts = List<Int>()
  for start in 0..=side - length {
    if [start, start + length].all(at => at % block_side == 0 or at == side) { starts.push(start) }
  }

  try rng.choice(starts)
}

pub fn noise(edit rng: random.Rng, size: Size) -> List<u8> {
  List.filled_by(size, _ => u8(rng.below(256)))
}
