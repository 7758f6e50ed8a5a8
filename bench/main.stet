// Times each call on a picture for two eyes, with a plain copy of as many bytes to compare with.

import miptile { Block, Layout, Pixel, Rect, Texture, headset }
import random
import extra/timing

fn time_copies(name: Str, texture: Texture) {
  layout = Layout(texture, headset)
  whole = layout.whole(layer: 1)
  size = layout.picture_bytes(whole)
  var memory = List.filled(layout.size, u8(1)), picture = List.filled(size, u8(2))

  var rng = random.new(1)
  small_rects = timing.inputs(List.filled_by(64, _ => {
    Rect { x: 4 * rng.below(400), y: 4 * rng.below(400), width: 100, height: 100 }
  }))

  wholes = timing.inputs([whole])
  report = timing.run((edit bench) => {
    bench.time("plain copy", wholes, _ => memory[..size].copy_from(picture))
    bench.time("write an eye", wholes, rect => layout.write(edit memory, rect, picture))
    bench.time("read an eye", wholes, rect => layout.read(memory, rect, edit picture))
    bench.time("pages of an eye", wholes, rect => layout.pages(rect).size)
    bench.time("write 100 x 100", small_rects, rect => layout.write(edit memory, rect, picture))
    bench.time("read 100 x 100", small_rects, rect => layout.read(memory, rect, edit picture))
    bench.time("pages of 100 x 100", small_rects, rect => layout.pages(rect).size)
  })

  Console.print("{name}: {size} bytes an eye, tiles of {layout.tile.width} x {layout.tile.height}")
  Console.print(report.text())
}

fn time_addresses(texture: Texture) {
  layout = Layout(texture, headset)
  var rng = random.new(1)
  textures = timing.inputs([texture])
  offsets = timing.inputs(List.filled_by(1024, _ => rng.below(layout.size)))
  pixels = timing.inputs(List.filled_by(1024, _ => {
    Pixel { x: rng.below(texture.width), y: rng.below(texture.height), layer: rng.below(2) }
  }))

  report = timing.run((edit bench) => {
    bench.time("lay out", textures, each_texture => Layout(each_texture, headset).size)
    bench.time("offset_of", pixels, pixel => layout.offset_of(pixel))
    bench.time("locate", offsets, offset => layout.locate(offset))
  })

  Console.print(report.text())
}

fn main() {
  rgba = Texture { width: 1832, height: 1920, block: Block { bytes: 4 }, layers: 2 }
  time_addresses(rgba)
  time_copies("RGBA", rgba)
  time_copies("RGB", Texture { ..rgba, block: Block { bytes: 3 } })
  time_copies("gray", Texture { ..rgba, block: Block { bytes: 1 } })
  time_copies("compressed", Texture { ..rgba, block: Block { width: 4, height: 4, bytes: 16 } })
}
