// Times each call on a picture for two eyes, with a plain copy of as many bytes to compare with.

import miptile { Block, Layout, Pixel, Rect, Texture, headset }
import random
import extra/timing

fn time_copies(name: Str, texture: Texture) {
  layout = Layout(texture, headset)
  whole = layout.whole(layer: 1)
  size = layout.picture_bytes(whole)
  var memory = List.filled(layout.size, u8(1)), picture = List.filled(size, u8(2))

  var rng = random.new(1)
  small_rects = timing.inputs(List.filled_by(64, _ => {
    Rect { x: 4 * rng.below(400), y: 4 * rng.below(400), width: 100, height: 100 }
  }))

  wholes = timing.inputs([whole])
  report = timing.run((edit bench) => {
    bench.time("plain copy", wholes, _ => memory[..size].copy_from(picture))
    bench.time("write an eye", wholes, rect => layout.write(edit memory, rect, picture))
    bench.time("read an eye", wholes, rect => layout.read(memory, rect, edit picture))
    bench.time("pages of an eye", wholes, rect => layout.pages(rect).size)
    bench.time("write 100 x 100", small_rects, rect => layout.write(edit memory, rect, picture))
    bench.time("read 100 x 100", small_rects, rect => layout.read(memory, rect, edit picture))
    bench.time("pages of 100 x 100", small_rects, rect => layout.pages(rect).size)
  })

  Console.print("{name}: {size} bytes an eye, tiles of {layout.tile.width} x {layout.tile.height}")
  Console.print(report.text())
  time_direct_copies(texture)
}

// Reading an eye out and writing it back is what a direct copy has to beat.
fn time_direct_copies(texture: Texture) {
  layout = Layout(texture, headset)
  block = texture.block
  eye = layout.whole()
  var memory = List.filled(layout.size, u8(1)), other = List.filled(layout.size, u8(2))
  var picture = List.filled(layout.picture_bytes(eye), u8(3))

  origin = Pixel { x: 0, y: 0 }
  other_eye = Pixel { ..origin, layer: 1 }
  right = Pixel { ..origin, x: block.width }
  below = Pixel { ..origin, y: block.height }
  narrower = Rect { ..eye, width: eye.width - block.width }
  shorter = Rect { ..eye, height: eye.height - block.height }
  moves = [
    ("an eye to the other", eye, other_eye),
    ("scroll right", narrower, right),
    ("scroll left", narrower.moved_to(right), origin),
    ("scroll down", shorter, below),
    ("scroll up", shorter.moved_to(below), origin),
  ]

  eyes = timing.inputs([eye])
  report = timing.run((edit bench) => {
    bench.time("read and write back", eyes, rect => {
      layout.read(memory, rect, edit picture)
      layout.write(edit memory, rect.moved_to(other_eye), picture)
    })

    bench.time("an eye to another texture", eyes, rect => {
      layout.copy_to(memory, rect, layout, edit other, other_eye)
    })

    for (name, source, corner) in moves {
      bench.time(
        name,
        timing.inputs([source]),
        rect => layout.copy_within(edit memory, rect, corner),
      )
    }
  })

  Console.print(report.text())
}

fn time_addresses(texture: Texture) {
  layout = Layout(texture, headset)
  var rng = random.new(1)
  textures = timing.inputs([texture])
  offsets = timing.inputs(List.filled_by(1024, _ => rng.below(layout.size)))
  pixels = timing.inputs(List.filled_by(1024, _ => {
    Pixel { x: rng.below(texture.width), y: rng.below(texture.height), layer: rng.below(2) }
  }))

  report = timing.run((edit bench) => {
    bench.time("lay out", textures, each_texture => Layout(each_texture, headset).size)
    bench.time("offset_of", pixels, pixel => layout.offset_of(pixel))
    bench.time("locate", offsets, offset => layout.locate(offset))
  })

  Console.print(report.text())
}

fn main() {
  rgba = Texture { width: 1832, height: 1920, block: Block { bytes: 4 }, layers: 2 }
  time_addresses(rgba)
  time_copies("RGBA", rgba)
  time_copies("RGB", Texture { ..rgba, block: Block { bytes: 3 } })
  time_copies("gray", Texture { ..rgba, block: Block { bytes: 1 } })
  time_copies("compressed", Texture { ..rgba, block: Block { width: 4, height: 4, bytes: 16 } })
}
