#!/bin/sh
# Adds the package to a new program, and proves that none of its calls can panic or hang there.
#
# A program in this folder wouldn't do. An importer proves the claims that it needs again, and
# takes less for granted than the package's own check does.
#
# Most of its time goes to `stet add`, which proves the whole package whatever the program calls. So
# cutting the program into parts wouldn't help. Keep it in test/, since nothing else checks this.
set -e

package=$(pwd)
folder=$(mktemp -d)
trap 'rm -rf "$folder"' EXIT
stet new "$folder/app" tool empty
cd "$folder/app"
stet add "$package" gfx/miptile

cat > src/main.stet <<'END'
must not panic
must terminate

import gfx/miptile { Block, Count, Layout, Pixel, Rect, Texture, headset }

// An offset is safe to use as an index.
fn first_byte(layout: Layout, memory: [u8], pixel: Pixel) -> u8? {
  require memory.size >= layout.size

  memory[try layout.offset_of(pixel)]
}

// So is each of the listed pages.
fn print_pages(layout: Layout, memory: [u8], rect: Rect) {
  require memory.size >= layout.size

  for page in layout.pages(rect) {
    proof miptile.listed_pages_are_in_memory(layout, rect, page)
    Console.print("{memory[page * layout.page_bytes..(page + 1) * layout.page_bytes].size}")
  }
}

fn main() {
  unknown = Count.of(Env.args().size) else return
  texture = Texture { width: unknown, height: 64, block: Block { bytes: unknown } }
  layout = Layout.new(texture, headset)
  rect = layout.whole(level: texture.max_levels() - unknown)
  var memory = List.filled(layout.size, u8(0))
  var picture = List.filled(layout.picture_bytes(rect), u8(1))
  layout.write(edit memory, rect, picture)
  layout.read(memory, rect, edit picture, unknown)
  corner = Pixel { x: unknown, y: -unknown, layer: unknown, level: unknown }
  other = Layout.new(texture, headset, preferred_tile: headset.tile_shapes.get(unknown))
  layout.copy_to(memory, rect, other, edit picture, corner)
  layout.copy_within(edit memory, rect, corner)
  print_pages(layout, memory, rect.moved_to(corner))
  print_pages(layout, memory, rect)
  if layout.locate(unknown) is some(found) {
    Console.print("{first_byte(layout, memory, found.pixel) is none}")
  }
}
END

# A call that's added to the package has to be added to that program too.
for name in $(sed -nE 's/^pub (inline |simd )?fn ([A-Za-z]+\.)?([a-z0-9_]+).*/\3/p' "$package"/*.stet)
do
  grep -qF ".$name(" src/main.stet || { echo "the importer never calls $name"; exit 1; }
done

stet prove --thorough
