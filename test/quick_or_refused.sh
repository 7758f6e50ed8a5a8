#!/bin/sh
# Moves 10,000 small rectangles between buffers of 64 MB that share a list or an allocation. Each
# way of doing that has to take less than a second, or else be refused when it's built.
set -e
. test/support/app.sh

status=0

# Takes a line that makes the buffers, and a call that uses them.
try() {
  cat > main.stet <<END
import miptile { Block, Layout, Pixel, Rect, Texture, headset }

type Image { layout: Layout, memory: List<u8> }

fn main() {
  from = Env.args().size
  to = 1 - from
  a = Layout(Texture { width: 4096, height: 4096, block: Block { bytes: 4 }, levels: 1 }, headset)
  $1
  pixel = Rect { x: 100, y: 70, width: 1, height: 1 }
  start = Clock.monotonic()
  for i in 0..10_000 {
    glyph = Rect { x: i % 256 * 16, y: i / 256 * 16, width: 16, height: 16 }
    corner = Pixel { x: glyph.x, y: glyph.y }
    $2
    if Clock.monotonic() - start > 1s { panic("it has taken over a second") }
  }
}
END
  if stet build main.stet -o program > printed 2>&1; then
    ./program > printed 2>&1 && return
  elif grep -q 'error: edit-overlap' printed; then
    return
  fi

  echo "neither quick nor refused: $2"
  cat printed
  status=1
}

list='var memories = List.filled_by(2, n => List.filled(a.size, u8(n + 1)))'
try "$list" 'a.copy_to(memories[from], glyph, a, edit memories[to], corner)'
try "$list" 'a.write(edit memories[from], glyph, memories[to])'
try "$list" 'a.read(memories[from], glyph, edit memories[to])'

records='var all = List.filled_by(2, n => Image { layout: a, memory: List.filled(a.size, u8(n + 1)) })'
try "$records" \
  'all[from].layout.copy_to(all[from].memory, glyph, all[to].layout, edit all[to].memory, corner)'

buffer='var buffer = List.filled_by(2 * a.size, at => u8(1 + at / a.size))'
try "$buffer" 'a.copy_to(buffer, pixel, a, edit buffer[a.size..], Pixel { x: 100, y: 70 })'
try "$buffer" 'a.read(buffer, pixel, edit buffer[a.size..])'

exit $status
