#!/bin/sh
# Adds the package to a new program that says `must not panic`, and proves that program.
#
# A program in this folder wouldn't do. An importer proves the claims that it needs again, and
# takes less for granted than the package's own check does.
set -e

package=$(pwd)
folder=$(mktemp -d)
trap 'rm -rf "$folder"' EXIT
stet new "$folder/app" tool empty
cd "$folder/app"
stet add "$package" gfx/miptile

cat > src/main.stet <<'END'
must not panic

import gfx/miptile { Block, Layout, Pixel, Texture, headset }

fn main() {
  layout = Layout(Texture { width: 64, height: 64, block: Block { bytes: 4 } }, headset)
  Console.print("{layout.offset_of(Pixel { x: Env.args().size, y: 1 }) is none}")
}
END

stet prove --thorough
