#!/bin/sh
# Runs each example in README.md as it's shown there, apart from the import's scope. It has to be a
# whole program, print what the comments on its `Console.print` lines say, and make no hidden copy
# of a buffer.
set -e
. test/support/app.sh

awk -v folder="$folder" '
  /^```/ { example = /^```stet/ ? folder "/example_" NR : ""; next }
  example { print > example }
' "$package/README.md"

for example in "$folder"/example_*; do
  echo "the example at line ${example##*_}"
  sed 's|^import gfx/miptile|import miptile|' "$example" > main.stet
  stet build main.stet -o program
  ./program > printed
  sed -n 's|^ *Console\.print(.*)  // ||p' main.stet | diff - printed

  # A layout is small, whatever the size of its texture.
  stet check main.stet --copies > copies 2>&1
  if sed 's/‹copy› layout//g' copies | grep '‹copy›'; then exit 1; fi
done
