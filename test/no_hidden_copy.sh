#!/bin/sh
# Tries each call that takes two buffers with each way of holding them, and asks the compiler what
# the caller would copy. A call may be refused, but one that builds mustn't copy a buffer.
#
# The package's claims can't say this, since such a copy is made before the call begins.
#
# To cover another way of holding two buffers, add a `try` line at the bottom. Only if README.md is
# to recommend it does it need timing too, in shared_buffers.stet.
set -e
. test/support/app.sh

calls='layout.write(edit TO, rect, FROM)
layout.read(FROM, rect, edit TO)
layout.copy_to(FROM, rect, layout, edit TO, corner)'

# A new function that edits one buffer and takes another has to be added to those.
for name in $(cat "$package"/*.stet | tr '\n' ' ' | grep -oE 'pub (inline |simd )?fn [^{]*' |
  grep 'edit ' | grep -E 'u8.*u8' | sed -E 's/^[^(]*[ .]([a-z0-9_]+)[<(].*/\1/')
do
  echo "$calls" | grep -qF ".$name(" || { echo "$name is never tried"; exit 1; }
done

# Prints `lent`, `copied` or `refused` for a statement, or else what stopped the compiler.
outcome() {
  cat > main.stet <<END
import miptile { Layout, Pixel, Rect }

type Image { layout: Layout, memory: List<u8>, picture: List<u8> }

type Buffers {
  first: List<u8>,
  second: List<u8>,
  list: List<List<u8>>,
  images: List<Image>,
  array: [List<u8>; 2],
  boxes: List<Box<List<u8>>>,
  map: Map<Int, List<u8>>,
  queue: Deque<List<u8>>,
  frozen: Frozen<List<u8>>,
}

fn Buffers.call(edit self, layout: Layout, rect: Rect, corner: Pixel, i: Int, j: Int) {
  $1
}

fn main() {}
END
  if stet check main.stet --copies > printed 2>&1; then
    if grep -q '‹copy›' printed; then echo copied; else echo lent; fi
  elif grep -q 'error: edit-overlap' printed; then
    echo refused
  else
    cat printed
  fi
}

status=0

# Takes the outcomes that are right, and a statement.
try_statement() {
  found=$(outcome "$2")
  case " $1 " in
    *" $found "*) ;;
    *) echo "$2: $found"; status=1 ;;
  esac
}

# Tries each of the calls. Takes the outcomes that are right, the buffer that's read and the one
# that's edited. If there's a fourth argument, it's a statement that has the call in place of CALL.
try() {
  while read -r call; do
    call=$(echo "$call" | sed "s/FROM/$2/; s/TO/$3/")
    try_statement "$1" "$(echo "${4:-CALL}" | sed "s/CALL/$call/")"
  done <<END
$calls
END
}

# Stet can see that these are apart, so they have to build.
try lent '@first' '@second'
try lent '@list[0]' '@list[1]'
try lent '@list[i]' '@list[i + 1]'
try lent '@list[..j][i]' '@list[j]'
try lent '@list[i]' '@second'
try lent '@images[0].memory' '@images[1].memory'
try lent '@images[i].picture' '@images[j].memory'
try lent '@first[..i]' '@first[i..]'
try lent '@first[i..]' '@first[..i]'
try lent '@first[..j][i..]' '@first[j..]'
try lent '@first[i..]' '@first[..i][j..]'
try lent '@map[i]' '@second'
try lent '@frozen' '@second'
try lent 'if i < j { @first } else { @list[0] }' '@second'
try lent 'List.filled(i, u8(0))' '@second'
try lent from to '@list.edit_two(i, j, (from, to) => CALL)'
try lent from.memory to.memory '@images.edit_two(i, j, (from, to) => CALL)'
try lent from to '@map.edit_two(i, j, (from, to) => CALL)'
try lent from to '@first.edit_split(i, (from, to) => CALL)'

# The caller may ask for a copy, which isn't marked as an automatic one.
try lent 'copy @list[i]' '@list[j]'
try lent 'copy @first' '@first'

# These may overlap, as far as Stet can see.
try 'lent refused' '@list[i]' '@list[j]'
try 'lent refused' '@list[i]' '@list[j]' 'if i != j { CALL }'
try 'lent refused' '@list[0]' '@list[j]'
try 'lent refused' '@list[i][..i]' '@list[j]'
try 'lent refused' '@list.get(i) else return' '@list[j]'
try 'lent refused' from '@list[j]' 'if @list.get(i) is some(from) { CALL }'
try 'lent refused' '@images[i].memory' '@images[j].memory'
try 'lent refused' '@array[i]' '@array[j]'
try 'lent refused' '@boxes[i]' '@boxes[j]'
try 'lent refused' '@map[i]' '@map[j]'
try 'lent refused' '@queue[i]' '@queue[j]'
try 'lent refused' 'if i < j { @first } else { @second }' '@second'
try 'lent refused' '@first' '@first'
try 'lent refused' '@first' '@first[i..]'
try 'lent refused' '@first[i..]' '@first'

# The layouts may come from the same records as the memories.
try_statement lent '@images.edit_two(i, j, (from, to) =>
    from.layout.copy_to(from.memory, rect, to.layout, edit to.memory, corner))'
try_statement 'lent refused' '@images[i].layout.copy_to(
    @images[i].memory, rect, @images[j].layout, edit @images[j].memory, corner,
  )'

exit $status
