#!/bin/sh
# Builds the demo, and compares what it prints.
set -e

folder=$(mktemp -d)
trap 'rm -rf "$folder"' EXIT
stet build demo/main.stet -o "$folder/demo"
"$folder/demo" > "$folder/printed"
diff - "$folder/printed" <<'END'
37965824 bytes, in tiles of 16 x 64
level 0: 1832 x 1920, tiled at 0
level 1: 916 x 960, tiled at 28262400
level 2: 458 x 480, tiled at 35389440
level 3: 229 x 240, tiled at 37289984
level 4: 114 x 120, tiled at 37781504
level 5: 57 x 60, tiled at 37912576
level 6: 28 x 30, tiled at 37945344
level 7: 14 x 15, in the tail at 37961728
level 8: 7 x 7, in the tail at 37963520
level 9: 3 x 3, in the tail at 37964032
level 10: 1 x 1, in the tail at 37964160
the cursor is on pages [3941, 3942, 4056, 4057]
one of its pixels is at 16145848, and begins with 255
6 bytes on is byte 2 of pixel (511, 310)
END
