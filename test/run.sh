#!/bin/sh
# Tries the built program, $PROGRAM, on real files. It runs in an empty folder.
set -eu

head -c 65536 /dev/urandom > snapshot
echo '0 read 0x3000 4096' > start.trace
"$PROGRAM" pack snapshot start.trace --out image

# The page that was read comes right after the header.
cmp -n 4096 -i 4096:12288 image snapshot

"$PROGRAM" restore image start.trace --out memory
cmp memory snapshot
