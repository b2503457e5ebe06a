#!/bin/sh
# Packs and restores 5 GiB with the built program, $PROGRAM, so that sizes and addresses pass 2^32.
# It starts in an empty folder, and needs 5 GiB of disk and as much memory.
set -eu
trap 'rm -f image' EXIT

truncate -s $((0x13ffffff8)) snapshot
printf lastpage >> snapshot
echo '0 read 0x13ffffff8 8' > trace
"$PROGRAM" pack snapshot trace --out image > packed
"$PROGRAM" restore image trace > restored
grep -Fx 'checksum of the bytes that the process read: 537efc5e' restored

# The last page is the batch, so it comes right after the header.
printf x | dd of=image bs=1 seek=4096 conv=notrunc status=none
status=0
"$PROGRAM" restore image trace 2> refused || status=$?
test "$status" = 1
grep -Fx 'lazy-restore: image: the page at 0x13ffff000 is damaged' refused
