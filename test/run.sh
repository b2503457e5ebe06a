#!/bin/sh
# Runs the README's example through the built program, $PROGRAM. It starts in an empty folder.
set -eu

example=$(dirname "$0")/../example
head -c 256M /dev/urandom > snapshot
"$PROGRAM" pack snapshot "$example"/earlier-*.trace --budget 5M --out image > packed
grep -F '1,280 pages (5 MiB), with a table of 25 B' packed

# The lowest page that was needed comes right after the header.
cmp -n 4096 -i 4096:$((0x400000)) image snapshot

"$PROGRAM" restore image "$example/new.trace" > restored
grep -F 'The lazy restore saved 501.145 ms, or 97.8% of the wait.' restored

# A start that changes nothing ends with the snapshot's memory. Its trace can come from a pipe.
echo '0 read 0x3000 4096' | "$PROGRAM" restore image /dev/stdin --out memory > restored
cmp memory snapshot
