#!/bin/sh
# Runs the README's example through the built program, $PROGRAM. It starts in an empty folder.
set -eu

example=$(dirname "$0")/../example
head -c 256M /dev/urandom > snapshot
"$PROGRAM" pack snapshot "$example"/earlier-*.trace --budget 5M --out image > packed
grep -F '1,280 pages (5 MiB), with a table of 25 B' packed

# The lowest page that was needed comes right after the header.
cmp -n 4096 -i 4096:$((0x400000)) image snapshot

"$PROGRAM" restore image "$example/new.trace" > restored
grep -F 'The lazy restore saved 501.145 ms, or 97.8% of the wait.' restored

# A start that changes nothing ends with the snapshot's memory. Its trace can come from a pipe.
echo '0 read 0x3000 4096' | "$PROGRAM" restore image /dev/stdin --out memory > restored
cmp memory snapshot

# The README's table of what the two options save. Takes the three sizes, the faults and the wait.
check_row() {
  "$PROGRAM" pack snapshot "$example"/earlier-*.trace --budget "$1" --warm "$2" --out image > packed
  "$PROGRAM" restore image "$example/new.trace" --read-ahead "$3" > restored
  grep "^faults: $4," restored
  grep "^total wait .* $5 ms$" restored
}

check_row 1M 0 0 839 93.113
check_row 1M 8M 0 681 75.863
check_row 1M 0 128K 55 12.481
check_row 1M 8M 128K 45 10.530
check_row 5M 8M 0 6 10.955
check_row 5M 0 32K 2 10.478
check_row 5M 0 1M 2 12.416

# A pipe whose writer died isn't a start, and nor is one that's already been read.
check_refused() {
  status=0
  "$PROGRAM" pack snapshot "$@" --out image > packed 2> refused || status=$?
  test "$status" = 1
  grep -Fx 'lazy-restore: /dev/stdin: the trace is empty' refused
  cmp image kept
}

cp image kept
false | check_refused /dev/stdin
echo '0 read 0 1' | check_refused /dev/stdin /dev/stdin
