#!/bin/sh
# Gives the built program its job by `< file`, which a simulated standard input can't do.
set -eux

printf '%s\n' 'weight 5 N/m' 'hot 2 kN' 'cold 8 kN' 'clearance 5' 'attach 0 below top' \
  'stock 11 buried 2' 'pole A at 0 wire 9' 'replace B at 40' 'ground 0 0' 'ground 40 0' > job
cp job original

"$PROGRAM" job > expected.svg
echo 'the last sheet' > sheet.svg
"$PROGRAM" - -o sheet.svg < job
cmp sheet.svg expected.svg

status=0
"$PROGRAM" - -o job < job 2> complaint || status=$?
test "$status" = 2
test "$(cat complaint)" = 'sag: --out is the job file'
cmp job original
