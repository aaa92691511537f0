#!/bin/sh
# Gives the built program its job in the ways that a shell can and a simulation can't.
set -eux

printf '%s\n' 'weight 5 N/m' 'hot 2 kN' 'cold 8 kN' 'clearance 5' 'attach 0 below top' \
  'stock 11 buried 2' 'pole A at 0 wire 9' 'replace B at 40' 'ground 0 0' 'ground 40 0' > job
cp job original

"$PROGRAM" job > expected.svg
"$PROGRAM" job --text > sheet.svg
"$PROGRAM" - -o sheet.svg < job
cmp sheet.svg expected.svg

expect_refused() {
  status=0
  sh -c "$1" 2> complaint || status=$?
  test "$status" = 2
  test "$(cat complaint)" = "sag: --out is ${2:-the job file}"
  cmp job original
}

ln -s job link
ln job twin
expect_refused '"$PROGRAM" - -o job < job'
expect_refused '"$PROGRAM" - -o job <> job'
expect_refused 'cat job | "$PROGRAM" - -o job'
expect_refused 'cat job | "$PROGRAM" /dev/stdin -o job'
expect_refused '"$PROGRAM" job -o link'
expect_refused '"$PROGRAM" job -o twin'
expect_refused '"$PROGRAM" job -o /dev/stdout >> job'

# An output that isn't a plain file, or is one that standard output leads to, is still written.
"$PROGRAM" job -o /dev/stdout | cmp - expected.svg
"$PROGRAM" job -o /dev/stdout > sheet.svg
"$PROGRAM" job -o /dev/stdout >> sheet.svg
cat expected.svg expected.svg | cmp - sheet.svg

# A script has read a heading, which isn't part of the job.
{ echo 'Work order 12'; cat original; } > job
cp job original
expect_refused '{ read -r heading; "$PROGRAM" - -o job; } < job'

# The file has just a part of the job.
grep -v ground original | tail -n +2 > head
grep ground original > job
cp job original
not_ours='not an earlier sheet or report'
expect_refused 'cat head job | "$PROGRAM" - -o job' "$not_ours"
expect_refused 'cat head job | "$PROGRAM" - -o link' "$not_ours"
expect_refused 'cat head job | "$PROGRAM" - -o /dev/stdout 1<> job' "$not_ours"
