#!/bin/sh
# Runs the built program on a year's record of 1,000 daily jobs, many of which finish at once.
set -eu

expect_equal() {
  [ "$2" = "$3" ] || { echo "$1: expected '$2', but got '$3'"; exit 1; }
}

on_record() { "$PROGRAM" "$@" --record runs --at 2027-01-01T20:00:00Z; }

{
  printf 'start 2025-01-01\ndate changes at 06:00 UTC\n'
  for n in $(seq 1 500); do
    printf 'job load%s\nruns daily\njob post%s\nruns daily\nneeds load%s\n' "$n" "$n" "$n"
  done
} > large

"$PROGRAM" begin-record large --record runs --since 2026-01-01
"$PROGRAM" plan large --from 2026-01-01 --through 2026-12-31 | grep -v '^ ' >> runs
expect_equal "the record's lines" 366000 $(($(wc -l < runs)))

# When every night has gone as planned, the record changes nothing.
"$PROGRAM" plan large --from 2027-01-01 --through 2027-01-01 > planned
on_record tonight large | cmp planned -
on_record catch-up large 2> err | cmp planned -
expect_equal "ready jobs" 500 "$(on_record status large | grep -c ' ready$')"

# Each of 30 runs is reported twice, all at once.
pids=
for n in $(seq 1 30) $(seq 1 30); do
  on_record finished large 2027-01-01 "load$n" 2027-01-01 2>> err &
  pids="$pids $!"
done

# Readers don't take turns, so they must never see part of a change.
for _ in 1 2 3 4 5; do
  expect_equal "ready jobs" 500 "$(on_record status large | grep -c ' 2027-01-01 ready$')"
done

for pid in $pids; do wait "$pid"; done
expect_equal "the record's lines" 366030 $(($(wc -l < runs)))
expect_equal "finished jobs" 30 "$(on_record status large | grep -c ' up to date$')"
expect_equal "the runs that are left" 970 "$(on_record tonight large | grep -c '^2027')"

# Ten runs are taken back while ten others finish.
pids=
for n in $(seq 1 10); do
  on_record take-back large 2027-01-01 "load$n" 2027-01-01 2>> err &
  pids="$pids $!"
  on_record finished large 2027-01-01 "post$((n + 10))" 2027-01-01 2>> err &
  pids="$pids $!"
done

for pid in $pids; do wait "$pid"; done
expect_equal "the record's lines" 366040 $(($(wc -l < runs)))
expect_equal "lines taken back" 10 "$(grep -c '^# taken back: 2027-01-01 load' runs)"
expect_equal "finished loads" 20 "$(on_record status large | grep -c '^load.* up to date$')"
expect_equal "finished posts" 10 "$(on_record status large | grep -c '^post.* up to date$')"

mkdir folder
status=0
"$PROGRAM" finished large 2025-01-01 load1 2025-01-01 --record folder 2> err || status=$?
expect_equal "the exit code for a folder" 2 "$status"

# Nothing writes to this pipe, so reading it would never end.
mkfifo pipe
status=0
timeout 30 "$PROGRAM" finished large 2025-01-01 load1 2025-01-01 --record pipe 2> err || status=$?
expect_equal "the exit code for a pipe" 3 "$status"
