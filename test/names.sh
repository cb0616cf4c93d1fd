#!/bin/sh
# Whatever `tonight --record` lists can be recorded, for every name that a schedule accepts. This
# takes the built program, since a simulated command line lets more through than a real one.
set -u
export LC_ALL=C

on_record() { "$PROGRAM" "$@" --record runs --at 2027-01-08T20:00:00Z; }

# Names are written with printf's escapes.
write_files() {
  printf "start 2027-01-08\ndate changes at 06:00 UTC\njob $1\nruns daily\n" > daily
  echo > runs
}

is_usable() {
  on_record tonight daily > listed && read -r night job dates < listed &&
    on_record finished daily "$night" "$job" "$dates" && tail -n 1 runs | cmp - listed &&
    on_record take-back daily "$night" "$job" "$dates" && on_record tonight daily | cmp - listed &&
    "$PROGRAM" catch-up daily --since "$night" --done "$job=$dates" --at 2027-01-08T20:00:00Z
}

is_refused() {
  on_record tonight daily 2> err
  [ $? = 1 ] && grep -q '^nightly: line 3: ' err
}

status=0
expect() {
  write_files "$2"
  "$1" > out 2>&1 || { printf '%s fails for %s\n' "$1" "$2"; status=1; }
}

# Each ASCII character but white space, alone, at the start of a name and inside one.
for code in $(seq 1 8) 11 $(seq 14 31) $(seq 33 127); do
  mark=$(printf '\\%03o' "$code")
  case $code in
    35 | 45) at_start=is_refused ;;  # These are # and -.
    *) at_start=is_usable ;;
  esac

  expect $at_start "$mark"
  expect $at_start "${mark}north"
  expect is_usable "north${mark}east"
done

for name in -h --help -- --record --at=x -1; do expect is_refused "$name"; done

# No command line can hold a NUL.
expect is_refused 'a\000b'

# After the words come an en dash, a byte order mark, and U+10FE80, which arguments use as an escape.
for name in help covered runs 2027-01-08 '\342\200\223a' '\357\273\277a' '\364\217\272\200'; do
  expect is_usable "$name"
done

exit $status
