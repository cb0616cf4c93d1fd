#!/bin/sh
# A list that was cut short mustn't pass for a whole one, or its last runs would be skipped.
set -eu

[ -w /dev/full ] || { echo "there's no /dev/full to write to" > "$SKIP_FILE"; exit 0; }

expect_lost() {
  code=0
  "$PROGRAM" "$@" > /dev/full 2> err || code=$?
  if [ "$code" != 3 ] || ! grep -q 'the output is incomplete' err || grep -q 'back on plan' err; then
    echo "$*: expected exit code 3 and a warning, but got $code and: $(cat err)"
    exit 1
  fi
}

printf 'start 2027-01-01\ndate changes at 06:00 UTC\njob claims\nruns daily\n' > daily
echo > runs
expect_lost plan daily --from 2027-01-04 --through 2027-01-09
for command in "tonight daily" "catch-up daily --since 2027-01-04" "status daily --record runs"; do
  expect_lost $command --at 2027-01-09T20:00:00Z
done

for command in "" plan tonight catch-up begin-record finished take-back status; do
  for asking in "$command --help" "$command -h" "help $command"; do expect_lost $asking; done
done
