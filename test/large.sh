#!/bin/sh
# Runs the built program on a large schedule, and on the longest stretch of time that there is.
set -eu

expect_equal() {
  [ "$2" = "$3" ] || { echo "$1: expected '$2', but got '$3'"; exit 1; }
}

# 1,000 jobs that have run for 20 years, in groups of four. Each group needs the one before.
{
  printf 'start 2007-01-01\ndate changes at 06:00 America/New_York\n'
  printf 'calendar banking\nworkdays mon tue wed thu fri\n'
  for year in $(seq 2007 2027); do echo "holidays $year-01-01 $year-07-04 $year-12-25"; done
  for n in $(seq 1 250); do
    printf 'job premiums%s\nfollows banking\nruns every workday\nrespects month ends\n' "$n"
    if [ "$n" -gt 1 ]; then echo "needs reserves$((n - 1))"; fi
    printf 'job claims%s\nruns daily\n' "$n"
    printf 'job reserves%s\nruns daily\nneeds premiums%s claims%s\n' "$n" "$n" "$n"
    printf 'job close%s\nfollows banking\nruns on workday 3\n' "$n"
    printf 'covers through previous month\nneeds premiums%s\n' "$n"
  done
} > large

"$PROGRAM" tonight large --at 2027-02-04T01:00:00-05:00 > out
expect_equal "runs on the third workday" 1000 "$(grep -c '^2027-02-03 ' out)"
expect_equal "closes" 250 "$(grep -c ' close[0-9]* 2027-01-01\.\.2027-01-31$' out)"

# A catch-up has the same runs as the plan that was missed, on other nights.
"$PROGRAM" catch-up large --since 2027-01-04 --at 2027-02-06T20:00:00-05:00 > out 2> err
expect_equal "the summary" "nightly: back on plan after the night of 2027-02-08" "$(cat err)"
"$PROGRAM" plan large --from 2027-01-04 --through 2027-02-08 > planned
grep -v '^ ' out | cut -d ' ' -f 2,3 | sort > out.runs
grep -v '^ ' planned | cut -d ' ' -f 2,3 | sort > planned.runs
cmp planned.runs out.runs

# A last date changes nothing up to it, and refuses a catch-up that would be over after it.
sed '/^workdays/a\
valid through 2027-02-28' large > ending
"$PROGRAM" catch-up ending --since 2027-01-04 --at 2027-02-06T20:00:00-05:00 2> err | cmp out -
status=0
"$PROGRAM" catch-up ending --since 2027-01-04 --at 2027-02-27T20:00:00-05:00 > out 2> err || status=$?
expect_equal "the exit code" 1 "$status"
expect_equal "the runs" "" "$(cat out)"
expect_equal "the refusal" \
  "nightly: premiums1 follows a calendar that's only valid through 2027-02-28" "$(cat err)"

cat > forever <<'END'
start 0000-01-01
date changes at 00:00 UTC
job claims
  runs daily
job close
  runs on day 31
  needs claims
END

# Each of the 3,652,425 dates has a run and a link to it, and each month has a close.
"$PROGRAM" plan forever --from 0000-01-01 --through 9999-12-31 | wc -l > out
expect_equal "lines for 10,000 years" $((2 * 3652425 + 120000)) $(($(cat out)))
