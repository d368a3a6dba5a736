#!/bin/sh
# Runs the built program, $PROGRAM, with its Go half, on large benchmarks.
set -eu

# Runs the program, saves what it prints in the file out, and checks its exit code, which is 124
# if it ran out of time.
expect_exit() {
  expected_code=$1
  shift
  code=0
  timeout 30 "$PROGRAM" "$@" > out || code=$?
  [ "$code" = "$expected_code" ] || { echo "$*: exit code $code, not $expected_code"; exit 1; }
}

expect_text() {
  grep -qF -- "$1" out || { echo "expected '$1', but got: $(cat out)"; exit 1; }
}

# Prints COUNT timings from BASE up, which wobble among 37 values.
timings() {
  awk -v count="$1" -v base="$2" 'BEGIN { for (i = 0; i < count; i++) print "a", base + i * 11 % 37 }'
}

timings 140 2000 > before
timings 140 2200 > after
expect_exit 1 --counts before after
expect_text SLOWER
expect_text '2 of 92549072262470879878244758693221706389840827423788740485341931505471061141310470440 arrangements'

# A long baseline and a short run.
timings 2000 2000 > baseline
timings 10 2000 > short
expect_exit 0 baseline short
expect_text unchanged

# A very long baseline from a coarse clock has few totals to count, so it takes about a second.
awk 'BEGIN { for (i = 0; i < 100000; i++) print "a", 1000 + i % 3 }' > ticks
echo 'a 1000 1001 1002 1001 1000' > five
expect_exit 0 ticks five
expect_text unchanged

# A stated tick costs no more, however many places it has.
expect_exit 0 --tick 1e-999 ticks five
expect_exit 3 --tick 1e999 ticks five
expect_text 'coarse clock'

# One timing leaves next to nothing to count. So whatever is on the other side, this only runs out
# of time if some step grows with the square of its length.
echo 'a 1' > one
for values in 1 3 1000 150000; do
  awk -v values="$values" \
    'BEGIN { for (i = 0; i < 150000; i++) print "a", 1000000 + i * 7919 % values }' > long
  expect_exit 1 one long
  expect_exit 0 --min-shift 20 long one
done

# A large suite, in which nearly every benchmark is given advice.
suite() {
  awk -v step="$1" 'BEGIN {
    for (b = 0; b < 10000; b++) {
      line = "b" b
      for (i = 0; i < 4 + b % 3; i++) line = line " " 1000 + step * (b % 7) + (i * 37 + b * step) % 101
      print line
    }
  }'
}

suite 0 > before
suite 30 > after
expect_exit 3 --suite before after
expect_text 'among 10000 benchmarks that may be luck. Try 11 repetitions on each side.'

# Some of those are maybe slower, which isn't allowed. The other way round, they're maybe faster.
mv out strict
expect_exit 3 --suite --allow-unsettled before after
cmp strict out
expect_exit 0 --suite --allow-unsettled after before
expect_text 'maybe faster'

expect_exit 3 --suite-size 1000000 --alpha 0.000000001 before after
expect_text 'Try 28 repetitions on each side.'

# A report that's lost is an error, even if its news was good.
for option in '' --allow-unsettled; do
  code=0
  "$PROGRAM" $option short short > /dev/full 2> out || code=$?
  [ "$code" = 2 ] || { echo "a lost report: exit code $code, not 2"; exit 1; }
  expect_text 'the report is incomplete'
done
