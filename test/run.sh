#!/bin/sh
# Tests the output and exit codes of the built program, $PROGRAM. It runs in an empty folder.
set -eu

# Runs a command, saves what it prints in the files out and err, and checks its exit code.
expect_exit() {
  expected_code=$1
  shift
  code=0
  "$@" > out 2> err || code=$?
  if [ "$code" != "$expected_code" ]; then
    echo "$*: expected exit code $expected_code, but got $code: $(cat err)"
    exit 1
  fi
}

expect_text() {
  grep -qF -- "$2" "$1" || { echo "expected '$2' in $1, but got: $(cat "$1")"; exit 1; }
}

printf 'for any tie:\n  1. record among tied teams\n' > procedure
printf 'teams: Ash, Elm, Oak\nAsh beat Elm\nElm 70, Oak 61\n' > results
expect_exit 0 "$PROGRAM" procedure results
expect_text out 'Seed 2: Elm (1-1)'

echo 'Oak beat Ash' >> results
expect_exit 1 "$PROGRAM" procedure results
expect_text out 'No winner is picked.'

expect_exit 2 "$PROGRAM" procedure missing
expect_text err 'no such file or folder'

# A report that couldn't be written mustn't pass for a seeding.
if [ -c /dev/full ]; then
  expect_exit 3 sh -c '"$PROGRAM" procedure results > /dev/full'
  expect_text err 'the output is incomplete'
  expect_exit 3 sh -c '"$PROGRAM" procedure results --scenarios > /dev/full'
  expect_text err 'the output is incomplete'
fi

expect_exit 0 "$PROGRAM" --help
expect_text out usage

examples=$(dirname "$0")/../examples
expect_exit 0 "$PROGRAM" "$examples/procedure.txt" "$examples/results.txt"
expect_text out 'Elm Tech and Juniper start over.'
expect_exit 1 "$PROGRAM" "$examples/procedure.txt" "$examples/results.txt" --explain BAA
expect_text out 'CIRCULAR TEST: the order of Cedar and Elm Tech needs that of Alder and Juniper'

expect_exit 1 "$PROGRAM" "$examples/procedure.txt" "$examples/results.txt" --scenarios
cmp out "$examples/scenarios.txt"

# The example's schedule is even, until a result is added and its "vs" line is left in.
[ ! -s err ]
{ cat "$examples/results.txt"; echo 'Alder 70, Maple 60'; } > doubled
seed_doubled() { "$PROGRAM" "$examples/procedure.txt" doubled; }
seed_doubled > report 2> warning
expect_text warning 'left: 11 for Alder and Maple; 10 for Birch State, Cedar, Elm Tech and Juniper'

# The warning comes before the report.
seed_doubled > both 2>&1
cat warning report | cmp - both

# Nothing else changes if standard error is closed, is a pipe that has lost its reader, or is full.
seed_doubled > out 2>&-
cmp out report
mkfifo pipe
(exec 3<> pipe 2> pipe 3<&-; seed_doubled > out)
cmp out report
if [ -c /dev/full ]; then
  seed_doubled > out 2> /dev/full
  cmp out report
fi

# A large conference: 20 teams who win every home game, with a full round of 10 games left.
for home in $(seq 20); do
  echo "teams: T$home"
  for away in $(seq 20); do
    if [ "$away" = $((home + 10)) ]; then
      echo "T$home vs T$away"
    elif [ "$away" != "$home" ]; then
      echo "T$home beat T$away"
    fi
  done
done > large
echo "ranking Draw: $(seq -s , -f T%g 20)" >> large
expect_exit 0 "$PROGRAM" "$examples/procedure.txt" large
[ "$(grep -E '^[AB]{10}: ' out | sort -u | wc -l)" -eq 1024 ]

# Fourteen teams who win every home game, with one left for each. That's 16,384 combinations, and
# most teams can get any prize.
for home in $(seq 14); do
  echo "teams: T$home"
  for away in $(seq 14); do
    if [ "$away" = $((home % 14 + 1)) ]; then
      echo "T$home vs T$away"
    elif [ "$away" != "$home" ]; then
      echo "T$home beat T$away"
    fi
  done
done > close
echo "ranking Draw: $(seq -s , -f T%g 14)" >> close
{ grep '^prize' "$examples/procedure.txt"; cat procedure; echo '  2. ranking Draw'; } > drawn
expect_exit 0 timeout 60 "$PROGRAM" drawn close --scenarios --max-games 14

# The draw breaks every tie, so in each combination a prize goes to one team for each of its seeds.
prize_shares() {
  awk '/^[^ ].*\)$/ { n++ } / gets it in / { sum[n] += $5 }
    END { print sum[1] / 16384, sum[2] / 16384, sum[3] / 16384 }' out
}
[ "$(prize_shares)" = '1 2 2' ]

# That still holds if two of the teams are ineligible, and those two are only ever out.
{ cat close; echo 'ineligible: T1, T8'; } > barred
expect_exit 0 timeout 60 "$PROGRAM" drawn barred --scenarios --max-games 14
[ "$(prize_shares)" = '1 2 2' ]
[ "$(grep -cE '^  Out: (.* )?T1(,.*| and) T8\b' out)" -eq 3 ]
[ "$(grep -cE '^  T[18] ' out)" -eq 0 ]

# Any --max-games is obeyed, even one that wouldn't be advised.
{ echo 'teams: Ash, Elm'; seq 30 | sed 's/.*/Ash beat Elm/'; seq 21 | sed 's/.*/Ash vs Elm/'; } > series
expect_exit 0 timeout 60 "$PROGRAM" procedure series --scenarios --max-games 21
expect_text out 'Clinched: Ash'
seq 49 | sed 's/.*/Ash vs Elm/' >> series
"$PROGRAM" procedure series --max-games 70 | head -n 100 > out
grep -qE '^A{69}B: ' out
