#!/bin/sh
# Tests the output and exit codes of the built program, $PROGRAM. It runs in an empty folder.
set -eu

# Runs a command, saves what it prints in the files out and err, and checks its exit code.
expect_exit() {
  expected_code=$1
  shift
  code=0
  "$@" > out 2> err || code=$?
  if [ "$code" != "$expected_code" ]; then
    echo "$*: expected exit code $expected_code, but got $code: $(cat err)"
    exit 1
  fi
}

expect_text() {
  grep -qF -- "$2" "$1" || { echo "expected '$2' in $1, but got: $(cat "$1")"; exit 1; }
}

printf '100\n200\n' > dropouts
printf '0,3600\n' > spans
expect_exit 0 "$PROGRAM" dropouts spans
expect_text err '2 dropouts in 2 bursts, with 1h monitored'

# A month at the default settings, with a timer that's outnumbered two to one.
awk 'BEGIN {
  for (t = 500; t < 2592000; t += 5832.5) printf "%d\n", t + rand() * 30
  for (i = 0; i < 900; i++) printf "%d\n", rand() * 2592000
}' > month
echo 0,2592000 > month-spans
expect_exit 0 "$PROGRAM" month month-spans -o month.svg
expect_text err 'Dropouts repeat every 1h 37m 12.5s.'
[ "$(grep -c '<circle' month.svg)" -eq "$(wc -l < month)" ]

expect_exit 2 "$PROGRAM" missing spans
expect_text err 'no such file or folder'

expect_exit 0 "$PROGRAM" --help
expect_text out usage

# The chart doesn't replace an input that goes by another name.
ln -s dropouts alias
ln spans twin
for name in alias twin; do
  expect_exit 2 "$PROGRAM" dropouts spans -o "$name"
  expect_text err '--out is an input'
done

# The chart is the same on one core as on all of them.
awk 'BEGIN { for (t = 500; t < 86400; t += 1900) print t "\n" int(rand() * 86400) }' > day
printf '0,40000\n50000,86400\n' > day-spans
expect_exit 0 "$PROGRAM" day day-spans -o day.svg
expect_text err 'Dropouts repeat every 31m 40s.'
if command -v taskset > /dev/null; then
  core=$(taskset -cp $$ | sed 's/.*[ ,-]//')
  expect_exit 0 taskset -c "$core" "$PROGRAM" day day-spans
  cmp out day.svg
fi
