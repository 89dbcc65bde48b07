#!/bin/sh
# Searches a year at the default settings, which takes over a minute. $PROGRAM is the built program.
set -eu
folder=$(mktemp -d)
trap 'rm -r "$folder"' EXIT

awk 'BEGIN {
  for (t = 500; t < 31536000; t += 5832.5) if (rand() < 0.2) printf "%d\n", t + rand() * 30
  for (i = 0; i < 1000; i++) printf "%d\n", rand() * 31536000
}' > "$folder/dropouts"
echo 0,31536000 > "$folder/spans"
"$PROGRAM" "$folder/dropouts" "$folder/spans" > "$folder/year.svg" 2> "$folder/summary"
grep -F 'this will take a while' "$folder/summary"
grep -F 'Dropouts repeat every 1h 37m 12.5s.' "$folder/summary"
[ "$(grep -c '<circle' "$folder/year.svg")" -eq "$(wc -l < "$folder/dropouts")" ]
