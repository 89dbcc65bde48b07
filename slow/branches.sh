#!/bin/sh
# Searches 200 branches at the default settings, which takes minutes. $PROGRAM is the built program.
set -eu
folder=$(mktemp -d)
trap 'rm -r "$folder"' EXIT

# Four have a timer with 20 repeats, and the rest drop out at random.
awk 'BEGIN {
  for (b = 0; b < 4; b++) for (i = 0; i < 20; i++) printf "%d,timer %d\n", 2000 * b + 900 + 11233 * i, b
  for (b = 0; b < 196; b++) for (i = 0; i < 20; i++) printf "%d,quiet %d\n", rand() * 224660, b
}' > "$folder/dropouts"
echo 0,224660 > "$folder/spans"
"$PROGRAM" "$folder/dropouts" "$folder/spans" > "$folder/all.svg" 2> "$folder/summary"
grep -F 'this will take a while' "$folder/summary"
grep -F 'Branches with a rhythm: 4 of 200.' "$folder/summary"
[ "$(grep -c '^timer .: every 3h 7m 13s, 20 of 20 ' "$folder/summary")" -eq 4 ]
[ "$(grep -c '<circle' "$folder/all.svg")" -eq "$(wc -l < "$folder/dropouts")" ]
