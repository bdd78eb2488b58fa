#!/bin/sh
# In samples 1 to 100, through October 15, 71 stations have a remark from the last seven days. With
# --recent 7 all of them lead with it, and every card finds room.
set -eu

for seed in $(seq 100); do
  "$PROGRAM" sample --seed "$seed" > station.csv
  "$PROGRAM" chart station.csv --through 2026-10-15 --recent 7 --script > "$seed.txt"
  "$PROGRAM" chart station.csv --through 2026-10-15 --recent 7 -o year.svg 2>> warnings
  head -n 1 "$seed.txt" >> leads
done

test ! -s warnings
test "$(cat ./*.txt | wc -l)" -eq 600
test "$(grep -cE '(\.| to) Oct (9|1[0-5])[:.]' leads)" -eq 71
