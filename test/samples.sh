#!/bin/sh
# Charts samples 1 to 100, for the whole year and with --recent 7, and counts what their scripts say.
set -eu

chart() { "$PROGRAM" chart station.csv "$@" 2>> warnings; }

mkdir year recent
for seed in $(seq 100); do
  "$PROGRAM" sample --seed "$seed" > station.csv
  chart --script > "year/$seed"
  chart -o year.svg
  chart --about rain -o year.svg
  chart --through 2026-10-15 --recent 7 --script > "recent/$seed"
  chart --through 2026-10-15 --recent 7 -o year.svg
  head -n 1 "recent/$seed" >> leads
done

# Every card finds room, and every script has its six callouts.
if [ -s warnings ]; then cat warnings; exit 1; fi
test "$(cat year/* | wc -l)" -eq 600
test "$(cat recent/* | wc -l)" -eq 600

# Rain takes a sixth to a third of the callouts.
rain=$(cat year/* | grep -cE ' inches| dry days ')
echo "rain has $rain of 600 callouts"
test "$rain" -ge 100
test "$rain" -le 200

# This many stations break an all-time or a monthly rain record. A daily one doesn't count.
months='January|February|March|April|May|June|July|August|September|October|November|December'
test "$(grep -lE "^(All-time|$months) rain record broken" year/* | wc -l)" -eq 26

# This many have a remark from October 9 to 15, and lead with it. The date is a day's, or follows
# the "to" of a run of days.
test "$(grep -cE '(\.| to) Oct (9|1[0-5])[:.]' leads)" -eq 71
