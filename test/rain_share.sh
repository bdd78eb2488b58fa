#!/bin/sh
# In samples 1 to 100, rain takes a sixth to a third of the callouts, and every card finds room.
set -eu

for seed in $(seq 100); do
  "$PROGRAM" sample --seed "$seed" > station.csv
  "$PROGRAM" chart station.csv --script > "$seed.txt"
  "$PROGRAM" chart station.csv -o year.svg 2>> warnings
  "$PROGRAM" chart station.csv --about rain -o year.svg 2>> warnings
done

test ! -s warnings
test "$(cat ./*.txt | wc -l)" -eq 600
rain=$(cat ./*.txt | grep -cE ' inches| dry days ')
echo "rain has $rain of 600 callouts"
test "$rain" -ge 100
test "$rain" -le 200

# This many stations break an all-time or a monthly rain record.
test "$(grep -lE '^(All-time|[A-CE-Z][a-z]+|December) rain record broken' ./*.txt | wc -l)" -eq 26
