#!/bin/sh
# Runs the built program, $PROGRAM, in an empty folder.
set -eu

"$PROGRAM" --help | grep -q usage
"$PROGRAM" sample > sample.csv
test "$(wc -l < sample.csv)" -eq 21916

# Asking for more callouts than there's room for still gives a picture, and a warning.
"$PROGRAM" chart sample.csv --callouts 999 -o crowded.svg 2> warning
grep -q 'no room for' warning
grep -q '</svg>' crowded.svg

# The longest possible history: every day of the years 1 to 9999, with one hot day at each end.
awk 'BEGIN {
  print "date,high,low,rain"
  split("31 28 31 30 31 30 31 31 30 31 30 31", lengths)
  for (year = 1; year <= 9999; year++) {
    lengths[2] = 28 + (year % 4 == 0 && (year % 100 != 0 || year % 400 == 0))
    for (month = 1; month <= 12; month++) for (day = 1; day <= lengths[month]; day++) {
      high = year == 1 && month == 12 && day == 31 ? 99 : year == 9999 && month == 12 && day == 31 ? 98 : 60
      printf "%04d-%02d-%02d,%d,40,0.1\n", year, month, day, high
    }
  }
}' > long.csv
"$PROGRAM" chart long.csv -o long.svg
grep -q 'Warmest day in 9998 years' long.svg

# With a gap just after that first hot day, the years are a lower bound. The file is never saved over.
sed 's/^0002-01-01,60/0002-01-01,/' long.csv > gap.csv
"$PROGRAM" chart gap.csv -o long.svg
grep -q 'Warmest day in at least 9997 years' long.svg
"$PROGRAM" chart sample.csv -o gap.csv 2>&1 | grep -q "names the station's file"

# The most years that a normal can average. February's is 2.8242 inches, with its leap days.
"$PROGRAM" chart long.csv --normals 1-9998 -o long.svg
grep -q '>normal 2.82<' long.svg

# Every one of those years holds each month's rain record.
grep -q 'Matches 3.10 inches in 9998' long.svg

# The most days that can be recent are the same as the whole year, which is one wet spell.
"$PROGRAM" chart long.csv --script --recent 99999999999999999999 > long.txt
head -n 1 long.txt | grep -q '^December rain record tied'
test "$(grep -c 'rain record' long.txt)" -eq 1

# The longest possible dry spell, which follows the file's first day.
sed '3,$s/0\.1$/0/' long.csv | "$PROGRAM" chart - --about rain -o long.svg
grep -q '>3652058 dry days in a row<' long.svg
grep -q '>Longest in at least 9998 years<' long.svg
