#!/bin/sh
# However the station's file is given, and whatever --out calls it, it's never saved over.
set -eu

"$PROGRAM" sample > original.csv

by_name() { "$PROGRAM" chart station.csv "$@"; }
by_link() { "$PROGRAM" chart link.csv "$@"; }
by_device() { "$PROGRAM" chart /dev/stdin "$@" < station.csv; }
by_redirect() { "$PROGRAM" chart - "$@" < station.csv; }
by_pipe() { cat station.csv | "$PROGRAM" chart - "$@"; }
by_filter() { grep -v ^1967 station.csv | "$PROGRAM" chart - "$@"; }

ln -s station.csv link.csv
failures=0
for way in by_name by_link by_device by_redirect by_pipe by_filter; do
  for out in station.csv "$PWD/station.csv" link.csv hard.csv; do
    cp original.csv station.csv
    ln -f station.csv hard.csv
    status=0
    $way -o "$out" 2> message || status=$?
    if [ $status -ne 1 ] || ! grep -q "names the station's file" message || ! cmp -s "$out" original.csv; then
      echo "$way -o ${out#"$PWD"} wasn't refused"
      failures=$((failures + 1))
    fi
  done

  # A file with no headings is replaced, even one of the same size, and a stream is written to.
  cp original.csv station.csv
  tr d x < original.csv > year.svg
  $way -o year.svg
  grep -q '</svg>' year.svg
  $way -o /dev/stdout | cmp - year.svg
  $way -o /dev/stdout > printed.svg
  cmp printed.svg year.svg
done

# Here the shell has already read a banner line from the file.
{ echo '# Riverton'; cat original.csv; } | tee banner.csv > station.csv
status=0
{ read -r _; "$PROGRAM" chart - -o station.csv; } < station.csv 2> message || status=$?
test $status -eq 1
grep -q "names the station's file" message
cmp station.csv banner.csv
test $failures -eq 0
