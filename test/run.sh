#!/bin/sh
# Runs the built program, $PROGRAM, on real files. It starts in an empty folder.
set -eu

printf 'name,start,end\nDig,2027-01-04,2027-02-26\n' > tasks.csv

[ "$("$PROGRAM" tasks.csv --out pages --across 3)" = "1 task on 3 pages" ]
[ "$(grep -l '>Dig<' pages/* | wc -l)" -eq 3 ]

"$PROGRAM" tasks.csv --out pages > /dev/null
[ "$(ls -A pages)" = page-01.svg ]

# It knows its own pages however many digits they have, and whatever their text says.
printf 'name,start,end\nPage 7 of 9,2027-01-04,2027-12-31\n' > year.csv
for across in 9 10 99 100 1; do
  "$PROGRAM" year.csv --out year --across $across --title '<text class="number">Page 7 of 9<' > /dev/null
  [ "$(ls -A year | wc -l)" -eq $across ]
done

# The command only makes plain files, so anything else with a page's name stops the run and is kept.
cp pages/page-01.svg pages/kept.svg
for make in "ln -s kept.svg" mkdir mkfifo; do
  $make pages/page-02.svg
  status=0
  timeout 20 "$PROGRAM" tasks.csv --out pages --title New 2> errors || status=$?
  [ "$status" -eq 2 ] || { echo "$make: the exit code was $status"; exit 1; }
  grep -q "page-02.svg wasn't made by this command" errors
  cmp pages/page-01.svg pages/kept.svg
  rm -d pages/page-02.svg
done

# A path that ends in /. names the folder before it, even one that's new or is reached by a link.
ln -s year linked
for folder in new/deep "$PWD/whole" linked .; do
  "$PROGRAM" tasks.csv --out "$folder/." > /dev/null
  cmp "$folder/page-01.svg" pages/kept.svg
done

"$PROGRAM" --help | grep -q planned_start
