#!/bin/sh
# Runs the built program, $PROGRAM, on real files. It starts in an empty folder.
set -eu

printf 'name,start,end\nDig,2027-01-04,2027-02-26\n' > tasks.csv

[ "$("$PROGRAM" tasks.csv --out pages --across 3)" = "1 task on 3 pages" ]
[ "$(grep -l '>Dig<' pages/* | wc -l)" -eq 3 ]

"$PROGRAM" tasks.csv --out pages > /dev/null
[ "$(ls -A pages)" = page-01.svg ]

# The command only makes plain files, so anything else with a page's name stops the run and is kept.
cp pages/page-01.svg pages/kept.svg
for make in "ln -s kept.svg" mkdir mkfifo; do
  $make pages/page-02.svg
  status=0
  timeout 20 "$PROGRAM" tasks.csv --out pages --title New 2> errors || status=$?
  [ "$status" -eq 2 ] || { echo "$make: the exit code was $status"; exit 1; }
  grep -q "page-02.svg wasn't made by this command" errors
  cmp pages/page-01.svg pages/kept.svg
  rm -d pages/page-02.svg
done

"$PROGRAM" --help | grep -q planned_start
