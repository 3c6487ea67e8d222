#!/bin/sh
# Runs the built program, $PROGRAM, on real files. It starts in an empty folder.
set -eu

printf 'name,start,end\nDig,2027-01-04,2027-02-26\n' > tasks.csv

[ "$("$PROGRAM" tasks.csv --out pages --across 3)" = "1 task on 3 pages" ]
[ "$(grep -l '>Dig<' pages/* | wc -l)" -eq 3 ]

"$PROGRAM" tasks.csv --out pages > /dev/null
[ "$(ls -A pages)" = page-01.svg ]

"$PROGRAM" --help | grep -q planned_start
