#!/bin/sh
# Charts 20,000 tasks in three awkward shapes, and checks that every task is named.
set -eu

for shape in spread crowded chain; do
  awk -v shape="$shape" 'BEGIN {
    print "id,name,team,parent,start,end"
    for (i = 1; i <= 20000; i++) {
      month = shape == "spread" ? sprintf("%d-%02d", 2027 + i % 5, 1 + i % 12) : "2027-01"
      team = shape == "spread" ? i % 31 : 1
      parent = shape == "chain" && i > 1 ? i - 1 : ""
      printf "%d,Job %d,Team %d,%s,%s-03,%s-24\n", i, i, team, parent, month, month
    }
  }' > tasks.csv

  "$PROGRAM" tasks.csv --out "$shape"
  named=$(cat "$shape"/* | grep -o '>Job [0-9]*<' | sort -u | wc -l)
  [ "$named" -eq 20000 ] || { echo "$shape: only $named tasks are named"; exit 1; }
done

# With progress and a date, the 10,000 tasks that should have ended are listed and counted.
awk 'BEGIN {
  print "name,start,end,progress"
  for (i = 1; i <= 20000; i++) printf "Job %d,2027-01-03,2027-01-24,%d\n", i, i % 2 ? 100 : 50
  print "Last,2027-02-01,2027-02-02,0"
}' > tasks.csv

"$PROGRAM" tasks.csv --out status --as-of 2027-01-25 > printed
[ "$(sed -n 2p printed)" = "74% done" ]
[ "$(grep -c '^overdue: Job [0-9]*[02468] (No team), due 2027-01-24, page' printed)" -eq 10000 ]
[ "$(wc -l < printed)" -eq 10002 ]
grep -q ', 10000 done, 10000 overdue<' status/page-001.svg

# Each of 10,000 nested summaries has a subtask whose shadow is alone in the second stretch of time.
awk 'BEGIN {
  print "id,name,parent,start,end,planned_start,planned_end"
  for (i = 1; i <= 10000; i++) {
    printf "%d,Phase %d,%s,,,2027-01-04,2027-01-10\n", i, i, (i > 1 ? i - 1 : "")
    printf ",Job %d,%d,2027-01-04,2027-01-10,2027-01-04,2027-02-28\n", i, i
  }
}' > tasks.csv

"$PROGRAM" tasks.csv --out strays --across 2 2> warnings
[ "$(grep -c 'the subtask "Job [0-9]*" is planned outside' warnings)" -eq 10000 ]
[ "$(wc -l < warnings)" -eq 10000 ]
[ "$(cat strays/* | grep -o '>Job [0-9]*<' | sort | uniq -c | grep -c '^ *2 ')" -eq 10000 ]

# Half of 20,000 rows form one circle, and are all listed. The others hang below it in a chain.
awk 'BEGIN {
  print "id,name,parent,start,end"
  for (i = 1; i <= 20000; i++) printf "%d,Job,%d,2027-01-04,2027-01-10\n", i, i < 20000 ? i + 1 : 10001
}' > tasks.csv

status=0
"$PROGRAM" tasks.csv --out circle 2> mistakes || status=$?
[ "$status" -eq 1 ]
[ ! -e circle ]
seq 10002 20001 | sed 's/.*/schedule-bars: line &: the task is its own ancestor/' | cmp - mistakes
