# Notes

## Open questions
- **What is the input?** SPEC.md doesn't say. It's a CSV file, since any spreadsheet or planning tool can export one.
- **What if the file gives a summary dates that its subtasks contradict?** The subtasks win, as SPEC.md says, and a warning names the line.
- **Is a task cut when a break passes only through its shadow?** It counts as cut, because a shadow with no name tells the reader nothing.
- **Should pages line up when they're taped side by side?** They don't. Each page is packed by itself, to be read as a handout.

## Rules that must always hold
1. Two tasks share a row only if neither their bars nor their labels touch.
2. A summary runs exactly from its earliest child's start to its latest child's end.
3. A task cut by a page break is named on both pages.
4. No task is left off the chart, put in another team's lane, or pushed off the paper.
5. Every bar and shadow stands at its own dates, and the slip beside it is the true number of days.
6. A page break goes where it cuts the fewest tasks, among the days near an even split.
7. I never print last week's page among this week's, and never lose a file that the command didn't make.
