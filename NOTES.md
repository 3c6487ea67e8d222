# Notes

## Rules that must always hold
1. Two tasks share a row only if neither their bars nor their labels touch, counting every word of the labels.
2. A summary runs exactly from its earliest child's start to its latest child's end.
3. A task cut by a page break is named on both pages.
4. No task is left off the chart, put in another team's lane, or pushed off the paper.
5. Every bar and shadow stands at its own dates, and the slip beside it is the true number of days.
6. A page break goes where it cuts the fewest tasks, among the days near an even split.
7. I never print last week's page among this week's, even after an interrupted run, and never lose a file that the command didn't make, however I spell the folder.
8. No summary, nor the project, is shown as done while a task below it is unfinished.
9. Just the tasks that are overdue or late to start are flagged, and the labels, lane counts and printed list agree.
10. A summary's shadow and slip come from its own planned dates when the file gives them, and otherwise from its children's.
11. A summary's planned dates never change a subtask's dates or slip.
12. Where the rows were typed with all their cells, ditto marks never swallow a task without a warning or a refusal.
13. A filled column is never ignored without a warning or a refusal.
14. Once the rows are sound, one run lists every row with a wrong id, a wrong parent or missing dates.

## Other rules
These are the rules that neither SPEC.md nor README.md gives.

### The file
- Headings may be in any case, with spaces for underscores. Only a known column is a mistake if it's repeated.
- Cells may be separated by commas, semicolons, tabs or bars. Empty rows are skipped, even above the headings. Every other row needs a cell for each heading.
- Line breaks and runs of spaces in a cell become one space.
- Invisible characters, such as a zero-width space, make no difference to a heading, a date, a progress figure or a team.
- A progress figure has only digits, with any `%` straight after them, so `+5` and `50 %` are mistakes.
- Teams that differ only in case are one team, spelled as it first appears. Turkish İ and ı aren't paired with i and I.
- A task with no team of its own or above it goes in "No team". Such a summary goes with its children if they share a team, and otherwise in "Across teams". If the file has a team of either name, it's the same lane.
- Ids have to match exactly. A repeated id is a mistake, and as a parent it means its first row.
- A subtask that's itself a summary counts by the dates of its shadow, both toward its parent's shadow and in judging whether it's planned outside its parent. One with no shadow isn't judged.

### Warnings and mistakes
- Warnings about columns are on the headings' line, and go from left to right. A column with no heading gets one, by its number from 1, and is empty if nothing is visible in any of its cells.
- For the warning of swallowed tasks, a line break is LF or CR, and a separator that's quoted inside a heading isn't one of the heading row's.
- A row with the wrong number of cells gets no warning of swallowed tasks, and doesn't count as filling a column.
- If the file gives a summary current dates or a progress figure that its subtasks contradict, the subtasks win, with a warning. An empty cell contradicts nothing. Warnings about a summary are on its own line.
- Each bad row is listed with its first mistake, but nothing is read after a misplaced quote. Ids, parents and missing dates are checked once the rows are sound, and a row is listed for each of those that's wrong.
- Every row in a circle of parents is listed among those mistakes, in line order, but not a row that only hangs below one.
- A refused file's warnings are those about its columns and swallowed tasks, in line order, for as much as was read. No row is read if a required column is missing or a known one is repeated, and nothing at all if the file isn't UTF-8.
- A file with a mistake, or with no tasks, draws nothing and leaves the folder alone.

### Progress and the status date
- The project's progress is printed only if the file has the column.
- The done share is a share of the whole bar, from its start, however the pages divide it. A summary's bar has no done edge.
- The status date's line is at the start of that day, on the pages that have it, and breaks off around any words. The date may lie outside the project, and never changes the stretches or breaks.
- Flags go by a task's current dates, and a summary never has one. A flag is in white on a dark red badge.
- Flagged tasks that missed the same day are printed in the order of their lines.
- The key explains the done edge, the line and each flag only if some page of the run has one.

### The chart
- Slip is the calendar days from the planned end to the current end. The part of a task's bar after its planned end is red.
- Lanes are in the order that their teams first appear.
- A lane's heading counts its tasks over the whole project, leaving out summaries unless it has nothing else. It adds how many of them are done, overdue and late to start, leaving out zeros.
- A summary and its subtasks in the same team share a frame, up to five frames deep. Any other subtask says "in" and its summary's name.
- A subtask's shadow or dotted line may reach a stretch that has nothing of its summary. There the summary and its frame are left out, and the subtask says "in" and its name. It stays in any outer frames that the stretch has.
- A label goes inside its bar, or else after it, before it or across it. A summary's goes above its bar.
- A label gives progress as `40%`, `done`, or nothing at 0, and ends with any notes.
- A long title, team or "in" note is cut short with an ellipsis.
- A task is also named on a page that has only its shadow, or the dotted line from its shadow to its bar. There it says when it now starts.
- A bar is never drawn less than half a point wide.

### Pages
- Without `--across`, time is divided into stretches of about 32 weeks on A4, in proportion to the width on other paper, but into no more than one stretch for each 50 tasks.
- `--across` can't be more than the project's days, which cover every bar and shadow, including a summary's.
- Of the breaks that cut equally few tasks, a Monday is chosen, and then the day nearest the even split.
- Each page is packed by itself, so rows don't line up when pages are taped side by side.
- Pages run through all the lanes for one stretch, and then the next. A lane with nothing in a stretch is left out of it, and a stretch with no tasks gets a page that says so.
- A lane or a summary's frame is only split down the pages if it's taller than one. Its heading or its summary is then repeated.

### The folder
- `--out pages/.` is `--out pages`, whether or not the folder is there yet, and `./.` is `.`.
- Runs of this command take turns. One that's interrupted may leave only some of its pages, or only some of the old ones.
