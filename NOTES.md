# Notes

## Open questions
- **Should several ditto marks on a row get the warning of swallowed tasks?** They can share the lost row's separators among several cells, so that no one cell meets the ticket's rule. Under `name,start,end,a,b,c`, a row that ends in `x,",y` swallows a next row that ends in `",","`. Rule 12 was kept, so such cells are also counted together, as README.md says.
- **Should ditto marks get it when a row that they join is also short of a cell?** Under `name,start,end,progress,notes`, `Pour,2027-01-04,2027-01-15,100,"` swallows a next row `Cure,2027-01-04,2027-01-15,"`. That cell has fewer separators than the ticket's rule asks for, as an ordinary note may, so there's no warning, despite rule 12.

## Rules that must always hold
1. Two tasks share a row only if neither their bars nor their labels touch, counting every word of the labels.
2. A summary runs exactly from its earliest child's start to its latest child's end.
3. A task cut by a page break is named on both pages.
4. No task is left off the chart, put in another team's lane, or pushed off the paper.
5. Every bar and shadow stands at its own dates, and the slip beside it is the true number of days.
6. A page break goes where it cuts the fewest tasks, among the days near an even split.
7. I never print last week's page among this week's, and never lose a file that the command didn't make.
8. No summary, nor the project, is shown as done while a task below it is unfinished.
9. Just the tasks that are overdue or late to start are flagged, and the labels, lane counts and printed list agree.
10. A summary's shadow and slip come from its own planned dates when the file gives them, and otherwise from its children's.
11. A summary's planned dates never change a subtask's dates or slip.
12. Ditto marks never swallow a task without a warning or a refusal.
13. A filled column is never ignored without a warning or a refusal.
14. Once the rows are sound, one run lists every row with a wrong id, a wrong parent or missing dates.
15. However I spell the folder, I never lose a file that the command didn't make.

## Other rules
### The file
- Headings may be in any case, with spaces for underscores. An unknown column gets a warning, and only a known one is a mistake if it's repeated.
- A column with no heading gets one warning, by its number from 1, unless nothing is visible in any of its cells. Warnings about columns are on the headings' line, and go from left to right.
- Cells may be separated by commas, semicolons, tabs or bars. Empty rows are skipped, even above the headings. Every other row needs a cell for each heading.
- Line breaks and runs of spaces in a cell become one space.
- For the warning of swallowed tasks, a line break is LF or CR, and a separator that's quoted inside a heading isn't one of the heading row's.
- Teams that differ only in case are one team, spelled as it first appears. Turkish İ and ı aren't paired with i and I. Ids have to match exactly.
- Invisible characters, such as a zero-width space, make no difference to a heading, a date, a progress figure or a team.
- A task with no team of its own or above it goes in "No team". Such a summary goes with its children if they share a team, and otherwise in "Across teams". If the file has a team of either name, it's the same lane.
- If the file gives a summary current dates that its subtasks contradict, the subtasks win, and a warning names the line.
- A summary with no planned dates of its own takes the earliest planned start and latest planned end among its children that have any. A child that's a summary passes up the dates of its own shadow.
- If a direct child is planned to start before its summary's planned start, or to end after its planned end, one warning on the summary's line names the first such child in the file. A child that's a summary is judged by its shadow, and one with no shadow isn't judged.
- Each bad row is listed with its first mistake, but nothing is read after a misplaced quote. Ids, parents and missing dates are checked once the rows are sound, and a row is listed for each of those that's wrong.
- Every row in a circle of parents is listed among those mistakes, in line order, but not a row that only hangs below one. A repeated id means its first row.
- A refused file still gets the warnings about its columns and swallowed tasks, in line order before its mistakes, for as much as was read. No row is read if a required column is missing or a known one is repeated, and nothing at all if the file isn't UTF-8.
- A row with the wrong number of cells gets no warning of swallowed tasks, and doesn't count as filling a column.
- A file with a mistake, or with no tasks, draws nothing and leaves the folder alone.

### Progress and the status date
- Progress is a whole number from 0 to 100, with or without `%` straight after it. Empty means 0. Anything else, such as `+5` or `50 %`, is a mistake.
- A summary's progress is the average over all the tasks below it that have no subtasks, weighted by their current days, and rounded down only at the end. So is the project's, which is printed if the file has the column.
- A summary's own figure is ignored, with a warning if it differs. An empty cell there gives no figure, and gets no warning.
- A label has the name, any slip, the progress (`40%`, `done`, or nothing at 0), any flag, and then the notes. The name is shortened before the progress or the flag.
- The done share of a task's bar has a thick, dark top edge. It's a share of the whole bar, from its start, however the pages divide it. A summary's bar has none.
- `--as-of` puts the date at the head of every page, and a line at the start of that day on the pages that have it. The line breaks off around any words. The date may lie outside the project, and never changes the stretches or breaks.
- With both the date and the column, a task that isn't a summary is `overdue` if it's under 100 and its current end is before the date. Otherwise it's `late to start` if it's at 0 and its current start is before the date.
- A flag is in white on a dark red badge.
- Flagged tasks are printed by the day that they missed and then by line, each with the page that has its bar on that day.
- A lane's heading adds how many of the tasks that it counts are done, overdue and late to start, leaving out zeros.
- The key explains the done edge, the line and each flag only if some page of the run has one.

### The chart
- Slip is the calendar days from the planned end to the current end. The part of a task's bar after its planned end is red.
- Lanes are in the order that their teams first appear. A lane's heading counts its tasks over the whole project, leaving out summaries unless it has nothing else.
- A summary and its subtasks in the same team share a frame, up to five frames deep. Any other subtask says "in" and its summary's name.
- A subtask's shadow or dotted line may reach a stretch that has nothing of its summary. There the summary and its frame are left out, and the subtask says "in" and its name. It stays in any outer frames that the stretch has.
- A label goes inside its bar, or else after it, before it or across it. A summary's goes above its bar.
- A label that's wider than the page is cut short with an ellipsis. So are a long title, team or "in" note.
- A task is also named on a page that has only its shadow, or the dotted line from its shadow to its bar. There it says when it now starts.
- A bar is never drawn less than half a point wide.

### Pages
- Without `--across`, time is divided into stretches of about 32 weeks on A4, in proportion to the width on other paper, but into no more than one stretch for each 50 tasks.
- `--across` can't be more than the project's days, which cover every bar and shadow, including a summary's.
- A break may move an eighth of a page from the even split. Summaries count among the tasks that it cuts, and a cut shadow or dotted line counts as much as a cut bar. A tie goes to a Monday, and then to the nearest day.
- All pages have the same scale, so a shorter stretch leaves room at the right.
- Each page is packed by itself, so rows don't line up when pages are taped side by side.
- Pages run through all the lanes for one stretch, and then the next. A lane with nothing in a stretch is left out of it, and a stretch with no tasks gets a page that says so.
- A lane or a summary's frame is only split down the pages if it's taller than one. Its heading or its summary is then repeated.
- `--out pages/.` is `--out pages`, whether or not the folder is there yet, and `./.` is `.`.
- If the folder has a `page-N.svg` that this command didn't make, the run is refused. A link or a folder of that name is never its own, and nor is a page that was copied or renamed to another number.
- A page is the command's if it has its name, its page number and the command's tag, even if it was edited or came from another folder. Rename it to keep it.
- Runs of this command take turns, but nothing guards against another program writing a page during a run.
- A run that's interrupted may leave only some of its pages, or some of the old ones, but never both.
