# Notes

## Open questions
- **What is the input?** SPEC.md doesn't say. It's a CSV file, since any spreadsheet or planning tool can export one.
- **What if the file gives a summary dates that its subtasks contradict?** The subtasks win, as SPEC.md says, and a warning names the line.
- **Is a task cut when a break passes only through its shadow?** It counts as cut, because a shadow with no name tells the reader nothing.
- **Should cutting a dotted line cost as much as cutting a bar?** It does, since the task is then named on both pages. So a break may cut two bars to spare three dotted lines. The alternative is to count bars first.
- **Should pages line up when they're taped side by side?** They don't. Each page is packed by itself, to be read as a handout.
- **Is a page still the command's once someone has edited it?** It is if it still has its name, its page number and the command's own tag, so the next run removes it. So is a page from another folder that has all three. Rename it to keep it. The alternative is a checksum in each page, so that an edited one stops the run, as would every page that was made without one.
- **May another program write a page while the command runs?** Not safely. A file that replaces an old page just after it's checked is removed. Runs of this command take turns.

## Rules that must always hold
1. Two tasks share a row only if neither their bars nor their labels touch.
2. A summary runs exactly from its earliest child's start to its latest child's end.
3. A task cut by a page break is named on both pages.
4. No task is left off the chart, put in another team's lane, or pushed off the paper.
5. Every bar and shadow stands at its own dates, and the slip beside it is the true number of days.
6. A page break goes where it cuts the fewest tasks, among the days near an even split.
7. I never print last week's page among this week's, and never lose a file that the command didn't make.

## Other rules
### The file
- Headings may be in any case, with spaces for underscores. An unknown column gets a warning, and only a known one is a mistake if it's repeated.
- Cells may be separated by commas, semicolons, tabs or bars. Empty rows are skipped, even above the headings. Every other row needs a cell for each heading.
- Line breaks and runs of spaces in a cell become one space.
- Teams that differ only in case are one team, spelled as it first appears. Turkish İ and ı aren't paired with i and I. Ids have to match exactly.
- Invisible characters, such as a zero-width space, make no difference to a heading, a date or a team.
- A task with no team of its own or above it goes in "No team". Such a summary goes with its children if they share a team, and otherwise in "Across teams". If the file has a team of either name, it's the same lane.
- A summary's planned dates are rolled up from the children that have them. Its own are used only if none does.
- Each bad row is listed with its first mistake, but nothing is read after a misplaced quote. Ids, parents and missing dates are checked once the rows are sound.
- A file with a mistake, or with no tasks, draws nothing and leaves the folder alone.

### The chart
- Slip is the calendar days from the planned end to the current end. The part of a task's bar after its planned end is red.
- Lanes are in the order that their teams first appear. A lane's heading counts its tasks over the whole project, leaving out summaries unless it has nothing else.
- A summary and its subtasks in the same team share a frame, up to five frames deep. Any other subtask says "in" and its summary's name.
- A label goes inside its bar, or else after it, before it or across it. A summary's goes above its bar.
- A label that's wider than the page is cut short with an ellipsis. So are a long title, team or "in" note.
- A task is also named on a page that has only its shadow, or the dotted line from its shadow to its bar. There it says when it now starts.
- A bar is never drawn less than half a point wide.

### Pages
- Without `--across`, time is divided into stretches of about 32 weeks on A4, in proportion to the width on other paper, but into no more than one stretch for each 50 tasks.
- `--across` can't be more than the project's days.
- A break may move an eighth of a page from the even split. Summaries count among the tasks that it cuts. A tie goes to a Monday, and then to the nearest day.
- All pages have the same scale, so a shorter stretch leaves room at the right.
- Pages run through all the lanes for one stretch, and then the next. A lane with nothing in a stretch is left out of it, and a stretch with no tasks gets a page that says so.
- A lane or a summary's frame is only split down the pages if it's taller than one. Its heading or its summary is then repeated.
- If the folder has a `page-N.svg` that this command didn't make, the run is refused. A link or a folder of that name is never its own, and nor is a page that was copied or renamed to another number.
- A run that's interrupted may leave only some of its pages, or some of the old ones, but never both.
