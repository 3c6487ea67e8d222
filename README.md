# schedule-bars

This command turns a CSV file of a project's tasks into a chart that you can print for a meeting. It
packs the tasks into a lane for each team, and rolls subtasks up under summary bars. The original
plan is a thin shadow under each bar, with the days of slip beside the name. Given progress figures
and a date, it also shows what's done and what should have been. A large project is split across
pages, at breaks that cut through few tasks.

## Drawing a chart
Run `stet build` in this folder to build the command as tmp/main. The file examples/groundwork.csv
has one summary, its two subtasks, and a task for another team:

    id,name,team,parent,start,end,planned_start,planned_end,progress
    1,Groundwork,Site,,,,,,
    2,Dig,,1,2027-01-04,2027-01-15,2027-01-04,2027-01-08,100
    3,Pour,,1,2027-01-18,2027-01-29,2027-01-11,2027-01-22,40%
    4,Inspection,Legal,,2027-02-01,2027-02-05,,,

This charts it for a meeting on 2 February:

    tmp/main examples/groundwork.csv --out tmp/pages --as-of 2027-02-02

The command saves tmp/pages/page-01.svg, which you can open in a browser and print. It also prints
where the work stands:

    4 tasks on 1 page
    57% done
    overdue: Pour (Site), due 2027-01-29, page 1
    late to start: Inspection (Legal), due 2027-02-01, page 1

To see a project that takes six pages, try examples/clinic.csv, which has 200 tasks.

| Option | Meaning |
|-|-|
| `-o`, `--out FOLDER` | The pages go in this folder, in place of an earlier run's. It's required. |
| `--title TEXT` | This heads every page. The default is "Project schedule". |
| `--paper NAME` | The paper is `a4` (the default), `a3`, `letter` or `tabloid`, all landscape. |
| `--across N` | The project's time is divided into N stretches. Each takes as many pages as its lanes need. |
| `--as-of DATE` | The day of the meeting heads every page, and is ruled down the chart. |

The command exits with 1 for mistakes in the file, which it lists by line after any warnings, and
with 2 for any other failure.

## Writing the file of tasks
The file is CSV in UTF-8, with its columns in any order. Only `name`, `start` and `end` have to be
there. A column that isn't used gets a warning, unless it has no heading and is empty.

- `start` and `end` are the current dates, and both days are included.
- `planned_start` and `planned_end` are the original dates. Leave them empty for a new task.
- `parent` is the `id` of the task's summary, which needs no dates of its own.
- `team` names the task's lane. A task with no team takes its summary's.
- `progress` is a whole number from 0 to 100, with or without `%`. An empty cell means 0.

Don't type ditto marks (`"`), since CSV reads all that's between two of them as one cell. If a cell
below the headings holds a line break, and at least as many of the file's separators as the heading
row has, its row gets the warning `a quoted cell runs over several lines, and may have swallowed
tasks`. That goes for any column, used or not. A row's cells that both begin and end with a
separator or a line break, as those between several ditto marks do, are also counted together as one
cell. A long note can set the warning off, and the run still succeeds.

That warning is only promised for rows that were typed with all their cells. If ditto marks join a
row that's also short of a cell, a task can be lost without one.

## Reading the chart
- **Summaries.** A summary runs exactly from its earliest child's start to its latest child's end.
- **Planned dates.** If you give a summary planned dates, its shadow and its slip go by them, and a
  warning names the first direct subtask in the file that's planned to start before them or to end
  after them. Otherwise its shadow runs from its children's earliest planned start to their latest
  planned end, and it has none if they have none. Planned dates are never passed down to a subtask.
- **Progress.** The done share of a bar has a thick, dark top edge. A summary's progress is the
  average over the tasks below it that have no subtasks, weighted by their current days, and rounded
  down only at the end. So is the project's.
- **Flags.** With both `progress` and `--as-of`, an unfinished task that should have ended before
  that day is flagged `overdue`. Any other that should have begun before it, and is at 0, is `late
  to start`. The printed list has the flagged tasks in order of the days that they missed, each with
  the page that has its bar on that day.
- **Labels.** A label has the task's name, and then any slip, progress and flag. If it would be
  wider than the chart, the name is cut short with an ellipsis, and those three are kept whole.
- **Breaks.** A break is within an eighth of a page of an even split, on a day that cuts the fewest
  tasks. A task or a summary counts as cut if the break passes through its bar, its shadow or the
  dotted line between them. All pages have one scale, at which the longest stretch of time fills the
  chart, so a shorter one leaves room at the right.

Text is measured by Helvetica's widths, and by estimates for other scripts. Each label tells the
viewer to fit that width, as browsers do. A viewer that ignores SVG's `textLength` may set a label
wider than its room, if the label is in another script or the viewer has no Helvetica, Arial or
Liberation Sans.

## What happens to earlier pages
A run first removes the earlier pages from its folder. It knows one by the tag that it begins with,
and by a name that goes with the page number in its footer. A page that has both is removed, even if
you've edited it or it's another project's, so give it a name such as `march.svg` to keep it.

Anything else that's named `page-N.svg` stops the run, and is kept. That goes for an edited page
that no longer begins with the tag, as when an editor has put `<?xml …?>` above it. It also goes for
a page that was copied or renamed to another number, a link, a folder or someone else's picture.

Don't let another program write pages there during a run, since a file that it puts in an old page's
place can be lost.

NOTES.md has the rules that must always hold, and the smaller ones that this page leaves out.

## What's proved
`stet prove` checks these for every input. The proofs about the chart start from the file's rows,
and end at the layout: which pages a task is on, its row, and its place along that row. They don't
rule out a crash. The names in brackets say where the claims are.

- Each row becomes one task with that row's name. Unless it's a summary, it has the row's dates and
  progress too. A summary's children are just the rows that name it as their parent. This relies on
  a check, made on every run, that no row was lost in a circle of parents. (`project.from_sheet`)
- A summary's current dates, planned dates and progress follow the rules above, and so does the
  project's progress. No summary, nor the project, is at 100 while a task below it is unfinished.
  The search for a subtask that's planned outside its summary finds the first one. (`plan`, `work`,
  `project.from_sheet`, `summary_warnings`)
- Just the tasks that are overdue or late to start are flagged. The list has each of them once and
  no other, in order of the days that they missed, with a page that has the task on that day.
  (`plan.Plan`, `missed.entries`)
- Two tasks on one row never touch, counting their bars, shadows and labels. No two lanes share a
  row, and none goes past a page's last row. (`packing`, `pages.lay_out`)
- For each day of a task's bar or shadow, a page with that day has the task, in its team's lane. So
  no task is left off, and one that's cut is named on both pages. (`pages.lay_out`)
- A label has the whole name, or ends it with an ellipsis if that's too wide for the chart. Then
  come the task's true slip, progress and flag. (`pages.lay_out`)
- Every bar and shadow is placed at its own dates, on the one scale. A task's late days are just
  those after its planned end. (`pages.lay_out`, `plan.Task.overrun`)
- The stretches of time cover the project, with no day missed or repeated. No day within an eighth
  of a page of the even split cuts fewer tasks than the break, which is in that range.
  (`pages.lay_out`)
- Saving a page never overwrites a file. A file is only removed if it was read, and began with this
  command's tag. (`output.save`, `own_pages.is_our_page`)

## What's only tested
`stet test --scripts` tries the rest on examples and random inputs.

- **Reading.** Tests cover the options, the CSV, the choice of each task's team and every warning,
  including that of ditto marks. They check that sound files are accepted and each mistake is
  listed.
- **Measuring text.** The widths of letters are only tested, though the proofs about labels rely on
  them.
- **The rest of the layout.** Tests check that few rows are used and the last is on the paper, that
  a frame holds the right tasks, that a team has one lane, and that only a summary is repeated in a
  stretch. They also check the number of stretches, ties between breaks, how much of a long name is
  kept, and the "in" and "now starts" notes.
- **Drawing and printing.** Random projects' SVG is read back and compared with a model that shares
  no code with the program (src/rules.tests). That covers the bars, red parts, done edges, dotted
  lines, labels, lane headings, calendar, status date and key, and the printed list.
- **The folder.** Simulated crashes, full disks and simultaneous runs never leave old and new pages
  mixed. Renamed pages, links and folders are kept, and the folder is tried under many spellings.
- **Size.** A script charts 20,000 tasks, and lists a circle of 10,000 parents.
