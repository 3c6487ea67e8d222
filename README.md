# schedule-bars

Draws a project's tasks as SVG pages for printing. Tasks are packed into a lane for each team, and
subtasks are rolled up under summary bars. The original plan is a thin shadow under each bar, with
the days of slip beside the name. Given progress figures and a date, it shows what's done and what
should have been. A large project is split across pages, at breaks that cut through few tasks.

    stet build
    tmp/main examples/clinic.csv --out tmp/pages --title "Riverside clinic" --as-of 2027-06-14

That saves page-01.svg to page-06.svg in tmp/pages. Open them in a browser to print them. It also
prints where the work stands:

    200 tasks on 6 pages
    38% done
    overdue: Medical gas design (Engineering), due 2027-03-12, page 1
    ...
    late to start: Regulator's visit (Clinical), due 2027-05-24, page 3
    ...

| Option | Meaning |
|-|-|
| `-o`, `--out FOLDER` | Where the pages go, in place of an earlier run's. |
| `--title TEXT` | The heading of every page. |
| `--paper NAME` | `a4` (the default), `a3`, `letter` or `tabloid`, all landscape. |
| `--across N` | Divide the project's time among N pages. Lanes take as many pages down as they need. |
| `--as-of DATE` | The day of the meeting, such as `2027-02-16`. It heads every page, and is ruled down the chart. |

It exits with 1 for mistakes in the file, which it lists by line after any warnings, and with 2 for
any other failure.

A run first removes the earlier pages from its folder. It knows one by the tag that it begins with,
and by a name that goes with the page number in its footer. A page that has both is removed, even if
you've edited it or it's another project's, so give it a name such as `march.svg` to keep it.

Anything else that's named `page-N.svg` stops the run, and is kept. That goes for an edited page
that no longer begins with the tag, as when an editor has put `<?xml …?>` above it. It also goes for
a page that was copied or renamed to another number, a link, a folder or someone else's picture.

## The file of tasks
It's CSV in UTF-8, with its columns in any order. Only `name`, `start` and `end` have to be there.
A column that isn't used gets a warning, unless it has no heading and is empty.

    id,name,team,parent,start,end,planned_start,planned_end,progress
    1,Groundwork,Site,,,,,,
    2,Dig,,1,2027-01-04,2027-01-15,2027-01-04,2027-01-08,100
    3,Pour,,1,2027-01-18,2027-01-29,2027-01-11,2027-01-22,40%
    4,Inspection,Legal,,2027-02-01,2027-02-01,,,

- `start` and `end` are the current dates, and both days are included.
- `planned_start` and `planned_end` are the original ones. Leave them empty for a new task.
- `parent` is the `id` of the task's summary, which needs no dates of its own.
- If you give a summary planned dates, its shadow and its slip go by them. Otherwise they go by its
  subtasks'. A warning names the first direct subtask that's planned outside them.
- A task with no `team` takes its summary's.
- `progress` is a whole number from 0 to 100, with or without `%`. Empty means 0, and a summary's is
  worked out from its subtasks. It's in the label, and the done share of a bar has a dark top edge.

With both `progress` and `--as-of`, an unfinished task that should have ended before that day is
flagged `overdue`. Any other that should have begun, and is at 0, is `late to start`.

Don't type ditto marks (`"`), since CSV reads all that's between two of them as one cell. If a cell
below the headings holds a line break, and at least as many of the file's separators as the heading
row has, its row gets the warning `a quoted cell runs over several lines, and may have swallowed
tasks`. That goes for any column, used or not. A long note can set it off, and the run still
succeeds. A row's cells that both begin and end with a separator or a line break, as those between
ditto marks do, are also counted together as one cell. The warning is only promised for rows that
were typed with all their cells. If ditto marks join a row that's also short of a cell, a task can
be lost without one.

NOTES.md has the smaller rules.

## What's proved
The proofs start from the file's rows, and end at the layout: which pages a task is on, its row, and
its place along that row. What comes before and after is only tested: reading the CSV and the
options, drawing the SVG, and printing the figures, warnings and list. So is measuring text, which
the rules about labels rely on. The proofs don't rule out a crash.

- **The file.** Each row becomes one task with that row's name. Unless it's a summary, it has the
  row's dates and progress too. A summary's children are just the rows that name it as their parent.
  That no row is lost in a circle of parents is checked on every run. Choosing a task's team,
  accepting every sound file, and listing every mistake, are only tested. (`project.from_sheet`)
- **Summaries.** A summary runs exactly from its earliest child's start to its latest child's end.
  (`plan.Plan`)
- **Planned dates.** The planned dates on a row stand, even a summary's, and are never passed down
  to a subtask. A summary with none runs its shadow from its children's earliest planned start to
  their latest planned end, or has no shadow if they have none. The search for the first subtask
  that's planned outside its summary is proved, but that a warning follows is only tested.
  (`project.from_sheet`, `summary_warnings.first_planned_outside`)
- **Progress.** A summary's progress is the average over the tasks below it that have no subtasks,
  weighted by their days, and rounded down only at the end. So is the project's. Neither is at 100
  while any task below it is unfinished. (`plan.Plan`, `plan.Plan.progress`, `work.Work.percent`,
  `plan.nothing_unfinished_is_hidden`)
- **Flags.** Just the tasks that are overdue or late to start are flagged. The list has each of them
  once and no other task, with the day that it missed and a page that shows it on that day. It's in
  order of those days. The counts in the lanes' headings are only tested. (`plan.Plan`,
  `missed.entries`)
- **Rows.** Two tasks on one row never touch, counting their bars, shadows and labels. No two lanes
  share a row, and none goes past a page's last row. That the last row is on the paper, that few
  rows are used, and that a frame holds the right tasks, are only tested. (`packing.Block`,
  `packing.nothing_is_overprinted`, `pages.lay_out`)
- **No task is left off, and a cut task is named on both pages.** For each day of a task's bar or
  shadow, a page with that day has the task, in its team's lane. That only a summary is repeated in
  a stretch of time, and that a team has just one lane, are only tested. (`pages.lay_out`)
- **Labels.** A label begins with the task's whole name. If that would make it wider than the chart,
  the name ends with an ellipsis instead. Then come the task's true slip, progress and flag, which
  are never shortened. How much of a long name is kept, and the "in" and "now starts" notes, are only
  tested. (`pages.lay_out`)
- **Dates.** All pages have one scale, at which the longest stretch of time fills the chart. Every
  bar and shadow is placed at its own dates on that scale. A task's late days are just those after
  its planned end. Placing the red part, the done edge, the dotted line, the calendar and the status
  date's line is only tested. (`pages.lay_out`, `plan.Task.overrun`)
- **Breaks.** The stretches of time cover the project, with no day missed or repeated. Each break is
  within an eighth of a page of an even split, and no other day in that range cuts fewer tasks. A
  task or a summary counts as cut if the break passes through its bar, its shadow or the dotted line
  between them. The number of stretches, and how a tie is settled, are only tested.
  (`pages.lay_out`)
- **Files.** Saving a page never overwrites a file. A file is only removed if it was read, and began
  with the tag that this command puts on its pages. A page that you've edited, or another project's,
  has that tag too. That a renamed page is kept is only tested. A file that another program puts in
  a page's place during a run can still be lost. (`output.save`, `own_pages.is_our_page`)

## What's only tested
Random projects are drawn, with shuffled rows, blank and respelled teams, and with and without
`--across`, progress and a status date. Their SVG is read back and compared with a model that shares
no code with the program (src/rules.tests):
- each task's lane, name, bar, shadow, red part, arrows, slip, and "in" and "now starts" notes
- its progress, done edge, flag and line in the printed list
- each warning of a subtask that's planned outside its summary
- that nothing of a task touches another task or leaves the page
- the frames around each task, and the summary at the head of each
- the calendar's lines and names, and where the breaks fall
- the lanes' order, counts and pointers to other pages
- the status date, and that its line is at its day and crosses no words
- that the key has just the marks of progress and status that the run uses

Simulated crashes, full disks and simultaneous runs never leave old and new pages mixed. Someone
else's picture, link or folder that's named like a page stops the run, and is kept. So is a page
that was copied to another number. The folder is tried under many spellings.

The CSV reader is tried on sheets with random separators, column orders, unused and unnamed columns,
empty rows and bad lines. Ditto marks in random cells never swallow a task without a warning or a
refusal, so long as each row was typed with all its cells. Each kind of refusal comes with its
warnings. The mistakes listed for random ids, parents and missing dates match a slow model's. A
script charts 20,000 tasks, and lists a circle of 10,000.

Text is measured by Helvetica's widths, and by estimates for other scripts. Each label tells the
viewer to fit that width, as browsers do. A viewer that ignores SVG's `textLength` may set a label
wider than its room, if the label is in another script or the viewer has no Helvetica, Arial or
Liberation Sans.
