# schedule-bars

Draws a project's tasks as SVG pages for printing. Tasks are packed into a lane for each team, and
subtasks are rolled up under summary bars. The original plan is a thin shadow under each bar, with
the days of slip beside the name. Given progress figures and a date, it shows what's done and what
should have been. A large project is split across pages, at breaks that cut through few tasks.

    stet build
    tmp/main examples/clinic.csv --out tmp/pages --title "Riverside clinic" --as-of 2027-06-14

That saves page-01.svg to page-06.svg in tmp/pages. Open them in a browser to print them. It also
prints where the work stands:

    200 tasks on 6 pages
    38% done
    overdue: Medical gas design (Engineering), due 2027-03-12, page 1
    ...
    late to start: Regulator's visit (Clinical), due 2027-05-24, page 3
    ...

| Option | Meaning |
|-|-|
| `-o`, `--out FOLDER` | Where the pages go. An earlier run's pages there are removed, even if you've edited them. |
| `--title TEXT` | The heading of every page. |
| `--paper NAME` | `a4` (the default), `a3`, `letter` or `tabloid`, all landscape. |
| `--across N` | Divide the project's time among N pages. Lanes take as many pages down as they need. |
| `--as-of DATE` | The day of the meeting, such as `2027-02-16`. It heads every page, and is ruled down the chart. |

It exits with 1 for mistakes in the file, which it lists by line, and with 2 for any other failure.

## The file of tasks
It's CSV in UTF-8, with its columns in any order. Only `name`, `start` and `end` have to be there.

    id,name,team,parent,start,end,planned_start,planned_end,progress
    1,Groundwork,Site,,,,,,
    2,Dig,,1,2027-01-04,2027-01-15,2027-01-04,2027-01-08,100
    3,Pour,,1,2027-01-18,2027-01-29,2027-01-11,2027-01-22,40%
    4,Inspection,Legal,,2027-02-01,2027-02-01,,,

- `start` and `end` are the current dates, and both days are included.
- `planned_start` and `planned_end` are the original ones. Leave them empty for a new task.
- `parent` is the `id` of the task's summary, which needs no dates of its own.
- If you give a summary planned dates, its shadow and its slip go by them. Otherwise they go by its
  subtasks'. A warning names the first direct subtask that's planned outside them.
- A task with no `team` takes its summary's.
- `progress` is a whole number from 0 to 100, with or without `%`. Empty means 0, and a summary's is
  worked out from its subtasks. It's in the label, and the done share of a bar has a dark top edge.

With both `progress` and `--as-of`, an unfinished task that should have ended before that day is
flagged `overdue`. Any other that should have begun, and is at 0, is `late to start`.

NOTES.md has the smaller rules.

## What's proved
The proofs run from the file's rows to the layout, which gives each task its pages, its row and its
place across them. Reading the CSV before that, and writing the SVG after it, are only tested. The
proofs are about runs that finish, and don't rule out a crash.

- **The file.** Each row becomes one task, with the row's name, and with its dates and progress
  unless it's a summary. A task's children are just the rows that name it as their parent. Choosing
  its team, and that a sound file is accepted, are only tested. (`project.from_sheet`)
- **Summaries.** A summary runs exactly from its earliest child's start to its latest child's end.
  (`plan.Plan`)
- **Planned dates.** A task or a summary has just the planned dates that its row gives. A summary
  with none runs from the earliest planned start to the latest planned end among its children that
  have any, and has no shadow if none does. So no subtask's dates come from its summary's. Given a
  summary's dates and children, the child to warn of is the first in the file that's planned outside
  them, if there is one. Making the warning from that is only tested. (`project.from_sheet`,
  `project.first_planned_outside`)
- **Progress.** A summary adds up its children's days and done days with no rounding, and its figure
  is rounded down from those. The project's comes likewise from all the tasks with no subtasks.
  Neither is at 100 while a task below it, at any depth, is under 100. Printing the project's
  figure, and marking the done share of a bar, are only tested. (`plan.Plan`, `plan.Plan.progress`,
  `plan.nothing_unfinished_is_hidden`)
- **Flags.** Just the tasks that are overdue or late to start are flagged. Every label of a task has
  its true progress and flag in full, after the slip and before any note. The list has each flagged
  task once and no other, in order, with the day that it missed and a page that has it on that day.
  The wording of the list's lines, and the lanes' counts, are only tested. (`plan.Plan`,
  `pages.lay_out`, `missed.entries`)
- **Rows.** Two tasks on one row never touch, counting their bars, their shadows and the measured
  width of their labels. Packing loses, repeats and changes no task. No two lanes share a row, and
  none goes past a page's last row. Measuring text, and that those rows fit on the paper, are only
  tested. (`packing.Block`, `packing.fill`, `pages.lay_out`)
- **No task is left off, and a cut task is named on both pages.** For each day of a task's bar or
  shadow, some page with that day has the task. Wherever a task is, it's in its team's lane, and its
  label begins with its whole name, unless that would make the label wider than the chart. Then the
  name ends with an ellipsis. How much of it is kept, and that only a summary is ever repeated in
  one stretch of time, are only tested. (`pages.lay_out`)
- **Dates and slip.** All pages have one scale, at which the longest stretch of time fills the
  chart. Every bar and shadow is placed at its own dates on it, and the slip in a label is the true
  number of days. A task's late days are just those after its planned end. Painting them red, the
  dotted line from a shadow to its bar, and that the calendar agrees with the scale, are only
  tested. (`pages.lay_out`, `plan.Task.overrun`)
- **Breaks.** The stretches of time cover the project, with no day missed or repeated. Each break is
  within an eighth of a page of an even split, and no other such day cuts fewer of the project's
  tasks. A task or a summary counts as cut if the break passes through its bar, its shadow or the
  dotted line between them. The number of stretches, and how a tie is settled, are only tested.
  (`pages.lay_out`)
- **Files.** A file is only removed after it has been read, and began with the tag that names this
  command as its maker. That it also has the name that the command gave it is only tested. Pages are
  only saved by a call that refuses to overwrite. Another program could still replace a page in the
  instant between that read and the removal. (`output.save`)

## What's only tested
Random projects are drawn, with shuffled rows, blank and respelled teams, and with and without
`--across`, progress and a status date. Their SVG is read back and compared with a model that shares
no code with the program (src/rules.tests):
- each task's lane, name, bar, shadow, red part, arrows, slip, and "in" and "now starts" notes
- its progress, done edge, flag and line in the printed list
- each warning of a subtask that's planned outside its summary
- that nothing of a task touches another task or leaves the page
- the frames around each task, and the summary at the head of each
- the calendar's lines and names, and where the breaks fall
- the lanes' order, counts and pointers to other pages
- the status date, and that its line is at its day and crosses no words
- that the key has just the marks of progress and status that the run uses

Simulated crashes, full disks and simultaneous runs never leave old and new pages mixed. Someone
else's picture, link or folder that's named like a page stops the run, and is kept. So is a page
that was copied to another number. The CSV reader is tried on sheets with random separators, column
orders, unused columns, empty rows and bad lines. A script charts 20,000 tasks.

Text is measured by Helvetica's widths, and by estimates for other scripts. Each label tells the
viewer to fit that width, as browsers do. A viewer that ignores SVG's `textLength` may set a label
wider than its room, if the label is in another script or the viewer has no Helvetica, Arial or
Liberation Sans.
