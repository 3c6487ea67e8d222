# schedule-bars

Draws a project's tasks as SVG pages for printing. Tasks are packed into a lane for each team, and
subtasks are rolled up under summary bars. The original plan is a thin shadow under each bar, with
the days of slip beside the name. A large project is split across pages, at breaks that cut through
few tasks.

    stet build
    tmp/main examples/clinic.csv --out tmp/pages --title "Riverside clinic"

That prints `200 tasks on 6 pages`, and saves page-01.svg to page-06.svg in tmp/pages. Open them in
a browser to print them.

| Option | Meaning |
|-|-|
| `-o`, `--out FOLDER` | Where the pages go. An earlier run's pages there are removed. |
| `--title TEXT` | The heading of every page. |
| `--paper NAME` | `a4` (the default), `a3`, `letter` or `tabloid`, all landscape. |
| `--across N` | Divide the project's time among N pages. Lanes take as many pages down as they need. |

It exits with 1 for mistakes in the file, which it lists by line, and with 2 for any other failure.

## The file of tasks
It's CSV in UTF-8, with its columns in any order. Only `name`, `start` and `end` have to be there.

    id,name,team,parent,start,end,planned_start,planned_end
    1,Groundwork,Site,,,,,
    2,Dig,,1,2027-01-04,2027-01-15,2027-01-04,2027-01-08
    3,Pour,,1,2027-01-18,2027-01-29,2027-01-11,2027-01-22
    4,Inspection,Legal,,2027-02-01,2027-02-01,,

- `start` and `end` are the current dates, and both days are included.
- `planned_start` and `planned_end` are the original ones. Leave them empty for a new task.
- `parent` is the `id` of the task's summary, which needs no dates of its own.
- A task with no `team` takes its summary's.

NOTES.md has the smaller rules.

## What's proved
- **Rows.** Two tasks that are packed on one row never touch, counting their bars, their shadows
  and the room kept for their labels. Packing keeps the number of tasks, and stays within the rows
  that it's given.
- **Summaries.** A summary's current dates run exactly from its earliest child's start to its
  latest child's end. Finding the children in the file, and rolling up planned dates, are only tested.
- **Breaks.** The pages' stretches of time follow one another, with no day missed or repeated. Each
  break is within an eighth of a page of an even split, and no other such day cuts fewer tasks.
- **Cut tasks.** Asked to place a task in a stretch of time that holds any day of its bar or its
  shadow, the layout never declines. That its name then reaches both pages is only tested.
- **Files.** A file is only removed after it has passed the check for this command's own pages, and
  pages are only saved by a call that refuses to overwrite. The check itself is only tested.

## What's only tested
Random projects are drawn, and their SVG is read back and compared with a model: every task is
named in its team's lane on each side of a break, at the right dates and with the right slip, and
nothing of it touches another task or leaves the page. Simulated crashes, full disks and simultaneous
runs never leave old and new pages mixed. Reading the file and the calendar axis have example tests.

Text is measured by Helvetica's widths, and by estimates for other scripts. Each label tells the
viewer to fit that width, as browsers do. A viewer that ignores SVG's `textLength` and has no
Helvetica, Arial or Liberation Sans may set labels wider than their room.
