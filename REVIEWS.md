# Reviews

## 2027-01-07, at be90099
Two small bugs, both in what's said about a file that's refused. No wrong chart, wrong figure or
panic was found, and no file was lost apart from the pages that NOTES.md says are replaced.

### What was tried
- 2,000 random projects, read back from the SVG and compared with a new model. They had deep
  summaries with and without their own plans, blank teams, shuffled rows, every paper, `--across`
  and `--as-of`. Bars, shadows, labels, frames, lane counts, warnings and the printed list agreed.
- Odd files: byte-order marks, UTF-16, other line ends, quotes, markup, control characters, other
  scripts, repeated rows and headings, the years 0 and 9999, and a name of a megabyte.
- 20,000 tasks in five shapes, which took 4 s at most, and `--across 1000`.
- Links, a pipe, a page as the input, the input among the pages, a page cut short, six runs at
  once, runs that were killed, and a save that fails.
- Pages in Chromium. A page on each paper prints as one sheet of the right size.

### Bugs
1. **An unknown column gets no warning if the file has a mistake, even one that the column caused.**

       id,name,parent_id,start,end
       1,Phase,,,
       2,Dig,1,2027-01-04,2027-01-15

   It should warn that the column "parent_id" isn't used, since NOTES.md says "An unknown column gets
   a warning", and that heading is all that needs mending. It exits with 1 and says only `line 2: a
   task with no subtasks needs a start and an end`, which sends the user to a sound row. Likewise,
   under the headings `planned_start,planned_finish`, a row with both dates gets only `give both
   planned_start and planned_end, or neither`.

2. **Only one circle of parents is listed in a run.**

       id,name,parent,start,end
       1,Dig,1,2027-01-04,2027-01-15
       2,Pour,2,2027-01-04,2027-01-15

   It should list lines 2 and 3, since NOTES.md says "Each bad row is listed with its first mistake",
   and these rows are sound enough for their parents to be checked. It says only `line 2: the task is
   its own ancestor`. If Pour's parent is 9, it lists only line 3, and leaves out Dig's circle.

### For the owner to decide
Each of these was seen. None is counted as a bug, since an owner could fairly want it.
- **Should one far-off date get a warning?** In examples/clinic.csv, change the end of "Imaging
  interface" from 2027-06-25 to 2072-06-25. The project goes from 38% to 68% done, and most bars
  shrink to a few points. With 9999-12-31, for "no end yet", it's 74% and most are hairlines.
- **Should a partly planned summary show a slip?** Give Phase no planned dates, and two subtasks:
  Dig, which is planned for 4 to 15 January and on time, and Pour, which has no plan and ends on
  31 March. Phase says `+75d`, with no warning, though no task is late.
- **Should a lane's heading count a late summary?** Plan Phase to end on 15 January, and give it only
  an unplanned subtask that ends on 31 March. Phase says `+75d`, but nothing is red, and the heading
  says just "1 task in all".
- **Should a run remove an edited page, or another project's, without saying so?** Both go if they're
  in `--out`. But a page whose editor put `<?xml …?>` on top stops the run, as not "made by this
  command", though README.md says that edited pages are removed.
- **Should the old pages outlast a failed save?** They're removed first. When the first new page
  couldn't be written, the run exited with 2 and left the folder empty. A run that's killed can also
  leave a hidden `.page-….saving~` file, which was still there after the next run.
- **Should a last row with no line end get a warning?** A file that's cut short in its last cell is
  accepted, so a progress of `100` reads as `10`, and the task is flagged overdue.
- **Should "İnşaat" and "inşaat" be one team?** They get a lane each, with no warning.

## 2027-01-07, a second look, at 8abc917
One small bug, in which folders `--out` accepts. No wrong chart, wrong figure, lost file or panic
was found. The code hasn't changed since the review above, so its bugs and questions still stand.

### What was tried
- 600 random projects with no planned dates on a summary, against the build from before the last
  ticket (28b24bd). The pages, the printed lines and the warnings were the same, byte for byte.
- Those and 600 with such dates, many with lanes and frames taller than a page. No task or lane was
  on a page twice, only summaries were repeated in a stretch, and no spare page was blank. Every
  "continued" and "on page N" was right. Another time zone and locale changed nothing.
- 27 ways to name the folder, file names that aren't UTF-8, and empty, repeated and huge options.
- Stray quotes, unnamed columns, invisible characters in ids, and headings repeated among the rows.
- Sheets padded to 16,384 columns or a million rows, 20,000 teams, 20,000 bad rows, and 5,000 tasks
  that every break cuts. They took 4 s at most.
- A pipe that stalled for 75 s, and a folder that was locked for 70 s. Both runs waited and finished.
- Pages in Chromium: the sample in gray, Hebrew, Arabic, Cyrillic, Greek, Vietnamese and emoji, and
  a calendar of four and a half years.

### Bugs
1. **A folder whose path ends in `/.` is refused.**

       tmp/main examples/clinic.csv --out "$PWD/."

   It should save the pages, as `--out .` and `--out "$PWD"` do, since that's the same folder. A
   script gets such a path from `"$PWD/$(dirname tasks.csv)"`. It exits with 2, and says `"(an invalid
   path, such as one with a name that's empty, . or .., or contains a slash)": the path or the
   operation is invalid`, which names neither the option nor the folder. So does `--out pages/.`.
   The old pages are left as they were.

### For the owner to decide
Each of these was seen. None is counted as a bug, since an owner could fairly want it.
- **Should a cell that swallows whole rows get a warning?** In a file that's typed by hand, two ditto
  marks make one quoted cell of all that's between them. That's sound CSV, but here the unfinished
  Cure is lost, and so is Roof. With `--as-of 2027-02-01` it prints `2 tasks on 1 page` and
  `100% done`, flags nothing, and warns only that "notes" isn't used.

      name,start,end,progress,notes
      Dig,2027-01-04,2027-01-15,100,Ask Bob
      Pour,2027-01-04,2027-01-15,100,"
      Cure,2027-01-04,2027-01-15,0,
      Roof,2027-01-04,2027-01-15,100,"

- **Should a filled column with no heading get a warning?** Under `name,start,end,,`, planned dates in
  the last two cells are dropped without a word, so no slip is shown. NOTES.md says "An unknown
  column gets a warning", and makes no exception for these.
- **Should the printed list name a task's summary?** If South wing and East wing each have an overdue
  Inspection, it can print `overdue: Inspection (Site), due 2027-01-15, page 1` twice, with nothing to
  tell them from each other, or from North wing's finished one.
- **Should the late part of a bar stand out in black and white?** In gray it's only a shade darker
  than the rest, and the key's two boxes look nearly alike. The slip, flags and done edge stay clear.
- **Should every month be named?** From 2027-01-04 to 2030-12-31 on one A4 page, the calendar names
  every month but three of the Februaries, which are a little too narrow for the word.
