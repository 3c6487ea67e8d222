// These tests run the real main on a simulated machine.
import sim
import server/scenarios { CommandResult, check_concurrent, read_file, run_command, write_file }
import ./printed
import ./samples { one_week, swallowed }

const tasks = """
  id,name,team,parent,start,end,planned_start,planned_end
  1,House,Site,,,,,
  2,"Dig, then level",,1,2027-01-04,2027-01-15,2027-01-04,2027-01-08
  3,Permit,Legal,1,2027-01-18,2027-01-31,,
  """

fn with_tool(scene: fn()) {
  scenarios.run(main, autostart: false, files: [("in", tasks)], scene)
}

fn warning(line: Int, message: Str) -> Text { "schedule-bars: warning: line {line}: {message}\n" }

fn mistake(line: Int, message: Str) -> Text { "schedule-bars: line {line}: {message}\n" }

// The result for a file that can't be charted, from its warnings and its mistakes.
fn refusal(remarks: [Text]) -> CommandResult {
  CommandResult { exit_code: 1, stderr: remarks.join("") }
}

// The result for any other failure.
fn failure(message: Str) -> CommandResult {
  CommandResult { exit_code: 2, stderr: "schedule-bars: {message}\n" }
}

fn not_ours(name: Str) -> CommandResult {
  failure("{name} wasn't made by this command, so move it or change --out")
}

fn unused(heading: Str) -> Text { warning(1, "the column \"{heading}\" isn't used") }

fn unnamed(column: Int) -> Text { warning(1, "column {column} has no heading, and isn't used") }

fn page(number: Int) -> Text? { read_file("out/page-0{number}.svg") }

test "pages are saved as the options ask" with scenarios {
  with_tool(() => {
    expect run_command("in --out out --across 2 --paper letter --title Cottage")
      == CommandResult { stdout: "3 tasks on 2 pages\n" }
    expect page(2) is some(text)
      and text.contains(">Cottage<")
      and text.contains(`width="792.00pt"`)
  })
}

test "each page is saved under its own number" with scenarios {
  with_tool(() => {
    expect run_command("in -o out --across 3").exit_code == 0
    for number in 1..=3 {
      expect page(number) is some(text) and text.contains(">Page {number} of 3<")
    }
  })
}

test "a shorter chart leaves none of the old pages, and all other files" with scenarios {
  with_tool(() => {
    expect run_command("in -o out --across 3").exit_code == 0
    write_file("out/logo.svg", "mine")
    expect run_command("in -o out") == CommandResult { stdout: "3 tasks on 1 page\n" }
    expect page(1) is some(text) and text.contains("Page 1 of 1")
    expect page(2) is none and page(3) is none
    expect read_file("out/logo.svg") == "mine"
  })
}

test "someone else's page stops the run before anything changes" with scenarios {
  theirs = each(
    "",
    "<svg/>",
    `<svg xmlns="http://www.w3.org/2000/svg" width="10" height="10"></svg>`,
    `<svg xmlns="http://www.w3.org/2000/svg" class="schedule-bars-cover"></svg>`,
    `<svg><svg xmlns="http://www.w3.org/2000/svg" class="schedule-bars"></svg></svg>`,
    `<svg xmlns="http://www.w3.org/2000/svg"><text class="number">Page 2 of 2</text></svg>`,
  )
  with_tool(() => {
    expect run_command("in -o out").exit_code == 0
    first = page(1)
    write_file("out/page-02.svg", theirs)
    expect run_command("in -o out --across 2") == not_ours("page-02.svg")
    expect page(1) == first and page(2) == theirs
  })
}

test "a page that was copied to keep it isn't lost" with scenarios {
  with_tool(() => {
    expect run_command("in -o out").exit_code == 0
    kept = page(1) else panic("a page was saved")
    write_file("out/page-20270106.svg", kept)
    run = run_command("in -o out --title New")
    expect read_file("out/page-20270106.svg") == kept
    expect run == not_ours("page-20270106.svg")
  })
}

test "a page is only the command's under the name that the command gave it" with scenarios {
  source = each(1..=3)
  name = "page-{each(0, 1, 2, 3, 4, 10, 2026).zero_pad(each(1..=3))}.svg"
  with_tool(() => {
    expect run_command("in -o out --across 3").exit_code == 0
    contents = page(source) else panic("three pages were saved")
    write_file("out/{name}", contents)
    saved = [page(1), page(2), page(3)]

    run = run_command("in -o out --title New")
    if name == "page-0{source}.svg" {
      expect run.exit_code == 0
    } else {
      expect run == not_ours(name)
      expect read_file("out/{name}") == contents and [page(1), page(2), page(3)] == saved
    }
  })
}

test "a page that someone else saves during a run is never lost" with scenarios {
  with_tool(() => {
    expect run_command("in -o out").exit_code == 0
    operation = each(1..=60)
    (run, was_free) = sim.pause_at_file_operation(
      operation,
      1m,
      () => run_command("in -o out --across 2"),
      _ => {
        is_free = page(2) is none
        if is_free { write_file("out/page-02.svg", "mine") }
        is_free
      },
    )

    if operation == 60 { expect was_free is none }  // So no operation was left out.
    if was_free == true { expect page(2) == "mine" }
    expect run.exit_code == if was_free == true { 2 } else { 0 }
  })
}

test "two runs at once leave one run's pages" with scenarios {
  with_tool(() => check_concurrent("in -o out --across 2", "in -o out --title Other"))
}

test "mistakes and warnings name their lines" with scenarios {
  with_tool(() => {
    write_file("bad", "name,start,end\nA,soon,\n")
    expect run_command("bad -o out")
      == refusal([mistake(2, `start "soon" isn't a date such as 2027-03-31`)])
    expect page(1) is none

    write_file("odd", "name,start,end,cost\nA,2027-01-04,2027-01-04,9\n")
    expect run_command("odd -o out")
      == CommandResult { stdout: "1 task on 1 page\n", stderr: unused("cost") }
  })
}

test "a command line that can't be followed exits with 2" with scenarios {
  with_tool(() => {
    expect run_command("x -o out") == failure("\"x\": no such file or folder")
    expect run_command("in -o out --across 29")
      == failure("--across is more than the project's days, which number 28")
    expect run_command("in -o out --across 0").exit_code == 2
    expect run_command("in -o out --paper a9").exit_code == 2
    expect run_command("in -o in").exit_code == 2 and read_file("in") == tasks
  })
}

const groundwork = """
  id,name,team,parent,start,end,progress
  1,Groundwork,Site,,,,
  2,Dig,,1,2027-01-04,2027-01-13,100
  3,Pour,,1,2027-01-14,2027-02-12,50%
  4,Inspection,Legal,,2027-02-15,2027-02-24,
  """

fn printed_page(number: Int) -> printed.Printed {
  printed.read_page(page(number) else panic("the page wasn't saved"))
}

// Returns the labels on a saved page, in alphabetical order.
fn labels(number: Int) -> List<Text> {
  printed_page(number).tasks.map(task => task.words().map(shape => shape.text).join(" ")).sorted()
}

test "progress is in the labels, and the project's is the second line" with scenarios {
  with_tool(() => {
    write_file("in", groundwork)
    expect run_command("in -o out") == CommandResult { stdout: "4 tasks on 1 page\n50% done\n" }
    expect labels(1) == ["Dig done", "Groundwork 62%", "Inspection", "Pour 50%"]
  })
}

test "each bad progress figure is a mistake on its line" with scenarios {
  with_tool(() => {
    write_file(
      "in",
      """
        name,start,end,progress
        Dig,2027-01-04,2027-01-13,101
        Pour,2027-01-14,2027-02-12,0.5
        """,
    )
    expect run_command("in -o out") == refusal([
      mistake(2, `progress "101" isn't a whole number from 0 to 100`),
      mistake(3, `progress "0.5" isn't a whole number from 0 to 100`),
    ])

    expect page(1) is none
  })
}

test "flagged tasks are listed after the project's progress" with scenarios {
  with_tool(() => {
    write_file("in", groundwork)
    run = run_command("in -o out --as-of 2027-02-16")
    expect run.exit_code == 0 and run.stdout == """
      4 tasks on 1 page
      50% done
      overdue: Pour (Site), due 2027-02-12, page 1
      late to start: Inspection (Legal), due 2027-02-15, page 1\n
      """
    expect run.stderr == ""
    expect labels(1)
      == ["Dig done", "Groundwork 62%", "Inspection late to start", "Pour 50% overdue"]
    expect printed_page(1).headings.map(heading => heading.status)
      == ["2 tasks in all, 1 done, 1 overdue", "1 task in all, 1 late to start"]
  })
}

test "flags go by current dates, and are listed by day and then by line" with scenarios {
  with_tool(() => {
    write_file(
      "in",
      """
        name,start,end,planned_start,planned_end,Progress
        Ends today,2027-03-01,2027-03-10,,,0
        Ended yesterday,2027-03-05,2027-03-09,,,99
        Starts today,2027-03-10,2027-03-14,2027-03-01,2027-03-05,0%
        Barely begun,2027-03-01,2027-03-10,2027-03-01,2027-03-05,1
        A day's work,2027-03-01,2027-03-01,,,
        Finished early,2027-03-12,2027-03-20,,,100%
        """,
    )
    run = run_command("in -o out --as-of 2027-03-10")
    expect run.exit_code == 0 and run.stdout == """
      6 tasks on 1 page
      35% done
      late to start: Ends today (No team), due 2027-03-01, page 1
      overdue: A day's work (No team), due 2027-03-01, page 1
      overdue: Ended yesterday (No team), due 2027-03-09, page 1\n
      """
    expect labels(1) == [
      "A day's work overdue",
      "Barely begun +5d 1%",
      "Ended yesterday 99% overdue",
      "Ends today late to start",
      "Finished early done",
      "Starts today +9d",
    ]
  })
}

test "another team's unfinished task keeps every summary above it from being done" with scenarios {
  with_tool(() => {
    write_file(
      "in",
      """
        id,name,team,parent,start,end,progress
        1,Build,Site,,,,100
        2,Shell,,1,,,
        3,Frame,,2,2027-01-01,2027-04-10,100
        4,Sign-off,Legal,2,2027-04-11,2027-04-11,99
        5,Fit-out,,1,2027-04-12,2027-07-20,100
        """,
    )
    run = run_command("in -o out --as-of 2028-01-01")
    expect run.exit_code == 0 and run.stdout == """
      5 tasks on 1 page
      99% done
      overdue: Sign-off (Legal), due 2027-04-11, page 1\n
      """
    expect run.stderr == warning(2, "the summary's progress is 99%, as its subtasks' is")
    expect labels(1)
      == ["Build 99%", "Fit-out done", "Frame done", "Shell 99%", "Sign-off 99% overdue in Shell"]
  })
}

test "a cut task is flagged on both pages, and listed with the one that has its due day"
    with scenarios {
  with_tool(() => {
    write_file(
      "in",
      """
        name,team,start,end,progress
        Wiring,Power,2027-01-04,2027-03-28,50
        Permit,Legal,2027-01-04,2027-01-08,0
        Lighting,POWER,2027-01-11,2027-04-25,0
        """,
    )
    run = run_command("in -o out --across 2 --as-of 2027-04-05")
    expect run.exit_code == 0 and run.stdout == """
      3 tasks on 2 pages
      21% done
      overdue: Permit (Legal), due 2027-01-08, page 1
      late to start: Lighting (Power), due 2027-01-11, page 1
      overdue: Wiring (Power), due 2027-03-28, page 2\n
      """
    for number in 1..=2 { expect labels(number).has("Wiring 50% overdue") }
    expect printed_page(1).date_line.is_empty() and not printed_page(2).date_line.is_empty()
  })
}

test "a date without the column is shown, and prints nothing more" with scenarios {
  with_tool(() => {
    write_file("in", "name,start,end\nDig,2027-01-04,2027-01-13\nPour,2027-01-14,2027-02-12\n")
    (date, heading, has_line) = each(
      ("2027-02-01", "1 Feb 2027", true),
      ("2027-02-13", "13 Feb 2027", false),
      ("9999-12-31", "31 Dec 9999", false),
    )
    expect run_command("in -o out --as-of {date}")
      == CommandResult { stdout: "2 tasks on 1 page\n" }
    expect printed_page(1).as_of == "Status on {heading}"
    expect printed_page(1).date_line.is_empty() != has_line
    expect labels(1) == ["Dig", "Pour"]
  })
}

test "a bad date leaves the folder alone" with scenarios {
  with_tool(() => {
    write_file("in", groundwork)
    expect run_command("in -o out").exit_code == 0
    before = page(1)
    run = run_command("in -o out --as-of {each("2027-02-30", "2027-2-16", "16/02/2027", "today")}")
    expect run.exit_code == 2 and run.stdout == "" and run.stderr.contains("--as-of")
    expect page(1) == before
  })
}

fn write_planned(rows: [Text]) {
  write_file("in", "id,name,team,parent,start,end,planned_start,planned_end\n{rows.join("\n")}\n")
}

test "a phase that ends as it was planned has no slip, though only one subtask was planned"
    with scenarios {
  with_tool(() => {
    write_planned([
      "1,Phase,Site,,,,2027-01-04,2027-03-31",
      "2,Dig,,1,2027-01-04,2027-01-15,2027-01-04,2027-01-15",
      "3,Pour,,1,2027-01-18,2027-03-31,,",
    ])
    expect run_command("in -o out") == CommandResult { stdout: "3 tasks on 1 page\n" }
    expect labels(1) == ["Dig", "Phase", "Pour"]
  })
}

test "a summary's own shadow counts toward the project's days" with scenarios {
  with_tool(() => {
    write_planned([
      "1,Phase,Site,,,,2027-01-04,2027-01-13",
      "2,Dig,,1,2027-01-04,2027-01-08,2027-01-04,2027-01-08",
    ])
    expect run_command("in -o out --across 10") == CommandResult { stdout: "2 tasks on 10 pages\n" }
    expect labels(9) == ["Phase −5d now starts 4 Jan 2027"]
    expect run_command("in -o out --across 11")
      == failure("--across is more than the project's days, which number 10")
  })
}

test "a summary's own shadow moves the break, but no progress or flag" with scenarios {
  with_tool(() => {
    write_file(
      "in",
      """
        id,name,team,parent,start,end,planned_start,planned_end,progress
        1,Phase,Site,,,,2027-01-04,2027-04-25,
        2,Dig,,1,2027-01-04,2027-01-15,2027-01-04,2027-01-15,100
        3,Pour,,1,2027-01-18,2027-02-19,2027-01-18,2027-02-19,50
        """,
    )
    expect run_command("in -o out --across 2 --as-of 2027-03-01") == CommandResult {
      stdout: "3 tasks on 2 pages\n63% done\noverdue: Pour (Site), due 2027-02-19, page 1\n",
    }

    expect labels(1) == ["Dig done", "Phase −65d 63%", "Pour 50% overdue"]
  })
}

test "a summary passes up the dates of its own shadow" with scenarios {
  with_tool(() => {
    write_planned([
      "1,Build,Site,,,,,",
      "2,Shell,,1,,,2027-01-04,2027-01-15",
      "3,Frame,,2,2027-01-04,2027-01-08,2027-01-04,2027-01-08",
      "4,Permit,Legal,1,2027-01-05,2027-01-06,2027-01-05,2027-01-06",
    ])
    expect run_command("in -o out --across 12") == CommandResult { stdout: "4 tasks on 12 pages\n" }
    expect labels(1) == ["Build −7d", "Frame", "Shell −7d"]
  })
}

test "one warning names the first subtask that's planned outside its summary" with scenarios {
  with_tool(() => {
    write_planned([
      "1,Phase,Site,,,,2027-01-04,2027-01-22",
      "2,Survey,,1,2027-01-04,2027-01-22,2027-01-04,2027-01-22",
      "3,Dig,,1,2027-01-11,2027-01-29,2027-01-11,2027-01-25",
      "4,Drain,,1,2027-01-11,2027-01-28,2027-01-11,2027-01-28",
    ])
    message = `the subtask "Dig" is planned outside the summary's plan, 2027-01-04 to 2027-01-22`
    expect run_command("in -o out")
      == CommandResult { stdout: "4 tasks on 1 page\n", stderr: warning(2, message) }
    expect labels(1) == ["Dig +4d", "Drain", "Phase +7d", "Survey"]
  })
}

test "a subtask's shadow is drawn on pages that have nothing of its summary" with scenarios {
  with_tool(() => {
    write_planned([
      "1,Build,Site,,,,2027-01-04,2027-01-17",
      "2,Shell,,1,,,2027-01-04,2027-01-10",
      "3,Frame,,2,2027-01-04,2027-01-10,2027-01-04,2027-01-24",
    ])
    expect run_command("in -o out --across 3").stdout == "3 tasks on 3 pages\n"
    frame = "Frame −14d now starts 4 Jan 2027 in Shell"
    expect labels(1) == ["Build −7d", "Frame −14d", "Shell"]
    expect labels(2) == ["Build −7d now starts 4 Jan 2027", frame]
    expect labels(3) == [frame]
    expect [1, 2, 3].map(number => printed_page(number).frames.size) == [2, 1, 0]
  })
}

test "whatever fails, old and new pages are never mixed, and the next run mends it" with scenarios {
  with_tool(() => {
    expect run_command("in -o out --across 3 --title Old").exit_code == 0
    var exit_code = 0
    simulate(() => exit_code = run_command("in -o out --across 2 --title New").exit_code)

    left = [1, 2, 3].filter_map(number => page(number))
    new_pages = left.count(text => text.contains(">New<"))
    expect left.all(text => text.ends_with("</svg>\n"))
    expect new_pages == 0 or new_pages == left.size
    if exit_code == 0 { expect new_pages == 2 }

    expect run_command("in -o out").exit_code == 0
    expect page(1) is not none and page(2) is none and page(3) is none
  })
}

test "ditto marks that swallow tasks get a warning" with scenarios {
  with_tool(() => {
    write_file(
      "in",
      """
        name,start,end,progress,notes
        Dig,2027-01-04,2027-01-15,100,Ask Bob
        Pour,2027-01-04,2027-01-15,100,"
        Cure,2027-01-04,2027-01-15,0,
        Roof,2027-01-04,2027-01-15,100,"\n
        """,
    )
    expect run_command("in -o out --as-of 2027-02-01") == CommandResult {
      stdout: "2 tasks on 1 page\n100% done\n",
      stderr: unused("notes") + warning(3, swallowed),
    }
  })
}

test "ditto marks get a warning in a column that's used, and between semicolons" with scenarios {
  with_tool(() => {
    write_file(
      "in",
      """
        name;team;start;end
        Dig;Site;2027-01-04;2027-01-15
        Pour;";2027-01-04;2027-01-15
        Cure;";2027-01-04;2027-01-15\n
        """,
    )
    expect run_command("in -o out")
      == CommandResult { stdout: "2 tasks on 1 page\n", stderr: warning(3, swallowed) }
  })
}

test "ordinary quoted cells and empty columns get no warning" with scenarios {
  with_tool(() => {
    write_file(
      "in",
      """
        name,start,end,,
        "Dig, shore, drain,
        and pour",2027-01-04,2027-01-15,,
        "Cut, bend, tie, lift, and fix",2027-01-04,2027-01-15, ,\n
        """,
    )
    expect run_command("in -o out") == CommandResult { stdout: "2 tasks on 1 page\n" }
  })
}

test "each filled column with no heading gets a warning" with scenarios {
  with_tool(() => {
    write_file("in", "name,start,end,,\nDig,2027-01-04,2027-01-15,2027-01-04,2027-01-08\n")
    expect run_command("in -o out")
      == CommandResult { stdout: "1 task on 1 page\n", stderr: unnamed(4) + unnamed(5) }
  })
}

test "a refused file gets its warnings first, and leaves the folder alone" with scenarios {
  with_tool(() => {
    expect run_command("in -o out").exit_code == 0
    before = page(1)
    write_file("in", "id,name,parent_id,start,end\n1,Phase,,,\n2,Dig,1,2027-01-04,2027-01-15\n")
    expect run_command("in -o out")
      == refusal([unused("parent_id"), mistake(2, Fault.no_dates.message)])
    expect page(1) == before
  })
}

const long_note = "\",,,,,,,\n\""

// A row for each stage at which a row can be refused.
table Fault      | row: Text                  | message: Str {
  stray_quote    | ",6\" pipe,,{one_week},,," | "an unquoted cell contains a quote"
  short_row      | ",Pour"                    | "a row has a different number of cells than the header"
  no_name        | ",,,{one_week},,,"         | "the task has no name"
  bad_date       | ",Pour,,soon,,,,"          | "start \"soon\" isn't a date such as 2027-03-31"
  repeated_id    | "1,Pour,,{one_week},,,"    | "the id \"1\" is already used on line 2"
  unknown_parent | ",Pour,9,{one_week},,,"    | "the parent \"9\" isn't the id of any task"
  no_dates       | ",Pour,,,,,,"              | "a task with no subtasks needs a start and an end"
  circle         | "2,Pour,2,{one_week},,,"   | "the task is its own ancestor"
}

fn run_on(lines: [Text]) -> CommandResult {
  write_file("in", lines.join("\n"))
  run_command("in -o out")
}

test "whatever is wrong with a row, all that was read gets its warnings" with scenarios {
  fault = each(Fault.all)
  lines: List<Text> = [
    "id,name,parent,start,end,cost,,",
    "1,Dig,,{one_week},{long_note},x,",
    fault.row,
    ",Roof,,{one_week},{long_note},,x",
  ]
  warnings: List<Text> = if fault is :stray_quote {
    [unused("cost"), unnamed(7), warning(2, swallowed)]
  } else {
    [unused("cost"), unnamed(7), unnamed(8), warning(2, swallowed), warning(5, swallowed)]
  }

  with_tool(() => {
    expect run_on(lines) == refusal(warnings + [mistake(4, fault.message)])
  })
}

test "a file that's refused before any row still has its unknown columns named" with scenarios {
  (headings, message) = each(
    ("cost,name,start,,owner", "there's no column called end"),
    ("cost,name,start,end,end,owner", "more than one column is called end"),
    ("cost,name,start,end,,owner", "there are no tasks under the headings"),
  )
  with_tool(() => {
    expect run_on([headings]) == refusal([unused("cost"), unused("owner"), mistake(1, message)])
  })
}

test "a bad row's own cells get warnings, unless there are too many or too few" with scenarios {
  with_tool(() => {
    expect run_on(["name,start,end,", ",{one_week},{long_note}"])
      == refusal([unnamed(4), warning(2, swallowed), mistake(2, Fault.no_name.message)])
    expect run_on(["name,start,end,,", "Dig,{one_week},{long_note}{each("", ",x,x")}"])
      == refusal([mistake(2, Fault.short_row.message)])
  })
}

test "every circle is listed, among the other mistakes" with scenarios {
  with_tool(() => {
    write_file(
      "in",
      """
        id,name,parent,start,end
        1,Dig,1,2027-01-04,2027-01-15
        2,Pour,9,2027-01-04,2027-01-15
        3,Shell,4,,
        4,Frame,3,,
        5,Roof,4,2027-01-04,2027-01-15\n
        """,
    )
    expect run_command("in -o out") == refusal([
      mistake(2, "the task is its own ancestor"),
      mistake(3, `the parent "9" isn't the id of any task`),
      mistake(4, "the task is its own ancestor"),
      mistake(5, "the task is its own ancestor"),
    ])
  })
}

test "a folder whose path ends in /. is that folder" with scenarios {
  with_tool(() => {
    write_file("in", "name,start,end\nDig,2027-01-04,2027-01-15\n")
    expect run_command("in --out out/.") == CommandResult { stdout: "1 task on 1 page\n" }
    expect page(1) is not none
  })
}

test "someone else's page stops the run in a folder whose path ends in /." with scenarios {
  theirs = "<svg xmlns=\"http://www.w3.org/2000/svg\"/>\n"
  with_tool(() => {
    write_file("out/page-01.svg", theirs)
    expect run_command("in --out out/.") == not_ours("page-01.svg")
    expect page(1) == theirs
  })
}

test "however the folder is spelled, the same pages are saved and no other file is lost"
    with scenarios {
  folder = each("out", "a/out", ".")
  spelled = each("", "./", "././") + folder + each("", "/", "/.", "/./", "//.", "/./.")
  had = each("nothing", "our pages", "their page")
  first = "{folder}/page-01.svg".trim_prefix("./")
  second = first.replace("01", "02")
  logo = first.replace("page-01", "logo")
  with_tool(() => {
    expect run_command("in -o plain").exit_code == 0
    if had != "nothing" {
      expect run_command("in -o {folder} --across 2").exit_code == 0
      write_file(logo, "mine")
    }

    if had == "their page" { write_file(second, "mine") }
    before = read_file(first)

    run = run_command("in -o {spelled}")
    if had == "their page" {
      expect run == not_ours("page-02.svg")
      expect read_file(first) == before and read_file(second) == "mine"
    } else {
      expect run == CommandResult { stdout: "3 tasks on 1 page\n" }
      expect read_file(first) == read_file("plain/page-01.svg") and read_file(second) is none
    }

    expect read_file("in") == tasks and (had == "nothing" or read_file(logo) == "mine")
  })
}

test "a file that's spelled as a folder is refused and kept" with scenarios {
  with_tool(() => {
    run = run_command("in -o in{each("/", "/.", "/./.")}")
    expect run.exit_code == 2 and run.stderr.contains("it isn't a folder")
    expect read_file("in") == tasks
  })
}

test "two runs take turns though they spell the folder differently" with scenarios {
  with_tool(() => check_concurrent("in -o out/. --across 2", "in -o out --title Other"))
}
