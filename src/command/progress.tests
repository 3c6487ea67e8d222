// Tests progress, the status date and the flags.
import server/scenarios { CommandResult, run_command, write_file }
import ../samples { one_week }
import ./expected { warning }
import ./tool { labels, page, printed_page, with_tool }

const groundwork = """
  id,name,team,parent,start,end,progress
  1,Groundwork,Site,,,,
  2,Dig,,1,2027-01-04,2027-01-13,100
  3,Pour,,1,2027-01-14,2027-02-12,50%
  4,Inspection,Legal,,2027-02-15,2027-02-24,
  """

test "progress is in the labels, and the project's is the second line" with scenarios {
  with_tool(() => {
    write_file("in", groundwork)
    expect run_command("in -o out") == CommandResult { stdout: "4 tasks on 1 page\n50% done\n" }
    expect labels(1) == ["Dig done", "Groundwork 62%", "Inspection", "Pour 50%"]
  })
}

test "flagged tasks are listed after the project's progress" with scenarios {
  with_tool(() => {
    write_file("in", groundwork)
    run = run_command("in -o out --as-of 2027-02-16")
    expect run.exit_code == 0 and run.stdout == """
      4 tasks on 1 page
      50% done
      overdue: Pour (Site), due 2027-02-12, page 1
      late to start: Inspection (Legal), due 2027-02-15, page 1\n
      """
    expect run.stderr == ""
    expect labels(1)
      == ["Dig done", "Groundwork 62%", "Inspection late to start", "Pour 50% overdue"]
    expect printed_page(1).headings.map(heading => heading.status)
      == ["2 tasks in all, 1 done, 1 overdue", "1 task in all, 1 late to start"]
  })
}

test "a spreadsheet's export is listed with its names and teams tidied" with scenarios {
  lines: List<Text> = [
    "\u{feff}\t\t\t\t",
    "End\tName\tTeam\tSTART\tProgress",
    "2027-01-13\tDig,  then level\tSite\t2027-01-04\t50%",
    "2027-01-23\tPour\tSITE\t2027-01-14\t",
  ]
  with_tool(() => {
    write_file("in", lines.join("\r\n") + "\r\n")
    expect run_command("in -o out --as-of 2027-01-15") == CommandResult {
      stdout: """
        2 tasks on 1 page
        25% done
        overdue: Dig, then level (Site), due 2027-01-13, page 1
        late to start: Pour (Site), due 2027-01-14, page 1\n
        """,
    }
  })
}

test "flags go by current dates, and are listed by day and then by line" with scenarios {
  with_tool(() => {
    write_file(
      "in",
      """
        name,start,end,planned_start,planned_end,Progress
        Ends today,2027-03-01,2027-03-10,,,0
        Ended yesterday,2027-03-05,2027-03-09,,,99
        Starts today,2027-03-10,2027-03-14,2027-03-01,2027-03-05,0%
        Barely begun,2027-03-01,2027-03-10,2027-03-01,2027-03-05,1
        A day's work,2027-03-01,2027-03-01,,,
        Finished early,2027-03-12,2027-03-20,,,100%
        """,
    )
    run = run_command("in -o out --as-of 2027-03-10")
    expect run.exit_code == 0 and run.stdout == """
      6 tasks on 1 page
      35% done
      late to start: Ends today (No team), due 2027-03-01, page 1
      overdue: A day's work (No team), due 2027-03-01, page 1
      overdue: Ended yesterday (No team), due 2027-03-09, page 1\n
      """
    expect labels(1) == [
      "A day's work overdue",
      "Barely begun +5d 1%",
      "Ended yesterday 99% overdue",
      "Ends today late to start",
      "Finished early done",
      "Starts today +9d",
    ]
  })
}

test "another team's unfinished task keeps every summary above it from being done" with scenarios {
  with_tool(() => {
    write_file(
      "in",
      """
        id,name,team,parent,start,end,progress
        1,Build,Site,,,,100
        2,Shell,,1,,,
        3,Frame,,2,2027-01-01,2027-04-10,100
        4,Sign-off,Legal,2,2027-04-11,2027-04-11,99
        5,Fit-out,,1,2027-04-12,2027-07-20,100
        """,
    )
    run = run_command("in -o out --as-of 2028-01-01")
    expect run.exit_code == 0 and run.stdout == """
      5 tasks on 1 page
      99% done
      overdue: Sign-off (Legal), due 2027-04-11, page 1\n
      """
    expect run.stderr == warning(2, "the summary's progress is 99%, as its subtasks' is")
    expect labels(1)
      == ["Build 99%", "Fit-out done", "Frame done", "Shell 99%", "Sign-off 99% overdue in Shell"]
  })
}

test "a cut task is flagged on both pages, and listed with the one that has its due day"
    with scenarios {
  with_tool(() => {
    write_file(
      "in",
      """
        name,team,start,end,progress
        Wiring,Power,2027-01-04,2027-03-28,50
        Permit,Legal,2027-01-04,2027-01-08,0
        Lighting,POWER,2027-01-11,2027-04-25,0
        """,
    )
    run = run_command("in -o out --across 2 --as-of 2027-04-05")
    expect run.exit_code == 0 and run.stdout == """
      3 tasks on 2 pages
      21% done
      overdue: Permit (Legal), due 2027-01-08, page 1
      late to start: Lighting (Power), due 2027-01-11, page 1
      overdue: Wiring (Power), due 2027-03-28, page 2\n
      """
    for number in 1..=2 { expect labels(number).has("Wiring 50% overdue") }
    expect printed_page(1).date_line.is_empty() and not printed_page(2).date_line.is_empty()
  })
}

test "a flagged task is listed with its page, which changes with the paper" with scenarios {
  rows = List.filled_by(30, at => "Job {at + 1},Site,{one_week},{if at < 29 { 100 } else { 0 }}\n")
  status = "96% done\noverdue: Job 30 (Site), due 2027-01-08"
  with_tool(() => {
    write_file("in", "name,team,start,end,progress\n" + rows.join(""))
    expect run_command("in -o out --as-of 2027-01-11")
      == CommandResult { stdout: "30 tasks on 2 pages\n{status}, page 2\n" }
    expect run_command("in -o out --as-of 2027-01-11 --paper a3 --title Depot")
      == CommandResult { stdout: "30 tasks on 1 page\n{status}, page 1\n" }
    expect page(1) is some(text) and text.contains("size: A3") and text.contains(">Depot<")
    expect page(2) is none
  })
}

test "a date without the column is shown, and prints nothing more" with scenarios {
  with_tool(() => {
    write_file("in", "name,start,end\nDig,2027-01-04,2027-01-13\nPour,2027-01-14,2027-02-12\n")
    (date, heading, has_line) = each(
      ("2027-02-01", "1 Feb 2027", true),
      ("2027-02-13", "13 Feb 2027", false),
      ("9999-12-31", "31 Dec 9999", false),
    )
    expect run_command("in -o out --as-of {date}")
      == CommandResult { stdout: "2 tasks on 1 page\n" }
    expect printed_page(1).as_of == "Status on {heading}"
    expect printed_page(1).date_line.is_empty() != has_line
    expect labels(1) == ["Dig", "Pour"]
  })
}

test "a bad date leaves the folder alone" with scenarios {
  with_tool(() => {
    write_file("in", groundwork)
    expect run_command("in -o out").exit_code == 0
    before = page(1)
    run = run_command("in -o out --as-of {each("2027-02-30", "2027-2-16", "16/02/2027", "today")}")
    expect run.exit_code == 2 and run.stdout == "" and run.stderr.contains("--as-of")
    expect page(1) == before
  })
}
