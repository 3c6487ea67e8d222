// Tests a summary's own dates, which stand if they're planned ones and give way if they're current.
import server/scenarios { CommandResult, run_command, write_file }
import ./expected { failure, warning }
import ./tool { labels, printed_page, with_tool }

fn write_planned(rows: [Text]) {
  write_file("in", "id,name,team,parent,start,end,planned_start,planned_end\n{rows.join("\n")}\n")
}

test "a phase that ends as it was planned has no slip, though only one subtask was planned"
    with scenarios {
  with_tool(() => {
    write_planned([
      "1,Phase,Site,,,,2027-01-04,2027-03-31",
      "2,Dig,,1,2027-01-04,2027-01-15,2027-01-04,2027-01-15",
      "3,Pour,,1,2027-01-18,2027-03-31,,",
    ])
    expect run_command("in -o out") == CommandResult { stdout: "3 tasks on 1 page\n" }
    expect labels(1) == ["Dig", "Phase", "Pour"]
  })
}

test "a summary's own shadow counts toward the project's days" with scenarios {
  with_tool(() => {
    write_planned([
      "1,Phase,Site,,,,2027-01-04,2027-01-13",
      "2,Dig,,1,2027-01-04,2027-01-08,2027-01-04,2027-01-08",
    ])
    expect run_command("in -o out --across 10") == CommandResult { stdout: "2 tasks on 10 pages\n" }
    expect labels(9) == ["Phase −5d now starts 4 Jan 2027"]
    expect run_command("in -o out --across 11")
      == failure("--across is more than the project's days, which number 10")
  })
}

test "a summary's own current dates don't count toward the project's days" with scenarios {
  with_tool(() => {
    write_planned(["1,Phase,,,2027-01-01,2027-01-02,,", "2,Dig,,1,2027-01-04,2027-01-15,,"])
    expect run_command("in -o out --across 12") == CommandResult {
      stdout: "2 tasks on 12 pages\n",
      stderr: warning(2, "the summary runs 2027-01-04 to 2027-01-15, as its subtasks do"),
    }

    expect run_command("in -o out --across 13").exit_code == 2
  })
}

test "a summary's own shadow moves the break, but no progress or flag" with scenarios {
  with_tool(() => {
    write_file(
      "in",
      """
        id,name,team,parent,start,end,planned_start,planned_end,progress
        1,Phase,Site,,,,2027-01-04,2027-04-25,
        2,Dig,,1,2027-01-04,2027-01-15,2027-01-04,2027-01-15,100
        3,Pour,,1,2027-01-18,2027-02-19,2027-01-18,2027-02-19,50
        """,
    )
    expect run_command("in -o out --across 2 --as-of 2027-03-01") == CommandResult {
      stdout: "3 tasks on 2 pages\n63% done\noverdue: Pour (Site), due 2027-02-19, page 1\n",
    }

    expect labels(1) == ["Dig done", "Phase −65d 63%", "Pour 50% overdue"]
  })
}

test "a summary passes up the dates of its own shadow" with scenarios {
  with_tool(() => {
    write_planned([
      "1,Build,Site,,,,,",
      "2,Shell,,1,,,2027-01-04,2027-01-15",
      "3,Frame,,2,2027-01-04,2027-01-08,2027-01-04,2027-01-08",
      "4,Permit,Legal,1,2027-01-05,2027-01-06,2027-01-05,2027-01-06",
    ])
    expect run_command("in -o out --across 12") == CommandResult { stdout: "4 tasks on 12 pages\n" }
    expect labels(1) == ["Build −7d", "Frame", "Shell −7d"]
  })
}

test "one warning names the first subtask that's planned outside its summary" with scenarios {
  with_tool(() => {
    write_planned([
      "1,Phase,Site,,,,2027-01-04,2027-01-22",
      "2,Survey,,1,2027-01-04,2027-01-22,2027-01-04,2027-01-22",
      "3,Dig,,1,2027-01-11,2027-01-29,2027-01-11,2027-01-25",
      "4,Drain,,1,2027-01-11,2027-01-28,2027-01-11,2027-01-28",
    ])
    message = `the subtask "Dig" is planned outside the summary's plan, 2027-01-04 to 2027-01-22`
    expect run_command("in -o out")
      == CommandResult { stdout: "4 tasks on 1 page\n", stderr: warning(2, message) }
    expect labels(1) == ["Dig +4d", "Drain", "Phase +7d", "Survey"]
  })
}

test "a subtask's shadow is drawn on pages that have nothing of its summary" with scenarios {
  with_tool(() => {
    write_planned([
      "1,Build,Site,,,,2027-01-04,2027-01-17",
      "2,Shell,,1,,,2027-01-04,2027-01-10",
      "3,Frame,,2,2027-01-04,2027-01-10,2027-01-04,2027-01-24",
    ])
    expect run_command("in -o out --across 3").stdout == "3 tasks on 3 pages\n"
    frame = "Frame −14d now starts 4 Jan 2027 in Shell"
    expect labels(1) == ["Build −7d", "Frame −14d", "Shell"]
    expect labels(2) == ["Build −7d now starts 4 Jan 2027", frame]
    expect labels(3) == [frame]
    expect [1, 2, 3].map(number => printed_page(number).frames.size) == [2, 1, 0]
  })
}
