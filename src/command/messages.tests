// Tests the warnings about a file, and the refusal of one that has mistakes.
import server/scenarios { CommandResult, run_command, write_file }
import ../samples { one_week, swallowed }
import ./expected { mistake, refusal, unnamed, unused, warning }
import ./tool { page, with_tool }

const long_note = "\",,,,,,,\n\""

// A row for each stage at which a row can be refused.
table Fault      | row: Text                  | message: Str {
  stray_quote    | ",6\" pipe,,{one_week},,," | "an unquoted cell contains a quote"
  short_row      | ",Pour"                    | "a row has a different number of cells than the header"
  no_name        | ",,,{one_week},,,"         | "the task has no name"
  bad_date       | ",Pour,,soon,,,,"          | "start \"soon\" isn't a date such as 2027-03-31"
  repeated_id    | "1,Pour,,{one_week},,,"    | "the id \"1\" is already used on line 2"
  unknown_parent | ",Pour,9,{one_week},,,"    | "the parent \"9\" isn't the id of any task"
  no_dates       | ",Pour,,,,,,"              | "a task with no subtasks needs a start and an end"
  circle         | "2,Pour,2,{one_week},,,"   | "the task is its own ancestor"
}

fn run_on(lines: [Text]) -> CommandResult {
  write_file("in", lines.join("\n"))
  run_command("in -o out")
}

test "mistakes and warnings name their lines" with scenarios {
  with_tool(() => {
    write_file("bad", "name,start,end\nA,soon,\n")
    expect run_command("bad -o out")
      == refusal([mistake(2, `start "soon" isn't a date such as 2027-03-31`)])
    expect page(1) is none

    write_file("odd", "name,start,end,cost\nA,2027-01-04,2027-01-04,9\n")
    expect run_command("odd -o out")
      == CommandResult { stdout: "1 task on 1 page\n", stderr: unused("cost") }
  })
}

test "each filled column with no heading gets a warning" with scenarios {
  with_tool(() => {
    write_file("in", "name,start,end,,\nDig,2027-01-04,2027-01-15,2027-01-04,2027-01-08\n")
    expect run_command("in -o out")
      == CommandResult { stdout: "1 task on 1 page\n", stderr: unnamed(4) + unnamed(5) }
  })
}

test "ordinary quoted cells and empty columns get no warning" with scenarios {
  with_tool(() => {
    write_file(
      "in",
      """
        name,start,end,,
        "Dig, shore, drain,
        and pour",2027-01-04,2027-01-15,,
        "Cut, bend, tie, lift, and fix",2027-01-04,2027-01-15, ,\n
        """,
    )
    expect run_command("in -o out") == CommandResult { stdout: "2 tasks on 1 page\n" }
  })
}

test "ditto marks that swallow tasks get a warning" with scenarios {
  with_tool(() => {
    write_file(
      "in",
      """
        name,start,end,progress,notes
        Dig,2027-01-04,2027-01-15,100,Ask Bob
        Pour,2027-01-04,2027-01-15,100,"
        Cure,2027-01-04,2027-01-15,0,
        Roof,2027-01-04,2027-01-15,100,"\n
        """,
    )
    expect run_command("in -o out --as-of 2027-02-01") == CommandResult {
      stdout: "2 tasks on 1 page\n100% done\n",
      stderr: unused("notes") + warning(3, swallowed),
    }
  })
}

test "ditto marks get a warning in a column that's used, and between semicolons" with scenarios {
  with_tool(() => {
    write_file(
      "in",
      """
        name;team;start;end
        Dig;Site;2027-01-04;2027-01-15
        Pour;";2027-01-04;2027-01-15
        Cure;";2027-01-04;2027-01-15\n
        """,
    )
    expect run_command("in -o out")
      == CommandResult { stdout: "2 tasks on 1 page\n", stderr: warning(3, swallowed) }
  })
}

test "several ditto marks that share a row's separators get a warning" with scenarios {
  with_tool(() => {
    expect run_on(["name,start,end,a,b,c", "Pour,{one_week},x,\",y", "Cure,{one_week},\",\",\""])
      == CommandResult {
        stdout: "1 task on 1 page\n",
        stderr: unused("a") + unused("b") + unused("c") + warning(2, swallowed),
      }
  })
}

test "each bad progress figure is a mistake on its line" with scenarios {
  with_tool(() => {
    write_file(
      "in",
      """
        name,start,end,progress
        Dig,2027-01-04,2027-01-13,101
        Pour,2027-01-14,2027-02-12,0.5
        """,
    )
    expect run_command("in -o out") == refusal([
      mistake(2, `progress "101" isn't a whole number from 0 to 100`),
      mistake(3, `progress "0.5" isn't a whole number from 0 to 100`),
    ])

    expect page(1) is none
  })
}

test "a repeated id is a mistake on its second line" with scenarios {
  with_tool(() => {
    expect run_on(["id,name,start,end", "1,Dig,{one_week}", "1,Pour,2027-01-18,2027-01-29"])
      == refusal([mistake(3, Fault.repeated_id.message)])
  })
}

test "every circle is listed, among the other mistakes" with scenarios {
  with_tool(() => {
    write_file(
      "in",
      """
        id,name,parent,start,end
        1,Dig,1,2027-01-04,2027-01-15
        2,Pour,9,2027-01-04,2027-01-15
        3,Shell,4,,
        4,Frame,3,,
        5,Roof,4,2027-01-04,2027-01-15\n
        """,
    )
    expect run_command("in -o out") == refusal([
      mistake(2, "the task is its own ancestor"),
      mistake(3, `the parent "9" isn't the id of any task`),
      mistake(4, "the task is its own ancestor"),
      mistake(5, "the task is its own ancestor"),
    ])
  })
}

test "a refused file gets its warnings first, and leaves the folder alone" with scenarios {
  with_tool(() => {
    expect run_command("in -o out").exit_code == 0
    before = page(1)
    write_file("in", "id,name,parent_id,start,end\n1,Phase,,,\n2,Dig,1,2027-01-04,2027-01-15\n")
    expect run_command("in -o out")
      == refusal([unused("parent_id"), mistake(2, Fault.no_dates.message)])
    expect page(1) == before
  })
}

test "whatever is wrong with a row, all that was read gets its warnings" with scenarios {
  fault = each(Fault.all)
  lines: List<Text> = [
    "id,name,parent,start,end,cost,,",
    "1,Dig,,{one_week},{long_note},x,",
    fault.row,
    ",Roof,,{one_week},{long_note},,x",
  ]
  warnings: List<Text> = if fault is :stray_quote {
    [unused("cost"), unnamed(7), warning(2, swallowed)]
  } else {
    [unused("cost"), unnamed(7), unnamed(8), warning(2, swallowed), warning(5, swallowed)]
  }

  with_tool(() => {
    expect run_on(lines) == refusal(warnings + [mistake(4, fault.message)])
  })
}

test "a file that's refused before any row still has its unknown columns named" with scenarios {
  (headings, message) = each(
    ("cost,name,start,,owner", "there's no column called end"),
    ("cost,name,start,end,end,owner", "more than one column is called end"),
    ("cost,name,start,end,,owner", "there are no tasks under the headings"),
  )
  with_tool(() => {
    expect run_on([headings]) == refusal([unused("cost"), unused("owner"), mistake(1, message)])
  })
}

test "a file with only empty rows is refused, after its warnings" with scenarios {
  with_tool(() => {
    expect run_on(["name,start,end,owner", ",,,"])
      == refusal([unused("owner"), mistake(1, "there are no tasks under the headings")])
  })
}

test "a bad row's own cells get warnings, unless there are too many or too few" with scenarios {
  with_tool(() => {
    expect run_on(["name,start,end,", ",{one_week},{long_note}"])
      == refusal([unnamed(4), warning(2, swallowed), mistake(2, Fault.no_name.message)])
    expect run_on(["name,start,end,,", "Dig,{one_week},{long_note}{each("", ",x,x")}"])
      == refusal([mistake(2, Fault.short_row.message)])
  })
}
