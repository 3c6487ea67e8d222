fn mistakes_in(bytes: [u8]) -> List<Text> {
  _ = read(bytes) catch e {
    return e.remarks.map(remark => "{remark.line}: {remark.message}")
  }

  []
}

test "every column is read" {
  sheet = read("""
    id,name,team,parent,start,end,planned_start,planned_end
    7,"Paint, then dry",Site,3,1970-01-03,1970-01-05,1970-01-01,1970-01-01
    """)
  expect sheet.warnings.is_empty()
  expect sheet.rows == [
    Row {
      line: 2,
      id: "7",
      name: "Paint, then dry",
      team: "Site",
      parent: "3",
      current: Span { start: 2, end: 5 },
      planned: Span { start: 0, end: 1 },
    },
  ]
}

test "a spreadsheet's export is read as it comes" {
  sheet = read(
    "\u{feff}End; Name ;Start;Planned Start;Planned End;Owner\r\n;;;;;\r\n;\"Two\n lines\";;;;Al\r\n"
  )
  expect sheet.rows == [Row { line: 3, name: "Two lines" }]
  expect sheet.warnings == [Remark { line: 1, message: "the column \"owner\" isn't used" }]
}

test "an empty row is skipped, wherever it is and however many cells it has" {
  (above, below) = each((",,\n", ""), ("", "  \n"), ("", ",\n"))
  expect mistakes_in("{above}name,start,end\nDig,,\n{below}").is_empty()
}

test "columns that aren't used don't stop a file from being read" {
  expect mistakes_in(
    each("name,start,end,Label,Label\nDig,,,,", "name,start,end,a|b|c|d|e\nDig,,,||||")
  ).is_empty()
}

test "every bad row is reported, by its line" {
  expect mistakes_in("""
    name,start,end,planned_start,planned_end
    \u{200b},2027-01-01,2027-01-02,,
    Good,2027-01-01,2027-01-02,,
    Leap,2027-02-29,2027-03-02,,
    Back,2027-01-02,2027-01-01,,
    Half,2027-01-01,2027-01-02,2027-01-01,
    """)
    == [
      "2: the task has no name",
      "4: start \"2027-02-29\" isn't a date such as 2027-03-31",
      "5: end 2027-01-01 is before start 2027-01-02",
      "6: give both planned_start and planned_end, or neither",
    ]
}

test "a file that isn't a table of tasks is refused" {
  expect mistakes_in("") == ["1: there's no column called name"]
  expect mistakes_in("name,start\n") == ["1: there's no column called end"]
  expect mistakes_in("name,start,end\n\"A,,\n") == ["2: a quote isn't closed"]
  expect mistakes_in(concat(["name,start,end\nCaf", [0xe9], ",,\n"]))
    == ["2: this isn't UTF-8 text, so save the file as CSV UTF-8"]
}

test "a control character becomes a space" { expect tidy("Dig\u{1}\u{7f}deep") == "Dig deep" }
