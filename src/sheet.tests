import random
import ./remarks
import ./samples { swallowed }

fn mistakes_in(bytes: [u8]) -> List<Text> {
  _ = read(bytes) catch e {
    return e.mistakes.map(remark => "{remark.line}: {remark.message}")
  }

  []
}

test "every column is read" {
  sheet = read("""
    id,name,team,parent,start,end,planned_start,planned_end
    7,"Paint, then dry",Site,3,1970-01-03,1970-01-05,1970-01-01,1970-01-01
    """)
  expect sheet.warnings.is_empty()
  expect sheet.rows == [
    Row {
      line: 2,
      id: "7",
      name: "Paint, then dry",
      team: "Site",
      parent: "3",
      current: Span { start: 2, end: 5 },
      planned: Span { start: 0, end: 1 },
    },
  ]
}

test "a spreadsheet's export is read as it comes" {
  sheet = read(
    "\u{feff}End; Name ;Start;Planned Start;Planned End;Owner\r\n;;;;;\r\n;\"Two\n lines\";;;;Al\r\n"
  )
  expect sheet.rows == [Row { line: 3, name: "Two lines" }]
  expect sheet.warnings == [remarks.Remark { line: 1, message: "the column \"owner\" isn't used" }]
}

test "an empty row is skipped, wherever it is and however many cells it has" {
  (above, below) = each((",,\n", ""), ("", "  \n"), ("", ",\n"))
  expect mistakes_in("{above}name,start,end\nDig,,\n{below}").is_empty()
}

test "columns that aren't used don't stop a file from being read" {
  expect mistakes_in(
    each("name,start,end,Label,Label\nDig,,,,", "name,start,end,a|b|c|d|e\nDig,,,||||")
  ).is_empty()
}

// Headings, and two rows of cells that are full of other separators.
const used_columns: List<List<Text>> = [
  ["id", "1", "2"],
  ["Name", "Dig, level; roll", "a|b|c"],
  ["team", "Site", ""],
  ["parent", "", "1"],
  ["START", "", "1970-01-03"],
  ["end", "", "1970-01-05"],
  ["Planned Start", "1970-01-01", ""],
  ["planned_end", "1970-01-02", ""],
]

const unused_headings: List<Text> = ["", "label", "a,name", "a;b;c;d;e;f;g;h", "a|b|c|d|e|f|g|h"]

test "the tasks are the same however the sheet is laid out" (seed: u64) {
  var rng = random.new(seed), columns = copy used_columns
  for _ in 0..rng.below(5) {
    columns.push(List.filled(3, unused_headings[rng.below(unused_headings.size)]))
  }

  rng.shuffle(edit columns)
  separator = [",", ";", "\t", "|"][rng.below(4)]
  var lines = List<Text>(), numbers = List<Int>()
  for at in 0..3 {
    lines.extend(empty_rows(edit rng, separator))
    cells = columns.map(column => quoted(column[at], separator))
    lines.push(cells.join(separator))
    numbers.push(lines.size)
  }

  sheet = read((lines + empty_rows(edit rng, separator)).join(["\n", "\r\n"][rng.below(2)]))
  expect sheet.rows == [
    Row {
      line: numbers[1],
      id: "1",
      name: "Dig, level; roll",
      team: "Site",
      planned: Span { start: 0, end: 2 },
    },
    Row {
      line: numbers[2],
      id: "2",
      name: "a|b|c",
      parent: "1",
      current: Span { start: 2, end: 5 },
    },
  ]

  unused = columns.map(column => column[0]).filter(heading => unused_headings[1..].has(heading))
  expect sheet.warnings == unused.map(heading => remarks.Remark {
    line: numbers[0],
    message: "the column \"{heading}\" isn't used",
  })
}

fn empty_rows(edit rng: random.Rng, separator: Str) -> List<Text> {
  List.filled_by([0, 0, 1, 25][rng.below(4)], _ => {
    blank: Text = ["", "", "  ", "\u{a0}", "\u{200b}"][rng.below(5)]
    List.filled(1 + rng.below(12), blank).join(separator)
  })
}

fn quoted(cell: Str, separator: Str) -> Text {
  if cell.contains(separator) { "\"{cell}\"" } else { cell }
}

test "every bad row is reported, by its line" {
  expect mistakes_in("""
    name,start,end,planned_start,planned_end
    \u{200b},2027-01-01,2027-01-02,,
    Good,2027-01-01,2027-01-02,,
    Leap,2027-02-29,2027-03-02,,
    Back,2027-01-02,2027-01-01,,
    Half,2027-01-01,2027-01-02,2027-01-01,
    """)
    == [
      "2: the task has no name",
      "4: start \"2027-02-29\" isn't a date such as 2027-03-31",
      "5: end 2027-01-01 is before start 2027-01-02",
      "6: give both planned_start and planned_end, or neither",
    ]
}

test "a stray comma doesn't hide the other rows' mistakes" {
  expect mistakes_in("name,start,end\nA,soon,\nDig, deep,,\n,2027-01-04,2027-01-04\n") == [
    "2: start \"soon\" isn't a date such as 2027-03-31",
    "3: a row has a different number of cells than the header",
    "4: the task has no name",
  ]
}

// After a stray quote, there's no telling where the next row begins.
table Line    | text: Str                   | is_mistake: Bool | ends_reading: Bool {
  sound       | "A,2027-01-04,2027-01-08"   | false            | false
  empty       | " ,"                        | false            | false
  nameless    | ",2027-01-04,2027-01-08"    | true             | false
  bad_date    | "A,soon,2027-01-08"         | true             | false
  backward    | "A,2027-01-08,2027-01-04"   | true             | false
  short       | "A"                         | true             | false
  long        | "A,2027-01-04,2027-01-08,x" | true             | false
  stray_quote | "6\" pipe,,"                | true             | true
}

test "every bad line is listed, as far as the file can be read" (lines: List<Line>) {
  var expected = List<Text>()
  for at, line in lines {
    if line.is_mistake { expected.push("{at + 2}") }
    if line.ends_reading { break }
  }

  found = mistakes_in("name,start,end\n" + lines.map(line => line.text).join("\n"))
  expect found.map(message => Text(message.cut(':').0)) == expected
}

test "a file that isn't a table of tasks is refused" {
  expect mistakes_in("") == ["1: there's no column called name"]
  expect mistakes_in("name,start\n") == ["1: there's no column called end"]
  expect mistakes_in("\"name\";\"start\"\nA;B\n") == ["1: there's no column called end"]
  expect mistakes_in("name,start,end,End\n") == ["1: more than one column is called end"]
  expect mistakes_in("name,start,end\nDig, deep,,\n")
    == ["2: a row has a different number of cells than the header"]
  expect mistakes_in("name,start,end\n\"A,,\n") == ["2: a quote isn't closed"]
  expect mistakes_in(concat(["name,start,end\nCaf", [0xe9], ",,\n"]))
    == ["2: this isn't UTF-8 text, so save the file as CSV UTF-8"]
}

fn with_progress(cell: Str) -> Text { "name,start,end,progress\nDig,,,{cell}" }

test "progress is a whole number up to 100, with or without a percent sign" {
  number = each(0..=100)
  cell = each("{number}", "{number}%", " 0{number}\u{200b}% ")
  expect read(with_progress(cell)).rows[0].progress == number
}

test "an empty progress column is still there" {
  sheet = read(with_progress(""))
  expect sheet.has_progress and sheet.rows[0].progress is none and sheet.warnings.is_empty()
  expect not read("name,start,end\nDig,,").has_progress
}

test "any other progress is a mistake" {
  cell = each(
    "101",
    "101%",
    "0.5",
    "50.0",
    "-0",
    "-1",
    "+5",
    "%",
    "%5",
    "5%%",
    "50 %",
    "1e2",
    "done",
    "99999999999999999999",
  )
  expect mistakes_in(with_progress(cell))
    == ["2: progress \"{cell}\" isn't a whole number from 0 to 100"]
}

test "wherever ditto marks are typed, each task is read, or the row that swallowed it has a warning" (
  seed: u64,
) {
  var rng = random.new(seed)
  for _ in 0..200 {
    var columns: List<(Text, Text)> = [("name", "Dig"), ("start", ""), ("end", ""), ("team", "A")]
    for _ in 0..rng.below(4) { columns.push(("notes", ["", "soon"][rng.below(2)])) }
    rng.shuffle(edit columns)

    separator = [",", ";", "\t", "|"][rng.below(4)]
    var lines = List.filled(1, columns.map(column => column.0).join(separator))
    for _ in 0..2 + rng.below(3) {
      cells: List<Text> = columns.map(column => if rng.below(5) == 0 { "\"" } else { column.1 })
      lines.push(cells.join(separator))
    }

    sheet = read(lines.join(["\n", "\r\n"][rng.below(2)])) catch _ { continue }
    for line in 2..=lines.size {
      // A line of nothing but ditto marks has no task, and between tabs it's an empty row.
      if not lines[line - 1].bytes.any(byte => byte.is_letter()) { continue }
      row = sheet.rows.last_where(each => each.line <= line) else panic("the first row is read")
      expect row.line == line
        or sheet.warnings.has(remarks.Remark { line: row.line, message: swallowed })
    }
  }
}

test "a cell gets a warning just if it has a line break and as many separators as the headings" {
  separator = each(",", ";", "\t", "|")
  line_break = each("", "\n", "\r\n", "\r")
  count = each(3, 4, 5)
  other = if separator == "," { ";" } else { "," }
  cell = "\"{each("", "a")}{separator.repeat(count)}{line_break}b{other.repeat(5)}\""

  // The separator that's quoted in a heading doesn't count, so the headings have four.
  headings: List<Text> = ["name", "start", "end", "team", quoted("a{separator}b", separator)]
  var cells: List<Text> = ["Dig", "", "", "", ""]
  for at in each([0, 0], [3, 3], [4, 4], [0, 4]) { cells[at] = cell }

  sheet = read("{headings.join(separator)}\n\n{cells.join(separator)}")
  expect sheet.warnings[1..]
    == if line_break != "" and count >= 4 {
      [remarks.Remark { line: 3, message: swallowed }]
    } else {
      []
    }
}

test "ditto marks with only tabs between them make an empty row, which can still get the warning" {
  on_one_line = read("name\tstart\tend\n\"\t\t\"\nDig\t\t")
  expect on_one_line.rows == [Row { line: 3, name: "Dig" }] and on_one_line.warnings.is_empty()

  on_two_lines = read("name\tstart\tend\n\"\t\t\n\"\t\t\nDig\t\t")
  expect on_two_lines.rows == [Row { line: 4, name: "Dig" }]
  expect on_two_lines.warnings == [remarks.Remark { line: 2, message: swallowed }]
}

test "cells are only counted together if they could all be between ditto marks" {
  (cells, is_warned) = each(
    ("x,\",y\nCure,,,\",\",\"", true),
    ("x,\" ,y\nCure,,, \",\" , \"", true),
    ("x,\",y\nCure,,,\",\"a, b\"", false),
    ("\"a, b, c\",\"d, e,\nf, g\",\"h, i\"", false),
  )
  warnings = read("name,start,end,a,b,c\nPour,,,{cells}").warnings
  expect warnings.has(remarks.Remark { line: 2, message: swallowed }) == is_warned
}

// A column that the command doesn't use, with its cells in two rows.
table Extra   | heading: Str     | first: Str | second: Str        | is_filled: Bool {
  named       | "cost"           | "9"        | "9"                | true
  named_empty | "cost"           | ""         | ""                 | false
  empty       | ""               | ""         | ""                 | false
  invisible   | ""               | " \u{a0}"  | "\"\u{200b}\n\t\"" | false
  filled      | ""               | "9"        | "9"                | true
  only_first  | " "              | "0"        | ""                 | true
  only_second | "\u{200b}\u{a0}" | ""         | "-"                | true
}

test "each column is used, empty or warned of, from left to right" (extras: List<(Extra, u8)>) {
  var columns: List<Extra?> = [none, none, none]
  for (extra, place) in extras { columns.insert(Int(place) % (columns.size + 1), extra) }

  var used: List<Text> = ["end", "start", "name"], expected = List<remarks.Remark>()
  var headings = List<Text>(), first = List<Text>(), second = List<Text>()
  for at, column in columns {
    heading: Text = column?.heading else used.pop() else panic("three columns are used")
    task = if heading == "name" { "Dig" } else { "" }
    headings.push(heading)
    first.push(column?.first else task)
    second.push(column?.second else task)

    if heading == "cost" {
      expected.push(remarks.Remark { line: 2, message: "the column \"cost\" isn't used" })
    } else if column?.is_filled == true {
      expected.push(remarks.Remark {
        line: 2,
        message: "column {at + 1} has no heading, and isn't used",
      })
    }
  }

  expect read("\n{headings.join(",")}\n{first.join(",")}\n{second.join(",")}").warnings == expected
}
