// Reads the spreadsheet of tasks, and checks each row by itself.
import csv
import time
import unicode
import ./span { Span }

// A row as it was written. A text is empty where its cell was.
pub data Row {
  line: Int,
  id: Text = "",
  name: Text,
  team: Text = "",
  parent: Text = "",
  current: Span? = none,
  planned: Span? = none,
}

// Something to tell the user about a line of the file.
pub data Remark { line: Int, message: Text }

// The failure for a file that can't be charted.
pub data Mistakes { remarks: List<Remark> }

pub data Sheet { rows: List<Row>, warnings: List<Remark> }

table Column    | is_required: Bool {
  id            | false
  name          | true
  team          | false
  parent        | false
  start         | true
  end           | true
  planned_start | false
  planned_end   | false
}

// Fails with the first mistake of every row that has one, so that they can all be mended at once.
pub fn read(bytes: [u8]) -> Sheet {
  text = bytes.utf8() else fail not_utf8(bytes)
  read_text(text) catch csv.ParseError(e) { fail mistake(e.line, "{e.kind.message()}") }
}

pub fn mistake(line: Int, message: Str) -> Mistakes {
  Mistakes { remarks: [Remark { line, message }] }
}

fn not_utf8(bytes: [u8]) -> Mistakes {
  lines = bytes.split('\n').list()
  index = lines.find_where(line => line.utf8() is none) else panic("one of the lines is at fault")
  mistake(index + 1, "this isn't UTF-8 text, so save the file as CSV UTF-8")
}

fn read_text(text: Str) -> Sheet {
  var reader = csv.named_reader(text, csv.guess_separator(text))
  reader.rename_columns(heading => tidy(heading).lower_ascii().replace(" ", "_"))
  warnings = check_headings(reader.names, reader.line)

  var rows = List<Row>(), mistakes = List<Remark>()
  while reader.next() {
    if reader.row.all(cell => cell.is_blank()) { continue }
    row = read_row(reader) catch Mistakes(found) {
      mistakes.extend(found.remarks)
      continue
    }

    rows.push(row)
  }

  if not mistakes.is_empty() { fail Mistakes { remarks: mistakes } }
  Sheet { rows, warnings }
}

// Warns of each unknown column, since a misspelled `planned_end` would otherwise hide every slip.
fn check_headings(headings: [Text], line: Int) -> List<Remark> {
  for column in Column.all {
    if column.is_required and not headings.any(heading => heading == column.name) {
      fail mistake(line, "there's no column called {column.name}")
    }
  }

  headings
    .filter(heading => not heading.is_empty() and Column.from_name(heading) is none)
    .map(heading => Remark { line, message: "the column \"{heading}\" isn't used" })
}

fn read_row(reader: csv.Reader) -> Row {
  name = cell(reader, :name)
  if name.is_empty() { fail mistake(reader.line, "the task has no name") }

  Row {
    line: reader.line,
    id: cell(reader, :id),
    name,
    team: cell(reader, :team),
    parent: cell(reader, :parent),
    current: read_span(reader, :start, :end),
    planned: read_span(reader, :planned_start, :planned_end),
  }
}

fn read_span(reader: csv.Reader, from: Column, to: Column) -> Span? {
  match (read_date(reader, from), read_date(reader, to)) {
    (none, none) => none
    (some(first), some(last)) => {
      span = Span.of_dates(first, last)
        else fail mistake(reader.line, "{to.name} {last} is before {from.name} {first}")
      span
    }
    else => fail mistake(reader.line, "give both {from.name} and {to.name}, or neither")
  }
}

fn read_date(reader: csv.Reader, column: Column) -> time.Date? {
  text = cell(reader, column)
  if text.is_empty() { return none }
  date = time.Date.parse(text)
    else fail mistake(reader.line, "{column.name} \"{text}\" isn't a date such as 2027-03-31")
  date
}

// A column that's left out reads as empty.
fn cell(reader: csv.Reader, column: Column) -> Text { tidy(reader.get(column.name) else "") }

// Puts text on one line, with single spaces between its words. Invisible text becomes empty.
pub fn tidy(text: Str) -> Text {
  unicode
    .split_where(text, c => c.is_space() or unicode.category(c) is :control)
    .filter(word => word.chars.any(c => not unicode.is_default_ignorable(c)))
    .join(" ")
}
