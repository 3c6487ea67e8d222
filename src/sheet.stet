// Reads the spreadsheet of tasks, and checks each row by itself.
import csv
import time
import ./plain_text { shows_nothing, tidy, visible }
import ./remarks { Refusal, Remark }
import ./span { Span }
import ./work { Percent }

// A row as it was written. A text is empty where its cell was.
pub data Row {
  line: Int,
  id: Text = "",
  name: Text,
  team: Text = "",
  parent: Text = "",
  current: Span? = none,
  planned: Span? = none,
  progress: Percent? = none,
}

pub data Sheet { rows: List<Row>, has_progress: Bool, warnings: List<Remark> }

table Column    | is_required: Bool {
  id            | false
  name          | true
  team          | false
  parent        | false
  start         | true
  end           | true
  planned_start | false
  planned_end   | false
  progress      | false
}

// What the columns are called, in lower case and with underscores for spaces.
data Headings { line: Int, names: List<Text> }

// One row of the file, under its headings.
data Cells { line: Int, headings: [Text], texts: [Text] }

const separators: List<csv.Separator> = [',', ';', '\t', '|']
const line_breaks = ascii_set("\r\n")

// Fails with a Refusal if the file has a mistake.
pub fn read(bytes: [u8]) -> Sheet {
  // There's nothing to warn of until the headings are read.
  text = bytes.utf8() else fail Refusal { warnings: [], mistakes: [not_utf8(bytes)] }
  separator = separator_of(text)
  var reader = csv.reader(text, separator)
  headings = read_headings(edit reader) catch e {
    fail Refusal { warnings: [], mistakes: [not_csv(e)] }
  }

  var is_filled = List.filled(headings.names.size, false)
  if headings.mistake() is some(mistake) {
    fail Refusal { warnings: column_warnings(headings, is_filled), mistakes: [mistake] }
  }

  var rows = List<Row>(), mistakes = List<Remark>(), row_warnings = List<Remark>()
  loop {
    has_row = reader.next() catch e {
      // There's no telling where the next row begins.
      mistakes.push(not_csv(e))
      break
    }

    if not has_row { break }
    cells = Cells { line: reader.line, headings: headings.names, texts: reader.row }
    if cells.fit_headings() {
      for at, cell in cells.texts { is_filled[at] = is_filled[at] or not shows_nothing(cell) }
      if may_have_swallowed_tasks(cells, separator) {
        message = "a quoted cell runs over several lines, and may have swallowed tasks"
        row_warnings.push(Remark { line: cells.line, message })
      }
    }

    if is_empty_row(cells.texts) { continue }
    row = read_row(cells) catch mistake {
      mistakes.push(mistake)
      continue
    }

    rows.push(row)
  }

  warnings = column_warnings(headings, is_filled) + row_warnings
  if not mistakes.is_empty() { fail Refusal { warnings, mistakes } }
  Sheet { rows, has_progress: headings.has(:progress), warnings }
}

// Returns the failure for mistakes that are found after the sheet is read. It keeps the warnings.
pub fn Sheet.refusal(self, take mistakes: List<Remark>) -> Refusal {
  Refusal { warnings: @warnings, mistakes }
}

fn not_csv(e: csv.ParseError) -> Remark { Remark { line: e.line, message: "{e.kind.message()}" } }

fn not_utf8(bytes: [u8]) -> Remark {
  lines = bytes.split('\n').list()
  index = lines.find_where(line => line.utf8() is none) else panic("one of the lines is at fault")
  Remark { line: index + 1, message: "this isn't UTF-8 text, so save the file as CSV UTF-8" }
}

// The right separator is the one that gives the required headings. If none does, the guess only
// decides which mistake is reported.
fn separator_of(text: Str) -> csv.Separator {
  for separator in separators {
    var reader = csv.reader(text, separator)
    headings = read_headings(edit reader) catch csv.ParseError(_) { continue }
    if headings.missing_column() is none { return separator }
  }

  csv.guess_separator(text)
}

fn next_filled_row(edit reader: csv.Reader) -> Bool {
  while reader.next() {
    if not is_empty_row(reader.row) { return true }
  }

  false
}

fn is_empty_row(texts: [Text]) -> Bool { texts.all(text => shows_nothing(text)) }

fn read_headings(edit reader: csv.Reader) -> Headings {
  if not next_filled_row(edit reader) { return Headings { line: 1, names: [] } }
  names = reader.row.map(heading => visible(tidy(heading)).lower_ascii().replace(" ", "_"))
  Headings { line: reader.line, names }
}

fn Headings.missing_column(self) -> Column? {
  Column.all.first_where(column => column.is_required and not @has(column))
}

fn Headings.has(self, column: Column) -> Bool { @names.any(name => name == column.name) }

// Returns the first thing that's wrong with the headings, if anything is.
fn Headings.mistake(self) -> Remark? {
  if @missing_column() is some(column) {
    return Remark { line: @line, message: "there's no column called {column.name}" }
  }

  repeated = try Column.all.first_where(column => @names.count(name => name == column.name) > 1)
  Remark { line: @line, message: "more than one column is called {repeated.name}" }
}

// Warns of each column that's dropped, since a `planned_end` that's misspelled or left out of the
// headings would otherwise hide every slip.
fn column_warnings(headings: Headings, is_filled: [Bool]) -> List<Remark> {
  var messages = List<Text>()
  for at, name in headings.names {
    if name.is_empty() {
      if is_filled[at] {
        messages.push("column {at + 1} has no heading, and isn't used")
      }
    } else if Column.from_name(name) is none {
      messages.push("the column \"{name}\" isn't used")
    }
  }

  messages.map(message => Remark { line: headings.line, message })
}

// Two ditto marks (") are sound CSV for one cell that holds all that's between them. More of them
// can share a row's separators among several cells, so those cells are also judged together.
fn may_have_swallowed_tasks(cells: Cells, separator: csv.Separator) -> Bool {
  together = cells.texts.filter(text => could_be_between_dittos(text, separator)).join("")
  could_hold_a_row(together, separator, cells.headings.size)
    or cells.texts.any(text => could_hold_a_row(text, separator, cells.headings.size))
}

fn could_hold_a_row(text: Str, separator: csv.Separator, columns: Size) -> Bool {
  text.find_in(line_breaks) is not none
    and text.bytes.count(byte => byte == separator) >= columns - 1
}

// A ditto mark is all of its cell, so a separator or a line break comes next to it.
fn could_be_between_dittos(text: Str, separator: csv.Separator) -> Bool {
  bytes = text.trim_chars(" ").bytes
  not bytes.is_empty()
    and [bytes[0], bytes[bytes.size - 1]].all(byte => byte == separator or line_breaks.has(byte))
}

// Fails with the row's first mistake.
fn read_row(cells: Cells) -> Row {
  if not cells.fit_headings() {
    fail cells.mistake("a row has a different number of cells than the header")
  }

  name = cells.get(:name)
  if name.is_empty() { fail cells.mistake("the task has no name") }

  Row {
    line: cells.line,
    id: cells.get(:id),
    name,
    team: cells.get(:team),
    parent: cells.get(:parent),
    current: read_span(cells, :start, :end),
    planned: read_span(cells, :planned_start, :planned_end),
    progress: read_progress(cells),
  }
}

fn read_span(cells: Cells, from: Column, to: Column) -> Span? {
  match (read_date(cells, from), read_date(cells, to)) {
    (none, none) => none
    (some(first), some(last)) => {
      span = Span.of_dates(first, last)
        else fail cells.mistake("{to.name} {last} is before {from.name} {first}")
      span
    }
    else => fail cells.mistake("give both {from.name} and {to.name}, or neither")
  }
}

fn read_date(cells: Cells, column: Column) -> time.Date? {
  text = visible(cells.get(column))
  if text.is_empty() { return none }
  date = time.Date.parse(text)
    else fail cells.mistake("{column.name} \"{text}\" isn't a date such as 2027-03-31")
  date
}

fn read_progress(cells: Cells) -> Percent? {
  text = visible(cells.get(:progress))
  if text.is_empty() { return none }
  if text.trim_suffix("%").parse_digits(10) is some(number) and number <= 100 { return number }
  fail cells.mistake("progress \"{text}\" isn't a whole number from 0 to 100")
}

fn Cells.mistake(self, message: Str) -> Remark { Remark { line: @line, message } }

fn Cells.fit_headings(self) -> Bool { @texts.size == @headings.size }

// A column that's left out reads as empty.
fn Cells.get(self, column: Column) -> Text {
  at = @headings.find_where(name => name == column.name) else return ""
  tidy(@texts[at])
}
