// Reads the spreadsheet of tasks, and checks each row by itself.
import csv
import time
import ./dropped { Dropped }
import ./headings { Column, Headings }
import ./plain_text { shows_nothing, tidy, visible }
import ./remarks { Refusal, Remark }
import ./span { Span }
import ./work { Percent }

// A row as it was written. A text is empty where its cell was.
pub data Row {
  line: Int,
  id: Text = "",
  name: Text,
  team: Text = "",
  parent: Text = "",
  current: Span? = none,
  planned: Span? = none,
  progress: Percent? = none,
}

pub fn Row.remark(self, message: Str) -> Remark { Remark { line: @line, message } }

pub data Sheet { rows: List<Row>, has_progress: Bool, warnings: List<Remark> }

// One row of the file, under its headings.
data Cells { line: Int, headings: [Text], texts: [Text] }

const separators: List<csv.Separator> = [',', ';', '\t', '|']

// Fails with a Refusal if the file has a mistake.
pub fn read(bytes: [u8]) -> Sheet {
  // There's nothing to warn of until the headings are read.
  text = bytes.utf8() else fail Refusal { warnings: [], mistakes: [not_utf8(bytes)] }
  separator = separator_of(text)
  var reader = csv.reader(text, separator)
  headings = read_headings(edit reader) catch e {
    fail Refusal { warnings: [], mistakes: [not_csv(e)] }
  }

  var dropped = Dropped(headings, separator)
  (rows, mistakes) = match headings.mistake() {
    some(mistake) => ([], [mistake])
    none => read_rows(edit reader, headings, edit dropped)
  }

  found = Sheet { rows, has_progress: headings.has(:progress), warnings: dropped.warnings() }
  if not mistakes.is_empty() { fail found.refusal(mistakes) }
  found
}

// Returns the failure for any mistakes that are found once the headings are read. It keeps all of
// the sheet's warnings.
pub fn Sheet.refusal(self, take mistakes: List<Remark>) -> Refusal {
  Refusal { warnings: @warnings, mistakes }
}

fn not_csv(e: csv.ParseError) -> Remark { Remark { line: e.line, message: "{e.kind.message()}" } }

fn not_utf8(bytes: [u8]) -> Remark {
  lines = bytes.split('\n').list()
  index = lines.find_where(line => line.utf8() is none) else panic("one of the lines is at fault")
  Remark { line: index + 1, message: "this isn't UTF-8 text, so save the file as CSV UTF-8" }
}

// The right separator is the one that gives the required headings. If none does, the guess only
// decides which mistake is reported.
fn separator_of(text: Str) -> csv.Separator {
  for separator in separators {
    var reader = csv.reader(text, separator)
    headings = read_headings(edit reader) catch csv.ParseError(_) { continue }
    if headings.missing_column() is none { return separator }
  }

  csv.guess_separator(text)
}

// The headings are the first row that isn't empty.
fn read_headings(edit reader: csv.Reader) -> Headings {
  while reader.next() {
    if not is_empty_row(reader.row) { return Headings(reader.line, reader.row) }
  }

  Headings(1, [])
}

// Returns the sound rows, and the first mistake of each other row, so that they can all be mended
// at once.
fn read_rows(
  edit reader: csv.Reader,
  headings: Headings,
  edit dropped: Dropped,
) -> (List<Row>, List<Remark>) {
  var rows = List<Row>(), mistakes = List<Remark>()
  loop {
    has_row = reader.next() catch e {
      // There's no telling where the next row begins.
      return (rows, mistakes + [not_csv(e)])
    }

    if not has_row { return (rows, mistakes) }

    // This comes before any row is passed over. A bad row keeps its warnings, and ditto marks
    // between tabs can make a row that looks empty.
    dropped.check_row(reader.line, reader.row)
    if is_empty_row(reader.row) { continue }

    cells = Cells { line: reader.line, headings: headings.names, texts: reader.row }
    row = read_row(cells) catch mistake {
      mistakes.push(mistake)
      continue
    }

    rows.push(row)
  }
}

fn is_empty_row(texts: [Text]) -> Bool { texts.all(text => shows_nothing(text)) }

// Fails with the row's first mistake.
fn read_row(cells: Cells) -> Row {
  if cells.texts.size != cells.headings.size {
    fail cells.mistake("a row has a different number of cells than the header")
  }

  name = cells.get(:name)
  if name.is_empty() { fail cells.mistake("the task has no name") }

  Row {
    line: cells.line,
    id: cells.get(:id),
    name,
    team: cells.get(:team),
    parent: cells.get(:parent),
    current: read_span(cells, :start, :end),
    planned: read_span(cells, :planned_start, :planned_end),
    progress: read_progress(cells),
  }
}

fn read_span(cells: Cells, from: Column, to: Column) -> Span? {
  match (read_date(cells, from), read_date(cells, to)) {
    (none, none) => none
    (some(first), some(last)) => {
      span = Span.of_dates(first, last)
        else fail cells.mistake("{to.name} {last} is before {from.name} {first}")
      span
    }
    else => fail cells.mistake("give both {from.name} and {to.name}, or neither")
  }
}

fn read_date(cells: Cells, column: Column) -> time.Date? {
  text = visible(cells.get(column))
  if text.is_empty() { return none }
  date = time.Date.parse(text)
    else fail cells.mistake("{column.name} \"{text}\" isn't a date such as 2027-03-31")
  date
}

fn read_progress(cells: Cells) -> Percent? {
  text = visible(cells.get(:progress))
  if text.is_empty() { return none }
  if text.trim_suffix("%").parse_digits(10) is some(number) and number <= 100 { return number }
  fail cells.mistake("progress \"{text}\" isn't a whole number from 0 to 100")
}

fn Cells.mistake(self, message: Str) -> Remark { Remark { line: @line, message } }

// A column that's left out reads as empty.
fn Cells.get(self, column: Column) -> Text {
  at = @headings.find_where(name => name == column.name) else return ""
  tidy(@texts[at])
}
