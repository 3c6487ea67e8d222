// Warns of what the chart leaves out of a file: columns that aren't used, and tasks that ditto
// marks may have swallowed.
import csv
import ./headings { Column, Headings }
import ./plain_text { shows_nothing }
import ./remarks { Remark }

const line_breaks = ascii_set("\r\n")
const swallowed_tasks = "a quoted cell runs over several lines, and may have swallowed tasks"

// What the rows have shown so far. `is_filled` has an entry for each column, and `suspect_lines`
// has the rows that may have swallowed tasks.
pub type Dropped {
  headings: read Headings,
  separator: csv.Separator,
  is_filled: List<Bool>,
  suspect_lines: List<Int> = [],
}

pub fn Dropped.new(headings: Headings, separator: csv.Separator) -> Dropped {
  Dropped { headings, separator, is_filled: List.filled(headings.names.size, false) }
}

pub fn Dropped.check_row(edit self, line: Int, cells: [Text]) {
  // With too many cells or too few, there's no telling which column each is in.
  if cells.size != @headings.names.size { return }

  for at, cell in cells { @is_filled[at] = @is_filled[at] or not shows_nothing(cell) }
  if may_have_swallowed_tasks(cells, @separator) { @suspect_lines.push(line) }
}

// Returns the warnings in the order of their lines.
pub fn Dropped.warnings(self) -> List<Remark> {
  column_warnings(@headings, @is_filled)
    + @suspect_lines.map(line => Remark { line, message: swallowed_tasks })
}

// Warns of each column that's dropped, since a `planned_end` that's misspelled or left out of the
// headings would otherwise hide every slip.
fn column_warnings(headings: Headings, is_filled: [Bool]) -> List<Remark> {
  var messages = List<Text>()
  for at, name in headings.names {
    if name.is_empty() {
      if is_filled[at] {
        messages.push("column {at + 1} has no heading, and isn't used")
      }
    } else if Column.from_name(name) is none {
      messages.push("the column \"{name}\" isn't used")
    }
  }

  messages.map(message => Remark { line: headings.line, message })
}

// Two ditto marks (") are sound CSV for one cell that holds all that's between them. More of them
// can share a row's separators among several cells, so those cells are also judged together.
fn may_have_swallowed_tasks(cells: [Text], separator: csv.Separator) -> Bool {
  together = cells.filter(text => could_be_between_dittos(text, separator)).join("")
  could_hold_a_row(together, separator, cells.size)
    or cells.any(text => could_hold_a_row(text, separator, cells.size))
}

fn could_hold_a_row(text: Str, separator: csv.Separator, columns: Size) -> Bool {
  text.find_in(line_breaks) is not none
    and text.bytes.count(byte => byte == separator) >= columns - 1
}

// A ditto mark is all of its cell, so a separator or a line break comes next to it.
fn could_be_between_dittos(text: Str, separator: csv.Separator) -> Bool {
  bytes = text.trim_chars(" ").bytes
  not bytes.is_empty()
    and [bytes[0], bytes[bytes.size - 1]].all(byte => byte == separator or line_breaks.has(byte))
}
