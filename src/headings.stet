// The columns that a file of tasks may have, and the row that names them.
import ./plain_text { tidy, visible }
import ./remarks { Remark }

pub table Column | is_required: Bool {
  id             | false
  name           | true
  team           | false
  parent         | false
  start          | true
  end            | true
  planned_start  | false
  planned_end    | false
  progress       | false
}

// What the columns are called, in lower case and with underscores for spaces.
pub data Headings { line: Int, names: List<Text> }

pub fn Headings.new(line: Int, cells: [Text]) -> Headings {
  Headings { line, names: cells.map(cell => visible(tidy(cell)).lower_ascii().replace(" ", "_")) }
}

pub fn Headings.missing_column(self) -> Column? {
  Column.all.first_where(column => column.is_required and not @has(column))
}

pub fn Headings.has(self, column: Column) -> Bool { @names.any(name => name == column.name) }

// Returns the first thing that's wrong with the headings, if anything is.
pub fn Headings.mistake(self) -> Remark? {
  if @missing_column() is some(column) {
    return Remark { line: @line, message: "there's no column called {column.name}" }
  }

  repeated = try Column.all.first_where(column => @names.count(name => name == column.name) > 1)
  Remark { line: @line, message: "more than one column is called {repeated.name}" }
}
