// Links the rows of a file into a plan: finds each task's parent and team, and adds it.
import unicode
import ./plan { About, Plan, Task }
import ./sheet { Mistakes, Remark, Row }
import ./span { Span }

pub data Project { plan: Plan, warnings: List<Remark> }

const no_team = "No team"
const mixed_teams = "Across teams"

// How the rows are related. Both lists have an entry for each row, and name rows by their places.
data Links { parents: List<Size?>, children: List<List<Size>> }

pub fn read(bytes: [u8]) -> Project {
  found = sheet.read(bytes)
  rows = found.rows
  if rows.is_empty() {
    fail sheet.mistake(1, "there are no tasks under the headings")
  }

  links = link(rows)
  order = parents_first(rows, links)
  spellings = Spellings(rows)
  teams = given_teams(rows, links, order, spellings)

  var plan = Plan(), warnings = found.warnings, places = List.filled(rows.size, Size(0))
  for at in reverse order {
    row = rows[at]
    children = links.children[at].map(child => places[child])
    team = teams[at] else spellings.of(team_of(children.map(child => plan.tasks[child].about.team)))
    about = About { line: row.line, name: row.name, team }
    places[at] = plan.tasks.size
    if children.is_empty() {
      plan.add_task(about, row.current else panic("link refuses a task with no dates"), row.planned)
    } else {
      plan.add_summary(about, children, row.planned)
      warnings.extend(overruled_dates(row, plan.tasks[places[at]]))
    }
  }

  Project { plan, warnings: warnings.sorted_by(warning => warning.line) }
}

fn link(rows: [Row]) -> Links {
  var by_id = Map<Text, Size>(), mistakes = List<Remark>()
  for at, row in rows {
    if by_id.get(row.id) is some(first) {
      mistakes.push(remark(row, "the id \"{row.id}\" is already used on line {rows[first].line}"))
    } else if not row.id.is_empty() {
      by_id[row.id] = at
    }
  }

  parents: List<Size?> = rows.map(row => copy by_id.get(row.parent))
  var children = List.filled(rows.size, List<Size>())
  for at, row in rows {
    if parents[at] is some(parent) {
      children[parent].push(at)
    } else if not row.parent.is_empty() {
      mistakes.push(remark(row, "the parent \"{row.parent}\" isn't the id of any task"))
    }
  }

  for at, row in rows {
    if row.current is none and children[at].is_empty() {
      mistakes.push(remark(row, "a task with no subtasks needs a start and an end"))
    }
  }

  if not mistakes.is_empty() {
    fail Mistakes { remarks: mistakes.sorted_by(each => each.line) }
  }

  Links { parents, children }
}

// Orders the rows so that each comes after its parent, and fails if their parents form a circle.
fn parents_first(rows: [Row], links: Links) -> List<Size> {
  var order = List<Size>(), next = 0
  for at, parent in links.parents {
    if parent is none { order.push(at) }
  }

  while next < order.size {
    order.extend(links.children[order[next]])
    next += 1
  }

  reached = Set.of(order)
  for at in 0..rows.size {
    if not reached.has(at) {
      fail sheet.mistake(rows[circle_above(at, links)].line, "the task is its own ancestor")
    }
  }

  order
}

// Follows the parents of a row that has no top, until they come round to a row again.
fn circle_above(start: Size, links: Links) -> Size {
  var at = start, seen = Set<Size>()
  while not seen.has(at) {
    seen.add(at)
    at = links.parents[at] else panic("a row that wasn't reached has a parent")
  }

  at
}

// How the file first spelled each team, by a key that ignores case.
data Spellings { by_key: Map<Text, Text> }

fn Spellings.new(rows: [Row]) -> Spellings {
  var by_key = Map<Text, Text>()
  for row in reverse rows { by_key[unicode.name_key(row.team)] = row.team }
  Spellings { by_key }
}

fn Spellings.of(self, team: Str) -> Text { @by_key.get(unicode.name_key(team)) else team }

// Returns each row's own team, or else its nearest ancestor's.
fn given_teams(
  rows: [Row],
  links: Links,
  parents_first: [Size],
  spellings: Spellings,
) -> List<Text?> {
  var teams = rows.map(row => if row.team.is_empty() { none } else { some(spellings.of(row.team)) })
  for at in parents_first {
    if teams[at] is none and links.parents[at] is some(parent) { teams[at] = teams[parent] }
  }

  teams
}

// Chooses a team for a task that wasn't given one.
fn team_of(childrens_teams: [Text]) -> Text {
  first = childrens_teams.first() else return no_team
  if childrens_teams.all(team => team == first) { first } else { mixed_teams }
}

fn overruled_dates(row: Row, summary: Task) -> List<Remark> {
  var warnings = List<Remark>()
  if row.current is some(given) and given != summary.current {
    warnings.push(remark(row, "the summary runs {dates(summary.current)}, as its subtasks do"))
  }

  if row.planned is some(given) and summary.planned is some(planned) and given != planned {
    warnings.push(remark(row, "the summary was planned for {dates(planned)}, as its subtasks were"))
  }

  warnings
}

fn dates(span: Span) -> Text { "{span.first_date()} to {span.last_date()}" }

fn remark(row: Row, message: Str) -> Remark { Remark { line: row.line, message } }
