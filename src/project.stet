// Links the rows of a file into a plan: finds each task's parent and team, and adds it.
import unicode
import ./plain_text
import ./plan { About, Plan, Task, is_truly_planned }
import ./remarks { Remark }
import ./sheet { Row, Sheet }
import ./span { Midnight, Span }

pub data Project { plan: Plan, warnings: List<Remark> }

const no_team = "No team"
const mixed_teams = "Across teams"

// How the rows are related. Both lists have an entry for each row, and name rows by their places.
type Links { parents: List<Size?>, children: List<List<Size>> }
  claim @parents.size == @children.size
  claim every at, family in @children {
    has_no_repeats(family)
      and every child in family { child < @parents.size and @parents[child] == at }
  }

spec fn has_no_repeats(places: [Size]) -> Bool {
  every j in 0..places.size {
    every i in 0..j { places[i] != places[j] }
  }
}

spec fn is_child_of(child: Row, parent: Row) -> Bool {
  not child.parent.is_empty() and child.parent == parent.id
}

// Whether `places` pairs off the rows with the tasks, and each task is what its row says.
spec fn is_faithful(tasks: [Task], rows: [Row], places: [Size]) -> Bool {
  places.size == rows.size
    and has_no_repeats(places)
    and (every place in 0..tasks.size {
      any taken in places { taken == place }
    })
    and every at, row in rows {
      places[at] < tasks.size
        and says_the_same(tasks[places[at]], row)
        and is_truly_planned(tasks[places[at]], row.planned, tasks)
        and every other in 0..rows.size {
          tasks[places[at]].children.has(places[other]) == is_child_of(rows[other], row)
        }
    }
}

spec fn says_the_same(task: Task, row: Row) -> Bool {
  task.about.line == row.line
    and task.about.name == row.name
    and if task.children.size == 0 {
      row.current == task.current
        and row.planned == task.planned
        and task.work.done == (row.progress else 0) * task.work.days
    }
}

pub fn read(bytes: [u8], as_of: Midnight? = none) -> Project {
  from_sheet(sheet.read(bytes), as_of)
}

fn from_sheet(found: Sheet, as_of: Midnight?) -> Project {
  // Each row becomes one task, whose children are just the rows that name it as their parent.
  claim if succeeds {
    any places: List<Size> { is_faithful(result.plan.tasks, found.rows, places) }
  }

  claim if succeeds {
    result.plan.has_progress == found.has_progress and result.plan.as_of == as_of
  }

  rows = found.rows
  if rows.is_empty() {
    fail found.refusal([Remark { line: 1, message: "there are no tasks under the headings" }])
  }

  links = link(found)
  order = parents_first(rows, links)
  spellings = Spellings(rows)
  teams = given_teams(rows, links, order, spellings)

  var plan = Plan(found.has_progress, as_of), warnings = found.warnings
  var places = List.filled(rows.size, Size(0))
  for step, at in reverse order {
    invariant plan.tasks.size == order.size - step and places.size == rows.size
    invariant every done in step..order.size { places[order[done]] == order.size - 1 - done }
    invariant every place, task in plan.tasks {
      says_the_same(task, rows[order[order.size - 1 - place]])
    }

    invariant every place, task in plan.tasks {
      is_truly_planned(task, rows[order[order.size - 1 - place]].planned, plan.tasks)
    }

    invariant every place, task in plan.tasks {
      every other in 0..order.size {
        task.children.has(order.size - 1 - other)
          == (links.parents[order[other]] == order[order.size - 1 - place])
      }
    }

    row = rows[at]
    children = links.children[at].map(child => places[child])
    prove every other in 0..order.size {
      if links.parents[order[other]] == at { other > step }
    }

    prove every child in links.children[at] {
      order.find(child) is some(other) and other > step and places[child] == order.size - 1 - other
    }

    prove every place in children {
      place < plan.tasks.size and links.parents[order[order.size - 1 - place]] == at
    }

    team = teams[at] else spellings.of(team_of(children.map(child => plan.tasks[child].about.team)))
    about = About { line: row.line, name: row.name, team }
    places[at] = plan.tasks.size
    if children.is_empty() {
      current = row.current else panic("link refuses a task with no dates")
      plan.add_task(about, current, row.planned, row.progress else 0)
    } else {
      plan.add_summary(about, children, row.planned)
      warnings.extend(overruled_cells(row, plan.tasks[places[at]]))
      warnings.extend(plan_warnings(row, plan.tasks[places[at]], plan.tasks))
    }
  }

  prove every at in 0..rows.size {
    places[at] < order.size and order[order.size - 1 - places[at]] == at
  }

  prove every place in 0..order.size { places[order[order.size - 1 - place]] == place }
  prove is_faithful(plan.tasks, rows, places)
  Project { plan, warnings: warnings.sorted_by(warning => warning.line) }
}

fn link(found: Sheet) -> Links {
  claim if succeeds {
    result.parents.size == found.rows.size and every child in 0..found.rows.size {
      every parent in 0..found.rows.size {
        (result.parents[child] == parent) == is_child_of(found.rows[child], found.rows[parent])
          and result.children[parent].has(child)
            == is_child_of(found.rows[child], found.rows[parent])
      }
    }
  }

  rows = found.rows
  var by_id = Map<Text, Size>(), mistakes = List<Remark>()
  for at, row in rows {
    invariant every id, first in by_id { first < at and rows[first].id == id and not id.is_empty() }
    invariant if mistakes.is_empty() {
      every done in 0..at { rows[done].id.is_empty() or by_id.get(rows[done].id) == done }
    }

    if by_id.get(row.id) is some(first) {
      mistakes.push(remark(row, "the id \"{row.id}\" is already used on line {rows[first].line}"))
    } else if not row.id.is_empty() {
      by_id[row.id] = at
    }
  }

  parents: List<Size?> = rows.map(row => copy by_id.get(row.parent))
  var children = List.filled(rows.size, List<Size>())
  for at, row in rows {
    invariant every parent, family in children {
      has_no_repeats(family) and every child in family { child < at and parents[child] == parent }
    }

    invariant every child in 0..at {
      if parents[child] is some(parent) { children[parent].has(child) }
    }

    if parents[at] is some(parent) {
      children[parent].push(at)
    } else if not row.parent.is_empty() {
      mistakes.push(remark(row, "the parent \"{row.parent}\" isn't the id of any task"))
    }
  }

  for at, row in rows {
    if row.current is none and children[at].is_empty() {
      mistakes.push(remark(row, "a task with no subtasks needs a start and an end"))
    }
  }

  // None of these is listed yet, since each has a parent and a child, and is the first with its id.
  mistakes.extend(in_circles(parents).map(at => remark(rows[at], "the task is its own ancestor")))

  if not mistakes.is_empty() { fail found.refusal(mistakes.sorted_by(each => each.line)) }
  Links { parents, children }
}

// Returns the rows that are their own ancestors. It climbs from each row until it meets one that it
// has seen, and has gone round a circle if it saw that one on the same climb.
fn in_circles(parents: [Size?]) -> List<Size> {
  var found = List<Size>(), is_seen = List.filled(parents.size, false)
  for start in 0..parents.size {
    var climb = List<Size>(), next: Size? = start
    while next is some(at) and not is_seen[at] {
      is_seen[at] = true
      climb.push(at)
      next = parents[at]
    }

    if next is some(met) and climb.find(met) is some(step) { found.extend(climb[step..]) }
  }

  found
}

// Orders the rows so that each comes after its parent.
fn parents_first(rows: [Row], links: Links) -> List<Size> {
  require links.parents.size == rows.size

  claim has_no_repeats(result)
    and (every at in 0..rows.size { result.has(at) })
    and every step, at in result {
      at < rows.size and if links.parents[at] is some(parent) { result[..step].has(parent) }
    }

  var order = List<Size>(), next = 0
  for at, parent in links.parents {
    invariant every top in order { top < at and links.parents[top] is none }

    if parent is none { order.push(at) }
  }

  while next < order.size {
    invariant every step, at in order {
      at < rows.size
        and if links.parents[at] is some(parent) {
          any i in 0..min(step, next) { order[i] == parent }
        }
    }

    order.extend(links.children[order[next]])
    next += 1
  }

  reached = Set.of(order)
  for at in 0..rows.size {
    if not reached.has(at) { panic("link refuses a circle, so every row is below a top") }
  }

  order
}

// How the file first spelled each team, by a key that ignores case and invisible characters.
data Spellings { by_key: Map<Text, Text> }

fn Spellings.new(rows: [Row]) -> Spellings {
  var by_key = Map<Text, Text>()
  for row in reverse rows { by_key[team_key(row.team)] = row.team }
  Spellings { by_key }
}

fn Spellings.of(self, team: Str) -> Text { @by_key.get(team_key(team)) else team }

fn team_key(team: Str) -> Text { unicode.name_key(plain_text.visible(team)) }

// Returns each row's own team, or else its nearest ancestor's.
fn given_teams(
  rows: [Row],
  links: Links,
  parents_first: [Size],
  spellings: Spellings,
) -> List<Text?> {
  var teams = rows.map(row => if row.team.is_empty() { none } else { some(spellings.of(row.team)) })
  for at in parents_first {
    if teams[at] is none and links.parents[at] is some(parent) { teams[at] = teams[parent] }
  }

  teams
}

// Chooses a team for a task that wasn't given one.
fn team_of(childrens_teams: [Text]) -> Text {
  first = childrens_teams.first() else return no_team
  if childrens_teams.all(team => team == first) { first } else { mixed_teams }
}

fn overruled_cells(row: Row, summary: Task) -> List<Remark> {
  var warnings = List<Remark>()
  if row.current is some(given) and given != summary.current {
    warnings.push(remark(row, "the summary runs {dates(summary.current)}, as its subtasks do"))
  }

  if row.progress is some(given) and given != summary.progress() {
    warnings.push(
      remark(row, "the summary's progress is {summary.progress()}%, as its subtasks' is")
    )
  }

  warnings
}

fn plan_warnings(row: Row, summary: Task, tasks: [Task]) -> List<Remark> {
  own = row.planned else return []
  child = first_planned_outside(own, summary.children, tasks) else return []
  name = tasks[child].about.name
  [remark(row, "the subtask \"{name}\" is planned outside the summary's plan, {dates(own)}")]
}

// Of the children that are planned to start before `own` or to end after it, returns the first in
// the file.
fn first_planned_outside(own: Span, children: [Size], tasks: [Task]) -> Size? {
  claim (result is none) == every child in children { not strays_from(own, tasks[child]) }
  claim if result is some(first) {
    children.has(first) and strays_from(own, tasks[first]) and every child in children {
      if strays_from(own, tasks[child]) { tasks[first].about.line <= tasks[child].about.line }
    }
  }

  children
    .filter(child => tasks[child].planned is some(planned) and own.hull(planned) != own)
    .min_by(child => tasks[child].about.line)
}

spec fn strays_from(own: Span, child: Task) -> Bool {
  child.planned is some(planned) and (planned.start < own.start or own.end < planned.end)
}

fn dates(span: Span) -> Text { "{span.first_date()} to {span.last_date()}" }

fn remark(row: Row, message: Str) -> Remark { Remark { line: row.line, message } }
