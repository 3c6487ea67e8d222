// Warns where a summary's row disagrees with its subtasks.
import ./plan { Task }
import ./remarks { Remark }
import ./sheet { Row }
import ./span { Span }

// `summary` is the one of the `tasks` that was made from `row`.
pub fn for_row(row: Row, summary: Task, tasks: [Task]) -> List<Remark> {
  overruled_cells(row, summary) + plan_warnings(row, summary, tasks)
}

fn overruled_cells(row: Row, summary: Task) -> List<Remark> {
  var warnings = List<Remark>()
  if row.current is some(given) and given != summary.current {
    warnings.push(row.remark("the summary runs {dates(summary.current)}, as its subtasks do"))
  }

  if row.progress is some(given) and given != summary.progress() {
    warnings.push(
      row.remark("the summary's progress is {summary.progress()}%, as its subtasks' is")
    )
  }

  warnings
}

fn plan_warnings(row: Row, summary: Task, tasks: [Task]) -> List<Remark> {
  own = row.planned else return []
  child = first_planned_outside(own, summary.children, tasks) else return []
  name = tasks[child].about.name
  [row.remark("the subtask \"{name}\" is planned outside the summary's plan, {dates(own)}")]
}

// Of the children that are planned to start before `own` or to end after it, returns the first in
// the file.
fn first_planned_outside(own: Span, children: [Size], tasks: [Task]) -> Size? {
  claim (result is none) == every child in children { not strays_from(own, tasks[child]) }
  claim if result is some(first) {
    children.has(first) and strays_from(own, tasks[first]) and every child in children {
      if strays_from(own, tasks[child]) { tasks[first].about.line <= tasks[child].about.line }
    }
  }

  children
    .filter(child => tasks[child].planned is some(planned) and own.hull(planned) != own)
    .min_by(child => tasks[child].about.line)
}

spec fn strays_from(own: Span, child: Task) -> Bool {
  child.planned is some(planned) and (planned.start < own.start or own.end < planned.end)
}

fn dates(span: Span) -> Text { "{span.first_date()} to {span.last_date()}" }
