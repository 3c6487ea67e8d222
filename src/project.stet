// Builds the plan from the rows of a file.
import ./links { has_no_repeats, is_child_of, link }
import ./plan { About, Plan, Task, is_truly_planned }
import ./remarks { Remark }
import ./sheet { Row, Sheet }
import ./span { Midnight, Span }
import ./summary_warnings
import ./teams { choose_teams }

pub data Project { plan: Plan, warnings: List<Remark> }

// Whether `places` pairs off the rows with the tasks, and each task is what its row says.
spec fn is_faithful(tasks: [Task], rows: [Row], places: [Size]) -> Bool {
  places.size == rows.size
    and has_no_repeats(places)
    and (every place in 0..tasks.size {
      any taken in places { taken == place }
    })
    and every at, row in rows {
      places[at] < tasks.size
        and says_the_same(tasks[places[at]], row)
        and is_truly_planned(tasks[places[at]], row.planned, tasks)
        and every other in 0..rows.size {
          tasks[places[at]].children.has(places[other]) == is_child_of(rows[other], row)
        }
    }
}

spec fn says_the_same(task: Task, row: Row) -> Bool {
  task.about.line == row.line
    and task.about.name == row.name
    and if task.children.size == 0 {
      row.current == task.current
        and row.planned == task.planned
        and task.work.done == (row.progress else 0) * task.work.days
    }
}

pub fn read(bytes: [u8], as_of: Midnight? = none) -> Project {
  from_sheet(sheet.read(bytes), as_of)
}

fn from_sheet(found: Sheet, as_of: Midnight?) -> Project {
  // Each row becomes one task, whose children are just the rows that name it as their parent.
  claim if succeeds {
    any places: List<Size> { is_faithful(result.plan.tasks, found.rows, places) }
  }

  claim if succeeds {
    result.plan.has_progress == found.has_progress and result.plan.as_of == as_of
  }

  rows = found.rows
  if rows.is_empty() {
    fail found.refusal([Remark { line: 1, message: "there are no tasks under the headings" }])
  }

  links = link(found)
  order = links.parents_first()
  teams = choose_teams(rows, links, order)

  var plan = Plan(found.has_progress, as_of), warnings = found.warnings
  var places = List.filled(rows.size, Size(0))
  for step, at in reverse order {
    invariant plan.tasks.size == order.size - step and places.size == rows.size
    invariant every done in step..order.size { places[order[done]] == order.size - 1 - done }
    invariant every place, task in plan.tasks {
      says_the_same(task, rows[order[order.size - 1 - place]])
    }

    invariant every place, task in plan.tasks {
      is_truly_planned(task, rows[order[order.size - 1 - place]].planned, plan.tasks)
    }

    invariant every place, task in plan.tasks {
      every other in 0..order.size {
        task.children.has(order.size - 1 - other)
          == (links.parents[order[other]] == order[order.size - 1 - place])
      }
    }

    row = rows[at]
    children = links.children[at].map(child => places[child])
    prove every other in 0..order.size {
      if links.parents[order[other]] == at { other > step }
    }

    prove every child in links.children[at] {
      order.find(child) is some(other) and other > step and places[child] == order.size - 1 - other
    }

    prove every place in children {
      place < plan.tasks.size and links.parents[order[order.size - 1 - place]] == at
    }

    about = About { line: row.line, name: row.name, team: teams[at] }
    places[at] = plan.tasks.size
    if children.is_empty() {
      current = row.current else panic("link refuses a task with no dates")
      plan.add_task(about, current, row.planned, row.progress else 0)
    } else {
      plan.add_summary(about, children, row.planned)
      warnings.extend(summary_warnings.for_row(row, plan.tasks[places[at]], plan.tasks))
    }
  }

  prove every at in 0..rows.size {
    places[at] < order.size and order[order.size - 1 - places[at]] == at
  }

  prove every place in 0..order.size { places[order[order.size - 1 - place]] == place }
  prove is_faithful(plan.tasks, rows, places)
  Project { plan, warnings: warnings.sorted_by(warning => warning.line) }
}
