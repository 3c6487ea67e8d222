// The terms that say that a plan is true to the rows that it was built from.
part of project

// Whether `places` pairs off the rows with the tasks, and each task is what its row says.
spec fn is_faithful(tasks: [Task], rows: [Row], places: [Size]) -> Bool {
  places.size == rows.size
    and has_no_repeats(places)
    and (every place in 0..tasks.size {
      any taken in places { taken == place }
    })
    and every at, row in rows {
      places[at] < tasks.size
        and says_the_same(tasks[places[at]], row)
        and is_truly_planned(tasks[places[at]], row.planned, tasks)
        and every other in 0..rows.size {
          tasks[places[at]].children.has(places[other]) == is_child_of(rows[other], row)
        }
    }
}

spec fn says_the_same(task: Task, row: Row) -> Bool {
  task.about.line == row.line
    and task.about.name == row.name
    and if task.children.size == 0 {
      row.current == task.current
        and row.planned == task.planned
        and task.work.done == (row.progress else 0) * task.work.days
    }
}

// The same of a plan that's still being built, whose task at each place is from that row of
// `order`.
spec fn is_faithful_so_far(tasks: [Task], rows: [Row], links: Links, order: [Size]) -> Bool {
  every place, task in tasks {
    says_the_same(task, rows[order[place]])
      and is_truly_planned(task, rows[order[place]].planned, tasks)
      and every other, at in order {
        task.children.has(other) == (links.parents[at] == order[place])
      }
  }
}
