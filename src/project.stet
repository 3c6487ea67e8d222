// Builds the plan from the rows of a file.
part proofs/project

import ./links { Links, has_no_repeats, is_child_of, link }
import ./plan { About, Plan, Task, is_truly_planned }
import ./remarks { Remark }
import ./sheet { Row, Sheet }
import ./span { Midnight, Span }
import ./summary_warnings
import ./teams { choose_teams }

pub data Project { plan: Plan, warnings: List<Remark> }

pub fn read(bytes: [u8], as_of: Midnight? = none) -> Project {
  from_sheet(sheet.read(bytes), as_of)
}

fn from_sheet(found: Sheet, as_of: Midnight?) -> Project {
  // Each row becomes one task, whose children are just the rows that name it as their parent.
  claim if succeeds {
    any places: List<Size> { is_faithful(result.plan.tasks, found.rows, places) }
  }

  claim if succeeds {
    result.plan.has_progress == found.has_progress and result.plan.as_of == as_of
  }

  rows = found.rows
  if rows.is_empty() {
    fail found.refusal([Remark { line: 1, message: "there are no tasks under the headings" }])
  }

  links = link(found)

  // A plan needs children before their summary. `order` has the row for each place in the plan, and
  // `places` has the place for each row.
  order = links.children_first()
  places = places_in(order, rows.size)
  teams = choose_teams(rows, links, order)

  var plan = Plan(found.has_progress, as_of), warnings = found.warnings
  for place, at in order {
    invariant plan.tasks.size == place and is_faithful_so_far(plan.tasks, rows, links, order)

    row = rows[at]
    about = About { line: row.line, name: row.name, team: teams[at] }
    if links.children[at].is_empty() {
      current = row.current else panic("link refuses a task with no dates")
      plan.add_task(about, current, row.planned, row.progress else 0)
    } else {
      plan.add_summary(about, links.children[at].map(child => places[child]), row.planned)
      warnings.extend(summary_warnings.for_row(row, plan.tasks[place], plan.tasks))
    }
  }

  prove is_faithful(plan.tasks, rows, places)
  Project { plan, warnings: warnings.sorted_by(warning => warning.line) }
}

// Returns where each row comes in `order`, which has each of `count` rows once.
fn places_in(order: [Size], count: Size) -> List<Size> {
  proved require has_no_repeats(order) and every at in order { at < count }
  proved require every at in 0..count { order.has(at) }

  claim result.size == count and every place, at in order { result[at] == place }
  claim every at, place in result { place < order.size and order[place] == at }

  var places = List.filled(count, Size(0))
  for place, at in order { places[at] = place }
  places
}
