// Lists the flagged tasks, to be printed for the meeting.
import time
import ./pages { Layout }
import ./plan { Flag, Plan, Task }
import ./span { Midnight }

// `due` begins the day that the task missed, and `page` is the index of the one that shows it.
data Entry { task: Size, flag: Flag, due: Midnight, page: Size }

pub fn lines(plan: Plan, layout: Layout) -> List<Text> {
  entries(plan, layout).map(entry => {
    about = plan.tasks[entry.task].about
    due = time.Date.from_day_number(entry.due)
    "{entry.flag.words}: {about.name} ({about.team}), due {due}, page {entry.page + 1}"
  })
}

fn entries(plan: Plan, layout: Layout) -> List<Entry> {
  due_pages = pages_when_due(plan, layout)
  var found = List<Entry>()
  for at, task in plan.tasks {
    flag = task.flag else continue
    page = due_pages[at] else panic("each day of a task is on a page that has the task")
    found.push(Entry { task: at, flag, due: due_day(task, flag), page })
  }

  found.sorted_by(entry => (entry.due, plan.tasks[entry.task].about.line))
}

// Returns, for each flagged task, the page that has it on the day that it was due.
fn pages_when_due(plan: Plan, layout: Layout) -> List<Size?> {
  var found = List<Size?>.filled(plan.tasks.size, none)
  for index, page in layout.pages {
    for band in page.bands {
      for cell in band.block.cells {
        task = plan.tasks[cell.mark.task]
        flag = task.flag else continue
        window = page.scale.window
        if window.start <= due_day(task, flag) < window.end { found[cell.mark.task] = index }
      }
    }
  }

  found
}

fn due_day(task: Task, flag: Flag) -> Midnight {
  match flag {
    :overdue => task.current.end - 1
    :late_to_start => task.current.start
  }
}
