// Lists the flagged tasks, to be printed for the meeting.
import time
import ./pages { Layout, Page }
import ./plan { Flag, Plan, Task }
import ./span { Midnight }

// `due` begins the day that the task missed, and `page` is the index of the one that shows it.
data Entry { task: Size, flag: Flag, due: Midnight, page: Size }

pub fn lines(plan: Plan, layout: Layout) -> List<Text> {
  entries(plan, layout).map(entry => {
    about = plan.tasks[entry.task].about
    due = time.Date.from_day_number(entry.due)
    "{entry.flag.words}: {about.name} ({about.team}), due {due}, page {entry.page + 1}"
  })
}

fn entries(plan: Plan, layout: Layout) -> List<Entry> {
  // Each flagged task is listed once, and no other is.
  claim every at, task in plan.tasks {
    result.count(entry => entry.task == at) == if task.flag is none { 0 } else { 1 }
  }

  // It's listed with its own flag, the day that it missed, and a page that has it on that day.
  claim every entry in result { entry.is_true_to(plan.tasks, layout.pages) }

  // The list is in order of those days, and then of the file's lines.
  claim every at in 1..result.size {
    result[at - 1].due < result[at].due
      or (result[at - 1].due == result[at].due
        and plan.tasks[result[at - 1].task].about.line <= plan.tasks[result[at].task].about.line)
  }

  due_pages = pages_when_due(plan, layout)
  var found = List<Entry>()
  for at, task in plan.tasks {
    invariant every other, each in plan.tasks {
      found.count(entry => entry.task == other)
        == if other < at and each.flag is not none { 1 } else { 0 }
    }

    flag = task.flag else continue
    page = due_pages[at] else panic("each day of a task is on a page that has the task")
    found.push(Entry { task: at, flag, due: due_day(task, flag), page })
  }

  found.sorted_by(entry => (entry.due, plan.tasks[entry.task].about.line))
}

spec fn Entry.is_true_to(self, tasks: [Task], all_pages: [Page]) -> Bool {
  task = tasks.get(@task) else return false
  page = all_pages.get(@page) else return false
  task.flag == @flag
    and @due == (if @flag is :overdue { task.current.end - 1 } else { task.current.start })
    and page.scale.window.has(@due)
    and page.has_task(@task)
}

// Returns, for each flagged task, the page that has it on the day that it was due.
fn pages_when_due(plan: Plan, layout: Layout) -> List<Size?> {
  claim result.size == plan.tasks.size and every at, found in result {
    if found is some(index) {
      index < layout.pages.size
        and layout.pages[index].has_task(at)
        and plan.tasks[at].flag is some(flag)
        and layout.pages[index].scale.window.has(due_day(plan.tasks[at], flag))
    }
  }

  var found = List<Size?>.filled(plan.tasks.size, none)
  for index, page in layout.pages {
    for band in page.bands {
      for cell in band.block.cells {
        task = plan.tasks[cell.mark.task]
        flag = task.flag else continue
        window = page.scale.window
        if window.start <= due_day(task, flag) < window.end { found[cell.mark.task] = index }
      }
    }
  }

  found
}

fn due_day(task: Task, flag: Flag) -> Midnight {
  match flag {
    :overdue => task.current.end - 1
    :late_to_start => task.current.start
  }
}
