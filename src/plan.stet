// The project's tasks, with every summary's dates and progress rolled up from its children.
import ./span { Midnight, Span }
import ./work { Percent, Work }

// What the file says about a task, apart from its dates.
pub data About { line: Int, name: Text, team: Text }

// What a task has missed by the status date.
pub table Flag  | words: Str {
  overdue       | "overdue"
  late_to_start | "late to start"
}

// A task that has children is a summary. They're given by their places in the plan.
pub data Task {
  about: About,
  children: List<Size>,
  current: Span,
  planned: Span?,
  work: Work,
  flag: Flag? = none,
}

// Children come before their summaries, so no work on a plan needs recursion, however deep it is.
// `has_progress` is whether the file has that column. Without it, every task is at 0.
// `as_of` begins the status date.
pub type Plan {
  pub readonly tasks: List<Task> = [],
  pub readonly has_progress: Bool,
  pub readonly as_of: Midnight?,
}
  claim every at, task in @tasks {
    every child in task.children { child < at }
  }
  // A summary runs exactly from its earliest child's start to its latest child's end.
  claim every task in @tasks {
    if task.children.size > 0 { is_rolled_up(task.current, task.children, @tasks) }
  }
  // A task weighs its current days, and a summary's work is all of its children's, unrounded.
  claim every task in @tasks { is_work_rolled_up(task, @tasks) }
  // A summary is done just when all of its children are.
  claim every task in @tasks {
    if task.children.size > 0 {
      task.work.is_finished() == every child in task.children { @tasks[child].work.is_finished() }
    }
  }
  // Just the tasks that are overdue or late to start are flagged.
  claim every task in @tasks { is_truly_flagged(task, @has_progress, @as_of) }

spec fn is_work_rolled_up(task: Task, tasks: [Task]) -> Bool {
  if task.children.size == 0 {
    return task.work.days == task.current.end - task.current.start
  }

  (every child in task.children { child < tasks.size })
    and task.work.days == task.children.sum(child => tasks[child].work.days)
    and task.work.done == task.children.sum(child => tasks[child].work.done)
}

spec fn is_truly_flagged(task: Task, has_progress: Bool, as_of: Midnight?) -> Bool {
  date = as_of else return task.flag is none
  if not has_progress or task.children.size > 0 { return task.flag is none }

  last_day = task.current.end - 1
  is_overdue = task.progress() < 100 and last_day < date
  (task.flag is some(:overdue)) == is_overdue
    and (task.flag is some(:late_to_start))
      == (not is_overdue and task.progress() == 0 and task.current.start < date)
}

// No summary is done while a task below it, at any depth, is unfinished. Each task of `path` is a
// child of the one before.
pub proof fn nothing_unfinished_is_hidden(plan: Plan, path: [Size]) {
  require path.size > 0, every at in path { at < plan.tasks.size }
  require every step in 1..path.size { plan.tasks[path[step - 1]].children.has(path[step]) }
  decreases path.size

  claim if plan.tasks[path[0]].progress() == 100 {
    plan.tasks[path[path.size - 1]].progress() == 100
  }

  if path.size > 1 { nothing_unfinished_is_hidden(plan, path[..path.size - 1]) }
}

spec fn is_rolled_up(span: Span, children: [Size], tasks: [Task]) -> Bool {
  (every child in children { child < tasks.size })
    and (every child in children { span.start <= tasks[child].current.start })
    and (every child in children { tasks[child].current.end <= span.end })
    and (any child in children { tasks[child].current.start == span.start })
    and (any child in children { tasks[child].current.end == span.end })
}

// The dates that the task was `given` stand. If there are none, it takes its children's.
pub spec fn is_truly_planned(task: Task, given: Span?, tasks: [Task]) -> Bool {
  if given is not none { return task.planned == given }
  is_plan_rolled_up(task.planned, task.children, tasks)
}

spec fn is_plan_rolled_up(planned: Span?, children: [Size], tasks: [Task]) -> Bool {
  if any child in children { child >= tasks.size } { return false }
  if every child in children { tasks[child].planned is none } { return planned is none }
  whole = planned else return false
  (every child in children {
    if tasks[child].planned is some(own) { whole.covers(own) }
  })
    and (any child in children {
      tasks[child].planned is some(own) and own.start == whole.start
    })
    and (any child in children { tasks[child].planned is some(own) and own.end == whole.end })
}

pub fn Plan.new(has_progress: Bool = false, as_of: Midnight? = none) -> Plan {
  Plan { has_progress, as_of }
}

pub fn Plan.add_task(
  edit self,
  take about: About,
  current: Span,
  planned: Span?,
  progress: Percent = 0,
) {
  claim @tasks.size == old @tasks.size + 1 and (old @tasks).is_prefix_of(@tasks)
  claim @tasks.last() is some(added)
    and added.about == old about
    and added.children == []
    and added.current == current
    and added.planned == planned
    and added.work.done == progress * added.work.days

  flag = if @has_progress and @as_of is some(day) { flag_on(day, current, progress) } else { none }
  @tasks.push(Task {
    about,
    children: [],
    current,
    planned,
    work: Work.of(current, progress),
    flag,
  })
}

fn flag_on(day: Midnight, current: Span, progress: Percent) -> Flag? {
  if progress < 100 and current.end <= day { return :overdue }
  if progress == 0 and current.start < day { return :late_to_start }
  none
}

// `own_plan` stands whatever the children's plans are, so their shadows may reach outside it.
pub fn Plan.add_summary(edit self, take about: About, take children: List<Size>, own_plan: Span?) {
  require children.size > 0, children.all(child => child < @tasks.size)

  claim @tasks.size == old @tasks.size + 1 and (old @tasks).is_prefix_of(@tasks)
  claim @tasks.last() is some(added) and added.about == old about and added.children == old children
  claim is_truly_planned(@tasks[old @tasks.size], own_plan, @tasks)

  var current = @tasks[children[0]].current
  for at, child in children {
    invariant is_rolled_up(current, children[..max(at, 1)], @tasks)

    current = current.hull(@tasks[child].current)
  }

  planned = own_plan else hull_of(children.filter_map(child => @tasks[child].planned))
  work = Work.total(children.map(child => @tasks[child].work))
  @tasks.push(Task { about, children, current, planned, work })
}

fn hull_of(spans: [Span]) -> Span? {
  claim (result is none) == spans.is_empty()
  claim if result is some(whole) {
    (every span in spans { whole.covers(span) })
      and (any span in spans { span.start == whole.start })
      and (any span in spans { span.end == whole.end })
  }

  var hull = try spans.first()
  for span in spans { hull = hull.hull(span) }
  hull
}

pub fn Task.is_summary(self) -> Bool { not @children.is_empty() }

pub fn Task.progress(self) -> Percent { @work.percent() }

// Returns the whole project's progress, as if it were the summary of all its tasks.
pub fn Plan.progress(self) -> Percent {
  claim result
    == @tasks.filter(task => task.children.size == 0).sum(task => task.work.done)
      / @tasks.filter(task => task.children.size == 0).sum(task => task.work.days)

  // The project is done just when all of its tasks are.
  claim (result == 100) == every task in @tasks {
    if task.children.size == 0 { task.progress() == 100 }
  }

  Work.total(@tasks.filter(task => not task.is_summary()).map(task => task.work)).percent()
}

// Returns how many days after its planned end the task now ends, or none if it wasn't planned.
pub fn Task.slip(self) -> Int? { @planned.map(planned => @current.end - planned.end) }

// Returns the days of the task that come after its planned end, if there are any.
pub fn Task.overrun(self) -> Span? {
  claim every day: Midnight {
    (result is some(late) and late.has(day))
      == (@current.has(day) and @planned is some(original) and original.end <= day)
  }

  planned = try @planned
  if @current.end <= planned.end { return none }
  Span { start: max(@current.start, planned.end), end: @current.end }
}

// Returns all the days that the task's bar and its shadow take up, with any between them.
pub fn Task.extent(self) -> Span { @current.hull(@planned else @current) }

// The same days as `extent`, stated apart from it for the claims that judge the layout.
pub spec fn Task.first_midnight(self) -> Int { min(@current.start, (@planned else @current).start) }

pub spec fn Task.last_midnight(self) -> Int { max(@current.end, (@planned else @current).end) }

// Whether the window has a day of the task's bar or its shadow, or one between them.
pub spec fn Task.is_in(self, window: Span) -> Bool {
  @first_midnight() < window.end and window.start < @last_midnight()
}

// Returns the days that the chart has to show, or none if there are no tasks.
pub fn Plan.extent(self) -> Span? {
  claim (result is none) == @tasks.is_empty()
  claim if result is some(whole) {
    (every task in @tasks {
      whole.start <= task.first_midnight() and task.last_midnight() <= whole.end
    })
      and (any task in @tasks { task.first_midnight() == whole.start })
      and (any task in @tasks { task.last_midnight() == whole.end })
  }

  hull_of(@tasks.map(task => task.extent()))
}
