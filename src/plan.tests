import ./samples { called, days }

test "summaries roll up through every level" {
  var plan = Plan()
  plan.add_task(called("Dig"), days(10, 20), days(8, 15))
  plan.add_task(called("Pour"), days(5, 12), none)
  plan.add_summary(called("Ground"), [0, 1], none)
  plan.add_task(called("Roof"), days(30, 40), days(30, 45))
  plan.add_summary(called("House"), [3, 2], none)

  expect (plan.tasks[2].current, plan.tasks[2].planned) == (days(5, 20), some(days(8, 15)))
  expect (plan.tasks[4].current, plan.tasks[4].planned) == (days(5, 40), some(days(8, 45)))
  expect plan.tasks.map(task => task.slip()) == [some(5), none, some(5), some(-5), some(-5)]
  expect plan.extent() == days(5, 45)
}

test "a summary of new tasks keeps its own plan" {
  var plan = Plan()
  plan.add_task(called("Dig"), days(10, 20), none)
  plan.add_summary(called("Ground"), [0], days(0, 14))
  expect plan.tasks[1].slip() == 6
}

test "a summary's own plan stands, is passed up, and leaves its subtasks alone" {
  own = each(days(0, 99), days(9, 10), days(50, 60))
  var plan = Plan()
  plan.add_task(called("Dig"), days(10, 20), days(8, 15))
  plan.add_task(called("Pour"), days(5, 12), none)
  plan.add_summary(called("Ground"), [0, 1], own)
  plan.add_summary(called("House"), [2], none)

  expect plan.tasks.map(task => task.planned) == [some(days(8, 15)), none, some(own), some(own)]
  expect plan.tasks.map(task => task.slip())
    == [some(5), none, some(20 - own.end), some(20 - own.end)]
  expect plan.tasks[2].current == days(5, 20)
  expect plan.extent() == days(min(5, own.start), max(20, own.end))
}

test "progress is weighted by the tasks' own days, and rounded down only at the end" {
  var plan = Plan(has_progress: true)
  plan.add_task(called("Dig"), days(0, 1), days(0, 50), 100)
  plan.add_task(called("Pour"), days(90, 92), none, 0)
  plan.add_summary(called("Ground"), [0, 1], none)
  plan.add_task(called("Roof"), days(0, 1), none, 100)
  plan.add_summary(called("House"), [2, 3], none)
  plan.add_task(called("Fence"), days(0, 4), none, 25)

  // From Ground's rounded 33%, House would be at 49.
  expect plan.tasks.map(task => task.progress()) == [100, 0, 33, 100, 50, 25]
  expect plan.progress() == 37
}

test "the least unfinished work keeps a summary and the project from being done" {
  var plan = Plan(has_progress: true)
  plan.add_task(called("Wait"), days(-719_528, 2_932_897), none, 100)
  plan.add_task(called("Sign"), days(0, 1), none, 99)
  plan.add_summary(called("All"), [0, 1], none)
  expect (plan.tasks[2].progress(), plan.progress()) == (99, 99)
}

test "a task is flagged from the day after the one that it missed" {
  (day, progress, expected) = each(
    (10, 0, none),
    (11, 0, some(Flag.late_to_start)),
    (19, 0, some(Flag.late_to_start)),
    (20, 0, some(Flag.overdue)),
    (19, 1, none),
    (20, 99, some(Flag.overdue)),
    (20, 100, none),
  )
  has_progress = each(true, false)
  var plan = Plan(has_progress, as_of: day)
  plan.add_task(called("Dig"), days(10, 20), days(0, 5), progress)
  plan.add_summary(called("Ground"), [0], none)
  expect plan.tasks[0].flag == if has_progress { expected } else { none }
  expect plan.tasks[1].flag is none
}
