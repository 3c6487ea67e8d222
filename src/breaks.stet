// Divides the project's days among pages, at breaks that cut through few tasks.
import time
import ./span { Midnight, Span }

// A break may move this fraction of a page from the even split: one part in eight.
const leeway_parts = 8

// The number of tasks that a break at `midnight` would cut.
spec fn cuts(tasks: [Span], midnight: Int) -> Int {
  tasks.count(task => task.start < midnight < task.end)
}

// Divides `whole` into `count` windows.
pub fn windows(tasks: [Span], whole: Span, count: Int) -> List<Span> {
  require 1 <= count <= whole.days()

  // The windows follow one another, with no day left out or shown twice.
  claim result.size == count
    and result[0].start == whole.start
    and result[count - 1].end == whole.end
  claim every at in 1..count { result[at - 1].end == result[at].start }

  // No day within an eighth of a page of the even split would cut fewer tasks.
  claim every at in 1..count {
    is_best_near(
      tasks,
      result[at].start,
      whole.start + at * whole.days() / count,
      whole.days() / count / 8,
    )
  }

  leeway = whole.days() / count / leeway_parts
  var found = List<Span>(), start = whole.start
  for at in 1..count {
    end = best_break(tasks, whole.start + at * whole.days() / count, leeway)
    found.push(Span { start, end })
    start = end
  }

  found.push(Span { start, end: whole.end })
  found
}

pub spec fn is_best_near(tasks: [Span], chosen: Int, even: Int, leeway: Int) -> Bool {
  even - leeway <= chosen <= even + leeway and every other in even - leeway..even + leeway + 1 {
    cuts(tasks, chosen) <= cuts(tasks, other)
  }
}

// Of the breaks that cut equally few tasks, takes one before a Monday, and then the nearest.
fn best_break(tasks: [Span], even: Midnight, leeway: Size) -> Midnight {
  claim is_best_near(tasks, result, even, leeway)

  first = even - leeway
  counts = cuts_by_day(tasks, first, 2 * leeway + 1)
  var best = 0
  for at in 0..counts.size {
    if counts[at] < counts[best]
        or (counts[at] == counts[best] and is_neater(first + at, first + best, even)) {
      best = at
    }
  }

  first + best
}

fn is_neater(a: Midnight, b: Midnight, even: Midnight) -> Bool {
  (not is_monday(a), (a - even).abs()) < (not is_monday(b), (b - even).abs())
}

fn is_monday(midnight: Midnight) -> Bool { time.Date.from_day_number(midnight).weekday() == 1 }

// Counts the cuts for each of `days` midnights from `first`, in one pass over the tasks.
fn cuts_by_day(tasks: [Span], first: Midnight, days: Size) -> List<Int> {
  claim result.size == days
  claim every day in 0..days { result[day] == cuts(tasks, first + day) }

  var changes = List.filled(days, 0)
  for at, task in tasks {
    invariant every day in 0..days { changes[day] == change_at(tasks[..at], first + day) }

    if 0 <= task.start + 1 - first < days { changes[task.start + 1 - first] += 1 }
    if 0 <= task.end - first < days { changes[task.end - first] -= 1 }
  }

  var counts = List<Int>(), running = tasks.count(task => task.start < first - 1 < task.end)
  for day, change in changes {
    invariant running == cuts(tasks, first + day - 1)

    proof one_day_later(tasks, first + day)
    running += change
    counts.push(running)
  }

  counts
}

// How many more tasks are cut at `midnight` than a day before.
spec fn change_at(tasks: [Span], midnight: Int) -> Int {
  tasks.count(task => task.start + 1 == midnight) - tasks.count(task => task.end == midnight)
}

proof fn one_day_later(tasks: [Span], midnight: Int) {
  claim cuts(tasks, midnight) == cuts(tasks, midnight - 1) + change_at(tasks, midnight)
}
