// Checks the rules in NOTES.md from end to end: a random project goes in as CSV, and the SVG pages
// that come out are compared with a model that shares no code with the program.
import random
import time
import ./chart { Chart }
import ./pages
import ./paper { Paper }
import ./printed { Drawn, Printed, Shape, read_page }
import ./project

// The first day, and the day after the last.
type Days = (Int, Int)

data Item { name: Text, team: Text, parent: Size?, current: Days, planned: Days? }

table ProjectKind | tasks: Int | teams: Int | days: Int | percent_with_parent: Int {
  tiny            | 3          | 2          | 10        | 50
  flat            | 70         | 1          | 60        | 0
  many_teams      | 50         | 20         | 400       | 30
  one_family      | 70         | 1          | 30        | 100
  mixed           | 60         | 3          | 3000      | 80
}

fn random_items(kind: ProjectKind, seed: u64) -> List<Item> {
  var rng = random.new(seed), items = List<Item>()
  for at in 0..kind.tasks {
    // Choosing the previous task half of the time makes deep families.
    var parent: Size? = none
    if at > 0 and rng.below(100) < kind.percent_with_parent {
      parent = if rng.below(2) == 0 { at - 1 } else { rng.below(at) }
    }

    letters = if rng.below(15) == 0 { 300 } else { 25 }
    name = "T{at}:" + "w".repeat(rng.below(letters))
    current = random_days(edit rng, kind)
    planned: Days? = match rng.below(4) {
      0 => none
      1 => random_days(edit rng, kind)
      else => (current.0 - rng.below(3), current.1 + rng.below(2))
    }

    items.push(Item { name, team: "Team {rng.below(kind.teams)}", parent, current, planned })
  }

  items
}

fn random_days(edit rng: random.Rng, kind: ProjectKind) -> Days {
  start = 20_000 + rng.below(kind.days)
  (start, start + 4 + rng.below(kind.days / 3) - rng.below(4))
}

fn as_csv(items: [Item]) -> Text {
  var text = "id,name,team,parent,start,end,planned_start,planned_end\n"
  for at, item in reverse items {
    parent = item.parent.map(id => "{id}") else ""
    planned = item.planned.map(days => cells(days)) else ","
    text.add("{at},{item.name},{item.team},{parent},{cells(item.current)},{planned}\n")
  }

  text
}

fn cells(days: Days) -> Text {
  "{time.Date.from_day_number(days.0)},{time.Date.from_day_number(days.1 - 1)}"
}

// Gives each summary the dates of its children, which all come after it.
fn rolled_up(take items: List<Item>) -> List<Item> {
  for at in reverse 0..items.size {
    children = items.filter(item => item.parent == at)
    if outer(children.map(child => child.current)) is some(days) { items[at].current = days }
    if outer(children.filter_map(child => child.planned)) is some(days) { items[at].planned = days }
  }

  items
}

fn outer(all: [Days]) -> Days? {
  (try all.map(days => days.0).min(), try all.map(days => days.1).max())
}

fn Item.days(self) -> Days {
  outer([@current, @planned else @current]) else panic("there are two")
}

fn check_chart(given: [Item], size: Paper, across: Int) {
  plan = project.read(as_csv(given)).plan
  items = rolled_up(given)
  whole = outer(items.map(item => item.days())) else panic("there are tasks")
  count = min(across, whole.1 - whole.0)
  drawing = Chart { title: "Test", plan, layout: pages.lay_out(plan, size, count) }
  sheets = List.filled_by(drawing.layout.pages.size, at => read_page(drawing.draw(at)))

  var windows = sheets.map(sheet => (sheet.start, sheet.end))
  windows.dedup()
  expect windows.size == count and outer(windows) == whole
  for at in 1..count { expect windows[at - 1].1 == windows[at].0 }

  longest = windows.map(window => window.1 - window.0).max() else panic("there's a window")
  for sheet in sheets {
    check_spacing(sheet, size)
    for task in sheet.tasks {
      check_task(task, items[id_of(task)], sheet, longest, size.width - 5600)
    }
  }

  for window in windows {
    named = sheets
      .filter(sheet => sheet.start == window.0)
      .flat_map(sheet => sheet.tasks.map(task => id_of(task)))
    for at, item in items {
      times = named.count(id => id == at)
      is_due = item.days().0 < window.1 and window.0 < item.days().1
      is_summary = items.any(other => other.parent == at)
      expect if not is_due { times == 0 } else if is_summary { times >= 1 } else { times == 1 }
    }
  }
}

fn id_of(task: Drawn) -> Int {
  name = task.shape("name") else panic("a task isn't named")
  name.text[1..].cut(':').0.to_int() else panic("a name begins with its id")
}

// Nothing of a task touches another task or a heading, or leaves the margins.
fn check_spacing(sheet: Printed, size: Paper) {
  var earlier = copy sheet.headings
  for task in sheet.tasks {
    for shape in task.shapes {
      expect 0 <= shape.left and shape.right <= size.width - 5500 and shape.bottom < sheet.foot
      expect not earlier.any(other => other.touches(shape))
    }

    earlier.extend(task.shapes)
  }
}

fn check_task(task: Drawn, item: Item, sheet: Printed, longest: Int, width: Int) {
  expect task.team == item.team
  name = task.shape("name") else panic("a task isn't named")
  expect name.text == item.name or (item.name.size > 70 and name.text.ends_with("w…"))

  for (class, dates) in [("bar", some(item.current)), ("shadow", item.planned)] {
    var expected: Days? = none
    if dates is some((start, end)) and start < sheet.end and sheet.start < end {
      left = (max(start, sheet.start) - sheet.start) * width / longest
      right = (min(end, sheet.end) - sheet.start) * width / longest
      expected = (left, max(right, left + 50))
    }

    expect task.shape(class).map(shape => (shape.left, shape.right)) == expected
  }

  slip = item.current.1 - (item.planned else item.current).1
  expect task.shape("late").map(shape => shape.text) == if slip > 0 { "+{slip}d" } else { none }
  expect task.shape("early").map(shape => shape.text) == if slip < 0 { "−{-slip}d" } else { none }
}

type FewAcross = Int where 1 <= it <= 5

test "the printed pages keep every rule" (
  kind: ProjectKind,
  seed: u64,
  size: Paper,
  across: FewAcross,
) {
  set_time_limit(120s)
  check_chart(random_items(kind, seed), size, across)
}
