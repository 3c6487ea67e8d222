// Makes random projects, and works out from README.md and NOTES.md what their tasks' dates, teams
// and progress should be. It shares no code with the program.
import random
import time

// The first day, and the day after the last.
pub type Days = (Int, Int)

// A parent is always an earlier item. The file has them in the order of their `rank`.
// `progress` is none if the file has no such column.
pub data Item {
  rank: Int,
  name: Text,
  team: Text,
  parent: Size?,
  current: Days,
  planned: Days?,
  progress: Int? = none,
  flag: Text = "",
}

pub table ProjectKind | tasks: Int | teams: Int | days: Int | percent_with_parent: Int {
  tiny                | 3          | 2          | 10        | 50
  flat                | 70         | 1          | 60        | 0
  many_teams          | 50         | 20         | 400       | 30
  one_family          | 70         | 1          | 30        | 100
  mixed               | 60         | 3          | 3000      | 80
  decades             | 8          | 2          | 15_000    | 30
}

pub fn random_items(kind: ProjectKind, seed: u64) -> List<Item> {
  var rng = random.new(seed), items = List<Item>()
  var ranks = List.filled_by(kind.tasks, at => at)
  rng.shuffle(edit ranks)
  percent_with_team = [100, 70, 30][rng.below(3)]
  for at, rank in ranks {
    // Choosing the previous task half of the time makes deep families.
    var parent: Size? = none
    if at > 0 and rng.below(100) < kind.percent_with_parent {
      parent = if rng.below(2) == 0 { at - 1 } else { rng.below(at) }
    }

    letters = if rng.below(15) == 0 { 300 } else { 25 }
    name = "T{at}:" + "w".repeat(rng.below(letters))
    current = random_days(edit rng, kind)
    planned: Days? = match rng.below(4) {
      0 => none
      1 => random_days(edit rng, kind)
      else => (current.0 - rng.below(3), current.1 + rng.below(2))
    }

    team: Text = if rng.below(100) < percent_with_team { random_team(edit rng, kind) } else { "" }
    items.push(Item { rank, name, team, parent, current, planned })
  }

  items
}

// Some projects are nearly finished, so that there are summaries at 99 and at 100.
pub fn with_progress(items: [Item], seed: u64) -> List<Item> {
  var rng = random.new(seed)
  percent_done = [0, 30, 90][rng.below(3)]
  items.map(item => {
    unfinished = [0, 0, 1, 99, rng.below(100)][rng.below(5)]
    Item { ..item, progress: if rng.below(100) < percent_done { 100 } else { unfinished } }
  })
}

pub fn without_summary_plans(items: [Item]) -> List<Item> {
  var cleared = copy items
  for parent in items.filter_map(item => item.parent) { cleared[parent].planned = none }
  cleared
}

// Returns a day within one of some item's start or end, where a flag may change.
pub fn random_date(items: [Item], seed: u64) -> Int {
  var rng = random.new(seed)
  days = items[rng.below(items.size)].current
  [days.0, days.1][rng.below(2)] + rng.below(3) - 1
}

fn random_team(edit rng: random.Rng, kind: ProjectKind) -> Text {
  match rng.below(40) {
    0 => "no team"
    1 => "ACROSS TEAMS"
    2..=9 => "TEAM {rng.below(kind.teams)}"
    else => "Team {rng.below(kind.teams)}"
  }
}

fn random_days(edit rng: random.Rng, kind: ProjectKind) -> Days {
  start = 20_000 + rng.below(kind.days)
  (start, start + 4 + rng.below(kind.days / 3) - rng.below(4))
}

pub fn as_csv(items: [Item]) -> Text {
  var rows = List.filled(items.size, Text())
  for at, item in items {
    parent = item.parent.map(id => "{id}") else ""
    planned = item.planned.map(days => cells(days)) else ","
    rows[item.rank] = "{at},{item.name},{item.team},{parent},{cells(item.current)},{planned}"
    if item.progress is some(percent) {
      rows[item.rank].add(if percent == 0 and at % 2 == 0 { "," } else { ",{percent}" })
    }
  }

  last_heading = if items[0].progress is none { "" } else { ",progress" }
  "id,name,team,parent,start,end,planned_start,planned_end{last_heading}\n" + rows.join("\n")
}

fn cells(days: Days) -> Text {
  "{time.Date.from_day_number(days.0)},{time.Date.from_day_number(days.1 - 1)}"
}

// Gives each item the team, dates, progress and flag that it should be drawn with.
pub fn settled(given: [Item], as_of: Int?) -> List<Item> {
  var items = copy given
  for at, item in given {
    if not item.team.is_empty() {
      items[at].team = first_spelling(item.team, given)
    } else if item.parent is some(parent) {
      items[at].team = items[parent].team
    }
  }

  for at in reverse 0..items.size {
    children = items.filter(item => item.parent == at)
    if outer(children.map(child => child.current)) is some(days) { items[at].current = days }
    items[at].planned = given[at].planned else outer(children.filter_map(child => child.planned))
    if given[at].progress is not none { items[at].progress = progress_below(given, at) }
    if children.is_empty() and as_of is some(date) { items[at].flag = flag_of(given[at], date) }
    if items[at].team.is_empty() {
      items[at].team = match Set.of(children.map(child => child.team)).size {
        0 => first_spelling("No team", given)
        1 => children[0].team
        else => first_spelling("Across teams", given)
      }
    }
  }

  items
}

// Returns the line of each summary that has a child planned outside it, and the first one's name.
pub fn strays(items: [Item]) -> List<(Int, Text)> {
  var first_names = Map<Int, Text>()
  for child in items.sorted_by(item => -item.rank) {
    summary = items[child.parent else continue]
    (some(inner), some(own)) = (child.planned, summary.planned) else continue
    if inner.0 < own.0 or inner.1 > own.1 { first_names[summary.rank + 2] = child.name }
  }

  first_names.map((line, name) => (line, name)).sorted()
}

fn flag_of(item: Item, date: Int) -> Text {
  percent = item.progress else return ""
  (first_day, last_day) = (item.current.0, item.current.1 - 1)
  match percent {
    0..=99 if last_day < date => "overdue"
    0 if first_day < date => "late to start"
    else => ""
  }
}

// Averages the items with no subtasks from `top` down, or all of them if it's none.
pub fn progress_below(items: [Item], top: Size?) -> Int {
  var total = 0, days = 0
  for at, item in items {
    if not is_within(items, at, top) or is_summary(items, at) { continue }
    total += (item.current.1 - item.current.0) * (item.progress else 0)
    days += item.current.1 - item.current.0
  }

  total / days
}

fn is_within(items: [Item], at: Size?, top: Size?) -> Bool {
  at == top or (at is some(below) and is_within(items, items[below].parent, top))
}

fn first_spelling(team: Str, items: [Item]) -> Text {
  alike = items.filter(item => item.team.equals_no_case_ascii(team))
  alike.min_by(item => item.rank)?.team else team
}

// Returns the summaries whose frames the item is in on a page of these days, outermost first.
pub fn hosts_in(window: Days, items: [Item], at: Size) -> List<Size> {
  hosts(items, at).filter(host => items[host].is_in(window))
}

fn hosts(items: [Item], at: Size) -> List<Size> {
  parent = items[at].parent else return []
  if items[parent].team != items[at].team { return [] }
  (hosts(items, parent) + [parent]).first_items(5)
}

pub fn is_summary(items: [Item], at: Size) -> Bool { items.any(item => item.parent == at) }

pub fn outer(all: [Days]) -> Days? {
  (try all.map(days => days.0).min(), try all.map(days => days.1).max())
}

pub fn Item.days(self) -> Days {
  outer([@current, @planned else @current]) else panic("there are two")
}

pub fn Item.is_in(self, window: Days) -> Bool { @days().0 < window.1 and window.0 < @days().1 }

pub fn Item.slip(self) -> Int { @current.1 - (@planned else @current).1 }
