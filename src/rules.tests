// Checks the rules in README.md and NOTES.md from end to end: a random project goes in as CSV, and
// the SVG pages that come out are compared with a model that shares no code with the program.
import time
import ./chart { Chart }
import ./missed
import ./model { Days, Item, ProjectKind, as_csv, outer, random_items }
import ./pages { lay_out }
import ./paper { Paper }
import ./printed { Drawn, Printed, Shape, read_page }
import ./project
import ./remarks { Remark }

const red = "#f6b8b1"

table ink_of(class: Str) -> Str {
  "name"     => "#1d2530"  // near black
  "late"     => "#b3261e"  // red
  "early"    => "#1b6e3c"  // green
  "progress" => "#173f73"  // navy
  "flag"     => "#ffffff"  // white
  else       => "#5d6673"  // gray
}

// Where the days from `start` to `end` belong on a page whose `width` has room for so many `days`.
data Ruler { start: Int, end: Int, days: Int, width: Int }

fn Ruler.x(self, day: Int) -> Int { (day.clamp(@start, @end) - @start) * @width / @days }

fn Ruler.shows(self, days: Days) -> Bool { max(days.0, @start) < min(days.1, @end) }

// Returns the left and right of the one box that the days need, if any of them is on the page.
fn Ruler.boxes(self, days: Days?) -> List<(Int, Int)> {
  (start, end) = days else return []
  if @shows((start, end)) { [(@x(start), max(@x(end), @x(start) + 50))] } else { [] }
}

// 32 weeks on A4, and in proportion on other paper.
table usual_days(size: Paper) -> Int {
  :a4      => 224
  :a3      => 324
  :letter  => 210
  :tabloid => 333
}

fn check_chart(given: [Item], size: Paper, across: Int?, as_of: Int? = none) {
  project.Project { plan, warnings } = project.read(as_csv(given), as_of)
  items = model.settled(given, as_of)
  check_plan_warnings(warnings, items)

  whole = outer(items.map(item => item.days())) else panic("there are tasks")
  asked = across.map(count => min(count, whole.1 - whole.0))
  count = asked else min((whole.1 - whole.0).ceil_div(usual_days(size)), items.size.ceil_div(50))
  drawing = Chart { title: "Test", plan, layout: lay_out(plan, size, asked) }
  pages = List.filled_by(drawing.layout.pages.size, at => read_page(drawing.draw(at)))

  var windows = pages.map(page => (page.start, page.end))
  windows.dedup()
  expect plan.progress() == model.progress_below(given, none)
  expect windows.size == count and outer(windows) == whole
  check_breaks(windows, whole, items)

  longest = windows.map(window => window.1 - window.0).max() else panic("there's a window")
  for index, page in pages {
    expect page.number == "Page {index + 1} of {pages.size}"
    ruler = Ruler { start: page.start, end: page.end, days: longest, width: size.width - 5600 }
    check_spacing(page, size)
    check_calendar(page, ruler)
    check_status_date(page, ruler, as_of)
    check_headings(pages, index, items)
    check_key(page, pages, size)
    check_frames(page, items)
    for task in page.tasks {
      expect page.team_at(name_of(task)) == items[id_of(task)].team
      check_shapes(task, items, ruler)
      check_done_edge(task, items, ruler)
      check_label(task, items, ruler)
      check_badge(task, page)
    }
  }

  for window in windows {
    check_window(pages.filter(page => page.start == window.0), window, items)
  }

  expect missed.lines(plan, drawing.layout) == flagged_lines(pages, items)
}

fn check_plan_warnings(warnings: [Remark], items: [Item]) {
  found = warnings.filter(warning => warning.message.contains("planned"))
  strays = model.strays(items)
  expect found.size == strays.size
  for at, (line, name) in strays {
    expect found[at].line == line and found[at].message.contains("\"{name}\"")
  }
}

// Finds each flagged task's page as a reader would, by looking for its bar on the day it was due.
fn flagged_lines(pages: [Printed], items: [Item]) -> List<Text> {
  var lines = List<(Int, Int, Text)>()
  for at, item in items {
    if item.flag.is_empty() { continue }
    due = if item.flag == "overdue" { item.current.1 - 1 } else { item.current.0 }
    index = pages.find_where(
      page => page.start <= due < page.end
        and page.tasks.any(task => id_of(task) == at and task.shape("bar") is not none)
    ) else panic("no page has the task's bar on that day")
    date = time.Date.from_day_number(due)
    lines.push(
      (due, item.rank, "{item.flag}: {item.name} ({item.team}), due {date}, page {index + 1}")
    )
  }

  lines.sorted().map(line => line.2)
}

// The pages of one stretch of time have all of its tasks and lanes, and no others.
fn check_window(pages: [Printed], window: Days, items: [Item]) {
  named = pages.flat_map(page => page.tasks.map(task => id_of(task)))
  var busy_teams = Set<Text>()
  for at, item in items {
    times = named.count(id => id == at)
    is_due = item.is_in(window)
    is_summary = model.is_summary(items, at)
    expect if not is_due { times == 0 } else if is_summary { times >= 1 } else { times == 1 }
    if is_due { busy_teams.add(item.team) }
  }

  teams = Set.of(items.sorted_by(item => item.rank).map(item => item.team)).keys()
  var lanes = pages.flat_map(page => page.headings.map(heading => heading.team))
  lanes.dedup()
  expect lanes == teams.filter(team => busy_teams.has(team))

  for page in pages {
    expect page.calendar.any(shape => shape.class == "empty") == named.is_empty()
    expect not page.tasks.is_empty() or pages.size == 1
  }
}

fn check_headings(pages: [Printed], index: Size, items: [Item]) {
  page = pages[index]
  for heading in page.headings {
    team = heading.team
    first = pages.find_where(other => other.start == page.start and has_lane(other, team))
    counts = status(items, team)
    expect heading.status == if first == index { counts } else { "continued · {counts}" }

    var signs = List<Text>()
    if pages.find_where(other => other.end == page.start and has_lane(other, team)) is some(at) {
      signs.push("earlier on page {at + 1}")
    }

    if pages.find_where(other => other.start == page.end and has_lane(other, team)) is some(at) {
      signs.push("later on page {at + 1}")
    }

    expect heading.signpost == signs.join(" · ")
  }
}

fn has_lane(page: Printed, team: Str) -> Bool { page.headings.any(each => each.team == team) }

fn status(items: [Item], team: Str) -> Text {
  members = List.filled_by(items.size, at => at).filter(at => items[at].team == team)
  work = members.filter(at => not model.is_summary(items, at))
  (counted, total) = if work.is_empty() {
    (members, members.size.with_noun("summary", "summaries"))
  } else {
    (work, work.size.with_noun("task", "tasks"))
  }

  slips = counted.map(at => items[at].slip()).sorted()
  late = slips.count(days => days > 0)
  var text = "{total} in all"
  if late > 0 { text.add(", {late} late, worst +{slips[slips.size - 1]}d") }
  done = counted.count(at => items[at].progress == 100)
  if done > 0 { text.add(", {done} done") }
  for flag in ["overdue", "late to start"] {
    flagged = counted.count(at => items[at].flag == flag)
    if flagged > 0 { text.add(", {flagged} {flag}") }
  }

  text
}

// Each break cuts the fewest tasks that it can, counting summaries and shadows. A tie goes to a
// Monday, and then to the nearest day.
fn check_breaks(windows: [Days], whole: Days, items: [Item]) {
  spans = items.map(item => item.days())
  leeway = (whole.1 - whole.0) / (8 * windows.size)
  for at in 1..windows.size {
    chosen = windows[at].0
    even = whole.0 + at * (whole.1 - whole.0) / windows.size
    expect windows[at - 1].1 == chosen and (chosen - even).abs() <= leeway

    cost = break_cost(chosen, even, spans)
    for other in even - leeway..=even + leeway { expect cost <= break_cost(other, even, spans) }
  }
}

fn break_cost(day: Int, even: Int, spans: [Days]) -> (Int, Bool, Int) {
  (spans.count(days => days.0 < day < days.1), not is_monday(day), (day - even).abs())
}

// 5 January 1970 was one.
fn is_monday(day: Int) -> Bool { day.floor_mod(7) == 4 }

type Unit = day | week | months(Int)

const units: List<Unit> =
  [Unit.day, :week] + [1, 3, 12, 60, 240, 300, 1200].map(n => Unit.months(n))

// Each of the two tiers marks out some unit, and the upper one's lines go on down the chart.
fn check_calendar(page: Printed, ruler: Ruler) {
  shapes = page.calendar
  uprights = shapes.filter(shape => shape.class == "line" and shape.left == shape.right)
  [upper, lower, chart] = Set.of(uprights.map(line => line.top)).keys().sorted()
    else panic("lines begin at three heights")
  expect lines_from(upper, uprights) == lines_from(chart, uprights) + [ruler.x(ruler.end)]

  lowest = page.tasks.map(task => name_of(task).bottom).max() else chart
  expect uprights.all(line => line.top == upper or line.bottom >= lowest)

  for (top, bottom, lines_top) in [(upper, lower, chart), (lower, chart, lower)] {
    texts = shapes.filter(shape => shape.class == "period" and top <= shape.top < bottom)
    expect units.any(unit => unit.is_marked_by(lines_from(lines_top, uprights), texts, ruler))
  }
}

fn lines_from(top: Int, lines: [Shape]) -> List<Int> {
  lines.filter(line => line.top == top).map(line => line.left)
}

// Whether there's a line just where each period begins, and then its true name, if there's room.
fn Unit.is_marked_by(self, lines: [Int], texts: [Shape], ruler: Ruler) -> Bool {
  var starts: List<Int> = [ruler.start]
  for day in ruler.start + 1..ruler.end {
    if @begins_on(day) { starts.push(day) }
    if starts.size > lines.size { return false }
  }

  if starts.map(day => ruler.x(day)) != lines { return false }

  var named = 0
  for at, left in lines {
    right = lines.get(at + 1) else ruler.x(ruler.end)
    if texts.first_where(text => left < text.left and text.right < right) is some(text) {
      if not @names(time.Date.from_day_number(starts[at])).has(text.text) { return false }
      named += 1
    } else if right - left > 2100 {
      return false
    }
  }

  named == texts.size
}

fn Unit.begins_on(self, day: Int) -> Bool {
  match self {
    :day => true
    :week => is_monday(day)
    :months(count) => {
      date = time.Date.from_day_number(day)
      date.day == 1 and (date.year * 12 + date.month - 1) % count == 0
    }
  }
}

fn Unit.names(self, date: time.Date) -> List<Text> {
  month = time.month_names[date.month - 1]
  weekday = ["Mon", "Tue", "Wed", "Thu", "Fri", "Sat", "Sun"][date.weekday() - 1]
  match self {
    :day | :week => ["{date.day}", "{weekday} {date.day}"]
    :months(1) => ["{month} {date.year}", "{month[..3]} {date.year}", "{month[..3]}"]
    :months(3) => ["Q{(date.month + 2) / 3}"]
    :months(_) => ["{date.year}"]
  }
}

// The line runs from the calendar to the last task, and only breaks off where there are words.
fn check_status_date(page: Printed, ruler: Ruler, as_of: Int?) {
  expect page.as_of == (as_of.map(day => "Status on {date_text(day)}") else "")
  expect page.date_line.is_empty() != (as_of is some(day) and ruler.start <= day < ruler.end)
  if page.date_line.is_empty() { return }

  day = as_of else panic("only a date has a line")
  for shape in page.date_line {
    expect shape.left + shape.right == 2 * ruler.x(day) and shape.right - shape.left >= 100
    expect shape.fill == ink_of("name") and shape.bottom < page.foot
    expect not page.words.any(words => words.overlaps(shape))
  }

  strokes = page.date_line.filter(shape => shape.class == "stroke")
  beside = page.words.filter(words => words.left - 250 < ruler.x(day) < words.right + 250)
  lowest = page.tasks.map(task => name_of(task).bottom).max() else 50_000
  for y in 7600..lowest by 50 {
    expect (strokes + beside).any(shape => shape.top <= y <= shape.bottom)
  }
}

// The key has just those marks of progress and status that the run uses. It lies between the chart
// and the paper's edge.
fn check_key(page: Printed, pages: [Printed], size: Paper) {
  expect page.key_has("done", "") == pages.any(each => each.chart_has("done", ""))
  expect page.key_has("stroke", "") == pages.any(each => not each.date_line.is_empty())
  for flag in ["overdue", "late to start"] {
    expect page.key_has("flag", flag) == pages.any(each => each.chart_has("flag", flag))
  }

  for shape in page.key {
    expect 7600 + 1600 * size.rows() < shape.top and shape.bottom <= size.height - 1800
    expect 0 <= shape.left and shape.right < size.width - 15_000
    expect page.words.all(
      words => words == shape or shape.class == "badge" or not words.touches(shape)
    )
  }
}

fn Printed.key_has(self, class: Str, text: Str) -> Bool {
  @key.any(shape => shape.class == class and shape.text == text)
}

fn Printed.chart_has(self, class: Str, text: Str) -> Bool {
  @tasks.any(task => task.shape(class)?.text == text)
}

fn date_text(day: Int) -> Text {
  date = time.Date.from_day_number(day)
  "{date.day} {time.month_names[date.month - 1][..3]} {date.year}"
}

fn name_of(task: Drawn) -> Shape { task.shape("name") else panic("a task isn't named") }

fn id_of(task: Drawn) -> Size {
  name_of(task).text[1..].cut(':').0.to_int() else panic("a name begins with its id")
}

// Nothing of a task touches another task or a heading, and only its arrows go into the margins.
fn check_spacing(page: Printed, size: Paper) {
  expect page.foot < size.height - 2800

  var earlier = page.headings.map(heading => heading.band)
  for task in page.tasks {
    for shape in task.shapes {
      expect shape.class == "cut" or (0 <= shape.left and shape.right <= size.width - 5500)
      expect shape.bottom < page.foot
      expect not earlier.any(other => other.touches(shape))
    }

    earlier.extend(task.shapes)
  }
}

// The frames around a task are headed by just the summaries that it belongs under.
fn check_frames(page: Printed, items: [Item]) {
  var heads = List.filled(page.tasks.size, List<Size>())
  for frame in page.frames.sorted_by(frame => frame.top) {
    inside = List
      .filled_by(page.tasks.size, at => at)
      .filter(at => page.tasks[at].shapes.any(shape => shape.touches(frame)))
      .sorted_by(at => name_of(page.tasks[at]).top)
    expect inside.size >= 2

    head = page.tasks[inside[0]]
    expect (name_of(head).top - frame.top).abs() < 100
    for at in inside {
      for shape in page.tasks[at].shapes {
        expect shape.touches(frame)
        expect shape.class == "cut" or (frame.left < shape.left and shape.right < frame.right)
      }
    }

    for at in inside[1..] {
      expect name_of(page.tasks[at]).top > name_of(head).bottom
      heads[at].push(id_of(head))
    }
  }

  for at, task in page.tasks {
    expect heads[at] == model.hosts_in((page.start, page.end), items, id_of(task))
  }
}

fn check_shapes(task: Drawn, items: [Item], ruler: Ruler) {
  item = items[id_of(task)]
  is_summary = model.is_summary(items, id_of(task))
  (start, end) = item.current
  (planned_start, planned_end) = item.planned else item.current
  expect task.sides("bar") == ruler.boxes(item.current)
  expect task.sides("outline") == if is_summary { [] } else { ruler.boxes(item.current) }
  expect task.sides("shadow") == ruler.boxes(item.planned)

  late_days = (max(start, planned_end), end)
  expect task.sides("overrun") == if is_summary { [] } else { ruler.boxes(late_days) }
  expect task.shapes.all(shape => (shape.fill == red) == (shape.class == "overrun"))
  if task.shapes.find_where(shape => shape.class == "overrun") is some(at) {
    // What's drawn later covers what was drawn before.
    expect task.shapes[at..].all(shape => shape.class != "bar")
    expect task.shape("outline")?.fill == "none"
  }

  is_adrift = planned_end <= start or end <= planned_start
  expect task.sides("line")
    == if is_adrift { [(ruler.x(item.days().0), ruler.x(item.days().1))] } else { [] }

  var arrows = List<(Int, Int)>()
  if start < ruler.start < end { arrows.push((-280, 0)) }
  if start < ruler.end < end { arrows.push((ruler.x(end), ruler.x(end) + 280)) }
  expect task.sides("cut") == arrows

  var ends = task.sides("end")
  if is_summary and task.shape("bar") is some(bar) {
    if end <= ruler.end { expect ends.pop()?.1 == ruler.x(end) }
    if ruler.start <= start { expect ends.pop()?.0 == bar.left }
  }

  expect ends.is_empty()

  // All of it is on one row.
  expect task.shapes.all(a => task.shapes.all(b => a.bottom - b.top < 1600))
}

fn check_done_edge(task: Drawn, items: [Item], ruler: Ruler) {
  item = items[id_of(task)]
  (start, end) = item.current
  percent = if model.is_summary(items, id_of(task)) { 0 } else { item.progress else 0 }

  // This ruler counts in hundredths of a day.
  fine = Ruler { ..ruler, start: 100 * ruler.start, end: 100 * ruler.end, days: 100 * ruler.days }
  expect task.sides("done") == fine.boxes((100 * start, (100 - percent) * start + percent * end))

  // It's near black, is drawn over the bar, and covers little of it and none of the capitals.
  edge = task.shape("done") else return
  bar = task.shape("bar") else panic("a done edge has no bar")
  expect edge.fill == ink_of("name") and edge.bottom - edge.top >= 200
  expect edge.top <= bar.top < edge.bottom < bar.top + 150
  expect task.shapes.find(edge) is some(at)
    and task.shapes[at..].all(shape => shape.class is not "bar" | "overrun")
}

// A flag's white letters are drawn straight after a dark badge, which touches no other words.
fn check_badge(task: Drawn, page: Printed) {
  expect task.sides("badge").size == task.sides("flag").size
  at = task.shapes.find_where(shape => shape.class == "badge") else return
  (badge, flag) = (task.shapes[at], task.shapes[at + 1])
  expect badge.fill == ink_of("late") and badge.left < flag.left and flag.right < badge.right
  expect page.words.filter(words => words.touches(badge)) == [flag]
  expect not page.date_line.any(shape => shape.touches(badge))
}

fn check_label(task: Drawn, items: [Item], ruler: Ruler) {
  item = items[id_of(task)]
  words = task.words()
  for at in 1..words.size { expect words[at - 1].right < words[at].left }
  expect words.all(shape => shape.fill == ink_of(shape.class))

  // A name is only cut short when the label fills the page.
  if words[0].text != item.name {
    expect words[0].text.strip_suffix("w…") is some(kept) and item.name.starts_with(kept)
    expect item.name.size > 70 and words[words.size - 1].right - words[0].left > ruler.width - 750
  }

  var expected = List<(Text, Text)>()
  if item.slip() > 0 { expected.push(("late", "+{item.slip()}d")) }
  if item.slip() < 0 { expected.push(("early", "−{-item.slip()}d")) }
  if item.progress is some(percent) and percent > 0 {
    expected.push(("progress", if percent == 100 { "done" } else { "{percent}%" }))
  }

  if not item.flag.is_empty() { expected.push(("flag", item.flag)) }
  if not ruler.shows(item.current) {
    expected.push(("note", "now starts {date_text(item.current.0)}"))
  }

  hosts = model.hosts_in((ruler.start, ruler.end), items, id_of(task))
  if item.parent is some(parent) and hosts.last() != parent {
    full = "in {items[parent].name}"
    last = words[words.size - 1]
    is_cut_short = last.right - last.left > ruler.width / 5
      and last.text.strip_suffix("…") is some(kept)
      and full.starts_with(kept)
    expected.push(("note", if is_cut_short { last.text } else { full }))
  }

  expect words[1..].map(shape => (shape.class, shape.text)) == expected
}

type FewAcross = Int where 1 <= it <= 5

test "the printed pages keep every rule" (
  kind: ProjectKind,
  seed: u64,
  size: Paper,
  across: FewAcross?,
) {
  set_time_limit(120s)
  check_chart(random_items(kind, seed), size, across)
}

// A quick run draws few inputs for the test above, so this one makes sure of every kind.
test "every kind of project keeps every rule" {
  set_time_limit(120s)
  check_chart(random_items(each(ProjectKind.all), 1), :a4, each(none, some(3)))
}

// Most random summaries have planned dates, which leaves few to roll up through many levels.
test "every kind of project keeps every rule when no summary has planned dates" {
  set_time_limit(120s)
  items = model.without_summary_plans(random_items(each(ProjectKind.all), 1))
  check_chart(items, :a4, each(none, some(3)))
}

test "pages that show where the work stands keep every rule" (
  kind: ProjectKind,
  seed: u64,
  size: Paper,
  across: FewAcross?,
  has_progress: Bool,
  has_date: Bool,
) {
  set_time_limit(120s)
  plain = random_items(kind, seed)
  items = if has_progress { model.with_progress(plain, seed) } else { plain }
  check_chart(items, size, across, if has_date { model.random_date(items, seed) } else { none })
}

test "every kind of project keeps every rule with its progress and a date" {
  set_time_limit(120s)
  seed: u64 = each(1, 2, 3)
  items = model.with_progress(random_items(each(ProjectKind.all), 1), seed)
  check_chart(items, :letter, 3, model.random_date(items, seed))
}

test "a small project keeps every rule on each day, from before it to after it" {
  items = model.with_progress(random_items(:tiny, each(1, 2)), 1)
  check_chart(items, :a4, each(1, 5), each(19_995..20_020))
}
