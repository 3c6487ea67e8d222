// Works out where a task's bar, shadow and label go across a page.
import zone
import ./font { Style }
import ./plan { Task }
import ./span { Midnight, Span }

// The space between a bar's end and its label.
pub const padding = 400

// The space between the parts of a label.
const word_gap = 300

// A stretch across the page, measured from the chart's left edge.
pub data Interval { left: Int, right: Int } where left <= right

pub fn Interval.width(self) -> Int { @right - @left }

pub fn Interval.hull(self, other: Interval) -> Interval {
  Interval { left: min(@left, other.left), right: max(@right, other.right) }
}

// A page shows the days of `window`, on a chart of `width` that has room for `full_days`.
pub data Scale { window: Span, full_days: Int, width: Size }
  where window.end - window.start <= full_days

pub fn Scale.x(self, midnight: Midnight) -> Int { (midnight - @window.start) * @width / @full_days }

// Returns where the part of `span` that's in the window goes, if there is one.
pub fn Scale.place(self, span: Span) -> Interval? {
  shown = try span.shared_with(@window)
  Interval { left: @x(shown.start), right: @x(shown.end) }
}

pub type Tone = name | note | late | early

// A part of a label. `offset` is measured from the label's left end.
pub data Words { text: Text, style: Style, tone: Tone, offset: Size }

// One task on one page. `reach` runs over its bar, its shadow and the days between them.
pub data Mark {
  task: Size,
  reach: Interval,
  bar: Interval?,
  shadow: Interval?,
  label: Interval,
  words: List<Words>,
}

// Returns the stretch of its row that the mark needs to itself.
pub fn Mark.footprint(self) -> Interval {
  @reach.hull(@label).hull(@bar else @reach).hull(@shadow else @reach)
}

// Marks the task at `place` in the plan, unless none of its days are in the window. `note` follows
// its name, unless it's empty.
pub fn mark(place: Size, task: Task, note: Str, scale: Scale) -> Mark? {
  // A task has a mark on every page that shows a day of its bar or of its shadow.
  claim if meets(task.current, scale.window) { result is not none }
  claim if task.planned is some(planned) and meets(planned, scale.window) { result is not none }
  claim if result is some(made) { made.task == place }

  reach = try scale.place(task.extent())
  bar = scale.place(task.current)
  shadow = if task.planned is some(planned) { scale.place(planned) } else { none }

  words = words_for(task, note, bar is none, scale.width)
  width = width_of(words)
  left = if bar is some(solid) and not task.is_summary() {
    label_start(solid, width, scale.width)
  } else {
    // There's nothing at the label's height here, so it goes over the start of what's drawn.
    min((bar else reach).left + padding, scale.width - width)
  }

  Mark { task: place, reach, bar, shadow, label: Interval { left, right: left + width }, words }
}

spec fn meets(a: Span, b: Span) -> Bool { a.start < b.end and b.start < a.end }

// A label goes inside its bar, or after it, or before it. If it fits nowhere, it lies across it.
fn label_start(bar: Interval, width: Size, chart_width: Size) -> Int {
  // A label that's no wider than the chart stays on it.
  claim if 0 <= bar.left and bar.right <= chart_width and width <= chart_width {
    0 <= result and result + width <= chart_width
  }

  if width + 2 * padding <= bar.width() { return bar.left + padding }
  if bar.right + padding + width <= chart_width { return bar.right + padding }
  if width + padding <= bar.left { return bar.left - padding - width }
  min(bar.left + padding, chart_width - width)
}

// The name gets all of the chart's width that the rest of the label leaves.
fn words_for(task: Task, note: Str, is_elsewhere: Bool, chart_width: Size) -> List<Words> {
  var tail = List<Words>()
  if task.slip() is some(days) and days != 0 {
    append(edit tail, slip_text(days), :strong, if days > 0 { :late } else { :early })
  }

  if is_elsewhere {
    start = zone.format("%-d %b %Y", task.current.first_date().start_of_day())
    append(edit tail, "now starts {start}", :small, :note)
  }

  if not note.is_empty() {
    append(edit tail, Style.small.shortened(note, chart_width / 4), :small, :note)
  }

  style: Style = if task.is_summary() { :strong } else { :plain }
  room = chart_width - next_offset(tail)
  var words = List<Words>()
  append(edit words, style.shortened(task.about.name, room), style, :name)
  for part in tail { append(edit words, part.text, part.style, part.tone) }
  words
}

pub fn slip_text(days: Int) -> Text {
  if days < 0 { "−{-days}d" } else { "+{days}d" }
}

fn append(edit words: List<Words>, text: Str, style: Style, tone: Tone) {
  words.push(Words { text, style, tone, offset: next_offset(words) })
}

fn next_offset(words: [Words]) -> Size {
  if words.is_empty() { 0 } else { width_of(words) + word_gap }
}

fn width_of(words: [Words]) -> Size {
  last = words.last() else return 0
  last.offset + last.style.width(last.text)
}
