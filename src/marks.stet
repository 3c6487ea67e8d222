// Works out where a task's bar, shadow and label go across a page.
import ./font { Style }
import ./plan { Task }
import ./span { Midnight, Span, date_text }
import ./work { Percent }

// The space between a bar's end and its label.
pub const padding = 400

// The space between the parts of a label.
const word_gap = 300

// A stretch across the page, measured from the chart's left edge.
pub data Interval { left: Int, right: Int } where left <= right

pub fn Interval.width(self) -> Int { @right - @left }

pub fn Interval.hull(self, other: Interval) -> Interval {
  Interval { left: min(@left, other.left), right: max(@right, other.right) }
}

// A page shows the days of `window`, on a chart of `width` that has room for `full_days`.
pub data Scale { window: Span, full_days: Int, width: Size }
  where window.end - window.start <= full_days

pub fn Scale.x(self, midnight: Midnight) -> Int { (midnight - @window.start) * @width / @full_days }

// Returns where the part of `span` that's in the window goes, if there is one.
pub fn Scale.place(self, span: Span) -> Interval? {
  claim stands_at(result, span, self)

  shown = try span.shared_with(@window)
  Interval { left: @x(shown.start), right: @x(shown.end) }
}

// Returns where the first `percent` of the whole of `span` goes, if any of that is in the window.
pub fn Scale.place_share(self, span: Span, percent: Percent) -> Interval? {
  // These are hundredths of a day from the window's start, since a share may end within a day.
  start = 100 * (span.start - @window.start)
  first = max(start, 0)
  last = min(start + span.days() * percent, 100 * @window.days())
  if first >= last { return none }
  Interval { left: first * @width / (100 * @full_days), right: last * @width / (100 * @full_days) }
}

pub type Tone = name | note | late | early | progress | flag

// A part of a label. `offset` is measured from the label's left end.
pub data Words { text: Text, style: Style, tone: Tone, offset: Size }

// One task on one page. `reach` runs over its bar, its shadow and the days between them.
pub data Mark {
  task: Size,
  reach: Interval,
  bar: Interval?,
  shadow: Interval?,
  label: Interval,
  words: List<Words>,
}

// Returns the stretch of its row that the mark needs to itself.
pub fn Mark.footprint(self) -> Interval {
  @reach.hull(@label).hull(@bar else @reach).hull(@shadow else @reach)
}

// Marks the task at `place` in the plan, unless none of its days are in the window. `note` follows
// its name, unless it's empty.
pub fn mark(place: Size, task: Task, note: Str, scale: Scale) -> Mark? {
  claim (result is not none) == task.is_in(scale.window)
  claim if result is some(made) { made.task == place and made.shows(task, scale) }

  reach = try scale.place(task.extent())
  bar = scale.place(task.current)
  shadow = if task.planned is some(planned) { scale.place(planned) } else { none }

  words = words_for(task, note, bar is none, scale.width)
  width = width_of(words)
  left = if bar is some(solid) and not task.is_summary() {
    label_start(solid, width, scale.width)
  } else {
    // There's nothing at the label's height here, so it goes over the start of what's drawn.
    min((bar else reach).left + padding, scale.width - width)
  }

  Mark { task: place, reach, bar, shadow, label: Interval { left, right: left + width }, words }
}

// Whether the mark tells the truth about the task, on a page with this scale.
pub spec fn Mark.shows(self, task: Task, scale: Scale) -> Bool {
  opaque
  stands_at(@bar, task.current, scale)
    and stands_at(@shadow, task.planned, scale)
    and gives_name(@words, task.about.name, scale.width)
    and gives_status(@words, task)
    and (every part in @words { @label.left + part.end() <= @label.right })
    and @label.right <= scale.width
    and (0 <= @label.left or @label.right - @label.left > scale.width)
}

// Whether `shape` runs over just those of the days that are on the page.
spec fn stands_at(shape: Interval?, days: Span?, scale: Scale) -> Bool {
  span = days else return shape is none
  first = max(span.start, scale.window.start) - scale.window.start
  last = min(span.end, scale.window.end) - scale.window.start
  if first >= last { return shape is none }

  shape is some(across)
    and across.left == first * scale.width / scale.full_days
    and across.right == last * scale.width / scale.full_days
    and 0 <= across.left
    and across.right <= scale.width
}

// A label begins with the whole name, unless that would make it wider than the chart.
spec fn gives_name(words: [Words], name: Str, chart_width: Int) -> Bool {
  first = words.first() else return false
  rest = words[words.size - 1].end() - first.end()
  first.tone == :name
    and if first.style.width(name) + rest <= chart_width {
      first.text == name
    } else {
      first.text.ends_with("…")
    }
}

// The name is followed by any slip, any progress and any flag, and the rest of the label is notes.
spec fn gives_status(words: [Words], task: Task) -> Bool {
  days = task.current.end - (task.planned else task.current).end
  percent = task.progress()
  progress_at = if days == 0 { 1 } else { 2 }
  flag_at = if percent == 0 { progress_at } else { progress_at + 1 }
  notes_at = if task.flag is none { flag_at } else { flag_at + 1 }
  (if days > 0 { says(words, 1, :late, "+{days}d") })
    and (if days < 0 { says(words, 1, :early, "−{-days}d") })
    and (if 0 < percent < 100 { says(words, progress_at, :progress, "{percent}%") })
    and (if percent == 100 { says(words, progress_at, :progress, "done") })
    and (if task.flag is some(:overdue) { says(words, flag_at, :flag, "overdue") })
    and (if task.flag is some(:late_to_start) { says(words, flag_at, :flag, "late to start") })
    and every at in notes_at..words.size { words[at].tone == :note }
}

spec fn says(words: [Words], at: Int, tone: Tone, text: Str) -> Bool {
  words.get(at) is some(part) and part.tone == tone and part.text == text
}

spec fn Words.end(self) -> Int { @offset + @style.width(@text) }

// A label goes inside its bar, or after it, or before it. If it fits nowhere, it lies across it.
fn label_start(bar: Interval, width: Size, chart_width: Size) -> Int {
  // A label that's no wider than the chart stays on it.
  claim if 0 <= bar.left and bar.right <= chart_width and width <= chart_width {
    0 <= result and result + width <= chart_width
  }

  if width + 2 * padding <= bar.width() { return bar.left + padding }
  if bar.right + padding + width <= chart_width { return bar.right + padding }
  if width + padding <= bar.left { return bar.left - padding - width }
  min(bar.left + padding, chart_width - width)
}

// The name gets all of the chart's width that the rest of the label leaves.
fn words_for(task: Task, note: Str, is_elsewhere: Bool, chart_width: Size) -> List<Words> {
  claim gives_name(result, task.about.name, chart_width)
  claim gives_status(result, task)
  claim every part in result { part.end() <= result[result.size - 1].end() }

  var tail = List<Words>()
  if task.slip() is some(days) and days != 0 {
    append(edit tail, slip_text(days), :strong, if days > 0 { :late } else { :early })
  }

  match task.progress() {
    0 => {}
    100 => append(edit tail, "done", :strong, :progress)
    else => append(edit tail, "{task.progress()}%", :strong, :progress)
  }

  if task.flag is some(flag) { append(edit tail, flag.words, :strong, :flag) }

  if is_elsewhere {
    append(edit tail, "now starts {date_text(task.current.start)}", :small, :note)
  }

  if not note.is_empty() {
    append(edit tail, Style.small.shortened(note, chart_width / 4), :small, :note)
  }

  style: Style = if task.is_summary() { :strong } else { :plain }
  room = chart_width - next_offset(tail)
  var words = List<Words>()
  append(edit words, style.shortened(task.about.name, room), style, :name)
  spec name = words[0]
  for at, part in tail {
    invariant words.size == at + 1 and words[0] == name
    invariant every done in 0..at {
      words[done + 1].text == tail[done].text and words[done + 1].tone == tail[done].tone
    }

    invariant at == 0 or words[at].end() == name.end() + word_gap + tail[at - 1].end()

    append(edit words, part.text, part.style, part.tone)
  }

  words
}

pub fn slip_text(days: Int) -> Text {
  if days < 0 { "−{-days}d" } else { "+{days}d" }
}

fn append(edit words: List<Words>, text: Str, style: Style, tone: Tone) {
  words.push(Words { text, style, tone, offset: next_offset(words) })
}

fn next_offset(words: [Words]) -> Size {
  if words.is_empty() { 0 } else { width_of(words) + word_gap }
}

fn width_of(words: [Words]) -> Size {
  last = words.last() else return 0
  last.offset + last.style.width(last.text)
}
