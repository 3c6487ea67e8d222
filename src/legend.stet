// The key to the chart's shapes, along the foot of a page.
import markup
import ./bars
import ./date_line
import ./marks { Interval }
import ./plan { Flag, Plan }
import ./svg { Caption }

const sample_width = 1800

// With two rows, each is this far from where a single one goes.
const row_shift = 630

// `rise` is how far above the baseline the sample's row begins, so that it's level with its
// caption.
table Entry     | caption: Str                            | rise: Int {
  current       | "Current dates"                         | 900
  planned       | "Original plan"                         | 1580
  late          | "Past the planned end (+ days late)"    | 900
  summary       | "Summary"                               | 1290
  cut           | "Continues on another page"             | 230
  done          | "Share done"                            | 860
  status_date   | "Status date"                           | 730
  overdue       | "Not done, and past its current end"    | 0
  late_to_start | "Not begun, and past its current start" | 0
}

// Returns the entries for the marks of progress and status that some page of the run has.
fn status_entries(plan: Plan) -> List<Entry> {
  var entries = List<Entry>()
  if plan.as_of is some(day) and plan.extent() is some(whole) and whole.start <= day < whole.end {
    entries.push(:status_date)
  }

  if not plan.has_progress { return entries }
  if plan.tasks.any(task => task.progress() > 0) { entries.push(:done) }
  if plan.tasks.any(task => task.flag is some(:overdue)) { entries.push(:overdue) }
  if plan.tasks.any(task => task.flag is some(:late_to_start)) { entries.push(:late_to_start) }
  entries
}

pub fn draw(baseline: Int, plan: Plan) -> Html {
  status = status_entries(plan)
  usual: List<Entry> = [:current, :planned, :late, :summary, :cut]
  if status.is_empty() { return svg.group("legend", row(usual, baseline)) }
  svg.group("legend", row(usual, baseline - row_shift) + row(status, baseline + row_shift))
}

fn row(entries: [Entry], baseline: Int) -> List<Html> {
  var shapes = List<Html>(), left = 0
  for entry in entries {
    (picture, right) = sample(entry, left, baseline - entry.rise)
    caption = Caption("caption", entry.caption, :small, right + 400, baseline, bars.faint_ink)
    shapes.push(picture)
    shapes.push(caption.draw())
    left = caption.right() + 1600
  }

  shapes
}

// Returns the entry's picture, and where that ends.
fn sample(entry: Entry, left: Int, top: Int) -> (Html, Int) {
  across = Interval { left, right: left + sample_width }
  picture: Html = match entry {
    :current => bars.task_bar(across, none, top, :blue)
    :planned => bars.shadow(across, top)
    :late => bars.task_bar(across, across, top, :blue)
    :summary => bars.summary_bar(across, top, :blue)
    :cut => bars.arrow(across.right - 400, 400, top, :blue)
    :done => {
      half = Interval { left, right: left + sample_width / 2 }
      "{bars.task_bar(across, none, top, :blue)}{bars.done_edge(half, top)}"
    }
    :status_date => date_line.sample(across.right - 400, top)
    :overdue => return flag_sample(:overdue, left, top)
    :late_to_start => return flag_sample(:late_to_start, left, top)
  }

  (picture, across.right)
}

fn flag_sample(flag: Flag, left: Int, baseline: Int) -> (Html, Int) {
  words = Caption("flag", flag.words, :strong, left + bars.badge_outset, baseline, bars.flag_ink)
  ("{bars.badge(words)}{words.draw()}", words.right() + bars.badge_outset)
}
