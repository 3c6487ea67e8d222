// Draws a lane's heading: its team, the counts of its tasks, and where it is on other pages.
import markup
import ./bars { Palette, faint_ink }
import ./font { Style }
import ./lanes { Lane }
import ./marks { Interval, slip_text }
import ./pages { Band, Layout, Page }
import ./paper { row_top }
import ./plan { Flag, Plan }
import ./svg { Caption }

const band_fill = "#eceff3"

pub fn draw(plan: Plan, layout: Layout, page: Page, band: Band) -> Html {
  top = row_top(band.first_row)
  color = Palette.of_lane(band.lane).dark
  var shapes: List<Html> = [
    svg.box("band", Interval { left: 0, right: page.scale.width }, top + 60, 1380, band_fill),
    svg.box("key", Interval { left: 0, right: 300 }, top + 60, 1380, color),
  ]

  for caption in captions(plan, layout, page, band) { shapes.push(caption.draw()) }
  svg.group("heading", shapes)
}

pub fn captions(plan: Plan, layout: Layout, page: Page, band: Band) -> List<Caption> {
  lane = layout.lanes[band.lane]
  width = layout.paper.chart_width()
  baseline = row_top(band.first_row) + 1070
  counts = (if band.is_continued { "continued · " } else { "" }) + task_counts(plan, lane)
  signpost = signpost_text(layout, band.lane, page.window)
  signpost_left = width - 400 - Style.small.width(signpost)
  team_room = min(width / 3, signpost_left - Style.plain.width(counts) - 2300)
  team = Style.heading.shortened(lane.team, team_room)
  counts_left = 1500 + Style.heading.width(team)
  [
    Caption("team", team, :heading, 700, baseline, Palette.of_lane(band.lane).dark),
    Caption("status", counts, :plain, counts_left, baseline, faint_ink),
    Caption("signpost", signpost, :small, signpost_left, baseline - 30, faint_ink),
  ]
}

// Says where to find the same lane across each of the window's breaks.
fn signpost_text(layout: Layout, lane: Size, window: Int) -> Text {
  var signs = List<Text>()
  for (side, neighbor) in [("earlier", window - 1), ("later", window + 1)] {
    if layout.first_pages.get((neighbor, lane)) is some(index) {
      signs.push("{side} on page {index + 1}")
    }
  }

  signs.join(" · ")
}

// Sums up a team's tasks over the whole project, as in "3 tasks in all, 2 late, worst +7d, 1 done".
// Summaries only count in a lane that has nothing else.
fn task_counts(plan: Plan, lane: Lane) -> Text {
  work = lane.tasks.filter(at => not plan.tasks[at].is_summary())
  (counted, total) = if work.is_empty() {
    (lane.tasks[..], lane.tasks.size.with_noun("summary", "summaries"))
  } else {
    (work[..], work.size.with_noun("task", "tasks"))
  }

  "{total} in all{slip_counts(plan, counted)}{progress_counts(plan, counted)}"
}

fn slip_counts(plan: Plan, tasks: [Size]) -> Text {
  delays = tasks.filter_map(at => plan.tasks[at].slip()).filter(days => days > 0)
  worst = delays.max() else return ""
  ", {delays.size} late, worst {slip_text(worst)}"
}

fn progress_counts(plan: Plan, tasks: [Size]) -> Text {
  if not plan.has_progress { return "" }

  done = tasks.count(at => plan.tasks[at].progress() == 100)
  var counts: Text = if done > 0 { ", {done} done" } else { "" }
  for flag in Flag.all {
    flagged = tasks.count(at => plan.tasks[at].flag == flag)
    if flagged > 0 { counts.add(", {flagged} {flag.words}") }
  }

  counts
}
