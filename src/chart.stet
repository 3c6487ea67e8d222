// Draws whole pages. Across a page, 0 is the chart's left edge and not the paper's.
import markup
import ./axis { Axis, Period }
import ./bars { Palette, faint_ink, ink }
import ./date_line
import ./font { Style }
import ./lanes { Lane }
import ./legend
import ./marks { Interval, slip_text }
import ./pages { Band, Layout, Page }
import ./paper { Paper, axis_tier_height, axis_top, chart_top, margin, row_height }
import ./plan { Flag, Plan }
import ./span { Span, date_text }
import ./svg { Caption }

const rule_ink = "#c3c9d1"
const grid_ink = "#e9ebef"
const heading_fill = "#eceff3"

// How far a frame stands out from what's in it.
const frame_outset = 200

// Every page begins with this, which is how a later run knows that it may replace the file.
pub const signature = `<svg xmlns="http://www.w3.org/2000/svg" class="schedule-bars"`

pub data Chart { title: Text, plan: Plan, layout: Layout }

// Returns the SVG file for the page at `index`, which counts from 0.
pub fn Chart.draw(self, index: Size) -> Text {
  page = @layout.pages[index]
  size = @layout.paper
  shapes: List<Html> = [
    svg.box(
      "paper",
      Interval { left: -margin, right: size.width - margin },
      0,
      size.height,
      "white",
    ),
    @header(page),
    calendar(page),
    svg.group("lanes", page.bands.map(band => @lane(band, page))),
    @status_line(page),
    @footer(index),
  ]

  document: Html = """
    <svg xmlns="http://www.w3.org/2000/svg" class="schedule-bars" width="{points(size.width)}" height="{points(size.height)}" viewBox="{-margin} 0 {size.width} {size.height}" font-family="{font.family}" stroke-width="40">
    <title>{@title}, page {index + 1}</title>
    {print_style(size)}
    {shapes}</svg>\n
    """
  document.xml()
}

// Without this, a browser prints the page shrunk onto an upright sheet.
fn print_style(size: Paper) -> Html {
  match size {
    :a4 => "<style>@page \{ size: A4 landscape; margin: 0 }</style>"
    :a3 => "<style>@page \{ size: A3 landscape; margin: 0 }</style>"
    :letter => "<style>@page \{ size: 11in 8.5in; margin: 0 }</style>"
    :tabloid => "<style>@page \{ size: 17in 11in; margin: 0 }</style>"
  }
}

fn points(length: Size) -> Text { "{length / 100}.{(length % 100).zero_pad(2)}pt" }

fn Chart.header(self, page: Page) -> Html {
  baseline = margin + 1300
  dates = date_range(page.scale.window)
  dates_left = page.scale.width - Style.heading.width(dates)
  as_of: Text = if @plan.as_of is some(day) { "Status on {date_text(day)}" } else { "" }
  as_of_left = dates_left - if as_of.is_empty() { 0 } else { Style.heading.width(as_of) + 2000 }
  title = Style.title.shortened(@title, as_of_left - 2000)
  svg.group("header", [
    Caption("title", title, :title, 0, baseline, ink).draw(),
    Caption("as-of", as_of, :heading, as_of_left, baseline, ink).draw(),
    Caption("dates", dates, :heading, dates_left, baseline, faint_ink).draw(),
  ])
}

fn date_range(span: Span) -> Text { "{date_text(span.start)} – {date_text(span.end - 1)}" }

// The axis, and its lines down the page.
fn calendar(page: Page) -> Html {
  tiers = Axis(page.scale)
  bottom = row_top(page.used_rows())
  edge = page.scale.x(page.scale.window.end)
  var shapes = List<Html>()
  for period in tiers.fine {
    shapes.extend(tick(period, :small, axis_top + axis_tier_height, bottom, grid_ink))
  }

  // These lines skip the lower tier, where they could strike through a week's number.
  for period in tiers.coarse {
    shapes.extend(tick(period, :strong, axis_top, axis_top + axis_tier_height, rule_ink))
    shapes.push(svg.line((period.across.left, chart_top), (period.across.left, bottom), rule_ink))
  }

  shapes.push(svg.line((edge, axis_top), (edge, bottom), rule_ink))
  shapes.push(svg.line((0, bottom), (page.scale.width, bottom), rule_ink))
  if page.bands.is_empty() { shapes.push(no_tasks().draw()) }

  svg.group("calendar", shapes)
}

fn no_tasks() -> Caption {
  Caption("empty", "No tasks on these days", :plain, 0, row_top(1), faint_ink)
}

fn tick(period: Period, style: Style, top: Int, bottom: Int, stroke: Str) -> List<Html> {
  x = period.across.left
  [
    svg.line((x, top), (x, bottom), stroke),
    Caption("period", period.text, style, x + axis.inset, top + 850, ink).draw(),
  ]
}

fn Chart.lane(self, band: Band, page: Page) -> Html {
  palette = palette_of(band)
  first_row = band.first_row + 1
  var shapes: List<Html> = [@heading(band, page)]
  for frame in band.block.frames {
    across = Interval {
      left: frame.across.left - frame_outset,
      right: frame.across.right + frame_outset,
    }

    top = row_top(first_row + frame.first_row)
    shapes.push(svg.tint("frame", across, top + 40, frame.rows * row_height - 100, palette.dark))
  }

  for cell in band.block.cells {
    task = @plan.tasks[cell.mark.task]
    shapes.push(bars.draw(task, cell.mark, page.scale, row_top(first_row + cell.row), palette))
  }

  svg.group("lane", shapes)
}

fn palette_of(band: Band) -> Palette { Palette.all[band.lane % Palette.all.size] }

fn Chart.heading(self, band: Band, page: Page) -> Html {
  top = row_top(band.first_row)
  var shapes: List<Html> = [
    svg.box("band", Interval { left: 0, right: page.scale.width }, top + 60, 1380, heading_fill),
    svg.box("key", Interval { left: 0, right: 300 }, top + 60, 1380, palette_of(band).dark),
  ]

  for caption in @heading_words(band, page) { shapes.push(caption.draw()) }
  svg.group("heading", shapes)
}

fn Chart.heading_words(self, band: Band, page: Page) -> List<Caption> {
  lane = @layout.lanes[band.lane]
  width = @layout.paper.chart_width()
  baseline = row_top(band.first_row) + 1070
  status = @status(lane)
  remarks = if band.is_continued { "continued · {status}" } else { status }
  signpost = @signpost(band.lane, page.window)
  signpost_left = width - 400 - Style.small.width(signpost)
  team_room = min(width / 3, signpost_left - Style.plain.width(remarks) - 2300)
  team = Style.heading.shortened(lane.team, team_room)
  remarks_left = 1500 + Style.heading.width(team)
  [
    Caption("team", team, :heading, 700, baseline, palette_of(band).dark),
    Caption("status", remarks, :plain, remarks_left, baseline, faint_ink),
    Caption("signpost", signpost, :small, signpost_left, baseline - 30, faint_ink),
  ]
}

// Draws nothing unless the page has the status date.
fn Chart.status_line(self, page: Page) -> Html {
  day = @plan.as_of else return ""
  if not (page.scale.window.start <= day < page.scale.window.end) { return "" }

  // A page with no tasks has no rows for the line to follow, so there it goes all the way down.
  x = page.scale.x(day)
  if page.bands.is_empty() {
    return date_line.draw(x, chart_top, row_top(@layout.paper.rows()), [no_tasks()])
  }

  var words = List<Caption>()
  for band in page.bands {
    words.append(@heading_words(band, page))
    for cell in band.block.cells {
      top = row_top(band.first_row + 1 + cell.row)
      words.append(bars.label(@plan.tasks[cell.mark.task], cell.mark, top))
    }
  }

  date_line.draw(x, chart_top, row_top(page.used_rows()), words)
}

// Says where to find the same lane across each of the window's breaks.
fn Chart.signpost(self, lane: Size, window: Int) -> Text {
  var signs = List<Text>()
  for (side, neighbor) in [("earlier", window - 1), ("later", window + 1)] {
    if @layout.first_pages.get((neighbor, lane)) is some(index) {
      signs.push("{side} on page {index + 1}")
    }
  }

  signs.join(" · ")
}

// Sums up a team's tasks over the whole project. Summaries only count in a lane that has nothing
// else.
fn Chart.status(self, lane: Lane) -> Text {
  work = lane.tasks.filter(at => not @plan.tasks[at].is_summary())
  if work.is_empty() {
    total = lane.tasks.size.with_noun("summary", "summaries")
    return @slippage(lane.tasks, total) + @standing(lane.tasks)
  }

  @slippage(work, work.size.with_noun("task", "tasks")) + @standing(work)
}

fn Chart.standing(self, tasks: [Size]) -> Text {
  if not @plan.has_progress { return "" }

  done = tasks.count(at => @plan.tasks[at].progress() == 100)
  var counts: Text = if done > 0 { ", {done} done" } else { "" }
  for flag in Flag.all {
    flagged = tasks.count(at => @plan.tasks[at].flag == flag)
    if flagged > 0 { counts.add(", {flagged} {flag.words}") }
  }

  counts
}

fn Chart.slippage(self, tasks: [Size], total: Str) -> Text {
  delays = tasks.filter_map(at => @plan.tasks[at].slip()).filter(days => days > 0)
  worst = delays.max() else return "{total} in all"
  "{total} in all, {delays.size} late, worst {slip_text(worst)}"
}

fn Chart.footer(self, index: Size) -> Html {
  size = @layout.paper
  number = "Page {index + 1} of {@layout.pages.size}"
  left = size.chart_width() - Style.plain.width(number)
  baseline = size.height - margin
  svg.group("footer", [
    legend.draw(baseline, @plan),
    Caption("number", number, :plain, left, baseline, faint_ink).draw(),
  ])
}

// Reads a saved page's footer, and returns the page's index and how many pages its run had.
pub fn read_footer(page: [u8]) -> (Size, Size)? {
  element = try page.cut_bytes(`<text class="number"`).1
  text = (try element.cut('>').1).cut('<').0
  ["Page", number, "of", count] = (try text.utf8()).words().list() else return none
  index = try (try number.to_int()).checked_sub(1)
  (try Size.of(index), try Size.of(try count.to_int()))
}

fn row_top(row: Int) -> Int { chart_top + row * row_height }
