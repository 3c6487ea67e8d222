// The line down a page at the start of the status date.
import markup
import ./bars
import ./calendar
import ./lane_heading
import ./marks { Interval }
import ./pages { Layout, Page }
import ./paper { chart_top, row_top }
import ./plan { Plan }
import ./svg { Caption }

const half_width = 60

// The line breaks off for any words that are nearer than this.
const clearance = 250

// Draws nothing unless the page has the status date.
pub fn draw(plan: Plan, layout: Layout, page: Page) -> Html {
  day = plan.as_of else return ""
  if not (page.scale.window.start <= day < page.scale.window.end) { return "" }

  // A page with no tasks has no rows for the line to follow, so there it goes all the way down.
  rows = if page.bands.is_empty() { layout.paper.rows() } else { page.used_rows() }
  broken_line(page.scale.x(day), row_top(rows), captions_on(plan, layout, page))
}

// Returns all the words between the calendar and the footer.
fn captions_on(plan: Plan, layout: Layout, page: Page) -> List<Caption> {
  if page.bands.is_empty() { return [calendar.no_tasks()] }

  var captions = List<Caption>()
  for band in page.bands {
    captions.append(lane_heading.captions(plan, layout, page, band))
    for cell in band.block.cells {
      top = row_top(band.first_row + 1 + cell.row)
      captions.append(bars.label(plan.tasks[cell.mark.task], cell.mark, top))
    }
  }

  captions
}

// It's drawn over the bars, so that it can be followed past them, and so it has to spare the words.
fn broken_line(x: Int, bottom: Int, captions: [Caption]) -> Html {
  in_the_way = captions.filter(caption => is_near(caption, x))
  var shapes: List<Html> = [pointer(x, chart_top)], from: Int = chart_top
  for caption in in_the_way.sorted_by(each => each.top()) {
    shapes.push(stroke(x, from, caption.top()))
    from = max(from, caption.bottom())
  }

  shapes.push(stroke(x, from, bottom))
  svg.group("date-line", shapes)
}

// A short piece of the line, for the key.
pub fn sample(x: Int, top: Int) -> Html {
  "{pointer(x, top + 180)}{stroke(x, top + 180, top + 1000)}"
}

fn is_near(caption: Caption, x: Int) -> Bool {
  not caption.words.is_empty() and caption.left - clearance < x < caption.right() + clearance
}

// It's short enough to fit between the calendar's numbers and the first heading's words.
fn pointer(x: Int, top: Int) -> Html {
  svg.triangle("pointer", [(x - 350, top - 180), (x + 350, top - 180), (x, top + 170)], bars.ink)
}

fn stroke(x: Int, top: Int, bottom: Int) -> Html {
  if bottom <= top { return "" }
  across = Interval { left: x - half_width, right: x + half_width }
  svg.box("stroke", across, top, bottom - top, bars.ink)
}
