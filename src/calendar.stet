// Draws the axis along the top of a page, and its lines down the page.
import markup
import ./axis { Axis, Period }
import ./bars { faint_ink, ink }
import ./font { Style }
import ./pages { Page }
import ./paper { axis_tier_height, axis_top, chart_top, row_top }
import ./svg { Caption }

const rule_ink = "#c3c9d1"
const grid_ink = "#e9ebef"

pub fn draw(page: Page) -> Html {
  tiers = Axis(page.scale)
  bottom = row_top(page.used_rows())
  edge = page.scale.x(page.scale.window.end)
  var shapes = List<Html>()
  for period in tiers.fine {
    shapes.extend(tick(period, :small, axis_top + axis_tier_height, bottom, grid_ink))
  }

  // These lines skip the lower tier, where they could strike through a week's number.
  for period in tiers.coarse {
    shapes.extend(tick(period, :strong, axis_top, axis_top + axis_tier_height, rule_ink))
    shapes.push(svg.line((period.across.left, chart_top), (period.across.left, bottom), rule_ink))
  }

  shapes.push(svg.line((edge, axis_top), (edge, bottom), rule_ink))
  shapes.push(svg.line((0, bottom), (page.scale.width, bottom), rule_ink))
  if page.bands.is_empty() { shapes.push(no_tasks().draw()) }

  svg.group("calendar", shapes)
}

// What a page says in place of its lanes, if it has none.
pub fn no_tasks() -> Caption {
  Caption("empty", "No tasks on these days", :plain, 0, row_top(1), faint_ink)
}

fn tick(period: Period, style: Style, top: Int, bottom: Int, stroke: Str) -> List<Html> {
  x = period.across.left
  [
    svg.line((x, top), (x, bottom), stroke),
    Caption("period", period.text, style, x + axis.inset, top + 850, ink).draw(),
  ]
}
