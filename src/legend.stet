// The key to the chart's shapes, along the foot of a page.
import markup
import ./bars
import ./font { Style }
import ./marks { Interval }
import ./svg

const sample_width = 1800

// `rise` is how far above the baseline the sample's row begins, so that it's level with its
// caption.
table Entry | caption: Str                         | rise: Int {
  current   | "Current dates"                      | 900
  planned   | "Original plan"                      | 1580
  late      | "Past the planned end (+ days late)" | 900
  summary   | "Summary"                            | 1290
  cut       | "Continues on another page"          | 230
}

pub fn draw(baseline: Int) -> Html {
  var shapes = List<Html>(), left = 0
  for entry in Entry.all {
    across = Interval { left, right: left + sample_width }
    top = baseline - entry.rise
    shapes.push(match entry {
      :current => bars.task_bar(across, none, top, :blue)
      :planned => bars.shadow(across, top)
      :late => bars.task_bar(across, across, top, :blue)
      :summary => bars.summary_bar(across, top, :blue)
      :cut => bars.arrow(across.right - 400, 400, top, :blue)
    })

    caption_left = across.right + 400
    shapes.push(svg.text("caption", entry.caption, :small, caption_left, baseline, bars.faint_ink))
    left = caption_left + Style.small.width(entry.caption) + 1600
  }

  svg.group("legend", shapes)
}
