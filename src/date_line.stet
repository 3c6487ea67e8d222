// The line down a page at the start of the status date.
import markup
import ./bars
import ./marks { Interval }
import ./svg { Caption }

const half_width = 60

// The line breaks off for any words that are nearer than this.
const clearance = 250

// It's drawn over the bars, so that it can be followed past them, and so it has to spare the words.
pub fn draw(x: Int, top: Int, bottom: Int, captions: [Caption]) -> Html {
  in_the_way = captions.filter(caption => is_near(caption, x))
  var shapes: List<Html> = [pointer(x, top)], from = top
  for caption in in_the_way.sorted_by(each => each.top()) {
    shapes.push(stroke(x, from, caption.top()))
    from = max(from, caption.bottom())
  }

  shapes.push(stroke(x, from, bottom))
  svg.group("date-line", shapes)
}

// A short piece of the line, for the key.
pub fn sample(x: Int, top: Int) -> Html {
  "{pointer(x, top + 180)}{stroke(x, top + 180, top + 1000)}"
}

fn is_near(caption: Caption, x: Int) -> Bool {
  not caption.words.is_empty() and caption.left - clearance < x < caption.right() + clearance
}

// It's short enough to fit between the calendar's numbers and the first heading's words.
fn pointer(x: Int, top: Int) -> Html {
  svg.triangle("pointer", [(x - 350, top - 180), (x + 350, top - 180), (x, top + 170)], bars.ink)
}

fn stroke(x: Int, top: Int, bottom: Int) -> Html {
  if bottom <= top { return "" }
  across = Interval { left: x - half_width, right: x + half_width }
  svg.box("stroke", across, top, bottom - top, bars.ink)
}
