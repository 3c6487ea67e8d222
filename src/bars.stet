// Draws one task on its row.
import markup
import ./marks { Interval, Mark, Scale, Tone }
import ./plan { Task }
import ./svg { Caption }

pub const ink = "#1d2530"
pub const faint_ink = "#5d6673"
pub const late_ink = "#b3261e"
const early_ink = "#1b6e3c"
const progress_ink = "#173f73"
pub const flag_ink = "#ffffff"
const late_fill = "#f6b8b1"
const shadow_fill = "#9aa1aa"

// A team's colors. Bars are pale, so that a label reads the same on one as off it. None is red,
// which is kept for lateness.
pub table Palette | dark: Str | pale: Str {
  blue            | "#24548f" | "#bdd7f5"
  green           | "#2c6a48" | "#c0e4cb"
  amber           | "#80590c" | "#f7e1a6"
  violet          | "#5b4496" | "#d8cdf3"
  teal            | "#15666e" | "#b4e3e6"
  olive           | "#58631a" | "#dde5ad"
}

pub fn Palette.of_lane(lane: Size) -> Palette { Palette.all[lane % Palette.all.size] }

// Distances down from the top of a row.
const bar_top = 170
const bar_height = 1000
const done_top = 60
const done_height = 230
const baseline = 930
const summary_baseline = 780
const summary_top = 950
const shadow_top = 1260
const shadow_height = 180

// The size of a summary's end marks, and of the arrow on a bar that a page break cuts.
const tip = 280

// How far a badge stands out from its words. It's much less than the space around a label.
pub const badge_outset = 100

pub fn draw(task: Task, mark: Mark, scale: Scale, top: Int, palette: Palette) -> Html {
  var shapes = List<Html>()
  if task.planned is some(planned) and planned.shared_with(task.current) is none {
    shapes.push(tether(mark.reach, top))
  }

  if mark.shadow is some(across) { shapes.push(shadow(across, top)) }
  if mark.bar is some(across) {
    is_cut_left = task.current.start < scale.window.start
    is_cut_right = task.current.end > scale.window.end
    if task.is_summary() {
      shapes.push(summary_bar(across, top, palette))
      if not is_cut_left { shapes.push(end_mark(across.left, across, top, palette)) }
      if not is_cut_right { shapes.push(end_mark(across.right, across, top, palette)) }
    } else {
      late = if task.overrun() is some(days) { scale.place(days) } else { none }
      shapes.push(task_bar(across, late, top, palette))
      if scale.place_share(task.current, task.progress()) is some(done) {
        shapes.push(done_edge(done, top))
      }
    }

    middle = top + if task.is_summary() { summary_top + 110 } else { bar_top + bar_height / 2 }
    if is_cut_left { shapes.push(arrow(across.left, -tip, middle, palette)) }
    if is_cut_right { shapes.push(arrow(across.right, tip, middle, palette)) }
  }

  for at, caption in label(task, mark, top) {
    if mark.words[at].tone is :flag { shapes.push(badge(caption)) }
    shapes.push(caption.draw())
  }

  svg.group("task", shapes)
}

pub fn label(task: Task, mark: Mark, top: Int) -> List<Caption> {
  mark.words.map(words => Caption {
    class: words.tone.name,
    words: words.text,
    style: words.style,
    left: mark.label.left + words.offset,
    baseline: top + if task.is_summary() { summary_baseline } else { baseline },
    fill: ink_for(words.tone),
  })
}

// What a flag's white letters are set on, so that they stand out even in black and white.
pub fn badge(flag: Caption) -> Html {
  across = Interval { left: flag.left - badge_outset, right: flag.right() + badge_outset }
  svg.box("badge", across, flag.baseline - 630, 770, late_ink)
}

// The late part has no outline of its own, which would strike through a label.
pub fn task_bar(across: Interval, late: Interval?, top: Int, palette: Palette) -> Html {
  y = top + bar_top
  var shapes = svg.box("bar", across, y, bar_height, palette.pale)
  if late is some(part) {
    shapes.add(svg.box("overrun", part, y, bar_height, late_fill))
  }

  shapes.add(svg.box("outline", across, y, bar_height, "none", palette.dark))
  shapes
}

// This is above the letters, and leaves the bar its colors. It's dark, to show in black and white.
pub fn done_edge(across: Interval, top: Int) -> Html {
  svg.box("done", across, top + done_top, done_height, ink)
}

pub fn summary_bar(across: Interval, top: Int, palette: Palette) -> Html {
  svg.box("bar", across, top + summary_top, bar_top + bar_height - summary_top, palette.dark)
}

pub fn shadow(across: Interval, top: Int) -> Html {
  svg.box("shadow", across, top + shadow_top, shadow_height, shadow_fill)
}

// An arrowhead from `x`, which points right if `length` is positive.
pub fn arrow(x: Int, length: Int, middle: Int, palette: Palette) -> Html {
  svg.triangle("cut", [(x, middle - 380), (x + length, middle), (x, middle + 380)], palette.dark)
}

// Joins a shadow to a bar that has moved clear of it.
fn tether(across: Interval, top: Int) -> Html {
  y = top + shadow_top + shadow_height / 2
  svg.line((across.left, y), (across.right, y), shadow_fill, dashes: "100 150")
}

// A point that hangs from one end of a summary's bar, and doesn't reach past either.
fn end_mark(x: Int, bar: Interval, top: Int, palette: Palette) -> Html {
  inner = if x == bar.left { min(x + tip, bar.right) } else { max(x - tip, bar.left) }
  y = top + bar_top + bar_height - 10
  svg.triangle("end", [(x, y), (inner, y), (x, y + tip)], palette.dark)
}

table ink_for(tone: Tone) -> Str {
  :name     => ink
  :note     => faint_ink
  :late     => late_ink
  :early    => early_ink
  :progress => progress_ink
  :flag     => flag_ink
}
