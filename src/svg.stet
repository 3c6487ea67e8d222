// The few SVG shapes that a chart is made of. `class` says what a shape stands for.
import markup
import ./font { Style }
import ./marks { Interval }

// However short a task is, its bar is wide enough to print.
const hairline = 50

pub fn box(
  class: Str,
  across: Interval,
  top: Int,
  height: Int,
  fill: Str,
  stroke: Str = "none",
) -> Html {
  """
    <rect class="{class}" x="{across.left}" y="{top}" width="{max(across.width(), hairline)}" height="{height}" fill="{fill}" stroke="{stroke}"/>\n
    """
}

// A faint, rounded box that lets the grid show through.
pub fn tint(class: Str, across: Interval, top: Int, height: Int, color: Str) -> Html {
  """
    <rect class="{class}" x="{across.left}" y="{top}" width="{across.width()}" height="{height}" rx="200" fill="{color}" fill-opacity="0.06" stroke="{color}" stroke-opacity="0.3"/>\n
    """
}

pub fn line(from: (Int, Int), to: (Int, Int), stroke: Str, dashes: Str = "none") -> Html {
  """
    <line x1="{from.0}" y1="{from.1}" x2="{to.0}" y2="{to.1}" stroke="{stroke}" stroke-dasharray="{dashes}"/>\n
    """
}

pub fn triangle(class: Str, corners: [(Int, Int); 3], fill: Str) -> Html {
  points = corners.map(((x, y)) => "{x},{y}").join(" ")
  "<polygon class=\"{class}\" points=\"{points}\" fill=\"{fill}\"/>\n"
}

// Text and its place on a page. Other shapes can ask where it is, to keep clear of it.
pub data Caption { class: Str, words: Text, style: Style, left: Int, baseline: Int, fill: Str }

pub fn Caption.new(
  class: Str,
  take words: Text,
  style: Style,
  left: Int,
  baseline: Int,
  fill: Str,
) -> Caption {
  Caption { class, words, style, left, baseline, fill }
}

// textLength holds the text to the room that it was given, even in a font with other widths.
pub fn Caption.draw(self) -> Html {
  if @words.is_empty() { return "" }
  weight = if @style.is_bold { "bold" } else { "normal" }
  """
    <text class="{@class}" x="{@left}" y="{@baseline}" textLength="{@style.width(@words)}" lengthAdjust="spacingAndGlyphs" font-size="{@style.size}" font-weight="{weight}" fill="{@fill}">{@words}</text>\n
    """
}

pub fn Caption.right(self) -> Int { @left + @style.width(@words) }

pub fn Caption.top(self) -> Int { @baseline - @style.size }

pub fn Caption.bottom(self) -> Int { @baseline + @style.size / 4 }

pub fn group(class: Str, shapes: [Html]) -> Html { "<g class=\"{class}\">\n{shapes}</g>\n" }

test "text can't be taken for markup" {
  expect Caption("name", "R&D <b>", :plain, 0, 0, "black")
    .draw()
    .xml()
    .ends_with(">R&amp;D &lt;b&gt;</text>\n")
}
