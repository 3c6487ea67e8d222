// Reads a finished SVG page back, so that tests can judge what would be printed.
import time

// The box around a shape. A line has the class "line".
pub data Shape {
  class: Text,
  left: Int,
  right: Int,
  top: Int,
  bottom: Int,
  fill: Text = "",
  text: Text = "",
}

pub data Drawn { shapes: List<Shape> }

pub data Heading { band: Shape, team: Text = "", status: Text = "", signpost: Text = "" }

// `start` and `end` are the first day on the page and the day after the last, counted from 1970.
pub data Printed {
  start: Int = 0,
  end: Int = 0,
  calendar: List<Shape> = [],
  tasks: List<Drawn> = [],
  frames: List<Shape> = [],
  headings: List<Heading> = [],
  date_line: List<Shape> = [],
  key: List<Shape> = [],
  words: List<Shape> = [],
  as_of: Text = "",
  number: Text = "",
  foot: Int = 0,
}

// Returns the team of the nearest heading above the shape, as a reader would find it.
pub fn Printed.team_at(self, shape: Shape) -> Text? {
  above = @headings.filter(heading => heading.band.top < shape.top)
  above.max_by(heading => heading.band.top)?.team
}

pub fn Drawn.shape(self, class: Str) -> Shape? { @shapes.first_where(each => each.class == class) }

pub fn Drawn.words(self) -> List<Shape> { @shapes.filter(each => not each.text.is_empty()) }

// Returns the left and right of each shape of the class.
pub fn Drawn.sides(self, class: Str) -> List<(Int, Int)> {
  @shapes.filter(each => each.class == class).map(each => (each.left, each.right))
}

pub fn Shape.touches(self, other: Shape) -> Bool {
  @left <= other.right and other.left <= @right and @top <= other.bottom and other.top <= @bottom
}

pub fn Shape.overlaps(self, other: Shape) -> Bool {
  @left < other.right and other.left < @right and @top < other.bottom and other.top < @bottom
}

pub fn read_page(svg: Str) -> Printed {
  var page = Printed {}, group = ""
  for line in svg.lines() {
    if line.starts_with("<g ") or line == "</g>" {
      group = attribute(line, "class") else ""
      if group == "task" { page.tasks.push(Drawn { shapes: [] }) }
    }

    shape = read_shape(line) else continue
    if not shape.text.is_empty() { page.words.push(shape) }
    match shape.class {
      _ if group == "task" => page.tasks[page.tasks.size - 1].shapes.push(shape)
      _ if group == "calendar" => page.calendar.push(shape)
      _ if group == "date-line" => page.date_line.push(shape)
      _ if group == "legend" => page.key.push(shape)
      "as-of" => page.as_of = shape.text
      "frame" => page.frames.push(shape)
      "band" => page.headings.push(Heading { band: shape })
      "team" => page.headings[page.headings.size - 1].team = shape.text
      "status" => page.headings[page.headings.size - 1].status = shape.text
      "signpost" => page.headings[page.headings.size - 1].signpost = shape.text
      "number" => (page.number, page.foot) = (shape.text, shape.top)
      "dates" => {
        words = shape.text.words().list()
        page.start = read_day(words[..3])
        page.end = read_day(words[4..]) + 1
      }
      else => {}
    }
  }

  page
}

pub fn read_shape(line: Str) -> Shape? {
  if line.starts_with("<line") {
    return Shape {
      class: "line",
      left: try number(line, "x1"),
      right: try number(line, "x2"),
      top: try number(line, "y1"),
      bottom: try number(line, "y2"),
    }
  }

  class = try attribute(line, "class")
  fill = try attribute(line, "fill")
  if attribute(line, "points") is some(points) {
    xs = points.words().filter_map(point => point.cut(',').0.to_int()).sorted()
    ys = points.words().filter_map(point => point.cut(',').1?.to_int()).sorted()
    return Shape { class, left: xs[0], right: xs[2], top: ys[0], bottom: ys[2], fill }
  }

  left = try number(line, "x")
  y = try number(line, "y")
  if line.starts_with("<rect") {
    right = left + try number(line, "width")
    return Shape { class, left, right, top: y, bottom: y + try number(line, "height"), fill }
  }

  size = try number(line, "font-size")
  right = left + try number(line, "textLength")
  Shape {
    class,
    left,
    right,
    top: y - size,
    bottom: y + size / 4,
    fill,
    text: (try between(line, ">", "<")).replace("&#39;", "'"),
  }
}

fn number(line: Str, name: Str) -> Int? { attribute(line, name)?.to_int() }

fn attribute(line: Str, name: Str) -> Text? { between(line, " {name}=\"", `"`) }

fn between(line: Str, before: Str, after: Str) -> Text? {
  rest = try line.cut_text(before).1
  rest.cut_text(after).0
}

// Reads the words of a date such as 4 Jan 2027.
fn read_day(words: [Str]) -> Int {
  month = time.month_names.find_where(name => name.starts_with(words[1])) else panic("no month")
  (some(day), some(year)) = (words[0].to_int(), words[2].to_int()) else panic("no day or year")
  time.Date.of(year, month + 1, day)?.day_number() else panic("no such date")
}
