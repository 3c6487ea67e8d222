// Reads a finished SVG page back, so that tests can judge what would be printed.
import time

// A line has the class "line".
pub data Shape { class: Text, left: Int, right: Int, top: Int, bottom: Int, text: Text = "" }

pub data Drawn { team: Text, shapes: List<Shape> }

// `start` and `end` are the first day on the page and the day after the last, counted from 1970.
pub data Printed {
  start: Int = 0,
  end: Int = 0,
  calendar: List<Shape> = [],
  tasks: List<Drawn> = [],
  headings: List<Shape> = [],
  foot: Int = 0,
}

pub fn Drawn.shape(self, class: Str) -> Shape? { @shapes.first_where(each => each.class == class) }

pub fn Shape.touches(self, other: Shape) -> Bool {
  @left <= other.right and other.left <= @right and @top <= other.bottom and other.top <= @bottom
}

pub fn read_page(svg: Str) -> Printed {
  var page = Printed {}, team = "", group = ""
  for line in svg.lines() {
    if line.starts_with("<g ") or line == "</g>" {
      group = attribute(line, "class") else ""
      if group == "task" { page.tasks.push(Drawn { team, shapes: [] }) }
    }

    shape = read_shape(line) else continue
    match shape.class {
      _ if group == "task" => page.tasks[page.tasks.size - 1].shapes.push(shape)
      _ if group == "calendar" => page.calendar.push(shape)
      "band" => page.headings.push(shape)
      "team" => team = shape.text
      "number" => page.foot = shape.top
      "dates" => {
        words = shape.text.words().list()
        page.start = read_day(words[..3])
        page.end = read_day(words[4..]) + 1
      }
      else => {}
    }
  }

  page
}

fn read_shape(line: Str) -> Shape? {
  if line.starts_with("<line") {
    return Shape {
      class: "line",
      left: try number(line, "x1"),
      right: try number(line, "x2"),
      top: try number(line, "y1"),
      bottom: try number(line, "y2"),
    }
  }

  class = try attribute(line, "class")
  left = try number(line, "x")
  y = try number(line, "y")
  if line.starts_with("<rect") {
    right = left + try number(line, "width")
    return Shape { class, left, right, top: y, bottom: y + try number(line, "height") }
  }

  size = try number(line, "font-size")
  right = left + try number(line, "textLength")
  Shape {
    class,
    left,
    right,
    top: y - size,
    bottom: y + size / 4,
    text: try between(line, ">", "<"),
  }
}

fn number(line: Str, name: Str) -> Int? { attribute(line, name)?.to_int() }

fn attribute(line: Str, name: Str) -> Text? { between(line, " {name}=\"", `"`) }

fn between(line: Str, before: Str, after: Str) -> Text? {
  rest = try line.cut_text(before).1
  rest.cut_text(after).0
}

// Reads the words of a date such as 4 Jan 2027.
fn read_day(words: [Str]) -> Int {
  month = time.month_names.find_where(name => name.starts_with(words[1])) else panic("no month")
  (some(day), some(year)) = (words[0].to_int(), words[2].to_int()) else panic("no day or year")
  time.Date.of(year, month + 1, day)?.day_number() else panic("no such date")
}
