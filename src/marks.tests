import ./samples { days, scale, task_called }

fn marked(name: Str, current: Span, planned: Span? = none, note: Str = "") -> Mark {
  mark(0, task_called(name, current, planned), note, scale) else panic("the task is in the window")
}

fn Mark.texts(self) -> List<Text> { @words.map(part => part.text) }

test "a label goes inside its bar, or else after it, or else before it" {
  expect marked("WWWW", days(10, 20)).label == Interval { left: 5400, right: 8232 }
  expect marked("WWWW", days(10, 12)).label == Interval { left: 6400, right: 9232 }
  expect marked("WWWW", days(97, 99)).label == Interval { left: 45_268, right: 48_100 }
}

test "a footprint takes in the shadow and the label" {
  found = marked("WWWW", days(10, 12), days(4, 12))
  expect (found.bar, found.shadow)
    == (some(Interval { left: 5000, right: 6000 }), some(Interval { left: 2000, right: 6000 }))
  expect found.footprint() == Interval { left: 2000, right: 9232 }
}

test "a label says how far the end has slipped" {
  expect marked("Dig", days(10, 20), days(10, 15), "in Ground").texts()
    == ["Dig", "+5d", "in Ground"]
  expect marked("Dig", days(10, 20), days(10, 23)).texts() == ["Dig", "−3d"]
  expect marked("Dig", days(10, 20), days(5, 20)).texts() == ["Dig"]
}

test "a share is of the whole bar, however much of that is in the window" {
  expect scale.place_share(days(10, 11), 50) == Interval { left: 5000, right: 5250 }
  expect scale.place_share(days(-40, 60), 50) == Interval { left: 0, right: 5000 }
  expect scale.place_share(days(90, 190), 50) == Interval { left: 45_000, right: 50_000 }
  expect scale.place_share(days(-40, 60), 40) is none
  expect scale.place_share(days(10, 20), 0) is none
}

test "a shadow whose bar is on another page says where it went" {
  found = marked("Dig", days(100, 110), days(80, 90))
  expect found.bar is none
  expect found.texts() == ["Dig", "+20d", "now starts 11 Apr 1970"]
}

test "progress and a flag come between the slip and the notes, and outlast the name" {
  task = Task { ..task_called("W".repeat(200), days(100, 110), days(80, 90), 40), flag: :overdue }
  found = mark(0, task, "in Ground", scale) else panic("the shadow is in the window")
  expect found.texts()[0].ends_with("W…") and found.label.width() <= scale.width
  expect found.texts()[1..] == ["+20d", "40%", "overdue", "now starts 11 Apr 1970", "in Ground"]
}

test "a name of any length stays on the chart" (
  letters: u8,
  note_letters: u8,
  start: u8,
  length: u8,
) {
  name = "W".repeat(Int(letters) + 1)
  current = days(start, Int(start) + length + 1)
  footprint = marked(name, current, days(50, 60), "m".repeat(note_letters)).footprint()
  expect 0 <= footprint.left and footprint.right <= scale.width
}
