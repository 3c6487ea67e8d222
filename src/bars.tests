import ./marks
import ./samples { days, scale, task_called }
import ./span { Span }

fn drawn(current: Span, planned: Span?, children: [Size] = []) -> Text {
  task = Task { ..task_called("Dig", current, planned), children }
  mark = marks.mark(0, task, "", scale) else panic("the task is in the window")
  draw(task, mark, scale, 0, :blue).xml()
}

test "a late task has a shadow, and is red after its planned end" {
  picture = drawn(days(10, 30), days(8, 24))
  expect picture.contains(`class="bar" x="5000" y="170" width="10000" height="1000"`)
  expect picture.contains(`class="shadow" x="4000" y="1260" width="8000" height="180"`)
  expect picture.contains(`class="overrun" x="12000" y="170" width="3000"`)
  expect picture.contains(">Dig</text>") and picture.contains(">+6d</text>")
}

test "a task that's on time or unplanned has no red" {
  expect not drawn(days(10, 30), days(8, 30)).contains("overrun")
  expect not drawn(days(10, 30), none).contains("overrun")
}

test "only an end that a break cuts has an arrow" {
  expect drawn(days(0, 100), none).count(`class="cut"`) == 0
  expect drawn(days(-1, 101), none).count(`class="cut"`) == 2

  summary = drawn(days(50, 101), none, children: [0])
  expect (summary.count(`class="cut"`), summary.count(`class="end"`)) == (1, 1)
}
