import random
import ./samples { one_week }

const headings = "id,name,team,parent,start,end\n"

fn lines_of(remarks: [Remark]) -> List<Text> {
  remarks.map(remark => "{remark.line}: {remark.message}")
}

fn mistakes_in(rows: [Text]) -> List<Text> {
  _ = read(headings + rows.join("\n")) catch e { return lines_of(e.mistakes) }
  []
}

fn outside(line: Int, name: Str, own: Str) -> Text {
  "{line}: the subtask \"{name}\" is planned outside the summary's plan, {own}"
}

fn planning_warnings(rows: [Text]) -> List<Text> {
  lines_of(read("id,name,parent,start,end,planned_start,planned_end\n" + rows.join("\n")).warnings)
}

fn teams_in(rows: [Text]) -> List<Text> {
  tasks = read(headings + rows.join("\n")).plan.tasks
  tasks.sorted_by(task => task.about.line).map(task => task.about.team)
}

test "a summary's current dates give way to its subtasks', wherever they are in the file" {
  project = read("""
    id,name,parent,start,end,planned_start,planned_end
    b,Late,a,2027-02-01,2027-02-10,2027-01-20,2027-01-31
    a,Phase,,2027-01-01,2027-01-02,2027-01-01,2027-01-02
    c,Early,a,2027-01-05,2027-01-06,,
    """)
  expect project.plan.tasks.map(task => task.about.name) == ["Early", "Late", "Phase"]
  expect lines_of(project.warnings) == [
    "3: the summary runs 2027-01-05 to 2027-02-10, as its subtasks do",
    outside(3, "Late", "2027-01-01 to 2027-01-02"),
  ]
}

test "a subtask that's planned even a day outside its summary's plan gets a warning" {
  (planned, is_outside) = each(
    (",", false),
    ("2027-02-01,2027-02-10", false),
    ("2027-02-02,2027-02-09", false),
    ("2027-01-31,2027-02-10", true),
    ("2027-02-01,2027-02-11", true),
    ("0001-01-01,9999-12-31", true),
    ("2027-03-01,2027-03-01", true),
  )
  expect planning_warnings(["1,Phase,,,,2027-02-01,2027-02-10", "2,Dig,1,{one_week},{planned}"])
    == if is_outside { [outside(2, "Dig", "2027-02-01 to 2027-02-10")] } else { [] }
}

test "a child that's a summary is judged by its shadow, and not by what's below it" {
  (shell, line, name) = each((",", 2, "Shell"), (one_week, 3, "Frame"))
  rows: List<Text> = [
    "1,Build,,,,{one_week}",
    "2,Shell,1,,,{shell}",
    "3,Frame,2,{one_week},2027-01-04,2027-01-09",
  ]
  expect planning_warnings(rows) == [outside(line, name, "2027-01-04 to 2027-01-08")]
}

test "a summary's own progress is ignored, with a warning if it's another figure" {
  (cell, is_overruled) = each(("", false), ("40%", false), ("0", true), ("100", true))
  project = read("id,name,parent,start,end,progress\n1,Phase,,,,{cell}\n2,Dig,1,{one_week},40")
  expect project.plan.tasks.map(task => task.progress()) == [40, 40]
  expect lines_of(project.warnings)
    == if is_overruled { ["2: the summary's progress is 40%, as its subtasks' is"] } else { [] }
}

test "a blank team comes from above, or else from below" {
  expect teams_in(["1,A,Site,,,", "2,B,,1,,", "3,C,,2,{one_week}", "4,D,Legal,2,{one_week}"])
    == ["Site", "Site", "Site", "Legal"]
  expect teams_in(["1,A,,,,", "2,B,Site,1,{one_week}", "3,C,SITE,1,{one_week}"])
    == ["Site", "Site", "Site"]
  expect teams_in(["1,A,,,,", "2,B,Site,1,{one_week}", "3,C,,1,{one_week}"])
    == ["Across teams", "Site", "No team"]
}

test "a team that's chosen for a task is spelled as the file spells it" {
  expect teams_in(["1,A,,,,", "2,B,no team,1,{one_week}", "3,C,,1,{one_week}"])
    == ["no team", "no team", "no team"]
  expect teams_in(["1,A,,,,", "2,B,ACROSS TEAMS,1,{one_week}", "3,C,Site,1,{one_week}"])
    == ["ACROSS TEAMS", "ACROSS TEAMS", "Site"]
}

test "an invisible character doesn't split a team" {
  expect teams_in(["1,A,Site,,{one_week}", "2,B,Site\u{200b},,{one_week}"]) == ["Site", "Site"]
}

test "an invisible character changes no heading, team or date, wherever it is" {
  template = "name,team,start,end\nA,Site,{one_week}\nB,Site,{one_week}"
  hidden = each("\u{ad}", "\u{200b}", "\u{200d}", "\u{200e}", "\u{202c}", "\u{2060}", "\u{feff}")
  at = each(0..=template.size)
  found = read(template[..at] + hidden + template[at..])
  [a, b] = found.plan.tasks else panic("there are two rows")
  expect found.warnings.is_empty()
  expect a.about.team == b.about.team and a.about.team.replace(hidden, "") == "Site"
  expect a.current == b.current and "{a.current.first_date()},{a.current.last_date()}" == one_week
}

test "teams that look different stay apart" {
  england = "🏴\u{e0067}\u{e0062}\u{e0065}\u{e006e}\u{e0067}\u{e007f}"
  wales = "🏴\u{e0067}\u{e0062}\u{e0077}\u{e006c}\u{e0073}\u{e007f}"
  (a, b) = each(("A B", "AB"), ("Resume", "Résumé"), (england, wales))
  expect teams_in(["1,A,{a},,{one_week}", "2,B,{b},,{one_week}"]) == [a, b]
}

test "broken links are reported" {
  expect mistakes_in([]) == ["1: there are no tasks under the headings"]
  expect mistakes_in([",A,,,{one_week}", ",B,,,{one_week}"]).is_empty()
  expect mistakes_in(["1,A,,9,{one_week}", "1,B,,,{one_week}", "2,C,,,,"]) == [
    "2: the parent \"9\" isn't the id of any task",
    "3: the id \"1\" is already used on line 2",
    "4: a task with no subtasks needs a start and an end",
  ]
}

test "a circle is reported at each task that's in it" {
  expect mistakes_in(["1,A,,1,{one_week}"]) == ["2: the task is its own ancestor"]
  expect mistakes_in(["1,Below,,2,{one_week}", "2,B,,3,,", "3,C,,2,,"])
    == ["3: the task is its own ancestor", "4: the task is its own ancestor"]
}

data Linked { id: Text, parent: Text, has_dates: Bool }

// The slow and plain way: a row is in a circle if climbing from it comes back to it.
fn is_own_ancestor(rows: [Linked], start: Size) -> Bool {
  var at = start
  for _ in rows {
    at = first_with_id(rows, rows[at].parent) else return false
    if at == start { return true }
  }

  false
}

fn first_with_id(rows: [Linked], id: Str) -> Size? {
  rows.find_where(row => row.id != "" and row.id == id)
}

fn link_mistakes(rows: [Linked], at: Size) -> List<Text> {
  row = rows[at]
  var messages = List<Text>()
  if first_with_id(rows, row.id) is some(first) and first != at {
    messages.push("the id \"{row.id}\" is already used on line {first + 2}")
  }

  if row.parent != "" and first_with_id(rows, row.parent) is none {
    messages.push("the parent \"{row.parent}\" isn't the id of any task")
  }

  if not row.has_dates and not rows.any(other => first_with_id(rows, other.parent) == at) {
    messages.push("a task with no subtasks needs a start and an end")
  }

  if messages.is_empty() and is_own_ancestor(rows, at) {
    messages.push("the task is its own ancestor")
  }

  messages.map(message => "{at + 2}: {message}")
}

test "one run lists just the rows with a wrong id, a wrong parent or missing dates" (seed: u64) {
  var rng = random.new(seed)
  count = 1 + rng.below(9)
  rows = List.filled_by(count, at => Linked {
    id: ["", "{rng.below(count)}", "{at}"][min(rng.below(10), 2)],
    parent: if rng.below(5) == 0 { "" } else { "{rng.below(count)}" },
    has_dates: rng.below(5) > 0,
  })

  lines = rows.map(row => "{row.id},A,,{row.parent},{if row.has_dates { one_week } else { "," }}")
  expect mistakes_in(lines)
    == List.filled_by(count, at => link_mistakes(rows, at)).flat_map(each => each)
}
