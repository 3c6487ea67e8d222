import ./project

// Makes a plan in which each team has so many tasks, all on the same days.
fn crowded(teams: [(Str, Int)], end: Str = "2027-01-08") -> Plan {
  var text = "name,team,start,end\n"
  for (team, tasks) in teams { text.add("Task,{team},2027-01-04,{end}\n".repeat(tasks)) }
  project.read(text).plan
}

// Describes each page as its teams and how many tasks they have there, with a + if continued.
fn contents(plan: Plan, across: Across? = none) -> List<Text> {
  layout = lay_out(plan, :a4, across)
  layout.pages.map(page => {
    bands = page.bands.map(band => {
      sign = if band.is_continued { "+" } else { "" }
      "{sign}{layout.lanes[band.lane].team}{band.block.cells.size}"
    })

    bands.join(" ")
  })
}

test "lanes share a page to its last row" {
  expect Paper.a4.rows() == 29
  expect contents(crowded([("A", 20), ("B", 7)])) == ["A20 B7"]
}

test "a lane that one page can hold is kept whole" {
  expect contents(crowded([("A", 10), ("B", 28), ("C", 1)])) == ["A10", "B28", "C1"]
}

test "a taller lane is continued, from where there's room to begin it" {
  expect contents(crowded([("A", 10), ("B", 50), ("C", 1)])) == ["A10 B17", "+B28", "+B5 C1"]
  expect contents(crowded([("A", 25), ("B", 29)])) == ["A25", "B28", "+B1"]
}

test "a task that a break cuts is on both sides of it" {
  expect contents(crowded([("A", 2), ("B", 1)]), across: 2) == ["A2 B1", "A2 B1"]
  expect lay_out(crowded([("A", 1)]), :a4, 6) fails TooFewDays { days: 5 }
}

test "only a project that's both long and large is split in time" {
  expect contents(crowded([("A", 3)], end: "2030-01-01")) == ["A3"]
  expect contents(crowded([("A", 56)])) == ["A28", "+A28"]
  expect contents(crowded([("A", 56)], end: "2030-01-01")) == ["A28", "+A28", "A28", "+A28"]
}
