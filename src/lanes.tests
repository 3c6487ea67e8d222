import ./project
import ./samples { one_week }

// Returns each lane's blocks, with each task's label after its row.
fn outlined(rows: [Text], max_rows: Int = 20) -> List<Text> {
  plan = project.read("id,name,team,parent,start,end\n" + rows.join("\n")).plan
  window = plan.extent() else panic("there are tasks")
  scale = Scale { window, full_days: window.days(), width: 50_000 }
  outline = Outline(plan)

  var found = List<Text>()
  for lane in outline.lanes {
    for block in outline.blocks(plan, lane.outermost, scale, max_rows) {
      labels = block.cells.map(cell => "{cell.row} " + cell.mark.words.map(w => w.text).join(" "))
      found.push("{lane.team}: " + labels.join(", "))
    }
  }

  found
}

test "subtasks go under their summary, or name it from another lane" {
  expect outlined(["1,Permit,Legal,2,{one_week}", "2,Ground,Site,,,", "3,Dig,,2,{one_week}"])
    == ["Legal: 0 Permit in Ground", "Site: 0 Ground, 1 Dig"]
}

test "each part of a tall family is headed by its summaries" {
  rows: List<Text> = [
    "1,House,Site,,,",
    "2,Ground,,1,,",
    ",A,,2,{one_week}",
    ",B,,2,{one_week}",
    ",C,,2,{one_week}",
  ]
  expect outlined(rows, max_rows: 4)
    == ["Site: 0 House, 1 Ground, 2 A, 3 B", "Site: 0 House, 1 Ground, 2 C"]
}

test "the deepest tasks share a frame, and name their summaries" {
  var rows: List<Text> = ["0,L0,Site,,,"]
  for level in 1..8 { rows.push("{level},L{level},,{level - 1},{one_week}") }
  expect outlined(rows) == ["Site: 0 L0, 1 L1, 2 L2, 3 L3, 4 L4, 5 L5, 6 L6 in L5, 7 L7 in L6"]
}
