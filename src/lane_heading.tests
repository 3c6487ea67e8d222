import ./project

test "a team gives way to the longest counts of what's done and flagged" {
  rows = ["2027-01-02,100", "2027-01-02,50", "9999-01-01,0"].map(
    cells => "Job,{"W".repeat(200)},0001-01-01,0001-01-01,2027-01-01,{cells}"
  )
  text = "name,team,planned_start,planned_end,start,end,progress\n" + rows.join("\n")
  plan = project.read(text, as_of: 30_000).plan

  // Counting each task many times is much quicker than laying out that many.
  var layout = pages.lay_out(plan, :letter, 3)
  layout.lanes[0].tasks = List.filled_by(300_000, at => Size(at % 3))
  page = layout.pages[1]
  band = Band { ..page.bands[0], is_continued: true }
  [team, counts, signpost] =
    captions(plan, layout, page, band) else panic("a heading has three parts")
  expect counts.words.ends_with("d, 100000 done, 100000 overdue, 100000 late to start")
  expect team.right() < counts.left and counts.right() + 800 <= signpost.left
}
