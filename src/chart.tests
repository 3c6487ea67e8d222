import ./printed
import ./project

const tasks = """
  id,name,team,parent,start,end,planned_start,planned_end
  1,House,Office,,,,,
  2,Dig,Site,1,2027-01-04,2027-01-15,2027-01-04,2027-01-08
  3,Pour,Site,1,2027-01-18,2027-01-20,2027-01-11,2027-01-18
  4,Roof,Site,1,2027-01-21,2027-01-31,2027-01-21,2027-01-31
  """

fn chart_of(text: Str, across: Int = 1, title: Str = "Schedule") -> Chart {
  plan = project.read(text).plan
  Chart { title, plan, layout: pages.lay_out(plan, :a4, across) }
}

test "a page is the size of its paper, and says what it shows" {
  page = chart_of(tasks, across: 2, title: "R&D").draw(1)
  expect page.contains(`width="841.89pt" height="595.28pt" viewBox="-2800 0 84189 59528"`)
  expect page.contains(`@page { size: A4 landscape; margin: 0 }`)
  expect page.contains(">R&amp;D</text>")
  expect page.contains(">18 Jan 2027 – 31 Jan 2027</text>")
  expect page.contains(">Page 2 of 2</text>")
}

test "a page asks for its own paper" {
  plan = project.read(tasks).plan
  (size, name) =
    each((Paper.a3, "A3 landscape"), (Paper.letter, "11in 8.5in"), (Paper.tabloid, "17in 11in"))
  page = Chart { title: "", plan, layout: pages.lay_out(plan, size, 1) }.draw(0)
  expect page.contains("size: {name};")
}

test "a long title or team leaves room for what's beside it" {
  long = "W".repeat(200)
  page = chart_of(tasks.replace("Office", long), across: 3, title: long).draw(1)
  shapes = page.lines().filter_map(line => printed.read_shape(line))
  for (first, second) in [("title", "dates"), ("team", "status"), ("status", "signpost")] {
    expect shapes.first_where(shape => shape.class == first) is some(a)
      and shapes.first_where(shape => shape.class == second) is some(b)
      and a.right < b.left
  }
}

test "a long title leaves room for the status date" {
  plan = project.read(tasks, as_of: 0).plan
  page = Chart { title: "W".repeat(200), plan, layout: pages.lay_out(plan, :letter, 1) }.draw(0)
  [title, as_of, dates, ..] = printed.read_page(page).words else panic("the page has no header")
  expect as_of.text == "Status on 1 Jan 1970"
  expect title.right < as_of.left and as_of.right < dates.left
}

test "a lane's heading sums up its slippage" {
  page = chart_of(tasks).draw(0)
  expect page.contains(">1 summary in all</text>")
  expect page.contains(">3 tasks in all, 2 late, worst +7d</text>")
}

test "a window with no tasks says so" {
  chart = chart_of("name,start,end\nA,2027-01-01,2027-01-02\nB,2027-12-01,2027-12-02", across: 3)
  expect chart.draw(1).contains("No tasks on these days")
}

test "a lane points to its pages on the other side of each break" {
  chart = chart_of(tasks, across: 3)
  expect chart.draw(0).contains(">later on page 2</text>")
  expect chart.draw(1).contains(">earlier on page 1 · later on page 3</text>")
  expect chart.draw(2).contains(">earlier on page 2</text>")
}

test "every page has the legend" {
  expect chart_of(tasks, across: 2).draw(each(0, 1)).contains(">Original plan</text>")
}
