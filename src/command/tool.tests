// The tests in this folder run the real main on a simulated machine. These helpers set that up,
// with a file of tasks called "in", and read back the pages in "out".
import server/scenarios { read_file }
import ../main
import ../printed

pub const tasks = """
  id,name,team,parent,start,end,planned_start,planned_end
  1,House,Site,,,,,
  2,"Dig, then level",,1,2027-01-04,2027-01-15,2027-01-04,2027-01-08
  3,Permit,Legal,1,2027-01-18,2027-01-31,,
  """

pub fn with_tool(scene: fn()) {
  scenarios.run(main.main, autostart: false, files: [("in", tasks)], scene)
}

pub fn page(number: Int) -> Text? { read_file("out/page-0{number}.svg") }

pub fn printed_page(number: Int) -> printed.Printed {
  printed.read_page(page(number) else panic("the page wasn't saved"))
}

// Returns the labels on a saved page, in alphabetical order.
pub fn labels(number: Int) -> List<Text> {
  printed_page(number).tasks.map(task => task.words().map(shape => shape.text).join(" ")).sorted()
}
