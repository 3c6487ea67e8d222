// schedule-bars TASKS --out FOLDER
import cli
import io
import time
import ./chart { Chart }
import ./missed
import ./output
import ./pages { Across }
import ./paper { Paper }
import ./plain_text
import ./project
import ./remarks { Refusal, Remark }

// Draws a CSV file of tasks as SVG pages for printing. Its columns are name, start and end, and if
// you like id, parent, team, planned_start, planned_end and progress. Dates are written as
// 2027-03-31, and progress as 40 or 40%.
data Options {
  tasks: cli.File,
  out: cli.File,                     // the folder for page-01.svg and the rest
  title: Text = "Project schedule",  // the heading of every page
  paper: Paper = :a4,                // the size of the sheets, which are landscape
  across: Across?,                   // divide the project's time among N pages
  as_of: time.Date?,                 // show where the work stands on this day
}

Options is cli.Cli {
  tasks as "TASKS",
  out as "-o --out FOLDER",
  paper as "--paper",
  across as "--across N",
  as_of as "--as-of DATE"
}

// No other code changes a file, so the claims of `output.save` hold for the whole command.
claim never uses files except [files.read, output.save]

fn run(options: Options) {
  as_of = options.as_of?.day_number()
  found = project.read(io.read(options.tasks.path()), as_of)
  print_remarks("warning: ", found.warnings)

  layout = pages.lay_out(found.plan, options.paper, options.across)
  drawing = Chart { title: plain_text.tidy(options.title), plan: found.plan, layout }
  output.save(options.out.path(), drawing)

  tasks = found.plan.tasks.size.with_noun("task", "tasks")
  Console.print("{tasks} on {layout.pages.size.with_noun("page", "pages")}")
  if found.plan.has_progress { Console.print("{found.plan.progress()}% done") }
  for line in missed.lines(found.plan, layout) { Console.print(line) }
}

fn print_remarks(kind: Str, remarks: [Remark]) {
  for remark in remarks { complain("{kind}line {remark.line}: {remark.message}") }
}

fn complain(message: Str) { io.print_error("schedule-bars: {message}") }

fn main() -> u8 {
  options = cli.read<Options>("schedule-bars") catch e { return cli.report(e) }
  run(options) catch failure {
    match failure {
      Refusal(refusal) => {
        print_remarks("warning: ", refusal.warnings)
        print_remarks("", refusal.mistakes)
        return 1
      }
      pages.TooFewDays(e) =>
        complain("--across is more than the project's days, which number {e.days}")
      output.NotOurs(e) =>
        complain("{e.name} wasn't made by this command, so move it or change --out")
      io.Error(e) => complain("{e}")
    }

    return 2
  }

  0
}
