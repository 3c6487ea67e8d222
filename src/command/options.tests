// Tests the command line.
import server/scenarios { CommandResult, read_file, run_command, write_file }
import ./expected { failure }
import ./tool { page, tasks, with_tool }

test "pages are saved as the options ask" with scenarios {
  with_tool(() => {
    expect run_command("in --out out --across 2 --paper letter --title Cottage")
      == CommandResult { stdout: "3 tasks on 2 pages\n" }
    expect page(2) is some(text)
      and text.contains(">Cottage<")
      and text.contains(`width="792.00pt"`)
  })
}

test "a command line that can't be followed exits with 2" with scenarios {
  with_tool(() => {
    expect run_command("x -o out") == failure("\"x\": no such file or folder")
    expect run_command("in -o out --across 29")
      == failure("--across is more than the project's days, which number 28")
    expect run_command("in -o out --across 0").exit_code == 2
    expect run_command("in -o out --paper a9").exit_code == 2
    expect run_command("in -o in").exit_code == 2 and read_file("in") == tasks
  })
}
