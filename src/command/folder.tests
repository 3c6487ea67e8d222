// Tests what a run saves in its folder, what it removes, and what it keeps.
import sim
import server/scenarios { CommandResult, check_concurrent, read_file, run_command, write_file }
import ./expected { not_ours }
import ./tool { page, tasks, with_tool }

test "each page is saved under its own number" with scenarios {
  with_tool(() => {
    expect run_command("in -o out --across 3").exit_code == 0
    for number in 1..=3 {
      expect page(number) is some(text) and text.contains(">Page {number} of 3<")
    }
  })
}

test "a shorter chart leaves none of the old pages, and all other files" with scenarios {
  with_tool(() => {
    expect run_command("in -o out --across 3").exit_code == 0
    write_file("out/logo.svg", "mine")
    expect run_command("in -o out") == CommandResult { stdout: "3 tasks on 1 page\n" }
    expect page(1) is some(text) and text.contains("Page 1 of 1")
    expect page(2) is none and page(3) is none
    expect read_file("out/logo.svg") == "mine"
  })
}

test "someone else's page stops the run before anything changes" with scenarios {
  theirs = each(
    "",
    "<svg/>",
    `<svg xmlns="http://www.w3.org/2000/svg" width="10" height="10"></svg>`,
    `<svg xmlns="http://www.w3.org/2000/svg" class="schedule-bars-cover"></svg>`,
    `<svg><svg xmlns="http://www.w3.org/2000/svg" class="schedule-bars"></svg></svg>`,
    `<svg xmlns="http://www.w3.org/2000/svg"><text class="number">Page 2 of 2</text></svg>`,
  )
  with_tool(() => {
    expect run_command("in -o out").exit_code == 0
    first = page(1)
    write_file("out/page-02.svg", theirs)
    expect run_command("in -o out --across 2") == not_ours("page-02.svg")
    expect page(1) == first and page(2) == theirs
  })
}

test "an edited page is replaced, unless it no longer begins with the tag" with scenarios {
  above = each("", "<?xml version=\"1.0\"?>\n")
  edited = above + """
    <svg xmlns="http://www.w3.org/2000/svg" class="schedule-bars">
    <text class="number">Page 1 of 1</text>
    </svg>\n
    """
  with_tool(() => {
    write_file("out/page-01.svg", edited)
    run = run_command("in -o out")
    if above.is_empty() {
      expect run == CommandResult { stdout: "3 tasks on 1 page\n" } and page(1) != edited
    } else {
      expect run == not_ours("page-01.svg") and page(1) == edited
    }
  })
}

test "a page that was copied to keep it isn't lost" with scenarios {
  with_tool(() => {
    expect run_command("in -o out").exit_code == 0
    kept = page(1) else panic("a page was saved")
    write_file("out/page-20270106.svg", kept)
    run = run_command("in -o out --title New")
    expect read_file("out/page-20270106.svg") == kept
    expect run == not_ours("page-20270106.svg")
  })
}

test "a page is only the command's under the name that the command gave it" with scenarios {
  source = each(1..=3)
  name = "page-{each(0, 1, 2, 3, 4, 10, 2026).zero_pad(each(1..=3))}.svg"
  with_tool(() => {
    expect run_command("in -o out --across 3").exit_code == 0
    contents = page(source) else panic("three pages were saved")
    write_file("out/{name}", contents)
    saved = [page(1), page(2), page(3)]

    run = run_command("in -o out --title New")
    if name == "page-0{source}.svg" {
      expect run.exit_code == 0
    } else {
      expect run == not_ours(name)
      expect read_file("out/{name}") == contents and [page(1), page(2), page(3)] == saved
    }
  })
}

test "a page that someone else saves during a run is never lost" with scenarios {
  with_tool(() => {
    expect run_command("in -o out").exit_code == 0
    operation = each(1..=60)
    (run, was_free) = sim.pause_at_file_operation(
      operation,
      1m,
      () => run_command("in -o out --across 2"),
      _ => {
        is_free = page(2) is none
        if is_free { write_file("out/page-02.svg", "mine") }
        is_free
      },
    )

    if operation == 60 { expect was_free is none }  // So no operation was left out.
    if was_free == true { expect page(2) == "mine" }
    expect run.exit_code == if was_free == true { 2 } else { 0 }
  })
}

test "two runs at once leave one run's pages" with scenarios {
  with_tool(() => check_concurrent("in -o out --across 2", "in -o out --title Other"))
}

test "whatever fails, old and new pages are never mixed, and the next run mends it" with scenarios {
  with_tool(() => {
    expect run_command("in -o out --across 3 --title Old").exit_code == 0
    var exit_code = 0
    simulate(() => exit_code = run_command("in -o out --across 2 --title New").exit_code)

    left = [1, 2, 3].filter_map(number => page(number))
    new_pages = left.count(text => text.contains(">New<"))
    expect left.all(text => text.ends_with("</svg>\n"))
    expect new_pages == 0 or new_pages == left.size
    if exit_code == 0 { expect new_pages == 2 }

    expect run_command("in -o out").exit_code == 0
    expect page(1) is not none and page(2) is none and page(3) is none
  })
}

test "a folder whose path ends in /. is that folder" with scenarios {
  with_tool(() => {
    write_file("in", "name,start,end\nDig,2027-01-04,2027-01-15\n")
    expect run_command("in --out out/.") == CommandResult { stdout: "1 task on 1 page\n" }
    expect page(1) is not none
  })
}

test "someone else's page stops the run in a folder whose path ends in /." with scenarios {
  theirs = "<svg xmlns=\"http://www.w3.org/2000/svg\"/>\n"
  with_tool(() => {
    write_file("out/page-01.svg", theirs)
    expect run_command("in --out out/.") == not_ours("page-01.svg")
    expect page(1) == theirs
  })
}

test "however the folder is spelled, the same pages are saved and no other file is lost"
    with scenarios {
  folder = each("out", "a/out", ".")
  spelled = each("", "./", "././") + folder + each("", "/", "/.", "/./", "//.", "/./.")
  had = each("nothing", "our pages", "their page")
  first = "{folder}/page-01.svg".trim_prefix("./")
  second = first.replace("01", "02")
  logo = first.replace("page-01", "logo")
  with_tool(() => {
    expect run_command("in -o plain").exit_code == 0
    if had != "nothing" {
      expect run_command("in -o {folder} --across 2").exit_code == 0
      write_file(logo, "mine")
    }

    if had == "their page" { write_file(second, "mine") }
    before = read_file(first)

    run = run_command("in -o {spelled}")
    if had == "their page" {
      expect run == not_ours("page-02.svg")
      expect read_file(first) == before and read_file(second) == "mine"
    } else {
      expect run == CommandResult { stdout: "3 tasks on 1 page\n" }
      expect read_file(first) == read_file("plain/page-01.svg") and read_file(second) is none
    }

    expect read_file("in") == tasks and (had == "nothing" or read_file(logo) == "mine")
  })
}

test "a file that's spelled as a folder is refused and kept" with scenarios {
  with_tool(() => {
    run = run_command("in -o in{each("/", "/.", "/./.")}")
    expect run.exit_code == 2 and run.stderr.contains("it isn't a folder")
    expect read_file("in") == tasks
  })
}

test "two runs take turns though they spell the folder differently" with scenarios {
  with_tool(() => check_concurrent("in -o out/. --across 2", "in -o out --title Other"))
}
