// Lays a plan out on pages. Time is divided into windows, and each window's lanes flow down as many
// pages as they need.
part proofs/pages

import ./breaks
import ./lanes { Lane, Outline, belongs }
import ./marks { Mark, Scale }
import ./packing { Block, copies_in }
import ./paper { Paper }
import ./plan { Plan, Task }
import ./span { Span }

// Unless the user chooses, days get this width, but a window isn't spent on fewer tasks than this.
const usual_day_width = 350
const usual_tasks_per_window = 50

// A lane that's taller than a page doesn't begin in fewer rows than this.
const least_rows_to_begin = 6

// As much of a lane as is on one page. Its heading is on `first_row`, and its block is below that.
pub data Band { lane: Size, first_row: Size, is_continued: Bool, block: Block }

// `window` counts the windows before this page's.
pub data Page { window: Size, scale: Scale, bands: List<Band> = [] }

// `first_pages` has the index of the page on which a lane begins, by its window and the lane.
pub data Layout {
  paper: Paper,
  lanes: List<Lane>,
  windows: List<Span>,
  pages: List<Page>,
  first_pages: Map<(Int, Size), Size>,
}

// The failure for more pages across than there are days.
pub data TooFewDays { days: Int }

pub type Across = Int where 1 <= it

pub fn lay_out(plan: Plan, paper: Paper, across: Across?) -> Layout {
  // It's only refused for more pages across than there are days.
  claim fails == (across is some(count) and plan.extent() is some(whole) and count > whole.days())

  // The pages' windows divide the project's days, at breaks that cut the fewest of its tasks.
  claim if succeeds {
    are_best_windows(result.windows, plan)
      and every page in result.pages { page.is_on(result.windows, paper) }
  }

  // All pages have one scale, at which the longest window fills the chart's width.
  claim if succeeds {
    every page in result.pages {
      (every window in result.windows { window.end - window.start <= page.scale.full_days })
        and any window in result.windows { window.end - window.start == page.scale.full_days }
    }
  }

  // Every day of every task is on a page that has the task, so one that's cut is on both sides.
  claim if succeeds {
    every at, task in plan.tasks {
      every day in task.first_midnight()..task.last_midnight() {
        any page in result.pages { page.scale.window.has(day) and page.has_task(at) }
      }
    }
  }

  // Wherever a task is, it's in its team's lane, with its own name, dates, slip, progress and flag.
  claim if succeeds {
    every page in result.pages { page.is_true_to(plan.tasks, result.lanes) }
  }

  // No two lanes share a row, and none runs off the foot of the paper.
  claim if succeeds {
    result.paper == paper and every page in result.pages { page.is_stacked_in(paper.rows()) }
  }

  windows = choose_windows(plan, paper, across)
  full_days = windows.map(window => window.days()).max() else panic("there's a window")
  outline = Outline(plan)

  var pages = List<Page>()
  for at, window in windows {
    invariant every done in 0..at {
      every place, task in plan.tasks {
        if task.is_in(windows[done]) {
          any page in pages { page.scale.window == windows[done] and page.has_task(place) }
        }
      }
    }

    scale = Scale { window, full_days, width: paper.chart_width() }
    pages.append(window_pages(plan, outline, at, scale, paper.rows()))
  }

  prove every day in windows[0].start..windows[windows.size - 1].end {
    any window in windows { window.has(day) }
  }

  Layout { paper, lanes: outline.lanes, windows, first_pages: first_pages(pages), pages }
}

// A task counts as cut anywhere from the first day of its bar or its shadow to the last.
spec fn are_best_windows(windows: [Span], plan: Plan) -> Bool {
  whole = plan.extent() else return false
  count = windows.size
  tasks = plan.tasks.map(task => Span { start: task.first_midnight(), end: task.last_midnight() })
  count > 0
    and windows[0].start == whole.start
    and windows[count - 1].end == whole.end
    and every at in 1..count {
      windows[at - 1].end == windows[at].start
        and breaks.is_best_near(
          tasks,
          windows[at].start,
          whole.start + at * whole.days() / count,
          whole.days() / count / 8,
        )
    }
}

spec fn Page.is_on(self, windows: [Span], paper: Paper) -> Bool {
  windows.get(@window) == @scale.window and @scale.width == paper.chart_width()
}

pub spec fn Page.has_task(self, task: Int) -> Bool {
  any band in @bands {
    any cell in band.block.cells { cell.mark.task == task }
  }
}

spec fn Page.is_true_to(self, tasks: [Task], teams: [Lane]) -> Bool {
  every band in @bands {
    every cell in band.block.cells {
      band.lane < teams.size and belongs(cell.mark, tasks, teams[band.lane].team, @scale)
    }
  }
}

spec fn Page.is_stacked_in(self, rows: Int) -> Bool {
  every at, band in @bands {
    band.end() <= rows and every above in 0..at { @bands[above].end() <= band.first_row }
  }
}

// The row after its heading and its block.
spec fn Band.end(self) -> Int { @first_row + 1 + @block.rows() }

fn choose_windows(plan: Plan, paper: Paper, across: Across?) -> List<Span> {
  claim fails == (across is some(asked) and plan.extent() is some(all) and asked > all.days())
  claim if succeeds { are_best_windows(result, plan) }

  whole = plan.extent() else panic("a file with no tasks is refused")
  count = across else usual_across(whole.days(), plan.tasks.size, paper)
  if count > whole.days() { fail TooFewDays { days: whole.days() } }

  breaks.windows(plan.tasks.map(task => task.extent()), whole, count)
}

// Returns the pages of one window. There's one even if no task is in it.
fn window_pages(
  plan: Plan,
  outline: Outline,
  window: Size,
  scale: Scale,
  page_rows: Size,
) -> List<Page> {
  proved require outline.is_of(plan.tasks)

  claim are_pages_of(result, window, scale, page_rows)
  claim every page in result { page.is_true_to(plan.tasks, outline.lanes) }
  claim every at, task in plan.tasks {
    if task.is_in(scale.window) {
      any page in result { page.has_task(at) }
    }
  }

  var pages: List<Page> = [Page { window, scale }]
  for lane in 0..outline.lanes.size {
    invariant every done: Size {
      every mark: Mark {
        if is_placed(pages, done, mark) {
          done < lane and belongs(mark, plan.tasks, outline.lanes[done].team, scale)
        }
      }
    }

    invariant every done in 0..lane {
      every at, task in plan.tasks {
        if task.about.team == outline.lanes[done].team and task.is_in(scale.window) {
          any mark: Mark { is_placed(pages, done, mark) and mark.task == at }
        }
      }
    }

    flow(edit pages, lane, outline.lane_blocks(plan, lane, scale, page_rows - 1), page_rows)
  }

  prove every page in pages {
    every band in page.bands {
      every cell in band.block.cells { is_placed(pages, band.lane, cell.mark) }
    }
  }

  pages
}

fn first_pages(pages: [Page]) -> Map<(Int, Size), Size> {
  var found = Map<(Int, Size), Size>()
  for index, page in pages {
    for band in page.bands {
      if not band.is_continued { found[(page.window, band.lane)] = index }
    }
  }

  found
}

fn usual_across(days: Int, tasks: Int, paper: Paper) -> Int {
  min(days.ceil_div(paper.chart_width() / usual_day_width), tasks.ceil_div(usual_tasks_per_window))
}

pub fn Page.used_rows(self) -> Size {
  last = @bands.last() else return 0
  last.first_row + 1 + last.block.rows()
}

// Adds a lane to the last page, and to new ones as needed. It's only split if no page could hold
// it.
fn flow(edit pages: List<Page>, lane: Size, take waiting: List<Block>, page_rows: Size) {
  proved require pages.size > 0 and are_pages_of(pages, pages[0].window, pages[0].scale, page_rows)

  claim are_pages_of(pages, (old pages)[0].window, (old pages)[0].scale, page_rows)
  claim every other: Size {
    every mark: Mark {
      is_placed(pages, other, mark)
        == (is_placed(old pages, other, mark)
          or (other == lane and copies_in(old waiting, mark) > 0))
    }
  }

  if waiting.is_empty() { return }
  free_rows = page_rows - pages[pages.size - 1].used_rows()
  if not begins_in(free_rows, waiting, page_rows) { turn_page(edit pages) }

  var is_continued = false
  loop {
    invariant are_pages_of(pages, (old pages)[0].window, (old pages)[0].scale, page_rows)
    invariant every other: Size {
      every mark: Mark {
        (is_placed(pages, other, mark) or (other == lane and copies_in(waiting, mark) > 0))
          == (is_placed(old pages, other, mark)
            or (other == lane and copies_in(old waiting, mark) > 0))
      }
    }

    edit page = pages[pages.size - 1]
    first_row = page.used_rows()
    block = packing.fill(edit waiting, page_rows - first_row - 1) else panic("the first block fits")
    page.bands.push(Band { lane, first_row, is_continued, block })
    if waiting.is_empty() { return }

    turn_page(edit pages)
    is_continued = true
  }
}

// Whether a lane begins in the rows that are left on a page, and not on the next page.
fn begins_in(free_rows: Int, blocks: [Block], page_rows: Size) -> Bool {
  if fits_in(free_rows - 1, blocks) { return true }
  if fits_in(page_rows - 1, blocks) { return false }
  free_rows >= least_rows_to_begin and blocks[0].rows() < free_rows
}

fn fits_in(rows: Int, blocks: [Block]) -> Bool {
  var waiting = copy blocks
  _ = packing.fill(edit waiting, rows)
  waiting.is_empty()
}

fn turn_page(edit pages: List<Page>) {
  last = pages[pages.size - 1]
  pages.push(Page { window: last.window, scale: last.scale })
}
