// Lays a plan out on pages. Time is divided into windows, and each window's lanes flow down as many
// pages as they need.
import ./breaks
import ./lanes { Lane, Outline }
import ./marks { Scale }
import ./packing { Block }
import ./paper { Paper }
import ./plan { Plan }

// Unless the user chooses, days get this width, but a window isn't spent on fewer tasks than this.
const usual_day_width = 350
const usual_tasks_per_window = 50

// A lane that's taller than a page doesn't begin in fewer rows than this.
const least_rows_to_begin = 6

// As much of a lane as is on one page. Its heading is on `first_row`, and its block is below that.
pub data Band { lane: Size, first_row: Size, is_continued: Bool, block: Block }

// `window` counts the windows before this page's.
pub data Page { window: Size, scale: Scale, bands: List<Band> = [] }

// `first_pages` has the index of the page on which a lane begins, by its window and the lane.
pub data Layout {
  paper: Paper,
  lanes: List<Lane>,
  pages: List<Page>,
  first_pages: Map<(Int, Size), Size>,
}

// The failure for more pages across than there are days.
pub data TooFewDays { days: Int }

pub type Across = Int where 1 <= it

pub fn lay_out(plan: Plan, paper: Paper, across: Across?) -> Layout {
  whole = plan.extent() else panic("a file with no tasks is refused")
  count = across else usual_across(whole.days(), plan.tasks.size, paper)
  if count > whole.days() { fail TooFewDays { days: whole.days() } }

  windows = breaks.windows(plan.tasks.map(task => task.extent()), whole, count)
  full_days = windows.map(window => window.days()).max() else panic("there's a window")
  outline = Outline(plan)

  var pages = List<Page>()
  for at, window in windows {
    scale = Scale { window, full_days, width: paper.chart_width() }
    pages.push(Page { window: at, scale })
    for lane in 0..outline.lanes.size {
      blocks = outline.lane_blocks(plan, lane, scale, paper.rows() - 1)
      flow(edit pages, lane, blocks, paper.rows())
    }
  }

  Layout { paper, lanes: outline.lanes, first_pages: first_pages(pages), pages }
}

fn first_pages(pages: [Page]) -> Map<(Int, Size), Size> {
  var found = Map<(Int, Size), Size>()
  for index, page in pages {
    for band in page.bands {
      if not band.is_continued { found[(page.window, band.lane)] = index }
    }
  }

  found
}

fn usual_across(days: Int, tasks: Int, paper: Paper) -> Int {
  min(days.ceil_div(paper.chart_width() / usual_day_width), tasks.ceil_div(usual_tasks_per_window))
}

pub fn Page.used_rows(self) -> Size {
  last = @bands.last() else return 0
  last.first_row + 1 + last.block.rows()
}

// Adds a lane to the last page, and to new ones as needed. It's only split if no page could hold
// it.
fn flow(edit pages: List<Page>, lane: Size, take waiting: List<Block>, page_rows: Size) {
  if waiting.is_empty() { return }
  free_rows = page_rows - pages[pages.size - 1].used_rows()
  if not begins_in(free_rows, waiting, page_rows) { turn_page(edit pages) }

  var is_continued = false
  loop {
    edit page = pages[pages.size - 1]
    first_row = page.used_rows()
    block = packing.fill(edit waiting, page_rows - first_row - 1) else panic("the first block fits")
    page.bands.push(Band { lane, first_row, is_continued, block })
    if waiting.is_empty() { return }

    turn_page(edit pages)
    is_continued = true
  }
}

// Whether a lane begins in the rows that are left on a page, and not on the next page.
fn begins_in(free_rows: Int, blocks: [Block], page_rows: Size) -> Bool {
  if fits_in(free_rows - 1, blocks) { return true }
  if fits_in(page_rows - 1, blocks) { return false }
  free_rows >= least_rows_to_begin and blocks[0].rows() < free_rows
}

fn fits_in(rows: Int, blocks: [Block]) -> Bool {
  var waiting = copy blocks
  _ = packing.fill(edit waiting, rows)
  waiting.is_empty()
}

fn turn_page(edit pages: List<Page>) {
  last = pages[pages.size - 1]
  pages.push(Page { window: last.window, scale: last.scale })
}
