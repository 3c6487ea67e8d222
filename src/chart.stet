// Puts each page together. Across a page, 0 is the chart's left edge and not the paper's.
import markup
import ./bars { Palette, faint_ink, ink }
import ./calendar
import ./date_line
import ./font { Style }
import ./lane_heading
import ./legend
import ./marks { Interval }
import ./own_pages
import ./pages { Band, Layout, Page }
import ./paper { Paper, margin, row_height, row_top }
import ./plan { Plan }
import ./span { Span, date_text }
import ./svg { Caption }

// How far a frame stands out from what's in it.
const frame_outset = 200

pub data Chart { title: Text, plan: Plan, layout: Layout }

// Returns the SVG file for the page at `index`, which counts from 0.
pub fn Chart.draw(self, index: Size) -> Text {
  page = @layout.pages[index]
  size = @layout.paper
  shapes: List<Html> = [
    svg.box(
      "paper",
      Interval { left: -margin, right: size.width - margin },
      0,
      size.height,
      "white",
    ),
    @header(page),
    calendar.draw(page),
    svg.group("lanes", page.bands.map(band => @lane(band, page))),
    date_line.draw(@plan, @layout, page),
    @footer(index),
  ]

  contents: Html = "<title>{@title}, page {index + 1}</title>\n{print_style(size)}\n{shapes}"

  // Html can't take the signature, which is only part of a tag. The rest of that tag is all numbers
  // and constants, so it's safe as plain text.
  """
    {own_pages.signature} width="{points(size.width)}" height="{points(size.height)}" viewBox="{-margin} 0 {size.width} {size.height}" font-family="{font.family}" stroke-width="40">
    {contents.xml()}</svg>\n
    """
}

// Without this, a browser prints the page shrunk onto an upright sheet.
fn print_style(size: Paper) -> Html {
  match size {
    :a4 => "<style>@page \{ size: A4 landscape; margin: 0 }</style>"
    :a3 => "<style>@page \{ size: A3 landscape; margin: 0 }</style>"
    :letter => "<style>@page \{ size: 11in 8.5in; margin: 0 }</style>"
    :tabloid => "<style>@page \{ size: 17in 11in; margin: 0 }</style>"
  }
}

fn points(length: Size) -> Text { "{length / 100}.{(length % 100).zero_pad(2)}pt" }

fn Chart.header(self, page: Page) -> Html {
  baseline = margin + 1300
  dates = date_range(page.scale.window)
  dates_left = page.scale.width - Style.heading.width(dates)
  as_of: Text = if @plan.as_of is some(day) { "Status on {date_text(day)}" } else { "" }
  as_of_left = dates_left - if as_of.is_empty() { 0 } else { Style.heading.width(as_of) + 2000 }
  title = Style.title.shortened(@title, as_of_left - 2000)
  svg.group("header", [
    Caption("title", title, :title, 0, baseline, ink).draw(),
    Caption("as-of", as_of, :heading, as_of_left, baseline, ink).draw(),
    Caption("dates", dates, :heading, dates_left, baseline, faint_ink).draw(),
  ])
}

fn date_range(span: Span) -> Text { "{date_text(span.start)} – {date_text(span.end - 1)}" }

fn Chart.lane(self, band: Band, page: Page) -> Html {
  palette = Palette.of_lane(band.lane)
  first_row = band.first_row + 1
  var shapes: List<Html> = [lane_heading.draw(@plan, @layout, page, band)]
  for frame in band.block.frames {
    across = Interval {
      left: frame.across.left - frame_outset,
      right: frame.across.right + frame_outset,
    }

    top = row_top(first_row + frame.first_row)
    shapes.push(svg.tint("frame", across, top + 40, frame.rows * row_height - 100, palette.dark))
  }

  for cell in band.block.cells {
    task = @plan.tasks[cell.mark.task]
    shapes.push(bars.draw(task, cell.mark, page.scale, row_top(first_row + cell.row), palette))
  }

  svg.group("lane", shapes)
}

fn Chart.footer(self, index: Size) -> Html {
  size = @layout.paper
  number = own_pages.number_text(index, @layout.pages.size)
  left = size.chart_width() - Style.plain.width(number)
  baseline = size.height - margin
  svg.group("footer", [
    legend.draw(baseline, @plan),
    Caption(own_pages.number_class, number, :plain, left, baseline, faint_ink).draw(),
  ])
}
