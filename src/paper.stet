// The sizes of paper, all landscape, and where the parts of a page go.

pub table Paper | width: Size | height: Size {
  a4            | 84_189      | 59_528
  a3            | 119_055     | 84_189
  letter        | 79_200      | 61_200
  tabloid       | 122_400     | 79_200
}

pub const margin = 2800
pub const axis_top = margin + 2400
pub const axis_tier_height = 1200
pub const chart_top = axis_top + 2 * axis_tier_height
pub const row_height = 1600
const footer_height = 1600

pub fn Paper.chart_width(self) -> Size { @width - 2 * margin }

// How many rows a page has, counting the one that each lane's heading takes.
pub fn Paper.rows(self) -> Size { (@height - chart_top - footer_height - margin) / row_height }

pub fn row_top(row: Int) -> Int { chart_top + row * row_height }
