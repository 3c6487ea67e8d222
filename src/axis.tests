fn axis_between(first: time.Date, last: time.Date) -> Axis {
  window = Span.of_dates(first, last) else panic("the dates are in order")
  Axis(Scale { window, full_days: window.days(), width: 73_600 })
}

// Returns the texts of both tiers.
fn tiers(first: Str, last: Str) -> (Text, Text) {
  (some(from), some(to)) = (time.Date.parse(first), time.Date.parse(last)) else panic("not dates")
  axis = axis_between(from, to)
  (axis.coarse.map(each => each.text).join("|"), axis.fine.map(each => each.text).join("|"))
}

test "the units suit the length of the window" {
  expect tiers("2027-01-30", "2027-02-01") == ("January 2027|February 2027", "Sat 30|Sun 31|Mon 1")
  expect tiers("2027-01-01", "2027-02-28")
    == ("January 2027|February 2027", "1|4|11|18|25|1|8|15|22")
  expect tiers("2027-11-01", "2028-12-31")
    == ("2027|2028", "Nov|Dec|Jan|Feb|Mar|Apr|May|Jun|Jul|Aug|Sep|Oct|Nov|Dec")
  expect tiers("2027-05-01", "2032-03-31").1.starts_with("Q2|Q3|Q4|Q1|")
  expect tiers("2027-03-01", "2031-09-30").1.starts_with("Q1|Q2|Q3|Q4|")
  expect tiers("0000-01-01", "9999-12-31").0 == "0000|2500|5000|7500"
}

test "each tier runs from edge to edge" (a: time.Date, b: time.Date) {
  axis = axis_between(min(a, b), max(a, b))
  for tier in [axis.coarse, axis.fine] {
    var edge = 0
    for period in tier {
      expect period.across.left == edge
      edge = period.across.right
    }

    expect edge == 73_600
  }
}
