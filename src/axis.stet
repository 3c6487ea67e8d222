// Divides a page's days into the calendar's periods, in units that suit its scale.
import time
import zone
import ./font { Style }
import ./marks { Interval, Scale }
import ./span { Midnight, Span }

// The space on each side of a period's text.
pub const inset = 200

// A unit is only used if it's this wide.
const least_unit_width = 1400

// Units of several months are counted from January of the year 0.
type Unit = day | week | months(Int)

const units: List<Unit> = [
  :day,
  :week,
  :months(1),
  :months(3),
  :months(12),
  :months(60),
  :months(240),
  :months(1200),
  :months(6000),
]

// As much of a day, a month or another unit as is on the page. `text` is empty if none would fit.
pub data Period { across: Interval, text: Text }

// Two tiers, such as months above weeks.
pub data Axis { coarse: List<Period>, fine: List<Period> }

pub fn Axis.new(scale: Scale) -> Axis {
  fine = units.first_where(
    unit => unit.usual_days() * scale.width >= least_unit_width * scale.full_days
  ) else panic("500 years are wide enough on any paper")
  coarse: Unit = match fine {
    :day | :week => :months(1)
    :months(count) => :months(if count < 12 { 12 } else { 5 * count })
  }

  Axis {
    coarse: periods(scale, coarse, :strong, has_year: true),
    fine: periods(scale, fine, :small, has_year: false),
  }
}

fn periods(scale: Scale, unit: Unit, style: Style, has_year: Bool) -> List<Period> {
  var found = List<Period>(), start = scale.window.start
  while start < scale.window.end {
    span = Span { start, end: min(unit.next_start(start), scale.window.end) }
    across = scale.place(span) else panic("the period is in the window")
    text = unit.texts(span.first_date(), has_year)
      .first_where(text => style.width(text) + 2 * inset <= across.width())
    found.push(Period { across, text: text else "" })
    start = span.end
  }

  found
}

fn Unit.usual_days(self) -> Int {
  match self {
    :day => 1
    :week => 7
    :months(count) => 30 * count
  }
}

// Returns the midnight at which the next period begins, which may be past the calendar's end.
fn Unit.next_start(self, start: Midnight) -> Int {
  date = time.Date.from_day_number(start)
  match self {
    :day => start + 1
    :week => start + 8 - date.weekday()
    :months(count) => {
      month = (date.year * 12 + date.month).round_up(count)
      time.Date.of(month / 12, month % 12 + 1, 1)?.day_number() else Int.max_value()
    }
  }
}

// Returns the ways to name the period that's shown from `date`, longest first.
fn Unit.texts(self, date: time.Date, has_year: Bool) -> List<Text> {
  patterns: List<Text> = match self {
    :day => ["%a %-d", "%-d"]
    :week => ["%-d"]
    :months(1) => if has_year { ["%B %Y", "%b %Y", "%b"] } else { ["%b"] }
    :months(3) => ["Q{date.month.ceil_div(3)}"]
    :months(_) => ["%Y"]
  }

  patterns.map(pattern => zone.format(pattern, date.start_of_day()))
}
