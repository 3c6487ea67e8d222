// Stretches of calendar days.
import time
import zone

// A midnight, counted in days from 1970. The last one ends the year 9999.
pub type Midnight = Int where -719_528 <= it <= 2_932_897

// Returns the day that begins at `midnight` as a page shows it, such as 4 Jan 2027.
pub fn date_text(midnight: Midnight) -> Text {
  zone.format("%-d %b %Y", time.Date.from_day_number(midnight).start_of_day())
}

// One or more whole days. `end` is the midnight after the last of them.
pub data Span { start: Midnight, end: Midnight } where start < end

// Returns the days from `first` to `last`, including both, or none if they're the wrong way round.
pub fn Span.of_dates(first: time.Date, last: time.Date) -> Span? {
  start = first.day_number()
  end = last.day_number() + 1
  if start < end { Span { start, end } } else { none }
}

pub fn Span.days(self) -> Int { @end - @start }

pub fn Span.first_date(self) -> time.Date { time.Date.from_day_number(@start) }

pub fn Span.last_date(self) -> time.Date { time.Date.from_day_number(@end - 1) }

// Whether the day that begins at `midnight` is one of the span's.
pub spec fn Span.has(self, midnight: Int) -> Bool { @start <= midnight < @end }

pub spec fn Span.covers(self, other: Span) -> Bool { @start <= other.start and other.end <= @end }

// Returns the shortest span that covers both.
pub fn Span.hull(self, other: Span) -> Span {
  Span { start: min(@start, other.start), end: max(@end, other.end) }
}

// Returns the days that are in both spans, if there are any.
pub fn Span.shared_with(self, other: Span) -> Span? {
  start = max(@start, other.start)
  end = min(@end, other.end)
  if start < end { Span { start, end } } else { none }
}

test "a span includes its last day" {
  first = time.Date { year: 2028, month: 2, day: 28 }
  last = time.Date { year: 2028, month: 3, day: 1 }
  expect Span.of_dates(first, last)?.days() == 3
  expect Span.of_dates(first, first)?.days() == 1
  expect Span.of_dates(last, first) is none
}

test "a span gives back its dates" (first: time.Date, last: time.Date) {
  span = Span.of_dates(min(first, last), max(first, last)) else panic("the dates are in order")
  expect (span.first_date(), span.last_date()) == (min(first, last), max(first, last))
}
