// Small values that several modules' tests are built from.
import ./marks { Scale }
import ./plan { About, Task }
import ./span { Span }
import ./work { Percent, Work }

// The start and end cells of a task that runs from a Monday to a Friday.
pub const one_week = "2027-01-04,2027-01-08"

// This is spelled apart from the program's own, so that a slip in that one shows.
pub const swallowed = "a quoted cell runs over several lines, and may have swallowed tasks"

// Each day is five points wide.
pub const scale = Scale { window: Span { start: 0, end: 100 }, full_days: 100, width: 50_000 }

pub fn days(start: Int, end: Int) -> Span { Span { start, end } }

pub fn called(name: Str) -> About { About { line: 2, name, team: "Site" } }

pub fn task_called(name: Str, current: Span, planned: Span?, progress: Percent = 0) -> Task {
  Task { about: called(name), children: [], current, planned, work: Work.of(current, progress) }
}
