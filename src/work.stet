// How much there is to do, and how much of it is done.
import ./span { Span }

pub type Percent = Int where 0 <= it <= 100

// `done` is in hundredths of a day, so that work adds up with no rounding.
pub data Work { days: Int, done: Int } where 0 < days and 0 <= done <= 100 * days

pub fn Work.of(span: Span, progress: Percent) -> Work {
  Work { days: span.days(), done: span.days() * progress }
}

pub fn Work.total(parts: [Work]) -> Work {
  require parts.size > 0

  claim result.days == parts.sum(each => each.days) and result.done == parts.sum(each => each.done)
  claim result.is_finished() == every each in parts { each.is_finished() }

  Work { days: parts.sum(each => each.days), done: parts.sum(each => each.done) }
}

// Rounding down is what keeps unfinished work from being called done.
pub fn Work.percent(self) -> Percent {
  claim result * @days <= @done < (result + 1) * @days
  claim (result == 100) == @is_finished()

  @done / @days
}

pub spec fn Work.is_finished(self) -> Bool { @done == 100 * @days }
