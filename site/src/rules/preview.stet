// What combining some branches would do, worked out by allocating the combined exam in full.
import ./combining { combine }
import ./exam { Exam }
import ./lines { Line, lines_of }
import ./outline { Id }

pub data Shift { before: Line, after: Line }

pub data Preview {
  exam: Exam,
  // The branch that would have the combined score.
  score: Line,
  thin_before: Size,
  thin_after: Size,
  // The branches whose counts would change, and not just pass from one version to another.
  shifts: List<Shift>,
}

// Returns none unless at least two of the parent's parts are chosen.
pub fn preview(exam: Exam, parent: Id, chosen: [Id]) -> Preview? {
  combined = try combine(exam, parent, chosen)
  (was, would_be) = (lines_of(exam), lines_of(combined.exam))
  shifts = was.filter_map(before => {
    after = try would_be.first_where(line => line.id == before.id)
    if before.counts().sum() == after.counts().sum() { none } else { Shift { before, after } }
  })

  Preview {
    exam: combined.exam,
    score: try would_be.first_where(line => line.id == combined.score),
    thin_before: was.count(line => line.is_thin()),
    thin_after: would_be.count(line => line.is_thin()),
    shifts,
  }
}
