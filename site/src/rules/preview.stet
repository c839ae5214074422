// What a cure for a thin score would do, worked out by allocating the changed exam in full.
import ./clashes { Clash, clashes_in }
import ./combining { combine }
import ./exam { Exam }
import ./guarantee { Bound }
import ./lines { Line, lines_of }
import ./outline { Id }

// The only flags that a preview follows.
pub table Flag | label: Str {
  thin         | "thin"
  off_share    | "off share"
}

pub fn Flag.is_on(self, line: Line) -> Bool {
  match self {
    :thin => line.is_thin()
    :off_share => line.is_off_share()
  }
}

// A branch whose total or flags would change. Questions that only pass from one version to another
// don't make a shift.
pub data Shift { before: Line, after: Line }

// `exam` is the exam as it would be, and `shifts` are in the order of the outline as it is.
pub data Preview { exam: Exam, shifts: List<Shift> }

// The shifts of the branches that would gain or lose questions in all the versions together.
pub fn Preview.new_totals(self) -> List<Shift> {
  @shifts.filter(shift => shift.before.total() != shift.after.total())
}

fn shifts_between(was: [Line], would_be: [Line]) -> List<Shift> {
  var positions = Map<Id, Size>()
  for at, line in would_be { positions[line.id] = at }
  was.filter_map(before => {
    after = would_be[positions[before.id]]
    is_same = before.total() == after.total()
      and Flag.all.all(flag => flag.is_on(before) == flag.is_on(after))
    if is_same { none } else { Shift { before, after } }
  })
}

// `score` is the branch that would have the combined score.
pub data Combination { preview: Preview, score: Line, thin_before: Size, thin_after: Size }

// Returns none unless at least two of the parent's parts are chosen.
pub fn try_combining(exam: Exam, parent: Id, chosen: [Id]) -> Combination? {
  combined = try combine(exam, parent, chosen)
  (was, would_be) = (lines_of(exam), lines_of(combined.exam))
  Combination {
    preview: Preview { exam: combined.exam, shifts: shifts_between(was, would_be) },
    score: try would_be.first_where(line => line.id == combined.score),
    thin_before: was.count(line => line.is_thin()),
    thin_after: would_be.count(line => line.is_thin()),
  }
}

pub type GuaranteeOutcome = over_its_most(Bound) | clashing(List<Clash>) | ready(Preview)

// Gives a branch the least per score as its least.
pub fn try_guarantee(exam: Exam, id: Id) -> GuaranteeOutcome {
  require id != exam.outline.id

  least = exam.paper.score_minimum
  if exam.outline.find(id)?.guarantee.most is some(most) and most < least {
    return :over_its_most(most)
  }

  var outline = exam.outline
  outline.change(id, branch => branch.guarantee.least = least)
  tried = Exam { ..exam, outline }
  clashes = clashes_in(tried)
  if not clashes.is_empty() { return :clashing(clashes) }

  shifts = shifts_between(lines_of(exam), lines_of(tried))
  :ready(Preview { exam: tried, shifts })
}
