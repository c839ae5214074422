// What giving a branch the least per score as its least would do, worked out by allocating in full.
import ./clashes { Clash, clashes_in }
import ./exam { Exam }
import ./guarantee { Bound }
import ./lines { lines_of }
import ./outline { Id }
import ./preview { Shift }

// `shifts` has every branch as it is and as it would be, whether or not it changes.
pub data Trial { exam: Exam, shifts: List<Shift> }

pub type Outcome = over_its_most(Bound) | clashing(List<Clash>) | ready(Trial)

pub fn try_guarantee(exam: Exam, id: Id) -> Outcome {
  require id != exam.outline.id

  least = exam.paper.score_minimum
  if exam.outline.find(id)?.guarantee.most is some(most) and most < least {
    return :over_its_most(most)
  }

  var outline = exam.outline
  outline.change(id, branch => branch.guarantee.least = least)
  tried = Exam { ..exam, outline }
  clashes = clashes_in(tried)
  if not clashes.is_empty() { return :clashing(clashes) }

  (was, would_be) = (lines_of(exam), lines_of(tried))
  shifts = List.filled_by(was.size, i => Shift { before: was[i], after: would_be[i] })
  :ready(Trial { exam: tried, shifts })
}
