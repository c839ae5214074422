import ./allocate { allocate }
import ./drawn { ordinary_exam }

test "a trial cures the thin score and changes only its least, or else nothing could" (seed: u32) {
  set_time_limit(120s)
  exam = ordinary_exam(seed, has_guarantees: true, asks_every_topic: each(false, true))
  (was, least) = (lines_of(exam), exam.paper.score_minimum)
  thin = was.filter(line => line.is_thin())
  line = thin.get(seed % max(thin.size, 1)) else return
  outcome = try_guarantee(exam, line.id)
  if line.branch.guarantee.most is some(most) and most < least {
    expect outcome is :over_its_most(named) and named == most
    return
  }

  var outline = copy exam.outline
  outline.change(line.id, branch => branch.guarantee.least = least)
  if allocate(outline, exam.paper) is none {
    expect outcome is :clashing(clashes) and not clashes.is_empty()
    return
  }

  :ready(found) = outcome else panic("it can be allocated")
  expect found.exam == Exam { ..exam, outline }
  expect found.shifts.map(it => (it.before.id, it.before.counts()))
    == was.map(it => (it.id, it.counts()))
  expect found.shifts.map(it => (it.before.id, it.after.counts()))
    == lines_of(found.exam).map(it => (it.id, it.counts()))
  expect found.shifts.any(it => it.after.id == line.id and not it.after.is_thin())
}
