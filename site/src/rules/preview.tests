import ./allocate { allocate }
import ./drawn { drawn_siblings, ordinary_exam }
import ./paper { Paper }
import ./plan { Plan }
import ./samples { outline_of, topic }

test "a preview shows a question that combining would take from another branch" {
  // Alone, B and C each lose the spare question to A's larger remainder. Together, they win it.
  outline = outline_of([topic("A", 74), topic("B", 13), topic("C", 13)])
  exam = Exam { outline, paper: Paper { length: 10, versions: 1 } }
  found = try_combining(exam, 0, [2, 3]) else panic("two are chosen")
  expect found.score.counts() == [3] and (found.thin_before, found.thin_after) == (0, 1)
  expect found.preview.new_totals()
      .map(it => "{it.after.branch.name}: {it.before.counts()[0]} to {it.after.counts()[0]}")
    == ["A: 8 to 7", "B: 1 to 2"]
}

test "the preview of combining says what allocating the combined exam gives" (
  seed: u32,
  is_guaranteed: Bool,
) {
  set_time_limit(120s)
  exam = ordinary_exam(seed, has_guarantees: is_guaranteed, asks_every_topic: each(false, true))
  siblings = drawn_siblings(exam.outline, seed) else return
  combined = combine(exam, siblings.parent, siblings.chosen) catch refusal {
    expect try_combining(exam, siblings.parent, siblings.chosen) fails refusal
    return
  }

  found = try_combining(exam, siblings.parent, siblings.chosen) else panic("two are chosen")
  expect found.preview.exam == combined?.exam and found.score.id == combined?.score
  (was, now) = (plain_counts(exam), plain_counts(found.preview.exam))
  expect found.score.counts() == now[found.score.id]
  for version, count in found.score.counts() {
    expect count == siblings.chosen.sum(id => now[id][version])
  }

  expect found.thin_before == plain_thin_count(exam, was)
  expect found.thin_after == plain_thin_count(found.preview.exam, now)
  expect_shifts(exam, found.preview)
}

test "a previewed guarantee cures the thin score and changes only its least, or else nothing could" (
  seed: u32,
) {
  set_time_limit(120s)
  exam = ordinary_exam(seed, has_guarantees: true, asks_every_topic: each(false, true))
  (was, least) = (lines_of(exam), exam.paper.score_minimum)
  thin = was.filter(line => line.is_thin())
  line = thin.get(seed % max(thin.size, 1)) else return
  outcome = try_guarantee(exam, line.id)
  if line.branch.guarantee.most is some(most) and most < least {
    expect outcome is :over_its_most(named) and named == most
    return
  }

  var outline = copy exam.outline
  outline.change(line.id, branch => branch.guarantee.least = least)
  if allocate(outline, exam.paper) is none {
    expect outcome is :clashing(clashes) and not clashes.is_empty()
    return
  }

  :ready(found) = outcome else panic("it can be allocated")
  expect found.exam == Exam { ..exam, outline }
  expect_shifts(exam, found)
  expect found.shifts.any(it => it.after.id == line.id and not it.after.is_thin())
}

// Each branch whose total or flags would change is there as it is and as it would be, and no other.
fn expect_shifts(exam: Exam, found: Preview) {
  (was, now) = (plain_counts(exam), plain_counts(found.exam))
  (was_flagged, now_flagged) = (flags_in(exam), flags_in(found.exam))
  ids = exam.outline.ids()
  expect found.new_totals().map(it => it.after.id)
    == ids.filter(id => was[id].sum() != now[id].sum())

  shifted = ids.filter(id => was[id].sum() != now[id].sum() or was_flagged[id] != now_flagged[id])
  expect found.shifts.map(it => (it.before.id, it.before.counts(), it.after.id, it.after.counts()))
    == shifted.map(id => (id, was[id], id, now[id]))
}

fn flags_in(exam: Exam) -> Map<Id, (Bool, Bool)> {
  Map.of(lines_of(exam), line => (line.id, (line.is_thin(), line.is_off_share())))
}

// Each branch's count in each version, straight from the plan.
fn plain_counts(exam: Exam) -> Map<Id, List<Size>> {
  var counts = Map<Id, List<Size>>()
  var plans: List<Plan> = [allocate(exam.outline, exam.paper) else panic("there are enough")]
  while plans.pop() is some(plan) {
    counts[plan.quota.branch.id] = plan.versions.map(mix => mix.easy + mix.medium + mix.hard)
    plans.extend(plan.parts)
  }

  counts
}

fn plain_thin_count(exam: Exam, counts: Map<Id, List<Size>>) -> Int {
  counts.count((id, own) => {
    exam.outline.find(id)?.is_reported == true and own.any(it => it < exam.paper.score_minimum)
  })
}
