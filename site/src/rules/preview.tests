import ./allocate { allocate }
import ./drawn { drawn_choice, ordinary_exam }
import ./paper { Paper }
import ./plan { Plan }
import ./samples { outline_of, topic }

test "a preview shows a question that combining would take from another branch" {
  // Alone, B and C each lose the spare question to A's larger remainder. Together, they win it.
  outline = outline_of([topic("A", 74), topic("B", 13), topic("C", 13)])
  exam = Exam { outline, paper: Paper { length: 10, versions: 1 } }
  found = preview(exam, 0, [2, 3]) else panic("two are chosen")
  expect found.score.counts() == [3] and (found.thin_before, found.thin_after) == (0, 1)
  expect found.shifts.map(
    it => "{it.after.branch.name}: {it.before.counts()[0]} to {it.after.counts()[0]}"
  ) == ["A: 8 to 7", "B: 1 to 2"]
}

test "a preview says what allocating the combined exam gives" (seed: u32, is_guaranteed: Bool) {
  set_time_limit(120s)
  exam = ordinary_exam(seed, has_guarantees: is_guaranteed, asks_every_topic: each(false, true))
  choice = drawn_choice(exam.outline, seed) else return
  combined = combine(exam, choice.parent, choice.chosen) catch refusal {
    expect preview(exam, choice.parent, choice.chosen) fails refusal
    return
  }

  found = preview(exam, choice.parent, choice.chosen) else panic("two are chosen")
  expect found.exam == combined?.exam and found.score.id == combined?.score
  (was, now) = (plain_counts(exam), plain_counts(found.exam))
  expect found.score.counts() == now[found.score.id]
  for version, count in found.score.counts() {
    expect count == choice.chosen.sum(id => now[id][version])
  }

  expect found.thin_before == plain_thin_count(exam, was)
  expect found.thin_after == plain_thin_count(found.exam, now)
  shifted = exam.outline.ids().filter(id => was[id].sum() != now[id].sum())
  expect found.shifts.map(it => (it.before.id, it.before.counts(), it.after.id, it.after.counts()))
    == shifted.map(id => (id, was[id], id, now[id]))
}

// Each branch's count in each version, straight from the plan.
fn plain_counts(exam: Exam) -> Map<Id, List<Size>> {
  var counts = Map<Id, List<Size>>()
  var plans: List<Plan> = [allocate(exam.outline, exam.paper) else panic("there are enough")]
  while plans.pop() is some(plan) {
    counts[plan.quota.branch.id] = plan.versions.map(mix => mix.easy + mix.medium + mix.hard)
    plans.extend(plan.parts)
  }

  counts
}

fn plain_thin_count(exam: Exam, counts: Map<Id, List<Size>>) -> Int {
  counts.count((id, own) => {
    exam.outline.find(id)?.is_reported == true and own.any(it => it < exam.paper.score_minimum)
  })
}
