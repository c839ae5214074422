import ./paper { Paper }
import ./samples { outline_of, topic }

test "a preview shows a question that combining would take from another branch" {
  // Alone, B and C each lose the spare question to A's larger remainder. Together, they win it.
  outline = outline_of([topic("A", 74), topic("B", 13), topic("C", 13)])
  exam = Exam { outline, paper: Paper { length: 10, versions: 1 } }
  found = preview(exam, 0, [2, 3]) else panic("two are chosen")
  expect found.score.counts() == [3] and (found.thin_before, found.thin_after) == (0, 1)
  expect found.shifts.map(
    it => "{it.after.branch.name}: {it.before.counts()[0]} to {it.after.counts()[0]}"
  ) == ["A: 8 to 7", "B: 1 to 2"]
}
