import ./drawn { drawn_siblings, ordinary_exam, with_any_guarantees }
import ./exam { max_depth }
import ./fraction { Fraction }
import ./lines { lines_of }
import ./paper { Paper }
import ./review { review }
import ./samples { Sketch, group, outline_of, shape, topic }

fn scored(name: Str, weight: Weight) -> Branch {
  Branch { ..topic(name, weight), is_reported: true }
}

fn exam_of(parts: List<Branch>) -> Exam {
  Exam { outline: outline_of(parts), paper: Paper { length: 20, versions: 2 } }
}

fn shape_after(exam: Exam, parent: Id, chosen: [Id]) -> Text? {
  shape((try combine(exam, parent, chosen)).exam.outline)
}

test "combined branches become one reported group, where the first of them was" {
  exam = exam_of([scored("A", 60), scored("B", 10), scored("C", 15), scored("D", 15)])
  expect shape_after(exam, 0, [4, 2]) == "A* 60, B + D* 25 (B 10, D 15), C* 15"
  expect shape_after(exam, 0, [2]) is none and shape_after(exam, 99, [1, 2]) is none
}

test "combining all of a branch's parts reports the branch" {
  exam = exam_of([group("S", 100, [scored("A", 50), scored("B", 50)])])
  expect shape_after(exam, 1, [2, 3]) == "S* 100 (A 50, B 50)"
}

test "a group can't weigh more than 100" {
  exam = exam_of([scored("A", 60), scored("B", 60), scored("C", 60)])
  expect combine(exam, 0, [1, 2]) fails Refusal.too_heavy
}

test "a long joint name is shortened" {
  expect joint_name([topic("é".repeat(80), 1), topic("B", 1)]) == "é".repeat(39) + "…"
}

fn suggestion(weights: [Weight]) -> List<Id> {
  exam = exam_of(weights.map(weight => scored("T", weight)))
  verdicts = review(exam.outline, exam.paper) else panic("there are plenty")
  suggest_partners(verdicts[1], verdicts[1..])
}

test "the suggestion is the fewest and smallest thin siblings that are enough" {
  // Five questions, which is 25%, are enough.
  expect suggestion([10, 5, 20, 15, 50]) == [1, 4]
  expect suggestion([5, 5, 10, 5, 75]) == [1, 3, 2, 4]
  expect suggestion([10, 60, 30]) == [1, 3]
  expect suggestion([100]) == [1]
}

test "combining changes no branch's ideal" (sketch: Sketch, first: u8, second: u8) {
  exam = Exam { outline: sketch.outline(), paper: sketch.paper() }
  parent = exam.outline.parent_of(1 + first % 3) else return
  chosen = [first, second].map(pick => parent.parts[pick % parent.parts.size].id)
  combined = combine(exam, parent.id, chosen) else return
  before = review(exam.outline, exam.paper) else return
  after = review(combined.exam.outline, exam.paper) else panic("the questions are the same")
  for was in before {
    now = after.first_where(it => it.branch().id == was.branch().id) else panic("none is lost")
    expect (now.ideal().to_float() - was.ideal().to_float()).abs() < 1e-9
  }
}

test "combining changes which scores are reported, and nothing else about a branch" (seed: u32) {
  set_time_limit(120s)
  exam = with_any_guarantees(ordinary_exam(seed), seed)
  siblings = drawn_siblings(exam.outline, seed) else return
  parent = exam.outline.find(siblings.parent) else panic("it's in the outline")
  members = parent.parts.filter(part => siblings.chosen.has(part.id))
  needs_group = members.size < parent.parts.size
  (was, level) = (lines_of(exam), level_of(parent.id, exam))
  weight = members.sum(member => member.weight.units)
  if needs_group and weight > 10_000 {
    expect combine(exam, parent.id, siblings.chosen) fails Refusal.too_heavy
    return
  }

  if needs_group and members.any(member => level + 2 + member.depth() > max_depth) {
    expect combine(exam, parent.id, siblings.chosen) fails Refusal.too_deep
    return
  }

  combined = combine(exam, parent.id, siblings.chosen) else panic("two are chosen")
  now = lines_of(combined.exam)
  expect combined.exam.paper == exam.paper
  expect now.size == was.size + if needs_group { 1 } else { 0 }
  for before in was {
    after = now.first_where(line => line.id == before.id) else panic("none is lost")
    (old_branch, new_branch) = (before.branch, after.branch)
    expect (new_branch.name, new_branch.weight) == (old_branch.name, old_branch.weight)
    expect (new_branch.stock, new_branch.guarantee) == (old_branch.stock, old_branch.guarantee)
    expect new_branch.total_stock() == old_branch.total_stock()
    expect in_lowest_terms(after.ideal()) == in_lowest_terms(before.ideal())

    is_member = siblings.chosen.has(before.id)
    expect after.above.last() == if is_member { some(combined.score) } else { before.above.last() }

    // The whole paper's score is the total, which is always given.
    expect new_branch.is_reported
      == if before.id == combined.score {
        level > 0
      } else {
        old_branch.is_reported and not is_member
      }
  }

  score = combined.exam.outline.find(combined.score) else panic("the score is in the outline")
  expect score.parts.map(part => part.id) == members.map(member => member.id)
  expect needs_group == (score.id != parent.id)
  if needs_group {
    expect score.is_reported and score.weight.units == weight and score.stock.total() == 0
    expect score.guarantee.is_blank()
    expect combined.exam.outline.parent_of(score.id)?.id == parent.id
  }
}

fn level_of(id: Id, exam: Exam) -> Int {
  1 + level_of(exam.outline.parent_of(id)?.id else return 0, exam)
}

fn in_lowest_terms(fraction: Fraction) -> (i128, i128) {
  var divisor = fraction.top, rest = fraction.bottom
  while rest != 0 { (divisor, rest) = (rest, divisor % rest) }
  (fraction.top / divisor, fraction.bottom / divisor)
}

test "a suggestion is enough for a score, unless all the siblings together aren't" (seed: u32) {
  exam = ordinary_exam(seed)
  lines = lines_of(exam)
  for line in lines.filter(it => it.is_thin()) {
    siblings = lines.filter(other => other.above == line.above)
    verdict = line.verdict else panic("it's thin")
    chosen = suggest_partners(verdict, siblings.filter_map(it => it.verdict))
    members = siblings.filter(sibling => chosen.has(sibling.id))
    expect chosen.has(line.id) and members.size == chosen.size
    expect members.size == siblings.size
      or members.sum(it => it.counts().sum()) >= exam.paper.score_minimum * exam.paper.versions
  }
}

test "a full outline has no room for a new group" {
  exam = exam_of(List.filled(300, scored("T", 0.33)))
  expect combine(exam, 0, [1, 2]) fails Refusal.too_many_branches
}

test "topics at the deepest level have no room for a group of their own" {
  var parts = List.filled(3, scored("T", 10))
  for _ in 1..max_depth { parts = [group("G", 100, parts)] }
  expect combine(exam_of(parts), 4, [5, 6]) fails Refusal.too_deep
  expect combine(exam_of(parts), 4, [5, 6, 7])?.score == 4
}
