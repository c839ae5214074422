import ./paper { Paper }
import ./review { review }
import ./samples { Sketch, group, outline_of, shape, topic }

fn scored(name: Str, weight: Weight) -> Branch {
  Branch { ..topic(name, weight), is_reported: true }
}

fn exam_of(parts: List<Branch>) -> Exam {
  Exam { outline: outline_of(parts), paper: Paper { length: 20, versions: 2 } }
}

fn shape_after(exam: Exam, parent: Id, chosen: [Id]) -> Text? {
  shape((try combine(exam, parent, chosen)).exam.outline)
}

test "combined branches become one reported group, where the first of them was" {
  exam = exam_of([scored("A", 60), scored("B", 10), scored("C", 15), scored("D", 15)])
  expect shape_after(exam, 0, [4, 2]) == "A* 60, B + D* 25 (B 10, D 15), C* 15"
  expect shape_after(exam, 0, [2]) is none and shape_after(exam, 99, [1, 2]) is none
}

test "combining all of a branch's parts reports the branch" {
  exam = exam_of([group("S", 100, [scored("A", 50), scored("B", 50)])])
  expect shape_after(exam, 1, [2, 3]) == "S* 100 (A 50, B 50)"
}

test "a group can't weigh more than 100" {
  exam = exam_of([scored("A", 60), scored("B", 60), scored("C", 60)])
  expect combine(exam, 0, [1, 2]) fails Refusal.too_heavy
}

test "a long joint name is shortened" {
  expect joint_name([topic("é".repeat(80), 1), topic("B", 1)]) == "é".repeat(39) + "…"
}

fn suggestion(weights: [Weight]) -> List<Id> {
  exam = exam_of(weights.map(weight => scored("T", weight)))
  verdicts = review(exam.outline, exam.paper) else panic("there are plenty")
  suggest_partners(verdicts[1], verdicts[1..])
}

test "the suggestion is the fewest and smallest thin siblings that are enough" {
  // Five questions, which is 25%, are enough.
  expect suggestion([10, 5, 20, 15, 50]) == [1, 4]
  expect suggestion([5, 5, 10, 5, 75]) == [1, 3, 2, 4]
  expect suggestion([10, 60, 30]) == [1, 3]
  expect suggestion([100]) == [1]
}

test "combining changes no branch's ideal" (sketch: Sketch, first: u8, second: u8) {
  exam = Exam { outline: sketch.outline(), paper: sketch.paper() }
  parent = exam.outline.parent_of(1 + first % 3) else return
  chosen = [first, second].map(pick => parent.parts[pick % parent.parts.size].id)
  combined = combine(exam, parent.id, chosen) else return
  before = review(exam.outline, exam.paper) else return
  after = review(combined.exam.outline, exam.paper) else panic("the questions are the same")
  for was in before {
    now = after.first_where(it => it.branch().id == was.branch().id) else panic("none is lost")
    expect (now.ideal().to_float() - was.ideal().to_float()).abs() < 1e-9
  }
}
