import ./drawn { ordinary_exam }
import ./outline { Id }
import ./samples { Sketch, group, outline_of, plenty, topic }

// A line such as "B covers for A" for each branch that's off its share.
fn flags(parts: List<Branch>, paper: Paper) -> List<Text> {
  verdicts = review(outline_of(parts), paper) else panic("there are enough questions")
  verdicts.filter_map(verdict => match try verdict.off_share {
    :ran_out => "{verdict.branch().name} ran out"
    :covers_for(others) =>
      "{verdict.branch().name} covers for {others.map(it => it.branch.name).join(", ")}"
  })
}

const one_paper = Paper { length: 20, versions: 1 }

test "exactly one question from the ideal isn't flagged, and any more is" {
  expect flags([topic("A", 50, stock: Mix { easy: 9 }), topic("B", 50)], one_paper).is_empty()
  expect flags([topic("A", 50.01, stock: Mix { easy: 9 }), topic("B", 50)], one_paper)
    == ["A ran out", "B covers for A"]
}

test "thirds are exact" {
  // A's ideal is 20 × 1/3 × 3/5, which is 4 questions and not a hair more, so 3 isn't flagged.
  // B gets the other 4 of the subject's 7, where its ideal is 2.67.
  subject = group("S", 10, [topic("A", 30, stock: Mix { easy: 3 }), topic("B", 20)])
  expect flags([subject, topic("C", 20)], one_paper) == ["B covers for A"]
}

test "a branch is flagged if only one version is off" {
  parts: List<Branch> = [topic("A", 50, stock: Mix { easy: 17 }), topic("B", 50)]
  expect flags(parts, Paper { length: 20, versions: 2 }) == ["A ran out", "B covers for A"]
}

test "a topic names the subject that its own subject makes up for" {
  parts: List<Branch> = [
    group("S", 50, [topic("A", 100, stock: Mix { easy: 2 })]),
    group("T", 50, [topic("B", 50), topic("C", 50)]),
  ]
  expect flags(parts, one_paper)
    == ["S ran out", "A ran out", "T covers for S", "B covers for S", "C covers for S"]
}

test "a score is thin by its worst version, and only if it's reported" {
  parts: List<Branch> = [
    Branch { ..topic("4.5", 22.5), is_reported: true },
    Branch { ..topic("5", 25), is_reported: true },
    topic("Unreported", 5),
    topic("Rest", 47.5),
  ]
  verdicts = review(outline_of(parts), Paper { length: 20, versions: 2 }) else panic("enough")
  expect verdicts.filter(it => it.is_thin).map(it => it.branch().name) == ["4.5"]
}

test "with plenty of questions, every count is its ideal rounded up or down" (sketch: Sketch) {
  var outline = sketch.outline()
  restock(edit outline)
  verdicts = review(outline, sketch.paper()) else panic("there are plenty")
  ideals = plain_ideals(outline, F64(sketch.length))
  expect verdicts.size == ideals.size
  for i, verdict in verdicts {
    expect verdict.off_share is none and (verdict.ideal().to_float() - ideals[i]).abs() < 1e-9
    expect verdict.counts().all(count => (F64(count) - ideals[i]).abs() < 1.0 - 1e-9)
  }
}

fn restock(edit branch: Branch) {
  branch.stock = plenty
  for edit part in branch.parts { restock(edit part) }
}

fn plain_ideals(branch: Branch, ideal: F64) -> List<F64> {
  whole = F64(branch.parts.sum(part => part.weight.units))
  [ideal]
    + branch.parts.flat_map(part => plain_ideals(part, ideal * F64(part.weight.units) / whole))
}

test "a reason names the nearest branches that ran out" (seed: u32) {
  exam = ordinary_exam(seed)
  verdicts = review(exam.outline, exam.paper) else panic("a drawn exam has enough questions")
  for verdict in verdicts {
    some(:covers_for(others)) = verdict.off_share else continue
    expect others.map(it => it.branch.id) == plain_causes(verdict.branch().id, verdicts)
  }
}

// A branch's siblings that ran out, and then its parent's causes if that's a whole question over.
fn plain_causes(id: Id, verdicts: [Verdict]) -> List<Id> {
  parent = verdicts.first_where(it => it.branch().parts.any(part => part.id == id)) else return []
  siblings = verdicts.filter(it => parent.branch().parts.any(part => part.id == it.branch().id))
  ran_out = siblings.filter(it => it.quota.total == it.quota.supply and surplus(it) < 0)
  is_parent_over = surplus(parent) >= parent.quota.ideal.bottom
  ran_out.map(it => it.branch().id)
    + if is_parent_over { plain_causes(parent.branch().id, verdicts) } else { [] }
}

// How far its counts are over its ideal, in the fractions of a question that the ideal is in.
fn surplus(verdict: Verdict) -> i128 {
  verdict.counts().sum() * verdict.quota.ideal.bottom - verdict.quota.ideal.top
}
