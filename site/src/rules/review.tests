import ./drawn { ordinary_exam, ordinary_variants }
import ./outline { Id }
import ./room { Limit }
import ./samples { Sketch, group, outline_of, plenty, topic }

// A line such as "B covers for A" for each branch that's off its share.
fn flags(parts: List<Branch>, paper: Paper) -> List<Text> {
  verdicts = review(outline_of(parts), paper) else panic("there are enough questions")
  verdicts.filter(verdict => verdict.is_off_share).map(verdict => {
    expect verdict.causes.all(cause => cause.limit == :bank)
    (name, names) = (verdict.branch().name, verdict.causes.map(it => it.quota.branch.name))
    if names == [name] { "{name} ran out" } else { "{name} covers for {names.join(", ")}" }
  })
}

const one_paper = Paper { length: 20, versions: 1 }

test "exactly one question from the ideal isn't flagged, and any more is" {
  expect flags([topic("A", 50, stock: Mix { easy: 9 }), topic("B", 50)], one_paper).is_empty()
  expect flags([topic("A", 50.01, stock: Mix { easy: 9 }), topic("B", 50)], one_paper)
    == ["A ran out", "B covers for A"]
}

test "thirds are exact" {
  // A's ideal is 20 × 1/3 × 3/5, which is 4 questions and not a hair more, so 3 isn't flagged.
  // B gets the other 4 of the subject's 7, where its ideal is 2.67.
  subject = group("S", 10, [topic("A", 30, stock: Mix { easy: 3 }), topic("B", 20)])
  expect flags([subject, topic("C", 20)], one_paper) == ["B covers for A"]
}

test "a branch is flagged if only one version is off" {
  parts: List<Branch> = [topic("A", 50, stock: Mix { easy: 17 }), topic("B", 50)]
  expect flags(parts, Paper { length: 20, versions: 2 }) == ["A ran out", "B covers for A"]
}

test "a topic names the subject that its own subject makes up for" {
  parts: List<Branch> = [
    group("S", 50, [topic("A", 100, stock: Mix { easy: 2 })]),
    group("T", 50, [topic("B", 50), topic("C", 50)]),
  ]
  expect flags(parts, one_paper)
    == ["S ran out", "A ran out", "T covers for S", "B covers for S", "C covers for S"]
}

test "a score is thin by its worst version, and only if it's reported" {
  parts: List<Branch> = [
    Branch { ..topic("4.5", 22.5), is_reported: true },
    Branch { ..topic("5", 25), is_reported: true },
    topic("Unreported", 5),
    topic("Rest", 47.5),
  ]
  verdicts = review(outline_of(parts), Paper { length: 20, versions: 2 }) else panic("enough")
  expect verdicts.filter(it => it.is_thin).map(it => it.branch().name) == ["4.5"]
}

test "with plenty of questions, every count is its ideal rounded up or down" (sketch: Sketch) {
  var outline = sketch.outline()
  restock(edit outline)
  verdicts = review(outline, sketch.paper()) else panic("there are plenty")
  ideals = plain_ideals(outline, F64(sketch.length))
  expect verdicts.size == ideals.size
  for i, verdict in verdicts {
    expect not verdict.is_off_share and (verdict.ideal().to_float() - ideals[i]).abs() < 1e-9
    expect verdict.counts().all(count => (F64(count) - ideals[i]).abs() < 1.0 - 1e-9)
  }
}

fn restock(edit branch: Branch) {
  branch.stock = plenty
  for edit part in branch.parts { restock(edit part) }
}

fn plain_ideals(branch: Branch, ideal: F64) -> List<F64> {
  whole = F64(branch.parts.sum(part => part.weight.units))
  [ideal]
    + branch.parts.flat_map(part => plain_ideals(part, ideal * F64(part.weight.units) / whole))
}

test "a reason names the nearest branches that are responsible" (seed: u32) {
  set_time_limit(120s)
  for exam in ordinary_variants(seed) {
    verdicts = review(exam.outline, exam.paper) else panic("a drawn exam can be filled")
    for verdict in verdicts {
      expect verdict.causes.map(it => (it.quota.branch.id, it.limit))
        == plain_causes(verdict, verdicts)
    }
  }
}

test "without guarantees, a branch is under its share only if it ran out" (seed: u32) {
  exam = ordinary_exam(seed)
  verdicts = review(exam.outline, exam.paper) else panic("a drawn exam has enough questions")
  for verdict in verdicts.filter(it => it.is_off_share and surplus(it) < 0) {
    expect verdict.causes.map(it => (it.quota.branch.id, it.limit))
      == [(verdict.branch().id, :bank)]
  }
}

// A branch's own limits, or else the siblings that are stuck on the other side of their ideals, and
// then its parent's causes if that's a whole question out the same way.
fn plain_causes(verdict: Verdict, verdicts: [Verdict]) -> List<(Id, Limit)> {
  way = sign(surplus(verdict))
  own = stuck(verdict, way, verdicts)
  if not own.is_empty() or surplus(verdict).abs() < verdict.quota.ideal.bottom { return own }
  parent = verdicts.first_where(it => it.branch().parts.any(part => part.id == verdict.branch().id))
    else panic("the whole paper has its ideal")
  is_parent_out = surplus(parent) * way >= parent.quota.ideal.bottom
  parts_of(parent, verdicts).flat_map(sibling => stuck(sibling, -way, verdicts))
    + if is_parent_out { plain_causes(parent, verdicts) } else { [] }
}

// The limits that keep a branch above its ideal, if `way` is 1, or below it, if `way` is -1.
fn stuck(verdict: Verdict, way: Int, verdicts: [Verdict]) -> List<(Id, Limit)> {
  if way == 0 or sign(surplus(verdict)) != way or can_move(verdict, way, verdicts) { return [] }
  own = limits_reached(verdict, way).map(limit => (verdict.branch().id, limit))
  if not own.is_empty() { return own }
  parts_of(verdict, verdicts).flat_map(part => stuck(part, way, verdicts))
}

// Whether it could give up a question, if `way` is 1, or take one more, if `way` is -1.
fn can_move(verdict: Verdict, way: Int, verdicts: [Verdict]) -> Bool {
  if not limits_reached(verdict, way).is_empty() { return false }
  if verdict.branch().is_topic() { return way < 0 or verdict.counts().sum() > 0 }
  parts_of(verdict, verdicts).any(part => can_move(part, way, verdicts))
}

fn limits_reached(verdict: Verdict, way: Int) -> List<Limit> {
  (branch, counts) = (verdict.branch(), verdict.counts())
  uses = if verdict.quota.paper.reuses_questions { counts.size } else { 1 }
  Limit.all.filter(limit => match limit {
    :bank => way < 0 and counts.sum() == branch.total_stock().total() * uses
    :most => way < 0 and counts.all(count => branch.guarantee.most == count)
    :least => way > 0 and counts.all(count => branch.guarantee.least == count)
    :turn => way > 0
      and verdict.quota.paper.asks_every_topic
      and branch.is_topic()
      and counts.sum() == 1
      and (branch.guarantee.least else 0) == 0
  })
}

fn parts_of(parent: Verdict, verdicts: [Verdict]) -> List<Verdict> {
  verdicts.filter(it => parent.branch().parts.any(part => part.id == it.branch().id))
}

fn sign(number: i128) -> Int {
  if number < 0 { -1 } else if number > 0 { 1 } else { 0 }
}

// How far its counts are over its ideal, in the fractions of a question that the ideal is in.
fn surplus(verdict: Verdict) -> i128 {
  verdict.counts().sum() * verdict.quota.ideal.bottom - verdict.quota.ideal.top
}
