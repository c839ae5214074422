import ./drawn { ordinary_variants, small_exam }
import ./mix { Mix }
import ./samples { Sketch, group, guaranteed, outline_of, topic }

fn totals(quota: Quota) -> List<Size> { quota.parts.map(part => part.total) }

fn quota_for(parts: List<Branch>, paper: Paper) -> Quota {
  Quota.of(outline_of(parts), paper) else panic("there are enough questions")
}

test "a topic is rounded from its own ideal, and not from its subject's count" {
  // The subject's 5.5 is rounded to 6. Sharing 6 by weight would give 5.67 and 0.33, and so 6
  // and 0. The true ideals are 5.2 and 0.3.
  subject = group("S", 55, [topic("A", 52), topic("B", 3)])
  quota = quota_for([subject, topic("C", 45)], Paper { length: 10, versions: 1 })
  expect totals(quota) == [6, 4] and totals(quota.parts[0]) == [5, 1]
  expect quota.parts[0].parts[0].ideal.to_float() == 5.2
}

test "weights that don't add up to 100 are scaled" {
  quota = quota_for([topic("A", 10), topic("B", 30)], Paper { length: 8, versions: 1 })
  expect totals(quota) == [2, 6]
}

test "a shortage stays inside its subject while it can" {
  subject = group("S", 50, [topic("A", 50, stock: Mix { hard: 1 }), topic("B", 50)])
  quota = quota_for([subject, topic("C", 50)], Paper { length: 20, versions: 1 })
  expect totals(quota) == [10, 10] and totals(quota.parts[0]) == [1, 9]
}

test "there is no quota when the questions can't fill the versions" {
  outline = outline_of([topic("A", 100, stock: Mix { easy: 4, medium: 4, hard: 4 })])
  expect Quota.of(outline, Paper { length: 6, versions: 2 }) is not none
  expect Quota.of(outline, Paper { length: 13, versions: 1 }) is none
  expect Quota.of(outline, Paper { length: 12, versions: 2 }) is none
  expect Quota.of(outline, Paper { length: 12, versions: 2, reuses_questions: true }) is not none
  expect Quota.of(outline_of([]), Paper {}) is none
}

test "a topic's least raises its subject, and a topic's most can hold it down" {
  paper = Paper { length: 10, versions: 2 }
  raised = group("S", 20, [guaranteed(topic("A", 50), least: 4), topic("B", 50)])
  quota = quota_for([raised, topic("C", 80)], paper)
  expect totals(quota) == [8, 12] and totals(quota.parts[0]) == [8, 0]

  held =
    group("S", 80, [guaranteed(topic("A", 50), most: 1), topic("B", 50, stock: Mix { hard: 3 })])
  expect totals(quota_for([held, topic("C", 20)], paper)) == [5, 15]
}

test "a topic needs one question in all the versions together, and so does a bare subject" {
  small = group("S", 1, [topic("A", 98), topic("B", 1), topic("C", 1)])
  parts: List<Branch> = [topic("Big", 98), small, topic("Bare", 1)]
  quota = quota_for(parts, Paper { length: 10, versions: 4, asks_every_topic: true })
  expect totals(quota) == [36, 3, 1] and totals(quota.parts[1]) == [1, 1, 1]
}

test "a turn isn't added to a least" {
  parts: List<Branch> = [
    topic("Big", 98),
    guaranteed(topic("One", 1), least: 1),
    guaranteed(topic("Nought", 1), least: 0),
  ]
  expect totals(quota_for(parts, Paper { length: 10, versions: 2, asks_every_topic: true }))
    == [17, 2, 1]
}

test "there's a quota just when some choice of counts would do" (sketch: Sketch, seed: u32) {
  exam = small_exam(sketch, seed, asks_every_topic: each(false, true))
  expect (Quota.of(exam.outline, exam.paper) is not none)
    == possible_totals(exam.outline, exam.paper).has(exam.paper.places())
}

// Every total that a branch could have, found by trying them all.
pub fn possible_totals(branch: Branch, paper: Paper) -> List<Int> {
  var sums: List<Int> = if branch.parts.is_empty() {
    List
      .filled_by(plain_bank(branch, paper) + 1, it => it)
      .filter(total => total > 0 or not paper.asks_every_topic)
  } else {
    [0]
  }

  for part in branch.parts {
    choices = possible_totals(part, paper)
    found = Set.of(sums.flat_map(sum => choices.map(choice => sum + choice)))
    sums = []
    for sum in found { sums.push(sum) }
  }

  (least, most) = (branch.guarantee.least else 0, branch.guarantee.most else 1_000_000)
  sums.filter(sum => least * paper.versions <= sum <= most * paper.versions)
}

fn plain_bank(topic: Branch, paper: Paper) -> Int {
  topic.stock.total() * if paper.reuses_questions { paper.versions } else { 1 }
}

test "the totals are those that the rule gives, a question at a time" (seed: u32) {
  set_time_limit(120s)
  for exam in ordinary_variants(seed) {
    quota = Quota.of(exam.outline, exam.paper) else panic("a drawn exam can be filled")
    places = exam.paper.length * exam.paper.versions
    expect all_totals(quota) == plain_totals(exam.outline, exam.paper, places, places, 1)
  }
}

fn all_totals(quota: Quota) -> List<Int> {
  [Int(quota.total)] + quota.parts.flat_map(part => all_totals(part))
}

// The branch's ideal is `top` over `bottom`.
fn plain_totals(branch: Branch, paper: Paper, total: Int, top: i128, bottom: i128) -> List<Int> {
  if branch.parts.is_empty() { return [total] }
  unit = bottom * branch.parts.sum(part => part.weight.units)
  tops = branch.parts.map(part => top * part.weight.units)
  rooms = branch.parts.map(part => plain_room(part, paper))
  var counts = branch.parts.map(part => plain_need(part, paper))
  while counts.sum() < total {
    open = List.filled_by(counts.size, i => i).filter(i => counts[i] < rooms[i])
    next = open.min_by(i => (counts[i] * unit - tops[i], i)) else panic("there's room")
    counts[next] += 1
  }

  var found: List<Int> = [total]
  for i, part in branch.parts {
    found.append(plain_totals(part, paper, counts[i], tops[i], unit))
  }

  found
}

pub fn plain_need(branch: Branch, paper: Paper) -> Int {
  own = (branch.guarantee.least else 0) * paper.versions
  if branch.parts.is_empty() and paper.asks_every_topic { return max(own, 1) }
  max(own, branch.parts.sum(part => plain_need(part, paper)))
}

pub fn plain_room(branch: Branch, paper: Paper) -> Int {
  own = (branch.guarantee.most else 1_000_000) * paper.versions
  if branch.parts.is_empty() { return min(own, plain_bank(branch, paper)) }
  min(own, branch.parts.sum(part => plain_room(part, paper)))
}
