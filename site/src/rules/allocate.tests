import random
import ./drawn { large_exam, ordinary_exam }
import ./exam { Exam }
import ./guarantee { Guarantee }
import ./mix { Difficulty, Mix, add_up }
import ./samples { Sketch, group, outline_of, topic }

fn plan_for(parts: List<Branch>, paper: Paper) -> Plan {
  allocate(outline_of(parts), paper) else panic("there are enough questions")
}

fn counts(plan: Plan) -> List<Size> { plan.versions.map(mix => mix.total()) }

test "topics that are worth half a question rotate" {
  plan =
    plan_for([topic("Big", 90), topic("X", 5), topic("Y", 5)], Paper { length: 10, versions: 4 })
  expect counts(plan) == [10, 10, 10, 10] and counts(plan.parts[0]) == [9, 9, 9, 9]
  (x, y) = (counts(plan.parts[1]), counts(plan.parts[2]))
  expect x.sorted() == [0, 0, 1, 1] and y == x.map(count => 1 - count)
}

test "the small topics of different subjects aren't all in one version" {
  subject = group("S", 25, [topic("Big", 95), topic("Small", 5)])
  plan = plan_for(List.filled(4, subject), Paper { length: 40, versions: 2 })
  expect rotating_in(plan) == [2, 2]
}

// How many of the topics that are too small for every version each version asks.
fn rotating_in(plan: Plan) -> List<Int> {
  own = counts(plan)
  if plan.parts.is_empty() {
    return own.map(count => if own.has(0) { Int(count) } else { 0 })
  }

  inside = plan.parts.map(part => rotating_in(part))
  List.filled_by(own.size, version => inside.sum(part => part[version]))
}

fn gap_in_rotation(outline: Branch, paper: Paper) -> Int {
  asked = rotating_in(allocate(outline, paper) else panic("there are enough questions")).sorted()
  asked[asked.size - 1] - asked[0]
}

test "with one difficulty, no version asks two more small topics than another" (seed: u32) {
  exam = ordinary_exam(seed)
  var outline = copy exam.outline
  for id in exam.outline.ids() {
    outline.change(id, branch => branch.stock = Mix { medium: branch.stock.total() })
  }

  expect gap_in_rotation(outline, exam.paper) <= 1
}

// Versions have to be equally hard too, which can keep two small topics together.
test "with three difficulties, a version seldom asks two more small topics than another" {
  gaps = List.filled_by(500, seed => {
    exam = ordinary_exam(u32(seed))
    gap_in_rotation(exam.outline, exam.paper)
  })

  expect gaps.count(gap => gap > 1) <= 15 and gaps.all(gap => gap <= 2)
}

test "a topic's questions follow the paper's mix" {
  plan = plan_for([topic("A", 100)], Paper { length: 10, versions: 2 })
  expect plan.versions == List.filled(2, Mix { easy: 3, medium: 5, hard: 2 })
}

test "a question is in one version only, unless questions are reused" {
  parts: List<Branch> = [topic("Scarce", 50, stock: Mix { hard: 2 }), topic("B", 50)]
  fresh = plan_for(parts, Paper { length: 8, versions: 2 })
  expect fresh.parts[0].versions == List.filled(2, Mix { hard: 1 })
  reused = plan_for(parts, Paper { length: 8, versions: 2, reuses_questions: true })
  expect reused.parts[0].versions == List.filled(2, Mix { hard: 2 })
}

test "many one-question topics don't all round to medium" {
  plan = plan_for(List.filled(10, topic("T", 10)), Paper { length: 10, versions: 1 })
  expect plan.versions == [Mix { easy: 3, medium: 5, hard: 2 }]
}

test "a chain of two swaps reaches a mix that one swap can't" {
  // Only A has easy questions, and only B has hard ones.
  parts: List<Branch> = [
    topic("A", 50, stock: Mix { easy: 9, medium: 9 }),
    topic("B", 50, stock: Mix { medium: 9, hard: 9 }),
  ]
  mix = Mix { easy: 10, medium: 40, hard: 50 }
  plan = plan_for(parts, Paper { length: 10, versions: 1, mix })
  expect plan.parts.map(part => part.versions[0]) == [Mix { easy: 1, medium: 4 }, Mix { hard: 5 }]
}

test "each subject keeps the mix, and not just the whole paper" {
  subject = group("S", 50, List.filled(10, topic("T", 10)))
  plan = plan_for([subject, subject], Paper { length: 20, versions: 1 })
  expect plan.parts.map(part => part.versions[0])
    == List.filled(2, Mix { easy: 3, medium: 5, hard: 2 })
}

test "one version doesn't get all the hard topics" {
  (easy, hard) = (topic("E", 25, stock: Mix { easy: 1 }), topic("H", 25, stock: Mix { hard: 1 }))
  plan = plan_for([easy, hard, easy, hard], Paper { length: 2, versions: 2 })
  expect plan.versions == List.filled(2, Mix { easy: 1, hard: 1 })
}

test "counts that break a rule are refused" {
  parts: List<Branch> = [topic("A", 50, stock: Mix { easy: 1, hard: 9 }), topic("B", 50)]
  plan = plan_for(parts, Paper { length: 2, versions: 2 })
  (one_easy, one_hard) = (Mix { easy: 1 }, Mix { hard: 1 })
  expect accepts(plan, [[one_easy, one_hard], [one_hard, one_easy]])
  expect not accepts(plan, [[one_easy, one_easy], [one_hard, one_hard]])
  expect not accepts(plan, [[Mix { hard: 2 }, Mix {}], [Mix {}, Mix { hard: 2 }]])
  expect not accepts(plan, [[one_easy, one_hard]])
}

test "counts that are even, but don't add up to their quota, are refused" {
  plan = plan_for([topic("A", 5), topic("B", 7)], Paper { length: 3, versions: 4 })
  expect plan.parts.map(part => part.quota.total) == [5, 7]
  (one, two) = (Mix { easy: 1 }, Mix { easy: 2 })
  expect accepts(plan, [[two, one, one, one], [one, two, two, two]])
  expect not accepts(plan, [[one, one, one, one], [two, two, two, two]])
}

fn accepts(plan: Plan, topics: List<List<Mix>>) -> Bool {
  var next: Size = 0
  plan.rearranged(topics, edit next) is not none
}

test "versions are within one question at each difficulty of each branch" (sketch: Sketch) {
  plan = allocate(sketch.outline(), sketch.paper()) else return
  expect with_balanced_difficulty(Plan.dealt_from(plan.quota, 0)) is not none
  expect_even(plan)
}

fn expect_even(plan: Plan) {
  expect add_up(plan.versions).total() == plan.quota.total
  for difficulty in Difficulty.all {
    each_version = plan.versions.map(mix => mix.at(difficulty)).sorted()
    expect each_version[each_version.size - 1] - each_version[0] <= 1
  }

  for part in plan.parts { expect_even(part) }
}

test "no other choice of difficulties is closer to the mix" (sketch: Sketch) {
  paper = sketch.paper()
  plan = allocate(sketch.outline(), paper) else return
  best = possible_mixes(plan.quota).map(mix => distance(mix, paper.mix)).min()
  expect best == distance(add_up(plan.versions), paper.mix)
}

fn distance(mix: Mix, percents: Mix) -> Int {
  Difficulty.all.sum(it => (Int(mix.at(it)) * 100 - mix.total() * percents.at(it)).pow(2))
}

// Every mix that a branch's quota could have, found by trying them all.
fn possible_mixes(quota: Quota) -> List<Mix> {
  if quota.parts.is_empty() { return possible_topic_mixes(quota) }
  var mixes: List<Mix> = [Mix {}]
  for part in quota.parts {
    choices = possible_mixes(part)
    var sums = Set<Mix>()
    for mix in mixes {
      for choice in choices { _ = sums.add(add_up([mix, choice])) }
    }

    mixes = []
    for sum in sums { mixes.push(sum) }
  }

  mixes
}

fn possible_topic_mixes(quota: Quota) -> List<Mix> {
  uses = if quota.paper.reuses_questions { quota.paper.versions } else { 1 }
  stock = quota.branch.stock
  var mixes = List<Mix>()
  for easy in 0..=min(quota.total, stock.easy * uses) {
    for medium in 0..=min(quota.total - easy, stock.medium * uses) {
      hard = quota.total - easy - medium
      if hard <= stock.hard * uses { mixes.push(Mix { easy, medium, hard }) }
    }
  }

  mixes
}

test "an exam of an ordinary size is balanced" (seed: u32) {
  set_time_limit(120s)
  expect_balanced(ordinary_exam(seed))
}

test "an exam at the limits is balanced" (seed: u32) {
  set_time_limit(120s)
  expect_balanced(large_exam(seed))
}

test "an exam with guarantees is balanced, and every version keeps them" (seed: u32) {
  set_time_limit(120s)
  exam = ordinary_exam(seed, has_guarantees: true)
  expect_balanced(exam)
  for plan in plans_in(exam) {
    guarantee = plan.quota.branch.guarantee
    expect counts(plan).all(count => (guarantee.least else 0) <= count <= (guarantee.most else 300))
  }
}

test "an exam at the limits is balanced with guarantees" {
  set_time_limit(120s)
  expect_balanced(large_exam(each<u32>(1, 2, 3, 4), has_guarantees: true))
}

test "guarantees that are already met change no count" (seed: u32) {
  set_time_limit(120s)
  var rng = random.stream(seed, 3)
  for has_guarantees in [false, true] {
    exam = ordinary_exam(seed, has_guarantees: has_guarantees)
    before = plans_in(exam)
    var outline = copy exam.outline
    for plan in before[1..] {
      if not plan.quota.branch.guarantee.is_blank() or rng.chance(0.3) { continue }
      own = counts(plan).sorted()
      (least, most) = (max(own[0] - rng.below(2), 0), own[own.size - 1] + rng.below(2))
      outline.change(plan.quota.branch.id, it => it.guarantee = Guarantee { least, most })
    }

    expect plans_in(Exam { ..exam, outline }).map(it => it.versions)
      == before.map(it => it.versions)
  }
}

test "with the switch on, an exam is balanced and every topic is in some version" (seed: u32) {
  set_time_limit(120s)
  for has_guarantees in [false, true] {
    exam = ordinary_exam(seed, has_guarantees: has_guarantees, asks_every_topic: true)
    expect_balanced(exam)
    expect plans_in(exam).all(plan => counts(plan).any(count => count > 0))
  }
}

test "an exam at the limits is balanced with the switch on" {
  set_time_limit(120s)
  expect_balanced(large_exam(each<u32>(1, 2, 3, 4), asks_every_topic: true))
}

test "if every topic is asked already, the switch changes no count" (seed: u32) {
  set_time_limit(120s)
  for has_guarantees in [false, true] {
    exam = without_unasked(ordinary_exam(seed, has_guarantees: has_guarantees))
    asking = Exam { ..exam, paper: Paper { ..exam.paper, asks_every_topic: true } }
    expect plans_in(asking).map(it => it.versions) == plans_in(exam).map(it => it.versions)
  }
}

// Dropping a branch changes the others' ideals, so this goes on until all that are left are asked.
fn without_unasked(take exam: Exam) -> Exam {
  unasked = plans_in(exam).filter(plan => plan.quota.total == 0).map(plan => plan.quota.branch.id)
  if unasked.is_empty() { return exam }
  var outline = copy exam.outline
  for id in exam.outline.ids() {
    outline.change(id, branch => branch.parts.retain(part => not unasked.has(part.id)))
  }

  without_unasked(Exam { ..exam, outline })
}

// Each branch's plan, in reading order.
fn plans_in(exam: Exam) -> List<Plan> {
  plans_from(allocate(exam.outline, exam.paper) else panic("it can be filled"))
}

fn plans_from(plan: Plan) -> List<Plan> { [plan] + plan.parts.flat_map(part => plans_from(part)) }

fn expect_balanced(exam: Exam) {
  quota = Quota.of(exam.outline, exam.paper) else panic("a drawn exam has enough questions")
  balanced = with_balanced_difficulty(Plan.dealt_from(quota, 0))
  plan = balanced else panic("the balanced plan was refused")
  expect_even(plan)

  // The distance is convex, so the mix is the closest if none that's one swap away is closer.
  mix = add_up(plan.versions)
  for from in Difficulty.all {
    for to in Difficulty.all {
      if from == to or mix.at(from) == 0 { continue }
      var swapped = copy mix
      swapped.at(from) -= 1
      swapped.at(to) += 1
      expect not is_possible(swapped, quota)
        or distance(swapped, exam.paper.mix) >= distance(mix, exam.paper.mix)
    }
  }
}

// By Hall's theorem, a mix with the right total can be had unless it asks for more of some one or
// two difficulties than the topics can give.
fn is_possible(mix: Mix, quota: Quota) -> Bool {
  Difficulty.all.all(it => {
    others = Difficulty.all.filter(other => other != it)
    mix.at(it) <= most_of([it], quota) and mix.total() - mix.at(it) <= most_of(others, quota)
  })
}

fn most_of(difficulties: [Difficulty], quota: Quota) -> Int {
  if not quota.parts.is_empty() { return quota.parts.sum(part => most_of(difficulties, part)) }
  uses = if quota.paper.reuses_questions { quota.paper.versions } else { 1 }
  min(quota.total, uses * difficulties.sum(it => quota.branch.stock.at(it)))
}

test "Hall's theorem allows just the mixes that trying them all finds" (sketch: Sketch) {
  quota = Quota.of(sketch.outline(), sketch.paper()) else return
  found = Set.of(possible_mixes(quota))
  for easy in 0..=quota.total {
    for medium in 0..=quota.total - easy {
      mix = Mix { easy, medium, hard: quota.total - easy - medium }
      expect is_possible(mix, quota) == found.has(mix)
    }
  }
}
