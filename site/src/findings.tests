import ./rules/drawn { ordinary_exam }
import ./rules/exam { Exam }
import ./rules/lines { lines_of }
import ./rules/mix { Mix }
import ./rules/outline { Branch, Weight }
import ./rules/samples { Few, Small, group, guaranteed, outline_of, topic }

fn said(kind: Kind, parts: List<Branch>, paper: Paper) -> List<Text> {
  found = findings_in(lines_of(Exam { outline: outline_of(parts), paper }), paper)
  found.filter(it => it.kind == kind).map(it => "{it.title}: {it.detail}")
}

test "a mix that the bank can't give is explained" {
  parts: List<Branch> = [topic("A", 100, stock: Mix { easy: 6, medium: 99, hard: 1 })]
  expect said(:off_mix, parts, Paper { length: 10, versions: 2 }) == [
    "The whole paper: A version has 6–7 medium in place of 5 and 0–1 hard in place of 2. The topics' weights come first, and in all the versions together, the closest that their questions allow is 6 easy, 13 medium, 1 hard.",
  ]
}

// Every version could have 4 easy, 5 medium and 1 hard, which is closer than 5, 4 and 1. The totals
// of 16, 20 and 4 would then be further off.
test "the mix is called the closest only for all the versions together" {
  parts: List<Branch> = [topic("A", 100, stock: Mix { easy: 99, medium: 99, hard: 4 })]
  mix = Mix { easy: 39, medium: 41, hard: 20 }
  expect said(:off_mix, parts, Paper { length: 10, versions: 4, mix }) == [
    "The whole paper: A version has 4–5 easy in place of 3.9. The topics' weights come first, and in all the versions together, the closest that their questions allow is 18 easy, 18 medium, 4 hard.",
  ]
}

test "a mix that a guarantee spoils isn't put down to the weights alone" {
  (hard, rest) = (topic("Hard", 20, stock: Mix { hard: 9 }), topic("Rest", 80))
  paper = Paper { length: 10, versions: 1 }
  expect said(:off_mix, [hard, rest], paper).is_empty()
  expect said(:off_mix, [guaranteed(hard, least: 6), rest], paper)[0]
    .contains("6 hard in place of 2. The topics' guarantees and weights come first")
}

test "a mix that the turns spoil isn't put down to the weights alone" {
  parts = [topic("Rest", 95)] + List.filled(5, topic("Hard", 1, stock: Mix { hard: 1 }))
  paper = Paper { length: 10, versions: 1 }
  expect said(:off_mix, parts, paper).is_empty()
  expect said(:off_mix, parts, Paper { ..paper, asks_every_topic: true })[0]
    .contains("5 hard in place of 2. “Ask every topic” and the topics' weights come first")
}

test "a mix that's within one question isn't mentioned" {
  parts: List<Branch> = [topic("A", 100, stock: Mix { easy: 6, medium: 99, hard: 2 })]
  expect said(:off_mix, parts, Paper { length: 10, versions: 2 }).is_empty()
}

test "a topic that's never asked is told why" {
  parts: List<Branch> = [topic("A", 94), topic("Tiny", 1), topic("Bare", 5, stock: Mix {})]
  expect said(:never_asked, parts, Paper { length: 10, versions: 1 }) == [
    "Tiny: Its ideal in all the versions together is 0.1 of a question, so it doesn't get a turn.",
    "Bare: It has no questions available.",
  ]
}

test "a topic that's never asked is given its ideal in all the versions together" {
  parts: List<Branch> = [topic("A", 99), topic("Tiny", 1)]
  expect said(:never_asked, parts, Paper { length: 10, versions: 3 }) == [
    "Tiny: Its ideal in all the versions together is 0.3 of a question, so it doesn't get a turn.",
  ]
}

test "an empty topic that's off its share is mentioned only once" {
  parts: List<Branch> = [topic("A", 80), topic("Bare", 20, stock: Mix {})]
  paper = Paper { length: 10, versions: 3 }
  expect said(:off_share, parts, paper).size == 2 and said(:never_asked, parts, paper).is_empty()
}

test "a subject that ran out counts the questions of all its topics" {
  scarce: List<Branch> = [
    topic("A", 50, stock: Mix { easy: 1, hard: 2 }),
    topic("B", 50, stock: Mix { medium: 4 }),
  ]
  parts: List<Branch> = [group("S", 55, scarce), topic("C", 45)]
  expect said(:off_share, parts, Paper { length: 10, versions: 2 })[0]
    == "S: It gets 3–4 questions, where its ideal is 5.5. It has used all it has, which is 7, and its full share takes 11."
}

test "shared questions are counted once in what a full share takes" {
  parts: List<Branch> = [topic("A", 45, stock: Mix { easy: 2 }), topic("B", 55)]
  expect said(:off_share, parts, Paper { length: 10, versions: 3, reuses_questions: true }) == [
    "A: It gets 2 questions, where its ideal is 4.5. It has used all it has, which is 2, and its full share takes 5.",
    "B: It gets 8 questions, where its ideal is 5.5. It makes up for A, which ran out of questions.",
  ]
}

test "an ideal that's nearly whole isn't given as whole in a reason" {
  (nearly, bare) = (topic("A", 39.98), topic("B", 20.02, stock: Mix { easy: 1 }))
  expect said(:off_share, [nearly, bare, topic("C", 40)], Paper { length: 10, versions: 1 })[0]
    == "B: It gets 1 question, where its ideal is just over 2. It has used all it has, which is 1, and its full share takes 3."

  empty = topic("B", 20, stock: Mix {})
  expect said(:off_share, [nearly, empty, topic("C", 40.02)], Paper { length: 10, versions: 1 })[0]
    == "A: It gets 5 questions, where its ideal is just under 4. It makes up for B, which ran out of questions."
}

test "a small figure in a reason isn't given as nothing" {
  expect said(:never_asked, [topic("A", 99.99), topic("B", 0.01)], Paper { versions: 1 }) == [
    "B: Its ideal in all the versions together is under 0.01 of a question, so it doesn't get a turn.",
  ]

  parts: List<Branch> = [Branch { ..topic("A", 80), is_reported: true }, topic("B", 20)]
  (length, moves) = each((100, "1 point"), (300, "under 1 point"))
  expect said(:thin, parts, Paper { length, score_minimum: 300 })[0]
    .ends_with("one answer moves it by {moves} in 100.")
}

type Nudge = Int where -9 <= it <= 9

test "a reader can tell from a reason's own figures why it's flagged" (
  tenths: Few,
  nudge: Nudge,
  stock: Few,
  length: Small,
) {
  // The ideals are at or near whole numbers, where two places say least.
  weight = Weight.units(max(tenths * 1000 + nudge, 1))
  parts: List<Branch> = [
    topic("Scarce", 20, stock: Mix { easy: stock }),
    topic("Rest", Weight.units(8000 - weight.units)),
    topic("Near", weight),
  ]
  paper = Paper { length, versions: 1 }
  for reason in said(:off_share, parts, paper) {
    (count, ideal) = (figure_in(reason, "gets ", " question"), figure_in(reason, "ideal is ", ". "))
    expect (count - ideal).abs() > 1.0
  }

  for reason in said(:never_asked, parts, paper).filter(it => it.contains("ideal")) {
    expect 0.0 < figure_in(reason, "together is ", " of a question") < 1.0
  }
}

// The number that a reader would take from the words between two others.
fn figure_in(sentence: Str, from: Str, to: Str) -> F64 {
  words = (sentence.cut_text(from).1 else panic("it has no figure")).cut_text(to).0
  number = words.split(' ').list().last()?.to_float() else panic("it ends in a number")
  number
    + if words.contains("over") { 0.001 } else if words.contains("under") { -0.001 } else { 0.0 }
}

test "a long list of empty topics is shortened" {
  parts = [topic("Full", 50)] + List.filled(5, topic("E", 10, stock: Mix {}))
  expect said(:off_share, parts, Paper { length: 20, versions: 1 })[..2] == [
    "Full: It gets 20 questions, where its ideal is 10. It makes up for E, E, E and 2 others, which ran out of questions.",
    "E: It gets 0 questions, where its ideal is 2. It has none available, and its full share takes 2.",
  ]
}

test "weights may add up to 100 or to their parent's, and are mentioned otherwise" {
  parts: List<Branch> = [
    group("Of the paper", 30, [topic("A", 10), topic("B", 20)]),
    group("Short", 70, [topic("C", 45), topic("D", 47.5)]),
  ]
  expect said(:weights, parts, Paper {})
    == ["Short: Its topics' weights add up to 92.5%, so they're taken in proportion."]
}

test "the mix is mentioned just when a version is over one question from it" (seed: u32) {
  exam = ordinary_exam(seed)
  (lines, paper) = (lines_of(exam), exam.paper)
  mentions = findings_in(lines, paper).filter(it => it.kind == :off_mix)
  expect mentions.size <= 1 and mentions.all(it => it.branch == exam.outline.id)
  for difficulty in Difficulty.all {
    ideal = F64(paper.length * paper.mix.at(difficulty)) / 100.0
    is_off = lines[0].versions().any(mix => (F64(mix.at(difficulty)) - ideal).abs() > 1.001)
    expect mentions.any(it => it.detail.contains("{difficulty.name} in place of")) == is_off
  }
}

// The tests of allocating show that no total is closer. Nothing shows that of a single version.
test "the mix that's called the closest is the versions' total" (seed: u32) {
  exam = ordinary_exam(seed)
  lines = lines_of(exam)
  (easy, medium, hard) = (
    lines[0].versions().sum(mix => mix.easy),
    lines[0].versions().sum(mix => mix.medium),
    lines[0].versions().sum(mix => mix.hard),
  )
  for finding in findings_in(lines, exam.paper).filter(it => it.kind == :off_mix) {
    expect finding.detail.ends_with(" is {easy} easy, {medium} medium, {hard} hard.")
  }
}
