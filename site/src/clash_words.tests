import ./rules/clashes { clashes_in }
import ./rules/exam { Exam }
import ./rules/mix { Mix }
import ./rules/outline { Branch }
import ./rules/paper { Paper }
import ./rules/samples { group, guaranteed, outline_of, topic }

const apart = Paper { length: 10, versions: 3 }
const sharing = Paper { ..apart, reuses_questions: true }

fn said(parts: List<Branch>, paper: Paper) -> List<Text> {
  clashes = clashes_in(Exam { outline: outline_of(parts), paper })
  clashes.map(clash => "{clash_title(clash)}: {clash_detail(clash)}")
}

fn capped_and_scarce() -> List<Branch> {
  [guaranteed(topic("A", 50), most: 2), topic("B", 50, stock: Mix { easy: 4 })]
}

test "a question that's shared is counted once in what a least takes" {
  parts: List<Branch> = [
    guaranteed(topic("A", 50, stock: Mix { easy: 4 }), least: 5),
    topic("B", 50),
  ]
  expect said(parts, apart)
    == ["A: Its least of 5 in each version takes 15 questions, where it has 4 in the bank."]
  expect said(parts, sharing)
    == ["A: Its least of 5 in each version takes 5 questions, where it has 4 in the bank."]
}

test "a subject's room is traced to its topics' mosts and banks" {
  parts: List<Branch> = [guaranteed(group("S", 50, capped_and_scarce()), least: 7), topic("C", 50)]
  expect said(parts, apart) == [
    "S: Its least of 7 in each version takes 21 questions, where its topics have room for 10. That comes from A (at most 2 in each version) and B (4 in the bank).",
  ]
  expect said(parts, sharing) == [
    "S: Its least of 7 in each version takes 7 questions, where its topics have room for 6. That comes from A (at most 2) and B (4 in the bank).",
  ]
}

test "the whole paper's room is given for all the versions if they divide a bank" {
  expect said(capped_and_scarce(), apart) == [
    "The whole paper: Its subjects have room for 10 of its 30 questions in all the versions together. That comes from A (at most 2 in each version) and B (4 in the bank).",
  ]
  expect said([guaranteed(topic("A", 100), most: 9)], apart) == [
    "The whole paper: Its subjects have room for 9 of its 10 questions in each version. That comes from A (at most 9).",
  ]
}

test "a need is traced to the leasts that it's the sum of" {
  inner = [guaranteed(topic("A", 50), least: 6), topic("None", 50)]
  parts: List<Branch> = [group("S", 50, inner), guaranteed(group("T", 50, inner), least: 7)]
  expect said(parts, apart) == [
    "The whole paper: Its subjects need 13 in each version, where the paper has 10. That comes from A (at least 6) and T (at least 7).",
  ]
}

test "each innermost clash is named, and none that holds one" {
  bare = guaranteed(topic("Bare", 50, stock: Mix {}), least: 11)
  parts: List<Branch> = [guaranteed(group("S", 50, [bare]), most: 1), bare, topic("C", 1)]
  expect said(parts, apart).map(it => it.cut(':').0) == ["Bare", "Bare"]
}

const asking = Paper { ..apart, asks_every_topic: true }

test "a topic that can't have its turn is told what stops it" {
  parts: List<Branch> = [
    topic("Bare", 10, stock: Mix {}),
    guaranteed(topic("Barred", 10), most: 0),
    guaranteed(topic("Both", 10, stock: Mix {}), least: 0, most: 0),
    topic("Rest", 70),
  ]
  expect said(parts, apart).is_empty()
  expect said(parts, asking) == [
    "Bare: “Ask every topic” takes 1 question, where it has 0 in the bank.",
    "Barred: “Ask every topic” takes 1 question, where its most is 0.",
    "Both: “Ask every topic” takes 1 question, where it has 0 in the bank and its most is 0.",
  ]
}

test "turns are counted in all the versions together, whether or not those share questions" {
  inner = [guaranteed(topic("A", 50), least: 1), topic("B", 25), topic("C", 25)]
  parts: List<Branch> = [guaranteed(group("S", 50, inner), most: 1), topic("D", 50)]
  expect said(parts, Paper { ..asking, reuses_questions: each(false, true) }) == [
    "S: Its topics need 5 in all the versions together, where its most of 1 in each version allows 3. That comes from A (at least 1 in each version) and “Ask every topic” (1 each for B and C).",
  ]
  expect said(parts, Paper { ..asking, versions: 1 }) == [
    "S: Its topics need 3 in each version, where its most is 1. That comes from A (at least 1) and “Ask every topic” (1 each for B and C).",
  ]
}

test "the whole paper clashes if it has no place left for a turn" {
  expect said([guaranteed(topic("A", 50), least: 10), topic("B", 50)], asking) == [
    "The whole paper: Its subjects need 31 in all the versions together, where 3 versions of 10 have 30. That comes from A (at least 10 in each version) and “Ask every topic” (1 for B).",
  ]
  expect said(List.filled(30, topic("T", 1)), asking).is_empty()
  expect said(List.filled(31, topic("T", 1)), asking).size == 1
}

test "an exam with no subjects has no topic to ask" { expect said([], asking).is_empty() }
