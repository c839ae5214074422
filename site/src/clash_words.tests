import ./rules/clashes { clashes_in }
import ./rules/exam { Exam }
import ./rules/mix { Mix }
import ./rules/outline { Branch }
import ./rules/paper { Paper }
import ./rules/samples { group, guaranteed, outline_of, topic }

const apart = Paper { length: 10, versions: 3 }
const sharing = Paper { ..apart, reuses_questions: true }

fn said(parts: List<Branch>, paper: Paper) -> List<Text> {
  clashes = clashes_in(Exam { outline: outline_of(parts), paper })
  clashes.map(clash => "{clash_title(clash)}: {clash_detail(clash)}")
}

fn capped_and_scarce() -> List<Branch> {
  [guaranteed(topic("A", 50), most: 2), topic("B", 50, stock: Mix { easy: 4 })]
}

test "a question that's shared is counted once in what a least takes" {
  parts: List<Branch> = [
    guaranteed(topic("A", 50, stock: Mix { easy: 4 }), least: 5),
    topic("B", 50),
  ]
  expect said(parts, apart)
    == ["A: Its least of 5 in each version takes 15 questions, where it has 4 in the bank."]
  expect said(parts, sharing)
    == ["A: Its least of 5 in each version takes 5 questions, where it has 4 in the bank."]
}

test "a subject's room is traced to its topics' mosts and banks" {
  parts: List<Branch> = [guaranteed(group("S", 50, capped_and_scarce()), least: 7), topic("C", 50)]
  expect said(parts, apart) == [
    "S: Its least of 7 in each version takes 21 questions, where its topics have room for 10. That comes from A (at most 2 in each version) and B (4 in the bank).",
  ]
  expect said(parts, sharing) == [
    "S: Its least of 7 in each version takes 7 questions, where its topics have room for 6. That comes from A (at most 2) and B (4 in the bank).",
  ]
}

test "the whole paper's room is given for all the versions if they divide a bank" {
  expect said(capped_and_scarce(), apart) == [
    "The whole paper: Its subjects have room for 10 of its 30 questions in all the versions together. That comes from A (at most 2 in each version) and B (4 in the bank).",
  ]
  expect said([guaranteed(topic("A", 100), most: 9)], apart) == [
    "The whole paper: Its subjects have room for 9 of its 10 questions in each version. That comes from A (at most 9).",
  ]
}

test "a need is traced to the leasts that it's the sum of" {
  inner = [guaranteed(topic("A", 50), least: 6), topic("None", 50)]
  parts: List<Branch> = [group("S", 50, inner), guaranteed(group("T", 50, inner), least: 7)]
  expect said(parts, apart) == [
    "The whole paper: Its subjects need 13 in each version, where the paper has 10. That comes from A (at least 6) and T (at least 7).",
  ]
}

test "each innermost clash is named, and none that holds one" {
  bare = guaranteed(topic("Bare", 50, stock: Mix {}), least: 11)
  parts: List<Branch> = [guaranteed(group("S", 50, [bare]), most: 1), bare, topic("C", 1)]
  expect said(parts, apart).map(it => it.cut(':').0) == ["Bare", "Bare"]
}
