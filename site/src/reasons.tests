import ./findings { Kind, findings_in }
import ./rules/drawn { ordinary_exam }
import ./rules/exam { Exam }
import ./rules/lines { lines_of }
import ./rules/mix { Mix }
import ./rules/outline { Branch }
import ./rules/paper { Paper }
import ./rules/samples { group, guaranteed, outline_of, topic }

// Each branch's reason, without the figures that come before it.
fn reasons(
  kind: Kind,
  parts: List<Branch>,
  versions: Int = 1,
  asks_every_topic: Bool = false,
) -> List<Text> {
  paper = Paper { length: 20, versions, asks_every_topic }
  found = findings_in(lines_of(Exam { outline: outline_of(parts), paper }), paper)
  found.filter(it => it.kind == kind).map(it => {
    why = if kind == :off_share { it.detail.cut_text(". ").1 } else { it.detail[..] }
    "{it.title}: {why else panic("there's a reason")}"
  })
}

test "four names are given in full" { expect some_of(["A", "B", "C", "D"]) == "A, B, C and D" }

test "a least is named by its own branch, by those inside it and by those that give way" {
  raised = guaranteed(group("S", 50, [topic("A", 50), topic("B", 50)]), least: 16)
  expect reasons(:off_share, [raised, group("T", 50, [topic("C", 100)])], versions: 2) == [
    "S: It was raised by its least of 16.",
    "A: It's part of S, which was raised by its least of 16.",
    "B: It's part of S, which was raised by its least of 16.",
    "T: It gives way to S, which was raised by its least of 16.",
    "C: It gives way to S, which was raised by its least of 16.",
  ]
}

test "a subject that's held down by its topics names those that are below their ideals" {
  subject = group("S", 80, [
    guaranteed(topic("A", 30), most: 1),
    guaranteed(topic("B", 30), most: 2),
    topic("Bare", 30, stock: Mix {}),
    guaranteed(topic("Above", 10), most: 2),
  ])
  expect reasons(:off_share, [subject, topic("C", 20)]) == [
    "S: It includes A and B, which were each held down by their most. It includes Bare, which ran out of questions.",
    "A: It was held down by its most of 1.",
    "B: It was held down by its most of 2.",
    "Bare: It has none available, and its full share takes 5.",
    "C: It makes up for A and B, which were each held down by their most. It makes up for Bare, which ran out of questions.",
  ]
}

test "a branch whose most is all that it has is told of both" {
  both = guaranteed(topic("A", 50, stock: Mix { easy: 4 }), most: 4)
  expect reasons(:off_share, [both, topic("B", 50)])[0]
    == "A: It has used all it has, which is 4, and its full share takes 10. It was held down by its most of 4."
}

test "a least that's no more than its ideal isn't blamed, even where it binds" {
  parts: List<Branch> = [
    guaranteed(topic("Raised", 25), least: 13),
    guaranteed(topic("At its ideal", 25), least: 5),
    topic("Rest", 50),
  ]
  expect reasons(:off_share, parts)[1..]
    == ["Rest: It gives way to Raised, which was raised by its least of 13."]
}

test "an unasked topic has a reason if its most is 0, or it's worth a whole question" {
  parts: List<Branch> = [
    guaranteed(topic("Raised", 91), least: 20),
    topic("Whole", 2.5),
    topic("Nearly", 2.49),
    guaranteed(topic("Barred", 1.01), most: 0),
    topic("Bare", 2.5, stock: Mix {}),
    guaranteed(topic("Both", 0.5, stock: Mix {}), most: 0),
  ]
  expect reasons(:never_asked, parts, versions: 2) == [
    "Whole: It gives way to Raised, which was raised by its least of 20.",
    "Nearly: Its ideal in all the versions together is over 0.99 of a question, so it doesn't get a turn.",
    "Barred: It was held down by its most of 0.",
    "Bare: It has no questions available.",
    "Both: It has none available, and its full share takes 1. It was held down by its most of 0.",
  ]
}

test "turns are named by the subject that they raise, and by the branches that give way" {
  // Worthy's ideal is just 1, so it isn't blamed.
  small = group("S", 10, [topic("Worthy", 50), topic("A", 20), topic("B", 20), topic("C", 10)])
  parts: List<Branch> = [small, group("T", 90, [topic("Big", 100)])]
  expect reasons(:off_share, parts).is_empty()
  expect reasons(:off_share, parts, asks_every_topic: true) == [
    "S: It includes A, B and C, which were each given a turn by “Ask every topic”.",
    "T: It gives way to A, B and C, which were each given a turn by “Ask every topic”.",
    "Big: It gives way to A, B and C, which were each given a turn by “Ask every topic”.",
  ]
}

test "a topic whose least gives it its turn is blamed for the least alone" {
  parts: List<Branch> = [topic("Big", 98), guaranteed(topic("A", 1), least: 1), topic("B", 1)]
  expect reasons(:off_share, parts, asks_every_topic: true) == [
    "Big: It gives way to A, which was raised by its least of 1. It gives way to B, which was given a turn by “Ask every topic”.",
  ]
}

test "a reason says truly where each cause is" (seed: u32) {
  set_time_limit(120s)
  lines = lines_of(ordinary_exam(seed, has_guarantees: true, asks_every_topic: each(false, true)))
  for line in lines {
    verdict = line.verdict else panic("a drawn exam can be filled")
    for cause in verdict.causes {
      other = lines.first_where(it => it.id == cause.quota.branch.id) else panic("it has a line")
      expect match place_of(cause, verdict) {
        :itself => other.id == line.id
        :inside => other.above.has(line.id)
        :above => line.above.has(other.id)
        :elsewhere => not other.is_within(line.id) and not line.is_within(other.id)
      }
    }
  }
}
