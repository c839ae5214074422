import ./drawn { ordinary_exam }
import ./samples { outline_of, topic }

test "a line's counts are the sum of those of the lines just under it" (seed: u32) {
  exam = ordinary_exam(seed)
  lines = lines_of(exam)
  expect lines[0].counts() == List.filled(exam.paper.versions, exam.paper.length)
  for line in lines {
    parts = lines.filter(other => other.above.last() == line.id)
    expect parts.map(part => part.id) == line.branch.parts.map(part => part.id)
    if parts.is_empty() { continue }
    for v, mix in line.versions() { expect mix == add_up(parts.map(part => part.versions()[v])) }
  }
}

test "a line knows its subject, and how many of its questions are used" (seed: u32) {
  exam = ordinary_exam(seed)
  for line in lines_of(exam)[1..] {
    expect exam.outline.parts[line.subject].ids().has(line.id)
    for difficulty in Difficulty.all {
      asked = line.versions().map(mix => mix.at(difficulty))
      needed = if exam.paper.reuses_questions { asked.max() } else { some(Size(asked.sum())) }
      expect line.used().at(difficulty) == needed
    }
  }
}

test "a bank that's too small leaves the ideals, with no counts and no flags" {
  reported = Branch { ..topic("A", 12.5, stock: Mix { easy: 1 }), is_reported: true }
  outline = outline_of([reported, topic("B", 87.5, stock: Mix {})])
  lines = lines_of(Exam { outline, paper: Paper { length: 9, versions: 3 } })
  expect lines.map(line => line.ideal().hundredths()) == [900, 113, 788]
  expect lines.map(line => line.percent().hundredths()) == [10_000, 1250, 8750]
  for line in lines {
    expect line.counts().is_empty() and line.used() == Mix {}
    expect not line.is_thin() and not line.is_off_share() and not line.is_never_asked()
  }
}
