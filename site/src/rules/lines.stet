// The outline as a flat list in reading order, which is how the page draws it.
import ./exam { Exam }
import ./fraction { Fraction }
import ./mix { Difficulty, Mix, add_up }
import ./outline { Branch, Id }
import ./paper { Paper }
import ./quota { ideal_of, ideals_from }
import ./review { Verdict, review }
import ./room { can_take }

pub type Line {
  pub readonly key id: Id,
  pub readonly branch: Branch,
  // The ids of the branches above it, from the whole paper down.
  pub readonly above: List<Id>,
  // The position of the subject that it's in.
  pub readonly subject: Size,
  pub readonly paper: Paper,
  // Its ideal number of questions in all the versions together.
  pub readonly ideal_in_all: Fraction,
  // There's none while the bank is too small to fill the paper, or the guarantees or the topics'
  // turns clash.
  pub readonly verdict: Verdict? = none,
}
  claim @id == @branch.id
  // Its counts and flags are its own branch's, and were judged by the ideal that it shows.
  claim if @verdict is some(verdict) {
    identical(verdict.quota.branch, @branch)
      and verdict.quota.paper == @paper
      and verdict.quota.ideal == @ideal_in_all
  }

// The ids above a branch, and above each one under it, in reading order.
pub spec fn paths_from(branch: Branch, above: [Id]) -> [[Id]] {
  [above] + branch.parts.flat_map(part => paths_from(part, above + [branch.id]))
}

spec fn paths_in(lines: [Line]) -> [[Id]] { lines.map(line => line.above[..]) }

spec fn ideals_in(lines: [Line]) -> [(Branch, Int, Int)] {
  lines.map(line => (line.branch, Int(line.ideal_in_all.top), Int(line.ideal_in_all.bottom)))
}

// The first line stands for the whole paper.
pub fn lines_of(exam: Exam) -> List<Line> {
  spec outline = exam.outline
  spec paper = exam.paper
  claim terminates

  // Each branch has one line, in its place and with its exact ideal.
  claim identical(ideals_in(result), ideals_from(outline, paper.length * paper.versions, 1))
  claim paths_in(result) == paths_from(outline, [])
  claim every line in result { line.paper == paper }

  // The lines have the review's verdicts just when the bank and the guarantees permit an
  // allocation.
  claim every line in result {
    (line.verdict is not none) == can_take(outline, paper, paper.length * paper.versions)
  }

  claim if review(outline, paper) is some(verdicts) {
    verdicts.size == result.size
      and every i, line in result { identical(line.verdict, some(verdicts[i])) }
  }

  var lines = List<Line>()
  ideal = Fraction { top: exam.paper.places(), bottom: 1 }
  add_lines(edit lines, exam.outline, exam.paper, [], 0, ideal)
  verdicts = review(exam.outline, exam.paper) else return lines
  for i, verdict in verdicts { lines[i].verdict = verdict }

  lines
}

fn add_lines(
  edit lines: List<Line>,
  branch: Branch,
  paper: Paper,
  above: List<Id>,
  subject: Size,
  ideal: Fraction,
) {
  proved require are_bare(lines, paper)
  claim are_bare(lines, paper)
  claim identical(
    ideals_in(lines),
    ideals_in(old lines) + ideals_from(branch, ideal.top, ideal.bottom),
  )
  claim paths_in(lines) == paths_in(old lines) + paths_from(branch, above)

  lines.push(Line { id: branch.id, branch, above, subject, paper, ideal_in_all: ideal })
  path = above + [branch.id]
  spec first = lines
  spec all_weights = branch.parts.sum(part => part.weight.units)
  for i, part in branch.parts {
    invariant identical(
      ideals_in(lines),
      ideals_in(first) + branch.parts[..i].flat_map(
        done => ideals_from(done, ideal.top * done.weight.units, ideal.bottom * all_weights)
      ),
    )
    invariant paths_in(lines)
      == paths_in(first) + branch.parts[..i].flat_map(done => paths_from(done, path))

    its_subject = if above.is_empty() { i } else { subject }
    add_lines(edit lines, part, paper, path, its_subject, ideal_of(part, branch, ideal))
  }
}

spec fn are_bare(lines: [Line], paper: Paper) -> Bool {
  every line in lines { line.verdict is none and line.paper == paper }
}

// Its ideal number of questions in one version.
pub fn Line.ideal(self) -> Fraction {
  claim result.top == @ideal_in_all.top and result.bottom == @ideal_in_all.bottom * @paper.versions

  @ideal_in_all.over(@paper.versions)
}

// Its ideal part of the paper, from 0 to 100.
pub fn Line.percent(self) -> Fraction {
  claim result.top == 100 * @ideal_in_all.top
  claim result.bottom == @ideal_in_all.bottom * @paper.length * @paper.versions

  @ideal_in_all.times(100).over(@paper.places())
}

pub fn Line.is_whole(self) -> Bool { @above.is_empty() }

pub fn Line.is_subject(self) -> Bool { @above.size == 1 }

pub fn Line.is_topic(self) -> Bool { @branch.is_topic() and not @is_whole() }

pub fn Line.is_within(self, id: Id) -> Bool { @id == id or @above.has(id) }

pub fn Line.versions(self) -> List<Mix> {
  claim if @verdict is some(verdict) { result == verdict.versions } else { result.is_empty() }

  @verdict?.versions else []
}

pub fn Line.counts(self) -> List<Size> {
  claim result.size == @versions().size
  claim every v, mix in @versions() { result[v] == mix.easy + mix.medium + mix.hard }

  @versions().map(mix => mix.total())
}

// Its questions in all the versions together.
pub fn Line.total(self) -> Size { @counts().sum() }

// How many different questions a topic has to supply. Versions that share them need only as many as
// the version that asks the most.
pub fn Line.used(self) -> Mix {
  claim if @branch.parts.is_empty() {
    result.easy <= @branch.stock.easy
      and result.medium <= @branch.stock.medium
      and result.hard <= @branch.stock.hard
  }

  verdict = @verdict else return Mix {}
  if not verdict.quota.paper.reuses_questions { return add_up(verdict.versions) }
  var most = Mix {}
  for mix in verdict.versions {
    invariant not @branch.parts.is_empty() or most.is_within(@branch.stock)

    for it in Difficulty.all { most.at(it) = max(most.at(it), mix.at(it)) }
  }

  most
}

pub fn Line.is_thin(self) -> Bool {
  claim result
    == (@branch.is_reported
      and any mix in @versions() { mix.easy + mix.medium + mix.hard < @paper.score_minimum })

  @verdict?.is_thin else false
}

// Whether a version's count is more than one question from the line's ideal.
pub spec fn strays(line: Line) -> Bool {
  one_question = line.ideal_in_all.bottom * line.paper.versions
  line.verdict is some(verdict) and any mix in verdict.versions {
    surplus = (mix.easy + mix.medium + mix.hard) * one_question - line.ideal_in_all.top
    surplus < -one_question or surplus > one_question
  }
}

pub fn Line.is_off_share(self) -> Bool {
  claim result == strays(self)

  @verdict?.is_off_share else false
}

// Whether it's in some versions and not in others. The page says that such topics "take turns", but
// in the code a turn is only the question that Ask every topic owes a topic.
pub fn Line.rotates(self) -> Bool { @counts().has(0) and @total() > 0 }

pub fn Line.is_never_asked(self) -> Bool {
  claim if @paper.asks_every_topic and @branch.parts.is_empty() { not result }

  @verdict is not none and @total() == 0
}

// The names of the branches that hold a line, from its subject down.
pub fn names_above(lines: [Line], line: Line) -> List<Text> {
  lines[1..].filter_map(it => if line.above.has(it.id) { it.branch.name } else { none })
}
