// The outline as a flat list in reading order, which is how the page draws it.
import ./exam { Exam }
import ./fraction { Fraction }
import ./mix { Difficulty, Mix, add_up }
import ./outline { Branch, Id }
import ./paper { Paper }
import ./quota { ideal_of }
import ./review { Verdict, review }

pub data Line {
  key id: Id,
  branch: Branch,
  // The ids of the branches above it, from the whole paper down.
  above: List<Id>,
  // The position of the subject that it's in.
  subject: Size,
  paper: Paper,
  // Its ideal number of questions in all the versions together.
  ideal_in_all: Fraction,
  // There's none while the bank is too small to fill the paper.
  verdict: Verdict? = none,
}

// The first line stands for the whole paper.
pub fn lines_of(exam: Exam) -> List<Line> {
  var lines = List<Line>()
  whole = Line {
    id: exam.outline.id,
    branch: exam.outline,
    above: [],
    subject: 0,
    paper: exam.paper,
    ideal_in_all: Fraction { top: exam.paper.places(), bottom: 1 },
  }

  add_lines(edit lines, whole)
  for i, verdict in review(exam.outline, exam.paper) else [] { lines[i].verdict = verdict }
  lines
}

fn add_lines(edit lines: List<Line>, line: Line) {
  lines.push(line)
  above = line.above + [line.id]
  for i, part in line.branch.parts {
    add_lines(edit lines, Line {
      id: part.id,
      branch: part,
      above: copy above,
      subject: if line.is_whole() { i } else { line.subject },
      paper: line.paper,
      ideal_in_all: ideal_of(part, line.branch, line.ideal_in_all),
    })
  }
}

// Its ideal number of questions in one version.
pub fn Line.ideal(self) -> Fraction { @ideal_in_all.over(@paper.versions) }

// Its ideal part of the paper, from 0 to 100.
pub fn Line.percent(self) -> Fraction { @ideal_in_all.times(100).over(@paper.places()) }

pub fn Line.is_whole(self) -> Bool { @above.is_empty() }

pub fn Line.is_subject(self) -> Bool { @above.size == 1 }

pub fn Line.is_topic(self) -> Bool { @branch.is_topic() and not @is_whole() }

pub fn Line.is_within(self, id: Id) -> Bool { @id == id or @above.has(id) }

pub fn Line.versions(self) -> List<Mix> { @verdict?.versions else [] }

pub fn Line.counts(self) -> List<Size> { @versions().map(mix => mix.total()) }

// How many different questions a topic has to supply. Versions that share them need only as many as
// the version that asks the most.
pub fn Line.used(self) -> Mix {
  verdict = @verdict else return Mix {}
  if not verdict.quota.paper.reuses_questions { return add_up(verdict.versions) }
  var most = Mix {}
  for mix in verdict.versions {
    for it in Difficulty.all { most.at(it) = max(most.at(it), mix.at(it)) }
  }

  most
}

pub fn Line.is_thin(self) -> Bool { @verdict?.is_thin else false }

pub fn Line.is_off_share(self) -> Bool {
  @verdict is some(verdict) and verdict.off_share is not none
}

// Whether it's in some versions and not in others.
pub fn Line.takes_turns(self) -> Bool { @counts().has(0) and @counts().sum() > 0 }

pub fn Line.is_never_asked(self) -> Bool { @verdict is not none and @counts().sum() == 0 }

// The names of the branches that hold a line, from its subject down.
pub fn names_above(lines: [Line], line: Line) -> List<Text> {
  lines[1..].filter_map(it => if line.above.has(it.id) { it.branch.name } else { none })
}
