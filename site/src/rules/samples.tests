// Helpers that build outlines for the tests of the rules.
import ../words { hundredths_text }
import ./guarantee { Bound, Guarantee }
import ./mix { Mix }
import ./outline { Branch, Weight }
import ./paper { Paper, VersionCount }

pub const plenty = Mix { easy: 999, medium: 999, hard: 999 }

pub fn topic(name: Str, weight: Weight, stock: Mix = plenty) -> Branch {
  Branch { id: 0, name, weight, stock }
}

pub fn group(name: Str, weight: Weight, parts: List<Branch>) -> Branch {
  Branch { id: 0, name, weight, parts }
}

pub fn guaranteed(branch: Branch, least: Bound? = none, most: Bound? = none) -> Branch {
  Branch { ..branch, guarantee: Guarantee { least, most } }
}

// An outline whose branches are numbered from 0, in reading order.
pub fn outline_of(parts: List<Branch>) -> Branch {
  var root = group("Exam", 100, parts), next = 0
  number(edit root, edit next)
  root
}

fn number(edit branch: Branch, edit next: Int) {
  branch.id = next
  next += 1
  for edit part in branch.parts { number(edit part, edit next) }
}

// An outline's names and weights on one line, with a star on each branch that's reported.
pub fn shape(branch: Branch) -> Text {
  described = branch.parts.map(part => {
    star = if part.is_reported { "*" } else { "" }
    inside = if part.is_topic() { "" } else { " ({shape(part)})" }
    "{part.name}{star} {hundredths_text(part.weight.units)}{inside}"
  })

  described.join(", ")
}

pub type Few = Int where 0 <= it <= 6
pub type Small = Int where 1 <= it <= 12

// A topic starts `closes` levels above the last one, inside `opens` new groups.
pub data SketchedTopic { closes: Few, opens: Few, weight: Small, easy: Few, medium: Few, hard: Few }

// Plain values from which a generated test makes a small exam, whose questions are often scarce.
pub data Sketch {
  topics: [SketchedTopic; 9],
  topic_count: Small,
  length: Small,
  versions: VersionCount,
  easy_tenths: Few,
  hard_tenths: Few,
  reuses_questions: Bool,
  score_minimum: Small,
}

pub fn Sketch.paper(self) -> Paper {
  (easy, hard) = (@easy_tenths * 10, min(@hard_tenths, 10 - @easy_tenths) * 10)
  Paper {
    length: @length,
    versions: @versions,
    mix: Mix { easy, medium: 100 - easy - hard, hard },
    reuses_questions: @reuses_questions,
    score_minimum: @score_minimum,
  }
}

pub fn Sketch.outline(self) -> Branch {
  var open: List<Branch> = [group("Exam", 100, [])]
  for sketched in @topics[..min(@topic_count + 2, 9)] {
    weight = Weight.units(sketched.weight * sketched.weight * 33)
    close(edit open, sketched.closes % 3)
    for _ in 0..min(sketched.opens % 3, 4 - open.size) { open.push(group("G", weight, [])) }
    stock = Mix { easy: sketched.easy, medium: sketched.medium, hard: sketched.hard }
    open[open.size - 1].parts.push(Branch { ..topic("T", weight, stock: stock), is_reported: true })
  }

  close(edit open, open.size)
  outline_of(open[0].parts)
}

fn close(edit open: List<Branch>, levels: Int) {
  for _ in 0..min(levels, open.size - 1) {
    closed = open.pop() else panic("the root stays open")
    open[open.size - 1].parts.push(closed)
  }
}
