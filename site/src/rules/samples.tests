// Helpers that build outlines for the tests of the rules.
import ./mix { Mix }
import ./outline { Branch, Weight }

pub const plenty = Mix { easy: 999, medium: 999, hard: 999 }

pub fn topic(name: Str, weight: Weight, stock: Mix = plenty) -> Branch {
  Branch { id: 0, name, weight, stock }
}

pub fn group(name: Str, weight: Weight, parts: List<Branch>) -> Branch {
  Branch { id: 0, name, weight, parts }
}

// An outline whose branches are numbered from 0, in reading order.
pub fn outline_of(parts: List<Branch>) -> Branch {
  var root = group("Exam", 100, parts), next = 0
  number(edit root, edit next)
  root
}

fn number(edit branch: Branch, edit next: Int) {
  branch.id = next
  next += 1
  for edit part in branch.parts { number(edit part, edit next) }
}
