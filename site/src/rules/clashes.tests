import ./drawn { small_exam }
import ./outline { Id }
import ./quota { plain_need, plain_room, possible_totals }
import ./samples { Sketch }

test "the clashes are the innermost branches that no choice of counts suits" (
  sketch: Sketch,
  seed: u32,
) {
  exam = small_exam(sketch, seed, asks_every_topic: each(false, true))
  (outline, paper) = (exam.outline, exam.paper)
  clashes = clashes_in(exam)
  totals = possible_totals(outline, paper)
  if totals.is_empty() {
    expect clashes.map(it => it.branch.id) == impossible_in(outline, paper)
    for clash in clashes {
      expect clash.need == plain_need(clash.branch, paper)
      expect clash.room == plain_room(clash.branch, paper)
    }
  } else if totals.has(paper.places()) {
    expect clashes.is_empty()
  } else if totals.all(total => total > paper.places()) {
    expect clashes.map(it => (it.branch.id, some(Int(it.need)), it.room))
      == [(outline.id, totals.min(), paper.places())]
  } else if totals.max() == paper.reach(outline.total_stock().total()) {
    expect clashes.is_empty()
  } else {
    expect clashes.map(it => (it.branch.id, it.need, some(Int(it.room))))
      == [(outline.id, paper.places(), totals.max())]
  }

  for clash in clashes {
    expect clash.sources().all(source => clash.branch.ids().has(source.branch.id))
    expect [clash.need, clash.room].has(clash.sources().sum(source => source.places))
  }
}

fn impossible_in(branch: Branch, paper: Paper) -> List<Id> {
  inside = branch.parts.flat_map(part => impossible_in(part, paper))
  if inside.is_empty() and possible_totals(branch, paper).is_empty() { [branch.id] } else { inside }
}
