// Combines sibling branches, so that they're reported as one score.
import ./editing { unused_id }
import ./exam { Exam, Refusal }
import ./outline { Branch, Id, Name, Percent, Weight, max_name_length }
import ./review { Verdict }

// `score` is the id of the branch that has the combined score.
pub data Combined { exam: Exam, score: Id }

// Puts the chosen parts in a new, reported group, whose weight is the sum of theirs, so no topic's
// ideal changes. If they're all of a branch's parts, that branch is their group already.
pub fn combine(exam: Exam, parent_id: Id, chosen: [Id]) -> Combined? {
  var parent = copy try exam.outline.find(parent_id)
  at = try parent.parts.find_where(part => chosen.has(part.id))
  for edit part in parent.parts {
    if chosen.has(part.id) { part.is_reported = false }
  }

  members = parent.parts.filter(part => chosen.has(part.id))
  if members.size < 2 { return none }

  var score = parent_id
  if members.size == parent.parts.size {
    parent.is_reported = parent_id != exam.outline.id
  } else {
    score = unused_id(exam.outline)
    parent.parts.retain(part => not chosen.has(part.id))
    parent.parts.insert(at, group_of(members, score))
  }

  var outline = exam.outline
  outline.change(parent_id, it => it = copy parent)
  Combined { exam: exam.with_outline(outline), score }
}

fn group_of(take members: List<Branch>, id: Id) -> Branch {
  weight =
    Weight.of(Percent.units(members.sum(member => member.weight.units))) else fail Refusal.too_heavy
  Branch { id, name: joint_name(members), weight, is_reported: true, parts: members }
}

fn joint_name(members: [Branch]) -> Name {
  name = members.map(member => member.name).join(" + ")
  if name.char_count() <= max_name_length {
    name
  } else {
    name.first_bytes(max_name_length - 1) + "…"
  }
}

// Suggests which siblings to combine a thin branch with: others that are thin come first, and it
// stops once they have enough between them. The result includes the branch itself.
pub fn suggest_partners(thin: Verdict, siblings: [Verdict]) -> List<Id> {
  needed = thin.quota.paper.score_minimum * thin.quota.paper.versions
  var chosen: List<Id> = [thin.branch().id], total = thin.quota.total
  var others = siblings.filter(sibling => sibling.branch().id != thin.branch().id)
  while not others.is_empty() and (total < needed or chosen.size < 2) {
    // One that's enough by itself is better than several, and the smallest such hides the least.
    others.sort_by(other => {
      missing = needed - total - other.quota.total
      (not other.is_thin, missing > 0, missing.abs())
    })

    next = others.remove(0)
    chosen.push(next.branch().id)
    total += next.quota.total
  }

  chosen
}
