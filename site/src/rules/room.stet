// How few and how many questions each branch can have, in all the versions together.
import ./outline { Branch, guarantees_in }
import ./paper { Paper }

part proofs/room

// What can stop a branch from having more questions, or fewer. A turn is the one question that a
// topic is owed when every topic is asked.
pub type Limit = bank | most | least | turn

pub fn Limit.raises(self) -> Bool { self is :least | :turn }

// How many places the questions under a branch could fill.
pub spec fn exact_supply(branch: Branch, paper: Paper) -> Int {
  if not branch.parts.is_empty() { return branch.parts.sum(part => exact_supply(part, paper)) }
  questions = branch.stock.easy + branch.stock.medium + branch.stock.hard
  if paper.reuses_questions { questions * paper.versions } else { questions }
}

// Its own least or its parts' needs added up, whichever is greater. A topic needs its turn too.
pub spec fn exact_need(branch: Branch, paper: Paper) -> Int {
  inside = if paper.asks_every_topic and branch.parts.is_empty() {
    1
  } else {
    branch.parts.sum(part => exact_need(part, paper))
  }

  max((branch.guarantee.least else 0) * paper.versions, inside)
}

// Its own most or its parts' rooms added up, whichever is less. A topic has no room beyond its
// bank.
pub spec fn exact_room(branch: Branch, paper: Paper) -> Int {
  inside = if branch.parts.is_empty() {
    exact_supply(branch, paper)
  } else {
    branch.parts.sum(part => exact_room(part, paper))
  }

  if branch.guarantee.most is some(most) { min(most * paper.versions, inside) } else { inside }
}

// Whether it, or any branch under it, needs more than it has room for.
pub spec fn is_cramped(branch: Branch, paper: Paper) -> Bool {
  exact_need(branch, paper) > exact_room(branch, paper)
    or branch.parts.count(part => is_cramped(part, paper)) > 0
}

// Whether the branch can have just this many, with every guarantee under it kept.
pub spec fn can_take(branch: Branch, paper: Paper, total: Int) -> Bool {
  not is_cramped(branch, paper) and exact_need(branch, paper) <= total <= exact_room(branch, paper)
}

// Any way at all of giving a total to a branch and to each one under it.
pub spec data Choice { total: Int, parts: [Choice] }

// Whether the totals add up, fit the bank, are enough for every version to keep every guarantee and
// ask every topic if they have to. This says nothing of needs or rooms.
pub spec fn would_do(choice: Choice, branch: Branch, paper: Paper) -> Bool {
  (total, guarantee) = (choice.total, branch.guarantee)
  (guarantee.least else 0) * paper.versions <= total
    and (if guarantee.most is some(most) { total <= most * paper.versions })
    and if branch.parts.is_empty() {
      total <= exact_supply(branch, paper) and (total > 0 or not paper.asks_every_topic)
    } else {
      choice.parts.size == branch.parts.size
        and total == choice.parts.sum(part => part.total)
        and every i, part in branch.parts { would_do(choice.parts[i], part, paper) }
    }
}

// So an allocation is never refused, and a clash never named, where some choice would do.
pub proof fn needs_and_rooms_rule_out_nothing(choice: Choice, branch: Branch, paper: Paper) {
  require would_do(choice, branch, paper)
  claim can_take(branch, paper, choice.total)

  if not branch.parts.is_empty() {
    prove every i, part in branch.parts { can_take(part, paper, choice.parts[i].total) } by {
      needs_and_rooms_rule_out_nothing(choice.parts[i], part, paper)
    }
  }
}

pub fn supply_of(branch: Branch, paper: Paper) -> Size {
  claim result == exact_supply(branch, paper)

  if branch.is_topic() { return paper.reach(branch.stock.total()) }
  var supply: Size = 0
  for part in branch.parts { supply += supply_of(part, paper) }
  supply
}

pub fn is_owed_a_turn(branch: Branch, paper: Paper) -> Bool {
  paper.asks_every_topic and branch.is_topic()
}

pub fn need_of(branch: Branch, paper: Paper) -> Size {
  claim result == exact_need(branch, paper)

  var inside: Size = if is_owed_a_turn(branch, paper) { 1 } else { 0 }
  for part in branch.parts { inside += need_of(part, paper) }
  max((branch.guarantee.least else 0) * paper.versions, inside)
}

pub fn room_of(branch: Branch, paper: Paper) -> Size {
  claim result == exact_room(branch, paper)

  var inside: Size = if branch.is_topic() { supply_of(branch, paper) } else { 0 }
  for part in branch.parts { inside += room_of(part, paper) }
  if branch.guarantee.most is some(most) { min(most * paper.versions, inside) } else { inside }
}

// Whether the bank, the guarantees and the turns permit an allocation.
pub fn can_fill(outline: Branch, paper: Paper) -> Bool {
  claim result == can_take(outline, paper, paper.length * paper.versions)

  need_of(outline, paper) <= paper.places() <= room_of(outline, paper)
    and has_room_for_every_need(outline, paper)
}

fn has_room_for_every_need(branch: Branch, paper: Paper) -> Bool {
  claim result == not is_cramped(branch, paper)

  for part in branch.parts {
    if not has_room_for_every_need(part, paper) { return false }
  }

  need_of(branch, paper) <= room_of(branch, paper)
}
