// Why an exam has no counts.
import ./clashes { Clash, clashes_in }
import ./exam { Exam }
import ./paper { Paper }
import ./quota { supply_follows_the_stock }
import ./room { can_take }

// The paper takes `needed` different questions, and the bank has only `stock`.
pub data Shortage { paper: Paper, needed: Size, stock: Size }

// The clashes are put down to the turns if there would be none with the switch off.
pub type Obstacle =
  | shortage(Shortage)
  | clashing_guarantees(List<Clash>)
  | clashing_turns(List<Clash>)

// Lists any shortage, and then any clashes, which are one obstacle between them.
pub fn obstacles_in(exam: Exam) -> List<Obstacle> {
  spec places = exam.paper.length * exam.paper.versions

  // An exam that has a subject has an obstacle just when it has no allocation.
  claim result.is_empty()
    == (exam.outline.parts.is_empty() or can_take(exam.outline, exam.paper, places))

  // It names the exam's clashes, and no others.
  claim clashes_in(exam).is_empty() or result.last() is some(last) and last is not :shortage(_)
  claim every obstacle in result {
    if obstacle is :clashing_guarantees(named) | :clashing_turns(named) {
      identical(named, clashes_in(exam))
    }
  }

  var obstacles = List<Obstacle>()
  proof supply_follows_the_stock(exam.outline, exam.paper)
  if shortage_in(exam) is some(shortage) { obstacles.push(:shortage(shortage)) }
  clashes = clashes_in(exam)
  if clashes.is_empty() { return obstacles }

  without_turns = Exam { ..exam, paper: Paper { ..exam.paper, asks_every_topic: false } }
  is_only_turns = clashes_in(without_turns).is_empty()
  obstacles.push(
    if is_only_turns { :clashing_turns(clashes) } else { :clashing_guarantees(clashes) }
  )
  obstacles
}

// There's none if the bank is large enough, or there's no topic yet to have questions.
fn shortage_in(exam: Exam) -> Shortage? {
  (paper, stock) = (exam.paper, exam.outline.total_stock().total())
  needed = if paper.reuses_questions { paper.length } else { paper.places() }
  if stock >= needed or exam.outline.parts.is_empty() { return none }
  Shortage { paper, needed, stock }
}
