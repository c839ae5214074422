// Puts into words why there are no counts. clash_words has the sentence for each clash.
import ./rules/obstacles { Obstacle, Shortage }
import ./words { questions }

pub fn heading_of(obstacle: Obstacle) -> Text {
  match obstacle {
    :shortage(it) => "The bank is {questions(it.needed - it.stock)} short"
    :clashing_guarantees(_) => "The guarantees can't all be kept"
    :clashing_turns(_) => "Not every topic can be asked"
  }
}

// What has to be so before there are counts, for a table that's empty without them. An exam with no
// subjects has no obstacle, and waits for its bank too.
pub fn awaited(obstacles: [Obstacle]) -> Text {
  last: read Obstacle? = obstacles.last()
  match last {
    none | some(:shortage(_)) => "the bank can fill the paper"
    some(:clashing_guarantees(_)) => "the guarantees stop clashing"
    some(:clashing_turns(_)) => "every topic can be asked"
  }
}

pub fn shortage_detail(shortage: Shortage) -> Text {
  (paper, needed) = (shortage.paper, shortage.needed)
  demand = if needed == paper.length {
    "The paper needs {questions(needed)}"
  } else {
    "{paper.versions} versions of {paper.length} need {needed} different questions"
  }

  "{demand}, and the topics have {shortage.stock} between them. Enter more in the question bank."
}
