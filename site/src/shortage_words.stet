// Puts a bank that's too small for the paper into words.
import ./rules/exam { Exam }
import ./words { questions }

pub data Shortfall { heading: Text, detail: Text }

// There's none if the bank is large enough, or there's no topic yet to have questions.
pub fn shortfall_in(exam: Exam) -> Shortfall? {
  (paper, stock) = (exam.paper, exam.outline.total_stock().total())
  needed = if paper.reuses_questions { paper.length } else { paper.places() }
  if stock >= needed or exam.outline.parts.is_empty() { return none }

  demand = if needed == paper.length {
    "The paper needs {questions(needed)}"
  } else {
    "{paper.versions} versions of {paper.length} need {needed} different questions"
  }

  Shortfall {
    heading: "The bank is {questions(needed - stock)} short",
    detail: "{demand}, and the topics have {stock} between them. Enter more in the question bank.",
  }
}
